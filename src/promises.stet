// The terms of the claims on `Ring.handle`. Most compare the ring with how it was `before` an
// event.
part of ring

// ## Reports

// How many runs have been reported, with a result or a request.
spec fn Ring.reported(self) -> Int { @calls - @open.size }

// Since `before`, the oldest open runs have been reported as they stood, each once and in order,
// and nothing else has. Those that asked for a hand time are kept.
spec fn Ring.has_reported_since(self, before: Ring, earlier: [Notice], out: [Notice]) -> Bool {
  count = @reported() - before.reported()
  0 <= count <= before.open.size
    and reports_in(out)
      == reports_in(earlier) + before.open[..count].map(run => notices.conclusion(run))
    and @untimed == before.untimed + before.open[..count].filter(run => run.needs_hand_time())
}

// The ring as END finds it, once the last run is cut off.
spec fn Ring.closed(self) -> Ring {
  var ring = self
  ring.cut_off_last()
  ring
}

// What holds between events: the dog that was called last has the ring, and no report is overdue.
pub spec fn Ring.is_at_rest(self) -> Bool {
  (@open.last()?.cut_at is none)
    and every i, run in @open { not run.is_settled(@now) and (i == 0 or run.start is none) }
}

// No run has been reported while a signal could still come for it, unless a later dog has started.
spec fn Ring.has_waited(self, before: Ring) -> Bool {
  every run in before.open {
    run.id.number > @reported() or run.is_settled(@now) or @open.first()?.start is not none
  }
}
