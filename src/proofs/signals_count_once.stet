// Proves that no signal is ever counted twice, whatever events the laptop sends.
part of ring

// The signals of that kind in the first `runs` runs, open or reported.
spec fn Ring.counted(self, kind: Signal, runs: Int) -> Int {
  if runs <= 0 { 0 } else { @counted(kind, runs - 1) + @count_in(runs, kind) }
}

// How many of that kind the judge signals in the event, or the secretary types.
spec fn brought_by(event: Event, kind: Signal) -> Int {
  match event {
    :signal(_, signal) => Int(signal == kind)
    :correct(_, correction) => match kind {
      :fault => correction.faults else 0
      :refusal => correction.refusals else 0
      :elimination => Int(correction.is_eliminated == true)
    }
    else => 0
  }
}

// **No signal counts twice.** However often GIVE is sent, and for whichever runs, the whole class
// has no more signals of a kind than the judge has given and the secretary has typed.
fn no_signal_counts_twice(club: Rules, events: [Event], kind: Signal) -> Ring {
  claim result.counted(kind, max_runs) <= events.sum(event => brought_by(event, kind))

  var ring = Ring(club)
  proof none_at_first(ring, kind, max_runs)
  for done, event in events {
    invariant ring.counted(kind, max_runs) + Int(ring.has_spare(kind))
      <= events[..done].sum(each => brought_by(each, kind))

    ring = after_event(ring, event, kind)
  }

  // The count leaves no run out.
  prove ring.calls() <= max_runs
  ring
}

// ## The proof: GIVE only uses a signal that's to spare, or one that it takes off

spec fn Ring.has_spare(self, kind: Signal) -> Bool {
  @last_signal is some(last) and last.signal == kind and not @still_counts(last)
}

// The number of the run that the last signal went to.
spec fn Ring.holder(self) -> Int? { @last_signal?.run?.number }

// The run that lost the last signal, if that's become spare since `before`.
spec fn Ring.freed_from(self, before: Ring, kind: Signal) -> Int? {
  if @has_spare(kind) and not before.has_spare(kind) { @holder() } else { none }
}

// What an event does to the runs' counts of one kind. The run numbered `gainer` gains at most
// `gain`, the `loser` loses at least one, and no other gains any.
spec data Shift { gainer: Int? = none, gain: Int = 0, loser: Int? = none }

// Handles one event. The count, with any spare signal, grows by no more than the event brings.
fn after_event(before: Ring, event: Event, kind: Signal) -> Ring {
  proved require before.is_at_rest()
  claim result.is_at_rest()
  claim result.counted(kind, max_runs) + Int(result.has_spare(kind))
    <= before.counted(kind, max_runs) + Int(before.has_spare(kind)) + brought_by(event, kind)

  var ring = copy before
  out = ring.handle(event) catch _ { return before }
  proof {
    match event {
      :signal(_, signal) => {
        gain = Int(signal == kind and not ring.has_spare(kind))
        counted_grows(before, ring, kind, max_runs, Shift { gainer: ring.holder(), gain })
      }
      :give(number) => {
        is_of_kind = before.last_signal?.signal == kind
        loser = if is_of_kind and not before.has_spare(kind) { before.holder() } else { none }
        gain = Int(is_of_kind)
        counted_grows(before, ring, kind, max_runs, Shift { gainer: number, gain, loser })
      }
      :correct(number, _) => {
        gain = brought_by(event, kind)
        loser = ring.freed_from(before, kind)
        counted_grows(before, ring, kind, max_runs, Shift { gainer: number, gain, loser })
      }
      :hand_time(_, _) | :standings => counted_grows(before, ring, kind, max_runs, Shift {})
      else => {
        start = if event is :end { before.closed() } else { before }
        reporting_keeps_counts(start, ring, out, kind)

        // These keep the search short.
        prove every run in ring.open {
          run.tally.count(kind) == 0 or before.open_run(run.id.number)?.tally == run.tally
        }

        prove every run in ring.open {
          run.tally.count(kind) <= before.count_in(run.id.number, kind)
        }

        prove every number in 1..=max_runs {
          ring.count_in(number, kind) <= before.count_in(number, kind)
        }

        counted_grows(before, ring, kind, max_runs, Shift { loser: ring.freed_from(before, kind) })
      }
    }
  }

  ring
}

proof fn reporting_keeps_counts(before: Ring, after: Ring, out: [Notice], kind: Signal) {
  require after.has_reported_since(before, [], out)
  claim every number in 1..=after.reported() {
    after.count_in(number, kind) == before.count_in(number, kind)
  }
}

proof fn none_at_first(ring: Ring, kind: Signal, runs: Int) {
  require ring.calls() == 0
  claim ring.counted(kind, runs) == 0

  if runs > 0 { none_at_first(ring, kind, runs - 1) }
}

// The count of the first `runs` runs changes by their part of the shift.
proof fn counted_grows(before: Ring, after: Ring, kind: Signal, runs: Int, shift: Shift) {
  require shift.gain >= 0
  require every number in 1..=runs {
    after.count_in(number, kind) + Int(shift.loser == number)
      <= before.count_in(number, kind) + if shift.gainer == number { shift.gain } else { 0 }
  }

  spec lost = Int(shift.loser is some(loser) and 1 <= loser <= runs)
  spec gained = if shift.gainer is some(gainer) and 1 <= gainer <= runs { shift.gain } else { 0 }
  claim after.counted(kind, runs) + lost <= before.counted(kind, runs) + gained

  if runs > 0 { counted_grows(before, after, kind, runs - 1, shift) }
}
