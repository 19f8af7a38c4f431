// The terms of the claims on `Ring.handle`. Most compare the ring with how it was `before` an
// event.
part of ring

spec fn Ring.open_run(self, number: Int) -> Run? { @open.get(number - @reported() - 1) }

spec fn cleared_at(pulse: Pulse) -> Int { pulse.at.units + pulse.length.units }

spec fn Ring.has_left_alone(self, before: Ring) -> Bool {
  @calls() == before.calls() and every run in @open { before.open_run(run.id.number) == run }
}

spec fn Ring.time_after(self, event: Event) -> Stamp {
  match event {
    :call(at, _) | :beam(at, _, _) | :tick(at) => at
    :signal(at, _) | :restart(at) => if at > @now { at } else { @now }
    :hand_time(_, _) | :end | :correct(_, _) | :give(_) | :standings => @now
  }
}

spec fn Ring.is_ready_for(self, event: Event) -> Bool {
  match event {
    :call(at, dog) => at >= @now
      and @calls() < 1000
      and not (@open.last() is some(run) and run.id.dog == dog and not run.is_settled(at))
    :restart(at) => @now.units - at.units <= @rules.late.units
      and @open.last() is some(run)
      and at >= run.go_ahead_at
      and not run.is_settled(@time_after(event))
    :beam(at, gate, state) => at >= @now and @beams.state(gate) != state
    :signal(at, signal) => not (@owner(at) is some(i) and @open[i].tally.count(signal) == 1000)
    :hand_time(number, time) =>
      @is_waiting(number) and (time else @rules.min_time) >= @rules.min_time
    :tick(at) => at >= @now
    :end | :standings => true
    :correct(number, correction) => @report(number) is some(:result(was))
      and was.corrected(correction) is some(score)
      and (was.verdict is not :eliminated(_)
        or score.verdict is not :untimed
        or correction.time is some(:no_time))
    :give(number) => @report(number) is some(:result(was))
      and @last_signal is some(last)
      and (@on_the_line_with(last) is not none
        or not (last.run is some(id) and @count_in(id.number, last.signal) > 0))
      and is_past_restart(was.run, last.at)
      and (last.signal is :elimination or was.run.tally.count(last.signal) < 1000)
  }
}

// ## Reports

// How many runs have been reported, with a result or a request.
spec fn Ring.reported(self) -> Int { @reports.size }

spec fn Ring.is_waiting(self, number: Int) -> Bool { @report(number) is some(:need_hand_time(_)) }

spec fn Ring.is_untimed(self, number: Int) -> Bool {
  @report(number) is some(:result(score)) and score.verdict is :untimed
}

// Since `before`, the oldest open runs have been reported, each once and in order, and nothing else
// has. Their reports are kept, and the earlier ones are as they were.
spec fn Ring.has_reported_since(self, before: Ring, earlier: [Notice], out: [Notice]) -> Bool {
  count = @reported() - before.reported()
  if not 0 <= count <= before.open.size { return false }
  runs = as_reported(before.open[..count], before.finishes_disputed_until)
  reports_in(out) == reports_in(earlier) + runs.map(run => notices.conclusion(run).notice())
    and @reports == before.reports + runs.map(run => notices.conclusion(run))
    and @has_noted_signals_until(before, before.open[..count].last())
    and @finishes_disputed_until
      == disputed_until_after(before.open[..count], before.finishes_disputed_until)
}

// A run is reported as it stood, but for any doubt that the runs before it leave about its finish.
spec fn as_reported(runs: [Run], disputed_until: Seconds) -> [Run] {
  require Int.min_value() <= disputed_until.units <= Int.max_value()
  claim result.size == runs.size
  claim every i, run in runs {
    result[i] == run.with_finish_judged(disputed_until_after(runs[..i], disputed_until))
  }

  last = runs.last() else return []
  others = runs[..runs.size - 1]
  as_reported(others, disputed_until)
    + [last.with_finish_judged(disputed_until_after(others, disputed_until))]
}

spec fn disputed_until_after(runs: [Run], disputed_until: Seconds) -> Seconds {
  claim disputed_until.units <= result.units <= max(disputed_until.units, Int.max_value())
  claim every at: Stamp {
    (at < result)
      == (at < disputed_until
        or any run in runs { run.needs_hand_time() and could_finish(run, at) })
  }

  last = runs.last() else return disputed_until
  so_far = disputed_until_after(runs[..runs.size - 1], disputed_until)
  if last.needs_hand_time() and last.on_course_until() is some(until) and until > so_far {
    until
  } else {
    so_far
  }
}

// Its dog started and wasn't seen to finish, and that time isn't past its maximum.
spec fn could_finish(run: Run, at: Stamp) -> Bool {
  run.start is some(start)
    and run.finish is none
    and at.units - start.at.units <= 10 * run.rules.max_time.units
}

// Signals are turned away for just as long as the last run to be reported could have had them.
spec fn Ring.has_noted_signals_until(self, before: Ring, last: Run?) -> Bool {
  run = last else return @reported_signals_until == before.reported_signals_until
  @reported_signals_until == run.signals_until()
}

// That run has that result now, and nothing else in the ring has changed.
spec fn Ring.has_rescored(self, before: Ring, number: Int, score: Score) -> Bool {
  identical(self, Ring { ..before, reports: @reports })
    and @reports.size == before.reports.size
    and every i, report in @reports {
      report == if i + 1 == number { :result(score) } else { before.reports[i] }
    }
}

// The ring as END finds it, once the last run is cut off.
spec fn Ring.closed(self) -> Ring {
  var ring = self
  ring.cut_off_last()
  ring
}

// What holds between events: the dog that was called last has the ring, and no report is overdue.
pub spec fn Ring.is_at_rest(self) -> Bool {
  (@open.last()?.cut_at is none) and every run in @open { not run.is_settled(@now) }
}

// No run has been reported while a signal could still come for it.
spec fn Ring.has_waited(self, before: Ring) -> Bool {
  every run in before.open { run.id.number > @reported() or run.is_settled(@now) }
}

// ## The start order

// The dog has a fresh run with the next number, and the others have lost the ring.
spec fn Ring.has_called(self, before: Ring, at: Stamp, dog: Dog) -> Bool {
  @calls() == before.calls() + 1
    and @open.last() is some(last)
    and last.is_fresh(at)
    and not last.is_restarted
    and last.voided_set_off_at is none
    and last.id.dog == dog
    and every run in @open[..@open.size - 1] {
      before.open_run(run.id.number) is some(was) and run.is_cut_off_from(was, at)
    }
}

// **Nothing from before a restart counts.** The dog keeps just its run's number, and when it first
// set off. The laptop is told what was wiped out.
spec fn Ring.has_restarted(self, before: Ring, at: Stamp, out: [Notice]) -> Bool {
  @calls() == before.calls()
    and before.open.last() is some(attempt)
    and out.last() == :voided(attempt)
    and @last_signal
      == (if before.last_signal?.run == attempt.id { none } else { before.last_signal })
    and @open.last() is some(last)
    and last.is_fresh(at)
    and last.id == attempt.id
    and last.is_restarted
    and last.voided_set_off_at?.units
      == (attempt.voided_set_off_at?.units else attempt.start.map(cleared_at))
    and every run in @open[..@open.size - 1] { before.open_run(run.id.number) == run }
}

// ## Pulses

spec fn Ring.has_changed_beam(self, before: Ring, at: Stamp, gate: Gate) -> Bool {
  @beams.has_toggled(before.beams, gate, at)
    and if before.beams.pulse_until(gate, at) is some(pulse) {
      @has_offered(before, pulse)
    } else {
      @has_left_alone(before)
    }
}

// From the very moment of its call or restart, until just before the next call.
spec fn had_ring(run: Run, at: Stamp) -> Bool {
  run.go_ahead_at <= at and (run.cut_at is none or at < (run.cut_at else at))
}

// The pulse has been offered to the run that had the ring when it began, unless that's settled, and
// no other run has changed.
spec fn Ring.has_offered(self, before: Ring, pulse: Pulse) -> Bool {
  @calls() == before.calls() and every was in before.open {
    if @open_run(was.id.number) is some(run) {
      run == if had_ring(was, pulse.at) { was.offered(pulse) } else { was }
    } else {
      was.is_settled(@now) or not had_ring(was, pulse.at)
    }
  }
}

// How many times the pulse is in `out`, held, or an open run's start or finish.
spec fn Ring.accounts_for(self, out: [Notice], pulse: Pulse) -> Int {
  times_told(out, pulse) + times_held(@held, pulse) + @open.sum(run => times_used(run, pulse))
}

spec fn Ring.has_same_pulses(self, before: Ring, earlier: [Notice], out: [Notice]) -> Bool {
  every pulse: Pulse {
    @accounts_for(out, pulse) == before.accounts_for(earlier, pulse)
  }
}

spec fn times_used(run: Run, pulse: Pulse) -> Int {
  Int(run.start == pulse) + Int(run.finish == pulse)
}

spec fn times_held(held: [Ignored], pulse: Pulse) -> Int {
  held.count(ignored => ignored.pulse == pulse)
}

// A run that asks for a hand time counts in its request, and not again in its result.
spec fn times_told(out: [Notice], pulse: Pulse) -> Int {
  out.sum(notice => match notice {
    :ignored(ignored) => Int(ignored.pulse == pulse)
    :need_hand_time(run) => times_used(run, pulse)
    :result(score) => if score.run.needs_hand_time() { 0 } else { times_used(score.run, pulse) }
    :signaled(_) | :voided(_) | :taken_off(_) | :corrected(_) | :standing(_) => 0
  })
}

// ## Signals

spec fn Ring.count_in(self, number: Int, kind: Signal) -> Int {
  if @tally(number) is some(tally) { tally.count(kind) } else { 0 }
}

// From the dog's call until `late` after its run's end. Once it has lost the ring, that's `late`
// after its finish, even if its start was missed.
spec fn is_in_time_for(run: Run, at: Stamp) -> Bool {
  late = run.rules.late.units
  at >= run.go_ahead_at
    and not (run.end() is some(end) and at.units - end.units > late)
    and (had_ring(run, at) or at.units - (run.finish?.at else at).units <= late)
}

// The dog had passed through the start by then, in this attempt or a voided one.
spec fn had_set_off(run: Run, at: Stamp) -> Bool {
  (run.voided_set_off_at?.units else run.start.map(cleared_at)) is some(since) and since <= at.units
}

spec fn Ring.had_moved_on_from(self, run: Run, at: Stamp) -> Bool {
  @open.any(later => later.id.number > run.id.number and had_set_off(later, at))
}

// No run that's been reported can have earned a signal at that time.
spec fn Ring.is_past_reported_runs(self, at: Stamp) -> Bool {
  at >= @reported_signals_until or @open.any(run => had_set_off(run, at))
}

// No earlier attempt can have earned a signal at that time: this one had passed through the start,
// or had had the go-ahead more than `late` before.
spec fn is_under_way(run: Run, at: Stamp) -> Bool {
  (run.start is some(start) and at.units >= cleared_at(start))
    or at.units - run.go_ahead_at.units > run.rules.late.units
}

spec fn is_past_restart(run: Run, at: Stamp) -> Bool {
  not run.is_restarted or is_under_way(run, at)
}

spec fn Ring.has_attached(self, before: Ring, at: Stamp, signal: Signal, out: [Notice]) -> Bool {
  :signaled(told) = out.last() else return false
  told.signal == signal
    and told.at == at
    and @last_signal == told
    and told.run == before.owner(at).map(i => before.open[i].id)
    and @calls() == before.calls()
    and (told.run is none or @open.any(run => told.run == run.id))
    and every run in @open {
      before.open_run(run.id.number) is some(was)
        and if told.run == run.id { run.has_one_more(was, signal) } else { run == was }
    }
}

// That run has the last signal now, and the laptop has its result. Apart from the open runs,
// nothing else in the ring has changed.
spec fn Ring.has_given(self, before: Ring, number: Int, out: [Notice]) -> Bool {
  out.last() is some(:corrected(score))
    and score.run.id.number == number
    and before.last_signal is some(last)
    and before.report(number) is some(:result(was))
    and was.given(last.signal) == score
    and @has_rescored(
      Ring { ..before, open: @open, last_signal: Signaled { ..last, run: score.run.id } },
      number,
      score,
    )
}

// The open run that the signal counts against, if its dog hadn't passed through the start by then.
spec fn Ring.on_the_line_with(self, signaled: Signaled) -> Run? {
  run = try @open_run((try signaled.run).number)
  has_it = signaled.run == run.id and run.tally.count(signaled.signal) > 0
  if has_it and not had_set_off(run, signaled.at) { run } else { none }
}

// A dog that was on the line has lost just the last signal, and the laptop is told so before the
// result. No other open run has changed.
spec fn Ring.has_taken_off(self, before: Ring, out: [Notice]) -> Bool {
  last = before.last_signal else return false
  loser = before.on_the_line_with(last) else return out.size == 1 and @has_left_alone(before)
  out is [:taken_off(taken), _]
    and taken == Signaled { ..last, run: loser.id }
    and @calls() == before.calls()
    and every run in @open {
      before.open_run(run.id.number) is some(was)
        and if run.id == loser.id { was.has_one_more(run, last.signal) } else { run == was }
    }
}

// ## A lemma that keeps the proof of `Ring.handle` quick

// A signal during a dog's run is that dog's, unless a later one had set off.
proof fn running_dog_owns(ring: Ring, at: Stamp) {
  claim every i, run in ring.open {
    if is_in_time_for(run, at)
        and is_under_way(run, at)
        and (had_ring(run, at) or not ring.had_moved_on_from(run, at)) {
      ring.owner(at) == i
    }
  }
}
