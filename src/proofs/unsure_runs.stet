// Proves which runs are unsure and get no beam time, whatever happens in an attempt.
part of runs

// `Ring.handle` claims that nothing else changes a run between its go-ahead and its report. A
// signal is removed when GIVE moves it to another run.
type Step = offer(Pulse) | add_signal(Signal) | remove_signal(Signal) | cut_off(Stamp)

// The run as it's reported, with all that it ignored as `already_started`, and any finish that it
// dropped.
data Attempt { run: Run, later_starts: List<Pulse>, dropped: List<Pulse> }

spec fn could_be_start(pulse: Pulse, start: Pulse, finish: Pulse, club: Rules) -> Bool {
  pulse.at.units - start.at.units > club.longest_dog.units
    and finish.at.units - pulse.at.units >= 10 * club.min_time.units
}

// The rule as README.md gives it, which doesn't depend on what the run has noted. A finish before
// `disputed_until` may be an earlier dog's, as disputed_finishes.stet shows.
spec fn Attempt.is_in_doubt(self, disputed_until: Seconds) -> Bool {
  @run.start is some(start)
    and @run.finish is some(finish)
    and (not @dropped.is_empty()
      or finish.at < disputed_until
      or @later_starts.any(pulse => could_be_start(pulse, start, finish, @run.rules)))
}

// Takes a fresh attempt through any steps, and returns it as it's reported.
fn unsure_just_when_in_doubt(fresh: Run, steps: [Step], disputed_until: Seconds) -> Attempt {
  proved require fresh.is_fresh(fresh.go_ahead_at)
  claim result.run.is_unsure() == result.is_in_doubt(disputed_until)

  // **An unsure run has no beam time,** and any other with a start and a finish keeps it.
  claim (result.run.time() is not none)
    == (result.run.start is not none
      and result.run.finish is not none
      and not result.is_in_doubt(disputed_until))

  var run = fresh, later_starts = List<Pulse>(), dropped = List<Pulse>()
  for step in steps {
    invariant run.has_dropped_finish == not dropped.is_empty()
    invariant if run.start is none { later_starts.is_empty() and dropped.is_empty() }

    // The one that's noted is the earliest that isn't the hind legs.
    invariant if run.second_start is some(second) {
      later_starts.any(pulse => pulse.at == second and not run.is_hind_legs(pulse))
    }

    invariant every pulse in later_starts {
      run.is_hind_legs(pulse) or (run.second_start is some(second) and second <= pulse.at)
    }

    match step {
      :offer(pulse) if pulse.at >= run.go_ahead_at => {
        earlier_finish = run.finish
        if run.offer(pulse) is :already_started { later_starts.push(pulse) }
        if earlier_finish is some(finish) and run.finish != finish { dropped.push(finish) }
      }
      :add_signal(signal) if run.tally.count(signal) < max_count => run.add_signal(signal)
      :remove_signal(signal) if run.tally.count(signal) > 0 => run.remove_signal(signal)
      :cut_off(at) => run.cut_off(at)
      :offer(_) | :add_signal(_) | :remove_signal(_) => {}
    }
  }

  Attempt { run: run.with_finish_judged(disputed_until), later_starts, dropped }
}

// **A lead-out isn't timed as the dog.** Whatever broke the start beam before it, a dog that both
// beams see gets no time that's over its own by more than the length of a dog's pulse.
pub proof fn lead_out_is_not_timed(run: Run, start: Pulse, finish: Pulse) {
  require run.finish is none, run.has_ring_at(start.at), run.has_ring_at(finish.at)
  require start.gate is :start, start.shape(run.rules) is :dog, finish.gate is :finish

  spec own_time = finish.at.units - start.at.units

  require own_time >= 10 * run.rules.min_time.units

  claim if run.offered(start).offered(finish).time() is some(time) {
    10 * time.units <= own_time + run.rules.longest_dog.units
  }
}

// **A missed start isn't made up for by the next dog's.** If the start beam missed a dog and the
// finish beam saw it, the next two pulses don't time its run, as when the next call is forgotten.
pub proof fn missed_start_is_not_made_up(
  run: Run,
  finish: Pulse,
  next_start: Pulse,
  next_finish: Pulse,
) {
  require run.start is none, run.has_ring_at(finish.at)
  require finish.gate is :finish, finish.shape(run.rules) is :dog
  require finish.at.units - run.go_ahead_at.units >= 10 * run.rules.min_time.units
  require next_start.at >= finish.at, next_finish.at >= finish.at
  claim run.offered(finish).offered(next_start).offered(next_finish).time() is none
}
