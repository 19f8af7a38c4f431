// Decides which open run each of the judge's signals counts against, as it arrives.
part of ring

// The position of the open run that a signal is about. If the next dog had been called but hadn't
// set off, both runs may cover it, and it's about the earlier one.
fn Ring.owner(self, at: Stamp) -> Size? {
  // A dog never gets a signal from before its call, or from too long after its run's end, or from
  // after a later dog had set off, or one that may be about an attempt that's been reported or
  // voided.
  claim if result is some(i) {
    i < @open.size
      and is_in_time_for(@open[i], at)
      and not @had_moved_on_from(@open[i], at)
      and @is_past_reported_runs(at)
      and is_past_restart(@open[i], at)
  }

  // Any other signal between a dog's call and the end of its time for late ones never goes to a
  // later dog. That holds too if its finish was missed, or is still to come.
  claim every i, run in @open {
    if @is_past_reported_runs(at) and is_in_time_for(run, at) and not @had_moved_on_from(run, at) {
      (result is some(owner) and owner <= i)
        or (result is none and @open[..i + 1].any(each => not is_past_restart(each, at)))
    }
  }

  // Once a dog has set off, the judge is watching it, and has finished with those before.
  watched = @open.find_last_where(run => run.has_set_off_by(at))
  if watched is none and at < @reported_signals_until { return none }
  first = watched else 0
  index = first + try @open[first..].find_where(run => run.covers(at))
  if @open[index].is_about_voided(at) { none } else { index }
}

// Adds the signal to the run that owns it, and returns that run. Returns none for a stray.
fn Ring.add_to_owner(edit self, at: Stamp, signal: Signal) -> RunId? {
  // **One dog at most.** The signal is counted once, for the run that's named, and no other
  // changes.
  claim @open.size == old @open.size and @reports == old @reports
  claim every i in 0..@open.size {
    if succeeds and (old self).owner(at) == i {
      result == @open[i].id
        and @open[i].tally.count(signal) == (old @open)[i].tally.count(signal) + 1
    } else {
      @open[i] == (old @open)[i]
    }
  }

  claim @has_same_pulses(old self, [], [])

  index = try @owner(at)
  if @open[index].tally.count(signal) >= max_count { fail Rejection.too_many_signals }
  @open[index].add_signal(signal)
  @open[index].id
}

// A signal may be stamped any time before the clock, having been slow to arrive.
fn Ring.attach(edit self, at: Stamp, signal: Signal, edit out: List<Notice>) {
  claim @has_reported_since(old self, old out, out)
  claim if (old self).is_at_rest() { @is_at_rest() }
  claim if succeeds { @has_attached(old self, at, signal, out) }
  claim @has_same_pulses(old self, old out, out)

  run = @add_to_owner(at, signal)
  if at > @now { @advance(at, edit out) }
  signaled = Signaled { run, signal, at }
  @last_signal = signaled
  out.push(:signaled(signaled))
}
