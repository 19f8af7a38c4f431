// GIVE, by which the secretary gets a slow signal to a dog that has had its result.
part of ring

// Where a signal that's given comes from. It's spare if it counts against no run.
type Source = spare | open_run(index: Size)

// Counts the last signal against a run that has had its result.
fn Ring.give(edit self, run_number: Int, edit out: List<Notice>) {
  proved require out.is_empty()
  claim if succeeds {
    @has_given(old self, run_number, out) and @has_taken_off(old self, out)
  }

  claim if (old self).is_at_rest() { @is_at_rest() }
  claim @has_same_pulses(old self, [], out)

  :result(was) = @report(run_number) else fail Rejection.no_result
  last = @last_signal else fail Rejection.no_signal
  source = @source_of(last, given_to: was.run) else fail Rejection.no_signal
  score = was.given(last.signal) else fail Rejection.too_many_signals

  if source is :open_run(index) {
    @open[index].remove_signal(last.signal)
    out.push(:taken_off(last))
  }

  @reports[run_number - 1] = :result(score)
  @last_signal = Signaled { ..last, run: score.run.id }
  out.push(:corrected(score))
}

// Returns none if the signal can't be given to that run. It never counts twice, and only comes off
// an open run whose dog hadn't set off.
fn Ring.source_of(self, signaled: Signaled, given_to: Run) -> Source? {
  if given_to.is_about_voided(signaled.at) { return none }
  if not @still_counts(signaled) { return :spare }
  index = try @open.find_where(run => signaled.run == run.id)
  if @open[index].has_set_off_by(signaled.at) { none } else { :open_run(index) }
}

// Whether the signal may be among a run's. It isn't once a correction has left the run that it went
// to with none of its kind.
fn Ring.still_counts(self, signaled: Signaled) -> Bool {
  signaled.run is some(id) and @tally(id.number) is some(tally) and tally.count(signaled.signal) > 0
}

// The signals that a run has now, whether it's open or reported.
fn Ring.tally(self, run_number: Int) -> Tally? {
  claim if @report(run_number) is some(:result(score)) { result == score.run.tally }
  claim if @report(run_number) is some(:need_hand_time(run)) { result == run.tally }
  claim every run in @open {
    if run.id.number == run_number { result == run.tally }
  }

  match @report(run_number) {
    some(:result(score)) => score.run.tally
    some(:need_hand_time(run)) => run.tally
    none => @open.first_where(run => run.id.number == run_number)?.tally
  }
}
