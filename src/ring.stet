// One ring: gives each of the laptop's events to the right run, and reports runs once they're over.
// Its clock is the latest time that the laptop has sent.
part missed_finish, promises, signal_count, whole_class

import ./beams { BeamState, Beams, Gate, Pulse }
import ./notices { Correction, Ignored, Notice, Report, Score, Signaled, reports_in }
import ./rules { Rules }
import ./runs { Reason, Run, RunId }
import ./scoring { Signal, Tally }
import ./standings { Entry }
import ./units { Dog, RunTime, Seconds, Stamp, max_count }

const max_runs = 1000
const max_held_pulses = 1000

pub type Event =
  | call(at: Stamp, dog: Dog)
  | restart(at: Stamp)
  | beam(at: Stamp, gate: Gate, state: BeamState)
  | signal(at: Stamp, signal: Signal)
  | hand_time(run_number: Int, time: RunTime?)
  | tick(at: Stamp)
  | end
  | correct(run_number: Int, correction: Correction)
  | give(run_number: Int)
  | standings

pub type Rejection =
  | clock_went_back
  | no_change
  | already_called
  | nobody_in_ring
  | not_requested
  | no_result
  | no_signal
  | below_minimum
  | time_needed
  | too_many_runs
  | too_many_signals

pub type Ring {
  rules: Rules,
  now: Stamp = 0,
  beams: Beams = Beams(),
  reports: List<Report> = [],     // The runs that have been reported, in order from run 1.
  open: List<Run> = [],           // Not yet reported, oldest first. All but the last are cut off.
  held: List<Ignored> = [],       // The open runs' ignored pulses.
  signals_from: Seconds = 0,      // Any earlier signal may be about a run that's been reported.
  finishes_from: Seconds = 0,     // Any earlier finish may be one that a request said was missed.
  last_signal: Signaled? = none,  // With the run that it last went to. None once it's been wiped.
}
  claim @beams.is_all_before(@now)

  // The open runs are the latest calls, in order. Each was over by the time that the next began.
  claim every i, run in @open {
    run.id.number == @reported() + 1 + i and run.rules == @rules and run.is_all_before(@now)
  }

  claim every i, run in @open {
    every j in i + 1..@open.size {
      run.cut_at is some(cut_at)
        and cut_at <= @open[j].called_at
        and cut_at <= (@open[j].first_set_off else cut_at)
    }
  }

  // No signal is turned away once the dog before can no longer have earned it.
  claim @signals_from <= @now + @rules.late + 0.001
  claim every run in @open { @signals_from <= run.called_at + @rules.late + 0.001 }

  // A reported run is kept under its own number. If it waits for a hand time, it lacks the beams'.
  claim every i, report in @reports {
    match report {
      :result(score) => score.run.id.number == i + 1 and score.run.rules == @rules
      :need_hand_time(run) =>
        run.id.number == i + 1 and run.rules == @rules and run.needs_hand_time()
    }
  }

  // A pulse is only held for a run that's still to be reported.
  claim every ignored in @held { ignored.run is some(id) and @open_run(id.number)?.id == id }

  // The quotas hold, whatever the laptop sends.
  claim @reports.size + @open.size <= 1000 and @held.size < 1000

pub fn Ring.new(rules: Rules) -> Ring {
  claim result.is_at_rest() and result.rules == rules

  Ring { rules }
}

// Its claims are the ring's rules, in the terms that promises.stet defines. Each helper below
// claims its share of them, which keeps the proofs quick.
pub fn Ring.handle(edit self, event: Event) -> List<Notice> fails Rejection {
  proved require @is_at_rest()
  claim if fails { identical(self, old self) }
  claim never panics

  // **No run is dropped, and no time is made up.** A run only leaves the open ones with its result
  // or its request, and only the answer to that request ends the wait. After that, only a
  // correction or a GIVE that names it changes it.
  claim if succeeds {
    match event {
      :hand_time(number, time) => result is [:result(score)]
        and score.run.id.number == number
        and (score.time == time and score.timing is :hand)
        and (old self).report(number) == :need_hand_time(score.run)
        and @has_rescored(old self, number, score)
      :correct(number, correction) => result is [:corrected(score)]
        and score.run.id.number == number
        and (old self).report(number) is some(:result(was))
        and was.corrected(correction) == score
        and @has_rescored(old self, number, score)
      :give(number) => @has_given(old self, number, result)
      :standings => identical(self, old self)
        and result == standings.rank(@entries()).map(standing => Notice.standing(standing))
      :end => @open.is_empty() and @has_reported_since((old self).closed(), [], result)
      else => @has_reported_since(old self, [], result)
    }
  }

  // **No dog drops out unnoticed.** A correction only makes a run untimed if it says `time=none`.
  claim if succeeds and event is :correct(number, correction) {
    not @is_untimed(number) or (old self).is_untimed(number) or correction.time is some(:no_time)
  }

  // A run is reported as soon as it's due, and only END has it reported sooner.
  claim @is_at_rest()
  claim if event is not :end { @has_waited(old self) }

  // **A signal during a dog's run reaches that dog,** and so does one that's slightly late, unless
  // a later dog had set off by then. Only the dog's thousand-and-first of a kind is refused.
  claim if event is :signal(at, signal) {
    every run in old @open {
      if is_in_time_for(run, at)
          and is_under_way(run, at)
          and (had_ring(run, at) or not (old self).had_moved_on_from(run, at))
          and run.tally.count(signal) < 1000 {
        succeeds
          and @open_run(run.id.number) is some(after)
          and after.tally.count(signal) == run.tally.count(signal) + 1
      }
    }
  }

  // **No pulse is lost,** or used twice. Only a beam that clears adds one.
  claim if succeeds {
    every pulse: Pulse {
      @accounts_for(result, pulse)
        == (old self).accounts_for([], pulse)
          + Int(event is :beam(at, gate, _) and (old @beams).pulse_until(gate, at) == pulse)
    }
  }

  // An event is refused only for the reasons that README.md gives.
  claim succeeds == (old self).is_ready_for(event)

  // The clock, the beams and the runs that stay open change only as the event says.
  claim if succeeds {
    @now == (old self).time_after(event) and @rules == old @rules
  }

  claim if event is not :beam(_, _, _) { @beams == old @beams }

  // The last signal is the latest to be accepted, unless a restart has wiped it.
  claim if event is not :signal(_, _) | :give(_) | :restart(_) { @last_signal == old @last_signal }

  claim if succeeds {
    match event {
      :call(at, dog) => @has_called(old self, at, dog)
      :restart(_) => @has_restarted(old self, @now, result)
      :signal(at, signal) => @has_attached(old self, at, signal, result)
      :beam(at, gate, _) => @has_changed_beam(old self, at, gate)
      :give(_) => @has_taken_off(old self, result)
      :hand_time(_, _) | :tick(_) | :end | :correct(_, _) | :standings => @has_left_alone(old self)
    }
  }

  var out = List<Notice>()
  match event {
    :call(at, dog) => @call(at, dog, edit out)
    :restart(at) => @restart(@restart_time(at), edit out)
    :beam(at, gate, state) => @change_beam(at, gate, state, edit out)
    :signal(at, signal) => {
      proof running_dog_owns(self, at)
      @attach(at, signal, edit out)
    }
    :hand_time(run_number, time) => out.push(:result(@score_by_hand(run_number, time)))
    :tick(at) => @advance(at, edit out)
    :end => {
      @cut_off_last()
      @report_oldest(@open.size, edit out)
    }
    :correct(run_number, correction) => out.push(:corrected(@correct(run_number, correction)))
    :give(run_number) => @give(run_number, edit out)
    :standings => out = standings.rank(@entries()).map(standing => :standing(standing))
  }

  out
}

// Every other check of an event comes before this, so that a rejected event changes nothing.
fn Ring.advance(edit self, to: Stamp, edit out: List<Notice>) {
  claim @has_reported_since(old self, old out, out)
  claim if (old self).is_at_rest() { @is_at_rest() }
  claim if succeeds {
    @now == to and @open == (old @open)[@reported() - (old self).reported()..]
  }

  claim if succeeds {
    every run in old @open { (run.id.number <= @reported()) == run.is_settled(to) }
  }

  claim @has_same_pulses(old self, old out, out)

  if to < @now { fail Rejection.clock_went_back }
  @now = to
  settled = @open.find_where(run => not run.is_settled(to)) else @open.size
  @report_oldest(settled, edit out)
}

// ## The start order

fn Ring.calls(self) -> Int { @reports.size + @open.size }

// The dog that was called last, unless its run is settled by then.
fn Ring.dog_in_ring(self, at: Stamp) -> Dog? {
  run = try @open.last()
  if run.is_settled(at) { none } else { run.id.dog }
}

fn Ring.call(edit self, at: Stamp, dog: Dog, edit out: List<Notice>) {
  claim @has_reported_since(old self, old out, out)
  claim if (old self).is_at_rest() { @is_at_rest() }
  claim if succeeds { @has_called(old self, at, dog) }
  claim @has_same_pulses(old self, old out, out)

  // A key that's pressed twice mustn't end the dog's run.
  if @dog_in_ring(at) == dog { fail Rejection.already_called }
  if @calls() >= max_runs { fail Rejection.too_many_runs }
  @advance(at, edit out)

  @cut_off_last()
  @open.push(Run(@rules, RunId { number: @calls() + 1, dog }, at))
}

// A restart that's slightly late counts from now, unless it's about an earlier attempt.
fn Ring.restart_time(self, stamp: Stamp) -> Stamp {
  is_slightly_late = stamp < @now <= stamp + @rules.late
  if is_slightly_late and @open.last() is some(run) and run.called_at <= stamp {
    @now
  } else {
    stamp
  }
}

// Voids the attempt of the dog in the ring, and gives it the go-ahead again.
fn Ring.restart(edit self, at: Stamp, edit out: List<Notice>) {
  claim @has_reported_since(old self, old out, out)
  claim if (old self).is_at_rest() { @is_at_rest() }
  claim if succeeds { @has_restarted(old self, at, out) }
  claim @has_same_pulses(old self, old out, out)

  if @dog_in_ring(at) is none { fail Rejection.nobody_in_ring }
  @advance(at, edit out)

  attempt = @open.pop() else panic("the dog in the ring has an open run")
  @open.push(attempt.restarted(at))
  if @last_signal?.run == attempt.id { @last_signal = none }
  @take_back(attempt.id, attempt.start, :restarted, edit out)
  @take_back(attempt.id, attempt.finish, :restarted, edit out)
  out.push(:voided(attempt))
}

fn Ring.cut_off_last(edit self) {
  claim identical(self, Ring { ..old self, open: @open }) and @open.size == old @open.size
  claim every i, run in old @open { @open[i].is_cut_off_from(run, @now) }

  if not @open.is_empty() { @open[@open.size - 1].cut_off(@now) }
}

// ## Pulses

fn Ring.change_beam(edit self, at: Stamp, gate: Gate, state: BeamState, edit out: List<Notice>) {
  claim @has_reported_since(old self, old out, out)
  claim if (old self).is_at_rest() { @is_at_rest() }
  claim if succeeds { @has_changed_beam(old self, at, gate) }

  if @beams.state(gate) == state { fail Rejection.no_change }
  @advance(at, edit out)
  if @beams.toggle(gate, at) is some(pulse) { @route(pulse, edit out) }
}

// A pulse is for the dog that had the ring when it began. If that attempt has since been reported
// or voided, it's for nobody.
fn Ring.route(edit self, pulse: Pulse, edit out: List<Notice>) {
  proved require pulse.length >= 0 and pulse.at + pulse.length == @now
  claim @has_reported_since(old self, old out, out)
  claim if (old self).is_at_rest() { @is_at_rest() }
  claim @has_offered(old self, pulse)
  claim every each: Pulse {
    @accounts_for(out, each) == (old self).accounts_for(old out, each) + Int(each == pulse)
  }

  index = @open.find_last_where(run => run.has_ring_at(pulse.at))
    else return out.push(:ignored(Ignored { run: none, pulse, reason: :no_run }))
  earlier_finish = @open[index].finish
  if @open[index].offer(pulse) is some(reason) {
    @hold(Ignored { run: @open[index].id, pulse, reason }, edit out)
  } else if pulse.gate is :start {
    @take_back(@open[index].id, earlier_finish, :too_soon, edit out)
  }
}

// Ignores a pulse that had been the run's start or finish.
fn Ring.take_back(edit self, run: RunId, used: Pulse?, reason: Reason, edit out: List<Notice>) {
  proved require @open_run(run.number)?.id == run

  if used is some(pulse) { @hold(Ignored { run, pulse, reason }, edit out) }
}

// Keeps an ignored pulse to go with its run. If a flickering beam makes too many, they go early.
fn Ring.hold(edit self, ignored: Ignored, edit out: List<Notice>) {
  proved require ignored.run is some(id) and @open_run(id.number)?.id == id
  claim reports_in(out) == reports_in(old out)
  claim every pulse: Pulse {
    @accounts_for(out, pulse)
      == (old self).accounts_for(old out, pulse) + Int(pulse == ignored.pulse)
  }

  @held.push(ignored)
  if @held.size >= max_held_pulses {
    for each in replace(edit @held, []) { out.push(:ignored(each)) }
  }
}

// ## Signals

// The position of the open run that a signal is about. If the next dog had been called but hadn't
// set off, both runs may cover it, and it's about the earlier one.
fn Ring.owner(self, at: Stamp) -> Size? {
  // A dog never gets a signal from before its call, or from too long after its run's end, or from
  // after a later dog had set off, or one that may be about an attempt that's been reported or
  // voided.
  claim if result is some(i) {
    i < @open.size
      and is_in_time_for(@open[i], at)
      and not @had_moved_on_from(@open[i], at)
      and @is_past_reported_runs(at)
      and is_past_restart(@open[i], at)
  }

  // Any other signal between a dog's call and the end of its time for late ones never goes to a
  // later dog. That holds too if its finish was missed, or is still to come.
  claim every i, run in @open {
    if @is_past_reported_runs(at) and is_in_time_for(run, at) and not @had_moved_on_from(run, at) {
      (result is some(owner) and owner <= i)
        or (result is none and @open[..i + 1].any(each => not is_past_restart(each, at)))
    }
  }

  // Once a dog has set off, the judge is watching it, and has finished with those before.
  watched = @open.find_last_where(run => run.has_set_off_by(at))
  if watched is none and at < @signals_from { return none }
  first = watched else 0
  index = first + try @open[first..].find_where(run => run.covers(at))
  if @open[index].is_about_voided(at) { none } else { index }
}

// A signal during a dog's run is that dog's, unless a later one had set off.
proof fn running_dog_owns(ring: Ring, at: Stamp) {
  claim every i, run in ring.open {
    if is_in_time_for(run, at)
        and is_under_way(run, at)
        and (had_ring(run, at) or not ring.had_moved_on_from(run, at)) {
      ring.owner(at) == i
    }
  }
}

// Counts the signal against its run, if it has one.
fn Ring.count(edit self, at: Stamp, signal: Signal) -> RunId? {
  // **One dog at most.** The signal is counted once, for the run that's named, and no other
  // changes.
  claim @open.size == old @open.size and @reports == old @reports
  claim every i in 0..@open.size {
    if succeeds and (old self).owner(at) == i {
      result == @open[i].id
        and @open[i].tally.count(signal) == (old @open)[i].tally.count(signal) + 1
    } else {
      @open[i] == (old @open)[i]
    }
  }

  // However it's routed, all the open runs together gain no more than the one signal.
  claim @open.sum(run => signals_of(run))
    == (old @open).sum(run => signals_of(run)) + if succeeds and result is not none { 1 } else { 0 }

  claim @has_same_pulses(old self, [], [])

  index = try @owner(at)
  if @open[index].tally.count(signal) >= max_count { fail Rejection.too_many_signals }
  @open[index].count(signal)
  @open[index].id
}

spec fn signals_of(run: Run) -> Int {
  run.tally.faults + run.tally.refusals + run.tally.eliminations
}

// A signal may be stamped any time before the clock, having been slow to arrive.
fn Ring.attach(edit self, at: Stamp, signal: Signal, edit out: List<Notice>) {
  claim @has_reported_since(old self, old out, out)
  claim if (old self).is_at_rest() { @is_at_rest() }
  claim if succeeds { @has_attached(old self, at, signal, out) }
  claim @has_same_pulses(old self, old out, out)

  run = @count(at, signal)
  if at > @now { @advance(at, edit out) }
  signaled = Signaled { run, signal, at }
  @last_signal = signaled
  out.push(:signaled(signaled))
}

// Counts the last signal against a run that has had its result.
fn Ring.give(edit self, run_number: Int, edit out: List<Notice>) {
  proved require out.is_empty()
  claim if succeeds {
    @has_given(old self, run_number, out) and @has_taken_off(old self, out)
  }

  claim if (old self).is_at_rest() { @is_at_rest() }
  claim @has_same_pulses(old self, [], out)

  :result(was) = @report(run_number) else fail Rejection.no_result
  last = @last_signal else fail Rejection.no_signal
  if was.run.is_about_voided(last.at) { fail Rejection.no_signal }

  // A signal never counts twice, and only comes off an open run whose dog hadn't set off.
  var loser: Size? = none
  if @still_counts(last) {
    loser = @open.find_where(run => last.run == run.id and not run.has_set_off_by(last.at))
      else fail Rejection.no_signal
  }

  score = was.given(last.signal) else fail Rejection.too_many_signals
  if loser is some(index) {
    @open[index].take_off(last.signal)
    out.push(:taken_off(@open[index].id, last.signal, last.at))
  }

  @reports[run_number - 1] = :result(score)
  @last_signal = Signaled { ..last, run: score.run.id }
  out.push(:corrected(score))
}

// Whether the signal may be among a run's. It isn't once a correction has left the run that it went
// to with none of its kind.
fn Ring.still_counts(self, signaled: Signaled) -> Bool {
  signaled.run is some(id) and @tally(id.number) is some(tally) and tally.count(signaled.signal) > 0
}

// The signals that a run has now, whether it's open or reported.
fn Ring.tally(self, run_number: Int) -> Tally? {
  claim if @report(run_number) is some(:result(score)) { result == score.run.tally }
  claim if @report(run_number) is some(:need_hand_time(run)) { result == run.tally }
  claim every run in @open {
    if run.id.number == run_number { result == run.tally }
  }

  match @report(run_number) {
    some(:result(score)) => score.run.tally
    some(:need_hand_time(run)) => run.tally
    none => @open.first_where(run => run.id.number == run_number)?.tally
  }
}

// ## Reports

fn Ring.report_oldest(edit self, count: Size, edit out: List<Notice>) {
  require count <= @open.size
  proved require every run in @open[..count] { run.end() is some(end) and end <= @now }
  claim @open == (old @open)[count..] and @calls() == (old self).calls()
  claim @has_same_pulses(old self, old out, out)
  claim @has_reported_since(old self, old out, out)

  for done in 0..count {
    invariant @open == (old @open)[done..] and @calls() == (old self).calls()
    invariant @has_same_pulses(old self, old out, out)
    invariant @has_reported_since(old self, old out, out)

    // Only now is it known which of the earlier runs have had a request.
    run = @open.remove(0).with_finishes_from(@finishes_from)
    until = run.signals_until() else panic("a run is reported only once it has an end")
    @signals_from = max(@signals_from, until)
    release_held(edit @held, run.id, edit out)
    report = notices.conclusion(run)
    if report is :need_hand_time(_) and run.on_course_until() is some(latest) {
      @finishes_from = max(@finishes_from, latest)
    }

    out.push(report.notice())
    @reports.push(report)
  }
}

// Sends the run's ignored pulses, and keeps the others.
fn release_held(edit held: List<Ignored>, run: RunId, edit out: List<Notice>) {
  claim held == (old held).filter(ignored => ignored.run != run)
  claim reports_in(out) == reports_in(old out)
  claim every pulse: Pulse {
    times_told(out, pulse) + times_held(held, pulse)
      == times_told(old out, pulse) + times_held(old held, pulse)
  }

  for done, ignored in held {
    invariant every pulse: Pulse {
      times_told(out, pulse) + times_held(held[..done].filter(each => each.run != run), pulse)
        == times_told(old out, pulse) + times_held(held[..done], pulse)
    }

    if ignored.run == run { out.push(:ignored(ignored)) }
  }

  held.retain(ignored => ignored.run != run)
}

fn Ring.report(self, run_number: Int) -> Report? {
  if 1 <= run_number <= @reports.size { @reports[run_number - 1] } else { none }
}

fn Ring.score_by_hand(edit self, run_number: Int, time: RunTime?) -> Score {
  :need_hand_time(run) = @report(run_number) else fail Rejection.not_requested
  score = notices.score_by_hand(run, time) else fail Rejection.below_minimum
  @reports[run_number - 1] = :result(score)
  score
}

fn Ring.correct(edit self, run_number: Int, correction: Correction) -> Score {
  :result(was) = @report(run_number) else fail Rejection.no_result
  score = was.corrected(correction) else fail Rejection.below_minimum

  // Nobody was asked to time an eliminated dog, so it mustn't drop out unnoticed.
  if was.verdict is :eliminated(_) and score.verdict is :untimed and correction.time is none {
    fail Rejection.time_needed
  }

  @reports[run_number - 1] = :result(score)
  score
}

// Every run of the class, in order of number.
fn Ring.entries(self) -> List<Entry> {
  claim result.size == @calls() and standings.is_numbered(result)
  claim every i, report in @reports { result[i] == report.entry() }
  claim every run in @open {
    result[run.id.number - 1] == Entry { id: run.id, status: :pending }
  }

  @reports.map(report => report.entry()) + @open.map(run => Entry { id: run.id, status: :pending })
}
