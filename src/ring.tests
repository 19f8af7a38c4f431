// The ring's rules, a section for each. The dialogues/ tests check the lines that they lead to.
import ./samples { course }
import ./units { Span }

// ## Helpers

// Dog 17 has run, from 15 to 50.
fn after_a_finish(club: Rules = course) -> Ring {
  var ring = Ring(club)
  expect ring.handle(:call(10, 17)) == []
  expect ring.pulse(:start, 15) == []
  expect ring.pulse(:finish, 50) == []
  ring
}

// Dog 17 starts at 15, and dog 4 is called before it has finished. Dog 4 starts at 30.
fn with_two_on_the_course(club: Rules = course) -> Ring {
  var ring = Ring(club)
  _ = ring.handle(:call(10, 17))
  _ = ring.pulse(:start, 15)
  _ = ring.handle(:call(25, 4))
  _ = ring.pulse(:start, 30)
  ring
}

// Breaks a beam and clears it again.
fn Ring.pulse(edit self, gate: Gate, at: Stamp, length: Span = 0.1) -> List<Notice> {
  @handle(:beam(at, gate, :broken)) + @handle(:beam(at + length, gate, :clear))
}

// Signals a fault, and returns the dog that gets it.
fn Ring.fault(edit self, at: Stamp) -> Dog? {
  :signaled(signaled) = @handle(:signal(at, :fault)).last() else panic("no answer to a signal")
  signaled.run?.dog
}

// Gives the last signal to that run, and returns the signals that it then has.
fn Ring.tally_once_given(edit self, run_number: Int) -> Tally {
  [:corrected(score)] = @handle(:give(run_number)) else panic("no answer to GIVE")
  score.run.tally
}

// ## When a run is reported

test "a run is reported with its ignored pulses once the time for late signals is over" {
  var ring = after_a_finish()
  expect ring.pulse(:finish, 50.2, 0.02) == []
  expect ring.handle(:tick(53)) == []
  expect ring.handle(:tick(53.001)) is [:ignored(ignored), :result(score)]
    and ignored.reason is :tail
    and score.time == 35
  expect ring.handle(:end) == []
}

test "a run waits for late signals for as long as the club says" {
  late: Span = each(0.5, 2, 8, 3600)
  var ring = after_a_finish(Rules { ..course, late })
  expect ring.handle(:tick(50 + late)) == []
  expect ring.fault(50 + late) == 17
  expect ring.handle(:tick(50.001 + late)) is [:result(score)] and score.run.tally.faults == 1
}

// ## Which run a pulse is for

test "a pulse outside any run is reported at once" {
  var ring = Ring(course)
  expect ring.pulse(:start, 5) is [:ignored(Ignored { run: none, reason: :no_run, .. })]
}

test "a call while a dog is in the finish beam doesn't cost it its time" {
  var ring = Ring(Rules { ..course, late: 0 })
  _ = ring.handle(:call(10, 17))
  _ = ring.pulse(:start, 15)
  _ = ring.handle(:beam(50, :finish, :broken))
  _ = ring.handle(:call(50.1, 4))
  _ = ring.handle(:beam(50.5, :finish, :clear))
  expect ring.handle(:tick(51)) is [:result(score)] and score.time == 35
}

test "a pulse that begins at the very moment of a call is the new dog's" {
  var ring = Ring(course)
  _ = ring.handle(:call(10, 17))
  expect ring.pulse(:start, 10) == []
  _ = ring.handle(:call(50, 4))
  expect ring.pulse(:start, 50) == []
  expect ring.handle(:end) is [:need_hand_time(first), :need_hand_time(second)]
    and (first.start?.at, second.start?.at) == (10, 50)
}

test "a pulse that begins at the very moment of a restart is in the new attempt" {
  var ring = after_a_finish()
  _ = ring.handle(:restart(52))
  expect ring.pulse(:start, 52) == []
  _ = ring.pulse(:finish, 80)
  expect ring.handle(:end).last() is some(:result(score)) and score.time == 28
}

test "a pulse that a restart interrupts doesn't go to the dog before" {
  var ring = Ring(course)
  gate = each(Gate.all)
  at: Stamp = each(50, 50.01)
  _ = ring.handle(:call(10, 17))
  _ = ring.pulse(:start, 15)
  _ = ring.handle(:call(50, 4))
  _ = ring.handle(:beam(at, gate, :broken))
  _ = ring.handle(:restart(50.05))
  expect ring.handle(:beam(50.1, gate, :clear)) is [:ignored(ignored)]
    and ignored.run is none
    and ignored.reason is :no_run
  expect ring.handle(:end) is [:need_hand_time(_), :need_hand_time(_)]
}

// ## A finish before the start

test "a finish before the dog has started doesn't end its run" {
  var ring = Ring(course)
  start: Stamp = each(32, 45)
  _ = ring.handle(:call(10, 17))
  expect ring.pulse(:finish, 31) == []
  expect ring.pulse(:start, start) == []
  expect ring.fault(50) == 17
  expect ring.pulse(:finish, start + 35) == []
  expect ring.handle(:end) is [:ignored(ignored), :need_hand_time(run)]
    and (ignored.pulse.at, ignored.reason) == (31, :too_soon)
    and (run.start?.at, run.finish?.at) == (start, start + 35)
    and run.is_unsure()
    and run.tally.faults == 1
}

test "a dog whose start was missed still needs a hand time if its handler leaves by the start" {
  var ring = Ring(course)
  _ = ring.handle(:call(10, 17))
  _ = ring.pulse(:finish, 50)
  _ = ring.pulse(:start, 55)
  expect ring.handle(:end) is [:ignored(_), :need_hand_time(_)]
}

// ## An earlier dog's missed finish

test "a missed finish asks for a hand time, and a dog that finishes long after keeps its time" {
  var ring = Ring(course)
  _ = ring.handle(:call(10, 17))
  _ = ring.pulse(:start, 15)
  _ = ring.handle(:call(55, 4))
  expect ring.pulse(:start, 60) is [:need_hand_time(run)] and run.id.dog == 17
  _ = ring.pulse(:finish, 86)
  expect ring.handle(:end) is [:result(score)] and score.run.id.dog == 4 and score.time == 26
}

test "a missed finish leaves a doubt however its request is answered, for each dog in reach" {
  var ring = with_two_on_the_course()
  answer: List<Event> = each(
    [],
    [:hand_time(1, none)],
    [:hand_time(1, 20)],
    [:hand_time(1, 20), :correct(1, Correction { is_eliminated: true })],
  )
  for event in answer { _ = ring.handle(event) }
  _ = ring.pulse(:finish, 52)
  expect ring.handle(:call(60, 9)) is [:need_hand_time(run)] and run.is_unsure()
  _ = ring.pulse(:start, 61)
  _ = ring.pulse(:finish, 85)
  expect ring.handle(:end) is [:need_hand_time(run)] and run.is_unsure()
}

test "a request that comes after the next dog's finish leaves a doubt too" {
  var ring = with_two_on_the_course(Rules { ..course, late: 60 })
  expect ring.pulse(:finish, 52) == []
  if each(false, true) {
    _ = ring.handle(:signal(20, :elimination))
    expect ring.handle(:end) is [:result(_), :result(score)] and score.time == 22
  } else {
    expect ring.handle(:end) is [:need_hand_time(_), :need_hand_time(run)] and run.is_unsure()
  }
}

test "an eliminated dog isn't timed by a finish that may be its neighbour's" {
  var ring = with_two_on_the_course()
  _ = ring.handle(:signal(40, :elimination))
  _ = ring.pulse(:finish, 52)
  expect ring.handle(:end) is [:result(score)] and score.time is none
  expect ring.handle(:correct(2, Correction { is_eliminated: false })) fails :time_needed
}

// ## Which run a signal is for

test "a late signal goes to the dog that has just finished" {
  var ring = after_a_finish()
  expect ring.fault(53) == 17
  expect ring.fault(53.001) is none
}

test "a late signal doesn't go to the dog that's waiting on the line" {
  var ring = after_a_finish()
  _ = ring.handle(:call(51, 4))
  expect ring.fault(53) == 17
  expect ring.fault(53.001) == 4
}

test "once the next dog has started, signals are about it" {
  var ring = after_a_finish()
  _ = ring.handle(:call(50.5, 4))
  expect ring.pulse(:start, 51) == []
  expect ring.fault(51.1) == 4

  // Its restart doesn't pass them back to the dog before.
  _ = ring.handle(:restart(52))
  expect ring.fault(51.5) is none
  expect ring.handle(:tick(53.001)) is [:result(score)] and score.run.tally.faults == 0
}

test "a signal that's slow to arrive goes by its own time" {
  var ring = after_a_finish()
  _ = ring.handle(:call(52, 4))
  expect ring.fault(49) == 17
  expect ring.fault(9.999) is none
  expect ring.handle(:tick(60)) is [:result(score)] and score.run.tally.faults == 1

  // Dog 17's result has gone, but that doesn't make its fault the next dog's.
  expect ring.fault(53) is none
  expect ring.fault(53.001) == 4
}

test "a signal that's slow to arrive reaches its dog even if the next has started" {
  var ring = after_a_finish()
  _ = ring.handle(:call(50.5, 4))
  _ = ring.pulse(:start, 51)
  expect ring.fault(49.9) == 17
  expect ring.fault(51.1) == 4
  expect ring.handle(:tick(53.001)) is [:result(score)] and score.run.tally.faults == 1
  expect ring.fault(51.099) is none
  expect ring.fault(51.1) == 4
}

test "a dog whose start was missed gets no signal from long after its finish and the next call" {
  var ring = Ring(course)
  _ = ring.handle(:call(10, 17))
  _ = ring.pulse(:finish, 50)
  _ = ring.handle(:call(52, 4))
  expect ring.fault(53) == 17
  expect ring.fault(53.001) == 4
  expect ring.handle(:tick(55.001)) is [:need_hand_time(run)] and run.tally.faults == 1
  expect ring.fault(53.001) == 4
}

test "a late signal about a run that END has reported doesn't go to the next dog" {
  var ring = after_a_finish()
  _ = ring.handle(:end)
  _ = ring.handle(:call(51, 4))
  expect ring.fault(each(51, 53)) is none
  expect ring.fault(53.001) == 4
}

// ## Restarts

test "a restart voids even a finish, and a slow signal about the old attempt" {
  var ring = after_a_finish()
  expect ring.handle(:restart(52)) is [:voided(attempt)] and attempt.time() == 35
  expect ring.fault(51) is none
  expect ring.handle(:tick(500)) == []
  expect ring.handle(:end) is [:ignored(start), :ignored(finish), :need_hand_time(_)]
    and (start.pulse.at, finish.pulse.at) == (15, 50)
}

test "a late signal about a voided attempt doesn't count in the new one" {
  late: Span = each(0, 3)
  var ring = Ring(Rules { ..course, late })
  _ = ring.handle(:call(10, 17))
  _ = ring.pulse(:start, 15)
  _ = ring.handle(:restart(30))
  expect ring.fault(30) is none
  expect ring.fault(30 + late) is none
  expect ring.fault(30.001 + late) == 17
}

test "a dog that starts straight after a restart or END gets its own signals" {
  var ring = after_a_finish()
  events: List<Event> = each([:restart(51)], [:end, :call(51, 17)])
  for event in events { _ = ring.handle(event) }
  _ = ring.pulse(:start, 51.5)
  expect ring.fault(51.6) == 17
}

// ## Which signal GIVE may give

test "a signal that counts against one dog isn't given to another, nor is an earlier stray" {
  var ring = after_a_finish()
  expect ring.fault(55) is none
  _ = ring.handle(:call(56, 4))

  // Dog 4 had set off, or its run has had its result or its request, or both.
  (has_set_off, is_reported) = each((true, false), (false, true), (true, true))
  if has_set_off { _ = ring.pulse(:start, 56.5) }
  _ = ring.handle(:signal(57, each(Signal.all)))
  if is_reported { _ = ring.handle(:end) }
  before = ring
  expect ring.handle(:give(1)) fails :no_signal
  expect ring == before
}

test "a signal is moved off an open run that has lost the ring" {
  var ring = after_a_finish()
  _ = ring.handle(:call(60, 9))
  expect ring.fault(61) == 9
  _ = ring.handle(:call(62, 4))
  _ = ring.handle(:restart(63))
  expect ring.handle(:give(1)) is [:taken_off(taken), :corrected(_)]
    and taken.signal is :fault
    and taken.run?.dog == 9
  expect ring.handle(:end) is [:need_hand_time(run), _] and run.tally == Tally {}
}

test "a signal that was given to the wrong run can be given again once it's been taken off" {
  var ring = after_a_finish()
  events: List<Event> = [:call(60, 4), :end, :hand_time(2, 30), :signal(70, :fault)]
  for event in events { _ = ring.handle(event) }
  expect ring.tally_once_given(2) == Tally { faults: 1 }
  expect ring.handle(:give(each(1, 2))) fails :no_signal

  _ = ring.handle(:correct(2, Correction { dog: 5, refusals: 0 }))
  expect ring.handle(:give(1)) fails :no_signal
  _ = ring.handle(:correct(2, Correction { faults: 0 }))
  expect ring.tally_once_given(1) == Tally { faults: 1 }
  expect ring.handle(:give(2)) fails :no_signal
}

test "a signal that's refused isn't the last" {
  var ring = after_a_finish()
  _ = ring.handle(:call(60, 4))
  for _ in 0..1000 { expect ring.fault(61) == 4 }
  _ = ring.handle(:signal(55, :refusal))
  expect ring.fault(61) fails :too_many_signals
  expect ring.tally_once_given(1) == Tally { refusals: 1 }
}

// ## GIVE and restarts

test "a signal isn't moved off a restarted dog that had set off in its voided attempt" {
  var ring = after_a_finish()
  has_set_off = each(false, true)
  _ = ring.handle(:call(60, 4))
  if has_set_off { _ = ring.pulse(:start, 65) }
  _ = ring.handle(:restart(70))
  expect ring.fault(74) == 4
  if has_set_off {
    expect ring.handle(:give(1)) fails :no_signal
  } else {
    expect ring.handle(:give(1)) is [:taken_off(Signaled { signal: :fault, .. }), :corrected(_)]
  }
}

test "a signal that's been moved isn't wiped by a restart of the run that lost it" {
  var ring = after_a_finish()
  _ = ring.handle(:call(60, 4))
  expect ring.fault(61) == 4
  _ = ring.handle(:give(1))
  expect ring.handle(:restart(62)) is [:voided(attempt)] and attempt.tally == Tally {}
  _ = ring.handle(:correct(1, Correction { faults: 0 }))
  expect ring.tally_once_given(1) == Tally { faults: 1 }
}

test "a restarted run is given a signal only from more than `late` after its restart" {
  var ring = after_a_finish()
  events: List<Event> = [:restart(51), :call(51, 4)]
  for event in events { _ = ring.handle(event) }
  _ = ring.handle(:tick(55))
  _ = ring.handle(:hand_time(1, 30))
  expect ring.fault(54) is none
  expect ring.handle(:give(1)) fails :no_signal
  expect ring.fault(54.001) == 4
  expect ring.handle(:give(1)) is [:taken_off(Signaled { signal: :fault, .. }), :corrected(_)]
}

test "a signal that the next dog's restart has wiped out isn't given to the dog before" {
  var ring = after_a_finish()
  _ = ring.handle(:call(52, 4))
  expect ring.fault(55) == 4
  _ = ring.handle(:restart(56))
  expect ring.handle(:give(1)) fails :no_signal
}

test "a stray can still be given after the next dog's restart" {
  var ring = after_a_finish()
  expect ring.fault(55) is none
  _ = ring.handle(:call(56, 4))
  _ = ring.handle(:restart(57))
  if each(false, true) { expect ring.fault(58) is none }
  expect ring.tally_once_given(1) == Tally { faults: 1 }
}

test "a voided attempt's signal isn't given to the run that was restarted" {
  var ring = after_a_finish()
  expect ring.fault(51) == 17
  _ = ring.handle(:restart(52))
  _ = ring.handle(:end)
  _ = ring.handle(:hand_time(1, 30))
  expect ring.handle(:give(1)) fails :no_signal

  expect ring.fault(each(20, 52, 55)) is none
  expect ring.handle(:give(1)) fails :no_signal
  expect ring.fault(55.001) is none
  expect ring.tally_once_given(1) == Tally { faults: 1 }
}

// ## Rejected events and quotas

test "a rejected event changes nothing" {
  var ring = after_a_finish()
  expect ring.handle(:tick(50)) fails :clock_went_back
  expect ring.handle(:call(50, 4)) fails :clock_went_back
  expect ring.handle(:beam(99, :start, :clear)) fails :no_change
  expect ring.handle(:call(53, 17)) fails :already_called
  expect ring.handle(:restart(53.001)) fails :nobody_in_ring
  expect ring == after_a_finish()
}

test "a class has only so many runs, with a result or not" {
  var ring = Ring(course)
  for number in 0..1000 { _ = ring.handle(:call(10, Dog(number))) }
  expect ring.handle(:call(10, 1000)) fails :too_many_runs

  _ = ring.handle(:end)
  expect ring.handle(:call(10, 1000)) fails :too_many_runs
  _ = ring.handle(:hand_time(500, none))
  expect ring.handle(:call(10, 1000)) fails :too_many_runs
}

test "a flickering beam loses no pulses" {
  var ring = Ring(course), reported = 0
  _ = ring.handle(:call(10, 17))
  for _ in 0..2500 { reported += ring.pulse(:start, 11, 0).size }
  expect reported == 2000
  expect ring.handle(:end).count(notice => notice is :ignored(_)) == 500
}

test "a run takes only so many signals of a kind" {
  var ring = after_a_finish()
  for _ in 0..1000 { expect ring.fault(51) == 17 }
  expect ring.fault(51) fails :too_many_signals
}

test "a run is given its thousandth refusal, and no more" {
  var ring = after_a_finish()
  _ = ring.handle(:signal(60, :refusal))
  _ = ring.handle(:correct(1, Correction { faults: 1000, refusals: 999 }))
  expect ring.tally_once_given(1) == Tally { faults: 1000, refusals: 1000 }
  expect ring.handle(:give(1)) fails :no_signal
  _ = ring.handle(:signal(61, :refusal))
  expect ring.handle(:give(1)) fails :too_many_signals
}

test "an elimination is given however many the run has had" {
  var ring = after_a_finish()
  for _ in 0..1000 { _ = ring.handle(:signal(51, :elimination)) }
  _ = ring.handle(:signal(60, :elimination))
  expect ring.tally_once_given(1).eliminations > 0
}
