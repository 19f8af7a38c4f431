// One dog's run, from its call until it's reported: which pulses are its start and its finish.
must not panic

part proofs/unsure_runs

import ./beams { Pulse }
import ./rules { Rules }
import ./scoring { Signal, Tally }
import ./units { Dog, Hundredths, RunTime, Seconds, Stamp, clock_step, in_seconds, max_count }

// Why a pulse is neither a start nor a finish.
pub type Reason = tail | handler | already_started | too_soon | run_over | restarted | no_run

// Runs are numbered in the order of their calls, since a dog may run more than once.
pub data RunId { number: Int, dog: Dog }

pub type Run {
  pub readonly rules: Rules,
  pub readonly id: RunId,
  pub readonly go_ahead_at: Stamp,  // its call, or else its last restart
  pub readonly start: Pulse? = none,
  pub readonly finish: Pulse? = none,
  pub readonly cut_at: Stamp? = none,  // when the ring was given to another dog, or closed
  pub readonly tally: Tally = Tally {},
  pub readonly is_restarted: Bool = false,

  // When the dog first got past the start in a voided attempt. For any attempt, use `set_off_at`.
  pub readonly voided_set_off_at: Seconds? = none,
  pub readonly second_start: Stamp? = none,  // the first that's too late to be the dog's hind legs
  pub readonly has_dropped_finish: Bool = false,

  // Whether an earlier dog may have made its finish. That depends on the earlier runs' requests, so
  // it's false on every open run, and `with_finish_judged` sets it as the run is reported.
  pub readonly has_disputed_finish: Bool = false,
}
  // **The minimum time.** If the start was missed, it counts from the go-ahead.
  claim if @finish is some(finish) {
    finish.at.units - (@start?.at else @go_ahead_at).units >= 10 * @rules.min_time.units
  }

  claim if @start is some(start) and @finish is some(finish) {
    finish.at.units - start.at.units <= 10 * @rules.max_time.units
  }

  claim if @voided_set_off_at is some(since) { since <= @go_ahead_at }

  // **Nothing from before the call,** or the restart, counts.
  claim if @start is some(start) { start.at >= @go_ahead_at }
  claim if @finish is some(finish) { finish.at >= @go_ahead_at }

  // **Tails and handlers** neither start nor stop the clock.
  claim if @start is some(start) { start.gate is :start and start.shape(@rules) is :dog }
  claim if @finish is some(finish) { finish.gate is :finish and finish.shape(@rules) is :dog }

pub spec fn Run.is_fresh(self, go_ahead_at: Stamp) -> Bool {
  @go_ahead_at == go_ahead_at
    and (@start is none and @finish is none and @cut_at is none)
    and (@second_start is none and not @has_dropped_finish and not @has_disputed_finish)
    and @tally.faults + @tally.refusals + @tally.eliminations == 0
}

// Nothing that has happened in the run is later than `now`.
pub spec fn Run.is_all_before(self, now: Stamp) -> Bool {
  last = @cut_at else now
  @go_ahead_at <= last <= now
    and (@set_off_at() else now) <= now
    and (@start?.at else last) <= last
    and (@finish?.at else last) <= last
}

pub fn Run.new(rules: Rules, id: RunId, go_ahead_at: Stamp) -> Run {
  Run { rules, id, go_ahead_at }
}

// A fresh attempt, with the go-ahead at that time.
pub fn Run.restarted(self, at: Stamp) -> Run {
  proved require (@set_off_at() else at) <= at

  Run {
    rules: @rules,
    id: @id,
    go_ahead_at: at,
    is_restarted: true,
    voided_set_off_at: @set_off_at(),
  }
}

// When the dog first got past the start beam, in any attempt.
pub fn Run.set_off_at(self) -> Seconds? {
  @voided_set_off_at else @start.map(start => start.at + start.length)
}

pub fn Run.has_set_off_by(self, at: Stamp) -> Bool { @set_off_at() is some(since) and since <= at }

// The finish of a run that has started. Otherwise, the last moment at which the beam that it lacks
// could see the dog. That's none while the dog waits on the line, which it may do for as long as it
// likes.
pub fn Run.end(self) -> Seconds? {
  claim (result is none) == (@start is none and @finish is none and @cut_at is none)
  claim if @start is not none and @finish is some(finish) { result == finish.at }

  // If it lacks a beam, it ends when it's cut off or runs out of time, whichever comes first.
  claim if (@start is none or @finish is none) and result is some(end) {
    spec deadline = (@start else @finish).map(seen => seen.at.units + 10 * @rules.max_time.units)
    (end.units == @cut_at?.units or end.units == deadline)
      and end.units <= (@cut_at?.units else end.units)
      and end.units <= (deadline else end.units)
  }

  if @start is not none and @finish is some(finish) { return finish.at }
  seen = (@start else @finish) else return try @cut_at
  out_of_time = seen.at + in_seconds(@rules.max_time)
  if @cut_at is some(cut_at) { min(cut_at, out_of_time) } else { out_of_time }
}

// The first moment at which a signal is too late for the run.
pub fn Run.signals_until(self) -> Seconds? {
  grace = @rules.late + clock_step
  until = (try @end()) + grace

  // If the ring is given up with no start seen, the finish was the dog's after all.
  if @finish is some(finish) and @cut_at is some(cut_at) {
    return min(until, max(finish.at + grace, cut_at))
  }

  until
}

// Whether it's too late for a signal, and for a pulse that began in time to clear.
pub fn Run.is_settled(self, now: Stamp) -> Bool {
  claim result
    == (@end() is some(end) and now > end + @rules.late and now > end + @rules.longest_dog)

  // Whatever the club's rules, nothing that's still to come could have counted for a settled run.
  claim if result {
    every at: Stamp {
      if at >= now { not @covers(at) }
    }
  }

  claim if result {
    every pulse: Pulse {
      if pulse.at.units + pulse.length.units >= now.units { @reason_to_ignore(pulse) is not none }
    }
  }

  @end() is some(end) and now > end + max(@rules.late, @rules.longest_dog)
}

// It's the same run, but cut off at that time if it wasn't already.
pub spec fn Run.is_cut_off_from(self, before: Run, at: Stamp) -> Bool {
  self == Run { ..before, cut_at: before.cut_at else at }
}

pub fn Run.cut_off(edit self, at: Stamp) {
  if @cut_at is none { @cut_at = at }
}

// From its go-ahead, and up to the next call. The very moment of a call is the new dog's.
pub fn Run.has_ring_at(self, at: Stamp) -> Bool {
  @go_ahead_at <= at and not (@cut_at is some(cut_at) and cut_at <= at)
}

// Takes the pulse as the start or the finish, or else returns why not. A start drops any finish
// that came before it, though either of the two may have been the dog's.
pub fn Run.offer(edit self, pulse: Pulse) -> Reason? {
  proved require pulse.at >= @go_ahead_at

  // An ignored pulse changes nothing, except that a second start is noted.
  claim if result is :already_started {
    self == Run { ..old self, second_start: @second_start }
  } else if result is not none {
    self == old self
  }

  // A start is never replaced, nor a finish that follows one.
  claim if old @start is not none { @start == old @start }
  claim if old @start is not none and old @finish is not none { @finish == old @finish }

  // One that's taken becomes that beam's time, and nothing else changes but a dropped finish.
  claim if result is none {
    match pulse.gate {
      :start => old @start is none
        and self == Run {
          ..old self,
          start: pulse,
          finish: none,
          has_dropped_finish: old @finish is not none,
        }
      :finish => old @finish is none and self == Run { ..old self, finish: pulse }
    }
  }

  // A finish that comes too soon is ignored.
  spec since_start = pulse.at.units - (old @start?.at else old @go_ahead_at).units
  claim if pulse.gate is :finish and since_start < 10 * @rules.min_time.units { result is not none }

  // **The dog's start isn't lost** to whatever passed the finish while it was on the line.
  spec since_finish = pulse.at.units - (old @finish?.at else pulse.at).units
  claim if pulse.gate is :start and pulse.shape(old @rules) is :dog and old @start is none {
    if (old self).has_ring_at(pulse.at) and since_finish <= 10 * @rules.max_time.units {
      @start == pulse and @finish is none
    }
  }

  // The first possible start and finish are taken, if they began while the dog had the ring. With
  // no start, a finish has no maximum time.
  spec is_possible = pulse.shape(old @rules) is :dog and pulse.at <= (old @cut_at else pulse.at)
  claim (result is none)
    == (is_possible and match pulse.gate {
      :start => old @start is none and since_finish <= 10 * @rules.max_time.units
      :finish => old @finish is none
        and since_start >= 10 * @rules.min_time.units
        and (old @start is none or since_start <= 10 * @rules.max_time.units)
    })

  // Any other possible start is `already_started`, until the run finishes or runs out of time.
  claim (result is :already_started)
    == (is_possible
      and pulse.gate is :start
      and old @start is not none
      and old @finish is none
      and since_start <= 10 * @rules.max_time.units)

  if @reason_to_ignore(pulse) is some(reason) {
    if reason is :already_started and not @is_hind_legs(pulse) {
      @second_start = min(@second_start else pulse.at, pulse.at)
    }

    return reason
  }

  match pulse.gate {
    :start => {
      @start = pulse
      @has_dropped_finish = @finish.take() is not none
    }
    :finish => @finish = pulse
  }

  none
}

pub spec fn Run.offered(self, pulse: Pulse) -> Run {
  require pulse.at >= @go_ahead_at

  var run = self
  _ = run.offer(pulse)
  run
}

fn Run.reason_to_ignore(self, pulse: Pulse) -> Reason? {
  match pulse.shape(@rules) {
    :tail => return :tail
    :handler => return :handler
    :dog => {}
  }

  if @end() is some(end) and pulse.at > end { return :run_over }
  if @finish is not none and (@start is not none or pulse.gate is :finish) { return :run_over }
  earliest_finish = (@start?.at else @go_ahead_at) + in_seconds(@rules.min_time)
  match pulse.gate {
    :start if @start is not none => :already_started
    :finish if pulse.at < earliest_finish => :too_soon
    :start | :finish => none
  }
}

fn Run.is_hind_legs(self, pulse: Pulse) -> Bool {
  @start is some(start) and pulse.at - start.at <= @rules.longest_dog
}

// Whether a signal at that time is early and late enough to be about this run.
pub fn Run.covers(self, at: Stamp) -> Bool {
  at >= @go_ahead_at and not (@signals_until() is some(until) and at >= until)
}

// Whether a signal at that time is a late one for the attempt that this one replaced.
pub fn Run.is_about_voided(self, at: Stamp) -> Bool {
  @is_restarted
    and at <= @go_ahead_at + @rules.late
    and not (@start is some(start) and start.at + start.length <= at)
}

// It's the same run, with one more signal of that kind.
pub spec fn Run.has_one_more(self, before: Run, signal: Signal) -> Bool {
  self == Run { ..before, tally: @tally }
    and @tally.faults == before.tally.faults + Int(signal is :fault)
    and @tally.refusals == before.tally.refusals + Int(signal is :refusal)
    and @tally.eliminations == before.tally.eliminations + Int(signal is :elimination)
}

pub fn Run.add_signal(edit self, signal: Signal) {
  require @tally.count(signal) < max_count

  @tally.add(signal)
}

pub fn Run.remove_signal(edit self, signal: Signal) {
  require @tally.count(signal) > 0

  @tally.remove(signal)
}

// The same run, for that dog and with those signals.
pub fn Run.amended(self, dog: Dog, tally: Tally) -> Run {
  Run { ..self, id: RunId { number: @id.number, dog }, tally }
}

// The run as it's reported. Its finish is disputed if it's before that time, until which an earlier
// dog may still have been running.
pub fn Run.with_finish_judged(self, disputed_until: Seconds) -> Run {
  claim result == Run { ..self, has_disputed_finish: result.has_disputed_finish }

  Run { ..self, has_disputed_finish: @finish is some(finish) and finish.at < disputed_until }
}

// If the dog started and wasn't seen to finish, the first moment at which it's too late to.
pub fn Run.on_course_until(self) -> Seconds? {
  if @finish is not none { return none }
  (try @start).at + in_seconds(@rules.max_time) + clock_step
}

// Whether it has a start and a finish, but one of them may not be the dog's. Only a reported run's
// answer is final: an open run that isn't unsure becomes so at its report if its finish is
// disputed.
pub fn Run.is_unsure(self) -> Bool {
  finish = @finish else return false
  if @start is none { return false }
  @has_dropped_finish
    or @has_disputed_finish
    or (@second_start is some(second) and finish.at - second >= in_seconds(@rules.min_time))
}

// It lacks a start or a finish or is unsure, and the judge's signals haven't eliminated the dog.
pub spec fn Run.needs_hand_time(self) -> Bool {
  (@start is none or @finish is none or @is_unsure())
    and @tally.eliminations == 0
    and @tally.refusals < @rules.eliminating_refusals
}

// The time between the beams, without its thousandths. An unsure run has none, so an open run may
// have a time here that it loses at its report (see `is_unsure`).
pub fn Run.time(self) -> RunTime? {
  // **No time is made up.**
  claim (result is not none) == (@start is not none and @finish is not none and not @is_unsure())
  claim if result is some(time) and @start is some(start) and @finish is some(finish) {
    10 * time.units <= finish.at.units - start.at.units < 10 * (time.units + 1)
  }

  claim if result is some(time) { @rules.min_time <= time <= @rules.max_time }

  if @is_unsure() { return none }
  taken = (try @finish).at - (try @start).at
  Hundredths.units(taken.units / 10)
}
