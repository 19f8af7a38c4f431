// Turns a run's time and the judge's signals into penalties.
must not panic

import ./rules { Rules }
import ./units { Count, Hundredths, RunTime, max_count }

pub type Signal = fault | refusal | elimination

// The signals that count against one run.
pub data Tally { faults: Count = 0, refusals: Count = 0, eliminations: Count = 0 }

pub fn Tally.count(self, signal: Signal) -> Count {
  match signal {
    :fault => @faults
    :refusal => @refusals
    :elimination => @eliminations
  }
}

pub fn Tally.add(edit self, signal: Signal) {
  require @count(signal) < max_count
  claim @faults == old @faults + if signal is :fault { 1 } else { 0 }
  claim @refusals == old @refusals + if signal is :refusal { 1 } else { 0 }
  claim @eliminations == old @eliminations + if signal is :elimination { 1 } else { 0 }

  match signal {
    :fault => @faults += 1
    :refusal => @refusals += 1
    :elimination => @eliminations += 1
  }
}

pub fn Tally.remove(edit self, signal: Signal) {
  require @count(signal) > 0

  match signal {
    :fault => @faults -= 1
    :refusal => @refusals -= 1
    :elimination => @eliminations -= 1
  }
}

pub data Penalties { course: Hundredths, time: Hundredths, total: Hundredths }
pub type Cause = judge | refusals | max_time
pub type Verdict = scored(Penalties) | eliminated(Cause) | untimed

pub fn verdict(rules: Rules, tally: Tally, time: RunTime?) -> Verdict {
  // A dog is eliminated by the judge, by its refusals or by its time, and by nothing else.
  claim (result is :eliminated(_))
    == (tally.eliminations > 0
      or tally.refusals >= rules.eliminating_refusals
      or (time is some(taken) and taken > rules.max_time))

  // The cause that's given is true. If several are, the judge comes first, and then the refusals.
  claim if result is :eliminated(cause) {
    spec is_by_judge = tally.eliminations > 0
    spec is_refused_out = tally.refusals >= rules.eliminating_refusals
    match cause {
      :judge => is_by_judge
      :refusals => is_refused_out and not is_by_judge
      :max_time => not is_refused_out and not is_by_judge
    }
  }

  // Any other dog is scored if it has a time, and only then.
  claim if result is not :eliminated(_) { (result is :scored(_)) == (time is not none) }

  // **Exact penalties,** counted in whole hundredths.
  claim if result is :scored(penalties) and time is some(taken) {
    penalties.course.units
        == tally.faults * rules.fault_points.units + tally.refusals * rules.refusal_points.units
      and penalties.time.units
        == max(taken.units - rules.standard_time.units, 0) * rules.points_per_second
      and penalties.total.units == penalties.course.units + penalties.time.units
  }

  if tally.eliminations > 0 { return :eliminated(:judge) }
  if tally.refusals >= rules.eliminating_refusals { return :eliminated(:refusals) }
  run_time = time else return :untimed
  if run_time > rules.max_time { return :eliminated(:max_time) }

  course = rules.fault_points * tally.faults + rules.refusal_points * tally.refusals
  overtime: Hundredths = if run_time > rules.standard_time {
    run_time - rules.standard_time
  } else {
    0
  }

  for_time = overtime * rules.points_per_second
  :scored(Penalties { course, time: for_time, total: course + for_time })
}

// A clean run within the standard time costs nothing.
pub proof fn clean_run_is_free(rules: Rules, time: RunTime) {
  require time <= rules.standard_time
  claim verdict(rules, Tally {}, time) is :scored(penalties) and penalties.total == 0
}

// A dog never does worse than one that was slower and made more mistakes.
pub proof fn better_run_never_costs_more(
  rules: Rules,
  better: Tally,
  faster: RunTime,
  worse: Tally,
  slower: RunTime,
) {
  require faster <= slower, better.eliminations <= worse.eliminations
  require better.faults <= worse.faults, better.refusals <= worse.refusals
  claim if verdict(rules, worse, slower) is :scored(more) {
    verdict(rules, better, faster) is :scored(less) and 0 <= less.total <= more.total
  }
}
