// What the ring tells the laptop.
must not panic

import ./beams { Pulse }
import ./runs { Reason, Run, RunId }
import ./scoring { Signal, Tally, Verdict }
import ./standings { Entry, Mark, Standing }
import ./units { Count, Dog, RunTime, Stamp }

pub data Ignored { run: RunId?, pulse: Pulse, reason: Reason }

// One of the judge's signals, and the run that it went to. A stray has none.
pub data Signaled { run: RunId?, signal: Signal, at: Stamp }

pub type Timing = beams | hand

// A run's result. Only this module can make one.
pub type Score {
  pub readonly run: Run,
  pub readonly time: RunTime?,
  pub readonly timing: Timing,  // who had the last word on the time, even if there's none
  pub readonly verdict: Verdict,
}
  claim @verdict == scoring.verdict(@run.rules, @run.tally, @time)

  // No result has an implausible time, and only the beams' own time is called theirs.
  claim if @time is some(time) { time >= @run.rules.min_time }
  claim if @timing is :beams { @time == @run.time() }

pub type Notice =
  | ignored(Ignored)
  | signaled(Signaled)
  | voided(Run)
  | result(Score)
  | need_hand_time(Run)
  | taken_off(Signaled)
  | corrected(Score)
  | standing(Standing)

// How a run stands once it's no longer open.
pub type Report = result(Score) | need_hand_time(Run)

pub fn Report.notice(self) -> Notice {
  match self {
    :result(score) => :result(score)
    :need_hand_time(run) => :need_hand_time(run)
  }
}

// The run as the standings see it.
pub fn Report.entry(self) -> Entry {
  claim if self is :need_hand_time(run) { result.id == run.id and result.status is :pending }
  claim if self is :result(score) {
    result.id == score.run.id and result.status == score.status()
  }

  match self {
    :result(score) => Entry { id: score.run.id, status: score.status() }
    :need_hand_time(run) => Entry { id: run.id, status: :pending }
  }
}

fn Score.status(self) -> standings.Status {
  claim (result is :eliminated) == (@verdict is :eliminated(_))
  claim (result is :untimed) == (@verdict is :untimed)
  claim if @verdict is :scored(penalties) {
    result is :scored(mark) and mark.penalty == penalties.total and mark.time == @time
  }

  match @verdict {
    :scored(penalties) =>
      :scored(Mark { penalty: penalties.total, time: @time else panic("a scored run has a time") })
    :eliminated(_) => :eliminated
    :untimed => :untimed
  }
}

// The results, corrected or not, and the requests for hand times.
pub spec fn reports_in(all: [Notice]) -> [Notice] {
  all.filter(notice => notice is :result(_) | :corrected(_) | :need_hand_time(_))
}

// What to say of a run once nothing more can happen to it.
pub fn conclusion(run: Run) -> Report {
  // **A missed beam or an unsure run** brings a request for a hand time, unless the dog is
  // eliminated anyway.
  claim if run.needs_hand_time() {
    result == :need_hand_time(run)
  } else {
    result is :result(score)
      and score.run == run
      and score.time == run.time()
      and score.timing is :beams
  }

  time = run.time()
  match scoring.verdict(run.rules, run.tally, time) {
    :untimed => :need_hand_time(run)
    verdict => :result(Score { run, time, timing: :beams, verdict })
  }
}

// `time` is none if nobody took one. Returns none if it's below the course's minimum.
pub fn score_by_hand(run: Run, time: RunTime?) -> Score? {
  claim (result is none) == (time is some(taken) and taken < run.rules.min_time)
  claim if result is some(score) {
    score.run == run and score.time == time and score.timing is :hand
  }

  if time is some(taken) and taken < run.rules.min_time { return none }
  Score { run, time, timing: :hand, verdict: scoring.verdict(run.rules, run.tally, time) }
}

// ## Corrections

pub type NewTime = taken(RunTime) | no_time

// What the secretary changes in a result. A field is none if the line doesn't name it.
pub data Correction {
  time: NewTime? = none,
  faults: Count? = none,
  refusals: Count? = none,
  is_eliminated: Bool? = none,  // by the judge
  dog: Dog? = none,
}

// Scores the run afresh. Returns none if the new time is below the course's minimum.
pub fn Score.corrected(self, correction: Correction) -> Score? {
  claim (result is none) == (correction.time is some(:taken(time)) and time < @run.rules.min_time)

  // **What's named changes, and nothing else.** Score's own claim gives the verdict.
  claim if result is some(score) {
    score.run.rules == @run.rules
      and score.run.id.number == @run.id.number
      and (score.run.start == @run.start and score.run.finish == @run.finish)
      and score.run.has_disputed_finish == @run.has_disputed_finish
      and score.run.id.dog == (correction.dog else @run.id.dog)
      and score.run.tally.faults == (correction.faults else @run.tally.faults)
      and score.run.tally.refusals == (correction.refusals else @run.tally.refusals)
      and (score.run.tally.eliminations > 0)
        == (correction.is_eliminated else (@run.tally.eliminations > 0))
  }

  claim if result is some(score) {
    match correction.time {
      some(:taken(time)) => score.time == time and score.timing is :hand
      some(:no_time) => score.time is none
      none => score.time == @time and score.timing == @timing
    }
  }

  tally = Tally {
    faults: correction.faults else @run.tally.faults,
    refusals: correction.refusals else @run.tally.refusals,
    eliminations: match correction.is_eliminated {
      some(true) => 1
      some(false) => 0
      none => @run.tally.eliminations
    },
  }

  run = @run.amended(correction.dog else @run.id.dog, tally)
  match correction.time {
    some(:taken(time)) => score_by_hand(run, time)
    some(:no_time) => score_by_hand(run, none)
    none => Score { ..self, run, verdict: scoring.verdict(run.rules, tally, @time) }
  }
}

// Scores the run afresh, with one more signal. Returns none if it can't take another of that kind.
pub fn Score.given(self, signal: Signal) -> Score? {
  claim (result is none) == (signal is not :elimination and @run.tally.count(signal) == 1000)

  // **That one signal more,** and nothing else changes. Score's own claim gives the verdict.
  claim if result is some(score) {
    (score.run.id == @run.id and score.run.rules == @run.rules)
      and (score.run.start == @run.start and score.run.finish == @run.finish)
      and score.run.has_disputed_finish == @run.has_disputed_finish
      and (score.time == @time and score.timing == @timing)
      and score.run.tally.faults == @run.tally.faults + Int(signal is :fault)
      and score.run.tally.refusals == @run.tally.refusals + Int(signal is :refusal)
      and score.run.tally.eliminations
        == if signal is :elimination { 1 } else { @run.tally.eliminations }
  }

  @corrected(match signal {
    :fault => Correction { faults: try Count.of(@run.tally.faults + 1) }
    :refusal => Correction { refusals: try Count.of(@run.tally.refusals + 1) }
    :elimination => Correction { is_eliminated: true }
  })
}
