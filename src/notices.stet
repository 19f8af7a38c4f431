// What the ring tells the laptop.
must not panic

import ./beams { Pulse }
import ./runs { Reason, Run, RunId }
import ./scoring { Signal, Verdict }
import ./units { RunTime, Stamp }

pub data Ignored { run: RunId?, pulse: Pulse, reason: Reason }
pub data Signaled { run: RunId?, signal: Signal, at: Stamp }

// A run's result. Only this module can make one.
pub type Score { pub readonly run: Run, pub readonly time: RunTime?, pub readonly verdict: Verdict }
  claim @verdict == scoring.verdict(@run.rules, @run.tally, @time)

  // No result has an implausible time, and a hand time never replaces the beams'.
  claim if @time is some(time) { time >= @run.rules.min_time }
  claim if @run.time() is not none { @time == @run.time() }

pub type Notice =
  | ignored(Ignored)
  | signaled(Signaled)
  | voided(Run)
  | result(Score)
  | need_hand_time(Run)

// How a run stands once it's no longer open.
pub type Report = result(Score) | need_hand_time(Run)

pub fn Report.notice(self) -> Notice {
  match self {
    :result(score) => :result(score)
    :need_hand_time(run) => :need_hand_time(run)
  }
}

// The results, and the requests for hand times.
pub spec fn reports_in(all: [Notice]) -> [Notice] {
  all.filter(notice => notice is :result(_) | :need_hand_time(_))
}

// What to say of a run once nothing more can happen to it.
pub fn conclusion(run: Run) -> Report {
  // **A missed beam or an unsure run** brings a request for a hand time, unless the dog is
  // eliminated anyway.
  claim if run.needs_hand_time() {
    result == :need_hand_time(run)
  } else {
    result is :result(score) and score.run == run and score.time == run.time()
  }

  time = run.time()
  match scoring.verdict(run.rules, run.tally, time) {
    :untimed => :need_hand_time(run)
    verdict => :result(Score { run, time, verdict })
  }
}

// `time` is none if nobody took one. Returns none if it's below the course's minimum.
pub fn score_by_hand(run: Run, time: RunTime?) -> Score? {
  require run.time() is none
  claim (result is none) == (time is some(taken) and taken < run.rules.min_time)
  claim if result is some(score) { score.run == run and score.time == time }

  if time is some(taken) and taken < run.rules.min_time { return none }
  Score { run, time, verdict: scoring.verdict(run.rules, run.tally, time) }
}
