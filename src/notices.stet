// What the ring tells the laptop.
must not panic

import ./beams { Pulse }
import ./rules { Rules }
import ./runs { Reason, Run, RunId }
import ./scoring { Signal, Verdict }
import ./units { RunTime, Stamp }

pub data Ignored { run: RunId?, pulse: Pulse, reason: Reason }
pub data Signaled { run: RunId?, signal: Signal, at: Stamp }
pub data Score { run: Run, time: RunTime?, verdict: Verdict }

pub type Notice =
  | ignored(Ignored)
  | signaled(Signaled)
  | voided(Run)
  | result(Score)
  | need_hand_time(Run)

// What to say of a run once nothing more can happen to it.
pub fn conclusion(rules: Rules, run: Run) -> Notice {
  time = run.time()
  match scoring.verdict(rules, run.tally, time) {
    :untimed => :need_hand_time(run)
    verdict => :result(Score { run, time, verdict })
  }
}
