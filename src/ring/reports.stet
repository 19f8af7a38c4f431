// Reports the runs that are over, and keeps their results for hand times, corrections and ranking.
part of ring

fn Ring.report_oldest(edit self, count: Size, edit out: List<Notice>) {
  require count <= @open.size
  proved require every run in @open[..count] { run.end() is some(end) and end <= @now }
  claim @open == (old @open)[count..] and @calls() == (old self).calls()
  claim @has_same_pulses(old self, old out, out)
  claim @has_reported_since(old self, old out, out)

  for done in 0..count {
    invariant @open == (old @open)[done..] and @calls() == (old self).calls()
    invariant @has_same_pulses(old self, old out, out)
    invariant @has_reported_since(old self, old out, out)

    // Only now is it known which of the earlier runs have had a request.
    run = @open.remove(0).with_finish_judged(@finishes_disputed_until)
    until = run.signals_until() else panic("a run is reported only once it has an end")
    @reported_signals_until = max(@reported_signals_until, until)
    release_held(edit @held, run.id, edit out)
    report = notices.conclusion(run)
    if report is :need_hand_time(_) and run.on_course_until() is some(latest) {
      @finishes_disputed_until = max(@finishes_disputed_until, latest)
    }

    out.push(report.notice())
    @reports.push(report)
  }
}

fn Ring.report(self, run_number: Int) -> Report? {
  if 1 <= run_number <= @reports.size { @reports[run_number - 1] } else { none }
}

fn Ring.score_by_hand(edit self, run_number: Int, time: RunTime?) -> Score {
  :need_hand_time(run) = @report(run_number) else fail Rejection.not_requested
  score = notices.score_by_hand(run, time) else fail Rejection.below_minimum
  @reports[run_number - 1] = :result(score)
  score
}

fn Ring.correct(edit self, run_number: Int, correction: Correction) -> Score {
  :result(was) = @report(run_number) else fail Rejection.no_result
  score = was.corrected(correction) else fail Rejection.below_minimum

  // Nobody was asked to time an eliminated dog, so it mustn't drop out unnoticed.
  if was.verdict is :eliminated(_) and score.verdict is :untimed and correction.time is none {
    fail Rejection.time_needed
  }

  @reports[run_number - 1] = :result(score)
  score
}

// Every run of the class, in order of number.
fn Ring.entries(self) -> List<Entry> {
  claim result.size == @calls() and standings.is_numbered(result)
  claim every i, report in @reports { result[i] == report.entry() }
  claim every run in @open {
    result[run.id.number - 1] == Entry { id: run.id, status: :pending }
  }

  @reports.map(report => report.entry()) + @open.map(run => Entry { id: run.id, status: :pending })
}
