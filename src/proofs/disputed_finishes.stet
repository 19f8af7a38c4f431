// Proves that no dog is timed by a finish within reach of an earlier dog whose request said
// `missed=finish`, whatever events the laptop sends.
part of ring

// The laptop has been told `missed=finish` for an earlier run, whose dog could have made this run's
// finish within the maximum time.
spec fn may_have_neighbours_finish(run: Run, told: [Notice]) -> Bool {
  run.finish is some(finish) and any notice in told {
    notice is :need_hand_time(earlier)
      and earlier.id.number < run.id.number
      and could_finish(earlier, finish.at)
  }
}

// Handles the events as a connection does, and returns all that the laptop is told.
fn no_beam_time_by_a_disputed_finish(club: Rules, events: [Event]) -> List<Notice> {
  // **My dog never gets a beam time by its neighbour's finish,** in its result or in a later one.
  claim every notice in result {
    if notice is :result(score) | :corrected(score)
        and may_have_neighbours_finish(score.run, result) {
      score.time is none or score.timing is :hand
    }
  }

  // A finish is disputed in just those cases.
  claim every notice in result { is_judged_rightly(notice, result) }

  var ring = Ring(club), told = List<Notice>()
  for event in events {
    invariant disputes_hold(told, ring.reports, ring.finishes_disputed_until)

    spec before = ring
    out = ring.handle(event) catch _ { continue }
    proof {
      match event {
        :hand_time(number, _) | :correct(number, _) | :give(number) =>
          rescoring_keeps_disputes(before, ring, told, out, number)
        :end => reporting_keeps_disputes(before.closed(), ring, told, out)
        else => reporting_keeps_disputes(before, ring, told, out)
      }
    }

    told += out
  }

  told
}

// The run that a result or a request is about.
spec fn run_in(notice: Notice) -> Run? {
  match notice {
    :result(score) | :corrected(score) => score.run
    :need_hand_time(run) => run
    else => none
  }
}

spec fn is_judged_rightly(notice: Notice, told: [Notice]) -> Bool {
  run = run_in(notice) else return true
  run.has_disputed_finish == may_have_neighbours_finish(run, told)
}

// ## The proof: the ring's one time sums up the requests so far, and later ones are for later runs

// Every finish so far is disputed in just the right cases, and one before `until` would be.
spec fn disputes_hold(told: [Notice], reports: [Report], until: Seconds) -> Bool {
  sums_up(told, until)
    and (every notice in told { is_final(notice, told, reports.size) })
    and every report in reports { is_final(report.notice(), told, reports.size) }
}

spec fn sums_up(told: [Notice], until: Seconds) -> Bool {
  every at: Stamp {
    (at < until) == any notice in told { notice is :need_hand_time(run) and could_finish(run, at) }
  }
}

// It's about a run that's been reported, so no later request can change the doubt about its finish.
spec fn is_final(notice: Notice, told: [Notice], reported: Int) -> Bool {
  (run_in(notice)?.id.number else 0) <= reported and is_judged_rightly(notice, told)
}

proof fn only_reports_matter(told: [Notice], other: [Notice], reports: [Report], until: Seconds) {
  require disputes_hold(told, reports, until), reports_in(other) == reports_in(told)
  claim disputes_hold(other, reports, until)

  prove every notice in told { run_in(notice) is none or other.has(notice) }
  prove every run: Run {
    may_have_neighbours_finish(run, other) == may_have_neighbours_finish(run, told)
  }
}

proof fn rescoring_keeps_disputes(
  before: Ring,
  after: Ring,
  told: [Notice],
  out: [Notice],
  number: Int,
) {
  require disputes_hold(told, before.reports, before.finishes_disputed_until)
  require out is [:result(score)] | [:corrected(score)] | [:taken_off(_), :corrected(score)]
    and before.report(number) is some(report)
    and run_in(report.notice()) is some(was)
    and (score.run.id.number == was.id.number and score.run.finish == was.finish)
    and score.run.has_disputed_finish == was.has_disputed_finish
    and after.reports.size == before.reports.size
    and every i, each in after.reports {
      each == if i + 1 == number { :result(score) } else { before.reports[i] }
    }

  claim disputes_hold(told + out, after.reports, before.finishes_disputed_until)

  prove every run: Run {
    may_have_neighbours_finish(run, told + out) == may_have_neighbours_finish(run, told)
  }
}

proof fn reporting_keeps_disputes(before: Ring, after: Ring, told: [Notice], out: [Notice]) {
  require disputes_hold(told, before.reports, before.finishes_disputed_until)
  require after.has_reported_since(before, [], out)
  claim disputes_hold(told + out, after.reports, after.finishes_disputed_until)

  runs = before.open[..after.reported() - before.reported()]
  reporting_runs_keeps_disputes(told, before.reports, before.finishes_disputed_until, runs)
  reports =
    as_reported(runs, before.finishes_disputed_until).map(run => notices.conclusion(run).notice())
  prove reports_in(reports) == reports
  only_reports_matter(told + reports, told + out, after.reports, after.finishes_disputed_until)
}

proof fn reporting_runs_keeps_disputes(
  told: [Notice],
  reports: [Report],
  until: Seconds,
  runs: [Run],
) {
  require disputes_hold(told, reports, until)
  require Int.min_value() <= until.units <= Int.max_value()
  require every i, run in runs { run.id.number == reports.size + 1 + i }
  claim disputes_hold(
    told + as_reported(runs, until).map(run => notices.conclusion(run).notice()),
    reports + as_reported(runs, until).map(run => notices.conclusion(run)),
    disputed_until_after(runs, until),
  )

  if runs.last() is some(last) {
    others = runs[..runs.size - 1]
    reporting_runs_keeps_disputes(told, reports, until, others)
    reporting_one_run_keeps_disputes(
      told + as_reported(others, until).map(run => notices.conclusion(run).notice()),
      reports + as_reported(others, until).map(run => notices.conclusion(run)),
      disputed_until_after(others, until),
      last.with_finish_judged(disputed_until_after(others, until)),
      disputed_until_after(runs, until),
    )
  }
}

proof fn reporting_one_run_keeps_disputes(
  told: [Notice],
  reports: [Report],
  until: Seconds,
  run: Run,
  next: Seconds,
) {
  require disputes_hold(told, reports, until), run.id.number == reports.size + 1
  require run.has_disputed_finish == (run.finish is some(finish) and finish.at < until)
  require every at: Stamp {
    (at < next) == (at < until or (run.needs_hand_time() and could_finish(run, at)))
  }

  spec report = notices.conclusion(run)
  claim disputes_hold(told + [report.notice()], reports + [report], next)

  prove run.has_disputed_finish == may_have_neighbours_finish(run, told)
}
