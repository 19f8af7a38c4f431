// That no dog is timed by a finish that an earlier dog may have made, whatever events the laptop
// sends. Nothing calls this code: it's here to be proved.
part of ring

// The laptop has been told `missed=finish` for an earlier run, whose dog could have made this run's
// finish within the maximum time.
spec fn may_have_neighbours_finish(run: Run, told: [Notice]) -> Bool {
  run.finish is some(finish) and any notice in told {
    notice is :need_hand_time(earlier)
      and earlier.id.number < run.id.number
      and could_finish(earlier, finish.at)
  }
}

// Handles the events as a connection does, and returns all that the laptop is told.
fn play_telling(club: Rules, events: [Event]) -> List<Notice> {
  // **My dog never gets a beam time by its neighbour's finish,** in its result or in a later one.
  claim every notice in result {
    if notice is :result(score) | :corrected(score)
        and may_have_neighbours_finish(score.run, result) {
      score.time is none or score.timing is :hand
    }
  }

  // A finish is disputed in just those cases.
  claim every notice in result { is_judged_rightly(notice, result) }

  var ring = Ring(club), told = List<Notice>()
  for event in events {
    invariant remembers(told, ring.reports, ring.finishes_from)

    spec before = ring
    out = ring.handle(event) catch _ { continue }
    proof {
      match event {
        :hand_time(number, _) | :correct(number, _) | :give(number) =>
          remembers_rescoring(before, ring, told, out, number)
        :end => remembers_reporting(before.closed(), ring, told, out)
        else => remembers_reporting(before, ring, told, out)
      }
    }

    told += out
  }

  told
}

// The run that a result or a request is about.
spec fn run_in(notice: Notice) -> Run? {
  match notice {
    :result(score) | :corrected(score) => score.run
    :need_hand_time(run) => run
    else => none
  }
}

spec fn is_judged_rightly(notice: Notice, told: [Notice]) -> Bool {
  run = run_in(notice) else return true
  run.has_disputed_finish == may_have_neighbours_finish(run, told)
}

// ## The proof: `finishes_from` sums up the requests so far, and later ones are for later runs

spec fn remembers(told: [Notice], reports: [Report], finishes_from: Seconds) -> Bool {
  sums_up(told, finishes_from)
    and (every notice in told { is_final(notice, told, reports.size) })
    and every report in reports { is_final(report.notice(), told, reports.size) }
}

spec fn sums_up(told: [Notice], finishes_from: Seconds) -> Bool {
  every at: Stamp {
    (at < finishes_from)
      == any notice in told { notice is :need_hand_time(run) and could_finish(run, at) }
  }
}

// It's about a run that's been reported, so no later request can change the doubt about its finish.
spec fn is_final(notice: Notice, told: [Notice], reported: Int) -> Bool {
  (run_in(notice)?.id.number else 0) <= reported and is_judged_rightly(notice, told)
}

proof fn only_reports_matter(told: [Notice], other: [Notice], reports: [Report], from: Seconds) {
  require remembers(told, reports, from), reports_in(other) == reports_in(told)
  claim remembers(other, reports, from)

  prove every notice in told { run_in(notice) is none or other.has(notice) }
  prove every run: Run {
    may_have_neighbours_finish(run, other) == may_have_neighbours_finish(run, told)
  }
}

proof fn remembers_rescoring(
  before: Ring,
  after: Ring,
  told: [Notice],
  out: [Notice],
  number: Int,
) {
  require remembers(told, before.reports, before.finishes_from)
  require out is [:result(score)] | [:corrected(score)] | [:taken_off(_), :corrected(score)]
    and before.report(number) is some(report)
    and run_in(report.notice()) is some(was)
    and (score.run.id.number == was.id.number and score.run.finish == was.finish)
    and score.run.has_disputed_finish == was.has_disputed_finish
    and after.reports.size == before.reports.size
    and every i, each in after.reports {
      each == if i + 1 == number { :result(score) } else { before.reports[i] }
    }

  claim remembers(told + out, after.reports, before.finishes_from)

  prove every run: Run {
    may_have_neighbours_finish(run, told + out) == may_have_neighbours_finish(run, told)
  }
}

proof fn remembers_reporting(before: Ring, after: Ring, told: [Notice], out: [Notice]) {
  require remembers(told, before.reports, before.finishes_from)
  require after.has_reported_since(before, [], out)
  claim remembers(told + out, after.reports, after.finishes_from)

  runs = before.open[..after.reported() - before.reported()]
  remembers_all(told, before.reports, before.finishes_from, runs)
  reports = as_reported(runs, before.finishes_from).map(run => notices.conclusion(run).notice())
  prove reports_in(reports) == reports
  only_reports_matter(told + reports, told + out, after.reports, after.finishes_from)
}

proof fn remembers_all(told: [Notice], reports: [Report], from: Seconds, runs: [Run]) {
  require remembers(told, reports, from), Int.min_value() <= from.units <= Int.max_value()
  require every i, run in runs { run.id.number == reports.size + 1 + i }
  claim remembers(
    told + as_reported(runs, from).map(run => notices.conclusion(run).notice()),
    reports + as_reported(runs, from).map(run => notices.conclusion(run)),
    finishes_from_after(runs, from),
  )

  if runs.last() is some(last) {
    others = runs[..runs.size - 1]
    remembers_all(told, reports, from, others)
    remembers_one(
      told + as_reported(others, from).map(run => notices.conclusion(run).notice()),
      reports + as_reported(others, from).map(run => notices.conclusion(run)),
      finishes_from_after(others, from),
      last.with_finishes_from(finishes_from_after(others, from)),
      finishes_from_after(runs, from),
    )
  }
}

proof fn remembers_one(told: [Notice], reports: [Report], from: Seconds, run: Run, next: Seconds) {
  require remembers(told, reports, from), run.id.number == reports.size + 1
  require run.has_disputed_finish == (run.finish is some(finish) and finish.at < from)
  require every at: Stamp {
    (at < next) == (at < from or (run.needs_hand_time() and could_finish(run, at)))
  }

  spec report = notices.conclusion(run)
  claim remembers(told + [report.notice()], reports + [report], next)

  prove run.has_disputed_finish == may_have_neighbours_finish(run, told)
}
