import ./samples { course }

fn score(tally: Tally, time: RunTime?) -> Verdict { verdict(course, tally, time) }

fn scored(for_course: Hundredths, time: Hundredths, total: Hundredths) -> Verdict {
  :scored(Penalties { course: for_course, time, total })
}

test score {
  Tally {}, 40                               => scored(0, 0, 0)
  Tally {}, 40.01                            => scored(0, 0.01, 0.01)
  Tally { faults: 1 }, 20                    => scored(5, 0, 5)
  Tally { faults: 2, refusals: 1 }, 43.21    => scored(12.5, 3.21, 15.71)
  Tally { refusals: 2 }, 70                  => scored(5, 30, 35)
  Tally {}, 70.01                            => :eliminated(:max_time)
  Tally { faults: 1, refusals: 2 }, 70.01    => :eliminated(:max_time)
  Tally { faults: 1, refusals: 3 }, 70.01    => :eliminated(:refusals)
  Tally { refusals: 3 }, 30                  => :eliminated(:refusals)
  Tally { refusals: 3, eliminations: 1 }, 80 => :eliminated(:judge)
  Tally { eliminations: 1 }, none            => :eliminated(:judge)
  Tally { faults: 1 }, none                  => :untimed
}

test "the largest penalties are still exact" {
  harsh = Rules {
    min_time: 0.01,
    standard_time: 0.01,
    max_time: 3600,
    fault_points: 999.99,
    refusal_points: 999.99,
    eliminating_refusals: 1000,
    points_per_second: 999,
  }

  expect verdict(harsh, Tally { faults: 1000, refusals: 999 }, 3600)
    == scored(1_998_980.01, 3_596_390.01, 5_595_370.02)
}
