// What several modules' tests share.
import ./rules { Rules }

pub const course = Rules {
  min_time: 20,
  standard_time: 40,
  max_time: 70,
  fault_points: 5,
  refusal_points: 2.5,
  eliminating_refusals: 3,
  points_per_second: 1,
}
