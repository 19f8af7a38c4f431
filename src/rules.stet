// The club's rules for one course.
import ./units { Count, Points, RunTime, Span }

pub const default_late: Span = 3
pub const default_shortest_dog: Span = 0.04
pub const default_longest_dog: Span = 0.5

pub data Rules {
  min_time: RunTime,       // No dog can run the course faster.
  standard_time: RunTime,  // Time over this is penalized.
  max_time: RunTime,       // Time over this eliminates.
  fault_points: Points,
  refusal_points: Points,
  eliminating_refusals: Count,
  points_per_second: Count,  // A whole number, so that a hundredth's penalty needs no rounding.
  late: Span = default_late,  // How long after a run's end the judge may still signal for it.
  shortest_dog: Span = default_shortest_dog,  // A shorter pulse is a tail.
  longest_dog: Span = default_longest_dog,  // A longer pulse is a handler.
}
  where 0 < min_time <= standard_time <= max_time
    and eliminating_refusals >= 1
    and shortest_dog <= longest_dog
