import ./beams { Gate }
import ./samples { course }

fn called_at_10() -> Run { Run(course, RunId { number: 1, dog: 17 }, 10) }

fn dog(gate: Gate, at: Stamp) -> Pulse { Pulse { gate, at, length: 0.1 } }

test "the true start and finish are picked out from tails and handlers" {
  var run = called_at_10()
  expect run.offer(Pulse { gate: :start, at: 11, length: 0.02 }) == :tail
  expect run.offer(Pulse { gate: :start, at: 12, length: 0.8 }) == :handler
  expect run.offer(dog(:start, 15)) is none
  expect run.offer(dog(:start, 15.4)) == :already_started
  expect run.offer(Pulse { gate: :finish, at: 49, length: 0.6 }) == :handler
  expect run.time() is none
  expect run.offer(dog(:finish, 50.239)) is none
  expect run.offer(dog(:finish, 51)) == :run_over
  expect run.time() == 35.23
  expect run.end() == 50.239
}

test "one second start that could be the dog's is enough, whatever others came with it" {
  var run = called_at_10()
  expect run.offer(dog(:start, 15)) is none
  for at in [15_200, 16_000, 45_000] {
    expect run.offer(dog(:start, Seconds.units(at))) == :already_started
  }

  expect not run.is_unsure()
  expect run.offer(dog(:finish, 50)) is none
  expect run.is_unsure() and run.time() is none
}

test "a finish counts from exactly the minimum time" {
  var run = called_at_10()
  expect run.offer(dog(:start, 15)) is none
  expect run.offer(dog(:finish, 34.999)) == :too_soon
  expect run.offer(dog(:finish, 35)) is none
  expect run.time() == 20
}

test "a finish counts until exactly the maximum time" {
  var run = called_at_10()
  expect run.end() is none
  expect run.offer(dog(:start, 15)) is none
  expect run.end() == 85
  expect run.offer(dog(:finish, 85.001)) == :run_over
  expect run.offer(dog(:finish, 85)) is none
  expect run.time() == 70
}

test "if the start was missed, the minimum time counts from the call" {
  var run = called_at_10()
  expect run.offer(dog(:finish, 29.999)) == :too_soon
  expect run.offer(dog(:finish, 30)) is none
  expect run.offer(dog(:finish, 31)) == :run_over
  expect run.time() is none
}

test "after a finish with no start, the dog has the maximum time to start" {
  var run = called_at_10()
  expect run.offer(dog(:finish, 30)) is none
  expect run.end() == 100
  expect run.offer(dog(:start, 100.001)) == :run_over
  expect run.offer(dog(:start, 100)) is none
  expect run.finish is none
}

test "a run that's cut off still takes a finish that had begun" {
  var run = called_at_10()
  expect run.offer(dog(:start, 15)) is none
  run.cut_off(50)
  run.cut_off(60)
  expect run.end() == 50
  expect run.offer(dog(:finish, 50.001)) == :run_over
  expect run.offer(dog(:finish, 49.95)) is none
}
