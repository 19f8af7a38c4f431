import ./samples { course }

fn shape_of(length: Seconds) -> Shape { Pulse { gate: :start, at: 1, length }.shape(course) }

test shape_of {
  0     => :tail
  0.039 => :tail
  0.04  => :dog
  0.5   => :dog
  0.501 => :handler
}

test "the two beams' pulses may overlap" {
  var beams = Beams()
  expect beams.toggle(:start, 1) is none
  expect (beams.state(:start), beams.state(:finish)) == (:broken, :clear)
  expect beams.toggle(:finish, 1.1) is none
  expect beams.toggle(:start, 1.2) == Pulse { gate: :start, at: 1, length: 0.2 }
  expect beams.toggle(:finish, 1.9) == Pulse { gate: :finish, at: 1.1, length: 0.8 }
  expect (beams.state(:start), beams.state(:finish)) == (:clear, :clear)
}
