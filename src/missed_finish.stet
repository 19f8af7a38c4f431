// That no dog is timed by a finish that an earlier dog may have made, whatever events the laptop
// sends. Nothing calls this code: it's here to be proved.
part of ring

// The laptop has been told `missed=finish` for an earlier run, whose dog could have made this run's
// finish within the maximum time.
spec fn may_have_neighbours_finish(run: Run, told: [Notice]) -> Bool {
  run.finish is some(finish) and any notice in told {
    notice is :need_hand_time(earlier)
      and earlier.id.number < run.id.number
      and could_finish(earlier, finish.at)
  }
}

// Handles the events as a connection does, and returns all that the laptop is told.
fn play_telling(club: Rules, events: [Event]) -> List<Notice> {
  // **My dog never gets a beam time by its neighbour's finish,** in its result or in a later one.
  claim every notice in result {
    if notice is :result(score) | :corrected(score)
        and may_have_neighbours_finish(score.run, result) {
      score.time is none or score.timing is :hand
    }
  }

  var ring = Ring(club), told = List<Notice>()
  for event in events {
    told += ring.handle(event) catch _ { continue }
  }

  told
}
