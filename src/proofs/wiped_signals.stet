// Proves that GIVE never brings back a wiped signal, whatever events the laptop sends.
part of ring

// **A wiped signal stays wiped.** Once the laptop has been told that the last signal counts against
// a run, and then that this attempt is void, no GIVE is accepted until the judge signals again.
fn gives_wiped_signal(club: Rules, events: [Event]) -> Bool {
  claim not result

  var ring = Ring(club), counts_against: RunId? = none, is_wiped = false
  for event in events {
    invariant ring.last_signal?.run == if is_wiped { none } else { counts_against }
    invariant if is_wiped { ring.last_signal is none }

    out = ring.handle(event) catch _ { continue }
    match event {
      :signal(_, _) => if out.last() is some(:signaled(told)) {
        counts_against = told.run
        is_wiped = false
      }
      :restart(_) => if out.last() is some(:voided(attempt)) and counts_against == attempt.id {
        is_wiped = true
      }
      :give(_) => {
        if is_wiped { return true }
        if out.last() is some(:corrected(score)) { counts_against = score.run.id }
      }
      else => {}
    }
  }

  false
}
