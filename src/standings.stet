// Ranks a class: which run each dog is listed by, and in which place.
must not panic

import ./runs { RunId }
import ./units { Dog, Hundredths, RunTime }

// What a scored run is ranked by.
pub data Mark { penalty: Hundredths, time: RunTime }

pub type Status = scored(Mark) | eliminated | untimed | pending

// A run as it stands now.
pub data Entry { id: RunId, status: Status }

pub data Standing { place: Int?, entry: Entry }

// `all` has the class's runs, in order of number.
pub fn rank(all: [Entry]) -> List<Standing> {
  var listed = one_for_each_dog(all)
  listed.sort_with((a, b) => is_listed_before(a, b))
  with_places(listed)
}

// Each dog's latest run. Untimed ones are passed over if it has others, since a mistaken call
// leaves one.
fn one_for_each_dog(all: [Entry]) -> List<Entry> {
  var chosen = Map<Dog, Entry>()
  for entry in all {
    is_passed_over = entry.status is :untimed
      and chosen.get(entry.id.dog) is some(earlier)
      and earlier.status is not :untimed
    if not is_passed_over { chosen[entry.id.dog] = entry }
  }

  chosen.values()
}

fn is_listed_before(a: Entry, b: Entry) -> Bool {
  match (a.status, b.status) {
    (:scored(mine), :scored(other)) if mine.penalty != other.penalty => mine.penalty < other.penalty
    (:scored(mine), :scored(other)) if mine.time != other.time => mine.time < other.time
    (:scored(_), :scored(_)) => a.id.number < b.id.number
    (:scored(_), _) => true
    (_, :scored(_)) => false
    else => a.id.number < b.id.number
  }
}

// Equal dogs share a place, and use up the next ones.
fn with_places(sorted: [Entry]) -> List<Standing> {
  var standings = List<Standing>(), place = 1
  for i, entry in sorted {
    if i > 0 and entry.status != sorted[i - 1].status { place = i + 1 }
    standings.push(Standing { place: if entry.status is :scored(_) { place } else { none }, entry })
  }

  standings
}
