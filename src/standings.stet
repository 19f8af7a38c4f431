// Ranks a class: which run each dog is listed by, and in which place.
must not panic

import ./runs { RunId }
import ./units { Dog, Hundredths, RunTime }

// What a scored run is ranked by.
pub data Mark { penalty: Hundredths, time: RunTime }

pub type Status = scored(Mark) | eliminated | untimed | pending

// A run as it stands now.
pub data Entry { id: RunId, status: Status }

pub data Standing { place: Int?, entry: Entry }

// `all` has the class's runs.
pub fn rank(all: [Entry]) -> List<Standing> {
  proved require is_numbered(all)

  // **Every dog that has a run is listed once,** by the right one.
  claim every run in all { result.any(line => line.entry.id.dog == run.id.dog) }
  claim every i, line in result {
    every j in i + 1..result.size { result[j].entry.id.dog != line.entry.id.dog }
  }

  claim every line in result { all.has(line.entry) and stands_for_its_dog(line.entry, all) }

  // A dog's place is one more than the number of dogs that beat it. Only a scored dog has one.
  claim every line in result {
    if line.entry.status is :scored(_) {
      line.place is some(place) and place == 1 + result.count(each => beats(each.entry, line.entry))
    } else {
      line.place is none
    }
  }

  // Each line beats those below it, or else neither beats the other and it's the earlier run.
  claim every i, line in result {
    every j in i + 1..result.size { belongs_above(line.entry, result[j].entry) }
  }

  // **My dog is never placed behind a worse one,** and equal dogs get the same place.
  claim every mine in result {
    every other in result {
      if mine.entry.status is :scored(my) and other.entry.status is :scored(their) {
        mine.place is some(my_place)
          and other.place is some(their_place)
          and (my_place < their_place)
            == (my.penalty < their.penalty
              or (my.penalty == their.penalty and my.time < their.time))
      }
    }
  }

  var listed = one_for_each_dog(all)
  listed.sort_with((a, b) => is_listed_before(a, b))
  with_places(listed)
}

// Each dog's latest run. Untimed ones are passed over if it has others, since a mistaken call
// leaves one.
fn one_for_each_dog(all: [Entry]) -> List<Entry> {
  proved require is_numbered(all)
  claim every run in all { result.any(entry => entry.id.dog == run.id.dog) }
  claim every i, entry in result {
    every j in i + 1..result.size { result[j].id.dog != entry.id.dog }
  }

  claim every entry in result { all.has(entry) and stands_for_its_dog(entry, all) }

  var chosen = Map<Dog, Entry>()
  for done, entry in all {
    invariant every run in all[..done] { chosen.has(run.id.dog) }
    invariant every dog, run in chosen {
      run.id.dog == dog and all[..done].has(run) and stands_for_its_dog(run, all[..done])
    }

    is_passed_over = entry.status is :untimed
      and chosen.get(entry.id.dog) is some(earlier)
      and earlier.status is not :untimed
    if not is_passed_over { chosen[entry.id.dog] = entry }
  }

  chosen.values()
}

fn is_listed_before(a: Entry, b: Entry) -> Bool {
  claim result == belongs_above(a, b)

  match (a.status, b.status) {
    (:scored(mine), :scored(other)) if mine.penalty != other.penalty => mine.penalty < other.penalty
    (:scored(mine), :scored(other)) if mine.time != other.time => mine.time < other.time
    (:scored(_), :scored(_)) => a.id.number < b.id.number
    (:scored(_), _) => true
    (_, :scored(_)) => false
    else => a.id.number < b.id.number
  }
}

// Equal dogs share a place, and use up the next ones.
fn with_places(sorted: [Entry]) -> List<Standing> {
  proved require every i, entry in sorted {
    every j in i + 1..sorted.size { not beats(sorted[j], entry) }
  }

  claim result.map(line => line.entry) == sorted
  claim every i, line in result { is_placed(line, i, sorted) }

  var standings = List<Standing>(), place = 1
  for i, entry in sorted {
    invariant standings.map(line => line.entry) == sorted[..i]
    invariant every j, line in standings { is_placed(line, j, sorted) }
    invariant 1 <= place <= max(i, 1)
    invariant if i > 0 and sorted[i - 1].status is :scored(_) { standings[i - 1].place == place }

    if i > 0 and entry.status != sorted[i - 1].status { place = i + 1 }
    standings.push(Standing { place: if entry.status is :scored(_) { place } else { none }, entry })
  }

  standings
}

// ## The terms of the claims

pub spec fn is_numbered(all: [Entry]) -> Bool {
  every i, entry in all { entry.id.number == i + 1 }
}

// Its dog has no later run, untimed ones apart. If it's untimed itself, so are all of that dog's,
// and it's the latest.
spec fn stands_for_its_dog(entry: Entry, all: [Entry]) -> Bool {
  every other in all {
    if other.id.dog == entry.id.dog {
      if entry.status is :untimed {
        other.status is :untimed and other.id.number <= entry.id.number
      } else {
        other.status is :untimed or other.id.number <= entry.id.number
      }
    }
  }
}

// A scored run beats any that isn't, any with a higher penalty, and any as costly but slower.
spec fn beats(a: Entry, b: Entry) -> Bool {
  :scored(mine) = a.status else return false
  :scored(other) = b.status else return true
  mine.penalty < other.penalty or (mine.penalty == other.penalty and mine.time < other.time)
}

spec fn belongs_above(a: Entry, b: Entry) -> Bool {
  beats(a, b) or (not beats(b, a) and a.id.number < b.id.number)
}

// Just the entries before its place beat it.
spec fn is_placed(line: Standing, at: Int, sorted: [Entry]) -> Bool {
  if line.entry.status is not :scored(_) { return line.place is none }
  line.place is some(place)
    and 1 <= place <= at + 1
    and every j, other in sorted { beats(other, line.entry) == (j + 1 < place) }
}
