const times = "min=20 standard=40.5 max=70"
const penalties = "fault=5 refusal=2.50 refusals=3 per_second=1"

fn why_refused(line: Str) -> Text {
  _ = read_rules(line) catch e { return e.reason() }
  "accepted"
}

test "each rule is read into its own field, in any order" {
  expect read_rules("RULES longest=0.6 {penalties} late=2 {times} shortest=0.025") == Rules {
    min_time: 20,
    standard_time: 40.5,
    max_time: 70,
    fault_points: 5,
    refusal_points: 2.5,
    eliminating_refusals: 3,
    points_per_second: 1,
    late: 2,
    shortest_dog: 0.025,
    longest_dog: 0.6,
  }
}

test "the rules about pulses and late signals have defaults" {
  course = read_rules("RULES {times} {penalties}")
  expect (course.late, course.shortest_dog, course.longest_dog) == (3, 0.04, 0.5)
}

test why_refused {
  ""                                         => "rules_expected"
  "TICK 1"                                   => "rules_expected"
  "RULES {times}"                            => "missing_rule refusals"
  "RULES {times} {penalties} height=30"      => "unknown_rule"
  "RULES {times} {penalties} min=21"         => "repeated_rule min"
  "RULES {times} {penalties} late"           => "bad_rule late"
  "RULES {times} {penalties} late="          => "bad_rule late"
  "RULES {times} {penalties} late=-1"        => "bad_rule late"
  "RULES {times} {penalties} late=1e1"       => "bad_rule late"
  "RULES {times} {penalties} late=3600.001"  => "bad_rule late"
  "RULES {times} {penalties} shortest=0.501" => "conflicting_rules"
  "RULES {times} fault=1000 refusal=1000.01 refusals=3 per_second=1" => "bad_rule refusal"
  "RULES min=0 standard=40 max=70 {penalties}" => "bad_rule min"
  "RULES min=20 standard=40.005 max=70 {penalties}" => "bad_rule standard"
  "RULES min=41 standard=40 max=70 {penalties}" => "conflicting_rules"
  "RULES min=20 standard=71 max=70 {penalties}" => "conflicting_rules"
  "RULES min=40 standard=40 max=40 {penalties}" => "accepted"
  "RULES {times} fault=5 refusal=5 refusals=0 per_second=1" => "bad_rule refusals"
  "RULES {times} fault=5 refusal=5 refusals=3 per_second=0.5" => "bad_rule per_second"
}

fn event(line: Str) -> Event? { read_event(line) }

test event {
  "CALL 10 17"                          => :call(10, 17)
  " BEAM  1799316000.123 finish clear " => :beam(1_799_316_000.123, :finish, :clear)
  "TICK 100000000000"                   => :tick(100_000_000_000)
  "HAND 3 41.2"                         => :hand_time(3, 41.2)
  "HAND 3 none"                         => :hand_time(3, none)
  "HAND 3 41.205"                       => none
  "END"                                 => :end
  ""                                    => none
  "STANDINGS"                           => :standings
  "GIVE 3"                              => :give(3)
  "GIVE 3.000"                          => :give(3)
  "GIVE 3."                             => none
  "GIVE 3.01"                           => none
  "GIVE 3.0.0"                          => none
  "GIVE .0"                             => none
  "GIVE -3"                             => none
  "GIVE 3 4"                            => none
  "GIVE 99999999999999999999"           => none
  "STANDINGS 1"                         => none
  "END 5"                               => none
  "tick 5"                              => none
  "TICK ."                              => none
  "TICK -1"                             => none
  "TICK 1.0010"                         => :tick(1.001)
  "CALL 10 999999"                      => :call(10, 999_999)
  "HAND 3 3600"                         => :hand_time(3, 3600)
  "HAND 3 3600.01"                      => none
  "TICK 1.0005"                         => none
  "TICK 100000000000.001"               => none
  "CALL 10 1000000"                     => none
  "CALL 10 99999999999999999999"        => none
  "BEAM 1 middle clear"                 => none
}

test "each name of a correction is read into its own field, in any order" {
  expect event("CORRECT 3 time=41.2") == :correct(3, Correction { time: :taken(41.2) })
  expect event("CORRECT 3 eliminate=yes") == :correct(3, Correction { is_eliminated: true })
  expect event("CORRECT 3 dog=999999 refusals=1000 eliminate=no time=none faults=0")
    == :correct(3, Correction {
      time: :no_time,
      faults: 0,
      refusals: 1000,
      is_eliminated: false,
      dog: 999_999,
    })
}

test "a correction needs a run and at least one name" {
  expect event(each("CORRECT", "CORRECT 3", "CORRECT faults=1", "CORRECT -3 faults=1")) is none
}

test "one bad word spoils a correction" {
  word = each([
    "time",
    "time=",
    "=1",
    "Time=30",
    "time=-30",
    "time=35.001",
    "time=3600.01",
    "faults=1001",
    "faults=none",
    "faults=1=1",
    "refusals=-1",
    "eliminate=1",
    "dog=1000000",
    "penalty=0",
    "time=none time=30",
    "faults=1 faults=1",
    "eliminate=yes eliminate=no",
  ])
  expect event("CORRECT 3 {word}") is none
  expect event("CORRECT 3 {word} refusals=1") is none
  expect event("CORRECT 3 refusals=1 {word}") is none
}

// Each line that has numbers, with a # in the place of each.
const forms: List<Text> = [
  "RULES min=# standard=# max=# fault=# refusal=# refusals=# per_second=# late=# shortest=# longest=#",
  "CALL # #",
  "RESTART #",
  "BEAM # start broken",
  "FAULT #",
  "REFUSAL #",
  "ELIMINATE #",
  "HAND # #",
  "HAND # none",
  "TICK #",
  "CORRECT # time=# faults=# refusals=# dog=#",
  "GIVE #",
]

// What the line is read as, or why it's refused.
fn meaning(line: Str) -> (Rules?, Text, Event?) {
  rules = read_rules(line) catch e { return (none, e.reason(), event(line)) }
  (rules, "accepted", none)
}

type Zeros = Int where 1 <= it <= 200

test "any number in any line means the same with zeros after its point" (
  number: u64,
  zeros: Zeros,
) {
  for whole in ["{number}", "{number % 1002}"] {
    for form in forms {
      plain = meaning(form.replace("#", whole))
      for at, byte in form.bytes {
        if byte != '#' { continue }
        line = "{form[..at]}#.{"0".repeat(zeros)}{form[at + 1..]}".replace("#", whole)
        expect (line, meaning(line)) == (line, plain)
      }
    }
  }
}

test "a line that isn't UTF-8 is refused" {
  expect read_rules(concat(["RULES {times} {penalties} ", [0xff]])) fails :rules_expected
  expect read_event(concat(["END ", [0xff]])) is none
}
