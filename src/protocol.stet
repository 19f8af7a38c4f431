// Reads the laptop's lines.
import ./beams { BeamState, Gate }
import ./notices { Correction }
import ./ring { Event }
import ./rules { Rules, default_late, default_longest_dog, default_shortest_dog }
import ./units { Count, Dog, Hundredths, Points, RunTime, Seconds, Span, Stamp }

// ## Numbers

// The library would also take a sign or an exponent.
fn read_decimal<D: Decimal>(word: Str) -> D? {
  if word.bytes.all(byte => byte.is_digit() or byte == '.') { D.read(word) } else { none }
}

// Digits, which may be followed by a point and one or more zeros.
fn read_whole(word: Str) -> Int? {
  (digits, fraction) = word.cut('.')
  if fraction is some(zeros) and (zeros.is_empty() or zeros.bytes.any(byte => byte != '0')) {
    return none
  }

  digits.parse_digits(10)
}

fn read_run_time(word: Str) -> RunTime? { RunTime.of(try read_decimal<Hundredths>(word)) }
fn read_points(word: Str) -> Points? { Points.of(try read_decimal<Hundredths>(word)) }
fn read_span(word: Str) -> Span? { Span.of(try read_decimal<Seconds>(word)) }
fn read_stamp(word: Str) -> Stamp? { Stamp.of(try read_decimal<Seconds>(word)) }
fn read_dog(word: Str) -> Dog? { Dog.of(try read_whole(word)) }
fn read_count(word: Str) -> Count? { Count.of(try read_whole(word)) }

// ## The RULES line

pub type RuleName =
  | min
  | standard
  | max
  | fault
  | refusal
  | refusals
  | per_second
  | late
  | shortest
  | longest

pub type BadRules =
  | rules_expected
  | unknown_rule
  | repeated_rule(RuleName)
  | missing_rule(RuleName)
  | bad_rule(RuleName)
  | conflicting_rules

pub fn BadRules.reason(self) -> Text {
  match self {
    :rules_expected => "rules_expected"
    :unknown_rule => "unknown_rule"
    :repeated_rule(rule) => "repeated_rule {rule.name}"
    :missing_rule(rule) => "missing_rule {rule.name}"
    :bad_rule(rule) => "bad_rule {rule.name}"
    :conflicting_rules => "conflicting_rules"
  }
}

// The values on a RULES line, as they were written.
type RuleValues { by_rule: Map<RuleName, Text> = Map() }

fn RuleValues.read<T: Plain>(self, rule: RuleName, parse: fn(Str) -> T?, default: T? = none) -> T {
  word = @by_rule.get(rule) else return default else fail BadRules.missing_rule(rule)
  parse(word) else fail BadRules.bad_rule(rule)
}

pub fn read_rules(line: [u8]) -> Rules {
  words = (line.utf8() else fail BadRules.rules_expected).words().list()
  if words is not ["RULES", ..] { fail BadRules.rules_expected }

  var values = RuleValues {}
  for word in words[1..] {
    (name, value) = word.cut('=')
    rule = RuleName.from_name(name) else fail BadRules.unknown_rule
    if values.by_rule.has(rule) { fail BadRules.repeated_rule(rule) }
    values.by_rule[rule] = value else fail BadRules.bad_rule(rule)
  }

  min_time = values.read(:min, read_run_time)
  standard_time = values.read(:standard, read_run_time)
  max_time = values.read(:max, read_run_time)
  eliminating_refusals = values.read(:refusals, read_count)
  shortest_dog = values.read(:shortest, read_span, default_shortest_dog)
  longest_dog = values.read(:longest, read_span, default_longest_dog)
  if min_time == 0 { fail BadRules.bad_rule(:min) }
  if eliminating_refusals == 0 { fail BadRules.bad_rule(:refusals) }
  if not (min_time <= standard_time <= max_time and shortest_dog <= longest_dog) {
    fail BadRules.conflicting_rules
  }

  Rules {
    min_time,
    standard_time,
    max_time,
    fault_points: values.read(:fault, read_points),
    refusal_points: values.read(:refusal, read_points),
    eliminating_refusals,
    points_per_second: values.read(:per_second, read_count),
    late: values.read(:late, read_span, default_late),
    shortest_dog,
    longest_dog,
  }
}

// ## Every later line

pub fn read_event(line: [u8]) -> Event? {
  words = (try line.utf8()).words().list()
  match words {
    ["CALL", at, dog] => :call(try read_stamp(at), try read_dog(dog))
    ["RESTART", at] => :restart(try read_stamp(at))
    ["BEAM", at, gate, state] => {
      :beam(try read_stamp(at), try Gate.from_name(gate), try BeamState.from_name(state))
    }
    ["FAULT", at] => :signal(try read_stamp(at), :fault)
    ["REFUSAL", at] => :signal(try read_stamp(at), :refusal)
    ["ELIMINATE", at] => :signal(try read_stamp(at), :elimination)
    ["HAND", run, "none"] => :hand_time(try read_whole(run), none)
    ["HAND", run, time] => :hand_time(try read_whole(run), try read_run_time(time))
    ["TICK", at] => :tick(try read_stamp(at))
    ["END"] => :end
    ["STANDINGS"] => :standings
    ["CORRECT", run, _, ..] => :correct(try read_whole(run), try read_correction(words[2..]))
    ["GIVE", run] => :give(try read_whole(run))
    else => none
  }
}

fn read_correction(words: [Str]) -> Correction? {
  var correction = Correction {}, named = Set<Text>()
  for word in words {
    (name, value) = word.cut('=')
    if not named.add(name) { return none }
    match (name, try value) {
      ("time", "none") => correction.time = :no_time
      ("time", time) => correction.time = :taken(try read_run_time(time))
      ("faults", count) => correction.faults = try read_count(count)
      ("refusals", count) => correction.refusals = try read_count(count)
      ("eliminate", "yes") => correction.is_eliminated = true
      ("eliminate", "no") => correction.is_eliminated = false
      ("dog", dog) => correction.dog = try read_dog(dog)
      else => return none
    }
  }

  correction
}
