// Whole classes, generated. The first tests know what really happened in the ring, and the last two
// check what has to hold of any stream of events, however senseless.
import ./beams { BeamState, Gate, Pulse }
import ./notices { Notice, Score }
import ./ring { Event, Ring }
import ./rules { Rules }
import ./samples { course }
import ./scoring { Signal, Tally }
import ./units { Count, Dog, Hundredths, Points, Seconds }

fn ms(count: Int) -> Seconds { Seconds.units(count) }

fn scores_in(all: [Notice]) -> List<Score> {
  all.filter_map(notice => if notice is :result(score) { score } else { none })
}

fn ignored_in(all: [Notice]) -> List<Pulse> {
  all.filter_map(notice => if notice is :ignored(ignored) { ignored.pulse } else { none })
}

// ## The laptop's tape

// What the laptop sends, with times in milliseconds. For the dogs `in_doubt`, the same pulses could
// have come from a run with another start, or from an earlier dog that was still running.
type Tape {
  events: List<(Int, Event)> = [],
  decoys: Int = 0,
  in_doubt: Set<Dog> = Set(),
  unfinished_starts: List<Int> = [],
}

fn Tape.call(edit self, at: Int, dog: Dog) { @events.push((at, :call(ms(at), dog))) }
fn Tape.restart(edit self, at: Int) { @events.push((at, :restart(ms(at)))) }
fn Tape.signal(edit self, at: Int, signal: Signal) { @events.push((at, :signal(ms(at), signal))) }

fn Tape.beam(edit self, at: Int, gate: Gate, state: BeamState) {
  @events.push((at, :beam(ms(at), gate, state)))
}

fn Tape.pulse(edit self, gate: Gate, at: Int, length: Int) {
  @beam(at, gate, :broken)
  @beam(at + length, gate, :clear)
}

fn Tape.decoy(edit self, gate: Gate, at: Int, length: Int) {
  @pulse(gate, at, length)
  @decoys += 1
}

// Sends the events in the order of their times, and then END. Returns all that the ring says.
fn Tape.play(self, edit this_ring: Ring) -> List<Notice> {
  var all = List<Notice>()
  for (_, event) in @events.sorted_by(((at, _)) => at) { all += this_ring.handle(event) }
  all + this_ring.handle(:end)
}

// ## A class as it really happened

type Few = Int where 0 <= it <= 2
type TenToFifty = Int where 1000 <= it <= 5000  // seconds, in hundredths
type UpToThirty = Int where 0 <= it <= 3000
type ShortestMs = Int where 1 <= it <= 200
type SpreadMs = Int where 0 <= it <= 600
type LateMs = Int where 0 <= it <= 20_000

// The rules that a real club might have.
type RealisticRules {
  min_time: TenToFifty,
  to_standard: UpToThirty,
  to_max: UpToThirty,
  fault_points: Points,
  refusal_points: Points,
  points_per_second: Count,
  late_ms: LateMs,
  shortest_ms: ShortestMs,
  to_longest_ms: SpreadMs,
}

fn RealisticRules.rules(self) -> Rules {
  Rules {
    min_time: Hundredths.units(@min_time),
    standard_time: Hundredths.units(@min_time + @to_standard),
    max_time: Hundredths.units(@min_time + @to_standard + @to_max),
    fault_points: @fault_points,
    refusal_points: @refusal_points,
    eliminating_refusals: 3,
    points_per_second: @points_per_second,
    late: ms(@late_ms),
    shortest_dog: ms(@shortest_ms),
    longest_dog: ms(@shortest_ms + @to_longest_ms),
  }
}

// A place between two of the rules' limits, fine enough to reach every millisecond.
type Share = Int where 0 <= it <= 100_000

fn between(low: Int, high: Int, share: Share) -> Int { low + (high - low) * share / 100_000 }

type Turn {
  pace: Share,
  size: Share,
  faults: Few,
  refusals: Few,
  last_bar: Share?,  // How long after the finish the judge signals that it fell.
  misses: Gate?,
  is_restarted: Bool,
  voided_bar: Share?,  // How long after a restart the judge signals a bar that fell before it.
  has_lead_out: Bool,
  wait: Share,        // How long the dog stays on the line.
  passer_by: Share?,  // How long before the start somebody passes the finish, just like a dog.
  handler_follows: Bool,
  has_tails: Bool,
  next_call: Share,          // How long after the finish the next dog is called.
  is_followed_by_end: Bool,  // END is sent as soon as the dog is out of the finish beam.
}

fn Turn.run_ms(self, rules: Rules) -> Int {
  between(10 * rules.min_time.units, 10 * rules.max_time.units, @pace)
}

// A signal that comes after END is too late to count for anybody.
fn Turn.counts_last_bar(self, rules: Rules) -> Bool {
  @last_bar is some(delay)
    and not (@is_followed_by_end and between(0, rules.late.units, delay) > rules.longest_dog.units)
}

// Returns when the next dog is called.
fn Tape.record(edit self, rules: Rules, turn: Turn, dog: Dog, called_at: Int) -> Int {
  late = rules.late.units
  tail = rules.shortest_dog.units - 1
  handler = rules.longest_dog.units + 1
  body = between(tail + 1, handler - 1, turn.size)

  @call(called_at, dog)
  var ready = called_at
  if turn.is_restarted {
    @decoy(:start, ready + late + 1000, body)
    @signal(ready + late + 3000, :fault)
    ready += late + 6000
    @restart(ready)
    if turn.voided_bar is some(delay) { @signal(ready + between(0, late, delay), :fault) }
  }

  // The judge has finished with the dog before by the time that this one starts.
  longest_run = 10 * rules.max_time.units
  wait = between(0, 2 * longest_run, turn.wait)
  start = ready + late + 2000 + wait
  finish = start + turn.run_ms(rules)
  if turn.passer_by is some(lead) and turn.misses != :start {
    passed = start - between(0, min(wait, longest_run), lead)
    @decoy(:finish, passed, body)
    if passed - ready >= 10 * rules.min_time.units { @in_doubt.add(dog) }
  }

  if turn.has_lead_out { @decoy(:start, start - 1500, handler) }
  if turn.has_tails { @decoy(:start, start - tail - 61, tail) }
  if turn.misses != :start { @pulse(:start, start, body) }
  if turn.handler_follows and turn.misses != :start {
    @decoy(:start, start + 1000, body)
    if finish - (start + 1000) >= 10 * rules.min_time.units { @in_doubt.add(dog) }
    @decoy(:finish, start + 10 * rules.min_time.units - 1000, body)
  }

  for i in 0..turn.faults { @signal(start + 2000 + i, :fault) }
  for i in 0..turn.refusals { @signal(start + 9000 + i, :refusal) }
  if @unfinished_starts.any(earlier => finish - earlier <= longest_run) { @in_doubt.add(dog) }
  if turn.misses == :finish {
    @unfinished_starts.push(start)
  } else {
    @pulse(:finish, finish, body)
  }

  if turn.has_tails { @decoy(:finish, finish + handler + 99, tail) }
  if turn.last_bar is some(delay) { @signal(finish + between(0, late, delay), :fault) }
  next_call = finish + 1 + between(0, max(late, 3000), turn.next_call)
  if not turn.is_followed_by_end { return next_call }

  ended = finish + rules.longest_dog.units
  @events.push((ended, :tick(ms(ended))))
  @events.push((ended, :end))
  max(next_call, ended)
}

test "each dog gets the time and the penalties that it really ran for" (turns: List<Turn>) {
  expect_true_results(course, turns)
}

test "each dog gets its true result under any club's rules" (
  drawn: RealisticRules,
  turns: List<Turn>,
) {
  expect_true_results(drawn.rules(), turns)
}

fn expect_true_results(rules: Rules, turns: [Turn]) {
  var tape = Tape {}, called_at = 0
  for i, turn in turns { called_at = tape.record(rules, turn, Dog(i), called_at) }

  var this_ring = Ring(rules)
  var all = tape.play(edit this_ring)
  expect ignored_in(all).size == tape.decoys

  for i, turn in turns {
    time = turn.run_ms(rules) / 10
    is_asked = all.any(notice => notice is :need_hand_time(run) and run.id.dog == Dog(i))
    expect is_asked == (turn.misses is not none or tape.in_doubt.has(Dog(i)))
    if is_asked {
      all += this_ring.handle(:hand_time(i + 1, Hundredths.units(time)))
    }

    faults = turn.faults + Int(turn.counts_last_bar(rules))
    penalty = rules.fault_points.units * faults
      + rules.refusal_points.units * turn.refusals
      + rules.points_per_second * max(time - rules.standard_time.units, 0)
    expect scores_in(all).filter(score => score.run.id.dog == Dog(i)) is [score]
      and score.time?.units == time
      and score.verdict is :scored(penalties)
      and penalties.total.units == penalty
  }
}

// ## A slow judge

// When the judge signals, and how long the line takes to arrive.
type SlowSignal { signal: Signal, pressed: Share, delay: Share }
type SlowSignals = List<SlowSignal> where it.size <= 8

// What happens between one dog's finish and the next dog's start.
type Changeover { wait: Share, call: Share, mistaken_call: Share?, restart: Share? }

test "GIVE gets each slow signal to its dog, if the next dog hadn't set off" (
  drawn: RealisticRules,
  changeover: Changeover,
  slow: SlowSignals,
  next_dogs_faults: Few,
) {
  rules = drawn.rules()
  body = rules.longest_dog.units
  run_ms = 10 * rules.min_time.units
  reported = run_ms + max(rules.late.units, body) + 1
  start = reported + between(0, 60_000, changeover.wait)
  called = between(run_ms + 1, start, changeover.call)

  var tape = Tape {}
  tape.call(0, 1)
  tape.pulse(:start, 0, body)
  tape.pulse(:finish, run_ms, body)
  if changeover.mistaken_call is some(share) { tape.call(between(run_ms + 1, called, share), 9) }

  tape.call(called, 2)
  if changeover.restart is some(share) { tape.restart(between(called, start, share)) }
  tape.pulse(:start, start, body)
  for i in 0..next_dogs_faults { tape.signal(start + body + i, :fault) }
  tape.pulse(:finish, start + run_ms, body)

  var earned = Tally {}
  for each in slow {
    at = between(reported, start + body - 1, each.pressed)
    arrives = at + between(0, run_ms, each.delay)
    tape.events += [(arrives, :signal(ms(at), each.signal)), (arrives, :give(1))]
    if each.signal is :elimination { earned.eliminations = 1 } else { earned.add(each.signal) }
  }

  var this_ring = Ring(rules), tallies = Map<Dog, Tally>()
  for notice in tape.play(edit this_ring) {
    if notice is :result(score) | :corrected(score) { tallies[score.run.id.dog] = score.run.tally }
    if notice is :need_hand_time(run) { tallies[run.id.dog] = run.tally }
  }

  expect tallies[1] == earned
  expect tallies[2] == Tally { faults: next_dogs_faults }
  if changeover.mistaken_call is not none { expect tallies[9] == Tally {} }
}

// ## Any events at all

table Gap  | ms: Int {
  instant  | 0
  flick    | 20
  stride   | 100
  late     | 3000
  lap      | 20_000
  overtime | 70_000
}

type Happening =
  | call(Few)
  | restart
  | beam(Gate, BeamState)
  | pass(Gate)
  | signal(Signal, Gap)
  | end

fn events_of(steps: [(Gap, Happening)]) -> List<(Int, Event)> {
  var tape = Tape {}, now = 0
  for (gap, happening) in steps {
    now += gap.ms
    match happening {
      :call(dog) => tape.call(now, Dog(dog))
      :restart => tape.restart(now)
      :beam(gate, state) => tape.beam(now, gate, state)
      :pass(gate) => {
        tape.pulse(gate, now, 100)
        now += 100
      }
      :signal(signal, delay) => tape.events.push((now, :signal(ms(max(now - delay.ms, 0)), signal)))
      :end => tape.events.push((now, :end))
    }
  }

  tape.events + [(now, :end)]
}

test "no call, pulse or signal is lost or used twice" (steps: List<(Gap, Happening)>) {
  var this_ring = Ring(course), all = List<Notice>(), calls = 0, signals = 0
  var broken_at = Map<Gate, Seconds>(), pulses = List<Pulse>()
  for (_, event) in events_of(steps) {
    before = this_ring
    all += this_ring.handle(event) catch _ {
      expect this_ring == before
      continue
    }

    match event {
      :call(_, _) => calls += 1
      :signal(_, _) => signals += 1
      :beam(at, gate, :broken) => broken_at[gate] = at
      :beam(at, gate, :clear) =>
        pulses.push(Pulse { gate, at: broken_at[gate], length: at - broken_at[gate] })
      else => {}
    }
  }

  for notice in copy all {
    if notice is :need_hand_time(run) { all += this_ring.handle(:hand_time(run.id.number, none)) }
  }

  scores = scores_in(all)
  expect scores.map(score => score.run.id.number).sorted() == List.filled_by(calls, i => i + 1)

  var reported = ignored_in(all)
  for score in scores {
    if score.run.start is some(start) { reported.push(start) }
    if score.run.finish is some(finish) { reported.push(finish) }
  }

  expect reported.map(pulse => "{pulse}").sorted() == pulses.map(pulse => "{pulse}").sorted()

  // Each result has just the signals that were announced for its run since the last restart.
  expect all.count(notice => notice is :signaled(_)) == signals
  for score in scores {
    var counted = List<Signal>()
    for notice in all {
      if notice is :signaled(signaled) and signaled.run == score.run.id {
        counted.push(signaled.signal)
      }

      if notice is :voided(attempt) and attempt.id == score.run.id { counted.clear() }
    }

    for signal in Signal.all {
      expect score.run.tally.count(signal) == counted.count(each => each == signal)
    }
  }
}

test "whatever came before, none of the judge's lines is lost by being slightly late" (
  drawn: RealisticRules,
  steps: List<(Gap, Happening)>,
  delay: Share,
) {
  rules = drawn.rules()
  var this_ring = Ring(rules), go_ahead = 0
  for (now, event) in events_of([(Gap.instant, Happening.call(0))] + steps) {
    _ = this_ring.handle(:tick(ms(now)))

    // Try each line here, as it's been overtaken by that TICK.
    stamp = ms(max(now - between(0, rules.late.units, delay), go_ahead))
    for signal in Signal.all {
      var late = copy this_ring
      expect late.handle(:signal(stamp, signal)) succeeds
    }

    var late = copy this_ring, prompt = copy this_ring
    expect restart(edit late, stamp) == restart(edit prompt, ms(now))
    expect late == prompt

    _ = this_ring.handle(event) catch _ { continue }
    if event is :call(_, _) | :restart(_) { go_ahead = now }
  }
}

// Returns none if nobody is in the ring.
fn restart(edit this_ring: Ring, at: Seconds) -> List<Notice>? {
  this_ring.handle(:restart(at)) catch :nobody_in_ring { return none }
}
