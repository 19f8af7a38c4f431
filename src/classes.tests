// Whole classes, generated. The first test knows what really happened in the ring, and the second
// checks what has to hold of any stream of events, however senseless.
import ./beams { BeamState, Gate, Pulse }
import ./notices { Notice, Score }
import ./ring { Event, Ring }
import ./samples { course }
import ./scoring { Signal }
import ./units { Dog, Hundredths, Seconds }

fn ms(count: Int) -> Seconds { Seconds.units(count) }

fn scores_in(all: [Notice]) -> List<Score> {
  all.filter_map(notice => if notice is :result(score) { score } else { none })
}

fn ignored_in(all: [Notice]) -> List<Pulse> {
  all.filter_map(notice => if notice is :ignored(ignored) { ignored.pulse } else { none })
}

// ## A class as it really happened

type Few = Int where 0 <= it <= 2
type RunMs = Int where 20_000 <= it <= 70_000
type DogMs = Int where 40 <= it <= 500
type DelayMs = Int where 0 <= it <= 3000

type Turn {
  run_ms: RunMs,
  pulse_ms: DogMs,
  faults: Few,
  refusals: Few,
  last_bar: DelayMs?,  // How long after the finish the judge signals that it fell.
  misses: Gate?,
  is_restarted: Bool,
  has_lead_out: Bool,
  handler_follows: Bool,
  has_tails: Bool,
  next_call: DelayMs,  // How long after the finish the next dog is called.
}

// What the laptop sends, with times in milliseconds.
type Tape { events: List<(Int, Event)> = [], decoys: Int = 0 }

fn Tape.pulse(edit self, gate: Gate, at: Int, length: Int) {
  @events.push((at, :beam(ms(at), gate, :broken)))
  @events.push((at + length, :beam(ms(at + length), gate, :clear)))
}

fn Tape.decoy(edit self, gate: Gate, at: Int, length: Int) {
  @pulse(gate, at, length)
  @decoys += 1
}

fn Tape.signal(edit self, at: Int, signal: Signal) { @events.push((at, :signal(ms(at), signal))) }

// Returns when the next dog is called.
fn Tape.record(edit self, turn: Turn, dog: Dog, called_at: Int) -> Int {
  @events.push((called_at, :call(ms(called_at), dog)))
  var ready = called_at
  if turn.is_restarted {
    @decoy(:start, ready + 4000, turn.pulse_ms)
    @signal(ready + 6000, :fault)
    ready += 9000
    @events.push((ready, :restart(ms(ready))))
  }

  start = ready + 5000
  finish = start + turn.run_ms
  if turn.has_lead_out { @decoy(:start, ready + 2000, 501) }
  if turn.has_tails { @decoy(:start, start - 100, 39) }
  if turn.misses != :start { @pulse(:start, start, turn.pulse_ms) }
  if turn.handler_follows and turn.misses != :start {
    @decoy(:start, start + 1000, turn.pulse_ms)
    @decoy(:finish, start + 19_000, turn.pulse_ms)
  }

  for i in 0..turn.faults { @signal(start + 2000 + i, :fault) }
  for i in 0..turn.refusals { @signal(start + 9000 + i, :refusal) }
  if turn.misses != :finish { @pulse(:finish, finish, turn.pulse_ms) }
  if turn.has_tails { @decoy(:finish, finish + 600, 39) }
  if turn.last_bar is some(delay) { @signal(finish + delay, :fault) }
  finish + 1 + turn.next_call
}

test "each dog gets the time and the penalties that it really ran for" (turns: List<Turn>) {
  var tape = Tape {}, called_at = 0
  for i, turn in turns { called_at = tape.record(turn, Dog(i), called_at) }
  tape.events.sort_by(((at, _)) => at)
  tape.events.push((called_at, :end))

  var this_ring = Ring(course), all = List<Notice>()
  for (_, event) in tape.events { all += this_ring.handle(event) }
  expect ignored_in(all).size == tape.decoys

  for i, turn in turns {
    time = turn.run_ms / 10
    is_asked = all.any(notice => notice is :need_hand_time(run) and run.id.dog == Dog(i))
    expect is_asked == (turn.misses is not none)
    if is_asked {
      all += this_ring.handle(:hand_time(i + 1, Hundredths.units(time)))
    }

    faults = turn.faults + if turn.last_bar is none { 0 } else { 1 }
    expect scores_in(all).filter(score => score.run.id.dog == Dog(i)) is [score]
      and score.time?.units == time
      and score.verdict is :scored(penalties)
      and penalties.total.units == 500 * faults + 250 * turn.refusals + max(time - 4000, 0)
  }
}

// ## Any events at all

table Gap  | ms: Int {
  instant  | 0
  flick    | 20
  stride   | 100
  late     | 3000
  lap      | 20_000
  overtime | 70_000
}

type Action = call(Few) | restart | beam(Gate, BeamState) | pass(Gate) | signal(Signal, Gap) | end

fn events_of(steps: [(Gap, Action)]) -> List<(Int, Event)> {
  var tape = Tape {}, now = 0
  for (gap, action) in steps {
    now += gap.ms
    match action {
      :call(dog) => tape.events.push((now, :call(ms(now), Dog(dog))))
      :restart => tape.events.push((now, :restart(ms(now))))
      :beam(gate, state) => tape.events.push((now, :beam(ms(now), gate, state)))
      :pass(gate) => {
        tape.pulse(gate, now, 100)
        now += 100
      }
      :signal(signal, delay) => tape.events.push((now, :signal(ms(max(now - delay.ms, 0)), signal)))
      :end => tape.events.push((now, :end))
    }
  }

  tape.events + [(now, :end)]
}

test "no call, pulse or signal is lost or used twice" (steps: List<(Gap, Action)>) {
  var this_ring = Ring(course), all = List<Notice>(), calls = 0, signals = 0
  var broken_at = Map<Gate, Seconds>(), pulses = List<Pulse>()
  for (_, event) in events_of(steps) {
    before = this_ring
    all += this_ring.handle(event) catch _ {
      expect this_ring == before
      continue
    }

    match event {
      :call(_, _) => calls += 1
      :signal(_, _) => signals += 1
      :beam(at, gate, :broken) => broken_at[gate] = at
      :beam(at, gate, :clear) =>
        pulses.push(Pulse { gate, at: broken_at[gate], length: at - broken_at[gate] })
      else => {}
    }
  }

  for notice in copy all {
    if notice is :need_hand_time(run) { all += this_ring.handle(:hand_time(run.id.number, none)) }
  }

  scores = scores_in(all)
  expect scores.map(score => score.run.id.number).sorted() == List.filled_by(calls, i => i + 1)

  var reported = ignored_in(all)
  for score in scores {
    if score.run.start is some(start) { reported.push(start) }
    if score.run.finish is some(finish) { reported.push(finish) }
  }

  expect reported.map(pulse => "{pulse}").sorted() == pulses.map(pulse => "{pulse}").sorted()

  // Each result has just the signals that were announced for its run since the last restart.
  expect all.count(notice => notice is :signaled(_)) == signals
  for score in scores {
    var counted = List<Signal>()
    for notice in all {
      if notice is :signaled(signaled) and signaled.run == score.run.id {
        counted.push(signaled.signal)
      }

      if notice is :voided(attempt) and attempt.id == score.run.id { counted.clear() }
    }

    for signal in Signal.all {
      expect score.run.tally.count(signal) == counted.count(each => each == signal)
    }
  }
}
