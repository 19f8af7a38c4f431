// Compares every reply, as it's written, with the plain ring's, under generated rules and lines.
import ./beams { Gate }
import ./model { Club, Fix, Model, hundredths, thousandths }
import ./scoring { Signal }

// Rules and times are a few beats long, give or take a millisecond, so that they often tie.
table Beat | ms: Int {
  short    | 10
  second   | 1000
  long     | 100_000
}

type Beats = Int where 0 <= it <= 4
type Few = Int where 0 <= it <= 2
type Nudge = Int where -1 <= it <= 1
type Cents = Int where 0 <= it <= 100_000

type Setup {
  beat: Beat,
  min: Few,
  to_standard: Few,
  to_max: Beats,
  fault: Cents,
  refusal: Cents,
  refusals: Few,
  per_second: Beats,
  late: Beats,
  shortest: Few,
  to_longest: Few,
}

fn Setup.club(self) -> Club {
  beat = @beat.ms
  Club {
    min: (1 + @min) * beat,
    standard: (1 + @min + @to_standard) * beat,
    max: (1 + @min + @to_standard + @to_max) * beat,
    fault: @fault,
    refusal: @refusal,
    refusals: 1 + @refusals,
    per_second: @per_second,
    late: @late * beat,
    shortest: @shortest * beat / 2,
    longest: (@shortest + @to_longest) * beat / 2,
  }
}

fn rules_line(club: Club) -> Text {
  "RULES min={hundredths(club.min / 10)} standard={hundredths(club.standard / 10)}"
    + " max={hundredths(club.max / 10)} fault={hundredths(club.fault)}"
    + " refusal={hundredths(club.refusal)} refusals={club.refusals} per_second={club.per_second}"
    + " late={thousandths(club.late)} shortest={thousandths(club.shortest)}"
    + " longest={thousandths(club.longest)}"
}

// A time in beats, which is none for `time=none`.
type Retime { beats: Beats?, nudge: Nudge }

// A line needs a name, so `refusals=0` stands in if this has none.
type Change { time: Retime?, faults: Few?, refusals: Beats?, eliminate: Bool?, dog: Beats? }

fn Change.fix(self, beat: Int) -> Fix {
  is_empty = self == Change { time: none, faults: none, refusals: none, eliminate: none, dog: none }
  Fix {
    time: @time.map(time => time.beats.map(n => max(n * beat / 5 + time.nudge, 0)) else -1),
    faults: @faults,
    refusals: if is_empty { 0 } else { @refusals },
    eliminate: @eliminate,
    dog: @dog,
  }
}

type Action =
  | call(dog: Few)
  | restart
  | late_restart(delay: Beats)
  | beam(Gate, is_broken: Bool)
  | dog_passes(Gate)
  | dog_runs(Beats)
  | signal(Signal, delay: Beats)
  | hand(runs_ago: Few, Beats?)
  | correct(runs_ago: Beats, Change)
  | give(runs_ago: Few)
  | standings
  | tick
  | end

type Step { wait: Beats, nudge: Nudge, action: Action }

// The real ring and the plain one, side by side.
type Pair { real: Ring, plain: Model }

fn Pair.send(edit self, line: Str, take_line: fn(edit Model) fails model.Refused) {
  take_line(edit @plain) catch refused {
    expect (line, answer(edit @real, line)) == (line, "ERROR {refused.reason}\n")
    return
  }

  @plain.said.push("OK\n")
  expect (line, answer(edit @real, line)) == (line, replace(edit @plain.said, []).join("\n"))
}

fn Pair.beam(edit self, at: Int, gate: Gate, is_broken: Bool) {
  line = "BEAM {thousandths(at)} {gate.name} {if is_broken { "broken" } else { "clear" }}"
  @send(line, (edit plain) => plain.beam(at, gate.name, is_broken))
}

fn Pair.pulse(edit self, at: Int, gate: Gate, length: Int) {
  @beam(at, gate, true)
  @beam(at + length, gate, false)
}

fn Pair.restart(edit self, at: Int) {
  @send("RESTART {thousandths(at)}", (edit plain) => plain.restart(at))
}

fn Pair.hand(edit self, number: Int, time: Int?) {
  word = if time is some(taken) { hundredths(taken) } else { "none" }
  @send("HAND {number} {word}", (edit plain) => plain.hand(number, time))
}

fn Pair.correct(edit self, number: Int, fix: Fix) {
  var line = "CORRECT {number}"
  if fix.dog is some(dog) { line += " dog={dog}" }
  if fix.time is some(time) {
    line += " time={if time < 0 { "none" } else { hundredths(time) }}"
  }

  if fix.eliminate is some(yes) { line += " eliminate={if yes { "yes" } else { "no" }}" }
  if fix.refusals is some(count) { line += " refusals={count}" }
  if fix.faults is some(count) { line += " faults={count}" }
  @send(line, (edit plain) => plain.correct(number, fix))
}

fn Pair.signal(edit self, at: Int, signal: Signal) {
  @send("{keyword(signal)} {thousandths(at)}", (edit plain) => plain.signal(at, signal.name))
}

fn Pair.give(edit self, number: Int) { @send("GIVE {number}", (edit plain) => plain.give(number)) }

fn Pair.standings(edit self) { @send("STANDINGS", (edit plain) => plain.standings()) }

table keyword(signal: Signal) -> Str {
  :fault       => "FAULT"
  :refusal     => "REFUSAL"
  :elimination => "ELIMINATE"
}

test "every reply is the same as a plain ring's" (
  setup: Setup,
  steps: List<Step>,
  afterward: List<(Beats, Change)>,
  slow: List<(Beats, Signal, Beats)>,
) {
  club = setup.club()
  beat = setup.beat.ms
  var pair = Pair { real: Ring(protocol.read_rules(rules_line(club))), plain: Model(club) }
  var now = 0, calls = 0
  for step in steps {
    now += step.wait * beat / 2
    at = max(now + step.nudge, 0)
    match step.action {
      :call(dog) => {
        pair.send("CALL {thousandths(at)} {dog}", (edit plain) => plain.call(at, dog))
        calls += 1
      }
      :restart => pair.restart(at)
      :late_restart(delay) => pair.restart(max(at - delay * beat / 2, 0))
      :beam(gate, is_broken) => pair.beam(at, gate, is_broken)
      :dog_passes(gate) => {
        pair.pulse(at, gate, club.longest)
        now += club.longest
      }
      :dog_runs(over) => {
        pair.pulse(at, :start, club.shortest)
        now += club.min + over * beat
        pair.pulse(now, :finish, club.shortest)
        now += club.shortest
      }
      :signal(signal, delay) => pair.signal(max(at - delay * beat / 2, 0), signal)
      :hand(runs_ago, beats) =>
        pair.hand(max(calls - runs_ago, 0), beats.map(n => max(n * beat / 5 + step.nudge, 0)))
      :correct(runs_ago, change) => pair.correct(max(calls - runs_ago, 0), change.fix(beat))
      :give(runs_ago) => pair.give(max(calls - runs_ago, 0))
      :standings => pair.standings()
      :tick => pair.send("TICK {thousandths(at)}", (edit plain) => plain.tick(at))
      :end => pair.send("END", (edit plain) => plain.end())
    }
  }

  pair.send("END", (edit plain) => plain.end())
  for number in 1..=calls { pair.hand(number, club.max / 10 + number % 2) }
  pair.standings()
  for (number, change) in afterward {
    pair.correct(1 + number % max(calls, 1), change.fix(beat))
    pair.give(1 + (number + 1) % max(calls, 1))
    pair.standings()
  }

  // Strays from all through the class, each of which two runs ask for.
  for (number, signal, quarters) in slow {
    pair.signal(now * quarters / 4, signal)
    for next in 0..2 { pair.give(1 + (number + next) % max(calls, 1)) }
    pair.standings()
  }
}
