// How a dialogue with the real server is written and played. The expected answers use none of the
// server's code.
import ../main { rules_line, send, with_server }

pub type Seconds = Decimal(3)
pub type Hundredths = Decimal(2)

// Plays a dialogue on a new connection. The laptop sends the lines that begin with "> ", and the
// server has to answer each with the lines below it. A closing OK is left out.
pub fn expect_dialogue(dialogue: Str, rules: Str = rules_line) {
  with_server(() => {
    expect send("laptop", rules) == "OK\n"
    for exchange in "\n{dialogue}".split_text("\n> ").list()[1..] {
      lines = exchange.lines()
      var expected = ""
      for line in lines[1..] { expected.add("{line}\n") }
      if not expected.starts_with("ERROR") { expected.add("OK\n") }
      expect (lines[0], send("laptop", "{lines[0]}\n")) == (lines[0], expected[..])
    }
  })
}

// The two lines of a dialogue that break a beam and clear it again.
pub fn pulse(gate: Str, at: Seconds, length: Seconds = 0.1) -> Text {
  "> BEAM {at} {gate} broken\n> BEAM {at + length} {gate} clear"
}

// Dog 1 is called at 10, and runs from 15 to 50.
pub fn first_run() -> Text { "> CALL 10 1\n{pulse("start", 15)}\n{pulse("finish", 50)}" }

// The middle of a scored run's result. It works out the penalties itself, from `rules_line`.
pub fn scored(time: Hundredths, timing: Str = "beams", faults: Int = 0, refusals: Int = 0) -> Text {
  course = Hundredths.units(500 * (faults + refusals))
  overtime = Hundredths.units(max(time.units - 4000, 0))
  "status=scored time={time} timing={timing} faults={faults} refusals={refusals}"
    + " course_penalty={course} time_penalty={overtime} penalty={course + overtime}"
}
