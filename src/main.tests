// These tests run the real main on a simulated network.
import tasks
import server/scenarios { checkpoint, close, send_sigterm, write_bytes }

type Seconds = Decimal(3)
type Hundredths = Decimal(2)

const rules_line = "RULES min=20 standard=40 max=70 fault=5 refusal=5 refusals=3 per_second=1\n"

fn with_server(scenario: fn()) {
  scenarios.run(main, settings: ["--listen", "127.0.0.1:8090"], scenario)
}

// Sends text on the named connection, which stays open, and returns what arrives within a second.
fn send(connection: Str, text: Str) -> Text {
  write_bytes(connection, text, 1s).bytes().utf8_lossy()
}

// Plays a dialogue on a new connection. The laptop sends the lines that begin with "> ", and the
// server has to answer each with the lines below it. A closing OK is left out.
fn expect_dialogue(dialogue: Str, rules: Str = rules_line) {
  with_server(() => {
    expect send("laptop", rules) == "OK\n"
    for exchange in "\n{dialogue}".split_text("\n> ").list()[1..] {
      lines = exchange.lines()
      var expected = ""
      for line in lines[1..] { expected.add("{line}\n") }
      if not expected.starts_with("ERROR") { expected.add("OK\n") }
      expect (lines[0], send("laptop", "{lines[0]}\n")) == (lines[0], expected[..])
    }
  })
}

// The two lines of a dialogue that break a beam and clear it again.
fn pulse(gate: Str, at: Seconds, length: Seconds = 0.1) -> Text {
  "> BEAM {at} {gate} broken\n> BEAM {at + length} {gate} clear"
}

// Dog 1 is called at 10, and runs from 15 to 50.
fn first_run() -> Text { "> CALL 10 1\n{pulse("start", 15)}\n{pulse("finish", 50)}" }

// The middle of a scored run's result. It works out the penalties itself, from `rules_line`.
fn scored(time: Hundredths, timing: Str = "beams", faults: Int = 0, refusals: Int = 0) -> Text {
  course = Hundredths.units(500 * (faults + refusals))
  overtime = Hundredths.units(max(time.units - 4000, 0))
  "status=scored time={time} timing={timing} faults={faults} refusals={refusals}"
    + " course_penalty={course} time_penalty={overtime} penalty={course + overtime}"
}

test "a connection begins with the rules, and is closed if they're bad" with scenarios {
  with_server(() => {
    expect send("a", rules_line) == "OK\n"

    reply = write_bytes("b", "RULES min=20\n{rules_line}", 1s)
    expect reply.bytes() == "ERROR missing_rule standard\n"
    expect reply.is_closed()
  })
}

test "a line that's too long closes the connection" with scenarios {
  with_server(() => {
    reply = write_bytes("a", "{"x".repeat(257)}\n", 1s)
    expect reply.bytes() == "ERROR line_too_long\n"
    expect reply.is_closed()
  })
}

test "a line may have 256 bytes, and may end with CR LF" with scenarios {
  with_server(() => {
    expect send("laptop", "{rules_line.trim().pad_end(256)}\r\n") == "OK\n"
    expect send("laptop", "{"TICK 1".pad_end(256)}\r\n") == "OK\n"
    expect send("laptop", "{"TICK 2".pad_end(257)}\n") == "ERROR line_too_long\n"
  })
}

test "a line that arrives in pieces is read whole" with scenarios {
  with_server(() => {
    expect send("laptop", "{rules_line}CALL 10 17\nFAULT 1") == "OK\nOK\n"
    expect send("laptop", "8\n") == "SIGNAL run=1 dog=17 kind=fault at=18.000\nOK\n"
  })
}

test "a connection is closed after ten minutes of silence, and no sooner" with scenarios {
  with_server(() => {
    expect send("laptop", rules_line) == "OK\n"
    expect not write_bytes("laptop", "", 595s).is_closed()
    expect send("laptop", "TICK 1\n") == "OK\n"
    expect write_bytes("laptop", "", 605s).is_closed()
  })
}

test "a run comes back with its time, its penalties and its ignored pulses" with scenarios {
  expect_dialogue("""
    > BEAM 5 finish broken
    > BEAM 5.1 finish clear
    IGNORED gate=finish at=5.000 length=0.100 reason=no_run
    > CALL 10 17
    > BEAM 12 start broken
    > BEAM 12.9 start clear
    > BEAM 15 start broken
    > BEAM 15.12 start clear
    > BEAM 25 finish broken
    > BEAM 25.1 finish clear
    > BEAM 56.239 finish broken
    > BEAM 56.35 finish clear
    > TICK 60
    IGNORED run=1 dog=17 gate=start at=12.000 length=0.900 reason=handler
    IGNORED run=1 dog=17 gate=finish at=25.000 length=0.100 reason=too_soon
    RESULT run=1 dog=17 status=scored time=41.23 timing=beams faults=0 refusals=0 course_penalty=0.00 time_penalty=1.23 penalty=1.23 start=15.000 finish=56.239
    """)
}

test "the request for a hand time says which beam missed" with scenarios {
  expect_dialogue("""
    > CALL 10 1
    > BEAM 45 finish broken
    > BEAM 45.1 finish clear
    > CALL 50 2
    > TICK 54
    NEED_HAND_TIME run=1 dog=1 missed=start
    > BEAM 55 start broken
    > BEAM 55.1 start clear
    > TICK 128
    > TICK 128.001
    NEED_HAND_TIME run=2 dog=2 missed=finish
    > CALL 130 3
    > END
    NEED_HAND_TIME run=3 dog=3 missed=both
    """)
}

test "the judge's signals are counted, and an eliminated dog needs no hand time" with scenarios {
  expect_dialogue("""
    > FAULT 5
    STRAY kind=fault at=5.000
    > CALL 10 17
    > BEAM 15 start broken
    > BEAM 15.1 start clear
    > REFUSAL 20
    SIGNAL run=1 dog=17 kind=refusal at=20.000
    > BEAM 55.5 finish broken
    > BEAM 55.6 finish clear
    > CALL 56 4
    > FAULT 57
    SIGNAL run=1 dog=17 kind=fault at=57.000
    > ELIMINATE 70
    RESULT run=1 dog=17 status=scored time=40.50 timing=beams faults=1 refusals=1 course_penalty=10.00 time_penalty=0.50 penalty=10.50 start=15.000 finish=55.500
    SIGNAL run=2 dog=4 kind=elimination at=70.000
    > END
    RESULT run=2 dog=4 status=eliminated cause=judge faults=0 refusals=0
    """)
}

test "a hand time is scored with the run's signals, however many dogs later" with scenarios {
  expect_dialogue("""
    > CALL 10 17
    > FAULT 20
    SIGNAL run=1 dog=17 kind=fault at=20.000
    > HAND 1 42.5
    ERROR not_requested
    > CALL 60 4
    > CALL 150 9
    NEED_HAND_TIME run=1 dog=17 missed=both
    > END
    NEED_HAND_TIME run=2 dog=4 missed=both
    NEED_HAND_TIME run=3 dog=9 missed=both
    > HAND 0 none
    ERROR not_requested
    > HAND 4 none
    ERROR not_requested
    > HAND 3 none
    RESULT run=3 dog=9 status=untimed faults=0 refusals=0
    > HAND 1 19.99
    ERROR below_minimum
    > HAND 1 42.5
    RESULT run=1 dog=17 {scored(42.5, "hand", faults: 1)}
    > HAND 1 41
    ERROR not_requested
    > HAND 2 70.01
    RESULT run=2 dog=4 status=eliminated cause=max_time time=70.01 timing=hand faults=0 refusals=0
    """)
}

test "after a restart, only the new attempt counts" with scenarios {
  expect_dialogue("""
    > RESTART 5
    ERROR nobody_in_ring
    > CALL 10 17
    > BEAM 15 start broken
    > BEAM 15.1 start clear
    > FAULT 18
    SIGNAL run=1 dog=17 kind=fault at=18.000
    > REFUSAL 22
    SIGNAL run=1 dog=17 kind=refusal at=22.000
    > REFUSAL 25
    SIGNAL run=1 dog=17 kind=refusal at=25.000
    > RESTART 30
    VOID run=1 dog=17 faults=1 refusals=2
    > BEAM 40 start broken
    > BEAM 40.1 start clear
    > BEAM 75 finish broken
    > BEAM 75.1 finish clear
    > END
    IGNORED run=1 dog=17 gate=start at=15.000 length=0.100 reason=restarted
    RESULT run=1 dog=17 {scored(35)} start=40.000 finish=75.000
    """)
}

test "a restart that's half a second late still wipes the attempt" with scenarios {
  expect_dialogue("""
    > CALL 10 1
    {pulse("start", 15)}
    > FAULT 20
    SIGNAL run=1 dog=1 kind=fault at=20.000
    > TICK 26
    > RESTART 25.5
    VOID run=1 dog=1 faults=1 refusals=0
    > FAULT 29
    STRAY kind=fault at=29.000
    {pulse("start", 40)}
    {pulse("finish", 75)}
    > END
    IGNORED run=1 dog=1 gate=start at=15.000 length=0.100 reason=restarted
    RESULT run=1 dog=1 {scored(35)} start=40.000 finish=75.000
    """)
}

test "a restart may be only so late, and not from before the dog's go-ahead" with scenarios {
  expect_dialogue("""
    > CALL 10 1
    {pulse("start", 15)}
    > TICK 26
    > RESTART 22.999
    ERROR clock_went_back
    > RESTART 23
    VOID run=1 dog=1 faults=0 refusals=0
    > RESTART 25
    ERROR clock_went_back
    > CALL 30 2
    > RESTART 29.5
    ERROR clock_went_back
    """)
}

test "a lead-out with a dog's length brings a request for a hand time" with scenarios {
  expect_dialogue("""
    > CALL 10 1
    {pulse("start", 12, 0.2)}
    {pulse("start", 18)}
    > FAULT 30
    SIGNAL run=1 dog=1 kind=fault at=30.000
    {pulse("finish", 53)}
    > TICK 56
    > TICK 56.001
    IGNORED run=1 dog=1 gate=start at=18.000 length=0.100 reason=already_started
    NEED_HAND_TIME run=1 dog=1 missed=unsure start=12.000 finish=53.000
    > HAND 1 35
    RESULT run=1 dog=1 {scored(35, "hand", faults: 1)} start=12.000 finish=53.000
    """)
}

test "a missed finish and a forgotten call don't make one run of two" with scenarios {
  expect_dialogue("""
    > CALL 10 1
    {pulse("start", 15)}
    {pulse("start", 52)}
    {pulse("finish", 83)}
    > END
    IGNORED run=1 dog=1 gate=start at=52.000 length=0.100 reason=already_started
    NEED_HAND_TIME run=1 dog=1 missed=unsure start=15.000 finish=83.000
    """)
}

test "a second start is in doubt from after the hind legs until it's too late" with scenarios {
  request = "NEED_HAND_TIME run=1 dog=1 missed=unsure"
  timed = "RESULT run=1 dog=1 {scored(35)}"
  second: Seconds = each(15.5, 15.501, 30, 30.001)
  expect_dialogue("""
    > CALL 10 1
    {pulse("start", 15)}
    {pulse("start", second)}
    {pulse("finish", 50)}
    > END
    IGNORED run=1 dog=1 gate=start at={second} length=0.100 reason=already_started
    {if second == 15.501 or second == 30 { request } else { timed }} start=15.000 finish=50.000
    """)
}

test "a missed start and a forgotten call don't give a dog its neighbour's time" with scenarios {
  expect_dialogue("""
    > CALL 10 1
    {pulse("finish", 50)}
    {pulse("start", 60)}
    {pulse("finish", 91)}
    > END
    IGNORED run=1 dog=1 gate=finish at=50.000 length=0.100 reason=too_soon
    NEED_HAND_TIME run=1 dog=1 missed=unsure start=60.000 finish=91.000
    > HAND 1 none
    RESULT run=1 dog=1 status=untimed faults=0 refusals=0 start=60.000 finish=91.000
    """)
}

test "a finish before the start leaves a doubt only if it was taken" with scenarios {
  request = "NEED_HAND_TIME run=1 dog=1 missed=unsure"
  timed = "RESULT run=1 dog=1 {scored(35)}"
  early: Seconds = each(29.999, 30)
  expect_dialogue("""
    > CALL 10 1
    {pulse("finish", early)}
    {pulse("start", 32)}
    {pulse("finish", 67)}
    > END
    IGNORED run=1 dog=1 gate=finish at={early} length=0.100 reason=too_soon
    {if early == 30 { request } else { timed }} start=32.000 finish=67.000
    """)
}

test "a finish that was dropped before a restart leaves no doubt after it" with scenarios {
  expect_dialogue("""
    > CALL 10 1
    {pulse("finish", 30)}
    {pulse("start", 32)}
    > RESTART 35
    VOID run=1 dog=1 faults=0 refusals=0
    {pulse("start", 40)}
    {pulse("finish", 75)}
    > END
    IGNORED run=1 dog=1 gate=finish at=30.000 length=0.100 reason=too_soon
    IGNORED run=1 dog=1 gate=start at=32.000 length=0.100 reason=restarted
    RESULT run=1 dog=1 {scored(35)} start=40.000 finish=75.000
    """)
}

test "a run in doubt that lacks its finish brings the usual request" with scenarios {
  expect_dialogue("""
    > CALL 10 1
    {pulse("finish", 30)}
    {pulse("start", 32)}
    {pulse("start", 38)}
    > END
    IGNORED run=1 dog=1 gate=finish at=30.000 length=0.100 reason=too_soon
    IGNORED run=1 dog=1 gate=start at=38.000 length=0.100 reason=already_started
    NEED_HAND_TIME run=1 dog=1 missed=finish
    """)
}

test "tails and handlers at the start leave a dog its beam time" with scenarios {
  expect_dialogue("""
    > CALL 10 1
    {pulse("start", 12, 0.8)}
    {pulse("start", 15)}
    {pulse("start", 17, 0.8)}
    {pulse("start", 19, 0.02)}
    {pulse("finish", 50)}
    > END
    IGNORED run=1 dog=1 gate=start at=12.000 length=0.800 reason=handler
    IGNORED run=1 dog=1 gate=start at=17.000 length=0.800 reason=handler
    IGNORED run=1 dog=1 gate=start at=19.000 length=0.020 reason=tail
    RESULT run=1 dog=1 {scored(35)} start=15.000 finish=50.000
    """)
}

test "a second start before a restart leaves no doubt after it" with scenarios {
  expect_dialogue("""
    > CALL 10 1
    {pulse("start", 12)}
    {pulse("start", 18)}
    > RESTART 25
    VOID run=1 dog=1 faults=0 refusals=0
    {pulse("start", 40)}
    {pulse("finish", 75)}
    > END
    IGNORED run=1 dog=1 gate=start at=18.000 length=0.100 reason=already_started
    IGNORED run=1 dog=1 gate=start at=12.000 length=0.100 reason=restarted
    RESULT run=1 dog=1 {scored(35)} start=40.000 finish=75.000
    """)
}

test "an eliminated dog's unsure run has no time, and needs none" with scenarios {
  expect_dialogue("""
    > CALL 10 1
    {pulse("start", 12)}
    {pulse("start", 18)}
    > ELIMINATE 30
    SIGNAL run=1 dog=1 kind=elimination at=30.000
    {pulse("finish", 53)}
    > END
    IGNORED run=1 dog=1 gate=start at=18.000 length=0.100 reason=already_started
    RESULT run=1 dog=1 status=eliminated cause=judge faults=0 refusals=0 start=12.000 finish=53.000
    """)
}

test "a dog doesn't win with the finish of the dog before" with scenarios {
  expect_dialogue("""
    > CALL 10 1
    {pulse("start", 15)}
    > CALL 25 2
    > BEAM 30 start broken
    NEED_HAND_TIME run=1 dog=1 missed=finish
    > BEAM 30.1 start clear
    {pulse("finish", 52)}
    > FAULT 60
    NEED_HAND_TIME run=2 dog=2 missed=unsure start=30.000 finish=52.000
    STRAY kind=fault at=60.000
    {pulse("finish", 73)}
    IGNORED gate=finish at=73.000 length=0.100 reason=no_run
    > HAND 1 37
    RESULT run=1 dog=1 {scored(37, "hand")} start=15.000
    > HAND 2 43
    RESULT run=2 dog=2 {scored(43, "hand")} start=30.000 finish=52.000
    > GIVE 2
    CORRECTED run=2 dog=2 {scored(43, "hand", faults: 1)} start=30.000 finish=52.000
    > STANDINGS
    STANDING place=1 run=1 dog=1 status=scored time=37.00 penalty=0.00
    STANDING place=2 run=2 dog=2 status=scored time=43.00 penalty=8.00
    """)
}

test "a missed finish leaves a doubt until that dog's maximum time is up" with scenarios {
  finish: Seconds = each(85, 85.001)
  request = "NEED_HAND_TIME run=3 dog=2 missed=unsure"
  timed = "RESULT run=3 dog=2 {scored(30)}"
  expect_dialogue("""
    > CALL 10 1
    {pulse("start", 15)}
    > CALL 50 9
    > CALL 51 2
    > BEAM 55 start broken
    NEED_HAND_TIME run=1 dog=1 missed=finish
    NEED_HAND_TIME run=2 dog=9 missed=both
    > BEAM 55.1 start clear
    > HAND 1 33
    RESULT run=1 dog=1 {scored(33, "hand")} start=15.000
    {pulse("finish", finish)}
    > END
    {if finish == 85 { request } else { timed }} start=55.000 finish={finish}
    """)
}

test "an eliminated dog that never finished leaves no doubt" with scenarios {
  expect_dialogue("""
    > CALL 10 1
    {pulse("start", 15)}
    > ELIMINATE 20
    SIGNAL run=1 dog=1 kind=elimination at=20.000
    > CALL 50 9
    > CALL 51 2
    > BEAM 55 start broken
    RESULT run=1 dog=1 status=eliminated cause=judge faults=0 refusals=0 start=15.000
    NEED_HAND_TIME run=2 dog=9 missed=both
    > BEAM 55.1 start clear
    {pulse("finish", 85)}
    > END
    RESULT run=3 dog=2 {scored(30)} start=55.000 finish=85.000
    """)
}

test "a result that a handler has spoiled is put right" with scenarios {
  mended = "{scored(43, "hand", faults: 1)} start=15.000 finish=37.000"
  expect_dialogue("""
    > CALL 10 1
    {pulse("start", 15)}
    {pulse("finish", 37)}
    > FAULT 45
    RESULT run=1 dog=1 {scored(22)} start=15.000 finish=37.000
    STRAY kind=fault at=45.000
    {pulse("finish", 58)}
    IGNORED gate=finish at=58.000 length=0.100 reason=no_run
    > CORRECT 1 time=43 faults=1
    CORRECTED run=1 dog=1 {mended}
    > CORRECT 1 dog=7
    CORRECTED run=1 dog=7 {mended}
    > HAND 1 43
    ERROR not_requested
    > STANDINGS
    STANDING place=1 run=1 dog=7 status=scored time=43.00 penalty=8.00
    """)
}

test "a correction may bring an elimination, lift it or change its cause" with scenarios {
  expect_dialogue("""
    > CALL 10 1
    {pulse("start", 15)}
    > REFUSAL 20
    SIGNAL run=1 dog=1 kind=refusal at=20.000
    > REFUSAL 25
    SIGNAL run=1 dog=1 kind=refusal at=25.000
    > REFUSAL 30
    SIGNAL run=1 dog=1 kind=refusal at=30.000
    > ELIMINATE 31
    SIGNAL run=1 dog=1 kind=elimination at=31.000
    {pulse("finish", 56.239)}
    > END
    RESULT run=1 dog=1 status=eliminated cause=judge time=41.23 timing=beams faults=0 refusals=3 start=15.000 finish=56.239
    > CORRECT 1 eliminate=no
    CORRECTED run=1 dog=1 status=eliminated cause=refusals time=41.23 timing=beams faults=0 refusals=3 start=15.000 finish=56.239
    > CORRECT 1 refusals=2
    CORRECTED run=1 dog=1 {scored(41.23, refusals: 2)} start=15.000 finish=56.239
    > CORRECT 1 time=70.01
    CORRECTED run=1 dog=1 status=eliminated cause=max_time time=70.01 timing=hand faults=0 refusals=2 start=15.000 finish=56.239
    > CORRECT 1 time=70
    CORRECTED run=1 dog=1 {scored(70, "hand", refusals: 2)} start=15.000 finish=56.239
    > CORRECT 1 time=none
    CORRECTED run=1 dog=1 status=untimed faults=0 refusals=2 start=15.000 finish=56.239
    > CORRECT 1 eliminate=yes
    CORRECTED run=1 dog=1 status=eliminated cause=judge faults=0 refusals=2 start=15.000 finish=56.239
    > CORRECT 1 eliminate=no
    ERROR time_needed
    > CORRECT 1 eliminate=no time=none
    CORRECTED run=1 dog=1 status=untimed faults=0 refusals=2 start=15.000 finish=56.239
    """)
}

test "an unsure run's elimination isn't lifted without a time" with scenarios {
  expect_dialogue("""
    > CALL 10 1
    {pulse("start", 12)}
    {pulse("start", 18)}
    > ELIMINATE 30
    SIGNAL run=1 dog=1 kind=elimination at=30.000
    {pulse("finish", 53)}
    > END
    IGNORED run=1 dog=1 gate=start at=18.000 length=0.100 reason=already_started
    RESULT run=1 dog=1 status=eliminated cause=judge faults=0 refusals=0 start=12.000 finish=53.000
    > CORRECT 1 eliminate=no
    ERROR time_needed
    > CORRECT 1 faults=1
    CORRECTED run=1 dog=1 status=eliminated cause=judge faults=1 refusals=0 start=12.000 finish=53.000
    > CORRECT 1 eliminate=no time=35
    CORRECTED run=1 dog=1 {scored(35, "hand", faults: 1)} start=12.000 finish=53.000
    """)
}

test "a refused correction gets the first error that fits, and changes nothing" with scenarios {
  expect_dialogue("""
    {first_run()}
    > CORRECT 1 faults=1
    ERROR no_result
    > END
    RESULT run=1 dog=1 {scored(35)} start=15.000 finish=50.000
    > CORRECT 2 time=19
    ERROR no_result
    > CORRECT 0 faults=1
    ERROR no_result
    > CORRECT 1 faults=1 time=19.99
    ERROR below_minimum
    > CORRECT 1
    ERROR bad_line
    > CORRECT 1 faults=1 faults=2
    ERROR bad_line
    > CORRECT 1 faults=1001
    ERROR bad_line
    > CORRECT 1 time=35.001
    ERROR bad_line
    > CORRECT 1 penalty=0
    ERROR bad_line
    > STANDINGS
    STANDING place=1 run=1 dog=1 status=scored time=35.00 penalty=0.00
    > CORRECT 1 time=20
    CORRECTED run=1 dog=1 {scored(20, "hand")} start=15.000 finish=50.000
    """)
}

// Sends a dialogue's lines on the open connection. They have to be accepted, whatever they bring.
fn play(lines: Str) {
  expect not send("laptop", "{lines.replace("> ", "")}\n").contains("ERROR")
}

fn expect_standings(lines: Str) { expect send("laptop", "STANDINGS\n") == "{lines}\nOK\n" }

test "scored dogs are ranked by penalty and then time, ahead of the others" with scenarios {
  with_server(() => {
    expect send("laptop", "{rules_line}STANDINGS\n") == "OK\nOK\n"
    play("""
      > CALL 10 9
      {pulse("start", 15)}
      > FAULT 20
      {pulse("finish", 45)}
      > CALL 100 8
      {pulse("start", 105)}
      {pulse("finish", 150)}
      > CALL 200 7
      {pulse("start", 205)}
      > ELIMINATE 210
      > CALL 300 6
      {pulse("start", 305)}
      {pulse("finish", 335.009)}
      > FAULT 336
      > CALL 400 5
      > CALL 500 4
      {pulse("start", 505)}
      {pulse("finish", 549.99)}
      > CALL 600 3
      """)
    expect_standings("""
      STANDING place=1 run=6 dog=4 status=scored time=44.99 penalty=4.99
      STANDING place=2 run=1 dog=9 status=scored time=30.00 penalty=5.00
      STANDING place=2 run=4 dog=6 status=scored time=30.00 penalty=5.00
      STANDING place=4 run=2 dog=8 status=scored time=45.00 penalty=5.00
      STANDING run=3 dog=7 status=eliminated
      STANDING run=5 dog=5 status=pending
      STANDING run=7 dog=3 status=pending
      """)

    expect send("laptop", "CORRECT 5 faults=1\n") == "ERROR no_result\n"
    play("> HAND 5 39\n> CORRECT 4 faults=0")
    expect_standings("""
      STANDING place=1 run=4 dog=6 status=scored time=30.00 penalty=0.00
      STANDING place=2 run=5 dog=5 status=scored time=39.00 penalty=0.00
      STANDING place=3 run=6 dog=4 status=scored time=44.99 penalty=4.99
      STANDING place=4 run=1 dog=9 status=scored time=30.00 penalty=5.00
      STANDING place=5 run=2 dog=8 status=scored time=45.00 penalty=5.00
      STANDING run=3 dog=7 status=eliminated
      STANDING run=7 dog=3 status=pending
      """)
  })
}

test "a dog is listed by its latest run, and untimed ones are passed over" with scenarios {
  with_server(() => {
    expect send("laptop", rules_line) == "OK\n"
    play("> CALL 10 1\n{pulse("start", 15)}\n{pulse("finish", 45)}\n> CALL 100 1")
    expect_standings("STANDING run=2 dog=1 status=pending")

    play("{pulse("start", 105)}\n{pulse("finish", 140)}\n> CALL 200 1\n> END\n> HAND 3 none")
    expect_standings("STANDING place=1 run=2 dog=1 status=scored time=35.00 penalty=0.00")

    play("> CORRECT 2 dog=2")
    expect_standings("""
      STANDING place=1 run=1 dog=1 status=scored time=30.00 penalty=0.00
      STANDING place=2 run=2 dog=2 status=scored time=35.00 penalty=0.00
      """)

    play("> CORRECT 1 time=none")
    expect_standings("""
      STANDING place=1 run=2 dog=2 status=scored time=35.00 penalty=0.00
      STANDING run=3 dog=1 status=untimed
      """)
  })
}

test "a slow fault is added to those that its dog has" with scenarios {
  expect_dialogue("""
    > CALL 10 1
    {pulse("start", 15)}
    > FAULT 20
    SIGNAL run=1 dog=1 kind=fault at=20.000
    {pulse("finish", 56.239)}
    > FAULT 61
    RESULT run=1 dog=1 {scored(41.23, faults: 1)} start=15.000 finish=56.239
    STRAY kind=fault at=61.000
    > GIVE 1
    CORRECTED run=1 dog=1 {scored(41.23, faults: 2)} start=15.000 finish=56.239
    > STANDINGS
    STANDING place=1 run=1 dog=1 status=scored time=41.23 penalty=11.23
    """)
}

test "the signal that's given is the last to arrive, and only once" with scenarios {
  expect_dialogue("""
    > CALL 10 1
    {pulse("start", 15)}
    > REFUSAL 20
    SIGNAL run=1 dog=1 kind=refusal at=20.000
    > REFUSAL 25
    SIGNAL run=1 dog=1 kind=refusal at=25.000
    {pulse("finish", 50)}
    > FAULT 60
    RESULT run=1 dog=1 {scored(35, refusals: 2)} start=15.000 finish=50.000
    STRAY kind=fault at=60.000
    > REFUSAL 58
    STRAY kind=refusal at=58.000
    > END
    > GIVE 1
    CORRECTED run=1 dog=1 status=eliminated cause=refusals time=35.00 timing=beams faults=0 refusals=3 start=15.000 finish=50.000
    > GIVE 1
    ERROR no_signal
    """)
}

test "a slow elimination is given while the next dog runs, and can be lifted" with scenarios {
  expect_dialogue("""
    {first_run()}
    > ELIMINATE 55
    RESULT run=1 dog=1 {scored(35)} start=15.000 finish=50.000
    STRAY kind=elimination at=55.000
    > CALL 60 2
    {pulse("start", 65)}
    > GIVE 2
    ERROR no_result
    > GIVE 1
    CORRECTED run=1 dog=1 status=eliminated cause=judge time=35.00 timing=beams faults=0 refusals=0 start=15.000 finish=50.000
    > CORRECT 1 eliminate=no
    CORRECTED run=1 dog=1 {scored(35)} start=15.000 finish=50.000
    {pulse("finish", 95)}
    > END
    RESULT run=2 dog=2 {scored(30)} start=65.000 finish=95.000
    """)
}

test "a signal is given after the hand time, on top of any correction" with scenarios {
  expect_dialogue("""
    > CALL 10 1
    {pulse("start", 15)}
    > FAULT 100
    NEED_HAND_TIME run=1 dog=1 missed=finish
    STRAY kind=fault at=100.000
    > GIVE 1
    ERROR no_result
    > HAND 1 42
    RESULT run=1 dog=1 {scored(42, "hand")} start=15.000
    > CORRECT 1 dog=7 faults=2
    CORRECTED run=1 dog=7 {scored(42, "hand", faults: 2)} start=15.000
    > GIVE 1
    CORRECTED run=1 dog=7 {scored(42, "hand", faults: 3)} start=15.000
    """)
}

test "a refused GIVE gets the first error that fits, and can be sent again" with scenarios {
  expect_dialogue("""
    {first_run()}
    > END
    RESULT run=1 dog=1 {scored(35)} start=15.000 finish=50.000
    > GIVE 1
    ERROR no_signal
    > GIVE 2
    ERROR no_result
    > GIVE
    ERROR bad_line
    > GIVE one
    ERROR bad_line
    > GIVE 1 fault
    ERROR bad_line
    > CORRECT 1 faults=1000
    CORRECTED run=1 dog=1 {scored(35, faults: 1000)} start=15.000 finish=50.000
    > GIVE 1
    ERROR no_signal
    > FAULT 60
    STRAY kind=fault at=60.000
    > GIVE 1
    ERROR too_many_signals
    > CORRECT 1 faults=0
    CORRECTED run=1 dog=1 {scored(35)} start=15.000 finish=50.000
    > GIVE 1
    CORRECTED run=1 dog=1 {scored(35, faults: 1)} start=15.000 finish=50.000
    """)
}

test "a dog isn't eliminated by a signal that another dog's restart has wiped" with scenarios {
  expect_dialogue("""
    {first_run()}
    > REFUSAL 55
    RESULT run=1 dog=1 {scored(35)} start=15.000 finish=50.000
    STRAY kind=refusal at=55.000
    > CALL 60 2
    {pulse("start", 65)}
    > ELIMINATE 70
    SIGNAL run=2 dog=2 kind=elimination at=70.000
    > RESTART 72
    VOID run=2 dog=2 faults=0 refusals=0
    > GIVE 1
    ERROR no_signal
    {pulse("start", 80)}
    {pulse("finish", 110)}
    > END
    IGNORED run=2 dog=2 gate=start at=65.000 length=0.100 reason=restarted
    RESULT run=2 dog=2 {scored(30)} start=80.000 finish=110.000
    > GIVE 1
    ERROR no_signal
    > STANDINGS
    STANDING place=1 run=2 dog=2 status=scored time=30.00 penalty=0.00
    STANDING place=2 run=1 dog=1 status=scored time=35.00 penalty=0.00
    """)
}

// After dog 1's run, dog 2 gets a fault at 54 while it's on the line, and then starts at 56.
fn fault_on_the_line() -> Text {
  """
    {first_run()}
    > CALL 52 2
    > FAULT 54
    RESULT run=1 dog=1 {scored(35)} start=15.000 finish=50.000
    SIGNAL run=2 dog=2 kind=fault at=54.000
    {pulse("start", 56)}
    """
}

test "GIVE moves a slow fault off the dog that was on the line, and only once" with scenarios {
  expect_dialogue("""
    {fault_on_the_line()}
    > GIVE 1
    TAKEN run=2 dog=2 kind=fault at=54.000
    CORRECTED run=1 dog=1 {scored(35, faults: 1)} start=15.000 finish=50.000
    > GIVE 1
    ERROR no_signal
    {pulse("finish", 86)}
    > END
    RESULT run=2 dog=2 {scored(30)} start=56.000 finish=86.000
    """)
}

test "just the last signal is moved, if it's from before the start beam cleared" with scenarios {
  at: Seconds = each(56.099, 56.1)
  is_moved = at == 56.099
  moved = """
    TAKEN run=2 dog=2 kind=fault at={at}
    CORRECTED run=1 dog=1 {scored(35, faults: 1)} start=15.000 finish=50.000
    """
  expect_dialogue("""
    {fault_on_the_line()}
    > FAULT {at}
    SIGNAL run=2 dog=2 kind=fault at={at}
    > GIVE 1
    {if is_moved { moved } else { "ERROR no_signal" }}
    {pulse("finish", 86)}
    > END
    RESULT run=2 dog=2 {scored(30, faults: if is_moved { 1 } else { 2 })} start=56.000 finish=86.000
    """)
}

test "a signal isn't moved off a run that's been reported" with scenarios {
  expect_dialogue("""
    {fault_on_the_line()}
    > FAULT 56.099
    SIGNAL run=2 dog=2 kind=fault at=56.099
    {pulse("finish", 86)}
    > END
    RESULT run=2 dog=2 {scored(30, faults: 2)} start=56.000 finish=86.000
    > GIVE 1
    ERROR no_signal
    > STANDINGS
    STANDING place=1 run=1 dog=1 status=scored time=35.00 penalty=0.00
    STANDING place=2 run=2 dog=2 status=scored time=30.00 penalty=10.00
    """)
}

test "a refused GIVE takes nothing off the next dog" with scenarios {
  expect_dialogue("""
    {fault_on_the_line()}
    > FAULT 56.099
    SIGNAL run=2 dog=2 kind=fault at=56.099
    > CORRECT 1 faults=1000
    CORRECTED run=1 dog=1 {scored(35, faults: 1000)} start=15.000 finish=50.000
    > GIVE 1
    ERROR too_many_signals
    > GIVE 2
    ERROR no_result
    {pulse("finish", 86)}
    > END
    RESULT run=2 dog=2 {scored(30, faults: 2)} start=56.000 finish=86.000
    """)
}

test "GIVE moves an elimination off the dog on the line, which then needs a time" with scenarios {
  expect_dialogue("""
    {first_run()}
    > CALL 52 2
    > ELIMINATE 54
    RESULT run=1 dog=1 {scored(35)} start=15.000 finish=50.000
    SIGNAL run=2 dog=2 kind=elimination at=54.000
    > GIVE 1
    TAKEN run=2 dog=2 kind=elimination at=54.000
    CORRECTED run=1 dog=1 status=eliminated cause=judge time=35.00 timing=beams faults=0 refusals=0 start=15.000 finish=50.000
    > END
    NEED_HAND_TIME run=2 dog=2 missed=both
    """)
}

test "GIVE moves a signal all through a run whose start was missed" with scenarios {
  expect_dialogue("""
    {first_run()}
    > CALL 52 2
    > FAULT 80
    RESULT run=1 dog=1 {scored(35)} start=15.000 finish=50.000
    SIGNAL run=2 dog=2 kind=fault at=80.000
    > GIVE 1
    TAKEN run=2 dog=2 kind=fault at=80.000
    CORRECTED run=1 dog=1 {scored(35, faults: 1)} start=15.000 finish=50.000
    {pulse("finish", 90)}
    > END
    NEED_HAND_TIME run=2 dog=2 missed=start
    > HAND 2 33
    RESULT run=2 dog=2 {scored(33, "hand")} finish=90.000
    """)
}

test "a late restart also wipes what came between its stamp and the clock" with scenarios {
  expect_dialogue("""
    > CALL 10 1
    {pulse("start", 15)}
    {pulse("start", 26)}
    > FAULT 26.5
    SIGNAL run=1 dog=1 kind=fault at=26.500
    > RESTART 25.5
    VOID run=1 dog=1 faults=1 refusals=0
    {pulse("finish", 60)}
    > END
    IGNORED run=1 dog=1 gate=start at=26.000 length=0.100 reason=already_started
    IGNORED run=1 dog=1 gate=start at=15.000 length=0.100 reason=restarted
    NEED_HAND_TIME run=1 dog=1 missed=start
    """)
}

test "a corrected run still isn't given a stray about its voided attempt" with scenarios {
  expect_dialogue("""
    > CALL 10 1
    {pulse("start", 15)}
    > RESTART 30
    VOID run=1 dog=1 faults=0 refusals=0
    {pulse("start", 40)}
    {pulse("finish", 75)}
    > END
    IGNORED run=1 dog=1 gate=start at=15.000 length=0.100 reason=restarted
    RESULT run=1 dog=1 {scored(35)} start=40.000 finish=75.000
    > CORRECT 1 dog=7
    CORRECTED run=1 dog=7 {scored(35)} start=40.000 finish=75.000
    > FAULT 33
    STRAY kind=fault at=33.000
    > GIVE 1
    ERROR no_signal
    > FAULT 33.001
    STRAY kind=fault at=33.001
    > GIVE 1
    CORRECTED run=1 dog=7 {scored(35, faults: 1)} start=40.000 finish=75.000
    > FAULT 20
    STRAY kind=fault at=20.000
    > GIVE 1
    ERROR no_signal
    """)
}

test "a signal that's sent twice counts twice, until the count is corrected" with scenarios {
  expect_dialogue("""
    > CALL 10 1
    {pulse("start", 15)}
    > REFUSAL 20
    SIGNAL run=1 dog=1 kind=refusal at=20.000
    > REFUSAL 20
    SIGNAL run=1 dog=1 kind=refusal at=20.000
    > REFUSAL 30
    SIGNAL run=1 dog=1 kind=refusal at=30.000
    {pulse("finish", 50)}
    > END
    RESULT run=1 dog=1 status=eliminated cause=refusals time=35.00 timing=beams faults=0 refusals=3 start=15.000 finish=50.000
    > CORRECT 1 refusals=2
    CORRECTED run=1 dog=1 {scored(35, refusals: 2)} start=15.000 finish=50.000
    """)
}

test "an untimed rerun brings back the earlier run, until that's untimed too" with scenarios {
  expect_dialogue("""
    > CALL 10 1
    {pulse("start", 15)}
    {pulse("finish", 45)}
    > CALL 60 1
    RESULT run=1 dog=1 {scored(30)} start=15.000 finish=45.000
    {pulse("start", 65)}
    > FAULT 70
    SIGNAL run=2 dog=1 kind=fault at=70.000
    > END
    NEED_HAND_TIME run=2 dog=1 missed=finish
    > HAND 2 none
    RESULT run=2 dog=1 status=untimed faults=1 refusals=0 start=65.000
    > STANDINGS
    STANDING place=1 run=1 dog=1 status=scored time=30.00 penalty=0.00
    > CORRECT 1 time=none
    CORRECTED run=1 dog=1 status=untimed faults=0 refusals=0 start=15.000 finish=45.000
    > STANDINGS
    STANDING run=2 dog=1 status=untimed
    """)
}

test "a mistaken call in mid-run splits the dog's faults, until they're corrected" with scenarios {
  expect_dialogue("""
    > CALL 10 1
    {pulse("start", 15)}
    > FAULT 18
    SIGNAL run=1 dog=1 kind=fault at=18.000
    > CALL 20 2
    > CALL 21 1
    > FAULT 30
    NEED_HAND_TIME run=1 dog=1 missed=finish
    NEED_HAND_TIME run=2 dog=2 missed=both
    SIGNAL run=3 dog=1 kind=fault at=30.000
    {pulse("finish", 55)}
    > END
    NEED_HAND_TIME run=3 dog=1 missed=start
    > HAND 1 none
    RESULT run=1 dog=1 status=untimed faults=1 refusals=0 start=15.000
    > HAND 2 none
    RESULT run=2 dog=2 status=untimed faults=0 refusals=0
    > HAND 3 40
    RESULT run=3 dog=1 {scored(40, "hand", faults: 1)} finish=55.000
    > CORRECT 3 faults=2
    CORRECTED run=3 dog=1 {scored(40, "hand", faults: 2)} finish=55.000
    > STANDINGS
    STANDING place=1 run=3 dog=1 status=scored time=40.00 penalty=10.00
    STANDING run=2 dog=2 status=untimed
    """)
}

test "if the dog's finish is too long, whoever passes next is timed" with scenarios {
  expect_dialogue("""
    > CALL 10 1
    {pulse("start", 15)}
    {pulse("finish", 50, 0.6)}
    {pulse("finish", 58)}
    > END
    IGNORED run=1 dog=1 gate=finish at=50.000 length=0.600 reason=handler
    RESULT run=1 dog=1 {scored(43)} start=15.000 finish=58.000
    > CORRECT 1 time=35
    CORRECTED run=1 dog=1 {scored(35, "hand")} start=15.000 finish=58.000
    """)
}

test "whole numbers may have zeros after their point, and are printed without" with scenarios {
  dialogue = """
    > CALL 10 1
    {pulse("start", 15)}
    > CALL 50 2.0
    > END
    NEED_HAND_TIME run=1 dog=1 missed=finish
    NEED_HAND_TIME run=2 dog=2 missed=both
    > HAND 1.0 42
    RESULT run=1 dog=1 {scored(42, "hand")} start=15.000
    > FAULT 60
    STRAY kind=fault at=60.000
    > CORRECT 1.00 dog=7.0 faults=1.0 refusals=2.000
    CORRECTED run=1 dog=7 {scored(42, "hand", faults: 1, refusals: 2)} start=15.000
    > GIVE 1.0
    CORRECTED run=1 dog=7 {scored(42, "hand", faults: 2, refusals: 2)} start=15.000
    > GIVE 1.5
    ERROR bad_line
    > GIVE 1.
    ERROR bad_line
    > CORRECT 1 faults=0.5
    ERROR bad_line
    > CORRECT 1 dog=2 dog=2.0
    ERROR bad_line
    > CORRECT 1 dog=2 dog=3
    ERROR bad_line
    """
  rules = "RULES min=20 standard=40 max=70 fault=5 refusal=5 refusals=3.0 per_second=1.00\n"
  expect_dialogue(dialogue, rules)
}

test "a bad line is refused, and the class goes on" with scenarios {
  expect_dialogue("""
    > CALL 10 17
    > CALL 10.2 17
    ERROR already_called
    > BARK 11
    ERROR bad_line
    > TICK 9
    ERROR clock_went_back
    > BEAM 11 start clear
    ERROR no_change
    > END
    NEED_HAND_TIME run=1 dog=17 missed=both
    """)
}

test "laptops that send at once each have their own ring" with scenarios {
  with_server(() => {
    replies = simulate(only: [], () => tasks.map_index(3, i => {
      send("ring-{i}", "{rules_line}CALL {30 - i} {i}\n") + send("ring-{i}", "END\n")
    }))

    for i, reply in replies {
      expect reply == "OK\nOK\nNEED_HAND_TIME run=1 dog={i} missed=both\nOK\n"
    }
  })
}

test "a laptop that reconnects and sends its lines again gets the same answers" with scenarios {
  with_server(() => {
    lines = "{rules_line}CALL 10 17\nCALL 60 4\nTICK 70\n"
    before = send("laptop", lines)
    expect before.contains("NEED_HAND_TIME run=1 dog=17")
    close("laptop")
    expect send("laptop", lines) == before
  })
}

test "a shutdown doesn't wait for an idle laptop" with scenarios {
  with_server(() => {
    expect send("laptop", rules_line) == "OK\n"
    since = checkpoint()
    send_sigterm()
    expect since.exit_codes() == [0]
    elapsed_ms = checkpoint().at - since.at
    expect elapsed_ms < 1000
  })
}
