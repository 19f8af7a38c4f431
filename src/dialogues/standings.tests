// STANDINGS: the order of the dogs, and which run each is listed by.
import server/scenarios
import ../main { rules_line, send, with_server }
import ./helpers { expect_dialogue, pulse, scored }

// Sends a dialogue's lines on the open connection. They have to be accepted, whatever they bring.
fn play(lines: Str) {
  expect not send("laptop", "{lines.replace("> ", "")}\n").contains("ERROR")
}

fn expect_standings(lines: Str) { expect send("laptop", "STANDINGS\n") == "{lines}\nOK\n" }

test "scored dogs are ranked by penalty and then time, ahead of the others" with scenarios {
  with_server(() => {
    expect send("laptop", "{rules_line}STANDINGS\n") == "OK\nOK\n"
    play("""
      > CALL 10 9
      {pulse("start", 15)}
      > FAULT 20
      {pulse("finish", 45)}
      > CALL 100 8
      {pulse("start", 105)}
      {pulse("finish", 150)}
      > CALL 200 7
      {pulse("start", 205)}
      > ELIMINATE 210
      > CALL 300 6
      {pulse("start", 305)}
      {pulse("finish", 335.009)}
      > FAULT 336
      > CALL 400 5
      > CALL 500 4
      {pulse("start", 505)}
      {pulse("finish", 549.99)}
      > CALL 600 3
      """)
    expect_standings("""
      STANDING place=1 run=6 dog=4 status=scored time=44.99 penalty=4.99
      STANDING place=2 run=1 dog=9 status=scored time=30.00 penalty=5.00
      STANDING place=2 run=4 dog=6 status=scored time=30.00 penalty=5.00
      STANDING place=4 run=2 dog=8 status=scored time=45.00 penalty=5.00
      STANDING run=3 dog=7 status=eliminated
      STANDING run=5 dog=5 status=pending
      STANDING run=7 dog=3 status=pending
      """)

    expect send("laptop", "CORRECT 5 faults=1\n") == "ERROR no_result\n"
    play("> HAND 5 39\n> CORRECT 4 faults=0")
    expect_standings("""
      STANDING place=1 run=4 dog=6 status=scored time=30.00 penalty=0.00
      STANDING place=2 run=5 dog=5 status=scored time=39.00 penalty=0.00
      STANDING place=3 run=6 dog=4 status=scored time=44.99 penalty=4.99
      STANDING place=4 run=1 dog=9 status=scored time=30.00 penalty=5.00
      STANDING place=5 run=2 dog=8 status=scored time=45.00 penalty=5.00
      STANDING run=3 dog=7 status=eliminated
      STANDING run=7 dog=3 status=pending
      """)
  })
}

test "a dog is listed by its latest run, and untimed ones are passed over" with scenarios {
  with_server(() => {
    expect send("laptop", rules_line) == "OK\n"
    play("> CALL 10 1\n{pulse("start", 15)}\n{pulse("finish", 45)}\n> CALL 100 1")
    expect_standings("STANDING run=2 dog=1 status=pending")

    play("{pulse("start", 105)}\n{pulse("finish", 140)}\n> CALL 200 1\n> END\n> HAND 3 none")
    expect_standings("STANDING place=1 run=2 dog=1 status=scored time=35.00 penalty=0.00")

    play("> CORRECT 2 dog=2")
    expect_standings("""
      STANDING place=1 run=1 dog=1 status=scored time=30.00 penalty=0.00
      STANDING place=2 run=2 dog=2 status=scored time=35.00 penalty=0.00
      """)

    play("> CORRECT 1 time=none")
    expect_standings("""
      STANDING place=1 run=2 dog=2 status=scored time=35.00 penalty=0.00
      STANDING run=3 dog=1 status=untimed
      """)
  })
}

test "an untimed rerun brings back the earlier run, until that's untimed too" with scenarios {
  expect_dialogue("""
    > CALL 10 1
    {pulse("start", 15)}
    {pulse("finish", 45)}
    > CALL 60 1
    RESULT run=1 dog=1 {scored(30)} start=15.000 finish=45.000
    {pulse("start", 65)}
    > FAULT 70
    SIGNAL run=2 dog=1 kind=fault at=70.000
    > END
    NEED_HAND_TIME run=2 dog=1 missed=finish
    > HAND 2 none
    RESULT run=2 dog=1 status=untimed faults=1 refusals=0 start=65.000
    > STANDINGS
    STANDING place=1 run=1 dog=1 status=scored time=30.00 penalty=0.00
    > CORRECT 1 time=none
    CORRECTED run=1 dog=1 status=untimed faults=0 refusals=0 start=15.000 finish=45.000
    > STANDINGS
    STANDING run=2 dog=1 status=untimed
    """)
}
