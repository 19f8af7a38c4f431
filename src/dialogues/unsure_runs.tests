// Which runs are unsure, and what becomes of them.
import server/scenarios
import ./helpers { Seconds, expect_dialogue, pulse, scored }

// ## A second start

test "a lead-out with a dog's length brings a request for a hand time" with scenarios {
  expect_dialogue("""
    > CALL 10 1
    {pulse("start", 12, 0.2)}
    {pulse("start", 18)}
    > FAULT 30
    SIGNAL run=1 dog=1 kind=fault at=30.000
    {pulse("finish", 53)}
    > TICK 56
    > TICK 56.001
    IGNORED run=1 dog=1 gate=start at=18.000 length=0.100 reason=already_started
    NEED_HAND_TIME run=1 dog=1 missed=unsure start=12.000 finish=53.000
    > HAND 1 35
    RESULT run=1 dog=1 {scored(35, "hand", faults: 1)} start=12.000 finish=53.000
    """)
}

test "a missed finish and a forgotten call don't make one run of two" with scenarios {
  expect_dialogue("""
    > CALL 10 1
    {pulse("start", 15)}
    {pulse("start", 52)}
    {pulse("finish", 83)}
    > END
    IGNORED run=1 dog=1 gate=start at=52.000 length=0.100 reason=already_started
    NEED_HAND_TIME run=1 dog=1 missed=unsure start=15.000 finish=83.000
    """)
}

test "a second start is in doubt from after the hind legs until it's too late" with scenarios {
  request = "NEED_HAND_TIME run=1 dog=1 missed=unsure"
  timed = "RESULT run=1 dog=1 {scored(35)}"
  second: Seconds = each(15.5, 15.501, 30, 30.001)
  expect_dialogue("""
    > CALL 10 1
    {pulse("start", 15)}
    {pulse("start", second)}
    {pulse("finish", 50)}
    > END
    IGNORED run=1 dog=1 gate=start at={second} length=0.100 reason=already_started
    {if second == 15.501 or second == 30 { request } else { timed }} start=15.000 finish=50.000
    """)
}

test "tails and handlers at the start leave a dog its beam time" with scenarios {
  expect_dialogue("""
    > CALL 10 1
    {pulse("start", 12, 0.8)}
    {pulse("start", 15)}
    {pulse("start", 17, 0.8)}
    {pulse("start", 19, 0.02)}
    {pulse("finish", 50)}
    > END
    IGNORED run=1 dog=1 gate=start at=12.000 length=0.800 reason=handler
    IGNORED run=1 dog=1 gate=start at=17.000 length=0.800 reason=handler
    IGNORED run=1 dog=1 gate=start at=19.000 length=0.020 reason=tail
    RESULT run=1 dog=1 {scored(35)} start=15.000 finish=50.000
    """)
}

test "a second start before a restart leaves no doubt after it" with scenarios {
  expect_dialogue("""
    > CALL 10 1
    {pulse("start", 12)}
    {pulse("start", 18)}
    > RESTART 25
    VOID run=1 dog=1 faults=0 refusals=0
    {pulse("start", 40)}
    {pulse("finish", 75)}
    > END
    IGNORED run=1 dog=1 gate=start at=18.000 length=0.100 reason=already_started
    IGNORED run=1 dog=1 gate=start at=12.000 length=0.100 reason=restarted
    RESULT run=1 dog=1 {scored(35)} start=40.000 finish=75.000
    """)
}

// ## A finish before the start

test "a missed start and a forgotten call don't give a dog its neighbour's time" with scenarios {
  expect_dialogue("""
    > CALL 10 1
    {pulse("finish", 50)}
    {pulse("start", 60)}
    {pulse("finish", 91)}
    > END
    IGNORED run=1 dog=1 gate=finish at=50.000 length=0.100 reason=too_soon
    NEED_HAND_TIME run=1 dog=1 missed=unsure start=60.000 finish=91.000
    > HAND 1 none
    RESULT run=1 dog=1 status=untimed faults=0 refusals=0 start=60.000 finish=91.000
    """)
}

test "a finish before the start leaves a doubt only if it was taken" with scenarios {
  request = "NEED_HAND_TIME run=1 dog=1 missed=unsure"
  timed = "RESULT run=1 dog=1 {scored(35)}"
  early: Seconds = each(29.999, 30)
  expect_dialogue("""
    > CALL 10 1
    {pulse("finish", early)}
    {pulse("start", 32)}
    {pulse("finish", 67)}
    > END
    IGNORED run=1 dog=1 gate=finish at={early} length=0.100 reason=too_soon
    {if early == 30 { request } else { timed }} start=32.000 finish=67.000
    """)
}

test "a finish that was dropped before a restart leaves no doubt after it" with scenarios {
  expect_dialogue("""
    > CALL 10 1
    {pulse("finish", 30)}
    {pulse("start", 32)}
    > RESTART 35
    VOID run=1 dog=1 faults=0 refusals=0
    {pulse("start", 40)}
    {pulse("finish", 75)}
    > END
    IGNORED run=1 dog=1 gate=finish at=30.000 length=0.100 reason=too_soon
    IGNORED run=1 dog=1 gate=start at=32.000 length=0.100 reason=restarted
    RESULT run=1 dog=1 {scored(35)} start=40.000 finish=75.000
    """)
}

// ## An earlier dog's missed finish

test "a dog doesn't win with the finish of the dog before" with scenarios {
  expect_dialogue("""
    > CALL 10 1
    {pulse("start", 15)}
    > CALL 25 2
    > BEAM 30 start broken
    NEED_HAND_TIME run=1 dog=1 missed=finish
    > BEAM 30.1 start clear
    {pulse("finish", 52)}
    > FAULT 60
    NEED_HAND_TIME run=2 dog=2 missed=unsure start=30.000 finish=52.000
    STRAY kind=fault at=60.000
    {pulse("finish", 73)}
    IGNORED gate=finish at=73.000 length=0.100 reason=no_run
    > HAND 1 37
    RESULT run=1 dog=1 {scored(37, "hand")} start=15.000
    > HAND 2 43
    RESULT run=2 dog=2 {scored(43, "hand")} start=30.000 finish=52.000
    > GIVE 2
    CORRECTED run=2 dog=2 {scored(43, "hand", faults: 1)} start=30.000 finish=52.000
    > STANDINGS
    STANDING place=1 run=1 dog=1 status=scored time=37.00 penalty=0.00
    STANDING place=2 run=2 dog=2 status=scored time=43.00 penalty=8.00
    """)
}

test "a missed finish leaves a doubt until that dog's maximum time is up" with scenarios {
  finish: Seconds = each(85, 85.001)
  request = "NEED_HAND_TIME run=3 dog=2 missed=unsure"
  timed = "RESULT run=3 dog=2 {scored(30)}"
  expect_dialogue("""
    > CALL 10 1
    {pulse("start", 15)}
    > CALL 50 9
    > CALL 51 2
    > BEAM 55 start broken
    NEED_HAND_TIME run=1 dog=1 missed=finish
    NEED_HAND_TIME run=2 dog=9 missed=both
    > BEAM 55.1 start clear
    > HAND 1 33
    RESULT run=1 dog=1 {scored(33, "hand")} start=15.000
    {pulse("finish", finish)}
    > END
    {if finish == 85 { request } else { timed }} start=55.000 finish={finish}
    """)
}

test "an eliminated dog that never finished leaves no doubt" with scenarios {
  expect_dialogue("""
    > CALL 10 1
    {pulse("start", 15)}
    > ELIMINATE 20
    SIGNAL run=1 dog=1 kind=elimination at=20.000
    > CALL 50 9
    > CALL 51 2
    > BEAM 55 start broken
    RESULT run=1 dog=1 status=eliminated cause=judge faults=0 refusals=0 start=15.000
    NEED_HAND_TIME run=2 dog=9 missed=both
    > BEAM 55.1 start clear
    {pulse("finish", 85)}
    > END
    RESULT run=3 dog=2 {scored(30)} start=55.000 finish=85.000
    """)
}

// ## A doubt that brings no request of its own

test "a run in doubt that lacks its finish brings the usual request" with scenarios {
  expect_dialogue("""
    > CALL 10 1
    {pulse("finish", 30)}
    {pulse("start", 32)}
    {pulse("start", 38)}
    > END
    IGNORED run=1 dog=1 gate=finish at=30.000 length=0.100 reason=too_soon
    IGNORED run=1 dog=1 gate=start at=38.000 length=0.100 reason=already_started
    NEED_HAND_TIME run=1 dog=1 missed=finish
    """)
}

test "an eliminated dog's unsure run has no time, and needs none" with scenarios {
  expect_dialogue("""
    > CALL 10 1
    {pulse("start", 12)}
    {pulse("start", 18)}
    > ELIMINATE 30
    SIGNAL run=1 dog=1 kind=elimination at=30.000
    {pulse("finish", 53)}
    > END
    IGNORED run=1 dog=1 gate=start at=18.000 length=0.100 reason=already_started
    RESULT run=1 dog=1 status=eliminated cause=judge faults=0 refusals=0 start=12.000 finish=53.000
    """)
}
