// A run from its call to its result, and the lines that are refused on the way.
import server/scenarios
import ./helpers { expect_dialogue, pulse, scored }

// ## Times and signals

test "a run comes back with its time, its penalties and its ignored pulses" with scenarios {
  expect_dialogue("""
    > BEAM 5 finish broken
    > BEAM 5.1 finish clear
    IGNORED gate=finish at=5.000 length=0.100 reason=no_run
    > CALL 10 17
    > BEAM 12 start broken
    > BEAM 12.9 start clear
    > BEAM 15 start broken
    > BEAM 15.12 start clear
    > BEAM 25 finish broken
    > BEAM 25.1 finish clear
    > BEAM 56.239 finish broken
    > BEAM 56.35 finish clear
    > TICK 60
    IGNORED run=1 dog=17 gate=start at=12.000 length=0.900 reason=handler
    IGNORED run=1 dog=17 gate=finish at=25.000 length=0.100 reason=too_soon
    RESULT run=1 dog=17 status=scored time=41.23 timing=beams faults=0 refusals=0 course_penalty=0.00 time_penalty=1.23 penalty=1.23 start=15.000 finish=56.239
    """)
}

test "the judge's signals are counted, and an eliminated dog needs no hand time" with scenarios {
  expect_dialogue("""
    > FAULT 5
    STRAY kind=fault at=5.000
    > CALL 10 17
    > BEAM 15 start broken
    > BEAM 15.1 start clear
    > REFUSAL 20
    SIGNAL run=1 dog=17 kind=refusal at=20.000
    > BEAM 55.5 finish broken
    > BEAM 55.6 finish clear
    > CALL 56 4
    > FAULT 57
    SIGNAL run=1 dog=17 kind=fault at=57.000
    > ELIMINATE 70
    RESULT run=1 dog=17 status=scored time=40.50 timing=beams faults=1 refusals=1 course_penalty=10.00 time_penalty=0.50 penalty=10.50 start=15.000 finish=55.500
    SIGNAL run=2 dog=4 kind=elimination at=70.000
    > END
    RESULT run=2 dog=4 status=eliminated cause=judge faults=0 refusals=0
    """)
}

test "if the dog's finish is too long, whoever passes next is timed" with scenarios {
  expect_dialogue("""
    > CALL 10 1
    {pulse("start", 15)}
    {pulse("finish", 50, 0.6)}
    {pulse("finish", 58)}
    > END
    IGNORED run=1 dog=1 gate=finish at=50.000 length=0.600 reason=handler
    RESULT run=1 dog=1 {scored(43)} start=15.000 finish=58.000
    > CORRECT 1 time=35
    CORRECTED run=1 dog=1 {scored(35, "hand")} start=15.000 finish=58.000
    """)
}

// ## Hand times

test "the request for a hand time says which beam missed" with scenarios {
  expect_dialogue("""
    > CALL 10 1
    > BEAM 45 finish broken
    > BEAM 45.1 finish clear
    > CALL 50 2
    > TICK 54
    NEED_HAND_TIME run=1 dog=1 missed=start
    > BEAM 55 start broken
    > BEAM 55.1 start clear
    > TICK 128
    > TICK 128.001
    NEED_HAND_TIME run=2 dog=2 missed=finish
    > CALL 130 3
    > END
    NEED_HAND_TIME run=3 dog=3 missed=both
    """)
}

test "a hand time is scored with the run's signals, however many dogs later" with scenarios {
  expect_dialogue("""
    > CALL 10 17
    > FAULT 20
    SIGNAL run=1 dog=17 kind=fault at=20.000
    > HAND 1 42.5
    ERROR not_requested
    > CALL 60 4
    > CALL 150 9
    NEED_HAND_TIME run=1 dog=17 missed=both
    > END
    NEED_HAND_TIME run=2 dog=4 missed=both
    NEED_HAND_TIME run=3 dog=9 missed=both
    > HAND 0 none
    ERROR not_requested
    > HAND 4 none
    ERROR not_requested
    > HAND 3 none
    RESULT run=3 dog=9 status=untimed faults=0 refusals=0
    > HAND 1 19.99
    ERROR below_minimum
    > HAND 1 42.5
    RESULT run=1 dog=17 {scored(42.5, "hand", faults: 1)}
    > HAND 1 41
    ERROR not_requested
    > HAND 2 70.01
    RESULT run=2 dog=4 status=eliminated cause=max_time time=70.01 timing=hand faults=0 refusals=0
    """)
}

// ## Restarts

test "after a restart, only the new attempt counts" with scenarios {
  expect_dialogue("""
    > RESTART 5
    ERROR nobody_in_ring
    > CALL 10 17
    > BEAM 15 start broken
    > BEAM 15.1 start clear
    > FAULT 18
    SIGNAL run=1 dog=17 kind=fault at=18.000
    > REFUSAL 22
    SIGNAL run=1 dog=17 kind=refusal at=22.000
    > REFUSAL 25
    SIGNAL run=1 dog=17 kind=refusal at=25.000
    > RESTART 30
    VOID run=1 dog=17 faults=1 refusals=2
    > BEAM 40 start broken
    > BEAM 40.1 start clear
    > BEAM 75 finish broken
    > BEAM 75.1 finish clear
    > END
    IGNORED run=1 dog=17 gate=start at=15.000 length=0.100 reason=restarted
    RESULT run=1 dog=17 {scored(35)} start=40.000 finish=75.000
    """)
}

test "a restart that's half a second late still wipes the attempt" with scenarios {
  expect_dialogue("""
    > CALL 10 1
    {pulse("start", 15)}
    > FAULT 20
    SIGNAL run=1 dog=1 kind=fault at=20.000
    > TICK 26
    > RESTART 25.5
    VOID run=1 dog=1 faults=1 refusals=0
    > FAULT 29
    STRAY kind=fault at=29.000
    {pulse("start", 40)}
    {pulse("finish", 75)}
    > END
    IGNORED run=1 dog=1 gate=start at=15.000 length=0.100 reason=restarted
    RESULT run=1 dog=1 {scored(35)} start=40.000 finish=75.000
    """)
}

test "a restart may be only so late, and not from before the dog's go-ahead" with scenarios {
  expect_dialogue("""
    > CALL 10 1
    {pulse("start", 15)}
    > TICK 26
    > RESTART 22.999
    ERROR clock_went_back
    > RESTART 23
    VOID run=1 dog=1 faults=0 refusals=0
    > RESTART 25
    ERROR clock_went_back
    > CALL 30 2
    > RESTART 29.5
    ERROR clock_went_back
    """)
}

test "a late restart also wipes what came between its stamp and the clock" with scenarios {
  expect_dialogue("""
    > CALL 10 1
    {pulse("start", 15)}
    {pulse("start", 26)}
    > FAULT 26.5
    SIGNAL run=1 dog=1 kind=fault at=26.500
    > RESTART 25.5
    VOID run=1 dog=1 faults=1 refusals=0
    {pulse("finish", 60)}
    > END
    IGNORED run=1 dog=1 gate=start at=26.000 length=0.100 reason=already_started
    IGNORED run=1 dog=1 gate=start at=15.000 length=0.100 reason=restarted
    NEED_HAND_TIME run=1 dog=1 missed=start
    """)
}

// ## How lines are written

test "whole numbers may have zeros after their point, and are printed without" with scenarios {
  dialogue = """
    > CALL 10 1
    {pulse("start", 15)}
    > CALL 50 2.0
    > END
    NEED_HAND_TIME run=1 dog=1 missed=finish
    NEED_HAND_TIME run=2 dog=2 missed=both
    > HAND 1.0 42
    RESULT run=1 dog=1 {scored(42, "hand")} start=15.000
    > FAULT 60
    STRAY kind=fault at=60.000
    > CORRECT 1.00 dog=7.0 faults=1.0 refusals=2.000
    CORRECTED run=1 dog=7 {scored(42, "hand", faults: 1, refusals: 2)} start=15.000
    > GIVE 1.0
    CORRECTED run=1 dog=7 {scored(42, "hand", faults: 2, refusals: 2)} start=15.000
    > GIVE 1.5
    ERROR bad_line
    > GIVE 1.
    ERROR bad_line
    > CORRECT 1 faults=0.5
    ERROR bad_line
    > CORRECT 1 dog=2 dog=2.0
    ERROR bad_line
    > CORRECT 1 dog=2 dog=3
    ERROR bad_line
    """
  rules = "RULES min=20 standard=40 max=70 fault=5 refusal=5 refusals=3.0 per_second=1.00\n"
  expect_dialogue(dialogue, rules)
}

test "a bad line is refused, and the class goes on" with scenarios {
  expect_dialogue("""
    > CALL 10 17
    > CALL 10.2 17
    ERROR already_called
    > BARK 11
    ERROR bad_line
    > TICK 9
    ERROR clock_went_back
    > BEAM 11 start clear
    ERROR no_change
    > END
    NEED_HAND_TIME run=1 dog=17 missed=both
    """)
}
