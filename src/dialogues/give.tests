// GIVE, for a stray and for a signal that went to the next dog.
import server/scenarios
import ./helpers { Seconds, expect_dialogue, first_run, pulse, scored }

// After dog 1's run, dog 2 gets a fault at 54 while it's on the line, and then starts at 56.
fn fault_on_the_line() -> Text {
  """
    {first_run()}
    > CALL 52 2
    > FAULT 54
    RESULT run=1 dog=1 {scored(35)} start=15.000 finish=50.000
    SIGNAL run=2 dog=2 kind=fault at=54.000
    {pulse("start", 56)}
    """
}

// ## Giving a stray

test "a slow fault is added to those that its dog has" with scenarios {
  expect_dialogue("""
    > CALL 10 1
    {pulse("start", 15)}
    > FAULT 20
    SIGNAL run=1 dog=1 kind=fault at=20.000
    {pulse("finish", 56.239)}
    > FAULT 61
    RESULT run=1 dog=1 {scored(41.23, faults: 1)} start=15.000 finish=56.239
    STRAY kind=fault at=61.000
    > GIVE 1
    CORRECTED run=1 dog=1 {scored(41.23, faults: 2)} start=15.000 finish=56.239
    > STANDINGS
    STANDING place=1 run=1 dog=1 status=scored time=41.23 penalty=11.23
    """)
}

test "the signal that's given is the last to arrive, and only once" with scenarios {
  expect_dialogue("""
    > CALL 10 1
    {pulse("start", 15)}
    > REFUSAL 20
    SIGNAL run=1 dog=1 kind=refusal at=20.000
    > REFUSAL 25
    SIGNAL run=1 dog=1 kind=refusal at=25.000
    {pulse("finish", 50)}
    > FAULT 60
    RESULT run=1 dog=1 {scored(35, refusals: 2)} start=15.000 finish=50.000
    STRAY kind=fault at=60.000
    > REFUSAL 58
    STRAY kind=refusal at=58.000
    > END
    > GIVE 1
    CORRECTED run=1 dog=1 status=eliminated cause=refusals time=35.00 timing=beams faults=0 refusals=3 start=15.000 finish=50.000
    > GIVE 1
    ERROR no_signal
    """)
}

test "a slow elimination is given while the next dog runs, and can be lifted" with scenarios {
  expect_dialogue("""
    {first_run()}
    > ELIMINATE 55
    RESULT run=1 dog=1 {scored(35)} start=15.000 finish=50.000
    STRAY kind=elimination at=55.000
    > CALL 60 2
    {pulse("start", 65)}
    > GIVE 2
    ERROR no_result
    > GIVE 1
    CORRECTED run=1 dog=1 status=eliminated cause=judge time=35.00 timing=beams faults=0 refusals=0 start=15.000 finish=50.000
    > CORRECT 1 eliminate=no
    CORRECTED run=1 dog=1 {scored(35)} start=15.000 finish=50.000
    {pulse("finish", 95)}
    > END
    RESULT run=2 dog=2 {scored(30)} start=65.000 finish=95.000
    """)
}

test "a signal is given after the hand time, on top of any correction" with scenarios {
  expect_dialogue("""
    > CALL 10 1
    {pulse("start", 15)}
    > FAULT 100
    NEED_HAND_TIME run=1 dog=1 missed=finish
    STRAY kind=fault at=100.000
    > GIVE 1
    ERROR no_result
    > HAND 1 42
    RESULT run=1 dog=1 {scored(42, "hand")} start=15.000
    > CORRECT 1 dog=7 faults=2
    CORRECTED run=1 dog=7 {scored(42, "hand", faults: 2)} start=15.000
    > GIVE 1
    CORRECTED run=1 dog=7 {scored(42, "hand", faults: 3)} start=15.000
    """)
}

test "a refused GIVE gets the first error that fits, and can be sent again" with scenarios {
  expect_dialogue("""
    {first_run()}
    > END
    RESULT run=1 dog=1 {scored(35)} start=15.000 finish=50.000
    > GIVE 1
    ERROR no_signal
    > GIVE 2
    ERROR no_result
    > GIVE
    ERROR bad_line
    > GIVE one
    ERROR bad_line
    > GIVE 1 fault
    ERROR bad_line
    > CORRECT 1 faults=1000
    CORRECTED run=1 dog=1 {scored(35, faults: 1000)} start=15.000 finish=50.000
    > GIVE 1
    ERROR no_signal
    > FAULT 60
    STRAY kind=fault at=60.000
    > GIVE 1
    ERROR too_many_signals
    > CORRECT 1 faults=0
    CORRECTED run=1 dog=1 {scored(35)} start=15.000 finish=50.000
    > GIVE 1
    CORRECTED run=1 dog=1 {scored(35, faults: 1)} start=15.000 finish=50.000
    """)
}

// ## Moving a signal off the next dog

test "GIVE moves a slow fault off the dog that was on the line, and only once" with scenarios {
  expect_dialogue("""
    {fault_on_the_line()}
    > GIVE 1
    TAKEN run=2 dog=2 kind=fault at=54.000
    CORRECTED run=1 dog=1 {scored(35, faults: 1)} start=15.000 finish=50.000
    > GIVE 1
    ERROR no_signal
    {pulse("finish", 86)}
    > END
    RESULT run=2 dog=2 {scored(30)} start=56.000 finish=86.000
    """)
}

test "GIVE moves an elimination off the dog on the line, which then needs a time" with scenarios {
  expect_dialogue("""
    {first_run()}
    > CALL 52 2
    > ELIMINATE 54
    RESULT run=1 dog=1 {scored(35)} start=15.000 finish=50.000
    SIGNAL run=2 dog=2 kind=elimination at=54.000
    > GIVE 1
    TAKEN run=2 dog=2 kind=elimination at=54.000
    CORRECTED run=1 dog=1 status=eliminated cause=judge time=35.00 timing=beams faults=0 refusals=0 start=15.000 finish=50.000
    > END
    NEED_HAND_TIME run=2 dog=2 missed=both
    """)
}

test "GIVE moves a signal all through a run whose start was missed" with scenarios {
  expect_dialogue("""
    {first_run()}
    > CALL 52 2
    > FAULT 80
    RESULT run=1 dog=1 {scored(35)} start=15.000 finish=50.000
    SIGNAL run=2 dog=2 kind=fault at=80.000
    > GIVE 1
    TAKEN run=2 dog=2 kind=fault at=80.000
    CORRECTED run=1 dog=1 {scored(35, faults: 1)} start=15.000 finish=50.000
    {pulse("finish", 90)}
    > END
    NEED_HAND_TIME run=2 dog=2 missed=start
    > HAND 2 33
    RESULT run=2 dog=2 {scored(33, "hand")} finish=90.000
    """)
}

test "just the last signal is moved, if it's from before the start beam cleared" with scenarios {
  at: Seconds = each(56.099, 56.1)
  is_moved = at == 56.099
  moved = """
    TAKEN run=2 dog=2 kind=fault at={at}
    CORRECTED run=1 dog=1 {scored(35, faults: 1)} start=15.000 finish=50.000
    """
  expect_dialogue("""
    {fault_on_the_line()}
    > FAULT {at}
    SIGNAL run=2 dog=2 kind=fault at={at}
    > GIVE 1
    {if is_moved { moved } else { "ERROR no_signal" }}
    {pulse("finish", 86)}
    > END
    RESULT run=2 dog=2 {scored(30, faults: if is_moved { 1 } else { 2 })} start=56.000 finish=86.000
    """)
}

test "a signal isn't moved off a run that's been reported" with scenarios {
  expect_dialogue("""
    {fault_on_the_line()}
    > FAULT 56.099
    SIGNAL run=2 dog=2 kind=fault at=56.099
    {pulse("finish", 86)}
    > END
    RESULT run=2 dog=2 {scored(30, faults: 2)} start=56.000 finish=86.000
    > GIVE 1
    ERROR no_signal
    > STANDINGS
    STANDING place=1 run=1 dog=1 status=scored time=35.00 penalty=0.00
    STANDING place=2 run=2 dog=2 status=scored time=30.00 penalty=10.00
    """)
}

test "a refused GIVE takes nothing off the next dog" with scenarios {
  expect_dialogue("""
    {fault_on_the_line()}
    > FAULT 56.099
    SIGNAL run=2 dog=2 kind=fault at=56.099
    > CORRECT 1 faults=1000
    CORRECTED run=1 dog=1 {scored(35, faults: 1000)} start=15.000 finish=50.000
    > GIVE 1
    ERROR too_many_signals
    > GIVE 2
    ERROR no_result
    {pulse("finish", 86)}
    > END
    RESULT run=2 dog=2 {scored(30, faults: 2)} start=56.000 finish=86.000
    """)
}

// ## After a restart

test "a dog isn't eliminated by a signal that another dog's restart has wiped" with scenarios {
  expect_dialogue("""
    {first_run()}
    > REFUSAL 55
    RESULT run=1 dog=1 {scored(35)} start=15.000 finish=50.000
    STRAY kind=refusal at=55.000
    > CALL 60 2
    {pulse("start", 65)}
    > ELIMINATE 70
    SIGNAL run=2 dog=2 kind=elimination at=70.000
    > RESTART 72
    VOID run=2 dog=2 faults=0 refusals=0
    > GIVE 1
    ERROR no_signal
    {pulse("start", 80)}
    {pulse("finish", 110)}
    > END
    IGNORED run=2 dog=2 gate=start at=65.000 length=0.100 reason=restarted
    RESULT run=2 dog=2 {scored(30)} start=80.000 finish=110.000
    > GIVE 1
    ERROR no_signal
    > STANDINGS
    STANDING place=1 run=2 dog=2 status=scored time=30.00 penalty=0.00
    STANDING place=2 run=1 dog=1 status=scored time=35.00 penalty=0.00
    """)
}

test "a corrected run still isn't given a stray about its voided attempt" with scenarios {
  expect_dialogue("""
    > CALL 10 1
    {pulse("start", 15)}
    > RESTART 30
    VOID run=1 dog=1 faults=0 refusals=0
    {pulse("start", 40)}
    {pulse("finish", 75)}
    > END
    IGNORED run=1 dog=1 gate=start at=15.000 length=0.100 reason=restarted
    RESULT run=1 dog=1 {scored(35)} start=40.000 finish=75.000
    > CORRECT 1 dog=7
    CORRECTED run=1 dog=7 {scored(35)} start=40.000 finish=75.000
    > FAULT 33
    STRAY kind=fault at=33.000
    > GIVE 1
    ERROR no_signal
    > FAULT 33.001
    STRAY kind=fault at=33.001
    > GIVE 1
    CORRECTED run=1 dog=7 {scored(35, faults: 1)} start=40.000 finish=75.000
    > FAULT 20
    STRAY kind=fault at=20.000
    > GIVE 1
    ERROR no_signal
    """)
}
