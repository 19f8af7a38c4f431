// CORRECT, and the mistakes that it puts right.
import server/scenarios
import ./helpers { expect_dialogue, first_run, pulse, scored }

// ## What a correction does

test "a correction may bring an elimination, lift it or change its cause" with scenarios {
  expect_dialogue("""
    > CALL 10 1
    {pulse("start", 15)}
    > REFUSAL 20
    SIGNAL run=1 dog=1 kind=refusal at=20.000
    > REFUSAL 25
    SIGNAL run=1 dog=1 kind=refusal at=25.000
    > REFUSAL 30
    SIGNAL run=1 dog=1 kind=refusal at=30.000
    > ELIMINATE 31
    SIGNAL run=1 dog=1 kind=elimination at=31.000
    {pulse("finish", 56.239)}
    > END
    RESULT run=1 dog=1 status=eliminated cause=judge time=41.23 timing=beams faults=0 refusals=3 start=15.000 finish=56.239
    > CORRECT 1 eliminate=no
    CORRECTED run=1 dog=1 status=eliminated cause=refusals time=41.23 timing=beams faults=0 refusals=3 start=15.000 finish=56.239
    > CORRECT 1 refusals=2
    CORRECTED run=1 dog=1 {scored(41.23, refusals: 2)} start=15.000 finish=56.239
    > CORRECT 1 time=70.01
    CORRECTED run=1 dog=1 status=eliminated cause=max_time time=70.01 timing=hand faults=0 refusals=2 start=15.000 finish=56.239
    > CORRECT 1 time=70
    CORRECTED run=1 dog=1 {scored(70, "hand", refusals: 2)} start=15.000 finish=56.239
    > CORRECT 1 time=none
    CORRECTED run=1 dog=1 status=untimed faults=0 refusals=2 start=15.000 finish=56.239
    > CORRECT 1 eliminate=yes
    CORRECTED run=1 dog=1 status=eliminated cause=judge faults=0 refusals=2 start=15.000 finish=56.239
    > CORRECT 1 eliminate=no
    ERROR time_needed
    > CORRECT 1 eliminate=no time=none
    CORRECTED run=1 dog=1 status=untimed faults=0 refusals=2 start=15.000 finish=56.239
    """)
}

test "an unsure run's elimination isn't lifted without a time" with scenarios {
  expect_dialogue("""
    > CALL 10 1
    {pulse("start", 12)}
    {pulse("start", 18)}
    > ELIMINATE 30
    SIGNAL run=1 dog=1 kind=elimination at=30.000
    {pulse("finish", 53)}
    > END
    IGNORED run=1 dog=1 gate=start at=18.000 length=0.100 reason=already_started
    RESULT run=1 dog=1 status=eliminated cause=judge faults=0 refusals=0 start=12.000 finish=53.000
    > CORRECT 1 eliminate=no
    ERROR time_needed
    > CORRECT 1 faults=1
    CORRECTED run=1 dog=1 status=eliminated cause=judge faults=1 refusals=0 start=12.000 finish=53.000
    > CORRECT 1 eliminate=no time=35
    CORRECTED run=1 dog=1 {scored(35, "hand", faults: 1)} start=12.000 finish=53.000
    """)
}

test "a refused correction gets the first error that fits, and changes nothing" with scenarios {
  expect_dialogue("""
    {first_run()}
    > CORRECT 1 faults=1
    ERROR no_result
    > END
    RESULT run=1 dog=1 {scored(35)} start=15.000 finish=50.000
    > CORRECT 2 time=19
    ERROR no_result
    > CORRECT 0 faults=1
    ERROR no_result
    > CORRECT 1 faults=1 time=19.99
    ERROR below_minimum
    > CORRECT 1
    ERROR bad_line
    > CORRECT 1 faults=1 faults=2
    ERROR bad_line
    > CORRECT 1 faults=1001
    ERROR bad_line
    > CORRECT 1 time=35.001
    ERROR bad_line
    > CORRECT 1 penalty=0
    ERROR bad_line
    > STANDINGS
    STANDING place=1 run=1 dog=1 status=scored time=35.00 penalty=0.00
    > CORRECT 1 time=20
    CORRECTED run=1 dog=1 {scored(20, "hand")} start=15.000 finish=50.000
    """)
}

// ## Mistakes that it puts right

test "a result that a handler has spoiled is put right" with scenarios {
  mended = "{scored(43, "hand", faults: 1)} start=15.000 finish=37.000"
  expect_dialogue("""
    > CALL 10 1
    {pulse("start", 15)}
    {pulse("finish", 37)}
    > FAULT 45
    RESULT run=1 dog=1 {scored(22)} start=15.000 finish=37.000
    STRAY kind=fault at=45.000
    {pulse("finish", 58)}
    IGNORED gate=finish at=58.000 length=0.100 reason=no_run
    > CORRECT 1 time=43 faults=1
    CORRECTED run=1 dog=1 {mended}
    > CORRECT 1 dog=7
    CORRECTED run=1 dog=7 {mended}
    > HAND 1 43
    ERROR not_requested
    > STANDINGS
    STANDING place=1 run=1 dog=7 status=scored time=43.00 penalty=8.00
    """)
}

test "a signal that's sent twice counts twice, until the count is corrected" with scenarios {
  expect_dialogue("""
    > CALL 10 1
    {pulse("start", 15)}
    > REFUSAL 20
    SIGNAL run=1 dog=1 kind=refusal at=20.000
    > REFUSAL 20
    SIGNAL run=1 dog=1 kind=refusal at=20.000
    > REFUSAL 30
    SIGNAL run=1 dog=1 kind=refusal at=30.000
    {pulse("finish", 50)}
    > END
    RESULT run=1 dog=1 status=eliminated cause=refusals time=35.00 timing=beams faults=0 refusals=3 start=15.000 finish=50.000
    > CORRECT 1 refusals=2
    CORRECTED run=1 dog=1 {scored(35, refusals: 2)} start=15.000 finish=50.000
    """)
}

test "a mistaken call in mid-run splits the dog's faults, until they're corrected" with scenarios {
  expect_dialogue("""
    > CALL 10 1
    {pulse("start", 15)}
    > FAULT 18
    SIGNAL run=1 dog=1 kind=fault at=18.000
    > CALL 20 2
    > CALL 21 1
    > FAULT 30
    NEED_HAND_TIME run=1 dog=1 missed=finish
    NEED_HAND_TIME run=2 dog=2 missed=both
    SIGNAL run=3 dog=1 kind=fault at=30.000
    {pulse("finish", 55)}
    > END
    NEED_HAND_TIME run=3 dog=1 missed=start
    > HAND 1 none
    RESULT run=1 dog=1 status=untimed faults=1 refusals=0 start=15.000
    > HAND 2 none
    RESULT run=2 dog=2 status=untimed faults=0 refusals=0
    > HAND 3 40
    RESULT run=3 dog=1 {scored(40, "hand", faults: 1)} finish=55.000
    > CORRECT 3 faults=2
    CORRECTED run=3 dog=1 {scored(40, "hand", faults: 2)} finish=55.000
    > STANDINGS
    STANDING place=1 run=3 dog=1 status=scored time=40.00 penalty=10.00
    STANDING run=2 dog=2 status=untimed
    """)
}
