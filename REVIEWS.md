# Reviews

## 2027-01-07, of e075e7c (with `GIVE`)
**No bug found:** nothing that SPEC.md, README.md or NOTES.md rules out. But the rules allow some
answers that would hurt a dog, and those are listed below.

Tried on the built server:
- The edges of `min`, `max`, `late` and `longest`, and `GIVE` with restarts, corrections, hand times
  and mistaken calls.
- Odd and huge numbers, tabs, CR LF, bad UTF-8, lines of 255 to 258 bytes, a last line cut short,
  and a byte at a time.
- 28 classes of 1,000 runs with 999 held pulses, all then corrected, given a stray and ranked. Each
  took under 0.1 s.
- 200 random classes, sent again to a restarted server, 40 at once, beside an HTTP stranger and a
  laptop that never reads. The answers were the same, and all 15,202 penalties added up.

### For the owner to decide, worst first
Each was seen after `RULES min=20 standard=40 max=70 fault=5 refusal=5 refusals=3 per_second=1`.
"start 15" means that beam is broken at 15 and clear 0.1 s later.

1. **With two dogs on the course, the second can get the first one's finish, and win by it.**
   `CALL 10 1`, start 15, `CALL 25 2`, start 30, finish 52 (dog 1), `FAULT 60`, finish 73 (dog 2),
   `END`, `HAND 1 37`. Dog 2 ran 43.00 with a fault, which is 8.00. It gets a clean
   `time=22.00 timing=beams` and first place, and only dog 1 is asked for a hand time. It happens
   whenever the first dog finishes at least `min` after the second starts. Rule 8 requires this, but
   it's a neighbour's time, and NOTES.md only warns of what an early call does to the first dog's
   time and faults. Should a run be unsure if the dog before may still have been running?
2. **`GIVE` is refused for a slow signal once the next dog has been called.** `CALL 10 1`, start 15,
   finish 50, `CALL 52 2`, `FAULT 54`. Dog 2 gets the fault while it's still on the line, and
   `GIVE 1` gets `no_signal`. Dog 2 can't be corrected until it has run. This is the first open
   question in NOTES.md, and with prompt calls it's the usual case. Even a signal within `late` goes
   that way if a handler leads out: `CALL 50.5 2`, start 51.5 (a leg), `FAULT 52`.
3. **`GIVE` may give another signal than the one that the secretary saw.** `CALL 10 1`, start 15,
   finish 50, `REFUSAL 55` (a stray), `CALL 60 2`, start 65, `ELIMINATE 70`, `RESTART 72`, `GIVE 1`.
   Dog 1 is eliminated, by a signal that was dog 2's and has been voided. Should only a stray be
   given?
4. **A stray can count twice.** `CALL 10 1`, start 15, finish 50, `FAULT 55`, `CORRECT 1 faults=1`,
   `GIVE 1` gives `faults=2`.
5. **Some strays can't be given.** With `FAULT 55` and `FAULT 56` after that finish, the second
   `GIVE 1` gets `no_signal`. So does the right `GIVE` after one to the wrong dog has been taken back
   by `CORRECT`, if that dog has a fault of its own. A stray for a run that waits for a hand time is
   out of reach once the next dog has had a signal. `CORRECT` still works in all three.
6. **A voided attempt's slow signal counts in the new one,** before the dog has started again.
   `CALL 10 1`, start 15, `RESTART 25`, `FAULT 28.001`, start 40, finish 75 gives `faults=1`.
7. **One time that's too far ahead spoils the runs until the class is sent again.** After
   `CALL 10 1`, start 15, `TICK 160`, the dog's fault is a stray and its finish is refused.
8. **The limits that README.md gives under Unsure runs all bring a wrong beam time,** with no
   request. A leg in the finish beam at 37 gives 22.00 for a run from 15 to 58. A lead-out at 12 with
   the dog's start missed gives 41.00 for a finish at 53. A forgotten call after a dog that both
   beams missed gives that dog the next one's time and faults.

## 2027-01-07, of 4c68831 (the same code, where the review above didn't look)
**One small bug,** in reading numbers. No time, penalty or place broke the rules.

### The bug: `per_second=1.00` is refused, and the connection is closed
- **Input.** A laptop that writes all of the club's points with two decimals:

      RULES min=20.00 standard=40.00 max=70.00 fault=5.00 refusal=5.00 refusals=3 per_second=1.00

- **The right answer** is `OK`, as for `per_second=1`. It's a whole number of points, and NOTES.md
  says that numbers with more decimals than their field has are refused "unless the extra ones are
  all zeros". `fault=5.000`, `CALL 10.0000 1` and `HAND 1 35.000` are accepted in that way.
- **The program** answers `ERROR bad_rule per_second` and closes the connection, so the class can't
  begin until the line is changed. `per_second=1.0` does the same.
- The other whole numbers do it too. `refusals=3.0` gets `bad_rule refusals`, and `CALL 10 1.0`,
  `HAND 1.0 35`, `GIVE 1.0` and `CORRECT 1` with `faults=1.0`, `refusals=1.0` or `dog=2.0` get
  `bad_line`.

### Tried on the built server, with nothing wrong
- Other odd `RULES` lines, and pulses that span a call or `END`, or never clear.
- Real silence. A laptop kept its class after 590 s, even in mid-line, and lost it at 600 s. One
  that sent only `TICK`s was still served after 11 minutes.
- A line that's too long, and bad rules, with a whole class sent behind each. Every reply that was
  due arrived. So did 36 MB of them for a client that sends everything first, as README.md's does.
- 3,000 connections reset in mid-line, SIGTERM during a flood, and a server out of file descriptors.
- Four laptops that each asked for 2,000 full standings, which held up a fifth by 0.2 s at most.
  Three classes of 600,000 lines didn't make the server grow. The longest reply fitted in memory
  with six-figure penalties too.
- 3,000 random classes of 300 steps, checked from the printed lines alone: each pulse reported
  once, the run that `IGNORED` names, `tail` and `handler`, `missed=`, the counts in `VOID` and
  `RESULT`, and the standings. Leaving out the refused lines changed no other reply.

### More for the owner to decide, worst first
The rules allow these. The `RULES` line and "start 15" are as above.

1. **A handler's leg in both beams can end a run 8 s after the dog's start.** `CALL 10 1`, start 12
   (a lead-out), start 25 (the dog), finish 33 (a leg), `FAULT 45`, finish 62. The dog ran 37.00 with
   a fault, and gets a clean `time=21.00 timing=beams`. The second start was seen, but it's under
   `min` before that finish, so the run isn't unsure. Setting `min` close to the fastest time only
   changes which legs do it. Should any second start, hind legs apart, make a run unsure?
2. **If the dog's finish is a little too long or short, whoever passes next stops the clock.**
   `CALL 10 1`, start 15, the finish broken from 50 to 50.6 (dog and handler together), finish 58.
   A 35.00 comes back as `time=43.00 timing=beams` with 3.00 in penalties, and no request. At the
   start it's a gain: a 0.03 s pulse at 15, start 17 (the handler) and finish 50 give 33.00.
3. **A rerun that nobody timed brings back the run that it replaced.** `CALL 10 1`, start 15,
   finish 45, `CALL 60 1`, start 65, `FAULT 70`, `END`, `HAND 2 none`. The dog is placed first with
   its old clean 30.00. Should an untimed run be passed over even when a beam saw the dog?
4. **A `RESTART` that arrives just after a `TICK` is refused,** though the judge's other lines may be
   late. `CALL 10 1`, start 15, `FAULT 20`, `TICK 26`, `RESTART 25.5` gets `clock_went_back`. Unless
   it's sent again with a later time, the new attempt (start 40, finish 75) is unsure and keeps the
   fault.
5. **A leg in the finish beam can move a slightly late signal to the next dog,** if the start was
   missed. `CALL 10 1`, finish 31 (a leg), finish 60 (the dog), `CALL 61 2`, `FAULT 62`. Dog 2 gets the
   fault, and `GIVE` can't move it. Without the leg, dog 1 gets it.
6. **A leg starts the maximum time while the dog is still on the line.** `CALL 10 1`, finish 31 (a
   leg), start 105, `FAULT 120`, finish 140. The request says `missed=start`, both of the dog's
   pulses are `no_run`, and its fault is a stray, so `HAND 1 35` gives a clean run.
7. **A mistaken call in mid-run splits the dog's faults, even if it's put right at once.**
   `CALL 10 1`, start 15, `FAULT 18`, `CALL 20 2`, `CALL 21 1`, `FAULT 30`, finish 55, `END`. Runs 1
   and 3 have one fault each, so the dog is ranked with 5.00 and not 10.00, whichever is timed.
8. **A signal that's sent twice counts twice,** even with the same time to the thousandth. Two
   `REFUSAL 20` lines and a `REFUSAL 30` eliminate a dog. A repeated `CALL` is refused.
9. **`VOID` doesn't show a wiped elimination.** `CALL 10 1`, start 15, `ELIMINATE 20`, `RESTART 22`
   gives `VOID run=1 dog=1 faults=0 refusals=0`, as for a clean attempt.
