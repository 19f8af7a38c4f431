# Reviews

## 2027-01-07, of e075e7c (with `GIVE`)
**No bug found:** nothing that SPEC.md, README.md or NOTES.md rules out. But the rules allow some
answers that would hurt a dog, and those are listed below.

Tried on the built server:
- The edges of `min`, `max`, `late` and `longest`, and `GIVE` with restarts, corrections, hand times
  and mistaken calls.
- Odd and huge numbers, tabs, CR LF, bad UTF-8, lines of 255 to 258 bytes, a last line cut short,
  and a byte at a time.
- 28 classes of 1,000 runs with 999 held pulses, all then corrected, given a stray and ranked. Each
  took under 0.1 s.
- 200 random classes, sent again to a restarted server, 40 at once, beside an HTTP stranger and a
  laptop that never reads. The answers were the same, and all 15,202 penalties added up.

### For the owner to decide, worst first
Each was seen after `RULES min=20 standard=40 max=70 fault=5 refusal=5 refusals=3 per_second=1`.
"start 15" means that beam is broken at 15 and clear 0.1 s later.

1. **With two dogs on the course, the second can get the first one's finish, and win by it.**
   `CALL 10 1`, start 15, `CALL 25 2`, start 30, finish 52 (dog 1), `FAULT 60`, finish 73 (dog 2),
   `END`, `HAND 1 37`. Dog 2 ran 43.00 with a fault, which is 8.00. It gets a clean
   `time=22.00 timing=beams` and first place, and only dog 1 is asked for a hand time. It happens
   whenever the first dog finishes at least `min` after the second starts. Rule 8 requires this, but
   it's a neighbour's time, and NOTES.md only warns of what an early call does to the first dog's
   time and faults. Should a run be unsure if the dog before may still have been running?
2. **`GIVE` is refused for a slow signal once the next dog has been called.** `CALL 10 1`, start 15,
   finish 50, `CALL 52 2`, `FAULT 54`. Dog 2 gets the fault while it's still on the line, and
   `GIVE 1` gets `no_signal`. Dog 2 can't be corrected until it has run. This is the first open
   question in NOTES.md, and with prompt calls it's the usual case. Even a signal within `late` goes
   that way if a handler leads out: `CALL 50.5 2`, start 51.5 (a leg), `FAULT 52`.
3. **`GIVE` may give another signal than the one that the secretary saw.** `CALL 10 1`, start 15,
   finish 50, `REFUSAL 55` (a stray), `CALL 60 2`, start 65, `ELIMINATE 70`, `RESTART 72`, `GIVE 1`.
   Dog 1 is eliminated, by a signal that was dog 2's and has been voided. Should only a stray be
   given?
4. **A stray can count twice.** `CALL 10 1`, start 15, finish 50, `FAULT 55`, `CORRECT 1 faults=1`,
   `GIVE 1` gives `faults=2`.
5. **Some strays can't be given.** With `FAULT 55` and `FAULT 56` after that finish, the second
   `GIVE 1` gets `no_signal`. So does the right `GIVE` after one to the wrong dog has been taken back
   by `CORRECT`, if that dog has a fault of its own. A stray for a run that waits for a hand time is
   out of reach once the next dog has had a signal. `CORRECT` still works in all three.
6. **A voided attempt's slow signal counts in the new one,** before the dog has started again.
   `CALL 10 1`, start 15, `RESTART 25`, `FAULT 28.001`, start 40, finish 75 gives `faults=1`.
7. **One time that's too far ahead spoils the runs until the class is sent again.** After
   `CALL 10 1`, start 15, `TICK 160`, the dog's fault is a stray and its finish is refused.
8. **The limits that README.md gives under Unsure runs all bring a wrong beam time,** with no
   request. A leg in the finish beam at 37 gives 22.00 for a run from 15 to 58. A lead-out at 12 with
   the dog's start missed gives 41.00 for a finish at 53. A forgotten call after a dog that both
   beams missed gives that dog the next one's time and faults.
