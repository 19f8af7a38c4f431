# Dog runs from beam breaks

This is a TCP server that scores a class at an agility club. Dogs race through a course between two
light beams, which are also broken by wagging tails and passing handlers. The ringside laptop sends
the club's rules, and then the start order, the beams' changes and the judge's signals. The server
picks out each dog's true start and finish, and sends back its time, its penalties and the pulses
that it ignored. If the beams can't time a dog, it asks for a hand time.

## Scoring a class
Build the server, and start it.

```sh
stet build
tmp/main --listen 127.0.0.1:9000
```

A class is one connection, on which the laptop sends lines of text.

1. Send the club's `RULES`.
2. Send a `CALL` as each dog gets the go-ahead, and then each beam change and each of the judge's
   signals as it happens. The dog's `RESULT` comes a few seconds after its finish.
3. Answer each `NEED_HAND_TIME` with `HAND`. Use `GIVE` for a signal that came too late for its dog,
   and `CORRECT` for any other mistake in a result.
4. Send `END` after the last dog, answer any requests that it brings, and ask for the `STANDINGS`.

To try a class of two dogs, run this in another terminal. It prints every reply but `OK`.

```sh
python3 -c 'import socket, sys
s = socket.create_connection(("127.0.0.1", 9000))
s.sendall(sys.stdin.buffer.read()); s.shutdown(1)
print(*(line for line in s.makefile() if line != "OK\n"), sep="", end="")' <<END_OF_CLASS
RULES min=20 standard=40 max=70 fault=5 refusal=5 refusals=3 per_second=1
CALL 10 17
BEAM 14.9 start broken
BEAM 14.92 start clear
BEAM 15 start broken
BEAM 15.12 start clear
BEAM 56.239 finish broken
BEAM 56.35 finish clear
CALL 57 4
FAULT 57.5
BEAM 95 finish broken
BEAM 95.1 finish clear
END
HAND 2 33.8
STANDINGS
END_OF_CLASS
```

Dog 17 wags its tail in the start beam, and its fault is signaled just after dog 4 has been called.
The server ignores the tail, and gives dog 17 its fault. The start beam misses dog 4, which is timed
by hand and wins.

```text
SIGNAL run=1 dog=17 kind=fault at=57.500
IGNORED run=1 dog=17 gate=start at=14.900 length=0.020 reason=tail
RESULT run=1 dog=17 status=scored time=41.23 timing=beams faults=1 refusals=0 course_penalty=5.00 time_penalty=1.23 penalty=6.23 start=15.000 finish=56.239
NEED_HAND_TIME run=2 dog=4 missed=start
RESULT run=2 dog=4 status=scored time=33.80 timing=hand faults=0 refusals=0 course_penalty=0.00 time_penalty=0.00 penalty=0.00 finish=95.000
STANDING place=1 run=2 dog=4 status=scored time=33.80 penalty=0.00
STANDING place=2 run=1 dog=17 status=scored time=41.23 penalty=6.23
```

A secretary should also read [the limits](#limits-and-what-to-do-about-them).

## The protocol
One connection is one class in one ring, of at most 1,000 runs. Each line gets any number of notices
and then `OK`, or else just `ERROR reason`. Connections share nothing, and there's no sign-in.
Nothing is saved either: the same lines always get the same answers, so a laptop that's cut off
reconnects and sends them again, corrections and `GIVE`s included.

The first line is `RULES`, with these as `name=value`. If it's refused, the connection is closed.

| Rule | Meaning |
|-|-|
| `min`, `standard`, `max` | The course's minimum plausible, standard and maximum times, in seconds, each at least the one before |
| `fault`, `refusal` | The penalty points for each |
| `refusals` | How many refusals eliminate a dog |
| `per_second` | Whole points for each second over the standard time, charged by the hundredth |
| `late` (default 3) | For how many seconds after a run's end a signal still counts for it |
| `shortest` (default 0.04), `longest` (default 0.5) | For how long a dog breaks a beam. Shorter is a tail, and longer is a handler |

In the lines after that, TIME is the laptop's clock, in seconds with up to three decimals. It may
not go back, except in a signal or a slightly late `RESTART`.

A *pulse* is one break of a beam, until it's clear again. A run is *open* from its call until it's
*reported*, with a result or a request for a hand time.

| Line | Meaning |
|-|-|
| `CALL TIME DOG` | The next dog in the start order, by its number, has the judge's go-ahead. This ends the run before. Runs are numbered from 1 |
| `BEAM TIME start\|finish broken\|clear` | A beam has changed |
| `FAULT TIME`, `REFUSAL TIME`, `ELIMINATE TIME` | The judge's signals |
| `RESTART TIME` | The judge voids the attempt of the dog that was called last, and it starts again. One that's stamped up to `late` before the clock counts as at the clock's time, unless it's from before that dog's call or its last restart |
| `HAND RUN SECONDS`, `HAND RUN none` | The answer to a request for a hand time |
| `TICK TIME` | Time has passed. Send one every second or so, since a result waits for `late` to be over |
| `END` | Report every run now |
| `CORRECT RUN name=value ...` | Change a run that has had its result. See Corrections |
| `GIVE RUN` | Count the judge's last signal against a run that has had its result. See Slow signals |
| `STANDINGS` | Rank the class as it stands. See Standings |

| Notice | Meaning |
|-|-|
| `RESULT` | Its `status` is `scored`, `untimed` (after `HAND RUN none`) or `eliminated`, with a `cause` of `judge`, `refusals` or `max_time` |
| `CORRECTED` | A run's result after a correction or a `GIVE`, in the form of a `RESULT` |
| `STANDING` | One dog's line in the standings |
| `NEED_HAND_TIME` | It has `missed=start`, `finish` or `both`, and usually comes `late` after the next call. For an unsure run it has `missed=unsure` and the `start` and `finish` that were taken, and comes when the result would have. The class can go on meanwhile |
| `IGNORED` | A pulse that's neither a start nor a finish, sent just before its run's result or request. Its `reason` is `tail`, `handler`, `too_soon`, `already_started`, `run_over` or `restarted`. One with `no_run` is sent at once |
| `SIGNAL`, `STRAY` | Which run a signal counts against, or that it counts against none |
| `TAKEN` | The run that a `GIVE` has taken the signal off |
| `VOID` | What a restart has wiped out |

After any of these errors the class goes on, as if the line hadn't been sent.

| Error | Meaning |
|-|-|
| `bad_line` | The line isn't one of those above, or has a bad value |
| `clock_went_back` | Its time is too early |
| `no_change` | The beam was already so |
| `already_called` | That dog was called last, and its run is still open |
| `nobody_in_ring` | There's no open run to restart |
| `not_requested` | The run isn't waiting for a hand time |
| `below_minimum` | The time is under `min` |
| `too_many_runs`, `too_many_signals` | The class has 1,000 runs, or the run has 1,000 signals of that kind |
| `no_result`, `time_needed`, `no_signal` | See Corrections and Slow signals |

NOTES.md has the finer rules, and the ranges of the numbers.

## Corrections
`CORRECT` takes one or more of these, in any order, each once at most. It doesn't move the clock,
and works after `END` too.

| Name | Meaning |
|-|-|
| `time=SECONDS`, `time=none` | The run has that time, with `timing=hand`, or no time |
| `faults=N`, `refusals=N` | These replace the counts, from 0 to 1,000 |
| `eliminate=yes`, `eliminate=no` | Whether the judge eliminated the dog |
| `dog=DOG` | The run is that dog's |

What isn't named stays as it was, earlier corrections included, and so do `start` and `finish`. The
run is scored afresh, so an elimination may come, go or change its cause. It gets no second
`RESULT`, and no request for a hand time. A refused line gets the first of these errors that fits:

1. `bad_line`: no name, an unknown or repeated one, or a bad value.
2. `no_result`: the run is open, is waiting for a hand time, or was never called.
3. `below_minimum`: the time is under `min`.
4. `time_needed`: it would turn an eliminated run into an untimed one, and doesn't say `time=none`.

## Slow signals
A signal that comes after its dog's result is a `STRAY`, unless the next dog could have earned it.
`GIVE RUN` counts the last signal against that run: the `FAULT`, `REFUSAL` or `ELIMINATE` that was
accepted most recently, whatever its time. A fault or a refusal adds one to the count as it stands,
and an elimination works as `eliminate=yes`. The run is scored afresh, and the reply is its
`CORRECTED` line. It doesn't move the clock, and works after `END` too.

Once the next dog has been called, a slow signal usually counts against that dog. `GIVE` moves it,
if the run that has it is still open, and its dog hadn't passed through the start, in any attempt,
by the time that the signal is stamped with. That run loses just that signal, and the reply has this
before the `CORRECTED` line:

    TAKEN run=2 dog=2 kind=fault at=54.000

A refused line takes nothing off, and gets the first of these errors that fits:

1. `bad_line`: anything but one run number.
2. `no_result`: the run is open, is waiting for a hand time, or was never called.
3. `no_signal`: there's been no signal, or the last one can't be given. `CORRECT` can still set the
   counts. It can't be given if:
   - It went to a run, by a `SIGNAL` or a `GIVE`, that still has any of its kind, and it can't be
     moved.
   - It counted against a run, and a restart then wiped it.
   - The named run was restarted, and the signal is about the voided attempt.
4. `too_many_signals`: the run would have over 1,000 faults, or over 1,000 refusals.

## Standings
`STANDINGS` gets one line for each dog that has a run, with all corrections so far. It changes
nothing, and may be sent at any time after `RULES`.

    STANDING place=1 run=2 dog=4 status=scored time=33.80 penalty=0.00
    STANDING run=3 dog=9 status=eliminated

- A run that's open or waiting for a hand time has `status=pending`. Any other has its result's.
- A dog with several runs is listed by its latest, even if that's worse or pending. But untimed runs
  are passed over, since a mistaken call leaves one. If all are untimed, it's listed by the latest.
- Scored dogs come first, by lowest `penalty` and then by lowest `time`. Dogs that are equal in both
  share a place, in order of run number, and use up the next places: 1, 2, 2, 4.
- All other dogs follow in order of run number, with no `place`, `time` or `penalty`.

## Unsure runs
The beams can't tell who broke them. A run that has both a start and a finish is *unsure* if any of
these happened in its last attempt:

- A pulse was ignored as `already_started` that began more than `longest` after the start began, and
  at least `min` before the finish began. One that's closer to the start is the dog's hind legs.
- It had taken a finish, which was dropped because its start followed.
- Its finish began at most `max` after the start began of any earlier run that got a request with
  `missed=finish`, since that dog may still have been running. How the request was answered doesn't
  matter.

An unsure run gets no beam time, and a hand time is asked for. Its result keeps its signals, and
shows the start and finish that it took. If signals have eliminated the dog, there's no request, and
its result has no `time` or `timing`.

## Limits, and what to do about them
The server only knows what the laptop sends. In most of these cases it gives no warning, so keep a
stopwatch and the judge's sheet at the ring. `CORRECT` and `GIVE` only work once a run has had its
result.

### The beams
- **A handler can be timed as the dog.** A pulse of a dog's length counts if it's the only possible
  start, or the first possible finish. Set `min` close to the fastest real time. Put a wrong result
  right with `CORRECT RUN time=SECONDS`, and add any faults that came as strays after a false
  finish.
- **If the dog's own pulse is too long or too short, whoever passes next is timed.** The dog's pulse
  is then `IGNORED` as a `handler` or a `tail`. Correct the time. The default `shortest` and
  `longest` are only guesses, so set them from the club's own gates.
- **A leg in the finish beam starts the maximum time while the dog is on the line,** if it comes at
  least `min` after the call. A dog that starts within `max` of it has an unsure run. One that waits
  longer gets `missed=start`, and its signals may be strays. Send `RESTART` while the dog is
  waiting, or else answer with `HAND` and then correct its counts.
- **If the start is missed too, that leg can send a slightly late signal to the next dog.** Answer
  with `HAND`, and then send `GIVE` or correct both runs' counts.
- **A course that passes the start beam again early on makes every run unsure.** Move the beam, or
  time every dog by hand.
- **After a missed finish, a prompt next dog needs a hand time too,** though the finish was its own.
  Time it by hand, or hold it until `max` has passed since the dog before started.
- **A dog that's still running can give the next one its finish, and too short a time.** That's only
  caught after a `missed=finish` request. There's none if signals have eliminated the earlier dog,
  if its start was missed, or if its run took somebody else's pulse as its finish, even if it's
  unsure. Wait for a clear course before each call, or else correct the time.

### Calls
- **A call ends the run before, even if that dog is still running.** It then needs a hand time, and
  its faults from more than `late` after the call go to the new dog, whose run may be unsure. Answer
  the requests, and correct both runs' counts.
- **A mistaken call in mid-run splits the dog's faults,** even if the dog is called again at once,
  since that makes a new run. Give its latest run the hand time and correct that run to all of its
  faults. Answer `HAND RUN none` for the other two.
- **After a forgotten call, the dog's signals are strays, or count for the dog before.** If both
  beams missed the dog before, that gets its time too. Reconnect, and send the class again with the
  `CALL` in its place.
- **A dog that never comes to the line looks like one that both beams missed.** Answer
  `HAND RUN none`.
- **A rerun that nobody timed brings back the dog's earlier run** in the standings. If that one
  shouldn't stand, correct it with `time=none`.

### Signals and restarts
- **A signal that's sent twice counts twice,** even with the same time. Correct the count.
- **A stray that's both typed into `CORRECT` and given counts twice.** Do just one of the two, or
  correct the count again.
- **`GIVE` only reaches the last signal,** and never an earlier stray, even if the last can't be
  given. Send it before the judge signals again, or else correct the count.
- **Only the start beam tells `GIVE` whether the next dog had set off.** A handler's leg that's
  taken for the start prevents a move, and a missed start allows one all through the run. Read the
  `TAKEN` line, and correct both runs' counts if a move is wrong or refused.
- **`VOID` doesn't show a wiped elimination,** though a restart wipes all of the attempt's signals.
  If the club carries any over, signal them again more than `late` after the restart, or correct the
  result.
- **A signal for a voided attempt counts in the new one,** if it's stamped more than `late` after
  the restart. Correct the result.
- **A late `RESTART` also wipes any start or signal that came between its stamp and the clock.** If
  that was the dog's new start, give it a hand time. Put back a wiped signal with `CORRECT`.

### The connection
- **One time that's typed too far ahead ends the open runs,** since the clock may jump when a class
  pauses. Later lines then get `clock_went_back`. Reconnect, and send the class again without it.
- **A class is lost when its connection closes,** as it does after ten minutes of silence, and its
  open runs aren't reported. Send `TICK`s during a pause, and keep the lines so that they can be
  sent again.
- **A class has at most 1,000 runs,** with a result or not. A mistaken call counts, and a restart
  doesn't. Score any more on a new connection, which has its own standings.

## What's proved
`stet prove` shows that these hold under any club's rules, for any events in any order.

- A finish sooner than `min` after the pulse that was taken as the start never ends a run, and no
  result has a time below `min`. A beam time is the finish less the start, cut to hundredths.
- A run takes the first possible start and finish, and never a pulse of a tail's or a handler's
  length. Once no run is open, every pulse has been reported exactly once.
- A run is unsure in just the cases under Unsure runs, and then never has a beam time. Any other run
  with a start and a finish has one in its `RESULT`.
- A run that ends with no beam time brings one request for a hand time, unless signals have
  eliminated the dog. Its result has the time in the answer.
- Every call brings exactly one `RESULT`, unless its run is still open or waiting for a hand time.
- As it arrives, a signal counts against the one run that the laptop is told, or against none. One
  from between a dog's start and `late` after its run's end reaches that dog, if its run is still
  open and under its quota, and no later dog had set off. None reaches a dog from before its call.
- However often `GIVE` is sent, a class never has more signals than the judge has sent and the
  secretary has typed.
- Penalties and eliminations follow the club's rules exactly, and a faster, cleaner run never costs
  more.
- A restart leaves the dog no start, finish or signal, and a signal that it has wiped is never given
  to any run.
- `CORRECT` changes just what it names, and `GIVE` adds just the last signal and takes it off any
  open run that had it. The run is then scored like any other.
- The standings list every dog once, by the run and in the place that Standings gives.
- The ring refuses an event only in the cases that this page and NOTES.md give, and is then left as
  it was. It can't panic.

The proofs begin with a line that's been read, and end before the replies are written. They can't
say that a signal came in time, or that a pulse of a dog's length was really that dog. Most are
claims on `Ring.handle` in src/ring.stet, and on the functions that it calls. Those about a whole
attempt or a whole class are in src/proofs.

## What's only tested
`stet test --scripts` checks the rest.

- Lines are read and written correctly, so that what's printed is what was proved. A whole number
  means the same with zeros after its point.
- An `IGNORED` line names the right run and reason, and is sent at the right time. A refused line
  gets the right `ERROR`.
- A restarted run that has had a `CORRECT` or a `GIVE` still can't be given a stray about its voided
  attempt. That's only proved until its first `CORRECT` or `GIVE`.
- A connection keeps to its limits on a line's length and on silence, and laptops share nothing.
- The fullest class fits in a connection's memory, even as all 1,000 runs are corrected, given
  strays and ranked.
- A full server answers a newcomer with `ERROR server_full` and keeps the laptops that it has. One
  that can't listen exits with 1.

Besides examples, the tests generate whole classes and check the results against what really
happened in them. They also compare every reply to generated lines with that of a plain ring, in
src/model.tests. Both kinds generate the club's rules too. The ranges of numbers, and that the rules
don't conflict, are checked at run time as each line is read.
