# Dog runs from beam breaks

A TCP server that scores agility runs. The ringside laptop sends the club's rules, and then the start
order, the two beams' changes and the judge's signals. The server picks out each dog's true start
and finish, and sends back its time, its penalties and the pulses that it ignored.

    stet build
    tmp/main --listen 127.0.0.1:9000

Then, in another terminal:

    python3 -c 'import socket, sys
    s = socket.create_connection(("127.0.0.1", 9000))
    s.sendall(sys.stdin.buffer.read()); s.shutdown(1)
    print(*(line for line in s.makefile() if line != "OK\n"), sep="", end="")' <<END_OF_CLASS
    RULES min=20 standard=40 max=70 fault=5 refusal=5 refusals=3 per_second=1
    CALL 10 17
    BEAM 14.9 start broken
    BEAM 14.92 start clear
    BEAM 15 start broken
    BEAM 15.12 start clear
    BEAM 56.239 finish broken
    BEAM 56.35 finish clear
    CALL 57 4
    FAULT 57.5
    BEAM 95 finish broken
    BEAM 95.1 finish clear
    END
    HAND 2 33.8
    END_OF_CLASS

Dog 17 wags its tail in the start beam, and its fault is signaled after dog 4 has been called. The
start beam misses dog 4.

    SIGNAL run=1 dog=17 kind=fault at=57.500
    IGNORED run=1 dog=17 gate=start at=14.900 length=0.020 reason=tail
    RESULT run=1 dog=17 status=scored time=41.23 timing=beams faults=1 refusals=0 course_penalty=5.00 time_penalty=1.23 penalty=6.23 start=15.000 finish=56.239
    NEED_HAND_TIME run=2 dog=4 missed=start
    RESULT run=2 dog=4 status=scored time=33.80 timing=hand faults=0 refusals=0 course_penalty=0.00 time_penalty=0.00 penalty=0.00 finish=95.000

## The protocol
One connection is one class in one ring. Each line gets any number of notices and then `OK`, or else
just `ERROR reason`. Connections share nothing, and there's no sign-in. Nothing is saved either: the
same lines always get the same answers, so a laptop that's cut off reconnects and sends them again.

The first line is `RULES`, with these as `name=value`. If it's refused, the connection is closed.

| Rule | Meaning |
|-|-|
| `min`, `standard`, `max` | The course's minimum plausible, standard and maximum times, in seconds, each at least the one before |
| `fault`, `refusal` | The penalty points for each |
| `refusals` | How many refusals eliminate a dog |
| `per_second` | Whole points for each second over the standard time, charged by the hundredth |
| `late` (default 3) | For how many seconds after a run's end a signal still counts for it |
| `shortest` (default 0.04), `longest` (default 0.5) | For how long a dog breaks a beam. Shorter is a tail, and longer is a handler |

In the lines after that, TIME is the laptop's clock, in seconds with up to three decimals. It may not
go back, except in a signal.

| Line | Meaning |
|-|-|
| `CALL TIME DOG` | The next dog in the start order, by its number, has the judge's go-ahead. This ends the run before. Runs are numbered from 1 |
| `BEAM TIME start\|finish broken\|clear` | A beam has changed |
| `FAULT TIME`, `REFUSAL TIME`, `ELIMINATE TIME` | The judge's signals |
| `RESTART TIME` | The judge voids the attempt of the dog that was called last, and it starts again |
| `HAND RUN SECONDS`, `HAND RUN none` | The answer to a request for a hand time |
| `TICK TIME` | Time has passed. Send one every second or so, since a result waits for `late` to be over |
| `END` | Report every run now |

| Notice | Meaning |
|-|-|
| `RESULT` | Its `status` is `scored`, `untimed` (after `HAND RUN none`) or `eliminated`, with a `cause` of `judge`, `refusals` or `max_time` |
| `NEED_HAND_TIME` | It has `missed=start`, `finish` or `both`. The class can go on meanwhile |
| `IGNORED` | A pulse that's neither a start nor a finish, sent just before its run's result or request. Its `reason` is `tail`, `handler`, `too_soon`, `already_started`, `run_over` or `restarted`. One with `no_run` is sent at once |
| `SIGNAL`, `STRAY` | Which run a signal counts against, or that it counts against none |
| `VOID` | What a restart has wiped out |

After these errors the class goes on, as if the line hadn't been sent: `bad_line`,
`clock_went_back`, `no_change` (the beam was already so), `already_called`, `nobody_in_ring`,
`not_requested`, `below_minimum`, `too_many_runs` and `too_many_signals`. NOTES.md has the limits and
the finer rules.

## What's proved
- A finish sooner than the minimum time is ignored, and no result has a time below the minimum.
- A pulse with a tail's or a handler's length is never a start or a finish. Until the next call, a
  run takes the first possible start and finish that it's offered.
- A beam time is the finish less the start, cut to hundredths. A run that lacks either is reported
  as a request for a hand time, unless signals have eliminated the dog.
- Penalties and eliminations follow the club's rules exactly. A clean run within the standard time
  costs nothing, and a faster, cleaner run never costs more.
- Attaching a signal counts it once, against one run at most. That's never a run that was called
  after it, or that's known to have finished more than `late` before it.
- A line that the ring refuses leaves the ring as it was.

The rest is only tested, by examples and by generated classes. That includes reading and writing
lines, pairing beam changes into pulses and offering them to the right run, that a late signal
reaches the dog that earned it, restarts, when a run is reported, and that every call gets one
result and every pulse is accounted for.
