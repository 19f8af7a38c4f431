# Notes

## Rules that must always hold
1. A finish sooner than the course's minimum time never ends my dog's run.
2. Each of the judge's signals counts against one dog at most, moved or not, and a slightly late one
   goes to the dog that earned it. After a `GIVE`, my dog has that one signal more, and keeps its
   time and all its other signals. A refused `GIVE` changes nothing, and none brings back a signal
   that a restart has wiped.
3. My dog's penalties are exact to the hundredth.
4. A time is never made up. If a beam misses my dog or its run is unsure, it never gets a beam time,
   and we're asked for a hand time unless signals have eliminated it. That includes any finish
   within `max` of the start of an earlier run whose request said `missed=finish`. Any other run
   keeps its beam time, whatever tails and handler-length pulses came with it, until a correction
   names `time`.
5. A pulse of a tail's or a handler's length never starts or stops the clock, and every ignored
   pulse is reported.
6. Every dog that's called gets one `RESULT`, however often that's corrected, and nothing from
   before a restart counts in it.
7. A correction changes only the run that it names, and my dog is then scored exactly as any dog
   with that time and those signals.
8. The standings list every dog that has a run exactly once, by the right run as it stands now. My
   dog is never placed behind one with a higher penalty, or with the same penalty and a slower time,
   and equal dogs get the same place.
9. A whole number means the same with zeros after its point.

## Other rules that a user would notice

### Starts and finishes
- A pulse counts from the moment that its beam is broken. But a dog has only set off, or passed
  through the start, once the pulse that's taken as its start has cleared.
- A pulse is for the dog that had the ring when it began, and one that begins at the very moment of
  a call or a restart is for the new attempt. If that run is reported or restarted before the beam
  clears, the pulse is ignored as `no_run`.
- If the start was missed, the minimum time counts from the call, or the last restart.
- A run that lacks a start or a finish ends at the next call, at `END`, or the maximum time after
  the one that it has. The beams can't tell a slow dog from a missed one, so only a hand time
  eliminates a dog for time.
- A finish with no start doesn't end the run, since the dog may still be on the line. If a start
  follows within the maximum time, that finish is dropped, and ignored as `too_soon`. Otherwise it
  stands.
- An eliminated dog's run ends like any other.
- A run is reported as soon as the clock is more than `late` past its end (or `longest`, if that's
  more).

### Signals
- As it arrives, a signal can only count for a run if it's stamped from that run's call until `late`
  after its end. If the run has a finish but no start, then once the next dog is called, it only
  gets signals from up to `late` after that finish, or from before that call.
- A late signal goes to the dog that has just run, ahead of the dog on the line. But one that's
  stamped after the next dog has passed through the start is that dog's.
- A signal that arrives after its run has been reported or restarted is a stray.
- A signal that went to a reported run can be given once a correction has left that run with none of
  its kind. If any are left, a count doesn't say which was taken off, so it can't. So a second
  `GIVE` of one signal is refused, even to the same run.

### Restarts
- Only the judge orders a restart. A dog that crosses the start again without that order keeps its
  first start, though its run may then be unsure.
- A dog can be restarted until its run is reported or another dog is called. After that, call it
  again, which makes a new run with its own result.
- A signal that's stamped before a restart, or up to `late` after it, is about the voided attempt,
  unless the dog had passed through the start again by then. That run never gets it, even by `GIVE`.
  If it came as a stray, any other run can be given it.

### Corrections and standings
- A correction that would leave an eliminated run untimed has to say `time=none` itself, even if an
  earlier line has said so.
- A beam time that's been corrected can't be had back. The same figure can, with `timing=hand`.
- `dog=` may name any dog, even one that has other runs or is in the ring. A dog that's left with no
  run isn't in the standings.
- A dog's latest run is the one with the highest number, whenever it was timed or corrected.

### Numbers and lines
- Numbers with more decimals than their field has are refused, not rounded, unless the extra ones
  are all zeros. A whole number needs a digit on each side of any point, so `1.` and `.0` are
  refused.
- Dogs' numbers go up to 999,999, lengths of time to an hour, and points to 1,000.
- A connection is closed after a line of over 256 bytes.
- If 1,000 ignored pulses are waiting for their runs, they're sent early.
