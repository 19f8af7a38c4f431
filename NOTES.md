# Notes

## Open questions about the spec
None.

## Rules that must always hold
1. A finish sooner than the course's minimum time never ends my dog's run.
2. Each of the judge's signals counts against one dog at most, moved or not, and a slightly late one
   goes to the dog that earned it.
3. My dog's penalties are exact to the hundredth.
4. If a beam misses my dog, we're asked for a hand time. A time is never made up.
5. A pulse of a tail's or a handler's length never starts or stops the clock, and every ignored pulse
   is reported.
6. Every dog that's called gets one `RESULT`, however often that's corrected, and nothing from
   before a restart counts in it.
7. If my dog's run is unsure, it's never given a beam time, and we're asked for a hand time unless
   signals have eliminated it.
8. A run with a start, a finish and no such doubt keeps its beam time, whatever tails and
   handler-length pulses came with it. Only a correction that names `time` replaces it.
9. A correction changes only the run that it names, and my dog is then scored exactly as any dog
   with that time and those signals.
10. The standings list every dog that has a run exactly once, by the right run as it stands now.
11. My dog is never placed behind one with a higher penalty, or with the same penalty and a slower
    time. Equal dogs get the same place.
12. After a `GIVE`, my dog has that one signal more, and keeps its time and all its other signals.
13. A refused `GIVE` changes nothing, so I can put it right and send it again.
14. My dog never gets a beam time if it finishes within `max` of the start of an earlier run whose
    request said `missed=finish`.
15. `GIVE` never brings back a signal that a restart has wiped.
16. A whole number means the same with zeros after its point.

## Other rules that a user would notice
- Only the judge orders a restart. A dog that crosses the start again without that order keeps its
  first start, though its run may then be unsure.
- `per_second` is whole points, so `per_second=0.5` is refused.
- No sign-in is needed.
- Numbers with more decimals than their field has are refused, not rounded, unless the extra ones
  are all zeros. A whole number needs a digit on each side of any point, so `1.` and `.0` are
  refused.
- A run's time goes from the moment that one beam is broken to the moment that the other is, and its
  thousandths are dropped.
- If the start was missed, the minimum time counts from the call.
- A run that lacks a start or a finish ends at the next call, at `END`, or the maximum time after
  the one that it has. The beams can't tell a slow dog from a missed one, so only a hand time
  eliminates a dog for time.
- A finish with no start doesn't end the run, since the dog may still be on the line. If a start
  follows, that finish is ignored as `too_soon`. Otherwise it stands, and once the next dog is
  called, the run only gets signals from up to `late` after that finish, or from before the call.
- A run that lacks a start or a finish is never unsure. Its request names the beam that missed.
- An eliminated dog's run ends like any other, but needs no hand time.
- A run is reported once the clock is more than `late` past its end (or `longest`, if that's more).
- A late signal goes to the dog that has just run, ahead of the dog on the line. But one that's
  stamped after the next dog has passed through the start is that dog's.
- A signal that arrives after its run has been reported or restarted is a stray. So is one that's
  stamped up to `late` after a restart, unless the dog had passed through the start again by then.
- A pulse is for the dog that had the ring when it began, and one that begins at the very moment of
  a call or a restart is for the new attempt. If that run is reported or restarted before the beam
  clears, the pulse is ignored as `no_run`.
- A dog can be restarted until its run is reported or another dog is called. After that, call it
  again, which makes a new run with its own result.
- A correction never brings a request for a hand time. So one that would leave an eliminated run
  untimed has to say `time=none` itself, even if an earlier line has said so.
- A beam time that's been corrected can't be had back. The same figure can, with `timing=hand`.
- `dog=` may name any dog, even one that has other runs or is in the ring. A dog that's left with no
  run isn't in the standings.
- A signal that got an `ERROR` isn't the last signal.
- A signal that went to a reported run can be given once a correction has left that run with none of
  its kind. If any are left, a count doesn't say which was taken off, so it can't. So a second
  `GIVE` of one signal is refused, even to the same run.
- A dog has passed through the start once the pulse that's taken as its start has cleared.
- A restarted run can't be given a stray that's stamped before its restart, or up to `late` after
  it, unless the dog had passed through the start again by then. Any other run can.
- A dog's latest run is the one with the highest number, whenever it was timed or corrected.
- A connection is closed after a line of over 256 bytes.
- A run takes at most 1,000 signals of each kind. If 1,000 ignored pulses are waiting for their
  runs, they're sent early.
- Dogs' numbers go up to 999,999, lengths of time to an hour, and points to 1,000.
