# Notes

## Open questions about the spec
- **How does the start order arrive?** Taken here: one dog at a time, stamped with the moment that
  the judge gives it the go-ahead. With only a list sent in advance, one missed beam could give
  every later dog its neighbour's time.
- **What tells a dog from a tail or a handler?** Taken here: how long the beam stays broken, and
  whether a start or a finish is possible just then. The default lengths are guesses, to be set
  from the club's own gates. A handler who breaks a beam just as a dog would, and before the dog
  does, is taken for the dog.
- **What is a restart?** Taken here: the judge orders it, and it voids the attempt's time and its
  faults. A club that carries faults over has to signal them again. A dog that crosses the start a
  second time without that order keeps its first start.

## Rules that must always hold
1. A finish sooner than the course's minimum time never ends my dog's run.
2. Each of the judge's signals counts against one dog at most, and a slightly late one goes to the
   dog that earned it.
3. My dog's penalties are exact to the hundredth.
4. If a beam misses my dog, we're asked for a hand time. A time is never made up.
5. A tail or a passing handler never starts or stops the clock, and every ignored pulse is reported.
6. Every dog that's called gets one result, and nothing from before a restart counts in it.

## Other rules that a user would notice
- Numbers with more decimals than their field has are refused, not rounded.
