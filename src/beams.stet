// Pairs each beam's changes into pulses, and tells from a pulse's length what made it.
must not panic

import ./rules { Rules }
import ./units { Seconds, Stamp }

pub type Gate = start | finish
pub type BeamState = broken | clear

// One break of a beam. It counts from `at`, when the nose got there, but is only known once the
// beam is clear again.
pub data Pulse { gate: Gate, at: Stamp, length: Seconds }

pub type Shape = tail | dog | handler

pub fn Pulse.shape(self, rules: Rules) -> Shape {
  claim (result is :dog) == (rules.shortest_dog <= @length <= rules.longest_dog)

  if @length < rules.shortest_dog {
    :tail
  } else if @length > rules.longest_dog {
    :handler
  } else {
    :dog
  }
}

// When each beam was broken, if it still is. Both begin clear.
pub type Beams { start: Stamp? = none, finish: Stamp? = none }

pub fn Beams.new() -> Beams { Beams {} }

pub spec fn Beams.is_all_before(self, now: Stamp) -> Bool {
  (@start else now) <= now and (@finish else now) <= now
}

spec fn Beams.since(self, gate: Gate) -> Stamp? {
  match gate {
    :start => @start
    :finish => @finish
  }
}

// The pulse that the beam makes if it clears at that time.
pub spec fn Beams.pulse_until(self, gate: Gate, at: Stamp) -> Pulse? {
  since = try @since(gate)
  Pulse { gate, at: since, length: at - since }
}

// That beam has changed at that time, and the other hasn't.
pub spec fn Beams.has_toggled(self, before: Beams, gate: Gate, at: Stamp) -> Bool {
  every each: Gate {
    @since(each)
      == if each != gate {
        before.since(each)
      } else if before.since(gate) is none {
        at
      } else {
        none
      }
  }
}

pub fn Beams.state(self, gate: Gate) -> BeamState {
  claim (result is :clear) == (@since(gate) is none)

  broken_at = if gate is :start { @start } else { @finish }
  if broken_at is none { :clear } else { :broken }
}

// Breaks a clear beam, or clears a broken one and returns its pulse.
pub fn Beams.toggle(edit self, gate: Gate, at: Stamp) -> Pulse? {
  edit broken_at = if gate is :start { @start } else { @finish }
  if broken_at.take() is some(since) { return Pulse { gate, at: since, length: at - since } }
  broken_at = at
  none
}
