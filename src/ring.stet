// One ring: gives each of the laptop's events to the right run, and reports runs once they're over.
// Its clock is the latest time that the laptop has sent.
part ring/give, ring/pulses, ring/reports, ring/signals

// Nothing in these parts runs. They're only there to be proved.
part proofs/ring_terms, proofs/disputed_finishes, proofs/reported_once
part proofs/signals_count_once, proofs/wiped_signals

import ./beams { BeamState, Beams, Gate, Pulse }
import ./notices { Correction, Ignored, Notice, Report, Score, Signaled, reports_in }
import ./rules { Rules }
import ./runs { Reason, Run, RunId }
import ./scoring { Signal, Tally }
import ./standings { Entry }
import ./units { Dog, RunTime, Seconds, Stamp, clock_step, max_count }

const max_runs = 1000
const max_held_pulses = 1000

pub type Event =
  | call(at: Stamp, dog: Dog)
  | restart(at: Stamp)
  | beam(at: Stamp, gate: Gate, state: BeamState)
  | signal(at: Stamp, signal: Signal)
  | hand_time(run_number: Int, time: RunTime?)
  | tick(at: Stamp)
  | end
  | correct(run_number: Int, correction: Correction)
  | give(run_number: Int)
  | standings

pub type Rejection =
  | clock_went_back
  | no_change
  | already_called
  | nobody_in_ring
  | not_requested
  | no_result
  | no_signal
  | below_minimum
  | time_needed
  | too_many_runs
  | too_many_signals

pub type Ring {
  rules: Rules,
  now: Stamp = 0,
  beams: Beams = Beams(),
  reports: List<Report> = [],     // The runs that have been reported, in order from run 1.
  open: List<Run> = [],           // Not yet reported, oldest first. All but the last are cut off.
  held: List<Ignored> = [],       // The open runs' ignored pulses.
  last_signal: Signaled? = none,  // With the run that it last went to. None once it's been wiped.

  // A signal that's stamped before this may be about a run that's been reported. So it's a stray,
  // unless an open run's dog had set off by then.
  reported_signals_until: Seconds = 0,

  // A finish before this is disputed: a dog whose request said `missed=finish` may have made it.
  finishes_disputed_until: Seconds = 0,
}
  claim @beams.is_all_before(@now)

  // The open runs are the latest calls, in order. Each was over by the time that the next began.
  claim every i, run in @open {
    run.id.number == @reported() + 1 + i and run.rules == @rules and run.is_all_before(@now)
  }

  claim every i, run in @open {
    every j in i + 1..@open.size {
      run.cut_at is some(cut_at)
        and cut_at <= @open[j].go_ahead_at
        and cut_at <= (@open[j].voided_set_off_at else cut_at)
    }
  }

  // A finish is only disputed as its run is reported.
  claim every run in @open { not run.has_disputed_finish }

  // No signal is turned away once the dog before can no longer have earned it.
  claim @reported_signals_until <= @now + @rules.late + clock_step
  claim every run in @open {
    @reported_signals_until <= run.go_ahead_at + @rules.late + clock_step
  }

  // A reported run is kept under its own number. If it waits for a hand time, it lacks the beams'.
  claim every i, report in @reports {
    match report {
      :result(score) => score.run.id.number == i + 1 and score.run.rules == @rules
      :need_hand_time(run) =>
        run.id.number == i + 1 and run.rules == @rules and run.needs_hand_time()
    }
  }

  // A pulse is only held for a run that's still to be reported.
  claim every ignored in @held { ignored.run is some(id) and @open_run(id.number)?.id == id }

  // The quotas hold, whatever the laptop sends.
  claim @reports.size + @open.size <= 1000 and @held.size < 1000

pub fn Ring.new(rules: Rules) -> Ring {
  claim result.is_at_rest() and result.rules == rules

  Ring { rules }
}

// Its claims are the ring's rules, in the terms that proofs/ring_terms.stet defines. Each helper
// claims its share of them, which keeps the proofs quick.
pub fn Ring.handle(edit self, event: Event) -> List<Notice> fails Rejection {
  proved require @is_at_rest()
  claim if fails { identical(self, old self) }
  claim never panics

  // **No run is dropped, and no time is made up.** A run only leaves the open ones with its result
  // or its request, and only the answer to that request ends the wait. After that, only a
  // correction or a GIVE that names it changes it.
  claim if succeeds {
    match event {
      :hand_time(number, time) => result is [:result(score)]
        and score.run.id.number == number
        and (score.time == time and score.timing is :hand)
        and (old self).report(number) == :need_hand_time(score.run)
        and @has_rescored(old self, number, score)
      :correct(number, correction) => result is [:corrected(score)]
        and score.run.id.number == number
        and (old self).report(number) is some(:result(was))
        and was.corrected(correction) == score
        and @has_rescored(old self, number, score)
      :give(number) => @has_given(old self, number, result)
      :standings => identical(self, old self)
      :end => @open.is_empty() and @has_reported_since((old self).closed(), [], result)
      else => @has_reported_since(old self, [], result)
    }
  }

  // The standings are those of every run as it stands now. As an arm of the match above, this would
  // only be proved on the assumption that `rank` returns.
  claim if succeeds and event is :standings {
    result == standings.rank(@entries()).map(standing => Notice.standing(standing))
  }

  // **No dog drops out unnoticed.** A correction only makes a run untimed if it says `time=none`.
  claim if succeeds and event is :correct(number, correction) {
    not @is_untimed(number) or (old self).is_untimed(number) or correction.time is some(:no_time)
  }

  // A run is reported as soon as it's due, and only END has it reported sooner.
  claim @is_at_rest()
  claim if event is not :end { @has_waited(old self) }

  // **A signal during a dog's run reaches that dog,** and so does one that's slightly late, unless
  // a later dog had set off by then. Only the dog's thousand-and-first of a kind is refused.
  claim if event is :signal(at, signal) {
    every run in old @open {
      if is_in_time_for(run, at)
          and is_under_way(run, at)
          and (had_ring(run, at) or not (old self).had_moved_on_from(run, at))
          and run.tally.count(signal) < 1000 {
        succeeds
          and @open_run(run.id.number) is some(after)
          and after.tally.count(signal) == run.tally.count(signal) + 1
      }
    }
  }

  // **No pulse is lost,** or used twice. Only a beam that clears adds one.
  claim if succeeds {
    every pulse: Pulse {
      @accounts_for(result, pulse)
        == (old self).accounts_for([], pulse)
          + Int(event is :beam(at, gate, _) and (old @beams).pulse_until(gate, at) == pulse)
    }
  }

  // An event is refused only for the reasons that README.md and NOTES.md give.
  claim succeeds == (old self).is_ready_for(event)

  // The clock, the beams and the runs that stay open change only as the event says.
  claim if succeeds {
    @now == (old self).time_after(event) and @rules == old @rules
  }

  claim if event is not :beam(_, _, _) { @beams == old @beams }

  // The last signal is the latest to be accepted, unless a restart has wiped it.
  claim if event is not :signal(_, _) | :give(_) | :restart(_) { @last_signal == old @last_signal }

  claim if succeeds {
    match event {
      :call(at, dog) => @has_called(old self, at, dog)
      :restart(_) => @has_restarted(old self, @now, result)
      :signal(at, signal) => @has_attached(old self, at, signal, result)
      :beam(at, gate, _) => @has_changed_beam(old self, at, gate)
      :give(_) => @has_taken_off(old self, result)
      :hand_time(_, _) | :tick(_) | :end | :correct(_, _) | :standings => @has_left_alone(old self)
    }
  }

  var out = List<Notice>()
  match event {
    :call(at, dog) => @call(at, dog, edit out)
    :restart(at) => @restart(at, edit out)
    :beam(at, gate, state) => @change_beam(at, gate, state, edit out)
    :signal(at, signal) => {
      proof running_dog_owns(self, at)
      @attach(at, signal, edit out)
    }
    :hand_time(run_number, time) => out.push(:result(@score_by_hand(run_number, time)))
    :tick(at) => @advance(at, edit out)
    :end => {
      @cut_off_last()
      @report_oldest(@open.size, edit out)
    }
    :correct(run_number, correction) => out.push(:corrected(@correct(run_number, correction)))
    :give(run_number) => @give(run_number, edit out)
    :standings => out = standings.rank(@entries()).map(standing => :standing(standing))
  }

  out
}

// Every other check of an event comes before this, so that a rejected event changes nothing.
fn Ring.advance(edit self, to: Stamp, edit out: List<Notice>) {
  claim @has_reported_since(old self, old out, out)
  claim if (old self).is_at_rest() { @is_at_rest() }
  claim if succeeds {
    @now == to and @open == (old @open)[@reported() - (old self).reported()..]
  }

  claim if succeeds {
    every run in old @open { (run.id.number <= @reported()) == run.is_settled(to) }
  }

  claim @has_same_pulses(old self, old out, out)

  if to < @now { fail Rejection.clock_went_back }
  @now = to
  settled = @open.find_where(run => not run.is_settled(to)) else @open.size
  @report_oldest(settled, edit out)
}

// ## The start order

fn Ring.calls(self) -> Int { @reports.size + @open.size }

// The dog that was called last, unless its run is settled by then.
fn Ring.dog_in_ring(self, at: Stamp) -> Dog? {
  run = try @open.last()
  if run.is_settled(at) { none } else { run.id.dog }
}

fn Ring.call(edit self, at: Stamp, dog: Dog, edit out: List<Notice>) {
  claim @has_reported_since(old self, old out, out)
  claim if (old self).is_at_rest() { @is_at_rest() }
  claim if succeeds { @has_called(old self, at, dog) }
  claim @has_same_pulses(old self, old out, out)

  // A key that's pressed twice mustn't end the dog's run.
  if @dog_in_ring(at) == dog { fail Rejection.already_called }
  if @calls() >= max_runs { fail Rejection.too_many_runs }
  @advance(at, edit out)

  @cut_off_last()
  @open.push(Run(@rules, RunId { number: @calls() + 1, dog }, at))
}

// A restart may be up to `late` behind the clock, but not from before the attempt that it voids.
fn Ring.is_stale_restart(self, stamp: Stamp) -> Bool {
  stamp + @rules.late < @now or (@open.last() is some(run) and stamp < run.go_ahead_at)
}

// Voids the attempt of the dog in the ring, and gives it the go-ahead again. A restart that's
// slightly late counts from the clock's time.
fn Ring.restart(edit self, stamp: Stamp, edit out: List<Notice>) {
  claim @has_reported_since(old self, old out, out)
  claim if (old self).is_at_rest() { @is_at_rest() }
  claim if succeeds { @has_restarted(old self, max(stamp, old @now), out) }
  claim @has_same_pulses(old self, old out, out)

  at = max(stamp, @now)
  if @dog_in_ring(at) is none { fail Rejection.nobody_in_ring }
  if @is_stale_restart(stamp) { fail Rejection.clock_went_back }
  @advance(at, edit out)

  attempt = @open.pop() else panic("the dog in the ring has an open run")
  @open.push(attempt.restarted(at))
  if @last_signal?.run == attempt.id { @last_signal = none }
  @take_back(attempt.id, attempt.start, :restarted, edit out)
  @take_back(attempt.id, attempt.finish, :restarted, edit out)
  out.push(:voided(attempt))
}

fn Ring.cut_off_last(edit self) {
  claim identical(self, Ring { ..old self, open: @open }) and @open.size == old @open.size
  claim every i, run in old @open { @open[i].is_cut_off_from(run, @now) }

  if not @open.is_empty() { @open[@open.size - 1].cut_off(@now) }
}
