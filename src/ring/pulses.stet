// Offers each pulse to its run, and holds the ignored ones until that run is reported.
part of ring

fn Ring.change_beam(edit self, at: Stamp, gate: Gate, state: BeamState, edit out: List<Notice>) {
  claim @has_reported_since(old self, old out, out)
  claim if (old self).is_at_rest() { @is_at_rest() }
  claim if succeeds { @has_changed_beam(old self, at, gate) }

  if @beams.state(gate) == state { fail Rejection.no_change }
  @advance(at, edit out)
  if @beams.toggle(gate, at) is some(pulse) { @route(pulse, edit out) }
}

// A pulse is for the dog that had the ring when it began. If that attempt has since been reported
// or voided, it's for nobody.
fn Ring.route(edit self, pulse: Pulse, edit out: List<Notice>) {
  proved require pulse.length >= 0 and pulse.at + pulse.length == @now
  claim @has_reported_since(old self, old out, out)
  claim if (old self).is_at_rest() { @is_at_rest() }
  claim @has_offered(old self, pulse)
  claim every each: Pulse {
    @accounts_for(out, each) == (old self).accounts_for(old out, each) + Int(each == pulse)
  }

  index = @open.find_last_where(run => run.has_ring_at(pulse.at))
    else return out.push(:ignored(Ignored { run: none, pulse, reason: :no_run }))
  earlier_finish = @open[index].finish
  if @open[index].offer(pulse) is some(reason) {
    @hold(Ignored { run: @open[index].id, pulse, reason }, edit out)
  } else if pulse.gate is :start {
    @take_back(@open[index].id, earlier_finish, :too_soon, edit out)
  }
}

// Ignores a pulse that had been the run's start or finish.
fn Ring.take_back(edit self, run: RunId, used: Pulse?, reason: Reason, edit out: List<Notice>) {
  proved require @open_run(run.number)?.id == run

  if used is some(pulse) { @hold(Ignored { run, pulse, reason }, edit out) }
}

// Keeps an ignored pulse to go with its run. If a flickering beam makes too many, they go early.
fn Ring.hold(edit self, ignored: Ignored, edit out: List<Notice>) {
  proved require ignored.run is some(id) and @open_run(id.number)?.id == id
  claim reports_in(out) == reports_in(old out)
  claim every pulse: Pulse {
    @accounts_for(out, pulse)
      == (old self).accounts_for(old out, pulse) + Int(pulse == ignored.pulse)
  }

  @held.push(ignored)
  if @held.size >= max_held_pulses {
    for each in replace(edit @held, []) { out.push(:ignored(each)) }
  }
}

// Sends the run's ignored pulses, and keeps the others.
fn release_held(edit held: List<Ignored>, run: RunId, edit out: List<Notice>) {
  claim held == (old held).filter(ignored => ignored.run != run)
  claim reports_in(out) == reports_in(old out)
  claim every pulse: Pulse {
    times_told(out, pulse) + times_held(held, pulse)
      == times_told(old out, pulse) + times_held(old held, pulse)
  }

  for done, ignored in held {
    invariant every pulse: Pulse {
      times_told(out, pulse) + times_held(held[..done].filter(each => each.run != run), pulse)
        == times_told(old out, pulse) + times_held(held[..done], pulse)
    }

    if ignored.run == run { out.push(:ignored(ignored)) }
  }

  held.retain(ignored => ignored.run != run)
}
