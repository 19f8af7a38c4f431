// A plain ring, written from README.md and NOTES.md, for the real one to be compared with. It
// shares no code with the server, forgets nothing, and leaves out the quotas. Times are in
// milliseconds, and points in hundredths.

pub data Club {
  min: Int,
  standard: Int,
  max: Int,
  fault: Int,
  refusal: Int,
  refusals: Int,
  per_second: Int,
  late: Int,
  shortest: Int,
  longest: Int,
}

type Break { at: Int, length: Int }
type Stage = open | asked | done

type Entry {
  number: Int,
  dog: Int,
  called: Int,
  next_call: Int? = none,
  start: Break? = none,
  finish: Break? = none,
  later_starts: List<Break> = [],  // those of this attempt that were ignored as already_started
  dropped_finish: Break? = none,
  signals: List<Text> = [],
  ignored: List<Text> = [],
  stage: Stage = :open,
  missed: Text = "",  // what its request said, if it had one
  time: Int? = none,  // its result's, in hundredths
  timing: Text = "beams",
  voided_until: Int = -1,          // the last moment for a signal about the attempt before
  set_off_at: Int = never_ends,    // when it first got past the start, in any attempt
  overtaken_at: Int = never_ends,  // when a later dog first got past the start
}

// A signal that was accepted, with the number of the run that it last went to.
type Heard { kind: Text, at: Int, went_to: Int? = none, is_wiped: Bool = false }

// Each of its public methods takes one line, and either adds notices to `said` or fails.
pub type Model {
  club: Club,
  now: Int = 0,
  broken: Map<Text, Int> = Map(),
  entries: List<Entry> = [],
  heard: List<Heard> = [],
  pub said: List<Text> = [],
}

// What a CORRECT line names. `time` is in hundredths, and is -1 for `time=none`.
pub data Fix { time: Int?, faults: Int?, refusals: Int?, eliminate: Bool?, dog: Int? }

pub data Refused { reason: Text }

pub fn Model.new(club: Club) -> Model { Model { club } }

pub fn thousandths(count: Int) -> Text { "{count / 1000}.{(count % 1000).zero_pad(3)}" }
pub fn hundredths(count: Int) -> Text { "{count / 100}.{(count % 100).zero_pad(2)}" }

// ## One run

fn Entry.name(self) -> Text { "run={@number} dog={@dog}" }
fn Entry.has_both(self) -> Bool { @start is not none and @finish is not none }
fn Entry.count(self, kind: Str) -> Int { @signals.count(signal => signal == kind) }
fn Entry.tally(self) -> Text { "faults={@count("fault")} refusals={@count("refusal")}" }

const never_ends = 1 << 60

fn Entry.end(self, club: Club) -> Int {
  if @has_both() and @finish is some(finish) { return finish.at }
  min(@next_call else never_ends, (@start?.at else @finish?.at else never_ends) + club.max)
}

fn Entry.could_earn(self, club: Club, at: Int) -> Bool {
  has_left = at >= (@next_call else never_ends) and at > (@finish?.at else never_ends) + club.late
  @called <= at <= @end(club) + club.late and not has_left and at < @overtaken_at
}

fn Entry.is_over(self, club: Club, at: Int) -> Bool {
  at - @end(club) > club.late and at - @end(club) > club.longest
}

fn Entry.is_unsure(self, club: Club, earlier: [Entry]) -> Bool {
  start = @start else return false
  finish = @finish else return false
  if @dropped_finish is not none { return true }
  for other in earlier {
    if other.missed == "finish" and other.start is some(its) and finish.at - its.at <= club.max {
      return true
    }
  }

  @later_starts.any(
    later => later.at - start.at > club.longest and finish.at - later.at >= club.min
  )
}

fn Entry.elimination(self, club: Club) -> Text? {
  if @count("elimination") > 0 { return "judge" }
  if @count("refusal") >= club.refusals { return "refusals" }
  if @time is some(taken) and 10 * taken > club.max { "max_time" } else { none }
}

fn Entry.recount(edit self, kind: Str, count: Int) {
  @signals.retain(signal => signal != kind)
  for _ in 0..count { @signals.push(kind) }
}

fn Entry.ignore(edit self, gate: Str, pulse: Break, reason: Str) {
  @ignored.push("IGNORED {@name()} {pulse.fields(gate)} reason={reason}")
}

fn Break.fields(self, gate: Str) -> Text {
  "gate={gate} at={thousandths(@at)} length={thousandths(@length)}"
}

fn Entry.course_penalty(self, club: Club) -> Int {
  @count("fault") * club.fault + @count("refusal") * club.refusal
}

fn Club.time_penalty(self, time: Int) -> Int { max(time - @standard / 10, 0) * @per_second }

fn Entry.result_line(self, club: Club, keyword: Str = "RESULT") -> Text {
  timed = if @time is some(taken) { " time={hundredths(taken)} timing={@timing}" } else { "" }
  var line = "{keyword} {@name()} status="
  if @elimination(club) is some(cause) {
    line += "eliminated cause={cause}{timed} {@tally()}"
  } else if @time is some(taken) {
    course = @course_penalty(club)
    over = club.time_penalty(taken)
    line += "scored{timed} {@tally()} course_penalty={hundredths(course)}"
    line += " time_penalty={hundredths(over)} penalty={hundredths(course + over)}"
  } else {
    line += "untimed {@tally()}"
  }

  line + @pulses()
}

fn Entry.pulses(self) -> Text {
  var fields = ""
  if @start is some(start) { fields += " start={thousandths(start.at)}" }
  if @finish is some(finish) { fields += " finish={thousandths(finish.at)}" }
  fields
}

// ## The ring

fn Model.report(edit self, i: Int) {
  entry = @entries[i]
  if entry.stage is not :open { return }
  @said += entry.ignored
  @entries[i].stage = :done
  is_unsure = entry.is_unsure(@club, @entries[..i])
  if entry.start is some(start) and entry.finish is some(finish) and not is_unsure {
    @entries[i].time = (finish.at - start.at) / 10
    @said.push(@entries[i].result_line(@club))
  } else if entry.elimination(@club) is not none {
    @said.push(entry.result_line(@club))
  } else {
    missed = match (entry.start, entry.finish) {
      (none, none) => "both"
      (none, _) => "start"
      (_, none) => "finish"
      else => "unsure{entry.pulses()}"
    }

    @said.push("NEED_HAND_TIME {entry.name()} missed={missed}")
    @entries[i].stage = :asked
    @entries[i].missed = missed
  }
}

fn Model.dog_in_ring(self, at: Int) -> Int? {
  last = try @entries.last()
  if last.stage is :open and not last.is_over(@club, at) { last.dog } else { none }
}

fn Model.clear_ring(edit self) {
  for edit entry in @entries { entry.next_call = entry.next_call else @now }
}

pub fn Model.tick(edit self, at: Int) {
  if at < @now { fail Refused { reason: "clock_went_back" } }
  @now = at
  for i in 0..@entries.size {
    if @entries[i].is_over(@club, at) { @report(i) }
  }
}

pub fn Model.end(edit self) {
  @clear_ring()
  for i in 0..@entries.size { @report(i) }
}

pub fn Model.call(edit self, at: Int, dog: Int) {
  if @dog_in_ring(at) == dog { fail Refused { reason: "already_called" } }
  @tick(at)
  @clear_ring()
  @entries.push(Entry { number: @entries.size + 1, dog, called: at })
}

pub fn Model.restart(edit self, stamp: Int) {
  at = max(stamp, @now)
  if @dog_in_ring(at) is none { fail Refused { reason: "nobody_in_ring" } }
  if stamp < @now - @club.late or @entries.any(entry => stamp < entry.called) {
    fail Refused { reason: "clock_went_back" }
  }

  @tick(at)
  var was = @entries.pop() else panic("a dog is in the ring")
  @said.push("VOID {was.name()} {was.tally()}")
  for edit signal in @heard {
    if signal.went_to == was.number { signal.is_wiped = true }
  }

  if was.start is some(start) { was.ignore("start", start, "restarted") }
  if was.finish is some(finish) { was.ignore("finish", finish, "restarted") }
  @entries.push(Entry {
    number: was.number,
    dog: was.dog,
    called: at,
    ignored: was.ignored,
    set_off_at: was.set_off_at,
    voided_until: at + @club.late,
  })
}

pub fn Model.beam(edit self, at: Int, gate: Str, is_broken: Bool) {
  if @broken.has(gate) == is_broken { fail Refused { reason: "no_change" } }
  @tick(at)
  since = @broken.swap_remove(gate) else return @broken.put(gate, at)
  pulse = Break { at: since, length: at - since }
  i = @entries.find_where(entry => {
    entry.stage is :open and entry.called <= since < (entry.next_call else never_ends)
  }) else return @said.push("IGNORED {pulse.fields(gate)} reason=no_run")

  edit entry = @entries[i]
  if pulse.length < @club.shortest {
    entry.ignore(gate, pulse, "tail")
  } else if pulse.length > @club.longest {
    entry.ignore(gate, pulse, "handler")
  } else if entry.has_both() or since > entry.end(@club) {
    entry.ignore(gate, pulse, "run_over")
  } else if gate == "finish" and entry.finish is not none {
    entry.ignore(gate, pulse, "run_over")
  } else if gate == "finish" and since - (entry.start?.at else entry.called) < @club.min {
    entry.ignore(gate, pulse, "too_soon")
  } else if gate == "finish" {
    entry.finish = pulse
  } else if entry.start is not none {
    entry.ignore(gate, pulse, "already_started")
    entry.later_starts.push(pulse)
  } else {
    entry.start = pulse
    entry.set_off_at = min(entry.set_off_at, at)
    entry.voided_until = min(entry.voided_until, at - 1)
    entry.dropped_finish = entry.finish.take()
    if entry.dropped_finish is some(early) { entry.ignore("finish", early, "too_soon") }
    for earlier in 0..i {
      @entries[earlier].overtaken_at = min(@entries[earlier].overtaken_at, at)
    }
  }
}

// A signal is about the first run that could have earned it, even if that's been reported since.
pub fn Model.signal(edit self, at: Int, kind: Str) {
  if at > @now { @tick(at) }
  fields = "kind={kind} at={thousandths(at)}"
  earner = @entries.find_where(entry => entry.could_earn(@club, at))
  if earner is some(i) and @entries[i].stage is :open and at > @entries[i].voided_until {
    @entries[i].signals.push(kind)
    @heard.push(Heard { kind, at, went_to: i + 1 })
    @said.push("SIGNAL {@entries[i].name()} {fields}")
  } else {
    @heard.push(Heard { kind, at })
    @said.push("STRAY {fields}")
  }
}

// `time` is in hundredths.
pub fn Model.hand(edit self, number: Int, time: Int?) {
  if @entries.get(number - 1)?.stage != :asked { fail Refused { reason: "not_requested" } }
  if time is some(taken) and 10 * taken < @club.min { fail Refused { reason: "below_minimum" } }
  @entries[number - 1].stage = :done
  @entries[number - 1].time = time
  @entries[number - 1].timing = "hand"
  @said.push(@entries[number - 1].result_line(@club))
}

pub fn Model.correct(edit self, number: Int, fix: Fix) {
  if @entries.get(number - 1)?.stage != :done { fail Refused { reason: "no_result" } }
  var entry = @entries[number - 1]
  was_eliminated = entry.elimination(@club) is not none
  if fix.time is some(time) {
    if 0 <= 10 * time < @club.min { fail Refused { reason: "below_minimum" } }
    entry.time = if time == -1 { none } else { time }
    entry.timing = "hand"
  }

  if fix.faults is some(count) { entry.recount("fault", count) }
  if fix.refusals is some(count) { entry.recount("refusal", count) }
  if fix.eliminate is some(yes) { entry.recount("elimination", Int(yes)) }
  if fix.dog is some(dog) { entry.dog = dog }
  if was_eliminated and entry.elimination(@club) is none and entry.time is none and fix.time != -1 {
    fail Refused { reason: "time_needed" }
  }

  @said.push(entry.result_line(@club, "CORRECTED"))
  @entries[number - 1] = entry
}

pub fn Model.give(edit self, number: Int) {
  if @entries.get(number - 1)?.stage != :done { fail Refused { reason: "no_result" } }
  last = @heard.last() else fail Refused { reason: "no_signal" }
  if last.is_wiped or last.at <= @entries[number - 1].voided_until {
    fail Refused { reason: "no_signal" }
  }

  if last.went_to is some(went_to) and @entries[went_to - 1].signals.has(last.kind) {
    edit holder = @entries[went_to - 1]
    if holder.stage is not :open or holder.set_off_at <= last.at {
      fail Refused { reason: "no_signal" }
    }

    holder.recount(last.kind, holder.count(last.kind) - 1)
    @said.push("TAKEN {holder.name()} kind={last.kind} at={thousandths(last.at)}")
  }

  @entries[number - 1].signals.push(last.kind)
  @heard[@heard.size - 1].went_to = number
  @said.push(@entries[number - 1].result_line(@club, "CORRECTED"))
}

// ## The standings

fn Entry.status(self, club: Club) -> Text {
  if @stage is not :done { return "pending" }
  if @elimination(club) is not none { return "eliminated" }
  if @time is none { "untimed" } else { "scored" }
}

// A scored run's penalty and time.
fn Entry.mark(self, club: Club) -> (Int, Int) {
  time = @time else panic("a scored run has a time")
  (@course_penalty(club) + club.time_penalty(time), time)
}

fn Model.is_listed(self, entry: Entry) -> Bool {
  own = @entries.filter(each => each.dog == entry.dog)
  real = own.filter(each => each.status(@club) != "untimed")
  entry.number == (real.last()?.number else own.last()?.number)
}

pub fn Model.standings(edit self) {
  listed = @entries.filter(entry => @is_listed(entry))
  scored = listed.filter(entry => entry.status(@club) == "scored")
  for place in 1..=scored.size {
    for entry in scored {
      (penalty, time) = entry.mark(@club)
      if scored.count(other => other.mark(@club) < (penalty, time)) != place - 1 { continue }
      fields = "time={hundredths(time)} penalty={hundredths(penalty)}"
      @said.push("STANDING place={place} {entry.name()} status=scored {fields}")
    }
  }

  for entry in listed {
    status = entry.status(@club)
    if status != "scored" { @said.push("STANDING {entry.name()} status={status}") }
  }
}
