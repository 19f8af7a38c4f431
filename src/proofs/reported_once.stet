// Proves that each result, request and pulse is reported once, whatever events the laptop sends.
part of ring

// `pulses` has all that the beams made, whatever became of them.
data Class { ring: Ring, told: List<Notice>, pulses: List<Pulse> }

spec fn results(all: [Notice], number: Int) -> Int {
  all.count(notice => notice is :result(score) and score.run.id.number == number)
}

// Those for a run that had no beam time and wasn't eliminated.
spec fn hand_results(all: [Notice], number: Int) -> Int {
  all.count(
    notice => notice is :result(score)
      and score.run.id.number == number
      and score.run.needs_hand_time()
  )
}

spec fn requests(all: [Notice], number: Int) -> Int {
  all.count(notice => notice is :need_hand_time(run) and run.id.number == number)
}

spec fn numbered(runs: [Run], number: Int) -> Int { runs.count(run => run.id.number == number) }

// **One result.** A run that's been called has had just one, unless it's still open or waiting
// for a hand time, and then it's had none. No other run has any.
spec fn has_one_result(ring: Ring, told: [Notice], number: Int) -> Bool {
  results(reports_in(told), number) + Int(ring.is_waiting(number))
    == Int(1 <= number <= ring.reported())
}

// **One request.** A run that's waiting for a hand time, or has been scored by hand, was asked
// about just once. No other run was.
spec fn has_one_request(ring: Ring, told: [Notice], number: Int) -> Bool {
  requests(reports_in(told), number)
    == Int(ring.is_waiting(number)) + hand_results(reports_in(told), number)
}

// Handles the events as a connection does, and keeps all that the laptop is told.
fn everything_is_reported_once(club: Rules, events: [Event]) -> Class {
  claim every number: Int { has_one_result(result.ring, result.told, number) }
  claim every number: Int { has_one_request(result.ring, result.told, number) }

  // **Every pulse is reported once,** as ignored or as a start or a finish, by the time that no run
  // is open.
  claim if result.ring.open.is_empty() {
    every pulse: Pulse {
      times_told(result.told, pulse) == result.pulses.count_of(pulse)
    }
  }

  var ring = Ring(club), told = List<Notice>(), pulses = List<Pulse>()
  for event in events {
    // The claims hold after every event, and not just after the last.
    invariant every number: Int { has_one_result(ring, told, number) }
    invariant every number: Int { has_one_request(ring, told, number) }
    invariant every pulse: Pulse { ring.accounts_for(told, pulse) == pulses.count_of(pulse) }

    spec before = ring
    var beams = copy ring.beams
    out = ring.handle(event) catch _ { continue }
    proof {
      if event is :hand_time(answered, _) {
        answer_adds_up(before, ring, told, out, answered)
      } else {
        start = if event is :end { before.closed() } else { before }
        prove every number: Int {
          keeps_one_result_and_request(start, told, ring, told + out, number)
        } by {
          reports_add_up(start, ring, told, out, number)
        }
      }
    }

    told += out
    if event is :beam(at, gate, _) and beams.toggle(gate, at) is some(pulse) { pulses.push(pulse) }
  }

  Class { ring, told, pulses }
}

// ## The proof: no event upsets either count

// Each of the two rules holds of that run after an event, if it did before.
spec fn keeps_one_result_and_request(
  before: Ring,
  earlier: [Notice],
  after: Ring,
  told: [Notice],
  number: Int,
) -> Bool {
  (has_one_result(after, told, number) or not has_one_result(before, earlier, number))
    and (has_one_request(after, told, number) or not has_one_request(before, earlier, number))
}

proof fn answer_adds_up(before: Ring, after: Ring, told: [Notice], out: [Notice], answered: Int) {
  require out is [:result(score)]
    and before.report(answered) == :need_hand_time(score.run)
    and after.has_rescored(before, answered, score)
  claim every number: Int {
    keeps_one_result_and_request(before, told, after, told + out, number)
  }

  // These keep the search short.
  prove reports_in(told + out) == reports_in(told) + out
  prove every number: Int {
    after.is_waiting(number) == (before.is_waiting(number) and number != answered)
  }
}

proof fn reports_add_up(before: Ring, after: Ring, told: [Notice], out: [Notice], number: Int) {
  require after.has_reported_since(before, [], out)
  claim keeps_one_result_and_request(before, told, after, told + out, number)

  runs =
    as_reported(before.open[..after.reported() - before.reported()], before.finishes_disputed_until)
  each_is_result_or_request(runs, number)
  numbered_in_order(runs, before.reported(), number)

  // These keep the search short.
  prove if not before.reported() < number <= after.reported() {
    after.is_waiting(number) == before.is_waiting(number)
  }

  prove if before.reported() < number <= after.reported() {
    after.is_waiting(number) == runs[number - before.reported() - 1].needs_hand_time()
  }

  prove numbered(runs.filter(run => run.needs_hand_time()), number)
    == Int(after.is_waiting(number) and number > before.reported())
  prove reports_in(told + out)
    == reports_in(told) + runs.map(run => notices.conclusion(run).notice())
}

proof fn each_is_result_or_request(runs: [Run], number: Int) {
  spec reports = runs.map(run => notices.conclusion(run).notice())
  spec asked = numbered(runs.filter(run => run.needs_hand_time()), number)
  claim results(reports, number) == numbered(runs, number) - asked
  claim requests(reports, number) == asked and hand_results(reports, number) == 0
}

proof fn numbered_in_order(runs: [Run], after: Int, number: Int) {
  require every i, run in runs { run.id.number == after + 1 + i }
  claim numbered(runs, number) == Int(after < number <= after + runs.size)
}
