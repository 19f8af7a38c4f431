// Runs the built server at its largest sizes, with real sockets and its real memory limit.
import exec
import tasks
import unix
import server/listener
import ./built_server { rules }

// Sends lines that all have to be accepted, and returns the notices that they bring.
fn exchange(edit connection: listener.Connection, lines: Str) -> List<Text> {
  connection.send(lines)
  var notices = List<Text>(), unanswered = lines.count("\n")
  while unanswered > 0 {
    line = connection.read_line(1000).utf8_lossy()
    if line.starts_with("ERROR") { panic("the server said {line}") }
    if line == "OK" { unanswered -= 1 } else { notices.push(line) }
  }

  notices
}

fn pulse(gate: Str, second: Int, tenth: Int = 0) -> Text {
  "BEAM {second}.{tenth} {gate} broken\nBEAM {second}.{tenth + 1} {gate} clear\n"
}

fn check_count(notices: [Text], part: Str, expected: Int) {
  found = notices.count(notice => notice.contains(part))
  if found != expected { panic("{found} lines have `{part}`, and not {expected}") }
}

// A thousand dogs, each a second over the standard time and with a late fault.
fn long_day(edit connection: listener.Connection) {
  var notices = exchange(edit connection, rules)
  for dog in 0..1000 {
    at = 1_800_000_000 + dog * 60
    lines = "CALL {at} {dog}\n{pulse("start", at + 5)}{pulse("finish", at + 10)}"
      + "{pulse("finish", at + 46)}FAULT {at + 48}\nTICK {at + 50}\n"
    notices += exchange(edit connection, lines)
  }

  check_count(notices, "reason=too_soon", 1000)
  check_count(notices, "course_penalty=5.00 time_penalty=1.00 penalty=6.00", 1000)
}

// A full class of equal dogs, of which the first then gets a fault.
fn full_class(edit connection: listener.Connection) {
  var lines: Text = rules
  for dog in 1..=1000 {
    at = dog * 60
    lines.add("CALL {at} {dog}\n{pulse("start", at + 5)}{pulse("finish", at + 40)}")
  }

  check_count(exchange(edit connection, "{lines}END\n"), "time=35.00", 1000)
  connection.send("CALL 70000 1001\n")
  if connection.read_line(1000) != "ERROR too_many_runs" { panic("a full class took another call") }

  _ = exchange(edit connection, "CORRECT 1 faults=1\n")
  var expected = List<Text>()
  for run in 2..=1000 {
    expected.push("STANDING place=1 run={run} dog={run} status=scored time=35.00 penalty=0.00")
  }

  expected.push("STANDING place=1000 run=1 dog=1 status=scored time=35.00 penalty=5.00")
  if exchange(edit connection, "STANDINGS\n") != expected { panic("the standings are wrong") }
}

// Corrects all of a thousand runs, so that the last is the best, and asks for the standings many
// times at once.
fn reverse_class(edit connection: listener.Connection) {
  var lines = ""
  for run in 1..=1000 { lines.add("CORRECT {run} faults={1001 - run} refusals=2\n") }
  check_count(exchange(edit connection, lines), "CORRECTED", 1000)

  standings = exchange(edit connection, "STANDINGS\n".repeat(30))
  check_count(standings, "STANDING", 30_000)
  for i, line in standings {
    if not line.starts_with("STANDING place={i % 1000 + 1} run={1000 - i % 1000} ") {
      panic("the server said {line}")
    }
  }
}

// Gives each of a thousand runs a stray, the first of which makes a thousand faults.
fn give_strays(edit connection: listener.Connection) {
  var lines = "CORRECT 1 faults=999\n"
  for run in 1..=1000 { lines.add("FAULT 0\nGIVE {run}\n") }
  notices = exchange(edit connection, lines)
  check_count(notices, "STRAY", 1000)
  for run in 1..=1000 {
    faults = if run == 1 { 1000 } else { 1002 - run }
    line = notices[2 * run]
    if not line.starts_with("CORRECTED run={run} ") or not line.contains(" faults={faults} ") {
      panic("the server said {line}")
    }
  }
}

// Fills every quota, and has all of it reported in one reply.
fn fullest_ring(edit connection: listener.Connection) {
  at = 99_999_999_999
  var lines: Text = rules
  for dog in 0..1000 { lines.add("CALL {at} {999_000 + dog}\n") }
  lines.add("BEAM {at} finish broken\nBEAM {at} finish clear\n".repeat(999))
  lines.add("FAULT {at}\n".repeat(1000))
  check_count(exchange(edit connection, lines), "SIGNAL run=1 ", 1000)

  notices = exchange(edit connection, "END\n")
  check_count(notices, "reason=tail", 999)
  check_count(notices, "NEED_HAND_TIME", 1000)
  check_count(exchange(edit connection, "STANDINGS\n"), "status=pending", 1000)

  var hand_times = ""
  for run in 1..=1000 { hand_times.add("HAND {run} 70\n") }
  check_count(exchange(edit connection, hand_times), "time_penalty=30.00", 1000)
  reverse_class(edit connection)
  give_strays(edit connection)
}

// A thousand runs wait for late signals, and go out with the ignored pulses in one reply. All but
// the first have a second start, which is either the dog's hind legs or makes the run unsure.
fn longest_reply(edit connection: listener.Connection, is_unsure: Bool) {
  var lines =
    "RULES min=1 standard=1 max=9 fault=5 refusal=5 refusals=3 per_second=1000 late=3600\n"
  for dog in 0..1000 {
    at = 99_999_990_000 + dog * 3
    lines.add("CALL {at} {999_000 + dog}\n{pulse("start", at)}")
    second_start = if is_unsure { pulse("start", at + 1) } else { pulse("start", at, tenth: 2) }
    if dog > 0 { lines.add(second_start) }
    lines.add(pulse("finish", at + 2))
  }

  check_count(exchange(edit connection, lines), "run=", 0)
  check_count(exchange(edit connection, "STANDINGS\n"), "status=pending", 1000)
  var notices = exchange(edit connection, "END\n")
  check_count(notices, "reason=already_started", 999)
  check_count(notices, "missed=unsure", if is_unsure { 999 } else { 0 })
  if is_unsure {
    for run in 2..=1000 { notices += exchange(edit connection, "HAND {run} 2\n") }
  }

  check_count(notices, "time_penalty=1000.00", 1000)
  reverse_class(edit connection)
}

// Every dog but the last has a slow fault, which is moved off the next dog. Then each is given
// another from the last dog, while that's on the line.
fn slow_judge(edit connection: listener.Connection) {
  var lines: Text = rules
  for dog in 1..=1000 {
    at = dog * 60
    lines.add("CALL {at} {dog}\n")
    if dog > 1 { lines.add("FAULT {at + 1}\nGIVE {dog - 1}\n") }
    if dog < 1000 {
      lines.add("{pulse("start", at + 5)}{pulse("finish", at + 40)}")
    }
  }

  for run in 1..1000 { lines.add("FAULT 60002\nGIVE {run}\n") }
  lines.add("{pulse("start", 60_005)}{pulse("finish", 60_040)}END\n")
  check_count(exchange(edit connection, lines), "TAKEN", 2 * 999)

  standings = exchange(edit connection, "STANDINGS\n")
  check_count(standings, "place=1 run=1000 dog=1000 status=scored time=35.00 penalty=0.00", 1)
  check_count(standings, "penalty=10.00", 999)
}

fn main() {
  server = built_server.start()
  _ = tasks.map_index(60, laptop => {
    built_server.with_laptop((edit connection) => match laptop % 6 {
      0 => long_day(edit connection)
      1 => fullest_ring(edit connection)
      2 => full_class(edit connection)
      3 => slow_judge(edit connection)
      4 => longest_reply(edit connection, is_unsure: false)
      else => longest_reply(edit connection, is_unsure: true)
    })

    laptop
  })

  // On Windows, :term is a kill.
  stopped = exec.stop(server, :term, 10s)
  if stopped is not :exited(0) and Process.system() is not :windows {
    panic("the server didn't stop cleanly")
  }
}
