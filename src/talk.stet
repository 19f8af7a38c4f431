// Handles one laptop's connection. Connections share nothing.
import net
import tasks
import server/listener
import ./protocol
import ./replies
import ./ring { Ring }

const max_line_size = 256
const max_memory = 2 << 20

pub const options: listener.Options = listener.Options {
  idle_timeout: 10m,
  shutdown_timeout: 4s,
  limits: tasks.Limits { cpu: :per_slice(10s), memory: max_memory },
  files_per_connection: 0,
  memory_per_connection: max_memory,
}

pub fn handle_connection(edit connection: listener.Connection) {
  connection.mark_idle()
  first_line = connection.read_line(max_line_size)

  // Bad rules close the connection, since nothing after them could be scored.
  rules = protocol.read_rules(first_line) catch e { return connection.send("ERROR {e.reason()}\n") }
  connection.send("OK\n")

  var this_ring = Ring(rules)
  loop {
    connection.mark_idle()
    line = connection.read_line(max_line_size)
    connection.send(answer(edit this_ring, line))
  }
}

// A bad line leaves the connection open, since a dog may be halfway round the course.
fn answer(edit this_ring: Ring, line: [u8]) -> Text {
  proved require this_ring.is_at_rest()
  claim this_ring.is_at_rest()

  event = protocol.read_event(line) else return "ERROR bad_line\n"
  notices = this_ring.handle(event) catch rejection { return "ERROR {rejection.name}\n" }

  var reply = ""
  for notice in notices { reply.add("{replies.line(notice)}\n") }
  reply + "OK\n"
}

pub fn send_goodbye(socket: net.Conn, reason: listener.EndReason) {
  match reason {
    :full => _ = Net.write(socket, "ERROR server_full\n")
    :too_long => _ = Net.write(socket, "ERROR line_too_long\n")
    :draining | :idle | :stopped(_) | :closed | :aborted => {}
  }
}
