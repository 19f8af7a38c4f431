// Handles one laptop's connection. Connections share nothing.
import net
import tasks
import server/listener
import ./protocol

const max_line_size = 256
const max_memory = 2 << 20

pub const options: listener.Options = listener.Options {
  idle_timeout: 10m,
  shutdown_timeout: 4s,
  limits: tasks.Limits { cpu: :per_slice(10s), memory: max_memory },
  files_per_connection: 0,
  memory_per_connection: max_memory,
}

pub fn handle_connection(edit connection: listener.Connection) {
  connection.mark_idle()
  first_line = connection.read_line(max_line_size)

  // Bad rules close the connection, since nothing after them could be scored.
  _ = protocol.read_rules(first_line) catch e { return connection.send("ERROR {e.reason()}\n") }
  connection.send("OK\n")
}

pub fn send_goodbye(socket: net.Conn, reason: listener.EndReason) {
  match reason {
    :full => _ = Net.write(socket, "ERROR server_full\n")
    :too_long => _ = Net.write(socket, "ERROR line_too_long\n")
    :draining | :idle | :stopped(_) | :closed | :aborted => {}
  }
}
