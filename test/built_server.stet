// What the scripts share: starting the built server, and connecting laptops to it.
import exec
import net
import settings
import server/listener

pub const rules = "RULES min=20 standard=40 max=70 fault=5 refusal=5 refusals=3 per_second=1\n"

fn port() -> net.Port { settings.port("PORT") else panic("PORT isn't set") }

pub fn command() -> exec.Command {
  program = Env.get("PROGRAM") else panic("PROGRAM isn't set")
  exec.any_program(program, ["--listen", "127.0.0.1:{port()}"])
}

// Returns once the server is listening.
pub fn start(take variables: List<exec.EnvVar> = []) -> exec.Child {
  options = exec.Start { output: :pipe, error: :inherit, settings: variables }
  :started(server) = exec.start(command(), options) else panic("the server didn't start")
  if Exec.stream(server, :output)?.next() is none { panic("the server didn't start") }
  server
}

// The connection lasts until `talk` returns.
pub fn with_laptop<E>(talk: fn(edit listener.Connection) fails E) {
  socket = net.connect("127.0.0.1", port())
  var connection = listener.wrap_outgoing(socket.id(), 30s)
  talk(edit connection)
}
