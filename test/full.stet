// Runs the built server with so little memory that it fills up, and a second one on the same port.
import exec
import net
import settings
import server/listener

const rules = "RULES min=20 standard=40 max=70 fault=5 refusal=5 refusals=3 per_second=1\n"

// Each laptop is allowed 2 MiB, so 64 MB can't hold this many.
const too_many = 33

fn ask(edit connection: listener.Connection, line: Str) -> Text {
  connection.send(line)
  connection.read_line(100).utf8_lossy()
}

// Connects laptops until one is turned away. Those that got in have to keep their places.
fn fill(port: net.Port, connected: Int) {
  if connected == too_many { panic("the server never filled up") }
  socket = net.connect("127.0.0.1", port)
  var connection = listener.wrap_outgoing(socket.id(), 30s)
  greeting = ask(edit connection, rules)
  if greeting == "ERROR server_full" and connected > 0 { return }
  if greeting != "OK" { panic("the server said {greeting}") }

  fill(port, connected + 1)
  if ask(edit connection, "TICK 1\n") != "OK" { panic("a laptop lost its place") }
}

fn main() {
  program = Env.get("PROGRAM") else panic("PROGRAM isn't set")
  port = settings.port("PORT") else panic("PORT isn't set")
  command = exec.any_program(program, ["--listen", "127.0.0.1:{port}"])
  little_memory = exec.EnvVar { name: "STET_MEMORY", value: "64M" }
  :started(server) = exec.start(command, exec.Start { output: :pipe, settings: [little_memory] })
    else panic("the server didn't start")
  if Exec.stream(server, :output)?.next() is none { panic("the server didn't start") }

  fill(port, 0)
  if exec.run(command, timeout: 30s).status is not :exited(1) {
    panic("a server that can't listen didn't exit with 1")
  }

  _ = exec.stop(server, :term, 10s)
}
