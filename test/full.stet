// Runs the built server with so little memory that it fills up, and a second one on the same port.
import exec
import server/listener
import ./built_server { rules }

// Each laptop is allowed 2 MiB, so 64 MB can't hold this many.
const too_many = 33

fn ask(edit connection: listener.Connection, line: Str) -> Text {
  connection.send(line)
  connection.read_line(100).utf8_lossy()
}

// Connects laptops until one is turned away. Those that got in have to keep their places.
fn fill(connected: Int) {
  if connected == too_many { panic("the server never filled up") }
  built_server.with_laptop((edit connection) => {
    greeting = ask(edit connection, rules)
    if greeting == "ERROR server_full" and connected > 0 { return }
    if greeting != "OK" { panic("the server said {greeting}") }

    fill(connected + 1)
    if ask(edit connection, "TICK 1\n") != "OK" { panic("a laptop lost its place") }
  })
}

fn main() {
  server = built_server.start([exec.EnvVar { name: "STET_MEMORY", value: "64M" }])
  fill(0)
  if exec.run(built_server.command(), timeout: 30s).status is not :exited(1) {
    panic("a server that can't listen didn't exit with 1")
  }

  _ = exec.stop(server, :term, 10s)
}
