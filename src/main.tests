// These tests run the real main on a simulated network.
import server/scenarios { write_bytes }

const rules_line = "RULES min=20 standard=40 max=70 fault=5 refusal=5 refusals=3 per_second=1\n"

fn with_server(scenario: fn()) {
  scenarios.run(main, settings: ["--listen", "127.0.0.1:8090"], scenario)
}

// Sends text on the named connection, which stays open, and returns what arrives within a second.
fn send(connection: Str, text: Str) -> Text {
  write_bytes(connection, text, 1s).bytes().utf8_lossy()
}

test "a connection begins with the rules, and is closed if they're bad" with scenarios {
  with_server(() => {
    expect send("a", rules_line) == "OK\n"

    reply = write_bytes("b", "RULES min=20\n{rules_line}", 1s)
    expect reply.bytes() == "ERROR missing_rule standard\n"
    expect reply.is_closed()
  })
}

test "a line that's too long closes the connection" with scenarios {
  with_server(() => {
    reply = write_bytes("a", "{"x".repeat(257)}\n", 1s)
    expect reply.bytes() == "ERROR line_too_long\n"
    expect reply.is_closed()
  })
}
