// The connection itself. These tests run the real main on a simulated network, as do those in
// dialogues/, which check what's said on it.
import tasks
import server/scenarios { checkpoint, close, send_sigterm, write_bytes }

pub const rules_line = "RULES min=20 standard=40 max=70 fault=5 refusal=5 refusals=3 per_second=1\n"

pub fn with_server(scenario: fn()) {
  scenarios.run(main, settings: ["--listen", "127.0.0.1:8090"], scenario)
}

// Sends text on the named connection, which stays open, and returns what arrives within a second.
pub fn send(connection: Str, text: Str) -> Text {
  write_bytes(connection, text, 1s).bytes().utf8_lossy()
}

// ## Reading lines

test "a connection begins with the rules, and is closed if they're bad" with scenarios {
  with_server(() => {
    expect send("a", rules_line) == "OK\n"

    reply = write_bytes("b", "RULES min=20\n{rules_line}", 1s)
    expect reply.bytes() == "ERROR missing_rule standard\n"
    expect reply.is_closed()
  })
}

test "a line that's too long closes the connection" with scenarios {
  with_server(() => {
    reply = write_bytes("a", "{"x".repeat(257)}\n", 1s)
    expect reply.bytes() == "ERROR line_too_long\n"
    expect reply.is_closed()
  })
}

test "a line may have 256 bytes, and may end with CR LF" with scenarios {
  with_server(() => {
    expect send("laptop", "{rules_line.trim().pad_end(256)}\r\n") == "OK\n"
    expect send("laptop", "{"TICK 1".pad_end(256)}\r\n") == "OK\n"
    expect send("laptop", "{"TICK 2".pad_end(257)}\n") == "ERROR line_too_long\n"
  })
}

test "a line that arrives in pieces is read whole" with scenarios {
  with_server(() => {
    expect send("laptop", "{rules_line}CALL 10 17\nFAULT 1") == "OK\nOK\n"
    expect send("laptop", "8\n") == "SIGNAL run=1 dog=17 kind=fault at=18.000\nOK\n"
  })
}

// ## Several laptops

test "laptops that send at once each have their own ring" with scenarios {
  with_server(() => {
    replies = simulate(only: [], () => tasks.map_index(3, i => {
      send("ring-{i}", "{rules_line}CALL {30 - i} {i}\n") + send("ring-{i}", "END\n")
    }))

    for i, reply in replies {
      expect reply == "OK\nOK\nNEED_HAND_TIME run=1 dog={i} missed=both\nOK\n"
    }
  })
}

test "a laptop that reconnects and sends its lines again gets the same answers" with scenarios {
  with_server(() => {
    lines = "{rules_line}CALL 10 17\nCALL 60 4\nTICK 70\n"
    before = send("laptop", lines)
    expect before.contains("NEED_HAND_TIME run=1 dog=17")
    close("laptop")
    expect send("laptop", lines) == before
  })
}

// ## Closing

test "a connection is closed after ten minutes of silence, and no sooner" with scenarios {
  with_server(() => {
    expect send("laptop", rules_line) == "OK\n"
    expect not write_bytes("laptop", "", 595s).is_closed()
    expect send("laptop", "TICK 1\n") == "OK\n"
    expect write_bytes("laptop", "", 605s).is_closed()
  })
}

test "a shutdown doesn't wait for an idle laptop" with scenarios {
  with_server(() => {
    expect send("laptop", rules_line) == "OK\n"
    since = checkpoint()
    send_sigterm()
    expect since.exit_codes() == [0]
    elapsed_ms = checkpoint().at - since.at
    expect elapsed_ms < 1000
  })
}
