// These tests run the real main on a simulated network and clock.
import json
import server/scenarios { checkpoint, send_sigterm, wait, write_bytes }

fn with_server(scenario: fn()) {
  scenarios.run(main, settings: ["--listen", "127.0.0.1:8090"], scenario)
}

// Sends lines on the named connection, which stays open, and returns the lines that come back.
fn send(connection: Str, lines: [Str]) -> List<Text> {
  request = lines.map(line => "{line}\n").join("")
  write_bytes(connection, request, 1s).bytes().utf8_lossy().lines().map(line => "{line}")
}

// Returns the most telling members of each reply, as in "rejected 2 no_template".
fn summarize(replies: [Text]) -> List<Text> {
  var summaries = List<Text>()
  for reply in replies {
    document = json.parse(reply)
    var words = List<Text>()
    for name in ["type", "record", "reason"] {
      if document.root().get(name) is some(node) { words.push(node.as_text() else node.json()) }
    }

    summaries.push(words.join(" "))
  }

  summaries
}

test "records are rejected, in order, while there's no template" with scenarios {
  with_server(() => {
    expect summarize(send("a", [`record {}`, `record {}`]))
      == ["rejected 1 no_template", "rejected 2 no_template"]
    expect summarize(send("b", [`record {}`])) == ["rejected 1 no_template"]
  })
}

test "end closes the connection" with scenarios {
  with_server(() => {
    reply = write_bytes("a", "end\r\n", 1s)
    expect reply.bytes() == `{"type":"closed","reason":"end"}` + "\n"
    expect reply.is_closed()
  })
}

test "nothing is answered after a line that isn't a command" with scenarios {
  line = each("swich 2", "", "RECORD \{}")
  with_server(() => {
    expect summarize(send("a", [line, `record {}`])) == ["closed unknown_command"]
  })
}

test "a silent client is told why it's dropped" with scenarios {
  with_server(() => {
    _ = send("a", [`record {}`])
    wait(61s)
    expect summarize(send("a", [])) == ["closed idle"]
  })
}

test "a shutdown doesn't wait for an idle client" with scenarios {
  with_server(() => {
    _ = send("a", [`record {}`])
    since = checkpoint()
    send_sigterm()
    expect since.exit_codes() == [0]
    expect checkpoint().at - since.at < 1000
    expect summarize(send("a", [])) == ["closed shutting_down"]
  })
}
