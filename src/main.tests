// These tests run the real main on a simulated network and clock.
import json
import net
import tasks
import server/scenarios { checkpoint, send_sigterm, wait, write_bytes }
import ./helpers { bad_urls, submission }
import ./protocol

fn with_server(scenario: fn()) {
  scenarios.run(main, settings: ["--listen", "127.0.0.1:8090"], scenario)
}

// Sends lines on the named connection, which stays open, and returns the lines that come back.
fn send(connection: Str, lines: [Str]) -> List<Text> {
  request = lines.map(line => "{line}\n").join("")
  write_bytes(connection, request, 1s).bytes().utf8_lossy().lines().map(line => "{line}")
}

// Returns the most telling members of each reply, as in "rejected 2 no_template".
fn summarize(replies: [Text]) -> List<Text> {
  var summaries = List<Text>()
  for reply in replies {
    document = json.parse(reply)
    var words = List<Text>()
    for name in ["type", "record", "version", "reason", "text"] {
      if document.root().get(name) is some(node) { words.push(node.as_text() else node.json()) }
    }

    summaries.push(words.join(" "))
  }

  summaries
}

// A request that submits a template with one field, `name`.
fn template(version: Int, body: Str) -> Text { "template {submission("name:text", body, version)}" }

const ann = `record {"name": "Ann"}`

test "each request gets its reply" with scenarios {
  with_server(() => {
    requests: List<Text> = [
      template(1, `Dear {nmae}`),
      template(1, "Dear \{name},\nHello."),
      "switch 1",
      ann,
      `record {}`,
    ]
    expect send("a", requests) == [
      `{"type":"refused","mistakes":[{"line":1,"column":6,"message":"nmae isn't a declared field"}]}`,
      `{"type":"accepted","version":1,"unused":[]}`,
      `{"type":"switched","version":1,"from_record":1}`,
      `{"type":"letter","record":1,"version":1,"text":"Dear Ann,\nHello."}`,
      `{"type":"rejected","record":2,"version":1,"reason":"missing","missing":["name"],"message":"the letter needs values that the record lacks"}`,
    ]
  })
}

test "a table's replies name its columns and its rows" with scenarios {
  with_server(() => {
    requests: List<Text> = [
      `template {"version":1,"output":"text","currency":"€","fields":{"t":{"no":"text","due":"money"}},"body":"{each t}{t.due} {end}= {total t.due}"}`,
      "switch 1",
      `record {"t":[{"due":"1"},{}]}`,
      `record {"t":[{"due":"1"},{"due":1}]}`,
      `record {"t":[{"due":"1000"},{"due":"-0.5"}]}`,
    ]
    replies = send("a", requests)
    expect replies[0] == `{"type":"accepted","version":1,"unused":["t.no"]}`
    expect replies[2].contains(`"missing":["t[2].due"]`)
    expect replies[3].contains("t[2].due")
    expect summarize(replies[2..])
      == ["rejected 1 1 missing", "rejected 2 1 invalid", "letter 3 1 €1,000.00 -€0.50 = €999.50"]
  })
}

test "a bad link rejects just its own record" with scenarios {
  with_server(() => {
    source = submission("url:text", `<a href='{url}'>`, output: "html")
    _ = send("a", ["template {source}", "switch 1"])
    replies = send("a", [`record {"url":"javascript:pay()"}`, `record {"url":"https://b"}`])
    expect replies == [
      `{"type":"rejected","record":1,"version":1,"reason":"invalid","message":"url is a link, so it must begin with https://, http://, mailto: or tel:, have more after that, and have no space, tab or line break inside it"}`,
      `{"type":"letter","record":2,"version":1,"text":"<a href='https://b'>"}`,
    ]
  })
}

const pay = `<a href="{pay_url}">Pay</a>`

// Returns the reply to a record that has this URL for its link.
fn reply_to_link(url: Str) -> Text {
  source = submission("pay_url:text", pay, output: "html")
  values = json.object().text("pay_url", url).finish()
  send("a", ["template {source}", "switch 1", "record {values}"])[2]
}

test "a record with a bad link is invalid, and the message names the link" with scenarios {
  url = each(bad_urls)
  with_server(() => {
    reply = reply_to_link(url)
    expect summarize([reply]) == ["rejected 1 1 invalid"]
    expect reply.contains(`"message":"pay_url is a link`)
  })
}

test "a web, mail or telephone URL is linked to as it's given" with scenarios {
  url = each(
    "HTTPS://Pay.example/7",
    "http://pay.example/7",
    "mailto:billing@pay.example",
    "tel:+15550100",
  )
  with_server(() => {
    expect summarize([reply_to_link(url)]) == ["letter 1 1 <a href=\"{url}\">Pay</a>"]
  })
}

test "spaces and line breaks at a link's ends are trimmed" with scenarios {
  with_server(() => {
    expect summarize([reply_to_link(" https://pay.example/a%20b\r\n")])
      == [`letter 1 1 <a href="https://pay.example/a%20b">Pay</a>`]
  })
}

test "only a link that's in the letter counts, and a missing value comes first" with scenarios {
  body = `{name}: {if online}<a href="{u}">Pay</a>{else}{u}{end}`
  with_server(() => {
    source = submission("u:text online:flag name:text", body, output: "html")
    _ = send("a", ["template {source}", "switch 1"])
    replies = send("a", [
      `record {"name":"Ann","u":"by\npost","online":false}`,
      `record {"name":"Ann","u":"by\npost","online":true}`,
      `record {"u":"by\npost","online":true}`,
    ])
    expect summarize(replies)
      == ["letter 1 1 Ann: by post", "rejected 2 1 invalid", "rejected 3 1 missing"]
    expect replies[2].contains(`"missing":["name"]`)
  })
}

test "a bad record doesn't disturb the next" with scenarios {
  bad = each(`record {"name":`, `record`, `record {"name": 1}`, `record {"name": "B", "x": 1}`)
  with_server(() => {
    _ = send("a", [template(1, `{name}`), "switch 1"])
    expect summarize(send("a", [ann, bad, `record {}`, ann]))
      == ["letter 1 1 Ann", "rejected 2 1 invalid", "rejected 3 1 missing", "letter 4 1 Ann"]
  })
}

test "a revision takes over at its marker, and not before" with scenarios {
  with_server(() => {
    expect summarize(send("a", [template(1, `Hi {name}`), ann, "switch 1", ann]))
      == ["accepted 1", "rejected 1 no_template", "switched 1", "letter 2 1 Hi Ann"]
    expect summarize(send("a", [template(2, `Dear {name}`), ann, "switch 2", ann]))
      == ["accepted 2", "letter 3 1 Hi Ann", "switched 2", "letter 4 2 Dear Ann"]
  })
}

test "the marker of a refused revision halts the stream until one succeeds" with scenarios {
  (revision, marker) =
    each((template(2, `{nmae}`), "switch 2"), (template(1, "Reused"), "switch 1"))
  with_server(() => {
    _ = send("a", [template(1, `Hi {name}`), "switch 1"])
    expect summarize(send("a", [revision, ann, marker, ann]))
      == ["refused", "letter 1 1 Hi Ann", "halted", "rejected 2 no_template"]
    expect summarize(send("a", [template(2, `Dear {name}`), "switch 2", ann]))
      == ["accepted 2", "switched 2", "letter 3 2 Dear Ann"]
  })
}

test "a marker that names anything but the last submission halts the stream" with scenarios {
  marker = each("switch 1", "switch 3", "switch", "switch two", "switch 2 3")
  with_server(() => {
    _ = send("a", [template(1, `Hi {name}`), "switch 1", template(2, `Dear {name}`)])
    expect summarize(send("a", [marker, ann])) == ["halted", "rejected 1 no_template"]
  })
}

test "a line that's too long gets the reply for its verb, and the stream goes on" with scenarios {
  (request, expected) = each(
    (ann, "rejected 1 1 invalid, letter 2 1 Ann"),
    (template(2, "New"), "refused, letter 1 1 Ann"),
    ("switch 1", "halted, rejected 1 no_template"),
  )
  with_server(() => {
    _ = send("a", [template(1, `{name}`), "switch 1"])
    too_long = request.pad_end(protocol.max_line_size + 1)
    expect summarize(send("a", [too_long, ann])).join(", ") == expected
  })
}

test "a browser's request gets no answer" with scenarios {
  with_server(() => {
    reply = write_bytes("a", "POST / HTTP/1.1\r\nHost: x\r\n\r\nrecord \{}\n", 1s)
    expect reply.bytes() == "" and reply.is_closed()
  })
}

test "streams that run at the same time stay apart" with scenarios {
  with_server(() => {
    replies = simulate(only: [], () => tasks.map_index(3, i => {
      _ = send("client-{i}", [template(1, "team {i}: \{name}"), "switch 1"])
      send("client-{i}", ["record \{\"name\": \"customer {i}\"}"])
    }))

    for i, reply in replies {
      expect summarize(reply) == ["letter 1 1 team {i}: customer {i}"]
    }
  })
}

test "records are rejected, in order, while there's no template" with scenarios {
  with_server(() => {
    expect summarize(send("a", [`record {}`, `record {}`]))
      == ["rejected 1 no_template", "rejected 2 no_template"]
    expect summarize(send("b", [`record {}`])) == ["rejected 1 no_template"]
  })
}

test "end closes the connection" with scenarios {
  with_server(() => {
    reply = write_bytes("a", "end\r\n", 1s)
    expect reply.bytes() == `{"type":"closed","reason":"end"}` + "\n"
    expect reply.is_closed()
  })
}

test "nothing is answered after a line that isn't a command" with scenarios {
  line = each("swich 2", "", "RECORD \{}")
  with_server(() => {
    expect summarize(send("a", [line, `record {}`])) == ["closed unknown_command"]
  })
}

test "a silent client is told why it's dropped" with scenarios {
  with_server(() => {
    _ = send("a", [`record {}`])
    wait(61s)
    expect summarize(send("a", [])) == ["closed idle"]
  })
}

test "a client that takes over a minute to send one line is closed as idle" with scenarios {
  with_server(() => {
    for byte in `record {"name":"Annabelle Lee"}`.bytes[..12] {
      expect write_bytes("a", [byte], 0s).bytes() == ""
      wait(5s)
    }

    wait(1s)
    expect send("a", []) == [`{"type":"closed","reason":"idle"}`]
  })
}

test "a shutdown doesn't wait for an idle client" with scenarios {
  with_server(() => {
    _ = send("a", [`record {}`])
    since = checkpoint()
    send_sigterm()
    expect since.exit_codes() == [0]
    expect checkpoint().at - since.at < 1000
    expect summarize(send("a", [])) == ["closed shutting_down"]
  })
}

// ## Clients that take their time

// Starts a stream of long letters. `send` always reads, and with a socket a test chooses when to.
fn start_batch() -> net.Conn {
  :ok(socket) = Net.connect("127.0.0.1", scenarios.port) else panic("the server is listening")
  expect Net.write(socket, "{template(1, `{name}`.pad_end(20_000))}\nswitch 1\n") is :sent
  socket
}

// Reads until the connection ends, and waits for `pause` after each 64 KB.
fn read_replies(socket: net.Conn, pause: Duration = 0s) -> List<Text> {
  var received = List<u8>()
  while Net.read(socket, edit received, 64 << 10) is :ok(_) { wait(pause) }

  received.utf8_lossy().lines().map(line => "{line}")
}

fn expect_whole_batch(replies: [Text], count: Int) {
  expect replies.size == count + 3
  for number in 1..=count {
    expect summarize([replies[number + 1]])[0].trim() == "letter {number} 1 Ann"
  }

  expect summarize(replies.last_items(1)) == ["closed end"]
}

test "a client may take minutes to send its batch before it reads" with scenarios {
  with_server(() => {
    socket = start_batch()
    for _ in 0..100 {
      expect Net.write(socket, "{ann}\n") is :sent
      wait(2s)
    }

    expect Net.write(socket, "end\n") is :sent
    expect_whole_batch(read_replies(socket), 100)
  })
}

// The client is never silent for a minute while it has more to send.
type SendPause = Int where 0 <= it <= 59  // seconds
type ReadPause = Int where 0 <= it <= 50  // minutes
type BatchSize = Int where 1 <= it <= 12

test "every record is answered, at whatever pace its client sends and reads" (
  count: BatchSize,
  send_pause: SendPause,
  read_pause: ReadPause,
  shuts_down: Bool,
) with scenarios {
  with_server(() => {
    socket = start_batch()
    for _ in 0..count {
      wait(1s * send_pause)
      expect Net.write(socket, "{ann}\n") is :sent
    }

    expect Net.write(socket, "end\n") is :sent
    if shuts_down { Net.shutdown(socket) }
    expect_whole_batch(read_replies(socket, 1m * read_pause), count)
  })
}

test "a client that reads nothing is kept for an hour, and no longer" with scenarios {
  (pause, is_kept) = each((59m, true), (61m, false))
  with_server(() => {
    socket = start_batch()
    expect Net.write(socket, "{ann}\n".repeat(12)) is :sent
    wait(pause)
    expect (Net.write(socket, "end\n") is :sent) == is_kept
  })
}

// ## A shutdown in the middle of a batch

// Summarizes what a client reads if the shutdown begins after `delay`.
fn read_through_shutdown(socket: net.Conn, pause: Duration, delay: Duration) -> List<Text> {
  (replies, _) = tasks.all(
    () => read_replies(socket, pause),
    () => {
      wait(delay)
      send_sigterm()
    },
  )

  summarize(replies).map(summary => "{summary.trim()}")
}

test "a client that's still reading a long batch is told of a shutdown" with scenarios {
  with_server(() => {
    socket = start_batch()
    expect Net.write(socket, "{ann}\n".repeat(200)) is :sent
    expect read_through_shutdown(socket, 100ms, 1s).last() == "closed shutting_down"
  })
}

type Backlog = Int where 0 <= it <= 80      // records
type ShortPause = Int where 0 <= it <= 500  // milliseconds

test "whenever a shutdown comes, a client that reads gets whole letters and then the reason" (
  count: Backlog,
  read_pause: ShortPause,
  delay: ShortPause,
  is_within_line: Bool,
) with scenarios {
  with_server(() => {
    socket = start_batch()
    expect Net.write(socket, "{ann}\n".repeat(count)) is :sent
    if is_within_line { expect Net.write(socket, ann) is :sent }
    since = checkpoint()
    replies = read_through_shutdown(socket, 1ms * read_pause, 1ms * delay)

    expect since.exit_codes() == [0]
    answers = ["accepted 1", "switched 1"] + List.filled_by(count, i => "letter {i + 1} 1 Ann")
    expect replies == answers.first_items(replies.size - 1) + ["closed shutting_down"]
    if delay > 0 { expect replies.size >= 3 }  // The template and its marker came in good time.
  })
}
