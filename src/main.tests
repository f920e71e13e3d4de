// These tests run the real main on a simulated network and clock.
import server/scenarios { checkpoint, send_sigterm, wait, write_bytes }

const setup = `{"compare":{"columns":{"old":["sku","name","price"],"new":["price","sku","name"],"key":["sku"]}}}`
const ready = `{"ready":{"key":["sku"],"compared":["price","name"]}}`

fn with_server(scenario: fn()) {
  scenarios.run(main, settings: ["--listen", "127.0.0.1:8090"], scenario)
}

// Sends lines on the named connection, and returns those that arrive within a second, followed by
// "closed" if the server has closed it.
fn send(connection: Str, lines: [Str]) -> List<Text> {
  reply = write_bytes(connection, lines.map(line => "{line}\n").join(""), 1s)
  var received: List<Text> = reply.bytes().utf8_lossy().lines().map(line => copy line)
  if reply.is_closed() { received.push("closed") }
  received
}

test "a setup is answered with the columns that will be compared" with scenarios {
  with_server(() => { expect send("job", [setup]) == [ready, "closed"] })
}

test "a setup that can't be used is refused" with scenarios {
  with_server(() => {
    expect send("a", ["hello"]) == [
      `{"error":{"code":"bad_message","message":"must be JSON, but has a syntax error at byte 0","line":1}}`,
      "closed",
    ]
    expect send("b", [setup.replace(`"price","sku"`, `"sku"`)]) == [
      `{"error":{"code":"bad_columns","message":"the new export has no column 'price'","line":1}}`,
      "closed",
    ]
  })
}

test "a silent job is told why it's dropped" with scenarios {
  with_server(() => {
    expect send("job", []) == []
    wait(60s)
    expect send("job", [])
      == [`{"error":{"code":"idle","message":"nothing arrived for 60s"}}`, "closed"]
  })
}
