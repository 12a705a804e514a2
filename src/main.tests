// These tests run the real main on a simulated network, disk and clock.
import server/scenarios { power_loss, start, write_bytes }

with scenarios

fn with_server(scenario: fn()) {
  scenarios.run(main, settings: ["--listen", "127.0.0.1:8090"], scenario)
}

// Sends lines on the named connection, which stays open. Returns the replies, which are empty if
// there weren't any.
fn send(connection: Str, lines: Str) -> Text {
  write_bytes(connection, "{lines}\n", 10s).bytes().utf8_lossy().trim_end()
}

// The start of a report by one run of POST, and a time during that run.
const post = "POST 2020-03-02T01:00:00Z"
const soon = "2020-03-02T01:05:00Z"

test "a report may be repeated but not contradicted, even after a power failure" {
  with_server(() => {
    expect send("before", "WRITE {post} 1 {soon} LEDGER") == "OK"

    power_loss()
    start([])
    expect send("after", "WRITE {post} 1 {soon} OTHER") == "ERR conflict"
    expect send("after", "WRITE {post} 1 {soon} LEDGER") == "OK"
  })
}

test "a line that isn't a command closes the connection, and the lines after it aren't run" {
  with_server(() => {
    reply = write_bytes("stray", "HELLO\nWRITE {post} 1 {soon} OTHER\n", 1s)
    expect reply.bytes() == "ERR unknown\n"
    expect reply.is_closed()
    expect send("job", "WRITE {post} 1 {soon} LEDGER") == "OK"
  })
}
