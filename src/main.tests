// These tests run the real main on a simulated network, disk and clock.
import server/scenarios { power_loss, start, write_bytes }

with scenarios

const reporter_token = "reporter-0123456789abcdef"
const office_token = "office-0123456789abcdef"

fn with_server(scenario: fn()) {
  scenarios.run(
    main,
    settings: [
      "--listen",
      "127.0.0.1:8090",
      "REPORTER_TOKENS=mainframe:{reporter_token}",
      "OFFICE_TOKENS=ann:{office_token}",
    ],
    scenario,
  )
}

// Sends lines on the named connection, which stays open. Returns the replies, which are empty if
// there weren't any.
fn send(connection: Str, lines: Str) -> Text {
  write_bytes(connection, "{lines}\n", 10s).bytes().utf8_lossy().trim_end()
}

fn sign_in_reporter(connection: Str) {
  expect send(connection, "AUTH reporter {reporter_token}") == "OK"
}

fn sign_in_office(connection: Str) {
  expect send(connection, "AUTH office {office_token}") == "OK"
}

// The start of a report by one run of POST, and a time during that run.
const post = "POST 2020-03-02T01:00:00Z"
const soon = "2020-03-02T01:05:00Z"

test "a report may be repeated but not contradicted, even after a power failure" {
  with_server(() => {
    sign_in_reporter("before")
    expect send("before", "WRITE {post} 1 {soon} LEDGER") == "OK"

    power_loss()
    start([])
    sign_in_reporter("after")
    expect send("after", "WRITE {post} 1 {soon} OTHER") == "ERR conflict"
    expect send("after", "WRITE {post} 1 {soon} LEDGER") == "OK"
  })
}

test "a line that isn't a command closes the connection, and the lines after it aren't run" {
  with_server(() => {
    for name in ["stray", "job"] { sign_in_reporter(name) }
    reply = write_bytes("stray", "HELLO\nWRITE {post} 1 {soon} OTHER\n", 1s)
    expect reply.bytes() == "ERR unknown\n"
    expect reply.is_closed()
    expect send("job", "WRITE {post} 1 {soon} LEDGER") == "OK"
  })
}

test "nothing is done for a client without its role's token" {
  with_server(() => {
    first_lines: List<Text> = [
      "AUTH office {reporter_token}",
      "AUTH reporter {office_token}",
      "AUTH reporter wrong",
      "AUTH office",
      "VERSIONS LEDGER",
    ]
    for i, line in first_lines {
      reply = write_bytes("stranger-{i}", "{line}\nWRITE {post} 1 {soon} LEDGER\n", 1s)
      expect reply.bytes() == "ERR denied\n"
      expect reply.is_closed()
    }

    sign_in_office("office")
    expect send("office", "VERSIONS LEDGER") == "OK 0"
  })
}

test "a reporter only reports, and the office never does" {
  with_server(() => {
    sign_in_reporter("job")
    sign_in_office("office")
    expect send("job", "VERSIONS LEDGER") == "ERR forbidden"
    expect send("office", "WRITE {post} 1 {soon} LEDGER") == "ERR forbidden"
    expect send("office", "VERSIONS LEDGER") == "OK 0"
  })
}
