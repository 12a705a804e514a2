// These tests run the real main on a simulated network, disk and clock.
import tasks
import time
import server/scenarios { power_loss, set_disk_fault, start, write_bytes }
import ./examples { whole_run }

with scenarios

const reporter_token = "reporter-0123456789abcdef"
const office_token = "office-0123456789abcdef"
const reporter_setting = "REPORTER_TOKENS=mainframe:" + reporter_token
const office_setting = "OFFICE_TOKENS=ann:" + office_token

fn with_server(scenario: fn()) {
  scenarios.run(
    main,
    settings: ["--listen", "127.0.0.1:8090", "--cycle-days", "2", reporter_setting, office_setting],
    scenario,
  )
}

// Sends lines on the named connection, which stays open. Returns the replies, which are empty if
// there weren't any.
fn send(connection: Str, lines: Str) -> Text {
  write_bytes(connection, "{lines}\n", 10s).bytes().utf8_lossy().trim_end()
}

fn send_accepted(connection: Str, lines: Str) {
  expect send(connection, lines).lines() == lines.lines().map(_ => "OK")
}

fn sign_in_reporter(connection: Str) {
  expect send(connection, "AUTH reporter {reporter_token}") == "OK"
}

fn sign_in_office(connection: Str) {
  expect send(connection, "AUTH office {office_token}") == "OK"
}

// The start of a report by one run of POST, and a time during that run.
const post = "POST 2020-03-02T01:00:00Z"
const soon = "2020-03-02T01:05:00Z"

test "a report may be repeated but not contradicted, even after a power failure" {
  with_server(() => {
    sign_in_reporter("before")
    expect send("before", "WRITE {post} 1 {soon} LEDGER") == "OK"

    power_loss()
    start([])
    sign_in_reporter("after")
    expect send("after", "WRITE {post} 1 {soon} OTHER") == "ERR conflict"
    expect send("after", "WRITE {post} 1 {soon} LEDGER") == "OK"
  })
}

test "a line that isn't a command closes the connection, and the lines after it aren't run" {
  with_server(() => {
    for name in ["stray", "job"] { sign_in_reporter(name) }
    reply = write_bytes("stray", "HELLO\nWRITE {post} 1 {soon} OTHER\n", 1s)
    expect reply.bytes() == "ERR unknown\n"
    expect reply.is_closed()
    expect send("job", "WRITE {post} 1 {soon} LEDGER") == "OK"
  })
}

test "nothing is done for a client without its role's token" {
  with_server(() => {
    first_lines: List<Text> = [
      "AUTH office {reporter_token}",
      "AUTH reporter {office_token}",
      "AUTH reporter wrong",
      "AUTH office",
      "VERSIONS LEDGER",
    ]
    for i, line in first_lines {
      reply = write_bytes("stranger-{i}", "{line}\nWRITE {post} 1 {soon} LEDGER\n", 1s)
      expect reply.bytes() == "ERR denied\n"
      expect reply.is_closed()
    }

    sign_in_office("office")
    expect send("office", "VERSIONS LEDGER") == "OK 0"
  })
}

test "a reporter only reports, and the office never does" {
  with_server(() => {
    sign_in_reporter("job")
    sign_in_office("office")
    expect send("job", "VERSIONS LEDGER") == "ERR forbidden"
    expect send("job", "ANCESTRY REPORT BRIEF") == "ERR forbidden"
    for command in ["WAIVE {post}", "FINAL LEDGER", "UNFINAL LEDGER"] {
      expect send("job", command) == "ERR forbidden"
    }

    expect send("office", "WRITE {post} 1 {soon} LEDGER") == "ERR forbidden"
    expect send("office", "VERSIONS LEDGER") == "OK 0"
  })
}

test "reports that arrive together are answered in order, each by itself" {
  with_server(() => {
    sign_in_reporter("job")
    replies = send(
      "job",
      """
        WRITE {post} 1 {soon} LEDGER
        WRITE {post} 1 {soon} OTHER
        WRITE {post} 2 {soon}
        END {post} 2 {soon}
        {"W".repeat(5_000)}
        """,
    )
    expect replies == "OK\nERR conflict\nERR args\nOK\nERR long"
  })
}

test "of two reporters that contradict each other at once, one is refused and leaves no trace" {
  with_server(() => {
    files: List<Text> = ["A", "B"]
    for file in files { sign_in_reporter(file) }
    replies = simulate(only: [], () => {
      tasks.map(files, file => send(file, "WRITE {post} 1 {soon} {file}"))
    })

    expect replies.sorted() == ["ERR conflict", "OK"]

    sign_in_office("office")
    for i, file in files {
      expect (send("office", "VERSIONS {file}") == "OK 0") == (replies[i] != "OK")
    }
  })
}

test "a report that can't be saved isn't confirmed, and can be sent again" {
  with_server(() => {
    for name in ["first", "second"] { sign_in_reporter(name) }
    sign_in_office("office")
    set_disk_fault(:full)
    expect send("first", "WRITE {post} 1 {soon} LEDGER") == "ERR down"
    expect send("office", "VERSIONS LEDGER") == "OK 0"

    set_disk_fault(:ok)
    expect send("second", "WRITE {post} 1 {soon} LEDGER") == "OK"
  })
}

fn expect_rename_whole_or_dropped(reply: Str) {
  // If it wasn't confirmed, its save may still be under way, and could land between two queries.
  if reply != "OK" { scenarios.wait(1m) }

  sign_in_office("office")
  headings = ["RUN {post}", "VERSIONS TMP", "VERSIONS LEDGER"].map(
    query => "{send("office", query).lines()[0]}"
  )
  was_saved = headings == ["OK 1", "OK 1", "OK 1"]
  was_dropped = headings == ["ERR missing", "OK 0", "OK 0"]
  expect was_saved or (was_dropped and reply != "OK")
}

// This runs many times, each with a different fault inside `simulate`: a crash, a power loss, a
// full disk or a failed sync, at each write and sync in turn.
test "whatever fails, a rename is saved whole or not at all, and a confirmed one is kept" {
  with_server(() => {
    sign_in_reporter("job")
    reply = simulate(() => send("job", "RENAME {post} 1 {soon} TMP LEDGER"))
    expect_rename_whole_or_dropped(reply)
  })
}

test "a rename is saved whole or not at all if its connection is reset during a slow flush" {
  with_server(() => {
    sign_in_reporter("job")
    reply = simulate(
      replay: "random_fault(step, 1), random_fault(step, 2), random_fault(step, 7), order(3313819648), dice(291584)",
      () => send("job", "RENAME {post} 1 {soon} TMP LEDGER"),
    )
    expect_rename_whole_or_dropped(reply)
  })
}

fn send_output_of(connection: Str, job: Str, started: Str) {
  send_accepted(connection, whole_run(job, started, ["WRITE {job}.OUT"], pace: 0s).join("\n"))
}

test "a final output outlasts a power failure, and the cycle is the one that was set" {
  with_server(() => {
    sign_in_reporter("job")
    sign_in_office("before")
    for started in ["2020-03-01T01:00:00Z", "2020-03-03T01:00:00Z"] {
      for job in ["PRINT", "TELEX"] { send_output_of("job", job, started) }
    }

    expect send("before", "UNUSED\nFINAL PRINT.OUT") == "ERR no_finals\nOK"

    power_loss()
    start([])
    sign_in_office("after")
    expect send("after", "UNUSED") == "OK 1\n1 TELEX watched=2d last_run=2020-03-03T01:00:00Z"
  })
}

test "by default a job is unused after 366 days with no silence over four, and not a moment sooner" {
  silence = each(4 * 24h, 4 * 24h + 1us)
  with_server(() => {
    start(["--listen", "127.0.0.1:8090"])
    sign_in_reporter("job")
    sign_in_office("office")
    expect send("office", "FINAL PRINT.OUT") == "OK"

    first = Moment.from_seconds(1_577_836_800)  // 2020-01-01
    send_output_of("job", "TELEX", "{first}")
    for i in 0..91 {
      send_output_of("job", "PRINT", "{first + silence + 4 * 24h * i}")
    }

    send_output_of("job", "PRINT", "{first + 366 * 24h - 1us}")
    expect send("office", "UNUSED") == "OK 0"

    send_output_of("job", "PRINT", "{first + 366 * 24h}")
    listed = "OK 1\n1 TELEX watched=366d last_run=2020-01-01T00:00:00Z"
    expect send("office", "UNUSED") == if silence == 4 * 24h { listed } else { "OK 0" }
  })
}

test "a week between runs only counts as watching if --max-quiet-days allows it" {
  days = each(7, 6)
  with_server(() => {
    start(["--listen", "127.0.0.1:8090", "--cycle-days", "7", "--max-quiet-days", "{days}"])
    sign_in_reporter("job")
    sign_in_office("office")
    for started in ["2T01:00", "9T01:00"] {
      night =
        whole_run("PRINT", started, ["WRITE REPORT"]) + whole_run("TELEX", started, ["WRITE WIRE"])
      send_accepted("job", night.join("\n"))
    }

    send_accepted("office", "FINAL REPORT")
    listed = "OK 1\n1 TELEX watched=7d last_run=2026-03-09T01:00:00Z"
    expect send("office", "UNUSED") == if days == 7 { listed } else { "OK 0" }
  })
}

test "the server won't start with --max-quiet-days 0" {
  scenarios.run(main, autostart: false, settings: [reporter_setting, office_setting], () => {
    outcome = scenarios.run_command("--listen 127.0.0.1:8090 --cycle-days 7 --max-quiet-days 0")
    expect outcome.exit_code == 2 and outcome.stderr.contains("--max-quiet-days")
  })
}

// Declares REPORT final an hour from now, and returns the time that FINALS then gives for it.
fn declared_in_an_hour(connection: Str) -> Moment {
  scenarios.wait(1h)
  sign_in_office(connection)
  send_accepted(connection, "FINAL REPORT")
  ["OK", "1", "REPORT", declared, "unseen"] = send(connection, "FINALS").words().list() else {
    panic("REPORT is the only final output")
  }

  time.parse(declared.trim_prefix("declared=")) else panic("it's a time")
}

test "a final output keeps the time when it was first declared, until it's withdrawn" {
  with_server(() => {
    first = declared_in_an_hour("first")
    expect Clock.now() - 1s < first <= Clock.now()
    expect declared_in_an_hour("again") == first

    send_accepted("again", "UNFINAL REPORT")
    renewed = declared_in_an_hour("anew")
    expect Clock.now() - 1s < renewed <= Clock.now()
  })
}

test "times may have an offset and a fraction of a second, and are given back in UTC" {
  with_server(() => {
    sign_in_reporter("job")
    sign_in_office("office")
    send_accepted(
      "job",
      """
        WRITE POST 2026-03-01T20:00:00-05:00 1 2026-03-01T20:10:00.25-05:00 LEDGER
        READ PRINT 2026-03-02T01:10:00Z 1 2026-03-02T01:10:00.750001Z LEDGER
        """,
    )
    expect send("office", "VERSIONS LEDGER\nLUCKY WITHIN 0") == """
      OK 1
      2026-03-02T01:10:00.250Z writer=POST/2026-03-02T01:00:00Z written=2026-03-02T01:10:00.250Z
      OK 1
      PRINT early first=POST then=PRINT count=1 margin=0.500001s file=LEDGER read=2026-03-02T01:10:00.750001Z slack=-0.25s
      """
  })
}

test "a line may end with CR and LF, and one that never ends is dropped after 30 s" {
  with_server(() => {
    sign_in_reporter("job")
    run = "2026-03-02T01:00:00Z"
    expect write_bytes("job", "START A {run}\r\nSTART B {run}", 1s).bytes() == "OK\n"

    waiting = write_bytes("job", "", 29s)
    expect waiting.bytes().is_empty() and not waiting.is_closed()
    ending = write_bytes("job", "", 2s)
    expect ending.bytes().is_empty() and ending.is_closed()

    sign_in_office("office")
    expect send("office", "GAPS") == "OK 1\nA/{run} skipped=0 last_seen={run}"
  })
}

test "a report from a clock that's a little ahead shows at once, and one from the future is refused" {
  with_server(() => {
    sign_in_reporter("job")
    sign_in_office("office")
    expect send("job", "WRITE {post} 1 {Clock.now() + 1h} LEDGER") == "ERR future"
    expect send("job", "WRITE {post} 1 {Clock.now() + 4m} LEDGER") == "OK"
    expect send("office", "VERSIONS LEDGER").starts_with("OK 1\n")
  })
}

test "the server won't start if a reporter's token would let it in as the office" {
  office = "OFFICE_TOKENS=ann:{reporter_token}"
  scenarios.run(main, autostart: false, settings: [reporter_setting, office], () => {
    outcome = scenarios.run_command("--listen 127.0.0.1:8090")
    expect outcome.exit_code == 2 and outcome.stderr.contains("have a token in common")
  })
}

const march = "2026-03-01T00:00:00Z"

test "a list that's malformed, or comes from a reporter, is refused and leaves no trace" {
  with_server(() => {
    sign_in_reporter("job")
    sign_in_office("office")
    for names in ["PRINT", "POST POST", "PO/ST"] {
      expect send("office", "WAIT PRINT {march} {names}") == "ERR bad"
    }

    for line in ["WAIT PR/INT {march}", "WAITS PR/INT"] { expect send("office", line) == "ERR bad" }
    for line in ["WAIT PRINT", "WAITS", "WAITS PRINT POST"] {
      expect send("office", line) == "ERR args"
    }

    expect send("office", "WAIT PRINT 2100-01-01T00:00:00Z POST") == "ERR future"
    expect send("job", "WAIT PRINT {march} POST") == "ERR forbidden"
    expect send("job", "WAITS PRINT") == "ERR forbidden"
    expect send("office", "WAITS PRINT") == "OK 0"
  })
}

test "whatever fails, a list is kept until it's replaced whole, and a confirmed one replaces it" {
  with_server(() => {
    sign_in_office("before")
    expect send("before", "WAIT PRINT {march} LOAD") == "OK"
    reply = simulate(() => send("before", "WAIT PRINT {march} SORT POST"))

    power_loss()
    start([])
    sign_in_office("after")
    lists = send("after", "WAITS PRINT")
    expect lists == "OK 1\n{march} POST SORT" or (lists == "OK 1\n{march} LOAD" and reply != "OK")
  })
}

test "of two lists for one job and time that are declared at once, one stands whole" {
  with_server(() => {
    lists: List<Text> = ["A B", "C D"]
    for list in lists { sign_in_office(list) }
    replies = simulate(only: [], () => {
      tasks.map(lists, list => send(list, "WAIT PRINT {march} {list}"))
    })

    expect replies == ["OK", "OK"]
    expect lists.map(it => "OK 1\n{march} {it}").has(send("A B", "WAITS PRINT"))
  })
}

// The reports of a night on which only the clock may be keeping PRINT behind POST.
fn night_of(day: Str) -> Text {
  """
    START POST {day}T01:00:00Z
    WRITE POST {day}T01:00:00Z 1 {day}T01:28:00Z LEDGER
    END POST {day}T01:00:00Z 2 {day}T01:30:00Z
    START SORT {day}T01:35:00Z
    END SORT {day}T01:35:00Z 1 {day}T01:40:00Z
    START PRINT {day}T02:00:00Z
    READ PRINT {day}T02:00:00Z 1 {day}T02:02:00Z LEDGER
    WRITE PRINT {day}T02:00:00Z 2 {day}T02:08:00Z REPORT
    END PRINT {day}T02:00:00Z 3 {day}T02:10:00Z
    """
}

test "JOBS and UNUSED name the jobs whose latest list waits for a job" {
  with_server(() => {
    start(["--listen", "127.0.0.1:8090", "--cycle-days", "1"])
    sign_in_reporter("job")
    sign_in_office("office")
    for day in ["2026-03-02", "2026-03-03"] { send_accepted("job", night_of(day)) }
    send_accepted("office", "WAIT PRINT {march} SORT\nWAIT SORT {march} POST\nFINAL REPORT")

    sort_line = "1 SORT watched=1d last_run=2026-03-03T01:35:00Z"
    post_line = "POST needed watched=1d last_run=2026-03-03T01:00:00Z feeds=PRINT"
    expect send("office", "UNUSED") == "OK 1\n{sort_line} awaited_by=PRINT"
    expect send("office", "JOBS").lines()[1] == "{post_line} awaited_by=SORT"

    send_accepted("office", "WAIT PRINT 2026-03-04T00:00:00Z POST")
    expect send("office", "UNUSED") == "OK 1\n{sort_line}"
    expect send("office", "JOBS").lines()[1] == "{post_line} awaited_by=PRINT,SORT"
  })
}

test "a chain of waits clears a close call, outlasts a crash, and goes through a job's own runs" {
  with_server(() => {
    sign_in_reporter("job")
    sign_in_office("before")
    send_accepted("job", night_of("2026-03-02"))
    send_accepted("before", "WAIT PRINT {march} SORT")
    expect send("before", "LUCKY WITHIN 30") == """
      OK 1
      PRINT early first=POST then=PRINT count=1 margin=2040s file=LEDGER read=2026-03-02T02:02:00Z slack=1800s
      """
    send_accepted("before", "WAIT SORT {march} POST")
    expect send("before", "LUCKY WITHIN 30") == "OK 0"

    scenarios.kill()
    start([])
    sign_in_reporter("rerun")
    sign_in_office("after")
    expect send("after", "LUCKY WITHIN 30") == "OK 0"

    earlier = "POST 2026-03-02T00:30:00Z"
    send_accepted(
      "rerun",
      """
        START {earlier}
        WRITE {earlier} 1 2026-03-02T00:38:00Z LEDGER
        END {earlier} 2 2026-03-02T00:40:00Z
        """,
    )
    expect send("after", "LUCKY WITHIN 60") == "OK 0"
  })
}

test "a step that's lost after a waiver puts its run back in GAPS, even after a restart" {
  with_server(() => {
    sign_in_reporter("job")
    sign_in_office("before")
    send_accepted("job", "START {post}")
    expect send("before", "WAIVE {post}\nGAPS") == "OK\nOK 0"
    send_accepted("job", "WRITE {post} 2 {soon} LEDGER")

    power_loss()
    start([])
    sign_in_office("after")
    expect send("after", "GAPS") == "OK 1\nPOST/2020-03-02T01:00:00Z skipped=1 last_seen={soon}"
  })
}

// Sends the lines with Latin-1's one byte for each pound sign.
fn send_latin_1(connection: Str, lines: Str) -> (Text, Bool) {
  reply = write_bytes(connection, "{lines}\n".bytes.replace("£", [0xA3]), 1s)
  (reply.bytes().utf8_lossy().trim_end(), reply.is_closed())
}

test "a byte that isn't UTF-8 is a bad argument, and only closes the connection in a command" {
  with_server(() => {
    sign_in_reporter("job")
    sign_in_office("office")
    run = "2026-03-02T01:00:00Z"
    expect send_latin_1("job", "READ A {run} 1 2026-03-02T01:00:01Z PAY£\nSTART B {run}")
      == ("ERR bad\nOK", false)
    expect send_latin_1("office", "ANCESTRY PAY£\nGAPS")
      == ("ERR bad\nOK 1\nB/{run} skipped=0 last_seen={run}", false)
    for name in ["job", "office"] { expect send_latin_1(name, "RE£D A") == ("ERR unknown", true) }
  })
}
