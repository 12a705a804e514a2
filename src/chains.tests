import ./examples { send, state_after, whole_run }
import ./rejection { Rejection }
import ./state { State }

// A run's steps all have the time of its start, and they arrive last first.
fn send_run(edit state: State, job: Str, started: Str, actions: [Text]) {
  _ = send(edit state, whole_run(job, started, actions, pace: 0s).reversed().join("\n"))
}

fn run_night(edit state: State, day: Int) {
  send_run(edit state, "POST", "{day}T01:00", ["READ CARDS", "WRITE LEDGER"])
  send_run(edit state, "PRINT", "{day}T02:00", ["READ LEDGER", "WRITE REPORT.{day}"])
  send_run(edit state, "EXTRACT", "{day}T03:00", ["READ LEDGER", "WRITE Y2K"])
  send_run(edit state, "FICHE", "{day}T04:00", ["READ Y2K", "WRITE FILM"])
  send_run(edit state, "TELEX", "{day}T05:00", ["READ WIRE", "WRITE WIRE"])
}

// The cycle in these tests is a week.
fn state_after_nights(last_day: Int) -> State {
  var state = state_after("FINAL REPORT.*")
  for day in 1..=last_day { run_night(edit state, day) }

  state
}

test "work that leads nowhere is listed in chains once it has been watched for a cycle" {
  var state = state_after_nights(7)
  expect send(edit state, "UNUSED") == "OK 0"

  run_night(edit state, 8)
  expect send(edit state, "UNUSED") == """
    OK 3
    1 EXTRACT watched=7d last_run=8T03:00 feeds=FICHE
    1 FICHE watched=7d last_run=8T04:00
    2 TELEX watched=7d last_run=8T05:00
    """
}

test "a new reader holds back its whole chain, and a final output saves it" {
  var state = state_after_nights(8)
  send_run(edit state, "AUDIT", "8T06:00", ["READ FILM", "WRITE TMP", "RENAME TMP AUDITED"])
  expect send(edit state, "JOBS") == """
    OK 6
    POST needed watched=7d last_run=8T01:00 feeds=PRINT,EXTRACT
    PRINT needed watched=7d last_run=8T02:00 delivers
    EXTRACT feeds_unwatched watched=7d last_run=8T03:00 feeds=FICHE
    FICHE feeds_unwatched watched=7d last_run=8T04:00 feeds=AUDIT
    TELEX unused watched=7d last_run=8T05:00
    AUDIT unwatched watched=0d last_run=8T06:00
    """
  expect send(edit state, "FINAL AUDITED\nJOBS").contains("\nEXTRACT needed ")
}

test "a job that only renames an output joins its chain, or holds it back while it's new" {
  var state = state_after_nights(8)
  send_run(edit state, "SHELVE", "8T06:00", ["RENAME WIRE WIRE.OLD"])
  expect not send(edit state, "UNUSED").contains("TELEX")

  send_run(edit state, "SHELVE", "1T00:30", [])
  expect send(edit state, "UNUSED").starts_with("""
    OK 4
    1 SHELVE watched=7d last_run=8T06:00
    1 TELEX watched=7d last_run=8T05:00 moved_by=SHELVE
    """)

  // Moving a final output as well makes it needed, but nobody reads what it took from TELEX.
  send_run(edit state, "SHELVE", "8T07:00", ["RENAME REPORT.8 REPORT.LAST"])
  expect send(edit state, "UNUSED")
    .ends_with("\n2 TELEX watched=7d last_run=8T05:00 moved_by=SHELVE")
}

// README.md warns of this.
test "a job that only moves a file out of the way is unused, until the new name is final" {
  var state = state_after("FINAL REPORT")
  for day in 2..=11 {
    night = whole_run("ASIDE", "{day}T00:00", ["RENAME LEDGER OLD.{day}"])
      + whole_run("POST", "{day}T01:00", ["WRITE TMP", "RENAME TMP LEDGER"])
      + whole_run("PRINT", "{day}T02:00", ["READ LEDGER", "WRITE REPORT"])
    _ = send(edit state, night.join("\n"))
  }

  expect send(edit state, "UNUSED") == "OK 1\n1 ASIDE watched=9d last_run=11T00:00"
  expect send(edit state, "FINAL OLD.*\nUNUSED") == "OK 0"
}

test "nothing is called unused while a report that might need it is missing" {
  var state = state_after_nights(8)
  _ = send(edit state, """
    START PRINT 4T12:00
    WRITE PRINT 4T12:00 2 4T12:02 REPORT.WEEK
    END PRINT 4T12:00 3 4T12:03
    """)
  expect send(edit state, "UNUSED") == "OK 0"
  expect send(edit state, "READ PRINT 4T12:00 1 4T12:01 FILM\nUNUSED")
    == "OK 1\n1 TELEX watched=7d last_run=8T05:00"
}

test "of two jobs that append at once, both are needed if each reports its read again at the end" {
  var state = state_after_nights(8)
  expect send(edit state, """
    READ TELEX 8T06:00 1 8T06:01 LOG
    READ FICHE 8T06:00 1 8T06:02 LOG
    READ TELEX 8T06:00 2 8T06:03 LOG
    WRITE TELEX 8T06:00 3 8T06:03 LOG
    READ FICHE 8T06:00 2 8T06:04 LOG
    WRITE FICHE 8T06:00 3 8T06:04 LOG
    RENAME PRINT 8T07:00 1 8T07:00 LOG REPORT.ALL
    UNUSED
    """)
    == "OK 0"
}

test "no job is judged until a final output has been delivered" {
  var state = state_after_nights(8)
  expect send(edit state, "UNFINAL REPORT.*\nFINAL report.*\nUNUSED") fails Rejection.no_finals
}
