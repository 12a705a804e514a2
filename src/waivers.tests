// GAPS and WAIVE, and what a gap does to the time watched.
import bytes
import ./examples { send, state_after, whole_run }
import ./rejection { Rejection }
import ./reports { Report, RunId, Step }
import ./runs { Run }
import ./state { State }

test "a run is a gap until all of its reports are in, or it's waived" {
  var state = state_after("""
    END POST 2T01:00 2 2T01:30
    START PRINT 2T03:00
    READ PRINT 2T03:00 1 2T03:01 LEDGER
    """)
  expect send(edit state, "GAPS") == """
    OK 2
    POST/2T01:00 skipped=2 ended=2T01:30
    PRINT/2T03:00 skipped=0 last_seen=2T03:01
    """

  _ = send(edit state, "START POST 2T01:00\nSTART POST 2T01:00\nWAIVE PRINT 2T03:00")
  expect send(edit state, "GAPS") == "OK 1\nPOST/2T01:00 skipped=1 ended=2T01:30"
  expect send(edit state, "WRITE POST 2T01:00 1 2T01:10 LEDGER\nGAPS") == "OK 0"
  expect send(edit state, "WAIVE PRINT 3T03:00") fails Rejection.missing
}

// A task that stays up has been waived. Then its read of B is lost, and its next write arrives.
fn state_with_late_hole() -> State {
  var state = state_after("START STC 2T00:00")
  for day in 2..=11 {
    night = whole_run("MAKE", "{day}T01:00", ["WRITE B"])
      + whole_run("PRINT", "{day}T02:00", ["WRITE REPORT.A"])
    _ = send(edit state, night.join("\n"))
  }

  expect send(edit state, "FINAL REPORT.*\nWAIVE STC 2T00:00\nGAPS") == "OK 0"
  expect send(edit state, "UNUSED")
    == "OK 2\n1 STC watched=9d last_run=2T00:00\n2 MAKE watched=9d last_run=11T01:00"
  _ = send(edit state, "WRITE STC 2T00:00 2 11T05:00 REPORT.B")
  state
}

test "a read that's lost after a waiver holds up UNUSED until it arrives" {
  var state = state_with_late_hole()
  expect send(edit state, "GAPS") == "OK 1\nSTC/2T00:00 skipped=1 last_seen=11T05:00"
  expect send(edit state, "UNUSED") == "OK 0"

  expect send(edit state, "READ STC 2T00:00 1 11T04:00 B\nGAPS") == "OK 0"
  expect send(edit state, "UNUSED") == "OK 0"
  expect send(edit state, "JOBS").lines().has("MAKE needed watched=9d last_run=11T01:00 feeds=STC")
}

test "waiving again covers the new hole, and not the next one" {
  var state = state_with_late_hole()
  expect send(edit state, "WAIVE STC 2T00:00\nGAPS") == "OK 0"
  expect send(edit state, "UNUSED") == "OK 1\n1 MAKE watched=9d last_run=11T01:00"
  expect send(edit state, "READ STC 2T00:00 3 11T05:01 PARMS\nGAPS") == "OK 0"
  expect send(edit state, "READ STC 2T00:00 5 11T05:03 PARMS\nGAPS")
    == "OK 1\nSTC/2T00:00 skipped=2 last_seen=11T05:03"
}

type Number = Int where 0 <= it <= 6
type Happening = arrives(Number) | waiver

// STC's reports arrive in any order, and the office waives it at any point. PRINT runs every day.
test "a run is in GAPS, and stops the watch, just while it lacks a report that no waiver covers" (
  happenings: List<Happening>,
  end_step: Number?,
) {
  days = [2, 3, 4].flat_map(day => whole_run("PRINT", "{day}T01:00", ["WRITE REPORT"]))
  var state = state_after("{days.join("\n")}\nFINAL REPORT")
  var arrived = List<Int>(), covered_through: Int? = none
  for happening in happenings {
    match happening {
      :arrives(step) => {
        _ = send(edit state, report_at(step, end_step))
        arrived.push_unique(step)
      }
      :waiver => {
        if arrived.is_empty() { continue }
        _ = send(edit state, "WAIVE STC 1T00:00")
        covered_through = arrived.max()
      }
    }

    highest = arrived.max() else continue
    skipped = List.filled_by(highest, step => step).filter(step => not arrived.has(step))
    has_gap = match covered_through {
      some(covered) => skipped.any(step => step > covered)
      none => not skipped.is_empty() or highest == 0 or end_step != highest
    }

    gaps = send(edit state, "GAPS")
    expect gaps.starts_with(
      if has_gap { "OK 1\nSTC/1T00:00 skipped={skipped.size} " } else { "OK 0" }
    )
    expect send(edit state, "JOBS").contains("PRINT needed watched={if has_gap { 0 } else { 2 }}d")
  }
}

fn report_at(step: Number, end_step: Number?) -> Text {
  if step == 0 { return "START STC 1T00:00" }
  if end_step == step { return "END STC 1T00:00 {step} 5T00:00" }
  "READ STC 1T00:00 {step} 5T00:00 PARMS"
}

// A Run as it was saved before a waiver had a step.
data OldRun {
  report_count: Int,
  last_step: Step,
  has_ended: Bool,
  last_seen: Moment,
  is_waived: Bool,
}

test "a waiver that was saved without a step covers everything, until the run is waived again" {
  id = RunId { started: Moment.epoch(), job: "STC" }
  is_waived = each(true, false)
  var cell = List<u8>()
  bytes.write_row(
    OldRun { report_count: 1, last_step: 0, has_ended: false, last_seen: id.started, is_waived },
    edit cell,
  )

  var run = bytes.read_row<Run>(cell) else panic("an old row can be read")
  run.add(Report { run: id, step: 999_999_990, at: id.started, action: :read("B") })
  expect run.has_gap() == not is_waived

  run.waive()
  expect not run.has_gap()
  run.add(Report { run: id, step: 1_000_000_000, at: id.started, action: :read("B") })
  expect run.has_gap()
}
