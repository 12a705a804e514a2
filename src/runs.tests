import bytes
import ./examples { send, state_after, whole_run }
import ./model { Plan }
import ./reports { RunId }

test "a run is complete just when none of its reports was lost" (
  plans: List<Plan>,
  lost: Set<u8>,
  seed: u64,
) {
  sent = model.reports_of(plans)
  var arrived = List<Report>()
  for i, report in sent {
    if not lost.has(u8.wrap(i)) { arrived.push(report) }
  }

  state = model.shuffled_state(arrived, seed)
  for (id, run) in state.runs.all().to_list() {
    own = arrived.filter(report => report.run == id)
    expect run.is_complete() == (own.size == sent.count(report => report.run == id))
    expect run.last_seen == own.map(report => report.at).max()
  }
}

type Number = Int where 0 <= it <= 6
type Happening = arrives(Number) | waiver

// STC's reports arrive in any order, and the office waives it at any point. PRINT runs every day.
test "a run is in GAPS, and stops the watch, just while it lacks a report that no waiver covers" (
  happenings: List<Happening>,
  end_step: Number?,
) {
  days = [2, 3, 4].flat_map(day => whole_run("PRINT", "{day}T01:00", ["WRITE REPORT"]))
  var state = state_after("{days.join("\n")}\nFINAL REPORT")
  var arrived = List<Int>(), covered_through: Int? = none
  for happening in happenings {
    match happening {
      :arrives(step) => {
        _ = send(edit state, report_at(step, end_step))
        arrived.push_unique(step)
      }
      :waiver => {
        if arrived.is_empty() { continue }
        _ = send(edit state, "WAIVE STC 1T00:00")
        covered_through = arrived.max()
      }
    }

    highest = arrived.max() else continue
    skipped = List.filled_by(highest, step => step).filter(step => not arrived.has(step))
    has_gap = match covered_through {
      some(covered) => skipped.any(step => step > covered)
      none => not skipped.is_empty() or highest == 0 or end_step != highest
    }

    gaps = send(edit state, "GAPS")
    expect gaps.starts_with(
      if has_gap { "OK 1\nSTC/1T00:00 skipped={skipped.size} " } else { "OK 0" }
    )
    expect send(edit state, "JOBS").contains("PRINT needed watched={if has_gap { 0 } else { 2 }}d")
  }
}

fn report_at(step: Number, end_step: Number?) -> Text {
  if step == 0 { return "START STC 1T00:00" }
  if end_step == step { return "END STC 1T00:00 {step} 5T00:00" }
  "READ STC 1T00:00 {step} 5T00:00 PARMS"
}

// A Run as it was saved before a waiver had a step.
data OldRun {
  report_count: Int,
  last_step: Step,
  has_ended: Bool,
  last_seen: Moment,
  is_waived: Bool,
}

test "a waiver that was saved without a step covers everything, until the run is waived again" {
  id = RunId { started: Moment.epoch(), job: "STC" }
  is_waived = each(true, false)
  var cell = List<u8>()
  bytes.write_row(
    OldRun { report_count: 1, last_step: 0, has_ended: false, last_seen: id.started, is_waived },
    edit cell,
  )

  var run = bytes.read_row<Run>(cell) else panic("an old row can be read")
  run.add(Report { run: id, step: 999_999_990, at: id.started, action: :read("B") })
  expect run.has_gap() == not is_waived

  run.waive()
  expect not run.has_gap()
  run.add(Report { run: id, step: 1_000_000_000, at: id.started, action: :read("B") })
  expect run.has_gap()
}
