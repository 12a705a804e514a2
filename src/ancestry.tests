import ./examples { send, state_after, whole_run }
import ./model { FileName, Losses, Plan, hour }
import ./rejection { Rejection }
import ./reports { Report }

test "an ancestry leads back through earlier nights to the files that came from outside" {
  var state = state_after("""
    START POST 1T01:00
    READ POST 1T01:00 1 1T01:01 CARDS
    WRITE POST 1T01:00 2 1T01:10 LEDGER
    END POST 1T01:00 3 1T01:10
    READ POST 2T01:00 1 2T01:01 LEDGER
    WRITE POST 2T01:00 2 2T01:10 LEDGER
    START PRINT 2T03:00
    READ PRINT 2T03:00 1 2T03:01 LEDGER
    WRITE PRINT 2T03:00 2 2T03:02 REPORT
    READ PRINT 2T03:00 3 2T03:03 UNRELATED
    END PRINT 2T03:00 4 2T03:04
    """)
  expect send(edit state, "ANCESTRY REPORT") == """
    OK 4
    0 REPORT writer=PRINT/2T03:00 written=2T03:02
    1 LEDGER reader=PRINT/2T03:00 read=2T03:01 writer=POST/2T01:00 written=2T01:10 incomplete
    2 LEDGER reader=POST/2T01:00 read=2T01:01 writer=POST/1T01:00 written=1T01:10
    3 CARDS reader=POST/1T01:00 read=1T01:01 writer=outside
    """
  expect send(edit state, "ANCESTRY REPORT DEPTH 2").starts_with("OK 3 more\n")
  expect send(edit state, "ANCESTRY REPORT DEPTH 3").starts_with("OK 4\n")
  expect send(edit state, "ANCESTRY LEDGER AT 1T23:00 DEPTH 0")
    == "OK 1 more\n0 LEDGER writer=POST/1T01:00 written=1T01:10"
  expect send(edit state, "ANCESTRY REPORT AT 2T03:01") fails Rejection.missing
  expect send(edit state, "ANCESTRY REPORT 2T03:01") fails Rejection.args
}

test "an ancestry has a file that was opened before the write, though it was numbered after it" {
  var state = state_after("""
    START P 2T01:00
    WRITE P 2T01:00 1 2T01:30 REPORT
    READ P 2T01:00 2 2T01:31 UNRELATED
    READ P 2T01:00 3 2T01:01 LEDGER
    END P 2T01:00 4 2T01:40
    """)
  expect send(edit state, "ANCESTRY REPORT") == """
    OK 2
    0 REPORT writer=P/2T01:00 written=2T01:30
    1 LEDGER reader=P/2T01:00 read=2T01:01 writer=outside
    """
}

test "an ancestry ends even if a run's clock went back, so that a write seems to feed itself" {
  var state = state_after("""
    READ P 2T01:00 1 2T01:20 LEDGER
    WRITE P 2T01:00 2 2T01:10 LEDGER
    """)
  expect send(edit state, "ANCESTRY LEDGER") == """
    OK 2
    0 LEDGER writer=P/2T01:00 written=2T01:10 incomplete
    1 LEDGER reader=P/2T01:00 read=2T01:20 writer=P/2T01:00 written=2T01:10 incomplete
    """
}

test "a file that was only renamed has an ancestry under its new name, and none under its old" {
  var state = state_after(whole_run("LOAD", "2T01:00", ["RENAME TAPE CARDS"]).join("\n"))
  expect send(edit state, "ANCESTRY TAPE") fails Rejection.missing
  expect send(edit state, "RUN LOAD 2T01:00 3") == "OK 0"
  expect send(edit state, each("ANCESTRY CARDS", "ANCESTRY CARDS BRIEF"))
    == "OK 1\n0 CARDS writer=outside as=TAPE renamed_by=LOAD"
}

// ## Against a replay

// Returns the reads that went into a write, each with its least depth.
fn model_inputs(ordered: [Report], write: Report?, detail: Detail) -> List<(Stamp, Int)> {
  var found = List<(Stamp, Int)>(), writes = [write].filter_map(it => it), depth = 1
  var followed = List<RunId>()
  while not writes.is_empty() {
    if detail is :brief {
      for run in writes.map(it => it.run).sorted_by(it => it.started).reversed() {
        if not followed.any(it => it.job == run.job) { followed.push(run) }
      }

      writes.retain(it => followed.has(it.run))
    }

    var earlier_writes = List<Report>()
    for done, report in ordered {
      :read(file) = report.action else continue
      if found.any(((stamp, _)) => stamp == report.stamp()) { continue }
      own_writes = writes.filter(it => it.run == report.run)
      if not own_writes.any(it => report.at < it.at or report.step < it.step) { continue }
      found.push((report.stamp(), depth))
      if model.contents_after(ordered[..done], file).write is some(it) { earlier_writes.push(it) }
    }

    writes = earlier_writes
    depth += 1
  }

  found
}

type Limit = Int where 0 <= it <= 6

test "an ancestry has each read that went into a file once, nearest first" (
  plans: List<Plan>,
  file: FileName,
  seed: u64,
  max_depth: Limit,
  max_size: Limit,
) {
  detail = each(Detail.all)
  ordered = model.in_time_order(model.reports_of(plans))
  state = model.shuffled_state(ordered, seed)
  var tracer = Tracer(state)
  version = tracer.version_before(file.name, Stamp.just_after(hour(10_000)))

  whole = trace_sources(edit tracer, version, detail, none, 100_000)
  found = whole.inputs.map(it => (it.read, it.depth))
  expect not whole.has_more
  expect found.map(((_, depth)) => depth).is_sorted()
  expect found.sorted()
    == model_inputs(ordered, model.contents_after(ordered, file.name).write, detail).sorted()

  // A limit keeps the nearest inputs, and it's only said to be cut if there were others.
  shallow = whole.inputs.filter(it => it.depth <= max_depth)
  kept = shallow.first_items(max_size)
  expect trace_sources(edit tracer, version, detail, max_depth, max_size)
    == Ancestry { inputs: kept, has_more: kept.size < whole.inputs.size }
}

test "a brief ancestry is part of the full one, whatever order the reports arrived in" (
  plans: List<Plan>,
  lost: Losses,
  file: FileName,
  seed: u64,
  other_seed: u64,
) {
  arrived = model.without(model.reports_of(plans), lost)
  state = model.shuffled_state(arrived, seed)
  full = latest_inputs(state, file, :full)
  brief = latest_inputs(state, file, :brief)

  expect brief.all(input => full.any(it => it.read == input.read and it.version == input.version))
  expect latest_inputs(model.shuffled_state(arrived, other_seed), file, :brief) == brief
}

fn latest_inputs(state: State, file: FileName, detail: Detail) -> List<Input> {
  var tracer = Tracer(state)
  version = tracer.version_before(file.name, Stamp.just_after(hour(10_000)))
  trace_sources(edit tracer, version, detail, none, 100_000).inputs
}
