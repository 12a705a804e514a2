import ./model { FileName, Losses, Plan, hour }
import ./reports { Report }

// Returns the reads that went into a write, each with its least depth.
fn model_inputs(ordered: [Report], write: Report?, detail: Detail) -> List<(Stamp, Int)> {
  var found = List<(Stamp, Int)>(), writes = [write].filter_map(it => it), depth = 1
  var followed = List<RunId>()
  while not writes.is_empty() {
    if detail is :brief {
      for run in writes.map(it => it.run).sorted_by(it => it.started).reversed() {
        if not followed.any(it => it.job == run.job) { followed.push(run) }
      }

      writes.retain(it => followed.has(it.run))
    }

    var earlier_writes = List<Report>()
    for done, report in ordered {
      :read(file) = report.action else continue
      if found.any(((stamp, _)) => stamp == report.stamp()) { continue }
      own_writes = writes.filter(it => it.run == report.run)
      if not own_writes.any(it => report.at < it.at or report.step < it.step) { continue }
      found.push((report.stamp(), depth))
      if model.contents_after(ordered[..done], file).write is some(it) { earlier_writes.push(it) }
    }

    writes = earlier_writes
    depth += 1
  }

  found
}

type Limit = Int where 0 <= it <= 6

test "an ancestry has each read that went into a file once, nearest first" (
  plans: List<Plan>,
  file: FileName,
  seed: u64,
  max_depth: Limit,
  max_size: Limit,
) {
  detail = each(Detail.all)
  ordered = model.in_time_order(model.reports_of(plans))
  state = model.shuffled_state(ordered, seed)
  var tracer = Tracer(state)
  version = tracer.version_before(file.name, Stamp.just_after(hour(10_000)))

  whole = trace_sources(edit tracer, version, detail, none, 100_000)
  found = whole.inputs.map(it => (it.read, it.depth))
  expect not whole.is_cut
  expect found.map(((_, depth)) => depth).is_sorted()
  expect found.sorted()
    == model_inputs(ordered, model.contents_after(ordered, file.name).write, detail).sorted()

  // A limit keeps the nearest inputs, and it's only said to be cut if there were others.
  shallow = whole.inputs.filter(it => it.depth <= max_depth)
  kept = shallow.first_items(max_size)
  expect trace_sources(edit tracer, version, detail, max_depth, max_size)
    == Ancestry { inputs: kept, is_cut: kept.size < whole.inputs.size }
}

test "a brief ancestry is part of the full one, whatever order the reports arrived in" (
  plans: List<Plan>,
  lost: Losses,
  file: FileName,
  seed: u64,
  other_seed: u64,
) {
  arrived = model.without(model.reports_of(plans), lost)
  state = model.shuffled_state(arrived, seed)
  full = latest_inputs(state, file, :full)
  brief = latest_inputs(state, file, :brief)

  expect brief.all(input => full.any(it => it.read == input.read and it.version == input.version))
  expect latest_inputs(model.shuffled_state(arrived, other_seed), file, :brief) == brief
}

fn latest_inputs(state: State, file: FileName, detail: Detail) -> List<Input> {
  var tracer = Tracer(state)
  version = tracer.version_before(file.name, Stamp.just_after(hour(10_000)))
  trace_sources(edit tracer, version, detail, none, 100_000).inputs
}
