import ./examples
import ./model { Plan }
import ./reports { Report, RunId }

test "each read is visited once, between the right changes" (
  plans: List<Plan>,
  seed: u64,
  limit: model.BatchSize,
) {
  ordered = model.in_time_order(model.reports_of(plans))
  state = model.shuffled_state(ordered, seed)
  var links = List<Link>(), batch = links_after(state, none, limit)
  while batch.handover is some(previous) {
    links.extend(batch.found)
    batch = links_after(state, previous, limit)
  }

  expect links.size == ordered.count(report => report.action is :read(_) | :rename(_, _))

  for done, report in ordered {
    :read(file) | :rename(file, _) = report.action else continue
    link = links.first_where(it => it.read == report.stamp()) else panic("a read was left out")
    expect link.file == file and (link.kind is :rename) == (report.action is :rename(_, _))

    earlier = ordered[..done].filter(it => model.changes_file(it, file)).map(it => it.stamp())
    later = ordered[done + 1..].filter(it => model.changes_file(it, file)).map(it => it.stamp())
    expect link.last_change.map(((stamp, _)) => stamp) == earlier.last()
    expect link.displaced == earlier.last_where(it => earlier.last()?.run != it.run)
    expect link.next_change == later.first()
  }
}

test "a batch goes by a late write that lands just before the last batch's last read" {
  var state = examples.state_after("""
    WRITE POST 1T01:00 1 1T01:10 LOG
    READ PRINT 1T03:00 1 1T03:01 LOG
    READ PRINT 1T03:00 2 1T03:02 LOG
    """)
  previous = links_after(state, none, 1).handover
  _ = examples.send(edit state, "WRITE FIX 1T02:00 1 1T02:10 LOG")
  link = links_after(state, previous, 1).found[0]
  expect link.last_change?.0.run.job == "FIX" and link.displaced?.run.job == "POST"
}

// Batches of one read stand in for years of batches of 20,000. This takes minutes if each batch
// goes back over the changes before it.
test "the walk stays quick over a log that every run appends to" {
  var state = State.new()
  for i in 0..30_000 {
    run = RunId { started: model.hour(i), job: "POST" }
    state.record(Report { run, step: 1, at: run.started, action: :read("LOG") })
    state.record(Report { run, step: 2, at: run.started, action: :write("LOG") })
  }

  var count = 0
  history.in_batches<List<Link>>(model.fixed(state, 1), links_after, links => {
    count += links.size
  })

  expect count == 30_000
}
