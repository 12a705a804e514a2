import ./model { Plan }

test "a run is complete just when none of its reports was lost" (
  plans: List<Plan>,
  lost: Set<u8>,
  seed: u64,
) {
  sent = model.reports_of(plans)
  var arrived = List<Report>()
  for i, report in sent {
    if not lost.has(u8.wrap(i)) { arrived.push(report) }
  }

  state = model.shuffled_state(arrived, seed)
  for (id, run) in state.runs.all().to_list() {
    own = arrived.filter(report => report.run == id)
    expect run.is_complete() == (own.size == sent.count(report => report.run == id))
    expect run.last_seen == own.map(report => report.at).max()
  }
}
