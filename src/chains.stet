// Groups the unused jobs into chains of work that lead nowhere.
import graph
import ./survey { Survey }

// Returns each chain's jobs, by their positions in the survey. No job outside a chain reads its
// output, so a chain can be retired as a whole.
pub fn dead_chains(survey: Survey) -> List<List<Int>> {
  supplies = graph.Graph.filled_by(survey.jobs.size, (edges, job) => {
    if survey.verdicts[job] is not :unused { return }
    for source in survey.jobs[job].sources() {
      if survey.verdicts[source] is :unused { edges.add(source) }
    }
  })

  groups = supplies.connected_components().to_lists()
  groups.filter(group => survey.verdicts[group[0]] is :unused)
}
