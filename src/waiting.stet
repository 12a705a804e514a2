// What it means for one run to have waited for another. Only proofs use this.
part of waits

// Whether a chain of waits, each borne out by the reports, leads from `then` back to `first`. It's
// empty if they're one run.
pub spec fn has_chain(state: State, then: RunId, first: RunId) -> Bool {
  any chain: Chain { is_wait_chain(state, then, first, chain) }
}

spec data Chain { runs: List<RunId> }

spec fn is_wait_chain(state: State, then: RunId, first: RunId, chain: Chain) -> Bool {
  chain.runs.size > 0
    and chain.runs[0] == then
    and chain.runs[chain.runs.size - 1] == first
    and every k in 1..chain.runs.size { has_waited(state, chain.runs[k - 1], chain.runs[k]) }
}

spec fn has_waited(state: State, then: RunId, first: RunId) -> Bool {
  (first.job == then.job or is_listed(state, then, first.job))
    and is_last_before(state, first, then.started)
    and has_end(state, first)
    and is_silent_after(state, first, then.started)
}

spec fn is_listed(state: State, run: RunId, job: Job) -> Bool {
  any from: Moment {
    is_in_force(state, run, from)
      and state.wait_lists.row((run.job, from)) is some(list)
      and list.jobs.has(job)
  }
}

// Whether the run's job has a list from this time, and no later one at or before the run's start.
spec fn is_in_force(state: State, run: RunId, from: Moment) -> Bool {
  state.wait_lists.row((run.job, from)) is not none
    and from <= run.started
    and every later: Moment {
      if from < later <= run.started { state.wait_lists.row((run.job, later)) is none }
    }
}

// Whether this is its job's latest run to start strictly before `moment`.
spec fn is_last_before(state: State, run: RunId, moment: Moment) -> Bool {
  state.runs.row(run) is not none and run.started < moment and every other: RunId {
    if other.job == run.job and run.started < other.started < moment {
      state.runs.row(other) is none
    }
  }
}

spec fn has_end(state: State, run: RunId) -> Bool {
  any step: Step { state.events.row((run, step))?.action == :end }
}

spec fn is_silent_after(state: State, run: RunId, moment: Moment) -> Bool {
  every step: Step {
    if state.events.row((run, step)) is some(event) { event.at <= moment }
  }
}

// ## Runs by position

// Whether these are all the runs, in the order that they started.
spec fn lists_runs(state: State, runs: [RunId]) -> Bool {
  (every j in 0..runs.size {
    state.runs.row(runs[j]) is not none and every i in 0..j { runs[i].started <= runs[j].started }
  }) and every id: RunId { state.runs.row(id) is none or runs.has(id) }
}

// Whether each position in `latest` is that of its job's last run among the first `passed`.
spec fn are_latest(runs: [RunId], passed: Int, latest: Map<Job, Size>) -> Bool {
  passed <= runs.size and every job, position in latest {
    position < passed
      and runs[position].job == job
      and every later in position + 1..passed { runs[later].job != job }
  }
}

// Whether each of these waits, by position among `runs`, is one that the State bears out.
spec fn are_borne_out(state: State, runs: [RunId], waited_for: [List<Size>]) -> Bool {
  waited_for.size <= runs.size and every then in 0..waited_for.size {
    every first in waited_for[then] { first < then and has_waited(state, runs[then], runs[first]) }
  }
}

proof fn chain_is_borne_out(
  state: State,
  runs: [RunId],
  waited_for: [List<Size>],
  then: Int,
  first: Int,
) {
  require are_borne_out(state, runs, waited_for), 0 <= then < runs.size, 0 <= first < runs.size
  require reach.leads_back(waited_for, then, first)
  claim has_chain(state, runs[then], runs[first])
  decreases then

  if then == first {
    prove is_wait_chain(state, runs[then], runs[first], Chain { runs: [runs[then]] })
  } else {
    prove every next in waited_for[then] {
      if reach.leads_back(waited_for, next, first) { has_chain(state, runs[then], runs[first]) }
    } by {
      if reach.leads_back(waited_for, next, first) {
        chain_is_borne_out(state, runs, waited_for, next, first)
      }

      prove every rest: Chain {
        if is_wait_chain(state, runs[next], runs[first], rest) {
          has_chain(state, runs[then], runs[first])
        }
      } by {
        prove is_wait_chain(state, runs[then], runs[first], Chain {
          runs: [runs[then]] + rest.runs,
        })
      }
    }
  }
}
