// Works out what follows from the scheduler's dependencies, as the office has declared them.
part waiting

import ./reach { Pair }
import ./reports { Job, RunId, Step }
import ./runs { Run }
import ./state { State }

// For each job that's named in another's latest list, those others in byte order.
pub type Waiters = Map<Job, List<Job>>

pub fn waiters(state: State) -> Waiters {
  var latest_lists = Map<Job, List<Job>>()
  for row in state.wait_lists.all() { latest_lists[row.key().0] = row.value().jobs }

  var found = Waiters()
  for job, list in latest_lists {
    for other in list { found.get_or_insert(other, []).push(job) }
  }

  found
}

// ## Which run waited for which

// This is worked out for each query and never saved, so a late report or list has nothing to
// correct. A run is known by its position among all the runs, in the order that they started.
pub type Waits {
  pub readonly state: ProofOnly<State>,
  runs: List<RunId>,
  waited_for: List<List<Size>>,
}
  claim @waited_for.size == @runs.size and reach.waits_go_back(@waited_for)
  claim if @state.is_valid() { are_borne_out(@state, @runs, @waited_for) }

pub fn Waits.new(state: State) -> Waits {
  claim identical(result.state, state)

  (runs, ends) = runs_and_ends(state)

  // Each job's latest run among the first `passed`, which are those that started before this one.
  var latest = Map<Job, Size>(), passed: Size = 0
  var waited_for = List<List<Size>>()
  for position, run in runs {
    invariant passed <= position and waited_for.size == position
    invariant passed == 0
      or position == runs.size
      or runs[passed - 1].started < runs[position].started
    invariant are_latest(runs, passed, latest)
    invariant reach.waits_go_back(waited_for)

    // The prover can find this for itself, but it's what the loop is for.
    invariant if state.is_valid() { are_borne_out(state, runs, waited_for) }

    while runs[passed].started < run.started {
      invariant passed == 0 or runs[passed - 1].started < run.started
      invariant are_latest(runs, passed, latest)

      latest[runs[passed].job] = passed
      passed += 1
    }

    var earlier = List<Size>()
    for job in list_followed(state, run) + [run.job] {
      invariant every other in earlier {
        other < position and if state.is_valid() { has_waited(state, run, runs[other]) }
      }

      other = latest.get(job) else continue
      if ends[other] is some(end) and end <= run.started { earlier.push(other) }
    }

    waited_for.push(earlier)
  }

  Waits { state: proof_only(state), runs, waited_for }
}

fn runs_and_ends(state: State) -> (List<RunId>, List<Moment?>) {
  claim lists_runs(state, result.0) and result.1.size == result.0.size
  claim every i in 0..result.0.size {
    if state.is_valid() and result.1[i] is some(end) {
      has_end(state, result.0[i]) and is_silent_after(state, result.0[i], end)
    }
  }

  rows = state.runs.all().to_list()
  var ends = List<Moment?>()
  for done, (id, run) in rows {
    invariant ends.size == done and every i in 0..done {
      if state.is_valid() and ends[i] is some(end) {
        has_end(state, rows[i].0) and is_silent_after(state, rows[i].0, end)
      }
    }

    ends.push(end_of(state, id, run))
  }

  (rows.map(it => it.0), ends)
}

fn list_followed(state: State, run: RunId) -> List<Job> {
  claim every job: Job { result.has(job) == is_listed(state, run, job) }

  var lists = state.wait_lists.all().under(run.job).through((run.job, run.started)).reversed()
  prove every key: (Job, Moment) {
    lists.rows_left().has(key)
      == (state.wait_lists.row(key) is not none and key.0 == run.job and key.1 <= run.started)
  }

  latest = lists.next() else return []
  prove is_in_force(state, run, latest.key().1)
  prove state.wait_lists.row((run.job, latest.key().1)) == latest.value()
  latest.value().jobs
}

// Returns the time of the run's latest report, if its END has arrived. A Run only knows about an
// END that has the last number.
fn end_of(state: State, id: RunId, run: Run) -> Moment? {
  claim if state.is_valid() and state.runs.row(id) == run and result is some(end) {
    has_end(state, id) and is_silent_after(state, id, end)
  }

  if run.has_ended or state.events.all().under(id).any(row => row.value().action is :end) {
    run.last_seen
  } else {
    none
  }
}

// ## Chains

// Returns, for each pair, whether a chain of waits leads from the second run back to the first, or
// none if either run hadn't reported when these waits were worked out.
pub fn Waits.are_in_order(self, pairs: [(RunId, RunId)]) -> List<Bool?> {
  claim result.size == pairs.size
  claim every i in 0..pairs.size {
    if @state.is_valid() and result[i] == true { has_chain(@state, pairs[i].1, pairs[i].0) }
  }

  var known = List<Size>(), located = List<Pair>()
  for i, (first, then) in pairs {
    invariant known.size == located.size
    invariant every k in 0..known.size {
      known[k] < pairs.size
        and @runs.get(located[k].first) == pairs[known[k]].0
        and @runs.get(located[k].then) == pairs[known[k]].1
    }

    pair = @locate(first, then) else continue
    known.push(i)
    located.push(pair)
  }

  var answers = List<Bool?>.filled(pairs.size, none)
  for k, is_joined in reach.are_joined(@waited_for, located) {
    proof if @state.is_valid() and is_joined {
      chain_is_borne_out(@state, @runs, @waited_for, located[k].then, located[k].first)
    }

    answers[known[k]] = is_joined
  }

  answers
}

fn Waits.locate(self, first: RunId, then: RunId) -> Pair? {
  Pair { first: try @position_of(first), then: try @position_of(then) }
}

fn Waits.position_of(self, run: RunId) -> Size? {
  position = @runs.partition_point(it => it < run)
  if position < @runs.size and @runs[position] == run { position } else { none }
}
