// Works out what follows from the scheduler's dependencies, as the office has declared them.
import ./reach { Pair }
import ./reports { Job, RunId }
import ./runs { Run }
import ./state { State }

// For each job that's named in another's latest list, those others in byte order.
pub type Waiters = Map<Job, List<Job>>

pub fn waiters(state: State) -> Waiters {
  var latest_lists = Map<Job, List<Job>>()
  for row in state.wait_lists.all() { latest_lists[row.key().0] = row.value().jobs }

  var found = Waiters()
  for job, list in latest_lists {
    for other in list { found.get_or_insert(other, []).push(job) }
  }

  found
}

// ## Which run waited for which

// This is worked out for each query and never saved, so a late report or list has nothing to
// correct. A run is known by its position among all the runs, in the order that they started.
pub type Waits { runs: List<RunId>, waited_for: List<List<Size>> }

pub fn Waits.empty() -> Waits { Waits { runs: [], waited_for: [] } }

pub fn Waits.new(state: State) -> Waits {
  var runs = List<RunId>(), ends = List<Moment?>()
  for row in state.runs.all() {
    runs.push(row.key())
    ends.push(end_of(state, row.key(), row.value()))
  }

  // Each job's latest run among the first `passed`, which are those that started before this one.
  var latest = Map<Job, Size>(), passed: Size = 0
  var waited_for = List<List<Size>>()
  for run in runs {
    while runs[passed].started < run.started {
      latest[runs[passed].job] = passed
      passed += 1
    }

    var earlier = List<Size>()
    for job in list_followed(state, run) + [run.job] {
      if latest.get(job) is some(other) and ends[other] is some(end) and end <= run.started {
        earlier.push(other)
      }
    }

    waited_for.push(earlier)
  }

  Waits { runs, waited_for }
}

fn list_followed(state: State, run: RunId) -> List<Job> {
  var lists = state.wait_lists.all().under(run.job).through((run.job, run.started)).reversed()
  latest = lists.next() else return []
  latest.value().jobs
}

// Returns the time of the run's latest report, if its END has arrived. A Run only knows about an
// END that has the last number.
fn end_of(state: State, id: RunId, run: Run) -> Moment? {
  if run.has_ended or state.events.all().under(id).any(row => row.value().action is :end) {
    run.last_seen
  } else {
    none
  }
}

// ## Chains

// Returns, for each pair, whether a chain of waits leads from the second run back to the first, or
// none if either run hadn't reported when these waits were worked out.
pub fn Waits.are_in_order(self, pairs: [(RunId, RunId)]) -> List<Bool?> {
  located = pairs.map(((first, then)) => @locate(first, then))
  joined = reach.are_joined(@waited_for, located.filter_map(it => it))
  var answers = List<Bool?>(), next = 0
  for pair in located {
    if pair is none {
      answers.push(none)
    } else {
      answers.push(joined[next])
      next += 1
    }
  }

  answers
}

fn Waits.locate(self, first: RunId, then: RunId) -> Pair? {
  Pair { first: try @position_of(first), then: try @position_of(then) }
}

fn Waits.position_of(self, run: RunId) -> Size? {
  position = @runs.partition_point(it => it < run)
  if position < @runs.size and @runs[position] == run { position } else { none }
}
