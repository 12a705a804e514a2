// Works out what follows from the scheduler's dependencies, as the office has declared them.
import ./reports { Job }
import ./state { State }

// For each job that's named in another's latest list, those others in byte order.
pub type Waiters = Map<Job, List<Job>>

pub fn waiters(state: State) -> Waiters {
  var latest_lists = Map<Job, List<Job>>()
  for row in state.wait_lists.all() { latest_lists[row.key().0] = row.value().jobs }

  var found = Waiters()
  for job, list in latest_lists {
    for other in list { found.get_or_insert(other, []).push(job) }
  }

  found
}
