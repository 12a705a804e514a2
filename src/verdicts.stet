// Decides which jobs are unused. A job is known by its position in the list.
import ./reports { Job }

pub data Facts {
  job: Job,
  first_run: Moment,
  last_run: Moment,
  watched: Duration,
  delivers: Bool = false,      // It has written or renamed a version that became a final output.
  suppliers: List<Size> = [],  // The other jobs whose output it has read.
}

pub type Verdict =
  | needed           // It feeds a final output.
  | unwatched        // It hasn't been watched for a full cycle.
  | feeds_unwatched  // It feeds a job that hasn't, and that may yet turn out to be needed.
  | unused

pub fn judge(jobs: [Facts], cycle: Duration) -> List<Verdict> {
  is_needed = with_suppliers(jobs, jobs.map(it => it.delivers))
  is_in_doubt = with_suppliers(jobs, jobs.map(it => it.watched < cycle))
  List.filled_by(jobs.size, i => {
    if is_needed[i] {
      Verdict.needed
    } else if jobs[i].watched < cycle {
      Verdict.unwatched
    } else if is_in_doubt[i] {
      Verdict.feeds_unwatched
    } else {
      Verdict.unused
    }
  })
}

// Marks the chosen jobs, and every job that feeds one of them.
fn with_suppliers(jobs: [Facts], is_chosen: [Bool]) -> List<Bool> {
  var is_marked = copy is_chosen, pending = List<Size>()
  for i, chosen in is_chosen {
    if chosen { pending.push(i) }
  }

  while pending.pop() is some(reader) {
    for supplier in jobs[reader].suppliers {
      if is_marked[supplier] { continue }
      is_marked[supplier] = true
      pending.push(supplier)
    }
  }

  is_marked
}
