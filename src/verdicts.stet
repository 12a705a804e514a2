// Decides which jobs are unused. A job is known by its position in the list.
part feeding

import ./reports { Job }

pub data Facts {
  job: Job,
  last_run: Moment?,  // None if its first report came in during the survey.
  watched: Duration,
  delivers: Bool = false,  // It has written or renamed a version that became a final output.
  suppliers: List<Size> = [],  // The other jobs whose output it has read.
  rename_suppliers: List<Size> = [],  // The other jobs whose output it has renamed.
}

// The jobs whose output it has read or renamed.
pub fn Facts.sources(self) -> List<Size> { @suppliers + @rename_suppliers }

pub type Verdict =
  | needed           // It feeds a final output.
  | unwatched        // It hasn't been watched for a full cycle.
  | feeds_unwatched  // It feeds a job that hasn't, and that may yet turn out to be needed.
  | unsettled        // It looks unused, but late reports may have hidden what it feeds.
  | unused

// `is_settled` says that no late report got behind the walks that found the facts.
pub fn judge(jobs: [Facts], cycle: Duration, is_settled: Bool) -> List<Verdict> {
  require jobs.all(facts => facts.suppliers.all(it => it < jobs.size))
  require jobs.all(facts => facts.rename_suppliers.all(it => it < jobs.size))
  claim result.size == jobs.size

  // Each verdict is given just when it's due. feeding.stet has the terms, and what follows.
  claim every i in 0..jobs.size {
    leads_nowhere = not (feeds_final(jobs, i) or feeds_unwatched(jobs, cycle, i))
    (result[i] is :needed) == feeds_final(jobs, i)
      and (result[i] is :unwatched) == (not feeds_final(jobs, i) and jobs[i].watched < cycle)
      and (result[i] is :unsettled) == (leads_nowhere and not is_settled)
      and (result[i] is :unused) == (leads_nowhere and is_settled)
  }

  // One job may rename many files, so its being needed doesn't make them all needed. But a new job
  // may be moving a file to where a reader will look for it at the month's end.
  is_needed = with_sources(jobs.map(it => it.suppliers), jobs.map(it => it.delivers))
  sources = jobs.map(it => it.sources())
  is_in_doubt = with_sources(sources, jobs.map(it => it.watched < cycle))
  proof chosen_lead_there(sources, jobs.map(it => it.watched < cycle))
  List.filled_by(jobs.size, i => {
    if is_needed[i] {
      Verdict.needed
    } else if jobs[i].watched < cycle {
      Verdict.unwatched
    } else if is_in_doubt[i] {
      Verdict.feeds_unwatched
    } else if not is_settled {
      Verdict.unsettled
    } else {
      Verdict.unused
    }
  })
}

// Marks the chosen jobs, their sources, the sources of those, and so on.
fn with_sources(sources: [List<Size>], is_chosen: [Bool]) -> List<Bool> {
  proved require is_chosen.size == sources.size
  proved require every i in 0..sources.size {
    every source in sources[i] { source < sources.size }
  }

  claim result.size == sources.size
  claim every i in 0..sources.size { result[i] == leads_to(sources, is_chosen, i) }

  proof chosen_lead_there(sources, is_chosen)
  var is_marked = copy is_chosen, pending = List<Size>()
  for i, chosen in is_chosen {
    invariant every j in 0..i {
      if is_chosen[j] { pending.has(j) }
    }

    if chosen { pending.push(i) }
  }

  while pending.pop() is some(job) {
    for done, source in sources[job] {
      invariant every k in 0..done { is_marked[sources[job][k]] }

      // A marked job is either still to be looked at, or has had all of its sources marked.
      invariant every i in 0..sources.size {
        if is_marked[i] and i != job and not pending.has(i) {
          every it in sources[i] { is_marked[it] }
        }
      }

      invariant every i in 0..sources.size {
        if is_marked[i] { leads_to(sources, is_chosen, i) }
      }

      if is_marked[source] { continue }
      proof source_leads_there(sources, is_chosen, job, source)
      is_marked[source] = true
      pending.push(source)
    }
  }

  proof marks_all_that_lead(sources, is_chosen, is_marked)
  is_marked
}
