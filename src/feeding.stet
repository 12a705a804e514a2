// What it means for a job to feed another, and what follows for the verdicts. Only proofs use this.
part of verdicts

// Whether a chain of reads leads from this job's output to a job that delivers a final output.
spec fn feeds_final(jobs: [Facts], job: Int) -> Bool {
  leads_to(jobs.map(it => it.suppliers), jobs.map(it => it.delivers), job)
}

// Whether it's unwatched, or a chain of reads and renames leads from it to a job that is.
spec fn feeds_unwatched(jobs: [Facts], cycle: Duration, job: Int) -> Bool {
  leads_to(
    jobs.map(it => it.suppliers + it.rename_suppliers),
    jobs.map(it => it.watched < cycle),
    job,
  )
}

spec data Way { jobs: List<Int> }

spec fn leads_to(sources: [List<Size>], is_chosen: [Bool], job: Int) -> Bool {
  any way: Way { is_way(sources, is_chosen, job, way) }
}

spec fn is_way(sources: [List<Size>], is_chosen: [Bool], job: Int, way: Way) -> Bool {
  is_feeding_chain(sources, way.jobs)
    and way.jobs[0] == job
    and is_chosen.get(way.jobs[way.jobs.size - 1]) == true
}

// Whether each job is a source of the next.
spec fn is_feeding_chain(sources: [List<Size>], chain: [Int]) -> Bool {
  chain.size > 0 and (every job in chain { 0 <= job < sources.size }) and every k in 1..chain.size {
    any source in sources[chain[k]] { source == chain[k - 1] }
  }
}

// ## Lemmas about chains

proof fn chosen_lead_there(sources: [List<Size>], is_chosen: [Bool]) {
  require is_chosen.size == sources.size
  claim every i in 0..sources.size {
    if is_chosen[i] { leads_to(sources, is_chosen, i) }
  } by {
    prove is_way(sources, is_chosen, i, Way { jobs: [i] })
  }
}

proof fn source_leads_there(sources: [List<Size>], is_chosen: [Bool], job: Size, source: Size) {
  require job < sources.size, source < sources.size, sources[job].has(source)
  require leads_to(sources, is_chosen, job)
  claim leads_to(sources, is_chosen, source)

  prove every way: Way {
    if is_way(sources, is_chosen, job, way) { leads_to(sources, is_chosen, source) }
  } by {
    prove is_way(sources, is_chosen, source, Way { jobs: [Int(source)] + way.jobs })
  }
}

// Marks that cover the chosen jobs and each marked job's sources cover every job that leads to one.
proof fn marks_all_that_lead(sources: [List<Size>], is_chosen: [Bool], is_marked: [Bool]) {
  require is_chosen.size == sources.size, is_marked.size == sources.size
  require every i in 0..sources.size { is_marked[i] or not is_chosen[i] }
  require every i in 0..sources.size {
    every source in sources[i] {
      source < sources.size and (is_marked[source] or not is_marked[i])
    }
  }

  claim every i in 0..sources.size {
    if leads_to(sources, is_chosen, i) { is_marked[i] }
  }

  prove every i in 0..sources.size {
    every way: Way {
      if is_way(sources, is_chosen, i, way) { is_marked[i] }
    }
  } by {
    if is_way(sources, is_chosen, i, way) { way_is_marked(sources, is_marked, way.jobs) }
  }
}

proof fn way_is_marked(sources: [List<Size>], is_marked: [Bool], chain: [Int]) {
  require is_marked.size == sources.size,
    is_feeding_chain(sources, chain),
    is_marked[chain[chain.size - 1]]
  require every i in 0..sources.size {
    every source in sources[i] {
      source < sources.size and (is_marked[source] or not is_marked[i])
    }
  }

  claim is_marked[chain[0]]

  if chain.size > 1 { way_is_marked(sources, is_marked, chain[1..]) }
}

// ## What follows from `judge`'s claim

// However long the chain, a job that feeds a final output or an unwatched job isn't called unused.
pub proof fn no_feeder_is_unused(jobs: [Facts], cycle: Duration, is_settled: Bool, chain: [Int]) {
  require is_feeding_chain(jobs.map(it => it.suppliers), chain)
  require every facts in jobs {
    every it in facts.suppliers { it < jobs.size }
  }

  require every facts in jobs {
    every it in facts.rename_suppliers { it < jobs.size }
  }

  spec last = jobs[chain[chain.size - 1]]
  claim if last.delivers or last.watched < cycle {
    judge(jobs, cycle, is_settled)[chain[0]] is not :unused
  }

  // The chain is itself a way to a final output, or to an unwatched job.
  way = Way { jobs: chain }
  if last.delivers {
    prove is_way(jobs.map(it => it.suppliers), jobs.map(it => it.delivers), chain[0], way)
  } else if last.watched < cycle {
    sources = jobs.map(it => it.suppliers + it.rename_suppliers)
    prove is_way(sources, jobs.map(it => it.watched < cycle), chain[0], way)
  }
}

// Work that leads nowhere is found. If a group of watched jobs delivers nothing, and no job outside
// it reads or renames its output, then a settled survey calls each of them unused.
pub proof fn dead_end_is_unused(jobs: [Facts], cycle: Duration, is_member: [Bool], job: Size) {
  require is_member.size == jobs.size, job < jobs.size, is_member[job]
  require every i in 0..jobs.size {
    if is_member[i] { jobs[i].watched >= cycle and not jobs[i].delivers }
  }

  require every i in 0..jobs.size {
    (every it in jobs[i].suppliers { it < jobs.size and (is_member[i] or not is_member[it]) })
      and every it in jobs[i].rename_suppliers {
        it < jobs.size and (is_member[i] or not is_member[it])
      }
  }

  claim judge(jobs, cycle, is_settled: true)[job] is :unused

  is_outside = is_member.map(it => not it)
  marks_all_that_lead(jobs.map(it => it.suppliers), jobs.map(it => it.delivers), is_outside)
  marks_all_that_lead(
    jobs.map(it => it.suppliers + it.rename_suppliers),
    jobs.map(it => it.watched < cycle),
    is_outside,
  )
}
