// Gathers what the whole history says about each job, and judges it. A job is taken as a whole,
// since it's kept or retired as one: if any of its output is needed, so is all that it reads.
import ./finals
import ./links
import ./rejection { Rejection }
import ./reports { Job }
import ./state { ReadKind, State }
import ./verdicts { Facts, Verdict }
import ./versions { Tracer, Version }
import ./watch { Policy, Watch }

// The jobs are in the order of their first runs.
pub data Survey { jobs: List<Facts>, verdicts: List<Verdict> }

pub fn survey(state: State, policy: Policy) -> Survey {
  var jobs = list_jobs(state, Watch.of(state, policy.max_quiet))
  var positions = Map<Job, Size>()
  for i, facts in jobs { positions[facts.job] = i }

  for pattern in state.finals.all().keys() {
    finals.each_delivery(state, pattern, version => {
      for maker in makers_of(version, positions) { jobs[maker].delivers = true }
    })
  }

  // Every job would be called unused, just because the office hasn't said yet what matters.
  if not jobs.any(it => it.delivers) { fail Rejection.no_finals }

  for Supply { maker, user, kind } in supplies(state, positions) {
    match kind {
      :contents => jobs[user].suppliers.push(maker)
      :rename => jobs[user].moves_for.push(maker)
    }
  }

  Survey { verdicts: verdicts.judge(jobs, policy.cycle), jobs }
}

fn list_jobs(state: State, watch: Watch) -> List<Facts> {
  var jobs = Map<Job, Facts>()
  for row in state.runs.all() {
    run = row.key()
    edit facts = jobs.get_or_insert_by(run.job, () => Facts {
      job: run.job,
      first_run: run.started,
      last_run: run.started,
      watched: watch.longest_since(run.started),
    })

    facts.last_run = run.started
  }

  jobs.values()
}

// One job has read or renamed another's output.
data Supply { maker: Size, user: Size, kind: ReadKind }

fn supplies(state: State, positions: Map<Job, Size>) -> Set<Supply> {
  var found = Set<Supply>(), tracer = Tracer()
  links.each_link(state, link => {
    user = position_of(link.read.run.job, positions)
    version = tracer.version_after(state, link.file, link.last_change)
    for maker in makers_of(version, positions) {
      if maker != user { found.add(Supply { maker, user, kind: link.kind }) }
    }
  })

  found
}

// A version needs its writer, and every job that moved it to where it was found.
fn makers_of(version: Version, positions: Map<Job, Size>) -> List<Size> {
  var makers = version.renamed_by.map(job => position_of(job, positions))
  if version.write is some(write) { makers.push(position_of(write.run.job, positions)) }
  makers
}

fn position_of(job: Job, positions: Map<Job, Size>) -> Size {
  positions.get(job) else panic("a report is saved together with its run")
}

// The other jobs that have used one job's output.
pub data Users { readers: List<Job> = [], movers: List<Job> = [] }

pub fn Survey.users(self) -> List<Users> {
  var users = List.filled(@jobs.size, Users {})
  for facts in @jobs {
    for maker in facts.suppliers { users[maker].readers.push(facts.job) }
    for maker in facts.moves_for { users[maker].movers.push(facts.job) }
  }

  users
}
