// Gathers what the whole history says about each job, and judges it. A job is taken as a whole,
// since it's kept or retired as one: if any of its output is needed, so is all that it reads.
import server/store
import ./finals
import ./history { is_in_batch, Batch, History }
import ./key_order { is_sound }
import ./links
import ./rejection { Rejection }
import ./replay { held_before, last_change_decides }
import ./reports { Job, RunId }
import ./state { FileKey, ReadKind, State }
import ./verdicts { Facts, Verdict }
import ./versions { Tracer }
import ./watch { Policy, Watch }

// The jobs are in the order of their first runs.
pub data Survey { jobs: List<Facts>, verdicts: List<Verdict> }

// Reports keep arriving during a pass over the history. A late write can take over a read after the
// walk has passed the place of the writer's own reads, and then neither the old chain nor the new
// one is found. So passes are made until one is settled, meaning that no read was taken over. They
// also stop once one adds nothing, or a long backfill would never let them.
pub fn survey(source: any History, policy: Policy) -> Survey {
  var uses = Uses {}
  loop {
    // The runs are read first, so that all that happened in the time that's counted as watched is
    // there for the later walks to find. They come from one State, so that no gap can open behind
    // the walk. A year of them takes a fraction of a second.
    (relink_count, watched) = store.read_state(
      source.latest(),
      state => (state.relink_count(), watched_jobs(state, policy.max_quiet)),
    )

    size = uses.size()
    uses.gather(source)
    is_settled = source.latest().relink_count() == relink_count
    if is_settled or uses.size() == size {
      jobs = with_uses(watched, uses)
      return Survey { verdicts: verdicts.judge(jobs, policy.cycle, is_settled), jobs }
    }
  }
}

fn with_uses(jobs: [Facts], uses: Uses) -> List<Facts> {
  var roster = Roster {}
  for facts in jobs { _ = roster.add(facts) }

  for job in uses.deliverers {
    position = roster.position_of(job)
    roster.jobs[position].delivers = true
  }

  for supply in uses.supplies {
    maker = roster.position_of(supply.maker)
    user = roster.position_of(supply.user)
    match supply.kind {
      :contents => roster.jobs[user].suppliers.push(maker)
      :rename => roster.jobs[user].moves_for.push(maker)
    }
  }

  roster.jobs
}

data Roster { jobs: List<Facts> = [], positions: Map<Job, Size> = Map() }

fn Roster.add(edit self, take facts: Facts) -> Size {
  position = @jobs.size
  @positions[facts.job] = position
  @jobs.push(facts)
  position
}

// A job that has turned up since the runs were read hasn't been watched at all.
fn Roster.position_of(edit self, job: Job) -> Size {
  @positions.get(job) else @add(Facts { job, last_run: none, watched: 0s })
}

data Starts { first: Moment, last: Moment }

fn watched_jobs(state: State, max_quiet: Duration) -> List<Facts> {
  var watch = Watch(max_quiet), starts = Map<Job, Starts>()
  for row in state.runs.all() {
    RunId { started, job } = row.key()
    watch.add(started, row.value())
    starts.get_or_insert(job, Starts { first: started, last: started }).last = started
  }

  starts.map((job, it) => Facts { job, last_run: it.last, watched: watch.longest_since(it.first) })
}

data Uses { deliverers: Set<Job> = Set(), supplies: Set<Supply> = Set() }

fn Uses.size(self) -> Int { @deliverers.size + @supplies.size }

fn Uses.gather(edit self, source: any History) {
  @deliverers.add_all(deliverers_of_finals(source))

  // Every job would be called unused, just because the office hasn't said yet what matters.
  if @deliverers.is_empty() { fail Rejection.no_finals }
  @supplies.add_all(supplies(source))
}

fn deliverers_of_finals(source: any History) -> Set<Job> {
  var deliverers = Set<Job>()
  for pattern in source.latest().finals.all().keys() {
    history.in_batches<Set<Job>, FileKey>(
      source,
      (state, after, limit) => finals.deliverers_after(state, pattern, after, limit),
      found => deliverers.add_all(found),
    )
  }

  deliverers
}

// One job has read or renamed another's output.
data Supply { maker: Job, user: Job, kind: ReadKind }

fn supplies(source: any History) -> Set<Supply> {
  var all = Set<Supply>()
  history.in_batches<Set<Supply>, FileKey>(source, supplies_after, found => all.add_all(found))
  all
}

fn supplies_after(state: State, after: FileKey?, limit: Int) -> Batch<Set<Supply>, FileKey> {
  claim every key: FileKey {
    if is_sound(state) and is_in_batch(key, after, result.last_key) {
      has_ties(result.found, state, key)
    }
  }

  var found = Set<Supply>(), tracer = Tracer(state)
  batch = links.links_after(state, after, limit)
  for done, link in batch.found {
    invariant every i in 0..done {
      if is_sound(state) { has_ties(found, state, batch.found[i].key()) }
    }

    proof if is_sound(state) {
      last_change_decides(state, link.file, link.read, link.last_change)
    }

    makers = tracer.version_after(link.file, link.last_change).makers()
    add_ties(edit found, makers, link.read.run.job, link.kind)
  }

  Batch { found, last_key: batch.last_key }
}

// Whether a read with this key, if there is one, is tied to each other job that made what it got.
spec fn has_ties(found: Set<Supply>, state: State, key: FileKey) -> Bool {
  kind = state.reads.row(key) else return true
  user = key.1.run.job
  every maker: Job {
    if held_before(state, key.0, key.1).was_made_by(maker) and maker != user {
      found.has(Supply { maker, user, kind })
    }
  }
}

fn add_ties(edit found: Set<Supply>, makers: [Job], user: Job, kind: ReadKind) {
  claim every supply: Supply {
    found.has(supply)
      == ((old found).has(supply)
        or (supply.user == user
          and supply.kind == kind
          and supply.maker != user
          and makers.has(supply.maker)))
  }

  for maker in makers {
    if maker != user { found.add(Supply { maker, user, kind }) }
  }
}

// The other jobs that have used one job's output.
pub data Users { readers: List<Job> = [], movers: List<Job> = [] }

pub fn Survey.users(self) -> List<Users> {
  var users = List.filled(@jobs.size, Users {})
  for facts in @jobs {
    for maker in facts.suppliers { users[maker].readers.push(facts.job) }
    for maker in facts.moves_for { users[maker].movers.push(facts.job) }
  }

  users
}
