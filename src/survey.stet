// Gathers what the whole history says about each job, and judges it. A job is taken as a whole,
// since it's kept or retired as one: if any of its output is needed, so is all that it reads.
import server/store
import ./finals
import ./handover { Handover }
import ./history { is_in_batch, Batch, History }
import ./key_order { is_sound }
import ./links
import ./makers_seen { MakersSeen }
import ./rejection { Rejection }
import ./replay { held_before, last_change_decides }
import ./reports { Job, RunId }
import ./state { FileKey, State }
import ./ties { Ties, Use }
import ./verdicts { Facts, Verdict }
import ./versions { Tracer }
import ./watch { Policy, Watch }

// The jobs are in the order of their first runs.
pub data Survey { jobs: List<Facts>, verdicts: List<Verdict> }

// Reports keep arriving during a pass over the history. A late write can take over a read after the
// walk has passed the place of the writer's own reads, and then neither the old chain nor the new
// one is found. So passes are made until one is settled, meaning that no change arrived that could
// have taken over a read. They also stop once one adds nothing, or a long backfill would never let
// them.
pub fn survey(source: any History, policy: Policy) -> Survey {
  var uses = Uses {}
  loop {
    // The runs are read first, so that all that happened in the time that's counted as watched is
    // there for the later walks to find. They come from one State, so that no gap can open behind
    // the walk. A year of them takes a fraction of a second.
    (relink_count, watched) = store.read_state(
      source.latest(),
      state => (state.relink_count(), watched_jobs(state, policy.max_quiet)),
    )

    size = uses.size()
    uses.gather(source)
    is_settled = source.latest().relink_count() == relink_count
    if is_settled or uses.size() == size {
      jobs = with_uses(watched, uses)
      return Survey { verdicts: verdicts.judge(jobs, policy.cycle, is_settled), jobs }
    }
  }
}

fn with_uses(jobs: [Facts], uses: Uses) -> List<Facts> {
  var roster = Roster {}
  for facts in jobs { _ = roster.add(facts) }

  for job in uses.deliverers {
    position = roster.position_of(job)
    roster.jobs[position].delivers = true
  }

  uses.ties.each_use((makers, use) => {
    sources = makers.map(it => roster.position_of(it))
    user = roster.position_of(use.user)
    match use.kind {
      :contents => roster.jobs[user].suppliers = sources
      :rename => roster.jobs[user].rename_suppliers = sources
    }
  })

  roster.jobs
}

data Roster { jobs: List<Facts> = [], positions: Map<Job, Size> = Map() }

fn Roster.add(edit self, take facts: Facts) -> Size {
  position = @jobs.size
  @positions[facts.job] = position
  @jobs.push(facts)
  position
}

// A job that has turned up since the runs were read hasn't been watched at all.
fn Roster.position_of(edit self, job: Job) -> Size {
  @positions.get(job) else @add(Facts { job, last_run: none, watched: 0s })
}

data Starts { first: Moment, last: Moment }

fn watched_jobs(state: State, max_quiet: Duration) -> List<Facts> {
  var watch = Watch(max_quiet), starts = Map<Job, Starts>()
  for row in state.runs.all() {
    RunId { started, job } = row.key()
    watch.add(started, row.value())
    starts.get_or_insert(job, Starts { first: started, last: started }).last = started
  }

  starts.map((job, it) => Facts { job, last_run: it.last, watched: watch.longest_since(it.first) })
}

data Uses { deliverers: Set<Job> = Set(), ties: Ties = Ties() }

fn Uses.size(self) -> Int { @deliverers.size + @ties.size() }

fn Uses.gather(edit self, source: any History) {
  @deliverers.add_all(deliverers_of_finals(source))

  // Every job would be called unused, just because the office hasn't said yet what matters.
  if @deliverers.is_empty() { fail Rejection.no_finals }
  history.in_batches<Ties>(source, ties_after, found => @ties.add_all(found))
}

fn deliverers_of_finals(source: any History) -> Set<Job> {
  var deliverers = Set<Job>()
  for pattern in source.latest().finals.all().keys() {
    history.in_batches<Set<Job>>(
      source,
      (state, previous, limit) => finals.deliverers_after(state, pattern, previous, limit),
      found => deliverers.add_all(found),
    )
  }

  deliverers
}

fn ties_after(state: State, previous: Handover?, limit: Int) -> Batch<Ties> {
  claim every key: FileKey {
    if is_sound(state) and is_in_batch(key, previous?.last_key, result.handover?.last_key) {
      has_ties(result.found, state, key)
    }
  }

  var found = Ties(), tracer = Tracer(state), seen = MakersSeen<Use>(state)
  batch = links.links_after(state, previous, limit)
  for done, link in batch.found {
    invariant every i in 0..done {
      if is_sound(state) { has_ties(found, state, batch.found[i].key()) }
    }

    invariant every maker: Job, use: Use {
      if is_sound(state) and seen.has(maker, use) and maker != use.user { found.has(maker, use) }
    }

    proof if is_sound(state) {
      last_change_decides(state, link.file, link.read, link.last_change)
    }

    version = tracer.version_after(link.file, link.last_change)
    use = Use { user: link.read.run.job, kind: link.kind }
    found.add(seen.new_makers(version, use), use)
  }

  max_rename_count = tracer.max_rename_count
  Batch { found, handover: batch.handover.map(it => Handover { ..it, max_rename_count }) }
}

// Whether a read with this key, if there is one, is tied to each other job that made what it got.
spec fn has_ties(found: Ties, state: State, key: FileKey) -> Bool {
  kind = state.reads.row(key) else return true
  use = Use { user: key.1.run.job, kind }
  every maker: Job {
    if held_before(state, key.0, key.1).was_made_by(maker) and maker != use.user {
      found.has(maker, use)
    }
  }
}

// The positions of the other jobs that have used one job's output, by reading or by renaming it.
pub data Users { by_read: List<Size> = [], by_rename: List<Size> = [] }

pub fn Survey.users(self) -> List<Users> {
  var users = List.filled(@jobs.size, Users {})
  for user, facts in @jobs {
    for maker in facts.suppliers { users[maker].by_read.push(user) }
    for maker in facts.rename_suppliers { users[maker].by_rename.push(user) }
  }

  users
}
