// Finds the reads that only got their version through lucky timing. A scheduler holds a job back
// until its predecessors have ended, so if two runs overlapped, nothing put them in order. If one
// started soon after the other had ended, and didn't wait for it, only the clock did.
import server/store
import ./handover { Handover, Search }
import ./history { Batch, History }
import ./links { Link }
import ./reports { File, Job, RunId, Stamp }
import ./state { State }
import ./waits { has_chain, Waits }

pub type Kind =
  | early        // The reader didn't wait for its supplier, which last changed the file.
  | overwritten  // The next other run to change the file didn't wait for the reader.
  | contested    // The supplier didn't wait for the run whose change it replaced.

// Two uses of a file. If they had come in the other order, a read would have got another version.
data Race { kind: Kind, first: Stamp, then: Stamp }

fn Race.margin(self) -> Duration { @then.at - @first.at }

// A reader's lucky reads that depended on the same two jobs, and the closest call among them.
pub data Finding {
  reader: Job,
  kind: Kind,
  first: Job,
  then: Job,
  count: Int,
  margin: Duration,
  file: File,
  read_at: Moment,
  slack: Duration,  // The least time from the end of a `first` run to the start of its `then` run.
}

// Returns the findings about reads from `since` on, with the closest call first. With no `window`,
// only the races of runs that overlapped count.
pub fn lucky_reads(source: any History, since: Moment, window: Duration? = none) -> List<Finding> {
  waits: Frozen<Waits>? = if window is none {
    none
  } else {
    store.read_state(source.latest(), state => Frozen.of(Waits(state)))
  }

  var findings = Findings {}, too_new = Races {}
  history.in_batches<Races>(
    source,
    (state, previous, limit) => {
      var batch = races_after(state, previous, limit, since, window)
      if waits is some(known) { batch.found = (take batch.found).judged_by(known) }
      batch
    },
    races => {
      for found in races.counted { findings.add(found) }
      too_new.near.extend(races.near)
    },
  )

  // Without this, every job that reported during the walk would seem to have waited for nothing.
  if not too_new.near.is_empty() {
    races = store.read_state(source.latest(), state => too_new.judged_by(Waits(state)))
    if not races.near.is_empty() { panic("a run is never removed") }
    for found in races.counted { findings.add(found) }
  }

  findings.in_order()
}

// The races that count, and those that will unless a chain of waits puts their runs in order. Each
// is a finding of its own.
data Races { counted: List<Finding> = [], near: List<NearMiss> = [] }
data NearMiss { finding: Finding, runs: (RunId, RunId) }

// Counts or drops each near miss, unless one of its runs is too new for `waits` to know.
fn Races.judged_by(take self, waits: Waits) -> Races {
  claim every found in old @counted { result.counted.has(found) }
  claim every it in old @near {
    if waits.state.is_valid() {
      result.counted.has(it.finding)
        or result.near.has(it)
        or has_chain(waits.state, it.runs.1, it.runs.0)
    }
  }

  var judged = Races { counted: take @counted }
  for i, is_in_order in waits.are_in_order(@near.map(it => it.runs)) {
    match is_in_order {
      some(true) => {}
      some(false) => judged.counted.push(@near[i].finding)
      none => judged.near.push(@near[i])
    }
  }

  judged
}

fn races_after(
  state: State,
  previous: Handover?,
  limit: Int,
  since: Moment,
  window: Duration?,
) -> Batch<Races> {
  var found = Races {}, last_search = previous?.last_search
  batch = links.links_after(state, previous, limit)
  for link in batch.found {
    if link.read.at < since { continue }
    for race in races_of(link, next_rival(state, link, edit last_search)) {
      if race.first.run == race.then.run { continue }
      slack = race.then.run.started - state.run_of(race.first).last_seen
      if slack < 0s {
        found.counted.push(finding_of(link, race, slack))
      } else if window is some(most) and slack <= most {
        runs = (race.first.run, race.then.run)
        found.near.push(NearMiss { finding: finding_of(link, race, slack), runs })
      }
    }
  }

  Batch { found, handover: batch.handover.map(it => Handover { ..it, last_search }) }
}

// Returns the first change to the file after the read, other than the reader's own.
fn next_rival(state: State, link: Link, edit last_search: Search?) -> Stamp? {
  next = try link.next_change
  run = link.read.run
  if next.run != run { return next }
  if last_search is some(search) and search.serves(link.file, link.read) { return search.found }

  later = state.changes.all().under(link.file).after((link.file, next))
  found = (take later).first_where(row => row.key().1.run != run).map(row => row.key().1)
  last_search = Search { file: link.file, run, found }
  found
}

fn races_of(link: Link, rival: Stamp?) -> List<Race> {
  var races = List<Race>()
  if link.last_change is some((supply, _)) {
    races.push(Race { kind: :early, first: supply, then: link.read })
    if link.displaced is some(first) { races.push(Race { kind: :contested, first, then: supply }) }
  }

  if rival is some(then) {
    races.push(Race { kind: :overwritten, first: link.read, then })
  }

  races
}

fn finding_of(link: Link, race: Race, slack: Duration) -> Finding {
  Finding {
    reader: link.read.run.job,
    kind: race.kind,
    first: race.first.run.job,
    then: race.then.run.job,
    count: 1,
    margin: race.margin(),
    file: link.file,
    read_at: link.read.at,
    slack,
  }
}

// ## Grouping

data Findings { by_jobs: Map<(Job, Kind, Job, Job), Finding> = Map() }

fn Findings.add(edit self, found: Finding) {
  key = (found.reader, found.kind, found.first, found.then)
  @by_jobs[key] = if @by_jobs.get(key) is some(earlier) { merged(earlier, found) } else { found }
}

fn Findings.in_order(self) -> List<Finding> {
  @by_jobs.values()
    .sorted_by(it => (it.margin, it.reader[..], it.kind.name, it.first[..], it.then[..]))
}

// A tie goes by file and then by time, so it doesn't matter which was added first.
fn merged(a: Finding, b: Finding) -> Finding {
  is_closer = (b.margin, b.file[..], b.read_at) < (a.margin, a.file[..], a.read_at)
  closest = if is_closer { b } else { a }
  Finding { ..closest, count: a.count + b.count, slack: min(a.slack, b.slack) }
}
