// Finds the reads that only got their version through lucky timing. A scheduler holds a job back
// until its predecessors have ended, so if two runs overlapped, nothing put them in order.
import ./history { Batch, History }
import ./links { Link }
import ./reports { File, Job, RunId, Stamp }
import ./state { FileKey, State }

pub type Kind =
  | early        // The reader started before its supplier, which last changed the file, had ended.
  | overwritten  // The next other run to change the file started before the reader had ended.
  | contested    // The supplier started before the run whose change it replaced had ended.

// Two uses of a file. If they had come in the other order, a read would have got another version.
data Race { kind: Kind, first: Stamp, then: Stamp }

fn Race.margin(self) -> Duration { @then.at - @first.at }

// A reader's lucky reads that depended on the same two jobs, and the closest call among them.
pub data Finding {
  reader: Job,
  kind: Kind,
  first: Job,
  then: Job,
  count: Int,
  margin: Duration,
  file: File,
  read_at: Moment,
}

// Returns the findings about reads from `since` on, with the closest call first.
pub fn lucky_reads(source: any History, since: Moment) -> List<Finding> {
  var findings = Map<(Job, Kind, Job, Job), Finding>()
  history.in_batches<List<Finding>, FileKey>(
    source,
    (state, after, limit) => lucky_batch(state, after, limit, since),
    batch => {
      for found in batch {
        key = (found.reader, found.kind, found.first, found.then)
        findings[key] = if findings.get(key) is some(earlier) {
          merged(earlier, found)
        } else {
          found
        }
      }
    },
  )

  findings.values()
    .sorted_by(it => (it.margin, it.reader[..], it.kind.name, it.first[..], it.then[..]))
}

fn lucky_batch(
  state: State,
  after: FileKey?,
  limit: Int,
  since: Moment,
) -> Batch<List<Finding>, FileKey> {
  var found = List<Finding>(), last_search: Search? = none
  batch = links.links_after(state, after, limit)
  for link in batch.found {
    if link.read.at < since { continue }
    for race in races_of(link, next_rival(state, link, edit last_search)) {
      if is_left_to_chance(state, race) { found.push(finding_of(link, race)) }
    }
  }

  Batch { found, last_key: batch.last_key }
}

// A search past a run's own changes to a file, and the first change by another run that it found.
data Search { file: File, run: RunId, found: Stamp? }

// Returns the first change to the file after the read, other than the reader's own. One run may
// update a file many times over, so a search also serves the later reads that it passed.
fn next_rival(state: State, link: Link, edit last_search: Search?) -> Stamp? {
  next = try link.next_change
  run = link.read.run
  if next.run != run { return next }
  if last_search is some(search)
      and search.file == link.file
      and search.run == run
      and not (search.found is some(passed) and passed < link.read) {
    return search.found
  }

  later = state.changes.all().under(link.file).after((link.file, next))
  found = (take later).first_where(row => row.key().1.run != run).map(row => row.key().1)
  last_search = Search { file: link.file, run, found }
  found
}

fn races_of(link: Link, rival: Stamp?) -> List<Race> {
  var races = List<Race>()
  if link.last_change is some((supply, _)) {
    races.push(Race { kind: :early, first: supply, then: link.read })
    if link.displaced is some(first) { races.push(Race { kind: :contested, first, then: supply }) }
  }

  if rival is some(then) {
    races.push(Race { kind: :overwritten, first: link.read, then })
  }

  races
}

// A run that starts at the very moment when another ends may well have waited for it.
fn is_left_to_chance(state: State, race: Race) -> Bool {
  race.first.run != race.then.run and race.then.run.started < state.run_of(race.first).last_seen
}

fn finding_of(link: Link, race: Race) -> Finding {
  Finding {
    reader: link.read.run.job,
    kind: race.kind,
    first: race.first.run.job,
    then: race.then.run.job,
    count: 1,
    margin: race.margin(),
    file: link.file,
    read_at: link.read.at,
  }
}

fn merged(a: Finding, b: Finding) -> Finding {
  closest = if b.margin < a.margin { b } else { a }
  Finding { ..closest, count: a.count + b.count }
}
