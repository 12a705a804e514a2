// Traces a version back to its sources. A write may depend on anything that its run had read by
// then, and on nothing that it read later.
import ./reports { File, RunId, Stamp, Step }
import ./state { State }
import ./versions { Tracer, Version }

// A read that went into the version being traced. The writer's own reads have a depth of 1.
pub data Input { depth: Int, file: File, read: Stamp, version: Version }

// Calls `visit` once for each input, nearest first, until it returns false.
pub fn each_input(state: State, version: Version, visit: fn(Input) -> Bool) {
  var writes = Deque<(Stamp, Int)>(), tracer = Tracer(state), backlogs = Map<RunId, Backlog>()
  if version.write is some(write) { writes.push_back((write, 1)) }

  while writes.pop_front() is some((write, depth)) {
    edit backlog = backlogs.get_or_insert_by(write.run, () => Backlog(reads_of(state, write.run)))
    for found in backlog.take_inputs(write) {
      read = Stamp { at: found.at, run: write.run, step: found.step }
      file = file_read_at(state, read)
      source = tracer.version_before(file, read)
      if source.write is some(earlier) { writes.push_back((earlier, depth + 1)) }
      if not visit(Input { depth, file, read, version: source }) { return }
    }
  }
}

// One of a run's reads. A run may have millions, so the file's name is left on disk.
data Read { step: Step, at: Moment }

fn reads_of(state: State, run: RunId) -> List<Read> {
  var reads = List<Read>()
  for row in state.events.all().under(run) {
    event = row.value()
    if event.action is :read(_) { reads.push(Read { step: row.key().1, at: event.at }) }
  }

  reads
}

fn file_read_at(state: State, read: Stamp) -> File {
  some(:read(file)) = state.events.get((read.run, read.step))?.action else panic("it's a read")
  file
}

// A run's reads, for handing each to the first write that it went into. They're kept in two orders
// because a reporter may number a file when it's closed, and report the time when it was opened.
type Backlog { by_step: List<Read>, by_time: List<Read>, taken: Set<Step> = Set() }

fn Backlog.new(reads: [Read]) -> Backlog {
  Backlog {
    by_step: reads.sorted_by(it => it.step).reversed(),
    by_time: reads.sorted_by(it => it.at).reversed(),
  }
}

// Returns the reads that are before `write` in either order, apart from those taken already.
fn Backlog.take_inputs(edit self, write: Stamp) -> List<Read> {
  var inputs = List<Read>()
  while @by_step.last() is some(read) and read.step < write.step {
    if @taken.add(read.step) { inputs.push(read) }
    _ = @by_step.pop()
  }

  while @by_time.last() is some(read) and read.at < write.at {
    if @taken.add(read.step) { inputs.push(read) }
    _ = @by_time.pop()
  }

  inputs
}
