// Hands out each of a run's reads once, to the first of its writes that the read went into.
import ./reports { File, RunId, Stamp, Step }
import ./state { State }

// One of a run's reads. A run may have millions, so the file's name is left on disk.
pub data Read { step: Step, at: Moment }

pub spec fn is_saved(read: Read, state: State, run: RunId) -> Bool {
  state.events.row((run, read.step)) is some(event)
    and event.action is :read(_)
    and event.at == read.at
}

// The reads of each run that has been asked about.
pub type Backlogs { pub readonly state: read State, by_run: Map<RunId, Backlog> = Map() }
  claim every run, backlog in @by_run {
    every read: Read { backlog.reads.has(read) == is_saved(read, @state, run) }
  }

pub fn Backlogs.new(state: State) -> Backlogs { Backlogs { state } }

pub spec fn Backlogs.is_taken(self, run: RunId, step: Step) -> Bool {
  @by_run.get(run) is some(backlog) and backlog.taken.has(step)
}

// Returns the reads that went into `write`, apart from those taken already.
pub fn Backlogs.take_inputs(edit self, write: Stamp) -> List<Read> {
  claim identical(@state, old @state)
  claim every it in result { is_saved(it, @state, write.run) }
  claim every it in result { it.at < write.at or it.step < write.step }
  claim every step: Step {
    if @state.events.row((write.run, step)) is some(event) and event.action is :read(_) {
      if event.at < write.at or step < write.step { @is_taken(write.run, step) }
    }
  }

  claim every run: RunId, step: Step {
    if @is_taken(run, step) {
      (old self).is_taken(run, step) or (run == write.run and any it in result { it.step == step })
    }
  }

  state = @state
  edit backlog = @by_run.get_or_insert_by(write.run, () => Backlog(reads_of(state, write.run)))
  inputs = backlog.take_before(write)
  prove every step: Step {
    if state.events.row((write.run, step)) is some(event) and event.action is :read(_) {
      backlog.reads.has(Read { step, at: event.at })
    }
  }

  inputs
}

fn reads_of(state: State, run: RunId) -> List<Read> {
  claim every read: Read { result.has(read) == is_saved(read, state, run) }

  var reads = List<Read>()
  for row in state.events.all().under(run) {
    invariant every read: Read {
      reads.has(read)
        == (is_saved(read, state, run) and not _rest.rows_left().has((run, read.step)))
    }

    event = row.value()
    if event.action is :read(_) { reads.push(Read { step: row.key().1, at: event.at }) }
  }

  reads
}

pub fn file_read_at(state: State, read: Stamp) -> File {
  some(:read(file)) = state.events.get((read.run, read.step))?.action else panic("it's a read")
  file
}

// ## One run's reads

// They're kept in two orders because a reporter may number a file when it's closed, and report the
// time when it was opened.
type Backlog {
  by_step: List<Read>,  // Both lists have the latest first.
  by_time: List<Read>,
  taken: Set<Step> = Set(),
  reads: ProofOnly<List<Read>>,
}
  claim every j in 0..@by_step.size {
    every i in 0..j { @by_step[j].step <= @by_step[i].step }
  }
  claim every j in 0..@by_time.size {
    every i in 0..j { @by_time[j].at <= @by_time[i].at }
  }
  claim every it in @reads {
    @taken.has(it.step) or (@by_step.has(it) and @by_time.has(it))
  }
  claim (every it in @by_step { @reads.has(it) }) and every it in @by_time { @reads.has(it) }

fn Backlog.new(reads: [Read]) -> Backlog {
  claim result.reads == reads and result.taken.is_empty()

  Backlog {
    by_step: reads.sorted_by(it => it.step).reversed(),
    by_time: reads.sorted_by(it => it.at).reversed(),
    reads: proof_only(reads),
  }
}

// Returns the reads that are before `write` in either order, apart from those taken already.
fn Backlog.take_before(edit self, write: Stamp) -> List<Read> {
  claim @reads == old @reads
  claim every it in result {
    @reads.has(it) and (it.step < write.step or it.at < write.at)
  }

  claim every it in @reads {
    if it.step < write.step or it.at < write.at { @taken.has(it.step) }
  }

  claim every step in @taken {
    (old @taken).has(step) or any it in result { it.step == step }
  }

  var inputs = List<Read>()
  while @by_step.last() is some(read) and read.step < write.step {
    if @taken.add(read.step) { inputs.push(read) }
    _ = @by_step.pop()
  }

  while @by_time.last() is some(read) and read.at < write.at {
    if @taken.add(read.step) { inputs.push(read) }
    _ = @by_time.pop()
  }

  inputs
}
