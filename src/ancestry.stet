// Traces a version back to its sources. A write may depend on anything that its run had read by
// then, and on nothing that it read later.
part tracing

import ./key_order { is_sound }
import ./replay { held_before }
import ./reports { File, Job, RunId, Stamp, Step }
import ./state { State }
import ./versions { Tracer, Version }

// A read that went into the version being traced. The writer's own reads have a depth of 1.
pub data Input { depth: Int, file: File, read: Stamp, version: Version }

// Each input once, nearest first, and whether the list has to say that there's more.
pub data Ancestry { inputs: List<Input>, is_cut: Bool }

// A brief ancestry follows back only one run of each job.
pub type Detail = full | brief

// Returns the ancestry of `version`, which was found in `file`.
pub fn ancestry_of(
  edit tracer: Tracer,
  file: File,
  version: Version,
  detail: Detail,
  max_depth: Int?,
  max_size: Size,
) -> Ancestry {
  spec state = old tracer.state

  // What's claimed of `trace_sources` still holds of the answer.
  claim every it in result.inputs { is_right(state, it) }
  claim all_lead_to(version, result.inputs)
  claim if detail is :full {
    result.is_cut or is_closed(state, version, result.inputs)
  } else {
    (every it in result.inputs { is_first_choice(it.read.run, version, result.inputs) })
      and (result.is_cut or is_briefly_closed(state, version, result.inputs))
  }

  // Brief or not, it leaves out none of the sources without saying so.
  claim result.is_cut or shows_every_source(state, file, version, result.inputs)

  found = trace_sources(edit tracer, version, detail, max_depth, max_size)
  if found.is_cut { return found }
  if detail is :full {
    proof all_are_shown(state, file, version, found.inputs, found.inputs)
    return found
  }

  // Only the full ancestry can tell whether the runs that weren't followed were repeats.
  full = trace_sources(edit tracer, version, :full, none, max_size)
  if full.is_cut or not shows_all(tracer.state, full.inputs, file, version, found.inputs) {
    return Ancestry { ..found, is_cut: true }
  }

  proof all_are_shown(state, file, version, full.inputs, found.inputs)
  found
}

fn trace_sources(
  edit tracer: Tracer,
  version: Version,
  detail: Detail,
  max_depth: Int?,
  max_size: Size,
) -> Ancestry {
  spec state = old tracer.state
  claim identical(tracer.state, state)
  claim result.inputs.size <= max_size
  claim every it in result.inputs { is_right(state, it) }
  claim all_lead_to(version, result.inputs)

  // Unless it says that it was cut, it has what went into the version, and into each of those.
  claim if detail is :full { result.is_cut or is_closed(state, version, result.inputs) }
  claim if result.is_cut and max_depth is none { result.inputs.size == max_size }

  // A brief one has only the reads of each job's first choice, and misses none of those.
  claim if detail is :brief {
    every it in result.inputs { is_first_choice(it.read.run, version, result.inputs) }
  }

  claim if detail is :brief {
    result.is_cut or is_briefly_closed(state, version, result.inputs)
  }

  // The list is also the queue of writes to trace, and `done` counts those taken from it.
  var inputs = List<Input>(), backlogs = Map<RunId, Backlog>()
  var current = version.write, depth = 1, done: Size = 0

  // Each depth is listed in full before it's traced, so a job's choice is final when it's used.
  var choices = Choices()
  if detail is :brief {
    consider_writer(edit choices, version, 0)
    proof follows_at_first(choices, version)
  }

  loop {
    invariant identical(tracer.state, state) and done <= inputs.size <= max_size
    invariant every it in inputs { is_right(state, it) }
    invariant all_lead_to(version, inputs)
    invariant every run, backlog in backlogs { is_backlog_of(backlog, state, run) }
    invariant every run, backlog in backlogs {
      every step in backlog.taken { has_read(inputs, run, step) }
    }

    invariant current == if done == 0 { version.write } else { inputs[done - 1].version.write }
    invariant done == 0 or has_inputs_of(state, version.write, inputs)
    invariant depth == if done == 0 { 1 } else { inputs[done - 1].depth + 1 }
    invariant are_traced(state, inputs, done - 1, choices, depth)
    invariant if detail is :full { choices.is_empty() }
    invariant if detail is :brief { follows_choices(choices, version, inputs, depth) }

    if detail is :brief {
      proof current_is_decided(choices, version, inputs, done, depth)
    }

    if current is some(write) and (detail is :full or is_chosen(choices, write.run)) {
      spec before = inputs
      reads = take_inputs(edit backlogs, tracer.state, write)
      for i, found in reads {
        invariant identical(tracer.state, state) and inputs.size <= max_size
        invariant before.is_prefix_of(inputs)
        invariant every it in inputs { is_right(state, it) }
        invariant all_lead_to(version, inputs)
        invariant every k in 0..i { has_read(inputs, write.run, reads[k].step) }
        invariant are_traced(state, inputs, done - 1, choices, depth)
        invariant if detail is :full { choices.is_empty() }
        invariant if detail is :brief { follows_choices(choices, version, inputs, depth) }
        invariant if detail is :brief { is_settled(choices, write.run, depth) }

        if inputs.size == max_size or (max_depth is some(limit) and depth > limit) {
          return Ancestry { inputs, is_cut: true }
        }

        read = Stamp { at: found.at, run: write.run, step: found.step }
        file = file_read_at(tracer.state, read)
        input = Input { depth, file, read, version: tracer.version_before(file, read) }
        spec earlier = choices
        if detail is :brief {
          consider_writer(edit choices, input.version, depth)
          proof follows_with_input(earlier, choices, version, inputs, input)
        }

        proof traced_with_input(state, inputs, done - 1, earlier, choices, input)
        proof leads_with_input(version, inputs, done, input)
        inputs.push(input)
      }

      // Without these two, the proof about the first write needs the long search.
      prove has_inputs_of(state, write, inputs)
      proof inputs_stay(state, version.write, before, inputs)
    }

    proof traced_one_more(state, inputs, done, choices, depth)
    if done == inputs.size {
      proof closed_when_traced(state, version, inputs, choices, depth)
      return Ancestry { inputs, is_cut: false }
    }

    proof at_next_depth(state, version, inputs, done, choices, depth)
    current = inputs[done].version.write
    depth = inputs[done].depth + 1
    done += 1
  }
}

// ## Choosing a run of each job

// A run that wrote a listed version, and the depth at which that's listed.
data Writer { run: RunId, depth: Int }

type Choices = Map<Job, Writer>

fn Writer.outranks(self, other: Writer) -> Bool {
  @depth < other.depth or (@depth == other.depth and @run.started > other.run.started)
}

fn consider_writer(edit choices: Choices, version: Version, depth: Int) {
  claim has_considered(old choices, choices, version, depth)

  write = version.write else return
  writer = Writer { run: write.run, depth }
  edit chosen = choices.get_or_insert(write.run.job, writer)
  if writer.outranks(chosen) { chosen = writer }
}

fn is_chosen(choices: Choices, run: RunId) -> Bool { choices.get(run.job)?.run == run }

// ## Telling a source from a repeat

// The files that an ancestry's lines name, and their writers.
data Listed { files: Set<File> = Set(), jobs: Set<Job> = Set(), runs: Set<RunId> = Set() }

fn Listed.new(file: File, version: Version, inputs: [Input]) -> Listed {
  claim every name: File {
    result.files.has(name) == lists_file(name, file, version, inputs)
  }

  claim every job: Job { result.jobs.has(job) == lists_job(job, version, inputs) }
  claim every run: RunId { result.runs.has(run) == lists_run(run, version, inputs) }

  var listed = Listed {}
  listed.add(file, version)
  for input in inputs { listed.add(input.file, input.version) }

  listed
}

fn Listed.add(edit self, file: File, version: Version) {
  @files.add(file)
  @files.add(version.first_name)
  write = version.write else return
  @jobs.add(write.run.job)
  @runs.add(write.run)
}

fn shows_all(state: State, full: [Input], file: File, version: Version, brief: [Input]) -> Bool {
  claim if result {
    every it in full { is_shown(state, it, file, version, brief) }
  }

  listed = Listed(file, version, brief)
  for input in full {
    if not listed.files.has(input.file) { return false }
    if not listed.files.has(input.version.first_name) { return false }
    write = input.version.write else continue
    if not listed.jobs.has(write.run.job) { return false }

    // A run with missing reports may have read anything, so no other run of its job stands for it.
    if not listed.runs.has(write.run) and not state.run_of(write).is_complete() { return false }
  }

  true
}

// ## What's claimed

spec data Sources { inputs: List<Input> }

// Whether there's a list of all that went into the version, and so on back, which has no file,
// writing job or incomplete writer that the listed lines lack.
spec fn shows_every_source(state: State, file: File, version: Version, listed: [Input]) -> Bool {
  any all: Sources {
    is_closed(state, version, all.inputs) and every it in all.inputs {
      is_right(state, it) and is_shown(state, it, file, version, listed)
    }
  }
}

spec fn is_shown(
  state: State,
  input: Input,
  file: File,
  version: Version,
  listed: [Input],
) -> Bool {
  lists_file(input.file, file, version, listed)
    and lists_file(input.version.first_name, file, version, listed)
    and if input.version.write is some(write) {
      lists_job(write.run.job, version, listed)
        and (lists_run(write.run, version, listed)
          or (state.runs.row(write.run) is some(run) and run.is_complete()))
    }
}

spec fn lists_file(name: File, file: File, version: Version, listed: [Input]) -> Bool {
  name == file
    or name == version.first_name
    or any it in listed { name == it.file or name == it.version.first_name }
}

spec fn lists_job(job: Job, version: Version, listed: [Input]) -> Bool {
  version.write?.run.job == job or any it in listed { it.version.write?.run.job == job }
}

spec fn lists_run(run: RunId, version: Version, listed: [Input]) -> Bool {
  version.write?.run == run or any it in listed { it.version.write?.run == run }
}

// Each read in a brief ancestry is in an uncut full one too, with the same version. A claim can't
// call `trace_sources`, which reads the disk, so this starts from what that claims of each result.
pub proof fn brief_is_part_of_full(state: State, version: Version, brief: [Input], full: [Input]) {
  require is_sound(state)
  require all_lead_to(version, brief), every it in brief { is_right(state, it) }
  require is_closed(state, version, full), every it in full { is_right(state, it) }
  claim every it in brief { has_same(full, it) }

  closed_has_all(state, version, brief, full, brief.size)
}

spec fn has_same(inputs: [Input], input: Input) -> Bool {
  any it in inputs {
    it.read == input.read and it.file == input.file and it.version.held() == input.version.held()
  }
}

// Whether each read went into the version, or into one that's listed before it.
spec fn all_lead_to(version: Version, inputs: [Input]) -> Bool {
  opaque
  every j in 0..inputs.size {
    went_into(inputs[j].read, version.write)
      or any i in 0..j { went_into(inputs[j].read, inputs[i].version.write) }
  }
}

spec fn went_into(read: Stamp, made_by: Stamp?) -> Bool {
  made_by is some(write)
    and read.run == write.run
    and (read.at < write.at or read.step < write.step)
}

// Whether the read was reported, and has the version that a replay gives it.
spec fn is_right(state: State, input: Input) -> Bool {
  state.action_at(input.read) == :read(input.file)
    and if is_sound(state) {
      input.version.held() == held_before(state, input.file, input.read)
    }
}

pub spec fn is_closed(state: State, version: Version, inputs: [Input]) -> Bool {
  has_inputs_of(state, version.write, inputs)
    and every it in inputs { has_inputs_of(state, it.version.write, inputs) }
}

spec fn is_briefly_closed(state: State, version: Version, inputs: [Input]) -> Bool {
  has_inputs_of(state, version.write, inputs) and every it in inputs {
    if it.version.write is some(write) and is_first_choice(write.run, version, inputs) {
      has_inputs_of(state, write, inputs)
    }
  }
}

// Whether, of its job's runs, this is a writer at the least depth, and in a tie started last.
spec fn is_first_choice(run: RunId, version: Version, inputs: [Input]) -> Bool {
  any writer: Writer { writer.run == run and ranks_first(writer, version, inputs) }
}

spec fn ranks_first(writer: Writer, version: Version, inputs: [Input]) -> Bool {
  is_listed(writer, version, inputs) and every other: Writer {
    if other.run.job == writer.run.job and is_listed(other, version, inputs) {
      writer.depth <= other.depth
        and if writer.depth == other.depth { other.run.started <= writer.run.started }
    }
  }
}

spec fn is_listed(writer: Writer, version: Version, inputs: [Input]) -> Bool {
  (writer.depth == 0 and version.write?.run == writer.run) or any it in inputs {
    writer.depth == it.depth and it.version.write?.run == writer.run
  }
}

// Whether `inputs` has each read by the write's run at an earlier time or an earlier step.
spec fn has_inputs_of(state: State, made_by: Stamp?, inputs: [Input]) -> Bool {
  write = made_by else return true
  every step: Step {
    if state.events.row((write.run, step)) is some(event) and event.action is :read(_) {
      if event.at < write.at or step < write.step { has_read(inputs, write.run, step) }
    }
  }
}

spec fn has_read(inputs: [Input], run: RunId, step: Step) -> Bool {
  any it in inputs { it.read.run == run and it.read.step == step }
}

// ## A run's reads

// One of a run's reads. A run may have millions, so the file's name is left on disk.
data Read { step: Step, at: Moment }

spec fn is_saved(read: Read, state: State, run: RunId) -> Bool {
  state.events.row((run, read.step)) is some(event)
    and event.action is :read(_)
    and event.at == read.at
}

spec fn is_backlog_of(backlog: Backlog, state: State, run: RunId) -> Bool {
  every read: Read { backlog.reads.has(read) == is_saved(read, state, run) }
}

spec fn is_taken(backlogs: Map<RunId, Backlog>, run: RunId, step: Step) -> Bool {
  backlogs.get(run) is some(backlog) and backlog.taken.has(step)
}

fn take_inputs(edit backlogs: Map<RunId, Backlog>, state: State, write: Stamp) -> List<Read> {
  proved require every run, backlog in backlogs { is_backlog_of(backlog, state, run) }
  claim every run, backlog in backlogs { is_backlog_of(backlog, state, run) }
  claim every it in result { is_saved(it, state, write.run) }
  claim every it in result { it.at < write.at or it.step < write.step }
  claim every step: Step {
    if state.events.row((write.run, step)) is some(event) and event.action is :read(_) {
      if event.at < write.at or step < write.step { is_taken(backlogs, write.run, step) }
    }
  }

  claim every run, backlog in backlogs {
    every step in backlog.taken {
      is_taken(old backlogs, run, step)
        or (run == write.run and any it in result { it.step == step })
    }
  }

  edit backlog = backlogs.get_or_insert_by(write.run, () => Backlog(reads_of(state, write.run)))
  inputs = backlog.take_before(write)
  prove every step: Step {
    if state.events.row((write.run, step)) is some(event) and event.action is :read(_) {
      backlog.reads.has(Read { step, at: event.at })
    }
  }

  inputs
}

fn reads_of(state: State, run: RunId) -> List<Read> {
  claim every read: Read { result.has(read) == is_saved(read, state, run) }

  var reads = List<Read>()
  for row in state.events.all().under(run) {
    invariant every read: Read {
      reads.has(read)
        == (is_saved(read, state, run) and not _rest.rows_left().has((run, read.step)))
    }

    event = row.value()
    if event.action is :read(_) { reads.push(Read { step: row.key().1, at: event.at }) }
  }

  reads
}

fn file_read_at(state: State, read: Stamp) -> File {
  some(:read(file)) = state.events.get((read.run, read.step))?.action else panic("it's a read")
  file
}

// A run's reads, for handing each to the first write that it went into. They're kept in two orders
// because a reporter may number a file when it's closed, and report the time when it was opened.
type Backlog {
  by_step: List<Read>,  // Both lists have the latest first.
  by_time: List<Read>,
  taken: Set<Step> = Set(),
  reads: ProofOnly<List<Read>>,
}
  claim every j in 0..@by_step.size {
    every i in 0..j { @by_step[j].step <= @by_step[i].step }
  }
  claim every j in 0..@by_time.size {
    every i in 0..j { @by_time[j].at <= @by_time[i].at }
  }
  claim every it in @reads {
    @taken.has(it.step) or (@by_step.has(it) and @by_time.has(it))
  }
  claim (every it in @by_step { @reads.has(it) }) and every it in @by_time { @reads.has(it) }

fn Backlog.new(reads: [Read]) -> Backlog {
  claim result.reads == reads and result.taken.is_empty()

  Backlog {
    by_step: reads.sorted_by(it => it.step).reversed(),
    by_time: reads.sorted_by(it => it.at).reversed(),
    reads: proof_only(reads),
  }
}

// Returns the reads that are before `write` in either order, apart from those taken already.
fn Backlog.take_before(edit self, write: Stamp) -> List<Read> {
  claim @reads == old @reads
  claim every it in result {
    @reads.has(it) and (it.step < write.step or it.at < write.at)
  }

  claim every it in @reads {
    if it.step < write.step or it.at < write.at { @taken.has(it.step) }
  }

  claim every step in @taken {
    (old @taken).has(step) or any it in result { it.step == step }
  }

  var inputs = List<Read>()
  while @by_step.last() is some(read) and read.step < write.step {
    if @taken.add(read.step) { inputs.push(read) }
    _ = @by_step.pop()
  }

  while @by_time.last() is some(read) and read.at < write.at {
    if @taken.add(read.step) { inputs.push(read) }
    _ = @by_time.pop()
  }

  inputs
}
