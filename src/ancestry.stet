// Traces a version back to its sources. A write may depend on anything that its run had read by
// then, and on nothing that it read later.
part tracing

import ./backlog { file_read_at, Backlogs }
import ./key_order { is_sound }
import ./replay { held_before }
import ./reports { File, Job, RunId, Stamp, Step }
import ./state { State }
import ./versions { Tracer, Version }

// A read that went into the version being traced. The writer's own reads have a depth of 1.
pub data Input { depth: Int, file: File, read: Stamp, version: Version }

// Each input once, nearest first, and whether the list has to say that there's more.
pub data Ancestry { inputs: List<Input>, is_cut: Bool }

// A brief ancestry follows back only one run of each job.
pub type Detail = full | brief

// Returns the ancestry of `version`, which was found in `file`.
pub fn ancestry_of(
  edit tracer: Tracer,
  file: File,
  version: Version,
  detail: Detail,
  max_depth: Int?,
  max_size: Size,
) -> Ancestry {
  spec state = old tracer.state

  // What's claimed of `trace_sources` still holds of the answer.
  claim every it in result.inputs { is_right(state, it) }
  claim all_lead_to(version, result.inputs)
  claim if detail is :full {
    result.is_cut or is_closed(state, version, result.inputs)
  } else {
    (every it in result.inputs { is_first_choice(it.read.run, version, result.inputs) })
      and (result.is_cut or is_briefly_closed(state, version, result.inputs))
  }

  // Brief or not, it leaves out none of the sources without saying so.
  claim result.is_cut or shows_every_source(state, file, version, result.inputs)

  found = trace_sources(edit tracer, version, detail, max_depth, max_size)
  if found.is_cut { return found }
  if detail is :full {
    proof all_are_shown(state, file, version, found.inputs, found.inputs)
    return found
  }

  // Only the full ancestry can tell whether the runs that weren't followed were repeats.
  full = trace_sources(edit tracer, version, :full, none, max_size)
  if full.is_cut or not shows_all(tracer.state, full.inputs, file, version, found.inputs) {
    return Ancestry { ..found, is_cut: true }
  }

  proof all_are_shown(state, file, version, full.inputs, found.inputs)
  found
}

fn trace_sources(
  edit tracer: Tracer,
  version: Version,
  detail: Detail,
  max_depth: Int?,
  max_size: Size,
) -> Ancestry {
  spec state = old tracer.state
  claim identical(tracer.state, state)
  claim result.inputs.size <= max_size
  claim every it in result.inputs { is_right(state, it) }
  claim all_lead_to(version, result.inputs)

  // Unless it says that it was cut, it has what went into the version, and into each of those.
  claim if detail is :full { result.is_cut or is_closed(state, version, result.inputs) }
  claim if result.is_cut and max_depth is none { result.inputs.size == max_size }

  // A brief one has only the reads of each job's first choice, and misses none of those.
  claim if detail is :brief {
    every it in result.inputs { is_first_choice(it.read.run, version, result.inputs) }
  }

  claim if detail is :brief {
    result.is_cut or is_briefly_closed(state, version, result.inputs)
  }

  // The list is also the queue of writes to trace, and `done` counts those taken from it.
  var inputs = List<Input>(), backlogs = Backlogs(tracer.state)
  var current = version.write, depth = 1, done: Size = 0

  // Each depth is listed in full before it's traced, so a job's choice is final when it's used.
  var choices = Choices()
  if detail is :brief {
    consider_writer(edit choices, version, 0)
    proof follows_at_first(choices, version)
  }

  loop {
    invariant identical(tracer.state, state) and done <= inputs.size <= max_size
    invariant every it in inputs { is_right(state, it) }
    invariant all_lead_to(version, inputs)
    invariant identical(backlogs.state, state)
    invariant every run: RunId, step: Step {
      if backlogs.is_taken(run, step) { has_read(inputs, run, step) }
    }

    invariant current == if done == 0 { version.write } else { inputs[done - 1].version.write }
    invariant done == 0 or has_inputs_of(state, version.write, inputs)
    invariant depth == if done == 0 { 1 } else { inputs[done - 1].depth + 1 }
    invariant are_traced(state, inputs, done - 1, choices, depth)
    invariant if detail is :full { choices.is_empty() }
    invariant if detail is :brief { follows_choices(choices, version, inputs, depth) }

    if detail is :brief {
      proof current_is_decided(choices, version, inputs, done, depth)
    }

    if current is some(write) and (detail is :full or is_chosen(choices, write.run)) {
      spec before = inputs
      reads = backlogs.take_inputs(write)
      for i, found in reads {
        invariant identical(tracer.state, state) and inputs.size <= max_size
        invariant before.is_prefix_of(inputs)
        invariant every it in inputs { is_right(state, it) }
        invariant all_lead_to(version, inputs)
        invariant every k in 0..i { has_read(inputs, write.run, reads[k].step) }
        invariant are_traced(state, inputs, done - 1, choices, depth)
        invariant if detail is :full { choices.is_empty() }
        invariant if detail is :brief { follows_choices(choices, version, inputs, depth) }
        invariant if detail is :brief { is_settled(choices, write.run, depth) }

        if inputs.size == max_size or (max_depth is some(limit) and depth > limit) {
          return Ancestry { inputs, is_cut: true }
        }

        read = Stamp { at: found.at, run: write.run, step: found.step }
        file = file_read_at(tracer.state, read)
        input = Input { depth, file, read, version: tracer.version_before(file, read) }
        spec earlier = choices
        if detail is :brief {
          consider_writer(edit choices, input.version, depth)
          proof follows_with_input(earlier, choices, version, inputs, input)
        }

        proof traced_with_input(state, inputs, done - 1, earlier, choices, input)
        proof leads_with_input(version, inputs, done, input)
        inputs.push(input)
      }

      // Without these two, the proof about the first write needs the long search.
      prove has_inputs_of(state, write, inputs)
      proof inputs_stay(state, version.write, before, inputs)
    }

    proof traced_one_more(state, inputs, done, choices, depth)
    if done == inputs.size {
      proof closed_when_traced(state, version, inputs, choices, depth)
      return Ancestry { inputs, is_cut: false }
    }

    proof at_next_depth(state, version, inputs, done, choices, depth)
    current = inputs[done].version.write
    depth = inputs[done].depth + 1
    done += 1
  }
}

// ## Choosing a run of each job

// A run that wrote a listed version, and the depth at which that's listed.
data Writer { run: RunId, depth: Int }

type Choices = Map<Job, Writer>

fn Writer.outranks(self, other: Writer) -> Bool {
  @depth < other.depth or (@depth == other.depth and @run.started > other.run.started)
}

fn consider_writer(edit choices: Choices, version: Version, depth: Int) {
  claim has_considered(old choices, choices, version, depth)

  write = version.write else return
  writer = Writer { run: write.run, depth }
  edit chosen = choices.get_or_insert(write.run.job, writer)
  if writer.outranks(chosen) { chosen = writer }
}

fn is_chosen(choices: Choices, run: RunId) -> Bool { choices.get(run.job)?.run == run }

// ## Telling a source from a repeat

// The files that an ancestry's lines name, and their writers.
data Listed { files: Set<File> = Set(), jobs: Set<Job> = Set(), runs: Set<RunId> = Set() }

fn Listed.new(file: File, version: Version, inputs: [Input]) -> Listed {
  claim every name: File {
    result.files.has(name) == lists_file(name, file, version, inputs)
  }

  claim every job: Job { result.jobs.has(job) == lists_job(job, version, inputs) }
  claim every run: RunId { result.runs.has(run) == lists_run(run, version, inputs) }

  var listed = Listed {}
  listed.add(file, version)
  for input in inputs { listed.add(input.file, input.version) }

  listed
}

fn Listed.add(edit self, file: File, version: Version) {
  @files.add(file)
  @files.add(version.first_name)
  write = version.write else return
  @jobs.add(write.run.job)
  @runs.add(write.run)
}

fn shows_all(state: State, full: [Input], file: File, version: Version, brief: [Input]) -> Bool {
  claim if result {
    every it in full { is_shown(state, it, file, version, brief) }
  }

  listed = Listed(file, version, brief)
  for input in full {
    if not listed.files.has(input.file) { return false }
    if not listed.files.has(input.version.first_name) { return false }
    write = input.version.write else continue
    if not listed.jobs.has(write.run.job) { return false }

    // A run with missing reports may have read anything, so no other run of its job stands for it.
    if not listed.runs.has(write.run) and not state.run_of(write).is_complete() { return false }
  }

  true
}

// ## What's claimed

spec data Sources { inputs: List<Input> }

// Whether there's a list of all that went into the version, and so on back, which has no file,
// writing job or incomplete writer that the listed lines lack.
spec fn shows_every_source(state: State, file: File, version: Version, listed: [Input]) -> Bool {
  any all: Sources {
    is_closed(state, version, all.inputs) and every it in all.inputs {
      is_right(state, it) and is_shown(state, it, file, version, listed)
    }
  }
}

spec fn is_shown(
  state: State,
  input: Input,
  file: File,
  version: Version,
  listed: [Input],
) -> Bool {
  lists_file(input.file, file, version, listed)
    and lists_file(input.version.first_name, file, version, listed)
    and if input.version.write is some(write) {
      lists_job(write.run.job, version, listed)
        and (lists_run(write.run, version, listed)
          or (state.runs.row(write.run) is some(run) and run.is_complete()))
    }
}

spec fn lists_file(name: File, file: File, version: Version, listed: [Input]) -> Bool {
  name == file
    or name == version.first_name
    or any it in listed { name == it.file or name == it.version.first_name }
}

spec fn lists_job(job: Job, version: Version, listed: [Input]) -> Bool {
  version.write?.run.job == job or any it in listed { it.version.write?.run.job == job }
}

spec fn lists_run(run: RunId, version: Version, listed: [Input]) -> Bool {
  version.write?.run == run or any it in listed { it.version.write?.run == run }
}

// Each read in a brief ancestry is in an uncut full one too, with the same version. A claim can't
// call `trace_sources`, which reads the disk, so this starts from what that claims of each result.
pub proof fn brief_is_part_of_full(state: State, version: Version, brief: [Input], full: [Input]) {
  require is_sound(state)
  require all_lead_to(version, brief), every it in brief { is_right(state, it) }
  require is_closed(state, version, full), every it in full { is_right(state, it) }
  claim every it in brief { has_same(full, it) }

  closed_has_all(state, version, brief, full, brief.size)
}

spec fn has_same(inputs: [Input], input: Input) -> Bool {
  any it in inputs {
    it.read == input.read and it.file == input.file and it.version.held() == input.version.held()
  }
}

// Whether each read went into the version, or into one that's listed before it.
spec fn all_lead_to(version: Version, inputs: [Input]) -> Bool {
  opaque
  every j in 0..inputs.size {
    went_into(inputs[j].read, version.write)
      or any i in 0..j { went_into(inputs[j].read, inputs[i].version.write) }
  }
}

spec fn went_into(read: Stamp, made_by: Stamp?) -> Bool {
  made_by is some(write)
    and read.run == write.run
    and (read.at < write.at or read.step < write.step)
}

// Whether the read was reported, and has the version that a replay gives it.
spec fn is_right(state: State, input: Input) -> Bool {
  state.action_at(input.read) == :read(input.file)
    and if is_sound(state) {
      input.version.held() == held_before(state, input.file, input.read)
    }
}

pub spec fn is_closed(state: State, version: Version, inputs: [Input]) -> Bool {
  has_inputs_of(state, version.write, inputs)
    and every it in inputs { has_inputs_of(state, it.version.write, inputs) }
}

spec fn is_briefly_closed(state: State, version: Version, inputs: [Input]) -> Bool {
  has_inputs_of(state, version.write, inputs) and every it in inputs {
    if it.version.write is some(write) and is_first_choice(write.run, version, inputs) {
      has_inputs_of(state, write, inputs)
    }
  }
}

// Whether, of its job's runs, this is a writer at the least depth, and in a tie started last.
spec fn is_first_choice(run: RunId, version: Version, inputs: [Input]) -> Bool {
  any writer: Writer { writer.run == run and ranks_first(writer, version, inputs) }
}

spec fn ranks_first(writer: Writer, version: Version, inputs: [Input]) -> Bool {
  is_listed(writer, version, inputs) and every other: Writer {
    if other.run.job == writer.run.job and is_listed(other, version, inputs) {
      writer.depth <= other.depth
        and if writer.depth == other.depth { other.run.started <= writer.run.started }
    }
  }
}

spec fn is_listed(writer: Writer, version: Version, inputs: [Input]) -> Bool {
  (writer.depth == 0 and version.write?.run == writer.run) or any it in inputs {
    writer.depth == it.depth and it.version.write?.run == writer.run
  }
}

// Whether `inputs` has each read by the write's run at an earlier time or an earlier step.
spec fn has_inputs_of(state: State, made_by: Stamp?, inputs: [Input]) -> Bool {
  write = made_by else return true
  every step: Step {
    if state.events.row((write.run, step)) is some(event) and event.action is :read(_) {
      if event.at < write.at or step < write.step { has_read(inputs, write.run, step) }
    }
  }
}

spec fn has_read(inputs: [Input], run: RunId, step: Step) -> Bool {
  any it in inputs { it.read.run == run and it.read.step == step }
}
