// What the claims about an ancestry mean, and what holds while one is traced. Only proofs use this.
part of ancestry

// Whether each input is right and leads to the version, and with BRIEF is a read by its job's first
// choice.
spec fn lists_only_due(state: State, version: Version, detail: Detail, inputs: [Input]) -> Bool {
  (every it in inputs { is_right(state, it) })
    and all_lead_to(version, inputs)
    and if detail is :brief {
      every it in inputs { is_first_choice(it.read.run, version, inputs) }
    }
}

// Whether it has what went into the version and so on back, or with BRIEF into the first choices.
spec fn lists_all_due(state: State, version: Version, detail: Detail, inputs: [Input]) -> Bool {
  match detail {
    :full => is_closed(state, version, inputs)
    :brief => is_briefly_closed(state, version, inputs)
  }
}

// ## What went into a version

// Whether each read went into the version, or into one that's listed before it.
spec fn all_lead_to(version: Version, inputs: [Input]) -> Bool {
  opaque
  every j in 0..inputs.size {
    went_into(inputs[j].read, version.write)
      or any i in 0..j { went_into(inputs[j].read, inputs[i].version.write) }
  }
}

spec fn went_into(read: Stamp, made_by: Stamp?) -> Bool {
  made_by is some(write)
    and read.run == write.run
    and (read.at < write.at or read.step < write.step)
}

// Whether the read was reported, and has the version that a replay gives it.
spec fn is_right(state: State, input: Input) -> Bool {
  state.action_at(input.read) == :read(input.file)
    and if is_sound(state) {
      input.version.held() == held_before(state, input.file, input.read)
    }
}

// Whether `inputs` has what went into the version, and into each of their own.
pub spec fn is_closed(state: State, version: Version, inputs: [Input]) -> Bool {
  has_inputs_of(state, version.write, inputs)
    and every it in inputs { has_inputs_of(state, it.version.write, inputs) }
}

// Whether `inputs` has each read by the write's run at an earlier time or an earlier step.
spec fn has_inputs_of(state: State, made_by: Stamp?, inputs: [Input]) -> Bool {
  write = made_by else return true
  every step: Step {
    if state.events.row((write.run, step)) is some(event) and event.action is :read(_) {
      if event.at < write.at or step < write.step { has_read(inputs, write.run, step) }
    }
  }
}

spec fn has_read(inputs: [Input], run: RunId, step: Step) -> Bool {
  any it in inputs { it.read.run == run and it.read.step == step }
}

spec fn has_same(inputs: [Input], input: Input) -> Bool {
  any it in inputs {
    it.read == input.read and it.file == input.file and it.version.held() == input.version.held()
  }
}

// ## The runs that BRIEF follows

// Whether it's closed, apart from the writes of runs that aren't their job's first choice.
spec fn is_briefly_closed(state: State, version: Version, inputs: [Input]) -> Bool {
  has_inputs_of(state, version.write, inputs) and every it in inputs {
    if it.version.write is some(write) and is_first_choice(write.run, version, inputs) {
      has_inputs_of(state, write, inputs)
    }
  }
}

// Whether, of its job's runs, this is a writer at the least depth, and in a tie started last.
spec fn is_first_choice(run: RunId, version: Version, inputs: [Input]) -> Bool {
  any writer: Writer { writer.run == run and ranks_first(writer, version, inputs) }
}

spec fn ranks_first(writer: Writer, version: Version, inputs: [Input]) -> Bool {
  is_writer_at_its_depth(writer, version, inputs) and every other: Writer {
    if other.run.job == writer.run.job and is_writer_at_its_depth(other, version, inputs) {
      writer.depth <= other.depth
        and if writer.depth == other.depth { other.run.started <= writer.run.started }
    }
  }
}

spec fn is_writer_at_its_depth(writer: Writer, version: Version, inputs: [Input]) -> Bool {
  (writer.depth == 0 and version.write?.run == writer.run) or any it in inputs {
    writer.depth == it.depth and it.version.write?.run == writer.run
  }
}

// ## The sources that a list names

spec data Sources { inputs: List<Input> }

// Whether there's a list of all that went into the version, and so on back, which has no file,
// writing job or incomplete writer that the listed lines lack.
spec fn names_every_source(state: State, file: File, version: Version, listed: [Input]) -> Bool {
  any all: Sources {
    is_closed(state, version, all.inputs) and every it in all.inputs {
      is_right(state, it) and adds_no_source(state, it, file, version, listed)
    }
  }
}

// Whether the listed lines already name the input's file, its first name and its writing job, and
// also its writer's run if that has missing reports.
spec fn adds_no_source(
  state: State,
  input: Input,
  file: File,
  version: Version,
  listed: [Input],
) -> Bool {
  names_file(input.file, file, version, listed)
    and names_file(input.version.first_name, file, version, listed)
    and if input.version.write is some(write) {
      names_writing_job(write.run.job, version, listed)
        and (names_writing_run(write.run, version, listed)
          or (state.runs.row(write.run) is some(run) and run.is_complete()))
    }
}

spec fn names_file(name: File, file: File, version: Version, listed: [Input]) -> Bool {
  name == file
    or name == version.first_name
    or any it in listed { name == it.file or name == it.version.first_name }
}

spec fn names_writing_job(job: Job, version: Version, listed: [Input]) -> Bool {
  version.write?.run.job == job or any it in listed { it.version.write?.run.job == job }
}

spec fn names_writing_run(run: RunId, version: Version, listed: [Input]) -> Bool {
  version.write?.run == run or any it in listed { it.version.write?.run == run }
}

// ## While an ancestry is traced

spec fn Worklist.is_about(self, state: State, version: Version, detail: Detail) -> Bool {
  identical(@state, state) and identical(@version, version) and @choices.detail == detail
}

// Whether this is `earlier` with `count` more inputs, and is following the same write.
spec fn Worklist.extends(self, earlier: Worklist, count: Int) -> Bool {
  @is_about(earlier.state, earlier.version, earlier.choices.detail)
    and @write_to_follow() == earlier.write_to_follow()
    and earlier.inputs.is_prefix_of(@inputs)
    and @inputs.size == earlier.inputs.size + count
}

spec fn has_all_taken(inputs: [Input], backlogs: Backlogs) -> Bool {
  every run: RunId, step: Step {
    if backlogs.is_taken(run, step) { has_read(inputs, run, step) }
  }
}

// Whether the run is followed, and no writer at `depth` or beyond can replace it.
spec fn is_settled(choices: Choices, run: RunId, depth: Int) -> Bool {
  choices.detail is :full
    or (choices.by_job.get(run.job) is some(chosen) and chosen.depth < depth and chosen.run == run)
}

// Whether BRIEF has settled on another run of the write's job.
spec fn is_passed_over(choices: Choices, made_by: Stamp?, depth: Int) -> Bool {
  write = made_by else return false
  choices.detail is :brief
    and choices.by_job.get(write.run.job) is some(chosen)
    and chosen.depth < depth
    and chosen.run != write.run
}

spec fn keeps_settled(before: Choices, after: Choices, depth: Int) -> Bool {
  after.detail == before.detail and every job, chosen in before.by_job {
    if chosen.depth < depth { after.by_job.get(job) == chosen }
  }
}

spec fn has_considered(before: Choices, after: Choices, version: Version, depth: Int) -> Bool {
  after.detail == before.detail and every job: Job {
    if before.detail is :brief and version.write is some(write) and write.run.job == job {
      writer = Writer { run: write.run, depth }
      if before.by_job.get(job) is some(chosen) and not writer.outranks(chosen) {
        after.by_job.get(job) == chosen
      } else {
        after.by_job.get(job) == writer
      }
    } else {
      after.by_job.get(job) == before.by_job.get(job)
    }
  }
}

// Whether BRIEF's choice for each listed job ranks first, and only those runs' reads are listed, by
// depth.
spec fn follows_choices(choices: Choices, version: Version, inputs: [Input], depth: Int) -> Bool {
  opaque

  claim if result and choices.detail is :brief {
    every it in inputs { is_first_choice(it.read.run, version, inputs) }
  }

  if choices.detail is :full { return true }
  (every job, chosen in choices.by_job {
    chosen.run.job == job and ranks_first(chosen, version, inputs)
  })
    and (every writer: Writer {
      if is_writer_at_its_depth(writer, version, inputs) { choices.by_job.has(writer.run.job) }
    })
    and depth >= 1
    and (every it in inputs {
      1 <= it.depth <= depth and is_settled(choices, it.read.run, depth)
    })
    and every j in 0..inputs.size {
      every i in 0..j { inputs[i].depth <= inputs[j].depth }
    }
}

// Whether the first `count` inputs have what went into them, unless their writer was passed over.
spec fn are_traced(
  state: State,
  inputs: [Input],
  count: Int,
  choices: Choices,
  depth: Int,
) -> Bool {
  opaque
  count <= inputs.size and every i in 0..count {
    has_inputs_of(state, inputs[i].version.write, inputs)
      or is_passed_over(choices, inputs[i].version.write, depth)
  }
}
