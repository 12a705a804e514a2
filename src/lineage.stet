// What the claims about an ancestry mean, and what holds while one is traced. Only proofs use this.
part of ancestry

// ## What went into a version

// Whether each read went into the version, or into one that's listed before it.
spec fn all_lead_to(version: Version, inputs: [Input]) -> Bool {
  opaque
  every j in 0..inputs.size {
    went_into(inputs[j].read, version.write)
      or any i in 0..j { went_into(inputs[j].read, inputs[i].version.write) }
  }
}

spec fn went_into(read: Stamp, made_by: Stamp?) -> Bool {
  made_by is some(write)
    and read.run == write.run
    and (read.at < write.at or read.step < write.step)
}

// Whether the read was reported, and has the version that a replay gives it.
spec fn is_right(state: State, input: Input) -> Bool {
  state.action_at(input.read) == :read(input.file)
    and if is_sound(state) {
      input.version.held() == held_before(state, input.file, input.read)
    }
}

// Whether `inputs` has what went into the version, and into each of their own.
pub spec fn is_closed(state: State, version: Version, inputs: [Input]) -> Bool {
  has_inputs_of(state, version.write, inputs)
    and every it in inputs { has_inputs_of(state, it.version.write, inputs) }
}

// Whether `inputs` has each read by the write's run at an earlier time or an earlier step.
spec fn has_inputs_of(state: State, made_by: Stamp?, inputs: [Input]) -> Bool {
  write = made_by else return true
  every step: Step {
    if state.events.row((write.run, step)) is some(event) and event.action is :read(_) {
      if event.at < write.at or step < write.step { has_read(inputs, write.run, step) }
    }
  }
}

spec fn has_read(inputs: [Input], run: RunId, step: Step) -> Bool {
  any it in inputs { it.read.run == run and it.read.step == step }
}

spec fn has_same(inputs: [Input], input: Input) -> Bool {
  any it in inputs {
    it.read == input.read and it.file == input.file and it.version.held() == input.version.held()
  }
}

// ## The runs that BRIEF follows

// Whether it's closed, apart from the writes of runs that aren't their job's first choice.
spec fn is_briefly_closed(state: State, version: Version, inputs: [Input]) -> Bool {
  has_inputs_of(state, version.write, inputs) and every it in inputs {
    if it.version.write is some(write) and is_first_choice(write.run, version, inputs) {
      has_inputs_of(state, write, inputs)
    }
  }
}

// Whether, of its job's runs, this is a writer at the least depth, and in a tie started last.
spec fn is_first_choice(run: RunId, version: Version, inputs: [Input]) -> Bool {
  any writer: Writer { writer.run == run and ranks_first(writer, version, inputs) }
}

spec fn ranks_first(writer: Writer, version: Version, inputs: [Input]) -> Bool {
  is_writer_at_its_depth(writer, version, inputs) and every other: Writer {
    if other.run.job == writer.run.job and is_writer_at_its_depth(other, version, inputs) {
      writer.depth <= other.depth
        and if writer.depth == other.depth { other.run.started <= writer.run.started }
    }
  }
}

spec fn is_writer_at_its_depth(writer: Writer, version: Version, inputs: [Input]) -> Bool {
  (writer.depth == 0 and version.write?.run == writer.run) or any it in inputs {
    writer.depth == it.depth and it.version.write?.run == writer.run
  }
}

// ## The sources that a list names

spec data Sources { inputs: List<Input> }

// Whether there's a list of all that went into the version, and so on back, which has no file,
// writing job or incomplete writer that the listed lines lack.
spec fn names_every_source(state: State, file: File, version: Version, listed: [Input]) -> Bool {
  any all: Sources {
    is_closed(state, version, all.inputs) and every it in all.inputs {
      is_right(state, it) and adds_no_source(state, it, file, version, listed)
    }
  }
}

// Whether the listed lines already name the input's file, its first name and its writing job, and
// also its writer's run if that has missing reports.
spec fn adds_no_source(
  state: State,
  input: Input,
  file: File,
  version: Version,
  listed: [Input],
) -> Bool {
  names_file(input.file, file, version, listed)
    and names_file(input.version.first_name, file, version, listed)
    and if input.version.write is some(write) {
      names_writing_job(write.run.job, version, listed)
        and (names_writing_run(write.run, version, listed)
          or (state.runs.row(write.run) is some(run) and run.is_complete()))
    }
}

spec fn names_file(name: File, file: File, version: Version, listed: [Input]) -> Bool {
  name == file
    or name == version.first_name
    or any it in listed { name == it.file or name == it.version.first_name }
}

spec fn names_writing_job(job: Job, version: Version, listed: [Input]) -> Bool {
  version.write?.run.job == job or any it in listed { it.version.write?.run.job == job }
}

spec fn names_writing_run(run: RunId, version: Version, listed: [Input]) -> Bool {
  version.write?.run == run or any it in listed { it.version.write?.run == run }
}

// ## While an ancestry is traced

// Whether the run is chosen, and no writer at `depth` or beyond can replace it.
spec fn is_settled(choices: Choices, run: RunId, depth: Int) -> Bool {
  choices.get(run.job) is some(chosen) and chosen.depth < depth and chosen.run == run
}

// Whether that's so of another run of the write's job.
spec fn is_passed_over(choices: Choices, made_by: Stamp?, depth: Int) -> Bool {
  write = made_by else return false
  choices.get(write.run.job) is some(chosen) and chosen.depth < depth and chosen.run != write.run
}

spec fn keeps_settled(before: Choices, after: Choices, depth: Int) -> Bool {
  every job, chosen in before {
    if chosen.depth < depth { after.get(job) == chosen }
  }
}

spec fn has_considered(before: Choices, after: Choices, version: Version, depth: Int) -> Bool {
  every job: Job {
    if version.write is some(write) and write.run.job == job {
      writer = Writer { run: write.run, depth }
      if before.get(job) is some(chosen) and not writer.outranks(chosen) {
        after.get(job) == chosen
      } else {
        after.get(job) == writer
      }
    } else {
      after.get(job) == before.get(job)
    }
  }
}

// Whether each listed job's choice ranks first, and only those runs' reads are listed, by depth.
spec fn follows_choices(choices: Choices, version: Version, inputs: [Input], depth: Int) -> Bool {
  opaque

  claim if result {
    every it in inputs { is_first_choice(it.read.run, version, inputs) }
  }

  (every job, chosen in choices {
    chosen.run.job == job and ranks_first(chosen, version, inputs)
  })
    and (every writer: Writer {
      if is_writer_at_its_depth(writer, version, inputs) { choices.has(writer.run.job) }
    })
    and depth >= 1
    and (every it in inputs {
      1 <= it.depth <= depth and is_settled(choices, it.read.run, depth)
    })
    and every j in 0..inputs.size {
      every i in 0..j { inputs[i].depth <= inputs[j].depth }
    }
}

// Whether the first `count` inputs have what went into them, unless their writer was passed over.
spec fn are_traced(
  state: State,
  inputs: [Input],
  count: Int,
  choices: Choices,
  depth: Int,
) -> Bool {
  opaque
  count <= inputs.size and every i in 0..count {
    has_inputs_of(state, inputs[i].version.write, inputs)
      or is_passed_over(choices, inputs[i].version.write, depth)
  }
}
