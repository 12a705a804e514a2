// What holds while an ancestry is traced, and why each step keeps it so. Only proofs use this.
part of ancestry

// ## The choices

// Whether the run is chosen, and no writer at `depth` or beyond can replace it.
spec fn is_settled(choices: Choices, run: RunId, depth: Int) -> Bool {
  choices.get(run.job) is some(chosen) and chosen.depth < depth and chosen.run == run
}

// Whether that's so of another run of the write's job.
spec fn is_passed_over(choices: Choices, made_by: Stamp?, depth: Int) -> Bool {
  write = made_by else return false
  choices.get(write.run.job) is some(chosen) and chosen.depth < depth and chosen.run != write.run
}

spec fn keeps_settled(before: Choices, after: Choices, depth: Int) -> Bool {
  every job, chosen in before {
    if chosen.depth < depth { after.get(job) == chosen }
  }
}

spec fn has_considered(before: Choices, after: Choices, version: Version, depth: Int) -> Bool {
  every job: Job {
    if version.write is some(write) and write.run.job == job {
      writer = Writer { run: write.run, depth }
      if before.get(job) is some(chosen) and not writer.outranks(chosen) {
        after.get(job) == chosen
      } else {
        after.get(job) == writer
      }
    } else {
      after.get(job) == before.get(job)
    }
  }
}

// Whether each listed job's choice ranks first, and only those runs' reads are listed, by depth.
spec fn follows_choices(choices: Choices, version: Version, inputs: [Input], depth: Int) -> Bool {
  opaque

  claim if result {
    every it in inputs { is_first_choice(it.read.run, version, inputs) }
  }

  (every job, chosen in choices {
    chosen.run.job == job and ranks_first(chosen, version, inputs)
  })
    and (every writer: Writer {
      if is_listed(writer, version, inputs) { choices.has(writer.run.job) }
    })
    and depth >= 1
    and (every it in inputs {
      1 <= it.depth <= depth and is_settled(choices, it.read.run, depth)
    })
    and every j in 0..inputs.size {
      every i in 0..j { inputs[i].depth <= inputs[j].depth }
    }
}

proof fn follows_at_first(choices: Choices, version: Version) {
  require has_considered(Choices(), choices, version, 0)
  claim follows_choices(choices, version, [], 1)
}

proof fn follows_with_input(
  before: Choices,
  after: Choices,
  version: Version,
  inputs: [Input],
  input: Input,
) {
  require follows_choices(before, version, inputs, input.depth)
  require is_settled(before, input.read.run, input.depth)
  require has_considered(before, after, input.version, input.depth)
  claim keeps_settled(before, after, input.depth)
  claim follows_choices(after, version, inputs + [input], input.depth)

  prove every writer: Writer {
    is_listed(writer, version, inputs + [input])
      == (is_listed(writer, version, inputs)
        or (writer.depth == input.depth and input.version.write?.run == writer.run))
  }
}

proof fn current_is_decided(
  choices: Choices,
  version: Version,
  inputs: [Input],
  done: Int,
  depth: Int,
) {
  require follows_choices(choices, version, inputs, depth), 0 <= done <= inputs.size
  require depth == if done == 0 { 1 } else { inputs[done - 1].depth + 1 }

  spec current = if done == 0 { version.write } else { inputs[done - 1].version.write }
  claim if current is some(write) {
    is_settled(choices, write.run, depth) or (done > 0 and is_passed_over(choices, write, depth))
  }

  if current is some(write) {
    spec listed_at = if done == 0 { 0 } else { inputs[done - 1].depth }
    prove is_listed(Writer { run: write.run, depth: listed_at }, version, inputs)
  }
}

// ## The writes that have been traced

// Whether the first `count` inputs have what went into them, unless their writer was passed over.
spec fn are_traced(
  state: State,
  inputs: [Input],
  count: Int,
  choices: Choices,
  depth: Int,
) -> Bool {
  opaque
  count <= inputs.size and every i in 0..count {
    has_inputs_of(state, inputs[i].version.write, inputs)
      or is_passed_over(choices, inputs[i].version.write, depth)
  }
}

proof fn inputs_stay(state: State, write: Stamp?, before: [Input], after: [Input]) {
  require before.is_prefix_of(after)
  claim if has_inputs_of(state, write, before) { has_inputs_of(state, write, after) }
}

proof fn traced_with_input(
  state: State,
  inputs: [Input],
  count: Int,
  before: Choices,
  after: Choices,
  input: Input,
) {
  require are_traced(state, inputs, count, before, input.depth)
  require keeps_settled(before, after, input.depth)
  claim are_traced(state, inputs + [input], count, after, input.depth)
}

proof fn traced_one_more(state: State, inputs: [Input], done: Int, choices: Choices, depth: Int) {
  require are_traced(state, inputs, done - 1, choices, depth), done <= inputs.size
  require if done > 0 {
    has_inputs_of(state, inputs[done - 1].version.write, inputs)
      or is_passed_over(choices, inputs[done - 1].version.write, depth)
  }

  claim are_traced(state, inputs, done, choices, depth)
}

proof fn at_next_depth(
  state: State,
  version: Version,
  inputs: [Input],
  done: Int,
  choices: Choices,
  depth: Int,
) {
  require are_traced(state, inputs, done, choices, depth), 0 <= done < inputs.size
  require depth == if done == 0 { 1 } else { inputs[done - 1].depth + 1 }
  require choices.is_empty() or follows_choices(choices, version, inputs, depth)
  claim are_traced(state, inputs, done, choices, inputs[done].depth + 1)
  claim if follows_choices(choices, version, inputs, depth) {
    follows_choices(choices, version, inputs, inputs[done].depth + 1)
  }
}

proof fn closed_when_traced(
  state: State,
  version: Version,
  inputs: [Input],
  choices: Choices,
  depth: Int,
) {
  require has_inputs_of(state, version.write, inputs)
  require are_traced(state, inputs, inputs.size, choices, depth)
  claim if choices.is_empty() { is_closed(state, version, inputs) }
  claim if follows_choices(choices, version, inputs, depth) {
    is_briefly_closed(state, version, inputs)
  }
}

// ## Nothing else is listed

proof fn leads_with_input(version: Version, inputs: [Input], done: Int, input: Input) {
  require all_lead_to(version, inputs), 0 <= done <= inputs.size
  require went_into(
    input.read,
    if done == 0 { version.write } else { inputs[done - 1].version.write },
  )
  claim all_lead_to(version, inputs + [input])
}

proof fn closed_has_all(
  state: State,
  version: Version,
  inputs: [Input],
  full: [Input],
  count: Int,
) {
  require is_sound(state), all_lead_to(version, inputs), is_closed(state, version, full)
  require every it in inputs { is_right(state, it) }
  require every it in full { is_right(state, it) }
  require 0 <= count <= inputs.size
  claim every i in 0..count { has_same(full, inputs[i]) }

  if count > 0 {
    closed_has_all(state, version, inputs, full, count - 1)
    last = inputs[count - 1]
    prove has_read(full, last.read.run, last.read.step)
  }
}

// ## No source is hidden

proof fn all_are_shown(state: State, file: File, version: Version, all: [Input], listed: [Input]) {
  require is_closed(state, version, all)
  require every it in all {
    is_right(state, it) and is_shown(state, it, file, version, listed)
  }

  claim shows_every_source(state, file, version, listed)
}
