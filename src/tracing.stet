// The lemmas about ancestries, in the terms that lineage.stet defines. Only proofs use this.
part of ancestry

// ## The choices

proof fn follows_with_input(
  before: Choices,
  after: Choices,
  version: Version,
  inputs: [Input],
  input: Input,
) {
  require follows_choices(before, version, inputs, input.depth)
  require is_settled(before, input.read.run, input.depth)
  require has_considered(before, after, input.version, input.depth)
  claim keeps_settled(before, after, input.depth)
  claim follows_choices(after, version, inputs + [input], input.depth)

  prove every writer: Writer {
    is_writer_at_its_depth(writer, version, inputs + [input])
      == (is_writer_at_its_depth(writer, version, inputs)
        or (writer.depth == input.depth and input.version.write?.run == writer.run))
  }
}

proof fn current_is_decided(
  choices: Choices,
  version: Version,
  inputs: [Input],
  taken: Int,
  depth: Int,
) {
  require follows_choices(choices, version, inputs, depth), 0 <= taken <= inputs.size
  require depth == if taken == 0 { 1 } else { inputs[taken - 1].depth + 1 }

  spec current = if taken == 0 { version.write } else { inputs[taken - 1].version.write }
  claim if current is some(write) {
    is_settled(choices, write.run, depth) or (taken > 0 and is_passed_over(choices, write, depth))
  }

  if current is some(write) {
    spec listed_at = if taken == 0 { 0 } else { inputs[taken - 1].depth }
    prove is_writer_at_its_depth(Writer { run: write.run, depth: listed_at }, version, inputs)
  }
}

// ## The writes that have been traced

proof fn traced_with_input(
  state: State,
  inputs: [Input],
  count: Int,
  before: Choices,
  after: Choices,
  input: Input,
) {
  require are_traced(state, inputs, count, before, input.depth)
  require keeps_settled(before, after, input.depth)
  claim are_traced(state, inputs + [input], count, after, input.depth)
}

proof fn closed_when_traced(
  state: State,
  version: Version,
  inputs: [Input],
  choices: Choices,
  depth: Int,
) {
  require has_inputs_of(state, version.write, inputs)
  require are_traced(state, inputs, inputs.size, choices, depth)
  require follows_choices(choices, version, inputs, depth)
  claim lists_all_due(state, version, choices.detail, inputs)
}

// ## Nothing else is listed

// Each read in a brief ancestry is in an uncut full one too, with the same version. A claim can't
// call `trace_sources`, which reads the disk, so this starts from what that claims of each result.
pub proof fn brief_is_part_of_full(state: State, version: Version, brief: [Input], full: [Input]) {
  require is_sound(state)
  require all_lead_to(version, brief), every it in brief { is_right(state, it) }
  require is_closed(state, version, full), every it in full { is_right(state, it) }
  claim every it in brief { has_same(full, it) }

  closed_has_all(state, version, brief, full, brief.size)
}

proof fn closed_has_all(
  state: State,
  version: Version,
  inputs: [Input],
  full: [Input],
  count: Int,
) {
  require is_sound(state), all_lead_to(version, inputs), is_closed(state, version, full)
  require every it in inputs { is_right(state, it) }
  require every it in full { is_right(state, it) }
  require 0 <= count <= inputs.size
  claim every i in 0..count { has_same(full, inputs[i]) }

  if count > 0 {
    closed_has_all(state, version, inputs, full, count - 1)
    last = inputs[count - 1]
    prove has_read(full, last.read.run, last.read.step)
  }
}

// ## No source is hidden

proof fn none_is_hidden(state: State, file: File, version: Version, all: [Input], listed: [Input]) {
  require is_closed(state, version, all)
  require every it in all {
    is_right(state, it) and adds_no_source(state, it, file, version, listed)
  }

  claim names_every_source(state, file, version, listed)
}
