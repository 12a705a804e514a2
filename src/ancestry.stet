// Traces a version back to its sources. A write may depend on anything that its run had read by
// then, and on nothing that it read later.
part choices, hidden_sources, lineage, tracing

import ./backlog { file_read_at, Backlogs }
import ./key_order { is_sound }
import ./replay { held_before }
import ./reports { File, Job, RunId, Stamp, Step }
import ./state { State }
import ./versions { Tracer, Version }

// A read that went into the version being traced. The writer's own reads have a depth of 1.
pub data Input { depth: Int, file: File, read: Stamp, version: Version }

pub data Ancestry {
  inputs: List<Input>,  // Each one once, nearest first.
  has_more: Bool,       // A limit cut the list, or it's a brief one that leaves out a source.
}

// A brief ancestry follows back only one run of each job.
pub type Detail = full | brief

// Returns the ancestry of `version`, which was found in `file`.
pub fn ancestry_of(
  edit tracer: Tracer,
  file: File,
  version: Version,
  detail: Detail,
  max_depth: Int?,
  max_size: Size,
) -> Ancestry {
  spec state = old tracer.state

  // What's claimed of `trace_sources` still holds of the answer.
  claim every it in result.inputs { is_right(state, it) }
  claim all_lead_to(version, result.inputs)
  claim if detail is :full {
    result.has_more or is_closed(state, version, result.inputs)
  } else {
    (every it in result.inputs { is_first_choice(it.read.run, version, result.inputs) })
      and (result.has_more or is_briefly_closed(state, version, result.inputs))
  }

  // Brief or not, it leaves out none of the sources without saying so.
  claim result.has_more or names_every_source(state, file, version, result.inputs)

  found = trace_sources(edit tracer, version, detail, max_depth, max_size)
  if found.has_more { return found }
  if detail is :full {
    proof none_is_hidden(state, file, version, found.inputs, found.inputs)
    return found
  }

  // Only the full ancestry can tell whether the runs that weren't followed were repeats.
  full = trace_sources(edit tracer, version, :full, none, max_size)
  if full.has_more or hides_a_source(tracer.state, file, version, found.inputs, full.inputs) {
    return Ancestry { ..found, has_more: true }
  }

  proof none_is_hidden(state, file, version, full.inputs, found.inputs)
  found
}

fn trace_sources(
  edit tracer: Tracer,
  version: Version,
  detail: Detail,
  max_depth: Int?,
  max_size: Size,
) -> Ancestry {
  spec state = old tracer.state
  claim identical(tracer.state, state)
  claim result.inputs.size <= max_size
  claim every it in result.inputs { is_right(state, it) }
  claim all_lead_to(version, result.inputs)

  // Unless it says that it was cut, it has what went into the version, and into each of those.
  claim if detail is :full { result.has_more or is_closed(state, version, result.inputs) }
  claim if result.has_more and max_depth is none { result.inputs.size == max_size }

  // A brief one has only the reads of each job's first choice, and misses none of those.
  claim if detail is :brief {
    every it in result.inputs { is_first_choice(it.read.run, version, result.inputs) }
  }

  claim if detail is :brief {
    result.has_more or is_briefly_closed(state, version, result.inputs)
  }

  // The list is also the queue of writes to trace, and `done` counts those taken from it.
  var inputs = List<Input>(), backlogs = Backlogs(tracer.state)
  var current = version.write, depth = 1, done: Size = 0

  // Each depth is listed in full before it's traced, so a job's choice is final when it's used.
  var choices = Choices()
  if detail is :brief {
    consider_writer(edit choices, version, 0)
    proof follows_at_first(choices, version)
  }

  loop {
    invariant identical(tracer.state, state) and done <= inputs.size <= max_size
    invariant every it in inputs { is_right(state, it) }
    invariant all_lead_to(version, inputs)
    invariant identical(backlogs.state, state)
    invariant every run: RunId, step: Step {
      if backlogs.is_taken(run, step) { has_read(inputs, run, step) }
    }

    invariant current == if done == 0 { version.write } else { inputs[done - 1].version.write }
    invariant done == 0 or has_inputs_of(state, version.write, inputs)
    invariant depth == if done == 0 { 1 } else { inputs[done - 1].depth + 1 }
    invariant are_traced(state, inputs, done - 1, choices, depth)
    invariant if detail is :full { choices.is_empty() }
    invariant if detail is :brief { follows_choices(choices, version, inputs, depth) }

    if detail is :brief {
      proof current_is_decided(choices, version, inputs, done, depth)
    }

    if current is some(write) and (detail is :full or is_chosen(choices, write.run)) {
      spec before = inputs
      reads = backlogs.take_inputs(write)
      for i, found in reads {
        invariant identical(tracer.state, state) and inputs.size <= max_size
        invariant before.is_prefix_of(inputs)
        invariant every it in inputs { is_right(state, it) }
        invariant all_lead_to(version, inputs)
        invariant every k in 0..i { has_read(inputs, write.run, reads[k].step) }
        invariant are_traced(state, inputs, done - 1, choices, depth)
        invariant if detail is :full { choices.is_empty() }
        invariant if detail is :brief { follows_choices(choices, version, inputs, depth) }
        invariant if detail is :brief { is_settled(choices, write.run, depth) }

        if inputs.size == max_size or (max_depth is some(limit) and depth > limit) {
          return Ancestry { inputs, has_more: true }
        }

        read = Stamp { at: found.at, run: write.run, step: found.step }
        file = file_read_at(tracer.state, read)
        input = Input { depth, file, read, version: tracer.version_before(file, read) }
        spec earlier = choices
        if detail is :brief {
          consider_writer(edit choices, input.version, depth)
          proof follows_with_input(earlier, choices, version, inputs, input)
        }

        proof traced_with_input(state, inputs, done - 1, earlier, choices, input)
        proof leads_with_input(version, inputs, done, input)
        inputs.push(input)
      }

      // Without these two, the proof about the first write needs the long search.
      prove has_inputs_of(state, write, inputs)
      proof inputs_stay(state, version.write, before, inputs)
    }

    proof traced_one_more(state, inputs, done, choices, depth)
    if done == inputs.size {
      proof closed_when_traced(state, version, inputs, choices, depth)
      return Ancestry { inputs, has_more: false }
    }

    proof at_next_depth(state, version, inputs, done, choices, depth)
    current = inputs[done].version.write
    depth = inputs[done].depth + 1
    done += 1
  }
}
