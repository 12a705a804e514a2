// Traces a version back to its sources. A write may depend on anything that its run had read by
// then, and on nothing that it read later.
part choices, hidden_sources, lineage, tracing, worklist

import ./backlog { file_read_at, is_saved, Backlogs, Read }
import ./key_order { is_sound }
import ./replay { held_before }
import ./reports { File, Job, RunId, Stamp, Step }
import ./state { State }
import ./versions { Tracer, Version }

// A read that went into the version being traced. The writer's own reads have a depth of 1.
pub data Input { depth: Int, file: File, read: Stamp, version: Version }

pub data Ancestry {
  inputs: List<Input>,  // Each one once, nearest first.
  has_more: Bool,       // A limit cut the list, or it's a brief one that leaves out a source.
}

// A brief ancestry follows back only one run of each job.
pub type Detail = full | brief

// Returns the ancestry of `version`, which was found in `file`.
pub fn ancestry_of(
  edit tracer: Tracer,
  file: File,
  version: Version,
  detail: Detail,
  max_depth: Int?,
  max_size: Size,
) -> Ancestry {
  spec state = old tracer.state

  // It lists only what belongs in an ancestry of this detail, and all of that unless it says more.
  claim lists_only_due(state, version, detail, result.inputs)
  claim result.has_more or lists_all_due(state, version, detail, result.inputs)

  // Brief or not, it leaves out none of the sources without saying so.
  claim result.has_more or names_every_source(state, file, version, result.inputs)

  found = trace_sources(edit tracer, version, detail, max_depth, max_size)
  if found.has_more { return found }
  if detail is :full {
    proof none_is_hidden(state, file, version, found.inputs, found.inputs)
    return found
  }

  // Only the full ancestry can tell whether the runs that weren't followed were repeats.
  full = trace_sources(edit tracer, version, :full, none, max_size)
  if full.has_more or hides_a_source(tracer.state, file, version, found.inputs, full.inputs) {
    return Ancestry { ..found, has_more: true }
  }

  proof none_is_hidden(state, file, version, full.inputs, found.inputs)
  found
}

fn trace_sources(
  edit tracer: Tracer,
  version: Version,
  detail: Detail,
  max_depth: Int?,
  max_size: Size,
) -> Ancestry {
  spec state = old tracer.state
  claim identical(tracer.state, state)
  claim result.inputs.size <= max_size
  claim lists_only_due(state, version, detail, result.inputs)
  claim result.has_more or lists_all_due(state, version, detail, result.inputs)
  claim if result.has_more and max_depth is none { result.inputs.size == max_size }

  var list = Worklist(tracer.state, version, detail), backlogs = Backlogs(tracer.state)
  loop {
    invariant list.is_about(state, version, detail) and list.inputs.size <= max_size
    invariant has_all_taken(list.inputs, backlogs)

    if list.write_to_follow() is some(write) {
      reads = backlogs.take_inputs(write)
      room = if max_depth is some(limit) and list.depth > limit {
        0
      } else {
        max_size - list.inputs.size
      }

      list.add_reads(edit tracer, write, reads.first_items(room))
      if reads.size > room { return list.into_ancestry(has_more: true) }
    }

    if not list.advance() { return list.into_ancestry(has_more: false) }
  }
}
