// Traces a version back to its sources. A write may depend on anything that its run had read by
// then, and on nothing that it read later.
import ./reports { File, RunId, Stamp }
import ./state { State }
import ./versions { Tracer, Version }

// A read that went into the version being traced. The writer's own reads have a depth of 1.
pub data Input { depth: Int, file: File, read: Stamp, version: Version }

// Calls `visit` once for each input, nearest first, until it returns false.
pub fn each_input(state: State, version: Version, visit: fn(Input) -> Bool) {
  var writes = Deque<(Stamp, Int)>(), tracer = Tracer()
  if version.write is some(write) { writes.push_back((write, 1)) }

  // For each run, the steps below this one have been visited.
  var visited_below = Map<RunId, Int>()
  while writes.pop_front() is some((write, depth)) {
    first_step = visited_below.get(write.run) else 0
    if write.step <= first_step { continue }
    visited_below[write.run] = write.step

    for row in state.events.all().from((write.run, first_step)).before((write.run, write.step)) {
      event = row.value()
      :read(file) = event.action else continue
      read = Stamp { at: event.at, run: write.run, step: row.key().1 }
      source = tracer.version_before(state, file, read)
      if source.write is some(earlier) { writes.push_back((earlier, depth + 1)) }
      if not visit(Input { depth, file, read, version: source }) { return }
    }
  }
}
