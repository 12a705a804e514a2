// Finds what has been delivered to the declared final outputs.
import server/store
import ./reports { File, Pattern, Stamp }
import ./state { Change, State }
import ./versions { Tracer, Version }

// Calls `visit` on each version that was ever put under a matching name. A declaration covers the
// whole history, so it doesn't matter when it was made.
pub fn each_delivery(state: State, pattern: Pattern, visit: fn(Version)) {
  var tracer = Tracer()
  for row in matching_changes(state, pattern) {
    (file, stamp) = row.key()
    change = row.value()
    if change.fills_name() { visit(tracer.version_after(state, file, (stamp, change))) }
  }
}

pub fn has_delivery(state: State, pattern: Pattern) -> Bool {
  for row in matching_changes(state, pattern) {
    if row.value().fills_name() { return true }
  }

  false
}

fn matching_changes(
  state: State,
  pattern: Pattern,
) -> store.Iter<(File, Stamp), Change, store.OnDisk> {
  (name, after_star) = pattern.cut('*')
  file = File.of(name) else panic("a pattern begins with a file's name")
  if after_star is none {
    state.changes.all().under(file)
  } else {
    state.changes.all().with_prefix(file)
  }
}
