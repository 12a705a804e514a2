// Finds what has been delivered to the declared final outputs.
import server/store
import ./reports { File, Pattern }
import ./state { Change, FileKey, State }
import ./versions { Tracer, Version }

// Calls `visit` on each version that was put under a matching name, in up to `limit` changes that
// follow `after`. Returns the last one's key. It doesn't matter when the pattern was declared.
pub fn each_delivery(
  state: State,
  pattern: Pattern,
  after: FileKey?,
  limit: Int,
  visit: fn(Version),
) -> FileKey? {
  var tracer = Tracer(state), last_key: FileKey? = none
  for row in matching_changes(state, pattern).after(after).limit(limit) {
    (file, stamp) = row.key()
    change = row.value()
    if change.fills_name() { visit(tracer.version_after(file, (stamp, change))) }
    last_key = (file, stamp)
  }

  last_key
}

pub fn has_delivery(state: State, pattern: Pattern) -> Bool {
  for row in matching_changes(state, pattern) {
    if row.value().fills_name() { return true }
  }

  false
}

fn matching_changes(state: State, pattern: Pattern) -> store.Iter<FileKey, Change, store.OnDisk> {
  (name, after_star) = pattern.cut('*')
  file = File.of(name) else panic("a pattern begins with a file's name")
  if after_star is none {
    state.changes.all().under(file)
  } else {
    state.changes.all().with_prefix(file)
  }
}
