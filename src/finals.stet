// Finds what has been delivered to the declared final outputs.
import ./handover { Handover }
import ./history { is_in_batch, Batch }
import ./key_order { is_sound }
import ./makers_seen { MakersSeen }
import ./replay { held_after }
import ./reports { File, Job, Pattern }
import ./state { FileKey, State }
import ./versions { Tracer }

// The one purpose for which this walk wants makers.
data Delivery {}

// Returns the makers of each version that was put under a matching name, in up to `limit` changes
// that follow the last batch's. It doesn't matter when the pattern was declared.
pub fn deliverers_after(
  state: State,
  pattern: Pattern,
  previous: Handover?,
  limit: Int,
) -> Batch<Set<Job>> {
  require limit > 0
  claim every key: FileKey {
    if is_sound(state)
        and covers(pattern, key.0)
        and is_in_batch(key, previous?.last_key, result.handover?.last_key) {
      has_deliverers(result.found, state, key)
    }
  }

  after = previous?.last_key
  var found = Set<Job>(), tracer = Tracer(state), last_key: FileKey? = none
  var seen = MakersSeen<Delivery>(state)

  first = first_name(pattern)
  prove every file: File {
    if covers(pattern, file) { first <= file }
  } by {
    matches_are_together(first.bytes, file.bytes, file.bytes)
  }

  for row in state.changes.all().from(first).after(after).limit(limit) {
    invariant identical(tracer.state, state)
    invariant every job: Job {
      if is_sound(state) and seen.has(job, Delivery {}) { found.has(job) }
    }

    invariant last_key is not none or _rest.rows_allowed() > 0
    invariant every key: FileKey {
      if _rest.rows_left().has(key) { is_in_batch(key, last_key, none) }
    }

    invariant every key: FileKey {
      if is_sound(state) and covers(pattern, key.0) and is_in_batch(key, after, none) {
        _rest.rows_left().has(key) or has_deliverers(found, state, key)
      }
    }

    (file, stamp) = row.key()
    if not is_match(pattern, file) {
      // The names that match come one after another, so no later one does.
      prove every later: File {
        if first <= file <= later { not covers(pattern, later) }
      } by {
        matches_are_together(first.bytes, file.bytes, later.bytes)
      }

      break
    }

    version = tracer.version_after(file, (stamp, row.value()))
    found.extend(seen.new_makers(version, Delivery {}))
    last_key = (file, stamp)
  }

  max_rename_count = tracer.max_rename_count
  Batch { found, handover: last_key.map(it => Handover { last_key: it, max_rename_count }) }
}

spec fn covers(pattern: Pattern, file: File) -> Bool {
  if pattern.ends_with("*") {
    file.bytes.starts_with(pattern.bytes[..pattern.size - 1])
  } else {
    file == pattern
  }
}

// Whether `found` has each job that made what a change with this key left, if there is one.
spec fn has_deliverers(found: Set<Job>, state: State, key: FileKey) -> Bool {
  change = state.changes.row(key) else return true
  every job: Job {
    if held_after(state, key.0, (key.1, change)).was_made_by(job) { found.has(job) }
  }
}

pub fn has_delivery(state: State, pattern: Pattern) -> Bool {
  for row in state.changes.all().from(first_name(pattern)) {
    if not is_match(pattern, row.key().0) { break }
    if row.value().fills_name() { return true }
  }

  false
}

// The names that match come one after another, from this one on. So a walk starts here, and stops
// at the first that doesn't match. A proof can follow that, and can't follow `with_prefix`.
fn first_name(pattern: Pattern) -> File {
  claim result == pattern.trim_suffix("*")

  File.of(pattern.trim_suffix("*")) else panic("a pattern begins with a file's name")
}

fn is_match(pattern: Pattern, file: File) -> Bool {
  if pattern.strip_suffix("*") is some(start) { file.starts_with(start) } else { file == pattern }
}

proof fn matches_are_together(start: [u8], between: [u8], name: [u8]) {
  claim if name.starts_with(start) { not (name < start) }
  claim if name.starts_with(start) and not (between < start) and not (name < between) {
    between.starts_with(start)
  }

  if start.size > 0 and name.size > 0 {
    matches_are_together(
      start[1..],
      if between.is_empty() { between } else { between[1..] },
      name[1..],
    )
  }
}
