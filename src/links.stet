// Goes through the reads in the history, with the changes on either side of it. It walks the reads
// and the changes side by side, which is many times faster than looking each read up.
import ./reports { File, Stamp }
import ./state { Change, FileKey, ReadKind, State }

pub data Link {
  file: File,
  read: Stamp,
  kind: ReadKind,
  last_change: (Stamp, Change)?,  // The change that left what was read.
  displaced: Stamp?,              // The latest change before that one by a different run.
  next_change: Stamp?,            // For a rename, the one after its own.
}

// The latest changes to one file, as a Link has them.
data Recent { last_change: (Stamp, Change)? = none, displaced: Stamp? = none }

fn Recent.add(edit self, stamp: Stamp, change: Change) {
  if @last_change is some((earlier, _)) and earlier.run != stamp.run { @displaced = earlier }
  @last_change = (stamp, change)
}

// Calls `visit` on up to `limit` reads that follow `after`, by file and then by time. Returns the
// last one's key.
pub fn each_link(state: State, after: FileKey?, limit: Int, visit: fn(Link)) -> FileKey? {
  var last_key: FileKey? = none
  var changes = state.changes.all()
  if after is some((first_file, _)) { changes = changes.from(first_file) }
  var upcoming = changes.next().map(row => (row.key(), row.value()))
  var current_file: File? = none, recent = Recent {}
  for row in state.reads.all().after(after).limit(limit) {
    key = row.key()
    (file, read) = key
    if current_file != file {
      current_file = file
      recent = Recent {}
    }

    while upcoming is some((change_key, change)) and change_key < key {
      (changed_file, stamp) = change_key
      if changed_file == file { recent.add(stamp, change) }
      upcoming = changes.next().map(next => (next.key(), next.value()))
    }

    Recent { last_change, displaced } = copy recent
    if upcoming is some((change_key, change)) and change_key == key {
      recent.add(read, change)
      upcoming = changes.next().map(next => (next.key(), next.value()))
    }

    next_change: Stamp? = if upcoming is some(((next_file, stamp), _)) and next_file == file {
      stamp
    } else {
      none
    }

    visit(Link { file, read, kind: row.value(), last_change, displaced, next_change })
    last_key = key
  }

  last_key
}
