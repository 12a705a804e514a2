// Finds the version that a file's name held at any point in the history. A link is worked out when
// it's asked for and never saved, so a late report has nothing to correct.
import ./reports { File, Stamp }
import ./state { Change, State }

// The contents from one write, which keep their identity through renames.
pub data Version {
  first_name: File,
  write: Stamp?,         // None if the contents came from outside the reported jobs.
  renames: List<Stamp>,  // The renames that brought it here, latest first.
}

// Returns the version that `file` held just before `stamp`.
pub fn version_before(state: State, file: File, stamp: Stamp) -> Version {
  version_after(state, file, change_before(state, file, stamp))
}

// Returns the version that a change left in `file`, or that it held before any change.
pub fn version_after(state: State, file: File, last_change: (Stamp, Change)?) -> Version {
  var name = file, change = last_change, renames = List<Stamp>()
  loop {
    match take change {
      some((stamp, :written)) => return Version { first_name: name, write: stamp, renames }
      some((stamp, :renamed_from(source))) => {
        change = change_before(state, source, stamp)
        name = source
        renames.push(stamp)
      }
      // Whatever is found under a name that was given up wasn't put there by a reported job.
      some((_, :renamed_to(_))) | none => return Version { first_name: name, write: none, renames }
    }
  }
}

fn change_before(state: State, file: File, stamp: Stamp) -> (Stamp, Change)? {
  var earlier = state.changes.all().under(file).before((file, stamp)).reversed()
  latest = try earlier.next()
  (latest.key().1, latest.value())
}
