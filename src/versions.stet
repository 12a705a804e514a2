// Finds the version that a file's name held at any point in the history. A link is worked out when
// it's asked for and never saved, so a late report has nothing to correct.
import ./reports { File, Job, Stamp }
import ./key_order { bounds_keep_order }
import ./state { Change, State }

// The contents from one write, which keep their identity through renames.
pub data Version {
  first_name: File,
  write: Stamp?,               // None if the contents came from outside the reported jobs.
  renamed_by: List<Job> = [],  // Each job that has moved it, once, earliest first.
}

// A version needs its writer, and every job that moved it to where it was found.
pub fn Version.makers(self) -> List<Job> {
  if @write is some(write) { @renamed_by + [write.run.job] } else { @renamed_by }
}

// Looks up versions in one State. It remembers where chains of renames lead, because
// a file that's moved aside and back every night would otherwise be traced through its whole past
// for each read.
pub type Tracer { after_rename: Map<Stamp, Version> = Map() }

pub fn Tracer.new() -> Tracer { Tracer {} }

// Returns the version that `file` held just before `stamp`.
pub fn Tracer.version_before(edit self, state: State, file: File, stamp: Stamp) -> Version {
  @version_after(state, file, change_before(state, file, stamp))
}

// Returns the version that a change left in `file`, or that it held before any change.
pub fn Tracer.version_after(
  edit self,
  state: State,
  file: File,
  change: (Stamp, Change)?,
) -> Version {
  var renames = List<Stamp>()
  var version = @trace_back(state, file, change, edit renames)
  for rename in reverse renames {
    version.renamed_by.push_unique(rename.run.job)

    // A lone rename is quick to follow again, and a history has millions of them.
    if renames.size > 1 { @after_rename[rename] = version }
  }

  version
}

// Follows renames back to a write, to the outside or to a version that's already known, and returns
// that version. Adds the renames that it passes to `renames`, latest first.
fn Tracer.trace_back(
  self,
  state: State,
  file: File,
  last_change: (Stamp, Change)?,
  edit renames: List<Stamp>,
) -> Version {
  var name = file, change = last_change
  loop {
    match take change {
      some((stamp, :written)) => return Version { first_name: name, write: stamp }
      some((stamp, :renamed_from(source))) => {
        if @after_rename.get(stamp) is some(known) { return known }
        change = change_before(state, source, stamp)
        name = source
        renames.push(stamp)
      }
      // Whatever is found under a name that was given up wasn't put there by a reported job.
      some((_, :renamed_to(_))) | none => return Version { first_name: name, write: none }
    }
  }
}

// Whether `found` is the latest change to `file` before `stamp`, or none if there wasn't one.
pub spec fn is_last_change(
  state: State,
  file: File,
  stamp: Stamp,
  found: (Stamp, Change)?,
) -> Bool {
  (if found is some((at, change)) { at < stamp and state.changes.row((file, at)) == change })
    and every other: Stamp {
      if other < stamp and state.changes.row((file, other)) is not none {
        found is some((at, _)) and other <= at
      }
    }
}

fn change_before(state: State, file: File, stamp: Stamp) -> (Stamp, Change)? {
  claim is_last_change(state, file, stamp, result)

  proof bounds_keep_order((file, stamp))
  var earlier = state.changes.all().under(file).before((file, stamp)).reversed()
  latest = try earlier.next()
  (latest.key().1, latest.value())
}
