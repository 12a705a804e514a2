// Finds the version that a file's name held at any point in the history. A link is worked out when
// it's asked for and never saved, so a late report has nothing to correct.
import ./key_order { bounds_keep_order, is_sound }
import ./replay {
  held_after, held_after_rename, held_before, is_last_change, last_change_decides, Held,
}
import ./renamers { Rename, Renamers }
import ./reports { File, Job, Stamp }
import ./state { Change, FileKey, State }

// The contents from one write, which keep their identity through renames.
pub data Version {
  first_name: File,
  write: Stamp?,  // None if the contents came from outside the reported jobs.
  renamers: Renamers = Renamers(),
  rename_count: Int = 0,
}

pub spec fn Version.held(self) -> Held {
  Held { first_name: @first_name, write: @write, renamers: @renamers.jobs() }
}

// Whether any reported job has written or renamed it.
pub fn Version.is_reported(self) -> Bool { @write is not none or not @renamers.is_empty() }

// A version needs its makers: its writer, and every job that renamed it to where it was found.
pub fn Version.makers(self) -> List<Job> {
  claim every job: Job { result.has(job) == @held().was_made_by(job) }

  if @write is some(write) { @renamers.to_list() + [write.run.job] } else { @renamers.to_list() }
}

// Returns a key that stands for its makers, if it has been renamed. They can't have changed since
// the rename that added the last of them, so versions with the same key have the same makers.
pub fn Version.makers_key(self) -> Rename? { @renamers.last_added() }

pub spec fn Version.fits_makers_key(self, state: State) -> Bool {
  if @makers_key() is some(rename) { @held() == held_after_rename(state, rename) }
}

fn Version.add_rename(edit self, rename: Rename) {
  claim @held() == (old self).held().with_renamer(rename.1.run.job)
  claim identical(@renamers, old @renamers) or @makers_key() == rename

  @rename_count += 1
  @renamers.add(rename)
}

// Looks up versions in one State. It remembers where chains of renames lead, because
// a file that's moved aside and back every night would otherwise be traced through its whole past
// for each read.
pub type Tracer {
  pub readonly state: read State,
  after_rename: Map<Rename, Version> = Map(),
  pub readonly max_rename_count: Int = 0,  // Of the versions that it has found, for a Handover.
}
  claim if is_sound(@state) {
    every rename, version in @after_rename {
      version.held() == held_after_rename(@state, rename) and version.fits_makers_key(@state)
    }
  }

pub fn Tracer.new(state: State) -> Tracer { Tracer { state } }

// Returns the version that `file` held just before `stamp`.
pub fn Tracer.version_before(edit self, file: File, stamp: Stamp) -> Version {
  claim if is_sound(@state) { result.held() == held_before(@state, file, stamp) }
  claim identical(@state, old @state)

  @version_after(file, change_before(@state, file, stamp))
}

// Returns the version that a change left in `file`, or that it held before any change.
pub fn Tracer.version_after(edit self, file: File, change: (Stamp, Change)?) -> Version {
  claim if is_sound(@state) { result.held() == held_after(@state, file, change) }
  claim if is_sound(@state) { result.fits_makers_key(@state) }
  claim identical(@state, old @state)

  var renames = List<Rename>()
  var version = @trace_back(file, change, edit renames)
  for left, rename in reverse renames {
    invariant if is_sound(@state) {
      version.held() == held_along(@state, held_after(@state, file, change), renames, left)
        and version.fits_makers_key(@state)
    }

    version.add_rename(rename)

    // A lone rename is quick to follow again, and a history has millions of them.
    if renames.size > 1 { @after_rename[rename] = version }
  }

  @max_rename_count = max(@max_rename_count, version.rename_count)
  version
}

// What's reached from `latest` by undoing the first `count` of the renames.
spec fn held_along(state: State, latest: Held, renames: [Rename], count: Int) -> Held {
  if 0 < count <= renames.size {
    held_before(state, renames[count - 1].0, renames[count - 1].1)
  } else {
    latest
  }
}

// Whether each rename moved what the next one had left, and the first left `latest`.
spec fn is_rename_chain(state: State, latest: Held, renames: [Rename]) -> Bool {
  every i in 0..renames.size {
    held_along(state, latest, renames, i) == held_after_rename(state, renames[i])
  }
}

// Follows renames back to a write, to the outside or to a version that's already known, and returns
// that version. Adds the renames that it passes to `renames`, latest first.
fn Tracer.trace_back(
  self,
  file: File,
  last_change: (Stamp, Change)?,
  edit renames: List<Rename>,
) -> Version {
  proved require renames.is_empty()
  spec latest = held_after(@state, file, last_change)
  claim if is_sound(@state) {
    is_rename_chain(@state, latest, renames)
      and result.held() == held_along(@state, latest, renames, renames.size)
      and result.fits_makers_key(@state)
  }

  var name = file, change = last_change
  loop {
    invariant if is_sound(@state) {
      is_rename_chain(@state, latest, renames)
        and held_after(@state, name, change) == held_along(@state, latest, renames, renames.size)
    }

    match take change {
      some((stamp, :written)) => return Version { first_name: name, write: stamp }
      some((stamp, :renamed_from(source))) => {
        rename = (source, stamp)
        if @after_rename.get(rename) is some(known) { return known }
        change = change_before(@state, source, stamp)
        name = source
        renames.push(rename)
      }
      // Whatever is found under a name that was given up wasn't put there by a reported job.
      some((_, :renamed_to(_))) | none => return Version { first_name: name, write: none }
    }
  }
}

pub fn change_before(state: State, file: File, stamp: Stamp) -> (Stamp, Change)? {
  claim if bounds_keep_order() { is_last_change(state, file, stamp, result) }
  claim if is_sound(state) {
    held_after(state, file, result) == held_before(state, file, stamp)
  } by {
    last_change_decides(state, file, stamp, result)
  }

  var earlier = state.changes.all().under(file).before((file, stamp)).reversed()
  prove every key: FileKey {
    if bounds_keep_order() {
      earlier.rows_left().has(key)
        == (state.changes.row(key) is not none and key.0 == file and key.1 < stamp)
    }
  }

  latest = try earlier.next()
  prove if bounds_keep_order() {
    is_last_change(state, file, stamp, (latest.key().1, latest.value()))
  }

  (latest.key().1, latest.value())
}
