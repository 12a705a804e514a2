// Finds the version that a file's name held at any point in the history. A link is worked out when
// it's asked for and never saved, so a late report has nothing to correct.
import ./key_order { bounds_keep_order, is_sound }
import ./replay { held_after, held_before, is_last_change, last_change_decides, Held }
import ./reports { File, Job, Stamp }
import ./state { Change, FileKey, State }

// The contents from one write, which keep their identity through renames.
pub data Version {
  first_name: File,
  write: Stamp?,  // None if the contents came from outside the reported jobs.
  movers: Movers = :nobody,
  rename_count: Int = 0,
}

// The name that a rename took a version from, and when.
pub type Rename = FileKey

// Each job's first rename of a version, latest first. The copies of a Version share this list,
// since there's one for each rename, and hundreds of jobs may rename one file every night.
pub type Movers = nobody | joined(first: Rename, earlier: Frozen<Movers>)

pub spec fn Movers.jobs(self) -> [Job] {
  :joined(rename, earlier) = self else return []
  earlier.jobs() + [rename.1.run.job]
}

fn Movers.has(self, job: Job) -> Bool {
  claim result == @jobs().has(job)

  var rest: read Movers = self
  while rest is :joined(rename, earlier) {
    if rename.1.run.job == job { return true }
    rest = earlier.value
  }

  false
}

// Returns each job that has moved it, once, earliest first.
pub fn Version.renamed_by(self) -> List<Job> {
  claim result == @movers.jobs()

  var jobs = List<Job>(), rest: read Movers = @movers
  while rest is :joined(rename, earlier) {
    invariant @movers.jobs() == rest.jobs() + jobs.reversed()

    jobs.push(rename.1.run.job)
    rest = earlier.value
  }

  jobs.reverse()
  jobs
}

pub spec fn Version.held(self) -> Held {
  Held { first_name: @first_name, write: @write, renamed_by: @movers.jobs() }
}

// A version needs its writer, and every job that moved it to where it was found.
pub fn Version.makers(self) -> List<Job> {
  claim every job: Job { result.has(job) == @held().was_made_by(job) }

  if @write is some(write) { @renamed_by() + [write.run.job] } else { @renamed_by() }
}

// Returns the last rename that added to its makers. Versions with the same one have the same
// makers, so a walk needn't go through them again.
pub fn Version.last_joined(self) -> Rename? {
  if @movers is :joined(rename, _) { rename } else { none }
}

// Whether it's just what that rename left.
pub spec fn Version.is_as_last_joined(self, state: State) -> Bool {
  if @movers is :joined(rename, _) { @held() == moved_in(state, rename) }
}

fn Version.add_rename(edit self, rename: Rename) {
  claim @held() == (old self).held().moved_by(rename.1.run.job)
  claim identical(@movers, old @movers) or (@movers is :joined(first, _) and first == rename)

  @rename_count += 1
  if not @movers.has(rename.1.run.job) { @movers = :joined(rename, Frozen.of(@movers)) }
}

// Looks up versions in one State. It remembers where chains of renames lead, because
// a file that's moved aside and back every night would otherwise be traced through its whole past
// for each read.
pub type Tracer {
  pub readonly state: read State,
  after_rename: Map<Rename, Version> = Map(),

  // The most renames that any version has been through. A new Tracer would follow them all again.
  pub readonly longest_chain: Int = 0,
}
  claim if is_sound(@state) {
    every rename, version in @after_rename {
      version.held() == moved_in(@state, rename) and version.is_as_last_joined(@state)
    }
  }

pub spec fn moved_in(state: State, rename: Rename) -> Held {
  held_before(state, rename.0, rename.1).moved_by(rename.1.run.job)
}

pub fn Tracer.new(state: State) -> Tracer { Tracer { state } }

// Returns the version that `file` held just before `stamp`.
pub fn Tracer.version_before(edit self, file: File, stamp: Stamp) -> Version {
  claim if is_sound(@state) { result.held() == held_before(@state, file, stamp) }
  claim identical(@state, old @state)

  @version_after(file, change_before(@state, file, stamp))
}

// Returns the version that a change left in `file`, or that it held before any change.
pub fn Tracer.version_after(edit self, file: File, change: (Stamp, Change)?) -> Version {
  claim if is_sound(@state) { result.held() == held_after(@state, file, change) }
  claim if is_sound(@state) { result.is_as_last_joined(@state) }
  claim identical(@state, old @state)

  var renames = List<Rename>()
  var version = @trace_back(file, change, edit renames)
  for left, rename in reverse renames {
    invariant if is_sound(@state) {
      version.held() == held_along(@state, held_after(@state, file, change), renames, left)
        and version.is_as_last_joined(@state)
    }

    version.add_rename(rename)

    // A lone rename is quick to follow again, and a history has millions of them.
    if renames.size > 1 { @after_rename[rename] = version }
  }

  @longest_chain = max(@longest_chain, version.rename_count)
  version
}

// What's reached from `latest` by undoing the first `count` of the renames.
spec fn held_along(state: State, latest: Held, renames: [Rename], count: Int) -> Held {
  if 0 < count <= renames.size {
    held_before(state, renames[count - 1].0, renames[count - 1].1)
  } else {
    latest
  }
}

// Whether each rename moved what the next one had left, and the first left `latest`.
spec fn is_chain(state: State, latest: Held, renames: [Rename]) -> Bool {
  every i in 0..renames.size {
    held_along(state, latest, renames, i) == moved_in(state, renames[i])
  }
}

// Follows renames back to a write, to the outside or to a version that's already known, and returns
// that version. Adds the renames that it passes to `renames`, latest first.
fn Tracer.trace_back(
  self,
  file: File,
  last_change: (Stamp, Change)?,
  edit renames: List<Rename>,
) -> Version {
  proved require renames.is_empty()
  spec latest = held_after(@state, file, last_change)
  claim if is_sound(@state) {
    is_chain(@state, latest, renames)
      and result.held() == held_along(@state, latest, renames, renames.size)
      and result.is_as_last_joined(@state)
  }

  var name = file, change = last_change
  loop {
    invariant if is_sound(@state) {
      is_chain(@state, latest, renames)
        and held_after(@state, name, change) == held_along(@state, latest, renames, renames.size)
    }

    match take change {
      some((stamp, :written)) => return Version { first_name: name, write: stamp }
      some((stamp, :renamed_from(source))) => {
        rename = (source, stamp)
        if @after_rename.get(rename) is some(known) { return known }
        change = change_before(@state, source, stamp)
        name = source
        renames.push(rename)
      }
      // Whatever is found under a name that was given up wasn't put there by a reported job.
      some((_, :renamed_to(_))) | none => return Version { first_name: name, write: none }
    }
  }
}

pub fn change_before(state: State, file: File, stamp: Stamp) -> (Stamp, Change)? {
  claim if bounds_keep_order() { is_last_change(state, file, stamp, result) }
  claim if is_sound(state) {
    held_after(state, file, result) == held_before(state, file, stamp)
  } by {
    last_change_decides(state, file, stamp, result)
  }

  var earlier = state.changes.all().under(file).before((file, stamp)).reversed()
  prove every key: FileKey {
    if bounds_keep_order() {
      earlier.rows_left().has(key)
        == (state.changes.row(key) is not none and key.0 == file and key.1 < stamp)
    }
  }

  latest = try earlier.next()
  prove if bounds_keep_order() {
    is_last_change(state, file, stamp, (latest.key().1, latest.value()))
  }

  (latest.key().1, latest.value())
}
