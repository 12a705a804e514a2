// The jobs that have renamed a version. Hundreds of jobs may rename one file every night, and each
// rename leaves a copy of the Version, so the copies share this list.
import ./reports { Job }
import ./state { FileKey }

// The name that a rename took a version from, and when.
pub type Rename = FileKey

pub type Renamers { first_renames: Nodes = :end }

// Each job's first rename of the version, latest first.
type Nodes = end | node(rename: Rename, earlier: Frozen<Nodes>)

pub fn Renamers.new() -> Renamers { Renamers {} }

pub spec fn Renamers.jobs(self) -> [Job] { @first_renames.jobs() }

pub fn Renamers.is_empty(self) -> Bool { @first_renames is :end }

// Returns each job once, earliest first.
pub fn Renamers.to_list(self) -> List<Job> {
  claim result == @jobs()

  var jobs = List<Job>(), rest: read Nodes = @first_renames
  while rest is :node(rename, earlier) {
    invariant @jobs() == rest.jobs() + jobs.reversed()

    jobs.push(rename.1.run.job)
    rest = earlier.value
  }

  jobs.reverse()
  jobs
}

// Returns the rename that added the last job.
pub fn Renamers.last_added(self) -> Rename? {
  if @first_renames is :node(rename, _) { rename } else { none }
}

// Adds the rename's job, unless it's there already.
pub fn Renamers.add(edit self, rename: Rename) {
  spec job = rename.1.run.job
  claim if (old self).jobs().has(job) {
    identical(self, old self)
  } else {
    @jobs() == (old self).jobs() + [job] and @last_added() == rename
  }

  if not @first_renames.has(rename.1.run.job) {
    @first_renames = :node(rename, Frozen.of(@first_renames))
  }
}

spec fn Nodes.jobs(self) -> [Job] {
  :node(rename, earlier) = self else return []
  earlier.jobs() + [rename.1.run.job]
}

fn Nodes.has(self, job: Job) -> Bool {
  claim result == @jobs().has(job)

  var rest: read Nodes = self
  while rest is :node(rename, earlier) {
    if rename.1.run.job == job { return true }
    rest = earlier.value
  }

  false
}
