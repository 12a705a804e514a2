// Chooses the runs that an ancestry follows back: every run, or with BRIEF one of each job.
part of ancestry

// A run that wrote a listed version, and the depth at which that's listed.
data Writer { run: RunId, depth: Int }

fn Writer.outranks(self, other: Writer) -> Bool {
  @depth < other.depth or (@depth == other.depth and @run.started > other.run.started)
}

data Choices { detail: Detail, by_job: Map<Job, Writer> = Map() }

fn Choices.consider_writer(edit self, version: Version, depth: Int) {
  claim has_considered(old self, self, version, depth)

  if @detail is :full { return }
  write = version.write else return
  writer = Writer { run: write.run, depth }
  edit chosen = @by_job.get_or_insert(write.run.job, writer)
  if writer.outranks(chosen) { chosen = writer }
}

fn Choices.follows(self, run: RunId) -> Bool {
  @detail is :full or @by_job.get(run.job)?.run == run
}
