// Chooses the run of each job that a brief ancestry follows back.
part of ancestry

// A run that wrote a listed version, and the depth at which that's listed.
data Writer { run: RunId, depth: Int }

type Choices = Map<Job, Writer>

fn Writer.outranks(self, other: Writer) -> Bool {
  @depth < other.depth or (@depth == other.depth and @run.started > other.run.started)
}

fn consider_writer(edit choices: Choices, version: Version, depth: Int) {
  claim has_considered(old choices, choices, version, depth)

  write = version.write else return
  writer = Writer { run: write.run, depth }
  edit chosen = choices.get_or_insert(write.run.job, writer)
  if writer.outranks(chosen) { chosen = writer }
}

fn is_chosen(choices: Choices, run: RunId) -> Bool { choices.get(run.job)?.run == run }
