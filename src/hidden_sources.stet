// Tells whether the runs that a brief ancestry didn't follow had other sources, or were repeats.
part of ancestry

// The files that an ancestry's lines name, and their writers.
data Listed { files: Set<File> = Set(), jobs: Set<Job> = Set(), runs: Set<RunId> = Set() }

fn Listed.new(file: File, version: Version, inputs: [Input]) -> Listed {
  claim every name: File {
    result.files.has(name) == names_file(name, file, version, inputs)
  }

  claim every job: Job {
    result.jobs.has(job) == names_writing_job(job, version, inputs)
  }

  claim every run: RunId {
    result.runs.has(run) == names_writing_run(run, version, inputs)
  }

  var listed = Listed {}
  listed.add(file, version)
  for input in inputs { listed.add(input.file, input.version) }

  listed
}

fn Listed.add(edit self, file: File, version: Version) {
  @files.add(file)
  @files.add(version.first_name)
  write = version.write else return
  @jobs.add(write.run.job)
  @runs.add(write.run)
}

// Whether the full ancestry names a source that the brief one doesn't.
fn hides_a_source(
  state: State,
  file: File,
  version: Version,
  brief: [Input],
  full: [Input],
) -> Bool {
  claim result or every it in full { adds_no_source(state, it, file, version, brief) }

  listed = Listed(file, version, brief)
  for input in full {
    if not listed.files.has(input.file) { return true }
    if not listed.files.has(input.version.first_name) { return true }
    write = input.version.write else continue
    if not listed.jobs.has(write.run.job) { return true }

    // A run with missing reports may have read anything, so no other run of its job stands for it.
    if not listed.runs.has(write.run) and not state.run_of(write).is_complete() { return true }
  }

  false
}
