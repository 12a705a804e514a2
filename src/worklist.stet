// An ancestry while it's being traced. Its inputs are also the queue of writes to follow back.
part of ancestry

type Worklist {
  state: ProofOnly<State>,
  version: ProofOnly<Version>,
  choices: Choices,
  inputs: List<Input> = [],
  taken: Size = 0,  // How many of the inputs have been taken from the queue.
  write: Stamp?,    // That of the last one taken, or at first the version's own.
  depth: Int = 1,   // That of the reads that went into `write`.
}
  claim every it in @inputs { is_right(@state, it) }
  claim all_lead_to(@version, @inputs)
  claim @taken <= @inputs.size
    and @write == (if @taken == 0 { @version.write } else { @inputs[@taken - 1].version.write })
    and @depth == if @taken == 0 { 1 } else { @inputs[@taken - 1].depth + 1 }
  claim @taken == 0 or has_inputs_of(@state, @version.write, @inputs)
  claim are_traced(@state, @inputs, @taken - 1, @choices, @depth)
  claim follows_choices(@choices, @version, @inputs, @depth)

fn Worklist.new(state: State, version: Version, detail: Detail) -> Worklist {
  claim result.is_about(state, version, detail) and result.inputs.is_empty()

  var choices = Choices { detail }
  choices.consider_writer(version, 0)
  Worklist { state: proof_only(state), version: proof_only(version), choices, write: version.write }
}

// Returns none if the current version came from outside, or BRIEF chose another run of its job.
// Each depth is listed in full before it's followed, so a job's choice is final when it's used.
fn Worklist.write_to_follow(self) -> Stamp? {
  if @write is some(write) and @choices.follows(write.run) { write } else { none }
}

// Lists these reads, which went into the write that's being followed.
fn Worklist.add_reads(edit self, edit tracer: Tracer, write: Stamp, reads: [Read]) {
  proved require identical(tracer.state, @state), @write_to_follow() == write
  proved require every it in reads {
    is_saved(it, @state, write.run) and (it.at < write.at or it.step < write.step)
  }

  claim identical(tracer.state, old tracer.state)
  claim @extends(old self, reads.size)
  claim every it in reads { has_read(@inputs, write.run, it.step) }

  for found in reads {
    read = Stamp { at: found.at, run: write.run, step: found.step }
    file = file_read_at(tracer.state, read)
    @add(Input { depth: @depth, file, read, version: tracer.version_before(file, read) })
  }
}

fn Worklist.add(edit self, take input: Input) {
  proved require is_right(@state, input), input.depth == @depth
  proved require went_into(input.read, @write_to_follow())
  claim @extends(old self, 1) and @inputs == old @inputs + [old input]

  proof current_is_decided(@choices, @version, @inputs, @taken, @depth)
  @choices.consider_writer(input.version, @depth)
  proof follows_with_input(old @choices, @choices, @version, @inputs, input)
  proof traced_with_input(@state, @inputs, @taken - 1, old @choices, @choices, input)
  @inputs.push(input)
}

// Goes on to the next write in the queue. Returns false if there's none left.
fn Worklist.advance(edit self) -> Bool {
  proved require has_inputs_of(@state, @write_to_follow(), @inputs)
  claim @is_about(old @state, old @version, old @choices.detail) and @inputs == old @inputs
  claim result or lists_all_due(@state, @version, @choices.detail, @inputs)

  proof current_is_decided(@choices, @version, @inputs, @taken, @depth)
  if @taken == @inputs.size {
    proof closed_when_traced(@state, @version, @inputs, @choices, @depth)
    return false
  }

  @write = @inputs[@taken].version.write
  @depth = @inputs[@taken].depth + 1
  @taken += 1
  true
}

fn Worklist.into_ancestry(take self, has_more: Bool) -> Ancestry {
  claim result.inputs == old @inputs and result.has_more == has_more
  claim lists_only_due(old @state, old @version, old @choices.detail, result.inputs)

  Ancestry { inputs: @inputs, has_more }
}
