// Carries out the office's decisions.
import ./protocol { Command }
import ./state { State }

pub fn run(edit state: State, command: Command, now: Moment) {
  // A list is saved as it was declared, and only one for the same job and time replaces it.
  claim if command is :declare_waits(job, from, list) {
    succeeds
      and state.wait_lists.row((job, from)) == list
      and state.wait_lists.differs_only_at(old state.wait_lists, (job, from))
  } else {
    identical(state.wait_lists, old state.wait_lists)
  }

  match command {
    :declare_final(pattern) => state.declare_final(pattern, now)
    :withdraw_final(pattern) => state.withdraw_final(pattern)
    :waive(run) => state.waive(run)
    :declare_waits(job, from, list) => state.declare_waits(job, from, list)
  }
}
