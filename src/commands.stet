// Carries out the office's decisions.
import ./protocol { Command }
import ./state { State }

pub fn run(edit state: State, command: Command, now: Moment) {
  match command {
    :declare_final(pattern) => state.declare_final(pattern, now)
    :withdraw_final(pattern) => state.withdraw_final(pattern)
    :waive(run) => state.waive(run)
    :declare_waits(job, from, list) => state.declare_waits(job, from, list)
  }
}
