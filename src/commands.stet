// Carries out the office's decisions.
import ./protocol { Command }
import ./state { State }

pub fn run(edit state: State, command: Command) {
  match command {
    :waive(run) => state.waive(run)
  }
}
