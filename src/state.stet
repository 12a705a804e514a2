// The stored data. It holds what was reported and no conclusions, so it doesn't depend on the order
// that reports arrive in.
import server/saved_state
import server/store
import ./rejection { Rejection }
import ./reports { Action, Report, RunId, Step }

pub data Event { at: Moment, action: Action }

pub type State {
  pub readonly events: store.Table<(RunId, Step), Event, store.OnDisk> = store.Table(),
}

pub State is store.Tables

pub const database = saved_state.Database<State>.new()

pub fn State.new() -> State { State {} }

pub State is saved_state.Stored {
  // This runs after every change, and nothing is saved if a rule is broken.
  fn rules(before: State, after: State, edit tx: saved_state.Tx) {
    reports_are_fixed = after.events.all_old_rows(before.events, _ => false)
    tx.guard_rule("a report is never changed or removed", reports_are_fixed)
  }
}

// A repeat changes nothing, so a reporter that gets no reply can send its report again.
pub fn State.record(edit self, report: Report) {
  event = Event { at: report.at, action: report.action }
  if @events.get((report.run, report.step)) is some(earlier) {
    if earlier != event { fail Rejection.conflict }
    return
  }

  @events.insert((report.run, report.step), event)
}
