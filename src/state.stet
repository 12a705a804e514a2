// The stored data. It holds what was reported and no conclusions, so it doesn't depend on the order
// that reports arrive in.
import server/saved_state
import server/store
import ./rejection { Rejection }
import ./reports { Action, File, Pattern, Report, RunId, Stamp, Step }
import ./runs { Run }

pub data Event { at: Moment, action: Action }

// What happened to a file's name. A rename changes two names.
pub type Change = written | renamed_from(File) | renamed_to(File)

pub fn Change.fills_name(self) -> Bool { self is :written | :renamed_from(_) }

// A rename takes whichever version is there, as a read does, but doesn't use its contents.
pub type ReadKind = contents | rename

pub type FileKey = (File, Stamp)

pub data Final { declared: Moment }

pub type State {
  pub readonly events: store.Table<(RunId, Step), Event, store.OnDisk> = store.Table(),

  // The same events again, in each file's order. A rename is in both tables.
  pub readonly changes: store.Table<FileKey, Change, store.OnDisk> = store.Table(),
  pub readonly reads: store.Table<FileKey, ReadKind, store.OnDisk> = store.Table(),

  pub readonly runs: store.Table<RunId, Run, store.OnDisk> = store.Table(),
  pub readonly finals: store.Table<Pattern, Final> = store.Table(),
}

pub State is store.Tables

pub const database = saved_state.Database<State>.new()

pub fn State.new() -> State { State {} }

pub State is saved_state.Stored {
  // This runs after every change, and nothing is saved if a rule is broken.
  fn rules(before: State, after: State, edit tx: saved_state.Tx) {
    reports_are_fixed = after.events.all_old_rows(before.events, _ => false)
      and after.changes.all_old_rows(before.changes, _ => false)
      and after.reads.all_old_rows(before.reads, _ => false)
    kept_reports = tx.keeps_rule("a report is never changed or removed", reports_are_fixed)
    proved require kept_reports

    if not tx.skips_proof {
      proved require if before.files_agree() { after.files_agree() }
    }
  }
}

// ## What the reports say

// What was reported to have happened at `stamp`.
pub spec fn State.action_at(self, stamp: Stamp) -> Action? {
  event = try @events.row((stamp.run, stamp.step))
  if event.at == stamp.at { event.action } else { none }
}

// What an action does to `file`.
pub spec fn change_made(action: Action?, file: File) -> Change? {
  match action {
    some(:write(name)) if name == file => :written
    some(:rename(from, to)) if from == file => :renamed_to(to)
    some(:rename(from, to)) if to == file => :renamed_from(from)
    else => none
  }
}

// How an action takes what's in `file`.
pub spec fn read_made(action: Action?, file: File) -> ReadKind? {
  match action {
    some(:read(name)) if name == file => :contents
    some(:rename(from, _)) if from == file => :rename
    else => none
  }
}

// Whether the saved changes and reads are just those that were reported.
pub spec fn State.files_agree(self) -> Bool {
  every file: File, stamp: Stamp {
    @changes.row((file, stamp)) == change_made(@action_at(stamp), file)
      and @reads.row((file, stamp)) == read_made(@action_at(stamp), file)
  }
}

pub spec fn State.has_report(self, report: Report) -> Bool {
  @action_at(report.stamp()) == report.action
}

// Whether this is `earlier`, further on in the same change, with no report changed or removed.
pub spec fn State.keeps_reports_of(self, earlier: State) -> Bool {
  keeps_rows(@events, earlier.events)
    and keeps_rows(@changes, earlier.changes)
    and keeps_rows(@reads, earlier.reads)
}

spec fn keeps_rows<K: store.SavedKey, V: store.Row + Copy + Owned + Equal + store.DiskRow>(
  table: store.Table<K, V, store.OnDisk>,
  earlier: store.Table<K, V, store.OnDisk>,
) -> Bool {
  table.has_same_origin(earlier) and every key: K {
    earlier.row(key) is none or table.row(key) == earlier.row(key)
  }
}

pub proof fn new_state_agrees() { claim State.new().files_agree() }

// ## Changing it

// A repeat changes nothing, so a reporter that gets no reply can send its report again.
pub fn State.record(edit self, report: Report) {
  spec key = (report.run, report.step)
  spec earlier = old @events.row(key)
  spec reported = Event { at: report.at, action: report.action }
  claim fails == (earlier is not none and earlier != reported)
  claim if earlier is not none { identical(self, old self) }
  claim if succeeds { @has_report(report) }
  claim @events.differs_only_at(old @events, key) and identical(@finals, old @finals)
  claim if earlier is none {
    every file: File, stamp: Stamp {
      action: Action? = if stamp == report.stamp() { report.action } else { none }
      @changes.row((file, stamp))
          == (change_made(action, file) else old @changes.row((file, stamp)))
        and @reads.row((file, stamp))
          == (read_made(action, file) else old @reads.row((file, stamp)))
    }
  }

  claim if (old self).files_agree() { @files_agree() }
  claim @keeps_reports_of(old self)

  event = Event { at: report.at, action: report.action }
  if @events.get((report.run, report.step)) is some(saved) {
    if saved != event { fail Rejection.conflict }
    return
  }

  @events.insert((report.run, report.step), event)
  var run = @runs.get(report.run) else Run()
  run.add(report)
  @runs.put(report.run, run)

  stamp = report.stamp()
  match report.action {
    :read(file) => @reads.insert((file, stamp), :contents)
    :write(file) => @changes.insert((file, stamp), :written)
    :rename(from, to) => {
      @reads.insert((from, stamp), :rename)
      @changes.insert((from, stamp), :renamed_to(to))
      @changes.insert((to, stamp), :renamed_from(from))
    }
    :start | :end => {}
  }
}

// Returns the run that made a stored report.
pub fn State.run_of(self, stamp: Stamp) -> Run {
  @runs.get(stamp.run) else panic("a report is saved together with its run")
}

pub fn State.waive(edit self, id: RunId) {
  if not @runs.update(id, run => run.waive()) { fail Rejection.missing }
}

pub fn State.declare_final(edit self, pattern: Pattern, now: Moment) {
  if not @finals.has(pattern) { @finals.insert(pattern, Final { declared: now }) }
}

pub fn State.withdraw_final(edit self, pattern: Pattern) {
  if not @finals.has(pattern) { fail Rejection.missing }
  @finals.remove(pattern)
}
