// The stored data. Its tables hold what was reported and no conclusions, so they don't depend on
// the order that reports arrive in.
part agreement

import server/saved_state
import server/store
import ./key_order { bounds_keep_order }
import ./rejection { Rejection }
import ./reports { max_step, Action, File, Job, Pattern, Report, RunId, Stamp, Step }
import ./runs { Run }

pub data Event { at: Moment, action: Action }

// What happened to a file's name. A rename changes two names.
pub type Change = written | renamed_from(File) | renamed_to(File)

pub fn Change.fills_name(self) -> Bool { self is :written | :renamed_from(_) }

// A rename takes whichever version is there, as a read does, but doesn't use its contents.
pub type ReadKind = contents | rename

pub type FileKey = (File, Stamp)

pub data Final { declared: Moment }

// The jobs that the scheduler holds a job back for, in byte order.
pub data WaitList { jobs: List<Job> }

pub type State {
  pub readonly events: store.Table<(RunId, Step), Event, store.OnDisk> = store.Table(),

  // The same events again, in each file's order. A rename is in both tables.
  pub readonly changes: store.Table<FileKey, Change, store.OnDisk> = store.Table(),
  pub readonly reads: store.Table<FileKey, ReadKind, store.OnDisk> = store.Table(),

  pub readonly runs: store.Table<RunId, Run, store.OnDisk> = store.Table(),
  pub readonly finals: store.Table<Pattern, Final> = store.Table(),

  // Each job's lists, by the time from which they apply.
  pub readonly wait_lists: store.Table<(Job, Moment), WaitList> = store.Table(),

  // This has one row, for `relink_count`. It's a table because only a table can be left unsaved.
  relinks: store.Table<Int, Int, store.Unsaved> = store.Table(),
}

pub State is store.Tables

pub const database = saved_state.Database<State>.new()

pub fn State.new() -> State { State {} }

pub State is saved_state.Stored {
  // This runs after every change, and nothing is saved if a rule is broken.
  fn rules(before: State, after: State, edit tx: saved_state.Tx) {
    reports_are_fixed = after.events.all_old_rows(before.events, _ => false)
      and after.changes.all_old_rows(before.changes, _ => false)
      and after.reads.all_old_rows(before.reads, _ => false)
    kept_reports = tx.keeps_rule("a report is never changed or removed", reports_are_fixed)
    proved require kept_reports

    lists_stay = after.wait_lists.all_changes(before.wait_lists, (_, _, list) => list is not none)
    kept_lists = tx.keeps_rule("a list of waits is never removed", lists_stay)
    proved require kept_lists

    if not tx.skips_proof {
      proved require if before.is_valid() { after.is_valid() }
    }
  }
}

// A repeat changes nothing, so a reporter that gets no reply can send its report again.
pub fn State.record(edit self, report: Report) {
  spec key = (report.run, report.step)
  spec earlier = old @events.row(key)
  spec reported = Event { at: report.at, action: report.action }
  claim fails == (earlier is not none and earlier != reported)
  claim if earlier is not none { identical(self, old self) }
  claim if succeeds { @has_report(report) }
  claim @events.differs_only_at(old @events, key) and identical(@finals, old @finals)
  claim identical(@wait_lists, old @wait_lists)
  claim if earlier is none {
    every file: File, stamp: Stamp {
      action: Action? = if stamp == report.stamp() { report.action } else { none }
      @changes.row((file, stamp))
          == (change_made(action, file) else old @changes.row((file, stamp)))
        and @reads.row((file, stamp))
          == (read_made(action, file) else old @reads.row((file, stamp)))
    }
  }

  claim if earlier is none {
    @runs.differs_only_at(old @runs, report.run)
      and @runs.row(report.run) is some(run)
      and run.follows(old @runs.row(report.run) else Run(), report)
  }

  claim if (old self).is_valid() { @is_valid() }
  claim @keeps_reports_of(old self)
  claim every file: File, read: Stamp {
    if bounds_keep_order()
        and old @reads.row((file, read)) is not none
        and report.stamp() < read
        and earlier is none
        and change_made(report.action, file) is not none {
      @relink_count() > (old self).relink_count()
    }
  }

  event = Event { at: report.at, action: report.action }
  if @events.get((report.run, report.step)) is some(saved) {
    if saved != event { fail Rejection.conflict }
    return
  }

  @events.insert((report.run, report.step), event)
  var run = @runs.get(report.run) else Run()
  run.add(report)
  @runs.put(report.run, run)

  if @may_relink(report) { @relinks.put(0, @relink_count() + 1) }

  stamp = report.stamp()
  match report.action {
    :read(file) => @reads.insert((file, stamp), :contents)
    :write(file) => @changes.insert((file, stamp), :written)
    :rename(from, to) => {
      @reads.insert((from, stamp), :rename)
      @changes.insert((from, stamp), :renamed_to(to))
      @changes.insert((to, stamp), :renamed_from(from))
    }
    :start | :end => {}
  }

  prove if (old self).files_agree() { @files_agree() }
  prove if (old self).runs_agree() { @runs_agree() } by { runs_agree_after(old self, self, report) }
}

// Counts the reports, since the server started, that changed a file ahead of a read of it that was
// already saved. While this stays the same, so does the link of every saved read.
pub fn State.relink_count(self) -> Int { @relinks.get(0) else 0 }

fn State.may_relink(self, report: Report) -> Bool {
  stamp = report.stamp()
  match report.action {
    :write(file) => @is_read_after(file, stamp)
    :rename(from, to) => @is_read_after(from, stamp) or @is_read_after(to, stamp)
    :start | :read(_) | :end => false
  }
}

fn State.is_read_after(self, file: File, stamp: Stamp) -> Bool {
  claim every other: Stamp {
    if bounds_keep_order() and stamp < other and @reads.row((file, other)) is not none { result }
  }

  var later = @reads.all().under(file).after((file, stamp))
  later.next() is not none
}

// Returns the run that made a stored report.
pub fn State.run_of(self, stamp: Stamp) -> Run {
  @runs.get(stamp.run) else panic("a report is saved together with its run")
}

pub fn State.waive(edit self, id: RunId) {
  claim if (old self).is_valid() { @is_valid() }

  // It covers the steps up to the highest that has arrived, and no others.
  claim @runs.differs_only_at(old @runs, id)
  claim if old @runs.row(id) is some(earlier) {
    succeeds and @runs.row(id) is some(run) and run.waiver()?.through == earlier.last_step
  }

  if not @runs.update(id, run => run.waive()) { fail Rejection.missing }
}

pub fn State.declare_final(edit self, pattern: Pattern, now: Moment) {
  if not @finals.has(pattern) { @finals.insert(pattern, Final { declared: now }) }
}

pub fn State.withdraw_final(edit self, pattern: Pattern) {
  if not @finals.has(pattern) { fail Rejection.missing }
  @finals.remove(pattern)
}

pub fn State.declare_waits(edit self, job: Job, from: Moment, take list: WaitList) {
  claim @wait_lists.row((job, from)) == old list
  claim @wait_lists.differs_only_at(old @wait_lists, (job, from))

  @wait_lists.put((job, from), list)
}
