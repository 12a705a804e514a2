// What it means for the other tables to agree with the reports. Only proofs use this.
part of state

// A new State is valid, and `rules` proves that every change keeps it so.
pub spec fn State.is_valid(self) -> Bool { @files_agree() and @runs_agree() }

pub proof fn new_state_is_valid() { claim State.new().is_valid() }

// ## Reports and files

// What was reported to have happened at `stamp`.
pub spec fn State.action_at(self, stamp: Stamp) -> Action? {
  event = try @events.row((stamp.run, stamp.step))
  if event.at == stamp.at { event.action } else { none }
}

// What an action does to `file`.
pub spec fn change_made(action: Action?, file: File) -> Change? {
  match action {
    some(:write(name)) if name == file => :written
    some(:rename(from, to)) if from == file => :renamed_to(to)
    some(:rename(from, to)) if to == file => :renamed_from(from)
    else => none
  }
}

// How an action takes what's in `file`.
pub spec fn read_made(action: Action?, file: File) -> ReadKind? {
  match action {
    some(:read(name)) if name == file => :contents
    some(:rename(from, _)) if from == file => :rename
    else => none
  }
}

// Whether the saved changes and reads are just those that were reported.
spec fn State.files_agree(self) -> Bool {
  every file: File, stamp: Stamp {
    @changes.row((file, stamp)) == change_made(@action_at(stamp), file)
      and @reads.row((file, stamp)) == read_made(@action_at(stamp), file)
  }
}

pub spec fn State.has_report(self, report: Report) -> Bool {
  @action_at(report.stamp()) == report.action
}

// Whether this is `earlier`, further on in the same change, with no report changed or removed.
pub spec fn State.keeps_reports_of(self, earlier: State) -> Bool {
  keeps_rows(@events, earlier.events)
    and keeps_rows(@changes, earlier.changes)
    and keeps_rows(@reads, earlier.reads)
}

spec fn keeps_rows<K: store.SavedKey, V: store.Row + Copy + Owned + Equal + store.DiskRow>(
  table: store.Table<K, V, store.OnDisk>,
  earlier: store.Table<K, V, store.OnDisk>,
) -> Bool {
  table.has_same_origin(earlier) and every key: K {
    earlier.row(key) is none or table.row(key) == earlier.row(key)
  }
}

// ## Runs

type Events = store.Table<(RunId, Step), Event, store.OnDisk>

// Whether there's a record of just the runs that have reported, and each sums up its reports.
spec fn State.runs_agree(self) -> Bool {
  every id: RunId { sums_up(@runs.row(id), @events, id) }
}

// Its count of the reports above the waiver is how `has_gap` finds a hole without reading them.
spec fn sums_up(record: Run?, events: Events, id: RunId) -> Bool {
  run = record else return every step: Step { events.row((id, step)) is none }
  events.row((id, run.last_step)) is some(last)
    and run.has_ended == (last.action is :end)
    and run.report_count == steps_below(events, id, run.last_step + 1)
    and run.reports_above_waiver
      == run.report_count - steps_below(events, id, min(run.waived_through, run.last_step) + 1)
    and (every step: Step {
      if events.row((id, step)) is some(event) {
        step <= run.last_step and event.at <= run.last_seen
      }
    })
    and (run.last_seen == Moment.epoch()
      or any step: Step { events.row((id, step))?.at == run.last_seen })
}

spec fn has_step(events: Events, id: RunId, number: Int) -> Bool {
  0 <= number <= max_step and events.row((id, number)) is not none
}

spec fn steps_below(events: Events, id: RunId, end: Int) -> Int {
  claim 0 <= result <= max(end, 0)

  if end <= 0 { return 0 }
  steps_below(events, id, end - 1) + if has_step(events, id, end - 1) { 1 } else { 0 }
}

// A run is called complete just when its last report is an END and every one before it has arrived.
pub proof fn complete_means_none_missing(state: State, id: RunId, run: Run) {
  require state.is_valid(), state.runs.row(id) == run
  claim run.is_complete()
    == (state.events.row((id, run.last_step))?.action == :end and every step: Step {
      (state.events.row((id, step)) is not none) == (step <= run.last_step)
    })

  full_count(state.events, id, 0, run.last_step + 1)
}

// A waived run has a gap just when a step above its waiver is skipped.
pub proof fn gap_means_not_covered(state: State, id: RunId, run: Run) {
  require state.is_valid(), state.runs.row(id) == run
  claim run.has_gap()
    == if run.waiver() is some(waiver) {
      any step in waiver.through + 1..run.last_step { not has_step(state.events, id, step) }
    } else {
      not run.is_complete()
    }

  // The count of reports above the waiver only falls short if one of those steps is missing.
  full_count(state.events, id, min(run.waived_through, run.last_step) + 1, run.last_step + 1)
}

proof fn full_count(events: Events, id: RunId, start: Int, end: Int) {
  require 0 <= start <= end

  spec count = steps_below(events, id, end) - steps_below(events, id, start)
  claim count <= end - start
  claim (count == end - start) == every step in start..end { has_step(events, id, step) }

  if end > start { full_count(events, id, start, end - 1) }
}

proof fn count_after(before: Events, after: Events, key: (RunId, Step), id: RunId, end: Int) {
  require after.differs_only_at(before, key), before.row(key) is none, after.row(key) is not none
  claim steps_below(after, id, end)
    == steps_below(before, id, end) + if id == key.0 and key.1 < end { 1 } else { 0 }

  if end > 0 { count_after(before, after, key, id, end - 1) }
}

proof fn runs_agree_after(before: State, after: State, report: Report) {
  spec key = (report.run, report.step)

  require before.runs_agree(), before.events.row(key) is none, after.has_report(report)
  require after.events.differs_only_at(before.events, key)
  require after.runs.differs_only_at(before.runs, report.run)
  require after.runs.row(report.run) is some(run)
    and run.follows(before.runs.row(report.run) else Run(), report)

  claim after.runs_agree()

  prove every id: RunId { sums_up(after.runs.row(id), after.events, id) } by {
    if after.runs.row(id) is some(run) {
      count_after(before.events, after.events, key, id, run.last_step + 1)
      count_after(before.events, after.events, key, id, min(run.waived_through, run.last_step) + 1)
    }
  }
}
