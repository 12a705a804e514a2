// What "the version that existed at the time" means: replay the reports in the order of their
// stamps, and see what the file holds. Only proofs use this, and it reads nothing but the reports.
import ./renamers { Rename }
import ./reports { Action, File, Job, RunId, Stamp, Step }
import ./state { change_made, Change, Event, State }

pub spec data Happening { stamp: Stamp, action: Action }

// What a name holds, in the terms of a Version.
pub spec data Held { first_name: File, write: Stamp?, renamers: List<Job> }

pub spec fn from_outside(file: File) -> Held {
  Held { first_name: file, write: none, renamers: [] }
}

pub spec fn Held.with_renamer(self, job: Job) -> Held {
  if @renamers.has(job) { self } else { Held { ..self, renamers: @renamers + [job] } }
}

pub spec fn Held.was_made_by(self, job: Job) -> Bool {
  @renamers.has(job) or (@write is some(write) and write.run.job == job)
}

// Every saved report, earliest first.
spec fn timeline(state: State) -> [Happening] { in_order(state.events.entries().map(happening)) }

spec fn happening(entry: ((RunId, Step), Event)) -> Happening {
  ((run, step), event) = entry
  Happening { stamp: Stamp { at: event.at, run, step }, action: event.action }
}

// std's sorts take lists of a limited size, and a proof doesn't know a table's.
spec fn in_order(reports: [Happening]) -> [Happening] {
  claim is_in_order(result)
  claim every it in result { reports.has(it) }
  claim every it in reports { has_stamp(result, it.stamp) }

  last = reports.last() else return []
  inserted(in_order(reports[..reports.size - 1]), last)
}

spec fn inserted(reports: [Happening], new: Happening) -> [Happening] {
  claim if is_in_order(reports) { is_in_order(result) }
  claim every it in result { it == new or reports.has(it) }
  claim has_stamp(result, new.stamp) and every it in reports { result.has(it) }

  last = reports.last() else return [new]
  if last.stamp == new.stamp { return reports }
  if last.stamp < new.stamp { return reports + [new] }
  inserted(reports[..reports.size - 1], new) + [last]
}

// What `file` holds after those of the reports that are before `stamp`.
spec fn replay(reports: [Happening], file: File, stamp: Stamp) -> Held {
  last = reports.last() else return from_outside(file)
  earlier = reports[..reports.size - 1]
  if last.stamp >= stamp { return replay(earlier, file, stamp) }
  match last.action {
    :write(name) if name == file => Held { first_name: file, write: last.stamp, renamers: [] }
    :rename(from, _) if from == file => from_outside(file)
    :rename(from, to) if to == file =>
      replay(earlier, from, last.stamp).with_renamer(last.stamp.run.job)
    else => replay(earlier, file, stamp)
  }
}

pub spec fn held_before(state: State, file: File, stamp: Stamp) -> Held {
  opaque
  replay(timeline(state), file, stamp)
}

// ## From the replay to the saved changes

// What a change left in `file`, or what it held before any change.
pub spec fn held_after(state: State, file: File, change: (Stamp, Change)?) -> Held {
  match change {
    some((stamp, :written)) => Held { first_name: file, write: stamp, renamers: [] }
    some((stamp, :renamed_from(source))) =>
      held_before(state, source, stamp).with_renamer(stamp.run.job)
    some((_, :renamed_to(_))) | none => from_outside(file)
  }
}

// What a rename left under its new name.
pub spec fn held_after_rename(state: State, rename: Rename) -> Held {
  held_before(state, rename.0, rename.1).with_renamer(rename.1.run.job)
}

// Whether `found` is the latest change to `file` before `stamp`, or none if there wasn't one.
pub spec fn is_last_change(
  state: State,
  file: File,
  stamp: Stamp,
  found: (Stamp, Change)?,
) -> Bool {
  (if found is some((at, change)) { at < stamp and state.changes.row((file, at)) == change })
    and every other: Stamp {
      if other < stamp and state.changes.row((file, other)) is not none {
        found is some((at, _)) and other <= at
      }
    }
}

spec fn is_in_order(reports: [Happening]) -> Bool {
  every j in 0..reports.size {
    every i in 0..j { reports[i].stamp < reports[j].stamp }
  }
}

spec fn has_stamp(reports: [Happening], stamp: Stamp) -> Bool {
  any it in reports { it.stamp == stamp }
}

proof fn timeline_has_each_report(state: State) {
  claim is_in_order(timeline(state))
  claim every it in timeline(state) { state.action_at(it.stamp) == it.action }
  claim every stamp: Stamp {
    if state.action_at(stamp) is not none { has_stamp(timeline(state), stamp) }
  }
}

// The reports from `count` on make no difference if none of them changes `file` before `stamp`.
proof fn rest_is_ignored(reports: [Happening], count: Int, file: File, stamp: Stamp) {
  require 0 <= count <= reports.size
  require every i in count..reports.size {
    reports[i].stamp >= stamp or change_made(reports[i].action, file) is none
  }

  claim replay(reports, file, stamp) == replay(reports[..count], file, stamp)

  if count < reports.size {
    rest_is_ignored(reports[..reports.size - 1], count, file, stamp)
  }
}

// A file's version follows from its latest change alone.
pub proof fn last_change_decides(state: State, file: File, stamp: Stamp, found: (Stamp, Change)?) {
  require state.is_valid(), is_last_change(state, file, stamp, found)
  claim held_before(state, file, stamp) == held_after(state, file, found)

  timeline_has_each_report(state)
  reports = timeline(state)
  if found is some((at, change)) {
    prove has_stamp(reports, at)
    if reports.find_where(it => it.stamp == at) is some(i) {
      prove state.action_at(at) == reports[i].action
      prove change_made(reports[i].action, file) == change
      rest_is_ignored(reports, i + 1, file, stamp)
      prove reports[..i + 1][..i] == reports[..i]
      if change is :renamed_from(source) { rest_is_ignored(reports, i, source, at) }
    }
  } else {
    rest_is_ignored(reports, 0, file, stamp)
  }
}

// Two States with the same reports link every read alike, whatever order those arrived in.
pub proof fn arrival_is_ignored(a: State, b: State, file: File, stamp: Stamp) {
  require every at: Stamp { a.action_at(at) == b.action_at(at) }
  claim held_before(a, file, stamp) == held_before(b, file, stamp)

  timeline_has_each_report(a)
  timeline_has_each_report(b)
  only_one_order(timeline(a), timeline(b))
}

proof fn only_one_order(a: [Happening], b: [Happening]) {
  require is_in_order(a), is_in_order(b)
  require (every it in a { b.has(it) }), every it in b { a.has(it) }
  claim a == b

  if a.last() is some(last_a) and b.last() is some(last_b) {
    only_one_order(a[..a.size - 1], b[..b.size - 1])
  }
}
