// Small generated histories, and a plain model that replays one from start to finish. The model
// calls none of the code that it checks.
import random
import ./history { History }
import ./reports { Action, File, Job, Report, RunId, Step }
import ./state { State, WaitList }

// There are few names and times, so that runs often meet at one file and at one moment.
pub type JobName = a | b | c | d
pub type FileName = x | xx | y | z
pub type Hour = Int where 0 <= it <= 5
pub type Pause = Int where -2 <= it <= 2  // A run's times needn't rise with its steps.
pub type Verb = read(FileName) | write(FileName) | rename(FileName, FileName)
pub data Plan { job: JobName, start: Hour, steps: List<(Pause, Verb)>, last_pause: Pause }

pub fn hour(number: Int) -> Moment { Moment.epoch() + 1h * number }

// Returns every report of these runs.
pub fn reports_of(plans: [Plan]) -> List<Report> {
  var all = List<Report>()
  for plan in plans {
    run = RunId { started: hour(plan.start), job: plan.job.name }
    if all.any(report => report.run == run) { continue }

    var at = run.started, step: Step = 0
    all.push(Report { run, step, at, action: :start })
    for (pause, verb) in plan.steps {
      action: Action = match verb {
        :read(file) => :read(file.name)
        :write(file) => :write(file.name)
        :rename(from, to) => :rename(from.name, if from == to { "old" } else { to.name })
      }

      at = max(at + 1h * pause, run.started)
      step += 1
      all.push(Report { run, step, at, action })
    }

    at = max(at + 1h * plan.last_pause, run.started)
    all.push(Report { run, step: step + 1, at, action: :end })
  }

  all
}

// Returns every report of runs that follow one another. Here a plan's `start` counts from the
// latest report of the runs before it, so that none overlap.
pub fn reports_in_turn(plans: [Plan]) -> List<Report> {
  var all = List<Report>()
  for plan in plans {
    delay = (all.map(it => it.at).max() else Moment.epoch()) - Moment.epoch()
    for report in reports_of([plan]) {
      run = RunId { ..report.run, started: report.run.started + delay }
      all.push(Report { ..report, run, at: report.at + delay })
    }
  }

  all
}

// The positions of a few reports that never arrive. They wrap around, so that each is in range.
pub type Losses = List<u8> where it.size <= 3

pub fn without(all: [Report], lost: Losses) -> List<Report> {
  var arrived = copy all
  for position in lost {
    if not arrived.is_empty() { _ = arrived.remove(Int(position) % arrived.size) }
  }

  arrived
}

// Records the reports in a random order, and some of them twice.
pub fn shuffled_state(all: [Report], seed: u64) -> State {
  var rng = random.new(seed), arrivals = copy all, state = State.new()
  arrivals.extend(all.filter(_ => rng.below(4) == 0))
  rng.shuffle(edit arrivals)
  for report in arrivals { state.record(report) }

  state
}

pub type BatchSize = Int where 1 <= it <= 50

// A history that nothing is added to.
pub data Fixed { state: Frozen<State>, size: BatchSize }

pub Fixed is History {
  fn latest(self) -> Frozen<State> { @state }
  fn batch_size(self) -> Int { @size }
}

pub fn fixed(take state: State, size: BatchSize = 7) -> Fixed {
  Fixed { state: Frozen.of(state), size }
}

pub fn in_time_order(all: [Report]) -> List<Report> {
  all.sorted_by(report => (report.at, report.run.started, report.run.job[..], report.step))
}

pub fn changes_file(report: Report, file: Str) -> Bool {
  match report.action {
    :write(name) => name == file
    :rename(from, to) => from == file or to == file
    :start | :read(_) | :end => false
  }
}

// What a file holds in the model.
pub data Contents { first_name: Text, write: Report?, renames: List<Report> }

// Replays the reports on a model disk, and returns what `file` holds at the end.
pub fn contents_after(ordered: [Report], file: Str) -> Contents {
  var disk = Map<Text, Contents>()
  for report in ordered {
    match report.action {
      :write(name) => disk[name] = Contents { first_name: name, write: report, renames: [] }
      :rename(from, to) => {
        var moved = disk.swap_remove(from) else from_outside(from)
        moved.renames.insert(0, report)
        disk[to] = moved
      }
      :start | :read(_) | :end => {}
    }
  }

  disk.swap_remove(file) else from_outside(file)
}

fn from_outside(name: Str) -> Contents { Contents { first_name: name, write: none, renames: [] } }

// ## Waits

pub data Declaration { job: JobName, from: Hour, others: Set<JobName> }

// Drops those that a later one replaces, so that the rest may arrive in any order.
pub fn standing(all: [Declaration]) -> List<Declaration> {
  Map.of(all, it => ((it.job, it.from), it)).values()
}

pub fn with_lists(take state: State, lists: [Declaration]) -> State {
  for list in lists {
    jobs: List<Job> = list.others.filter(it => it != list.job).map(it => Job(it.name)).sorted()
    state.declare_waits(list.job.name, hour(list.from), WaitList { jobs })
  }

  state
}

// Returns the runs that this one waited for, by the words of the rule.
pub fn waited_for(arrived: [Report], lists: [Declaration], run: RunId) -> Set<RunId> {
  in_force = standing(lists).filter(it => it.job.name == run.job and hour(it.from) <= run.started)
  var found = Set<RunId>()
  for job in JobName.all {
    is_listed = in_force.max_by(it => it.from) is some(list) and list.others.has(job)
    if not is_listed and job.name != run.job { continue }

    earlier =
      arrived.map(it => it.run).filter(it => it.job == job.name and it.started < run.started)
    latest = earlier.max_by(it => it.started) else continue
    own = arrived.filter(it => it.run == latest)
    if own.any(it => it.action is :end) and own.all(it => it.at <= run.started) {
      found.add(latest)
    }
  }

  found
}

pub fn has_chain(arrived: [Report], lists: [Declaration], from: RunId, to: RunId) -> Bool {
  waited_for(arrived, lists, from).any(it => it == to or has_chain(arrived, lists, it, to))
}
