// Answers the office's questions. Nothing here changes the State.
import server/store
import ./ancestry { Detail }
import ./chains
import ./finals
import ./history { History }
import ./luck
import ./protocol { Query }
import ./rejection { Rejection }
import ./reports { File, Job, RunId, Stamp, Step }
import ./state { State }
import ./survey { Survey }
import ./verdicts { Facts }
import ./versions { Tracer, Version }
import ./waits { Waiters }
import ./watch { Policy }
import ./wording { Listing, max_lines, run_text, time_text, version_text }

pub fn answer(source: any History, policy: Policy, query: Query) -> Listing {
  match query {
    :versions(file, as_of) =>
      store.read_state(source.latest(), it => list_versions(it, file, as_of))
    :ancestry(file, as_of, detail, max_depth) =>
      store.read_state(source.latest(), it => list_ancestry(it, file, as_of, detail, max_depth))
    :run(run, first_step) => store.read_state(source.latest(), it => list_run(it, run, first_step))
    :gaps => store.read_state(source.latest(), it => list_gaps(it))
    :finals => store.read_state(source.latest(), it => list_finals(it))
    :waits(job) => store.read_state(source.latest(), it => list_waits(it, job))
    :jobs => list_jobs(survey.survey(source, policy), read_waiters(source))
    :unused => list_unused(survey.survey(source, policy), read_waiters(source))
    :lucky(since, window) => {
      findings = luck.lucky_reads(source, since, window)
      Listing { lines: findings.map(it => finding_text(it, shows_slack: window is not none)) }
    }
  }
}

fn list_versions(state: State, file: File, as_of: Stamp) -> Listing {
  var listing = Listing {}, tracer = Tracer(state)
  for row in state.changes.all().under(file).before((file, as_of)).reversed() {
    stamp = row.key().1
    change = row.value()
    outcome = match change {
      :renamed_to(name) => "renamed_to={name} by={run_text(stamp.run)}"
      :written | :renamed_from(_) => version_text(file, tracer.version_after(file, (stamp, change)))
    }

    if not listing.add("{time_text(stamp.at)} {outcome}") { break }
  }

  listing
}

fn list_ancestry(
  state: State,
  file: File,
  as_of: Stamp,
  detail: Detail,
  max_depth: Int?,
) -> Listing {
  var tracer = Tracer(state)
  version = tracer.version_before(file, as_of)
  if not version.is_reported() { fail Rejection.missing }

  found = ancestry.ancestry_of(edit tracer, file, version, detail, max_depth, max_lines - 1)
  lines = found.inputs.map(input => {
    read = "reader={run_text(input.read.run)} read={time_text(input.read.at)}"
    "{input.depth} {input.file} {read} {ancestor_text(state, input.file, input.version)}"
  })

  Listing {
    lines: ["0 {file} {ancestor_text(state, file, version)}"] + lines,
    has_more: found.has_more,
  }
}

// A writer with missing reports may have had more inputs than are listed, so it's marked.
fn ancestor_text(state: State, file: File, version: Version) -> Text {
  claim if version.write is some(write) and state.runs.row(write.run) is some(run) {
    run.is_complete() or result.ends_with(" incomplete")
  }

  text = version_text(file, version)
  if version.write is some(write) and not state.run_of(write).is_complete() {
    return "{text} incomplete"
  }

  text
}

fn list_run(state: State, run: RunId, first_step: Step) -> Listing {
  if not state.runs.has(run) { fail Rejection.missing }

  var listing = Listing {}, tracer = Tracer(state)
  for row in state.events.all().under(run).from((run, first_step)) {
    event = row.value()
    stamp = Stamp { at: event.at, run, step: row.key().1 }
    action: Text = match event.action {
      :start => "start"
      :read(file) => "read {file} {version_text(file, tracer.version_before(file, stamp))}"
      :write(file) => "write {file}"
      :rename(from, to) => "rename {from} {to}"
      :end => "end"
    }

    if not listing.add("{stamp.step} {time_text(stamp.at)} {action}") { break }
  }

  listing
}

fn list_gaps(state: State) -> Listing {
  var listing = Listing {}
  for row in state.runs.all() {
    run = row.value()
    if not run.has_gap() { continue }
    progress = if run.has_ended { "ended" } else { "last_seen" }
    line =
      "{run_text(row.key())} skipped={run.skipped_steps()} {progress}={time_text(run.last_seen)}"
    if not listing.add(line) { break }
  }

  listing
}

// A mistyped name protects no job, so one that nothing was ever delivered to is marked.
fn list_finals(state: State) -> Listing {
  lines = state.finals.all().to_list().map(((pattern, final)) => {
    mark = if finals.has_delivery(state, pattern) { "" } else { " unseen" }
    "{pattern} declared={time_text(final.declared)}{mark}"
  })

  Listing { lines }
}

fn list_waits(state: State, job: Job) -> Listing {
  var listing = Listing {}
  for row in state.wait_lists.all().under(job).reversed() {
    var line = time_text(row.key().1)
    for other in row.value().jobs { line.add(" {other}") }
    if not listing.add(line) { break }
  }

  listing
}

fn read_waiters(source: any History) -> Waiters {
  store.read_state(source.latest(), it => waits.waiters(it))
}

fn list_jobs(found: Survey, waiters: Waiters) -> Listing {
  users = found.users()
  var lines = List<Text>()
  for i, facts in found.jobs {
    details = facts_text(found.jobs, i, users[i], waiters)
    lines.push("{facts.job} {found.verdicts[i].name} {details}")
  }

  Listing { lines }
}

fn list_unused(found: Survey, waiters: Waiters) -> Listing {
  // An empty list would say that every job is in use.
  if found.verdicts.has(:unsettled) { fail Rejection.unsettled }

  users = found.users()
  var lines = List<Text>()
  for number, chain in chains.dead_chains(found) {
    for i in chain {
      lines.push("{number + 1} {found.jobs[i].job} {facts_text(found.jobs, i, users[i], waiters)}")
    }
  }

  Listing { lines }
}

fn facts_text(jobs: [Facts], position: Int, users: survey.Users, waiters: Waiters) -> Text {
  facts = jobs[position]
  var text = "watched={facts.watched.seconds() / 86_400}d"
  if facts.last_run is some(started) { text.add(" last_run={time_text(started)}") }
  if not users.by_read.is_empty() { text.add(" feeds={names_text(jobs, users.by_read)}") }
  if not users.by_rename.is_empty() { text.add(" moved_by={names_text(jobs, users.by_rename)}") }
  if facts.delivers { text.add(" delivers") }
  if waiters.get(facts.job) is some(names) { text.add(" awaited_by={names.join(",")}") }
  text
}

fn names_text(jobs: [Facts], positions: [Size]) -> Text {
  positions.map(it => jobs[it].job[..]).join(",")
}

fn finding_text(found: luck.Finding, shows_slack: Bool) -> Text {
  race = "{found.kind.name} first={found.first} then={found.then}"
  closest =
    "margin={found.margin.float_seconds()}s file={found.file} read={time_text(found.read_at)}"
  var text = "{found.reader} {race} count={found.count} {closest}"
  if shows_slack { text.add(" slack={found.slack.float_seconds()}s") }
  text
}
