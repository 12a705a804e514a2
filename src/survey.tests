import tasks
import ./chains
import ./examples
import ./growing { BatchCount, Growing }
import ./model { Contents, FileName, Hour, Plan }
import ./queries
import ./reports { Report }
import ./state { ReadKind, State }

// One job has read or renamed another's output.
data Supply { maker: Job, user: Job, kind: ReadKind }

fn model_makers(contents: Contents) -> List<Text> {
  (contents.renames + [contents.write].filter_map(it => it)).map(it => "{it.run.job}")
}

// Returns a tie for each maker of what each read or rename got, if that's another job.
fn model_ties(ordered: [Report]) -> List<Supply> {
  var ties = List<Supply>()
  for done, report in ordered {
    :read(file) | :rename(file, _) = report.action else continue
    kind: ReadKind = if report.action is :read(_) { :contents } else { :rename }
    for maker in model_makers(model.contents_after(ordered[..done], file)) {
      if maker != report.run.job {
        ties.push_unique(Supply { maker, user: report.run.job, kind })
      }
    }
  }

  ties
}

fn ties_in(found: Survey) -> List<Supply> {
  var ties = List<Supply>()
  for i, users in found.users() {
    maker = found.jobs[i].job
    for it in users.by_read {
      ties.push(Supply { maker, user: found.jobs[it].job, kind: :contents })
    }

    for it in users.by_rename {
      ties.push(Supply { maker, user: found.jobs[it].job, kind: :rename })
    }
  }

  ties
}

// Adds the jobs that feed these, until there are no more.
fn with_feeders(ties: [Supply], take jobs: Set<Text>) -> Set<Text> {
  for _ in model.JobName.all {
    for tie in ties {
      if jobs.has(tie.user) { jobs.add(tie.maker) }
    }
  }

  jobs
}

// A run as the replay sees it. Unlike the server, it knows what was sent and not just what arrived.
data Seen { id: RunId, has_gap: Bool, until: Moment? }

// Returns the runs that anything arrived from, in the order that they started.
fn model_runs(sent: [Report], arrived: [Report], waived: [RunId]) -> List<Seen> {
  Set.of(arrived.map(it => it.run)).keys().sorted().map(id => {
    own = arrived.filter(it => it.run == id)
    Seen {
      id,
      has_gap: own.size < sent.count(it => it.run == id) and not waived.has(id),
      until: if own.any(it => it.action is :end) { own.map(it => it.at).max() } else { none },
    }
  })
}

// Tries every run as the start of a stretch, and follows it until something breaks it.
fn model_watched(runs: [Seen], since: Moment, max_quiet: Duration) -> Duration {
  var longest = 0s
  for i, first in runs {
    from = first.id.started
    if runs[..i].any(it => it.has_gap and not (it.until is some(end) and end <= from)) { continue }

    var previous = from
    for run in runs[i..] {
      if run.has_gap or run.id.started - previous > max_quiet { break }
      previous = run.id.started
      longest = max(longest, previous - max(from, since))
    }
  }

  longest
}

fn model_deliverers(ordered: [Report], finals: [(FileName, Bool)]) -> Set<Text> {
  var deliverers = Set<Text>()
  for file in FileName.all {
    if not finals.any(
      ((it, has_star)) => file == it or (has_star and file.name.starts_with(it.name))
    ) {
      continue
    }

    for done, report in ordered {
      if not model.changes_file(report, file.name) { continue }
      deliverers.extend(model_makers(model.contents_after(ordered[..done + 1], file.name)))
    }
  }

  deliverers
}

// The declared final outputs, each with whether it ends in a star.
type Finals = List<(FileName, Bool)> where 1 <= it.size <= 2

test "each verdict agrees with a replay, through lost reports, waivers and silences" (
  plans: List<Plan>,
  lost: model.Losses,
  waived_jobs: Set<model.JobName>,
  finals: Finals,
  cycle: Hour,
  max_quiet: Hour,
  seed: u64,
  batch_size: model.BatchSize,
) {
  sent = model.reports_of(plans)
  ordered = model.in_time_order(model.without(sent, lost))
  waived = ordered.map(it => it.run).filter(run => waived_jobs.any(it => it.name == run.job))
  var state = model.shuffled_state(ordered, seed)
  for run in waived { state.waive(run) }
  for (file, has_star) in finals {
    state.declare_final(if has_star { "{file.name}*" } else { file.name }, Moment.epoch())
  }

  source = model.fixed(state, batch_size)
  policy = Policy { cycle: 1h * cycle, max_quiet: 1h * max_quiet }
  deliverers = model_deliverers(ordered, finals)
  if deliverers.is_empty() {
    expect survey(source, policy) fails Rejection.no_finals
    return
  }

  runs = model_runs(sent, ordered, waived)
  var watched = Map<Text, Duration>()
  for run in runs {
    _ = watched.get_or_insert(run.id.job, model_watched(runs, run.id.started, policy.max_quiet))
  }

  ties = model_ties(ordered)
  unwatched = Set.of(watched.keys().filter(job => watched[job] < policy.cycle))
  needed = with_feeders(ties.filter(it => it.kind is :contents), copy deliverers)
  in_doubt = with_feeders(ties, unwatched)

  found = survey(source, policy)
  expect found.jobs.map(it => "{it.job}") == watched.keys()
  expect Set.of(ties_in(found)) == Set.of(ties)
  for i, facts in found.jobs {
    job = facts.job
    expect facts.watched == watched[job] and facts.delivers == deliverers.has(job)
    expect facts.last_run == runs.last_where(it => it.id.job == job)?.id.started
    expect (found.verdicts[i] is :needed) == needed.has(job)
    expect (found.verdicts[i] is :unwatched) == (unwatched.has(job) and not needed.has(job))
    expect (found.verdicts[i] is :unused) == (not needed.has(job) and not in_doubt.has(job))
  }

  // Each unused job is in one chain, which has every unused job that it's tied to and no others.
  listed = chains.dead_chains(found).map(chain => Set.of(chain.map(i => "{found.jobs[i].job}")))
  unused = watched.keys().filter(job => not needed.has(job) and not in_doubt.has(job))
  expect listed.flat_map(it => it.keys()).sorted() == unused.sorted()
  among_unused = ties.filter(it => unused.has(it.maker) and unused.has(it.user))
  both_ways = among_unused + among_unused.map(it => Supply { ..it, maker: it.user, user: it.maker })
  for chain in listed {
    expect chain == with_feeders(both_ways, Set.of(chain.keys()[..1]))
  }
}

test "reports that arrive during a survey don't make a needed or a new job unused" (
  plans: List<Plan>,
  cutoff: Hour,
  batches: BatchCount,
) {
  all = model.reports_of(plans)
  var before = model.shuffled_state(all.filter(it => it.at <= model.hour(cutoff)), 0)
  var after = model.shuffled_state(all, 0)
  before.declare_final("x*", Moment.epoch())
  after.declare_final("x*", Moment.epoch())

  // No job that first runs after the cutoff is watched for this long.
  policy = Policy { cycle: 1h * (5 - cutoff), max_quiet: 24h }
  earlier = survey(model.fixed(copy before), policy) catch Rejection(:no_finals) { return }
  found = survey(Growing(before).then(batches, after), policy)
  for i, facts in found.jobs {
    match earlier.jobs.find_where(it => it.job == facts.job) {
      some(known) => if earlier.verdicts[known] is :needed { expect found.verdicts[i] is :needed }
      none => expect found.verdicts[i] is not :unused
    }
  }
}

// POST feeds the report through SORT, and both have been watched for two hours.
const sorted_night = """
  START POST 1T01:00
  WRITE POST 1T01:00 1 1T01:01 LEDGER
  WRITE POST 1T01:00 2 1T01:01 ARCHIVE
  END POST 1T01:00 3 1T01:02
  START SORT 1T02:00
  READ SORT 1T02:00 1 1T02:01 LEDGER
  WRITE SORT 1T02:00 2 1T02:01 SORTED
  END SORT 1T02:00 3 1T02:02
  START PRINT 1T04:00
  READ PRINT 1T04:00 1 1T04:01 PARMS
  READ PRINT 1T04:00 2 1T04:01 SORTED
  WRITE PRINT 1T04:00 3 1T04:01 REPORT
  END PRINT 1T04:00 4 1T04:02
  FINAL REPORT
  """

fn verdict_on_post(source: Growing, cycle: Duration = 2h) -> Verdict {
  found = survey(source, Policy { cycle, max_quiet: 24h })
  expect found.jobs[0].job == "POST"
  found.verdicts[0]
}

test "a chain isn't lost when a late run takes it over during a survey" {
  source = Growing(examples.state_after(sorted_night)).then_sent(each(0..16), """
    READ RESORT 1T03:00 1 1T03:01 LEDGER
    WRITE RESORT 1T03:00 2 1T03:01 SORTED
    """)
  expect verdict_on_post(source, cycle: 1h) is :needed
}

test "a job isn't called unused when a late write arrives ahead of its run's read" {
  source = Growing(examples.state_after(sorted_night))
    .then_sent(each(0..16), "WRITE RESORT 1T03:00 2 1T03:01 SORTED")
  expect verdict_on_post(source) is :needed | :unwatched
}

test "a job isn't called unused when late runs move its chain twice during a survey" {
  source = Growing(examples.state_after(sorted_night))
    .then_sent(each(0..16), """
      START RESORT 1T03:00
      READ RESORT 1T03:00 1 1T03:01 LEDGER
      WRITE RESORT 1T03:00 2 1T03:01 SORTED
      READ RESORT 1T03:00 3 1T03:02 CODES
      READ RESORT 1T03:00 4 1T03:02 DATES
      END RESORT 1T03:00 5 1T03:02
      """)
    .then_sent(each(0..16), """
      START RESORT 1T02:30
      READ RESORT 1T02:30 1 1T02:31 ARCHIVE
      WRITE RESORT 1T02:30 2 1T02:31 LEDGER
      END RESORT 1T02:30 3 1T02:32
      """)
  expect verdict_on_post(source, cycle: 1h) is not :unused
}

test "a job isn't called unused when one gap closes during a survey, and an earlier one opens" {
  source = Growing(examples.state_after("""
    {sorted_night}
    START RESORT 1T03:00
    WRITE RESORT 1T03:00 2 1T03:01 SORTED
    END RESORT 1T03:00 3 1T03:02
    """))
    .then_sent(each(0..16), """
      WRITE COPY 1T01:30 2 1T01:31 COPIED
      READ RESORT 1T03:00 1 1T03:01 COPIED
      """)
  expect verdict_on_post(source) is :unwatched
}

test "a survey that late reports arrive during finds all the ties from before them, or after" (
  plans: List<Plan>,
  late: model.Losses,
  batches: BatchCount,
) {
  // This run delivers the final output, so that there's always a survey.
  all = model.reports_of(
    [Plan { job: :a, start: 0, steps: [(0, :write(:x))], last_pause: 0 }] + plans
  )
  early = all[..3] + model.without(all[3..], late)
  var before = model.shuffled_state(early, 0)
  before.declare_final("x", Moment.epoch())
  var after = copy before
  for report in all { after.record(report) }

  source = Growing(before).then(batches, after)
  found = Set.of(ties_in(survey(source, Policy { cycle: 1h, max_quiet: 24h })))
  ties_before = Set.of(model_ties(model.in_time_order(early)))
  ties_after = Set.of(model_ties(model.in_time_order(all)))
  expect found.has_all(ties_before) or found.has_all(ties_after)
  expect ties_before.union(ties_after).has_all(found)
}

test "while late writes keep arriving no job is called unused, and UNUSED says why" {
  var source = Growing(
    examples.state_after("{sorted_night}\nSTART TELEX 1T01:00\nEND TELEX 1T01:00 1 1T01:00")
  )
  for minute in 10..30 {
    at = "1T01:{minute}"
    source =
      source.then_sent(3, "START POST {at}\nWRITE POST {at} 1 {at} LEDGER\nEND POST {at} 2 {at}")
  }

  policy = Policy { cycle: 2h, max_quiet: 24h }
  expect queries.answer(source, policy, :unused) fails Rejection.unsettled
  _ = tasks.sleep(1m)
  expect queries.answer(source, policy, :unused).lines.size == 1
}

// A run that makes one file from another. Its read may arrive in a different wave from the rest.
data Rerun { start: Hour, from: FileName, to: FileName, read_wave: Wave, wave: Wave }

type Wave = Int where 0 <= it <= 3
type Reruns = List<Rerun> where 1 <= it.size <= 4

// POST writes every file first, so it feeds the report whatever the reruns do.
const night_without_reruns = """
  START POST 1T01:00
  WRITE POST 1T01:00 1 1T01:00 x
  WRITE POST 1T01:00 2 1T01:00 xx
  WRITE POST 1T01:00 3 1T01:00 y
  WRITE POST 1T01:00 4 1T01:00 z
  END POST 1T01:00 5 1T01:00
  START PRINT 1T09:00
  READ PRINT 1T09:00 1 1T09:00 z
  WRITE PRINT 1T09:00 2 1T09:00 REPORT
  END PRINT 1T09:00 3 1T09:00
  FINAL REPORT
  """

// Returns the State after each wave. Each is built on the last, since it counts the late writes.
fn states_after_waves(reruns: [Rerun]) -> List<State> {
  var state = examples.state_after(night_without_reruns), states = List<State>()
  for wave in 0..=3 {
    for i, rerun in reruns {
      at = "1T0{2 + rerun.start}:0{i}"
      run = "RERUN {at}"
      read = "READ {run} 1 {at} {rerun.from}"
      rest = "START {run}\nWRITE {run} 2 {at} {rerun.to}\nEND {run} 3 {at}"
      if rerun.read_wave == wave { _ = examples.send(edit state, read) }
      if rerun.wave == wave { _ = examples.send(edit state, rest) }
    }

    states.push(copy state)
  }

  states
}

fn unused_jobs(source: any History, cycle: Duration) -> List<Job> {
  found = survey(source, Policy { cycle, max_quiet: 24h })
  chains.dead_chains(found).flat_map(chain => chain.map(i => found.jobs[i].job))
}

test "whenever reports arrive, a survey only lists jobs that were all unused at one moment" (
  reruns: Reruns,
  pauses: [BatchCount; 2],
  cycle: Hour,
) {
  states = states_after_waves(reruns)
  moments = states.map(state => Set.of(unused_jobs(model.fixed(copy state), 1h * cycle)))
  for first_pause in 0..12 {
    source = Growing(copy states[0])
      .then(first_pause, copy states[1])
      .then(pauses[0], copy states[2])
      .then(pauses[1], copy states[3])
    listed = Set.of(unused_jobs(source, 1h * cycle))
    expect moments.any(unused => unused.has_all(listed))
  }
}

// README.md tells reporters to give the second read the write's own time.
test "two appends that close together both count, unless their second reads are dated earlier" {
  reread = each("1T01:30", "1T01:29")
  var state = examples.state_after("""
    WRITE PRINT 1T02:00 2 1T02:02 REPORT
    READ PRINT 1T02:00 1 1T02:01 LOG
    FINAL REPORT
    """)
  for run in ["POST 1T01:00", "FEES 1T01:05"] {
    _ = examples.send(edit state, """
      READ {run} 1 1T01:10 LOG
      READ {run} 2 {reread} LOG
      WRITE {run} 3 1T01:30 LOG
      """)
  }

  jobs = examples.send(edit state, "JOBS")
  expect jobs.contains("FEES needed")
  expect jobs.contains("POST needed") == (reread == "1T01:30")
}
