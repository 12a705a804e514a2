import tasks
import ./model { Contents, FileName, Hour, Plan }
import ./reports { Report }
import ./state { State }

fn model_makers(contents: Contents) -> List<Text> {
  (contents.renames + [contents.write].filter_map(it => it)).map(it => "{it.run.job}")
}

// Adds the jobs that feed these, until there are no more.
fn with_feeders(ordered: [Report], take jobs: Set<Text>, counts_renames: Bool) -> Set<Text> {
  for _ in model.JobName.all {
    for done, report in ordered {
      :read(file) | :rename(file, _) = report.action else continue
      if jobs.has(report.run.job) and (counts_renames or report.action is :read(_)) {
        jobs.extend(model_makers(model.contents_after(ordered[..done], file)))
      }
    }
  }

  jobs
}

test "each verdict agrees with a replay of the history" (
  plans: List<Plan>,
  final: FileName,
  has_star: Bool,
  cycle: Hour,
  seed: u64,
  batch_size: model.BatchSize,
) {
  ordered = model.in_time_order(model.reports_of(plans))
  var state = model.shuffled_state(ordered, seed)
  state.declare_final(if has_star { "{final.name}*" } else { final.name }, Moment.epoch())
  policy = Policy { cycle: 1h * cycle, max_quiet: 24h }

  var deliverers = Set<Text>()
  for done in 0..=ordered.size {
    for file in FileName.all {
      if file == final or (has_star and file.name.starts_with(final.name)) {
        deliverers.extend(model_makers(model.contents_after(ordered[..done], file.name)))
      }
    }
  }

  if deliverers.is_empty() {
    expect survey(model.fixed(state, batch_size), policy) fails Rejection.no_finals
    return
  }

  // No report is missing and there's no long silence, so a job is watched from its first start.
  starts = ordered.filter(it => it.action is :start)
  names = Set.of(starts.map(it => "{it.run.job}"))
  cutoff = starts[starts.size - 1].at - policy.cycle
  unwatched = names.filter(job => not starts.any(it => it.run.job == job and it.at <= cutoff))
  needed = with_feeders(ordered, deliverers, counts_renames: false)
  in_doubt = with_feeders(ordered, unwatched, counts_renames: true)

  found = survey(model.fixed(state, batch_size), policy)
  expect found.jobs.map(it => "{it.job}") == names.keys()
  for i, job in names.keys() {
    expect (found.verdicts[i] is :needed) == needed.has(job)
    expect (found.verdicts[i] is :unwatched) == (unwatched.has(job) and not needed.has(job))
    expect (found.verdicts[i] is :unused) == (not needed.has(job) and not in_doubt.has(job))
  }
}

// A history to which more reports are added partway through a survey. Each batch takes a second.
data Growing { before: Frozen<State>, after: Frozen<State>, grows_at: Moment }

Growing is History {
  fn latest(self) -> Frozen<State> {
    _ = tasks.sleep(1s)
    if Clock.now() < @grows_at { @before } else { @after }
  }

  fn batch_size(self) -> Int { 2 }
}

type BatchCount = Int where 0 <= it <= 30

test "reports that arrive during a survey don't make a needed or a new job unused" (
  plans: List<Plan>,
  cutoff: Hour,
  batches: BatchCount,
) {
  all = model.reports_of(plans)
  var before = model.shuffled_state(all.filter(it => it.at <= model.hour(cutoff)), 0)
  var after = model.shuffled_state(all, 0)
  before.declare_final("x*", Moment.epoch())
  after.declare_final("x*", Moment.epoch())

  // No job that first runs after the cutoff is watched for this long.
  policy = Policy { cycle: 1h * (5 - cutoff), max_quiet: 24h }
  earlier = survey(model.fixed(copy before), policy) catch Rejection(:no_finals) { return }
  source = Growing {
    before: Frozen.of(before),
    after: Frozen.of(after),
    grows_at: Clock.now() + 1s * batches,
  }

  found = survey(source, policy)
  for i, facts in found.jobs {
    match earlier.jobs.find_where(it => it.job == facts.job) {
      some(known) => if earlier.verdicts[known] is :needed { expect found.verdicts[i] is :needed }
      none => expect found.verdicts[i] is not :unused
    }
  }
}
