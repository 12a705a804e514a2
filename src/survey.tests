import ./model { Contents, FileName, Hour, Plan }
import ./reports { Report }

fn model_makers(contents: Contents) -> List<Text> {
  (contents.renames + [contents.write].filter_map(it => it)).map(it => "{it.run.job}")
}

// Adds the jobs that feed these, until there are no more.
fn with_feeders(ordered: [Report], take jobs: Set<Text>, counts_renames: Bool) -> Set<Text> {
  for _ in model.JobName.all {
    for done, report in ordered {
      :read(file) | :rename(file, _) = report.action else continue
      if jobs.has(report.run.job) and (counts_renames or report.action is :read(_)) {
        jobs.extend(model_makers(model.contents_after(ordered[..done], file)))
      }
    }
  }

  jobs
}

test "each verdict agrees with a replay of the history" (
  plans: List<Plan>,
  final: FileName,
  has_star: Bool,
  cycle: Hour,
  seed: u64,
) {
  ordered = model.in_time_order(model.reports_of(plans))
  var state = model.shuffled_state(ordered, seed)
  state.declare_final(if has_star { "{final.name}*" } else { final.name }, Moment.epoch())
  policy = Policy { cycle: 1h * cycle, max_quiet: 24h }

  var deliverers = Set<Text>()
  for done in 0..=ordered.size {
    for file in FileName.all {
      if file == final or (has_star and file.name.starts_with(final.name)) {
        deliverers.extend(model_makers(model.contents_after(ordered[..done], file.name)))
      }
    }
  }

  if deliverers.is_empty() {
    expect survey(state, policy) fails Rejection.no_finals
    return
  }

  // No report is missing and there's no long silence, so a job is watched from its first start.
  starts = ordered.filter(it => it.action is :start)
  names = Set.of(starts.map(it => "{it.run.job}"))
  cutoff = starts[starts.size - 1].at - policy.cycle
  unwatched = names.filter(job => not starts.any(it => it.run.job == job and it.at <= cutoff))
  needed = with_feeders(ordered, deliverers, counts_renames: false)
  in_doubt = with_feeders(ordered, unwatched, counts_renames: true)

  found = survey(state, policy)
  expect found.jobs.map(it => "{it.job}") == names.keys()
  for i, job in names.keys() {
    expect (found.verdicts[i] is :needed) == needed.has(job)
    expect (found.verdicts[i] is :unwatched) == (unwatched.has(job) and not needed.has(job))
    expect (found.verdicts[i] is :unused) == (not needed.has(job) and not in_doubt.has(job))
  }
}
