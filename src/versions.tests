import ./model { Contents, FileName, Hour, Plan, hour }

data Described { first_name: Text, write: Stamp?, renamers: List<Job>, rename_count: Int }

fn Version.described(self) -> Described {
  Described {
    first_name: @first_name,
    write: @write,
    renamers: @renamers.to_list(),
    rename_count: @rename_count,
  }
}

fn as_version(contents: Contents) -> Described {
  Described {
    first_name: contents.first_name,
    write: contents.write.map(report => report.stamp()),
    renamers: Set.of(contents.renames.reversed().map(report => report.run.job)).keys(),
    rename_count: contents.renames.size,
  }
}

test "a read gets the version that a replay gives it, in any order of arrival" (
  plans: List<Plan>,
  seed: u64,
) {
  ordered = model.in_time_order(model.reports_of(plans))
  state = model.shuffled_state(ordered, seed)
  var tracer = Tracer(state)
  for done, report in ordered {
    :read(file) = report.action else continue
    expect tracer.version_before(file, report.stamp()).described()
      == as_version(model.contents_after(ordered[..done], file))
  }
}

test "a file at a given time includes the changes at that very time" (
  plans: List<Plan>,
  file: FileName,
  when: Hour,
) {
  ordered = model.in_time_order(model.reports_of(plans))
  state = model.shuffled_state(ordered, 0)
  so_far = ordered.filter(report => report.at <= hour(when))
  expect Tracer(state).version_before(file.name, Stamp.just_after(hour(when))).described()
    == as_version(model.contents_after(so_far, file.name))
}

test "a tracer gives the same answers whatever it was asked before" (plans: List<Plan>, seed: u64) {
  all = model.reports_of(plans)
  state = model.shuffled_state(all, seed)
  var tracer = Tracer(state)
  for report in all {
    for file in FileName.all {
      expect tracer.version_before(file.name, report.stamp())
        == Tracer(state).version_before(file.name, report.stamp())
    }
  }
}
