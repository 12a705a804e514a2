import ./model { hour }
import ./reports { Report, RunId }
import ./state { State }

type Fate = complete | lost_step | lost_end | waived
type Start = Int where 0 <= it <= 20
type Length = Int where 0 <= it <= 4
data Night { start: Start, length: Length, fate: Fate }

fn watch_of(nights: [Night]) -> Watch {
  var state = State.new()
  for i, night in nights {
    run = RunId { started: hour(night.start), job: "J{i}" }
    state.record(Report { run, step: 0, at: run.started, action: :start })
    end = Report { run, step: 1, at: hour(night.start + night.length), action: :end }
    match night.fate {
      :complete => state.record(end)
      :lost_step => state.record(Report { ..end, step: 2 })
      :lost_end => {}
      :waived => state.waive(run)
    }
  }

  var watch = Watch(3h)
  for (id, run) in state.runs.all().to_list() { watch.add(id.started, run) }

  watch
}

fn watched(nights: [Night], since: Int) -> Duration { watch_of(nights).longest_since(hour(since)) }

fn complete_at(starts: [Start]) -> List<Night> {
  starts.map(start => Night { start, length: 1, fate: :complete })
}

expect watched([], 0) == 0s
expect watched(complete_at([0, 3, 6]), 0) == 6h
expect watched(complete_at([0, 3, 6]), 2) == 4h
expect watched(complete_at([0, 3, 6]), 9) == 0s
expect watched(complete_at([0, 3, 7, 9]), 0) == 3h

test "a missing report breaks the watch until it's waived" {
  nights = complete_at([0, 2, 4, 6, 8, 10, 12])
  expect watched(nights + [Night { start: 3, length: 2, fate: :lost_step }], 0) == 6h
  expect watched(nights + [Night { start: 3, length: 2, fate: :lost_end }], 0) == 2h
  expect watched(nights + [Night { start: 3, length: 2, fate: :waived }], 0) == 12h
}

test "no stretch includes a long silence, or a time that a report may be missing from" (
  nights: List<Night>,
) {
  for stretch in watch_of(nights).stretches {
    for now in 0..20 {
      if not (stretch.from <= hour(now) < stretch.through) { continue }
      expect nights.any(it => now < it.start <= now + 3)
      expect not nights.any(it => it.fate is :lost_end and it.start <= now)
      expect not nights.any(it => it.fate is :lost_step and it.start <= now < it.start + it.length)
    }
  }
}
