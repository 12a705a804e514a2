// What a request costs mustn't grow with the square of the history. Batches of one row stand in for
// years of batches of 20,000, so these tests take minutes if each batch goes back over the others.
import ./examples
import ./model { FileName }
import ./protocol
import ./queries
import ./reports { Action, Report, RunId }
import ./state { State }
import ./watch { Policy }

const policy = Policy { cycle: 1h, max_quiet: 1h }

// Returns a history in which the jobs take turns, and each run does the same things.
fn state_of(actions: [Action], runs: Int, jobs: Int) -> State {
  var state = State.new()
  for turn in 0..runs {
    run = RunId { started: model.hour(turn), job: "J{turn % jobs}" }
    for step, action in [Action.start] + actions + [Action.end] {
      state.record(Report { run, step, at: run.started, action })
    }
  }

  state
}

// Makes each request that reads the history. Every file is final.
fn expect_answers(take state: State, file: FileName) {
  for name in FileName.all { state.declare_final(name.name, Moment.epoch()) }
  last_run = state.runs.all().reversed().limit(1).keys()[0]
  source = model.fixed(state, 1)
  for line in [
    "JOBS",
    "LUCKY WITHIN 0",
    "VERSIONS {file}",
    "ANCESTRY OUT BRIEF",
    "RUN {last_run.job} {last_run.started}",
  ] {
    :query(query) = protocol.parse(line, Clock.now()) else panic("it's a query")
    expect queries.answer(source, policy, query) succeeds
  }
}

// The names that a file is moved through, before it's moved back to the first.
type Route = Set<FileName> where it.size >= 2
type JobCount = Int where 1 <= it <= 60

test "every request stays quick however jobs pass a file around" (
  route: Route,
  input: FileName,
  jobs: JobCount,
) {
  set_time_limit(60s)
  names = route.keys()
  var actions = List<Action>()
  for i, name in names {
    actions.push(:rename(name.name, names[(i + 1) % names.size].name))
    if i == 0 { actions += [:read(input.name), :read("OUT"), :write("OUT")] }
  }

  expect_answers(state_of(actions, 4_000 / names.size, jobs), input)
}

test "UNUSED and LUCKY stay quick when one long run keeps updating a file" {
  set_time_limit(60s)
  var state = state_of([Action.read("LOG"), :write("LOG")].repeat(20_000), 1, 1)
  _ = examples.send(
    edit state,
    examples.whole_run("P", "2T01:00", ["READ LOG", "WRITE OUT"]).join("\n"),
  )
  state.declare_final("OUT", Moment.epoch())
  query = each(protocol.Query.unused, :lucky(Moment.epoch(), none))
  expect queries.answer(model.fixed(state, 1), policy, query).text() == "OK 0"
}

type Task = first | second

// Two tasks stay up. The first keeps changing the file, and either or both keep reading it.
test "every request stays quick whatever long runs keep doing to a file" {
  set_time_limit(60s)
  readers: List<Task> = each([Task.first], [Task.second], [Task.first, Task.second])
  changes: List<Action> =
    each([Action.write("x")], [Action.rename("x", "y"), Action.rename("y", "x")])
  routine = readers.map(it => (it, Action.read("x"))) + changes.map(it => (Task.first, it))
  var state = state_of([:write("OUT")], 1, 1)
  for i, (task, action) in routine.repeat(20_000) {
    run = RunId { started: model.hour(1), job: task.name }
    state.record(Report { run, step: i + 1, at: run.started + 1s * i, action })
  }

  expect_answers(state, :x)
}
