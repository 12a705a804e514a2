import ./examples { send, state_after }
import ./model { Declaration, Plan }

test "a job's lists are given latest first, and the same time again replaces one" {
  var state = state_after("""
    WAIT PRINT 2T00:00 SORT
    WAIT PRINT 3T00:00
    WAIT PRINT 1T00:00 LOAD
    WAIT PRINT 2T00:00 fees SORT POST
    WAIT PRINT2 1T00:00 LOAD
    WAIT SORT 1T00:00 PRINT
    """)
  expect send(edit state, "WAITS PRINT") == "OK 3\n3T00:00\n2T00:00 POST SORT fees\n1T00:00 LOAD"
  expect send(edit state, "WAITS SORT") == "OK 1\n1T00:00 PRINT"
  expect send(edit state, "WAITS POST") == "OK 0"
}

test "a job that has never reported can wait for one, and gets no line in JOBS" {
  var state = state_after("""
    WRITE PRINT 2T03:00 1 2T03:02 REPORT
    FINAL REPORT
    WAIT mail 1T00:00 PRINT
    WAIT TELEX 2T00:00 GHOST PRINT
    WAIT TELEX 1T00:00
    WAIT FICHE 2T00:00
    WAIT FICHE 1T00:00 PRINT
    """)
  expect send(edit state, "JOBS")
    == "OK 1\nPRINT needed watched=0d last_run=2T03:00 delivers awaited_by=TELEX,mail"
}

// ## Which run waited for which

// Returns the jobs and the hours of the runs that the last run to start waited for.
fn last_waited_for(state: State) -> List<Text> {
  waits = Waits(state)
  positions = waits.waited_for.last() else panic("there's a run")
  positions.map(it => "{waits.runs[it].job} {"{waits.runs[it].started}"[11..16]}").sorted()
}

test "a run waits for the last run of its own job and of each on its list, if that had ended" {
  var state = state_after("""
    END POST 2T01:00 1 2T01:10
    END POST 2T02:00 1 2T03:00
    END POST 2T03:00 1 2T03:00
    END SORT 2T01:00 1 2T01:10
    END PRINT 2T01:30 1 2T01:40
    START PRINT 2T03:00
    """)
  expect last_waited_for(state) == ["PRINT 01:30"]

  _ = send(edit state, "WAIT PRINT 2T03:00 POST SORT GHOST\nWAIT PRINT 2T03:01")
  expect last_waited_for(state) == ["POST 02:00", "PRINT 01:30", "SORT 01:00"]

  // An older run doesn't stand in for one with no END, even if that's waived.
  _ = send(edit state, "START SORT 2T02:00\nWAIVE SORT 2T02:00")
  expect last_waited_for(state) == ["POST 02:00", "PRINT 01:30"]
}

test "any END will do for a wait, and any report that's dated after the start undoes it" {
  var state = state_after("END POST 2T01:00 3 2T01:10\nSTART POST 2T02:00")
  expect last_waited_for(state) == ["POST 01:00"]

  _ = send(edit state, "WRITE POST 2T01:00 4 2T01:20 LEDGER")
  expect last_waited_for(state) == ["POST 01:00"]

  _ = send(edit state, "WRITE POST 2T01:00 {each(1, 5)} 2T02:01 LEDGER")
  expect last_waited_for(state) == []
}

test "each run waited for the runs that a plain search of the reports finds" (
  plans: List<Plan>,
  lost: model.Losses,
  lists: List<Declaration>,
  seed: u64,
) {
  arrived = model.without(model.reports_of(plans), lost)
  waits = Waits(model.with_lists(model.shuffled_state(arrived, seed), lists))
  expect waits.runs == Set.of(arrived.map(it => it.run)).keys().sorted()
  for i, run in waits.runs {
    found = Set.of(waits.waited_for[i].map(it => waits.runs[it]))
    expect found == model.waited_for(arrived, lists, run)
  }
}
