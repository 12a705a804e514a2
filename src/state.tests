import ./examples { state_after }

// The server never breaks the rule, so nothing else would notice if it were weakened.
fn is_allowed(change: fn(edit State)) -> Bool {
  before =
    state_after("RENAME SWAP 2T02:00 1 2T02:01 TMP LEDGER\nFINAL LEDGER\nWAIT SWAP 1T00:00 POST")
  var after = copy before, tx = saved_state.fake_tx("", Moment.epoch())
  change(edit after)
  saved_state.run_rules(before, after, edit tx)
  tx.broken_rule is none
}

test "a change that alters or removes a report is refused" {
  expect is_allowed(it => it.withdraw_final("LEDGER"))
  expect not is_allowed(it => it.events.remove(it.events.all().keys()[0]))
  expect not is_allowed(it => it.reads.remove(it.reads.all().keys()[0]))
  expect not is_allowed(it => it.changes.put(it.changes.all().keys()[0], :written))
}

test "a list of waits may be replaced, and a change that removes one is refused" {
  expect is_allowed(it => it.declare_waits("SWAP", it.wait_lists.all().keys()[0].1, WaitList {
    jobs: [],
  }))

  expect not is_allowed(it => it.wait_lists.remove(it.wait_lists.all().keys()[0]))
}
