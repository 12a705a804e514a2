import ./examples { state_after }

// The server never breaks the rule, so nothing else would notice if it were weakened.
fn is_allowed(change: fn(edit State)) -> Bool {
  before = state_after("RENAME SWAP 2T02:00 1 2T02:01 TMP LEDGER\nFINAL LEDGER")
  var after = copy before, tx = saved_state.fake_tx("", Moment.epoch())
  change(edit after)
  saved_state.run_rules(before, after, edit tx)
  tx.broken_rule is none
}

test "a change that alters or removes a report is refused" {
  expect is_allowed(it => it.withdraw_final("LEDGER"))
  expect not is_allowed(it => it.events.remove(it.events.all().keys()[0]))
  expect not is_allowed(it => it.reads.remove(it.reads.all().keys()[0]))
  expect not is_allowed(it => it.changes.put(it.changes.all().keys()[0], :written))
}
