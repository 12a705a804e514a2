import ./examples { send, state_after }
import ./rejection { Rejection }

test "a final output is a whole name or the start of one, and is marked until it's delivered" {
  var state = state_after("""
    WRITE PRINT 2T03:00 1 2T03:02 REPORT.D0302
    RENAME PRINT 2T03:00 2 2T03:03 TAX TAX.OLD
    FINAL REPORT
    FINAL REPORT.*
    FINAL REPORT.*
    FINAL TAX
    FINAL TAX.OLD
    FINAL TYPO
    UNFINAL TYPO
    """)
  expect send(edit state, "FINALS") == """
    OK 4
    REPORT declared=31T00:00 unseen
    REPORT.* declared=31T00:00
    TAX declared=31T00:00 unseen
    TAX.OLD declared=31T00:00
    """
  expect send(edit state, "UNFINAL TYPO") fails Rejection.missing
  expect send(edit state, "FINAL {each("*", "A**", "A*B")}") fails Rejection.bad
}
