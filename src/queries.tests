import ./examples { send, state_after }

test "a write that's reported late takes over just the reads that it supplied" {
  var state = state_after("""
    READ PRINT 2T03:00 1 2T03:01 LEDGER
    READ PRINT 2T03:00 2 2T03:30 LEDGER
    READ PRINT 2T03:00 3 2T03:50 LEDGER
    WRITE POST 1T01:00 1 1T01:10 LEDGER
    WRITE FIX 2T03:40 1 2T03:45 LEDGER
    WRITE POST 2T01:00 1 2T03:10 LEDGER
    """)
  expect send(edit state, "RUN PRINT 2T03:00") == """
    OK 3
    1 2T03:01 read LEDGER writer=POST/1T01:00 written=1T01:10
    2 2T03:30 read LEDGER writer=POST/2T01:00 written=2T03:10
    3 2T03:50 read LEDGER writer=FIX/2T03:40 written=2T03:45
    """
}

test "a version follows its file through a rename, and leaves the old name" {
  var state = state_after("""
    WRITE POST 2T01:00 1 2T01:10 TMP
    RENAME SWAP 2T02:00 1 2T02:01 LEDGER OLD
    RENAME SWAP 2T02:00 2 2T02:01 TMP LEDGER
    READ PRINT 2T03:00 1 2T03:01 LEDGER
    READ PRINT 2T03:00 2 2T03:01 TMP
    """)
  expect send(edit state, "RUN PRINT 2T03:00") == """
    OK 2
    1 2T03:01 read LEDGER writer=POST/2T01:00 written=2T01:10 as=TMP renamed_by=SWAP
    2 2T03:01 read TMP writer=outside
    """
  expect send(edit state, "VERSIONS LEDGER") == """
    OK 2
    2T02:01 writer=POST/2T01:00 written=2T01:10 as=TMP renamed_by=SWAP
    2T02:01 renamed_to=OLD by=SWAP/2T02:00
    """
  expect send(edit state, "VERSIONS TMP AT 2T01:10")
    == "OK 1\n2T01:10 writer=POST/2T01:00 written=2T01:10"
  expect send(edit state, "RUN SWAP 2T02:00 2") == "OK 1\n2 2T02:01 rename TMP LEDGER"
  expect send(edit state, "RUN SWAP 3T02:00") fails Rejection.missing
}

test "at one moment, a job sees the write of the job before it, and not its own later one" {
  var state = state_after("""
    WRITE ADD 2T02:00 2 2T02:00 LEDGER
    READ ADD 2T02:00 1 2T02:00 LEDGER
    WRITE ZERO 2T01:00 1 2T02:00 LEDGER
    """)
  expect send(edit state, "RUN ADD 2T02:00") == """
    OK 2
    1 2T02:00 read LEDGER writer=ZERO/2T01:00 written=2T02:00
    2 2T02:00 write LEDGER
    """
}

test "a run is a gap until all of its reports are in, or it's waived" {
  var state = state_after("""
    END POST 2T01:00 2 2T01:30
    START PRINT 2T03:00
    READ PRINT 2T03:00 1 2T03:01 LEDGER
    """)
  expect send(edit state, "GAPS") == """
    OK 2
    POST/2T01:00 skipped=2 ended=2T01:30
    PRINT/2T03:00 skipped=0 last_seen=2T03:01
    """

  _ = send(edit state, "START POST 2T01:00\nSTART POST 2T01:00\nWAIVE PRINT 2T03:00")
  expect send(edit state, "GAPS") == "OK 1\nPOST/2T01:00 skipped=1 ended=2T01:30"
  expect send(edit state, "WRITE POST 2T01:00 1 2T01:10 LEDGER\nGAPS") == "OK 0"
  expect send(edit state, "WAIVE PRINT 3T03:00") fails Rejection.missing
}

test "an ancestry leads back through earlier nights to the files that came from outside" {
  var state = state_after("""
    START POST 1T01:00
    READ POST 1T01:00 1 1T01:01 CARDS
    WRITE POST 1T01:00 2 1T01:10 LEDGER
    END POST 1T01:00 3 1T01:10
    READ POST 2T01:00 1 2T01:01 LEDGER
    WRITE POST 2T01:00 2 2T01:10 LEDGER
    START PRINT 2T03:00
    READ PRINT 2T03:00 1 2T03:01 LEDGER
    WRITE PRINT 2T03:00 2 2T03:02 REPORT
    READ PRINT 2T03:00 3 2T03:03 UNRELATED
    END PRINT 2T03:00 4 2T03:04
    """)
  expect send(edit state, "ANCESTRY REPORT") == """
    OK 4
    0 REPORT writer=PRINT/2T03:00 written=2T03:02
    1 LEDGER reader=PRINT/2T03:00 read=2T03:01 writer=POST/2T01:00 written=2T01:10 incomplete
    2 LEDGER reader=POST/2T01:00 read=2T01:01 writer=POST/1T01:00 written=1T01:10
    3 CARDS reader=POST/1T01:00 read=1T01:01 writer=outside
    """
  expect send(edit state, "ANCESTRY REPORT DEPTH 2").starts_with("OK 3 more\n")
  expect send(edit state, "ANCESTRY REPORT DEPTH 3").starts_with("OK 4\n")
  expect send(edit state, "ANCESTRY LEDGER AT 1T23:00 DEPTH 0")
    == "OK 1 more\n0 LEDGER writer=POST/1T01:00 written=1T01:10"
  expect send(edit state, "ANCESTRY REPORT AT 2T03:01") fails Rejection.missing
  expect send(edit state, "ANCESTRY REPORT 2T03:01") fails Rejection.args
}

test "an ancestry has a file that was opened before the write, though it was numbered after it" {
  var state = state_after("""
    START P 2T01:00
    WRITE P 2T01:00 1 2T01:30 REPORT
    READ P 2T01:00 2 2T01:31 UNRELATED
    READ P 2T01:00 3 2T01:01 LEDGER
    END P 2T01:00 4 2T01:40
    """)
  expect send(edit state, "ANCESTRY REPORT") == """
    OK 2
    0 REPORT writer=P/2T01:00 written=2T01:30
    1 LEDGER reader=P/2T01:00 read=2T01:01 writer=outside
    """
}

test "an ancestry ends even if a run's clock went back, so that a write seems to feed itself" {
  var state = state_after("""
    READ P 2T01:00 1 2T01:20 LEDGER
    WRITE P 2T01:00 2 2T01:10 LEDGER
    """)
  expect send(edit state, "ANCESTRY LEDGER") == """
    OK 2
    0 LEDGER writer=P/2T01:00 written=2T01:10 incomplete
    1 LEDGER reader=P/2T01:00 read=2T01:20 writer=P/2T01:00 written=2T01:10 incomplete
    """
}

test "a final output is a whole name or the start of one, and is marked until it's delivered" {
  var state = state_after("""
    WRITE PRINT 2T03:00 1 2T03:02 REPORT.D0302
    RENAME PRINT 2T03:00 2 2T03:03 TAX TAX.OLD
    FINAL REPORT
    FINAL REPORT.*
    FINAL REPORT.*
    FINAL TAX
    FINAL TAX.OLD
    FINAL TYPO
    UNFINAL TYPO
    """)
  expect send(edit state, "FINALS") == """
    OK 4
    REPORT declared=31T00:00 unseen
    REPORT.* declared=31T00:00
    TAX declared=31T00:00 unseen
    TAX.OLD declared=31T00:00
    """
  expect send(edit state, "UNFINAL TYPO") fails Rejection.missing
  expect send(edit state, "FINAL {each("*", "A**", "A*B")}") fails Rejection.bad
}

test "a job's lists are given latest first, and the same time again replaces one" {
  var state = state_after("""
    WAIT PRINT 2T00:00 SORT
    WAIT PRINT 3T00:00
    WAIT PRINT 1T00:00 LOAD
    WAIT PRINT 2T00:00 fees SORT POST
    WAIT PRINT2 1T00:00 LOAD
    WAIT SORT 1T00:00 PRINT
    """)
  expect send(edit state, "WAITS PRINT") == "OK 3\n3T00:00\n2T00:00 POST SORT fees\n1T00:00 LOAD"
  expect send(edit state, "WAITS SORT") == "OK 1\n1T00:00 PRINT"
  expect send(edit state, "WAITS POST") == "OK 0"
}

test "a job that has never reported can wait for one, and gets no line in JOBS" {
  var state = state_after("""
    WRITE PRINT 2T03:00 1 2T03:02 REPORT
    FINAL REPORT
    WAIT mail 1T00:00 PRINT
    WAIT TELEX 2T00:00 GHOST PRINT
    WAIT TELEX 1T00:00
    WAIT FICHE 2T00:00
    WAIT FICHE 1T00:00 PRINT
    """)
  expect send(edit state, "JOBS")
    == "OK 1\nPRINT needed watched=0d last_run=2T03:00 delivers awaited_by=TELEX,mail"
}
