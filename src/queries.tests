// VERSIONS and RUN. The other requests are tested in the files that are named for them.
import ./examples { send, state_after }

test "a write that's reported late takes over just the reads that it supplied" {
  var state = state_after("""
    READ PRINT 2T03:00 1 2T03:01 LEDGER
    READ PRINT 2T03:00 2 2T03:30 LEDGER
    READ PRINT 2T03:00 3 2T03:50 LEDGER
    WRITE POST 1T01:00 1 1T01:10 LEDGER
    WRITE FIX 2T03:40 1 2T03:45 LEDGER
    WRITE POST 2T01:00 1 2T03:10 LEDGER
    """)
  expect send(edit state, "RUN PRINT 2T03:00") == """
    OK 3
    1 2T03:01 read LEDGER writer=POST/1T01:00 written=1T01:10
    2 2T03:30 read LEDGER writer=POST/2T01:00 written=2T03:10
    3 2T03:50 read LEDGER writer=FIX/2T03:40 written=2T03:45
    """
}

test "a version follows its file through a rename, and leaves the old name" {
  var state = state_after("""
    WRITE POST 2T01:00 1 2T01:10 TMP
    RENAME SWAP 2T02:00 1 2T02:01 LEDGER OLD
    RENAME SWAP 2T02:00 2 2T02:01 TMP LEDGER
    READ PRINT 2T03:00 1 2T03:01 LEDGER
    READ PRINT 2T03:00 2 2T03:01 TMP
    """)
  expect send(edit state, "RUN PRINT 2T03:00") == """
    OK 2
    1 2T03:01 read LEDGER writer=POST/2T01:00 written=2T01:10 as=TMP renamed_by=SWAP
    2 2T03:01 read TMP writer=outside
    """
  expect send(edit state, "VERSIONS LEDGER") == """
    OK 2
    2T02:01 writer=POST/2T01:00 written=2T01:10 as=TMP renamed_by=SWAP
    2T02:01 renamed_to=OLD by=SWAP/2T02:00
    """
  expect send(edit state, "VERSIONS TMP AT 2T01:10")
    == "OK 1\n2T01:10 writer=POST/2T01:00 written=2T01:10"
  expect send(edit state, "RUN SWAP 2T02:00 2") == "OK 1\n2 2T02:01 rename TMP LEDGER"
  expect send(edit state, "RUN SWAP 3T02:00") fails Rejection.missing
}

test "at one moment, a job sees the write of the job before it, and not its own later one" {
  var state = state_after("""
    WRITE ADD 2T02:00 2 2T02:00 LEDGER
    READ ADD 2T02:00 1 2T02:00 LEDGER
    WRITE ZERO 2T01:00 1 2T02:00 LEDGER
    """)
  expect send(edit state, "RUN ADD 2T02:00") == """
    OK 2
    1 2T02:00 read LEDGER writer=ZERO/2T01:00 written=2T02:00
    2 2T02:00 write LEDGER
    """
}
