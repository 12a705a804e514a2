# Notes

## Open questions
- **How long is a business cycle?** The spec doesn't say. Banks have year-end jobs, so it's 366 days
  unless the server is told otherwise.
- **Does a job still feed a final output if it last did so years ago?** Here it does, since wrongly
  retiring a job costs more than keeping one. Withdrawing the final output releases it.
- **What is lucky timing, when nobody reports the scheduler's dependencies?** Here it's a read whose
  version depended on two runs that overlapped, since neither can have been waiting for the other.
  Two jobs that are only kept apart by the clock aren't found until a night when they overlap.
- **Can a job matter without writing a file?** One that only updates a database or sends a
  transmission looks unused. Report that as a write to a name of its own, and declare it final.
- **Does every system report?** The server can't notice a run that sent nothing at all, or a system
  that was never connected. A silence of up to four days is taken for a holiday.
- **Did a read go into a write if it has the very same time, and a later step?** Here it didn't, since
  a job often reads back what it has just closed. A reporter that numbers files as they're closed
  should give times fine enough to tell the two apart. Counting it would hide no source, and would
  list some that aren't.
- **Do jobs append to one file at the same time?** Here a write replaces the whole file, so if two
  have it open, the one that closes first feeds nobody and can be called unused. README.md tells
  reporters how to avoid that. If they can't, the protocol needs a report for an append.
- **Should a gap hold up jobs that were already watched for a cycle?** Here it doesn't, or UNUSED would
  be empty whenever a job is running. So if the one read that makes an old job needed is missing,
  that job is still listed. Check GAPS before retiring one.
- **Should LUCKY look past the nearest changes to a file?** Here it doesn't. So it misses a race with
  a long run if a third run wrote the file in between. Comparing every pair would list far more for
  a file that many jobs share.

## Rules that must always hold
1. A read is linked to the version that existed when it happened, whatever order the reports arrive
   in, and however often they're sent.
2. A job that feeds a declared final output is never called unused, however long the chain.
3. A job that hasn't been watched for a full business cycle is never called unused, and nor is a job
   that feeds it.
4. A report that got `OK` is never lost or changed.
5. An ancestry leaves out none of a file's reported sources without saying so.
6. Only the office can read the findings, or change what counts as a final output.

## Other rules
- Reports are ordered by their own times. In a tie, the run that started first comes first, then the
  job whose name sorts first, then the lower step.
- A report is refused if it's dated before 1970 or before its run's start, or more than five minutes
  ahead of the server's clock. Of two different reports for one step, the first to arrive stands.
- Names are case-sensitive. A job's has up to 64 letters, digits and `@#$._-`. A file's has up to
  1,023 printable ASCII characters, with no space or star.
- A read of a name that nothing was written to, or that was renamed away, got a version from
  `outside`.
- A run's times needn't rise with its steps. In an ancestry, a write depends on what its run read at
  an earlier time or at an earlier step.
- A verdict takes a job as a whole. If any of its output is needed, so are the writer and renamers
  of everything that it has ever read. What it only renames isn't needed for that reason, but isn't
  called unused while the renamer is unwatched, or feeds a job that is.
- A final output covers every version that was ever under its name, even before it was declared.
  JOBS and UNUSED are refused until some job has delivered one.
- A job has been watched for a cycle once one unbroken stretch after its first start is that long,
  by the reports' times. A long silence breaks a stretch, and so does any job's run with missing
  reports, until they arrive or it's waived. Nothing counts after the start of a run with no END.
- A later gap doesn't undo a cycle that was fully watched, but a late report can change any answer.
- JOBS, UNUSED and LUCKY take in every report that was confirmed before they were asked, and perhaps
  some that arrive while they run. A job that turns up meanwhile may have no `last_run`.
- If a late write or rename takes over a read while JOBS or UNUSED is running, they go through the
  history again. That answer may count both the old supplier and the new one. If it happens again
  during a pass that finds nothing new, they give up as `unsettled`.
- A run that starts at the very moment when another ends counts as having waited for it. For
  LUCKY, a run ends at its latest report. A read or a rename is only compared with the last change
  to its file, and with the next by another run. That last change is compared with the one before it
  by another run.
- A connection that's silent for ten minutes is closed.
