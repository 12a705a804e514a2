# Notes

## Open questions
- Does a brief ancestry name a writing job if it only has that job in `renamed_by`? For now it
  doesn't, so the reply says `more`. Otherwise the office wouldn't learn that the job wrote a source.

REVIEWS.md has the reviewers' questions. The owner has left those that weren't mended as they are,
and README.md warns of each. The answers to earlier questions are at the end.

## Rules that must always hold
1. A read is linked to the version that existed when it happened, whatever order the reports arrive
   in, and however often they're sent.
2. A job that feeds a declared final output is never called unused, however long the chain.
3. A job that hasn't been watched for a full business cycle is never called unused, and nor is a job
   that feeds it.
4. A report that got `OK` is never lost or changed.
5. An ancestry, brief or not, leaves out none of a file's reported sources without saying so.
6. Only the office can read the findings, or change what counts as a final output.
7. A race within the window is left out only if a chain of waits, each borne out by the reports, puts
   its two runs in order.
8. The same reports and lists give the same findings, whatever order they arrived in. Only a waiver
   depends on when it's given, since it covers the steps up to the highest that had arrived by then.
9. Only the office can declare or see waits, and a list that got `OK` stays until it's replaced.
10. Each read in a brief ancestry is one that the full ancestry has, with the same version. The same
    reports give the same brief ancestry, whatever order they arrived in.
11. A run with a skipped step that no waiver covers is in GAPS.

## Other rules
- Reports are ordered by their own times. In a tie, the run that started first comes first, then the
  job whose name sorts first, then the lower step.
- A report is refused if it's dated before 1970 or before its run's start, or more than five minutes
  ahead of the server's clock. Of two different reports for one step, the first to arrive stands. A
  list of waits has the same limits on its time, and has to fit in one line.
- Names are case-sensitive. A job's has up to 64 letters, digits and `@#$._-`. A file's has up to
  1,023 printable ASCII characters, with no space or star.
- A read of a name that nothing was written to, or that was renamed away, got a version from
  `outside`.
- A run's times needn't rise with its steps. In an ancestry, a write depends on what its run read at
  an earlier time or at an earlier step.
- BRIEF chooses each job's run among the writers in the brief list itself, including the one at depth
  0. A rename doesn't make a run a writer, and a run with missing reports is chosen like any other.
- The word BRIEF straight after ANCESTRY, AT or DEPTH is taken as the file, the time or the depth.
- A verdict takes a job as a whole. If any of its output is needed, so are the writer and renamers
  of everything that it has ever read. What it only renames isn't needed for that reason, but isn't
  called unused while the renamer is unwatched, or feeds a job that is.
- A final output covers every version that was ever under its name, even before it was declared.
  JOBS and UNUSED are refused until some job has delivered one.
- A job has been watched for a cycle once one unbroken stretch after its first start is that long,
  by the reports' times. A long silence breaks a stretch, and so does any job's run with missing
  reports, until they arrive or a waiver covers them. Nothing counts after the start of such a run
  if it has no END.
- A waiver that was saved without a step, by an older build, covers everything until that run is
  waived again.
- A later gap doesn't undo a cycle that was fully watched, but a late report can change any answer.
- JOBS, UNUSED and LUCKY take in every report that was confirmed before they were asked, and perhaps
  some that arrive while they run. A job that turns up meanwhile may have no `last_run`.
- If a write or rename arrives while JOBS or UNUSED is running, and is dated before any saved read or
  rename of that file, they go through the history again, whether or not it took over a read. That
  answer may count both the old supplier and the new one. If it happens again during a pass that
  finds nothing new, they give up as `unsettled`.
- A run that starts at the very moment when another ends doesn't overlap it. Their slack is 0, so
  only WITHIN can list them. For LUCKY, a run ends at its latest report. Two uses by one run never
  race.
- A run follows its job's list with the latest time at or before its start, or else an empty one.
  For each job on it, and for its own job, it waited for the latest run that started strictly
  before it, if that run's END has arrived and none of its reports is dated after this one's start.
  An older run doesn't stand in, and a waiver changes nothing. Waits chain to any length.
- For a wait, any END will do, even if some of that run's steps are missing or are numbered after it.
- With WITHIN, a race counts if its slack is negative, whatever was declared, or if it's within the
  window and no chain of waits leads from the `then` run back to the `first`.
- LUCKY goes by the waits as they were when it was asked. A race of a run that turns up meanwhile
  goes by the waits as they are at the end.
- `awaited_by` goes by each job's list with the latest time, even if no run has followed it yet or
  the job has never reported. A wait changes no verdict, chain number or ancestry.

### Decided by the owner
- A business cycle is 366 days unless the server is told otherwise, since banks have year-end jobs.
- A job still feeds a final output if it last did so years ago, since wrongly retiring a job costs
  more than keeping one. Withdrawing the final output releases it.
- A job that only updates a database or sends a transmission looks unused. Report that as a write to
  a name of its own, and declare it final.
- The server can't notice a run that sent nothing at all, or a system that was never connected. A
  silence of up to four days is taken for a holiday.
- A read with a write's very same time, and a later step, didn't go into it, since a job often reads
  back what it has just closed. A reporter that numbers files as they're closed should give times
  fine enough to tell the two apart.
- A write replaces the whole file, and there's no report for an append. So if two jobs have a file
  open, the one that closes first can be called unused, unless they report as README.md says.
- A gap doesn't hold up a job that was already watched for a cycle, or UNUSED would be empty whenever
  a job is running. So that job is still listed if the one read that makes it needed is missing.
- LUCKY only compares a read or a rename with the last change to its file, and with the next by
  another run. That last change is compared with the one before it by another run. So it misses a
  race with a long run if a third run wrote the file in between.
