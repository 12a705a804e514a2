# Notes

## Rules that must always hold
1. A read is linked to the version that existed when it happened.
2. The same reports and lists give the same links, ancestries and findings, whatever order they
   arrived in, and however often they were sent. Only a waiver depends on when it's given.
3. A job is never called unused if it feeds a declared final output, however long the chain, or if
   it or a job that it feeds hasn't been watched for a full business cycle.
4. A report that got `OK` is never lost or changed, and a list of waits that got `OK` stays until
   it's replaced.
5. An ancestry, brief or not, leaves out none of a file's reported sources without saying so. Each
   read in a brief ancestry is one that the full ancestry has, with the same version.
6. Only the office can read the findings, change what counts as a final output, or declare or see
   waits.
7. A race within the window is left out only if a chain of waits, each borne out by the reports, puts
   its two runs in order.
8. A run with a skipped step that no waiver covers is in GAPS.

## Other rules
These are the rules that neither SPEC.md nor README.md gives.

### Reports
- Reports are ordered by their own times, which needn't rise with a run's steps. In a tie, the run
  that started first comes first, then the job whose name sorts first, then the lower step.
- A report is refused if it's dated before 1970 or before its run's start, or more than five minutes
  ahead of the server's clock. Of two different reports for one step, the first to arrive stands. A
  list of waits has the same limits on its time, and has to fit in one line.
- Names are case-sensitive. A job's has up to 64 letters, digits and `@#$._-`. A file's has up to
  1,023 printable ASCII characters, with no space or star.
- A read of a name that nothing was written to, or that was renamed away, got a version from
  `outside`.

### BRIEF
- It chooses each job's run among the writers in the brief list itself, including the one at depth 0.
  A run with missing reports is chosen like any other.
- A rename doesn't make a run or a job a writer. So a job that's only in `renamed_by` isn't named as
  one, and if it wrote a source, the reply says `more`.
- The word BRIEF straight after ANCESTRY, AT or DEPTH is taken as the file, the time or the depth.

### JOBS and UNUSED
- A verdict takes a job as a whole. If any of its output is needed, so are the writer and renamers
  of everything that it has ever read. What it only renames isn't needed for that reason, but isn't
  called unused while the renamer is unwatched, or feeds a job that is.
- A final output covers every version that was ever under its name, even years ago or before it was
  declared, since wrongly retiring a job costs more than keeping one. Withdrawing it releases those
  jobs. JOBS and UNUSED are refused until some job has delivered one.
- A job has been watched for a cycle once one unbroken stretch is that long, by the reports' times.
  Any job's run with missing reports breaks a stretch until they arrive or a waiver covers them, and
  nothing counts after the start of such a run if it has no END.
- A later gap doesn't undo a cycle that was fully watched, or UNUSED would be empty whenever a job is
  running. But a late report can change any answer.

### LUCKY and waits
- A read or a rename is only compared with the last change to its file, and with the next by another
  run. That last change is compared with the one before it by another run. Two uses by one run never
  race.
- A run that starts at the very moment when another ends doesn't overlap it. Their slack is 0, so
  only WITHIN can list them. A race with a negative slack counts whatever was declared.
- A run follows its job's list with the latest time at or before its start, or else an empty one.
  For each job on it, and for its own job, it waited for the latest run that started strictly
  before it, if that run's END has arrived and none of its reports is dated after this one's start.
  Any END will do, even if some steps are missing or are numbered after it, but a waiver won't, and
  nor will an older run. Waits chain to any length.
- `awaited_by` goes by each job's list with the latest time, even if no run has followed it yet or
  the job has never reported.

### Reports that arrive during a request
- JOBS, UNUSED and LUCKY take in every report that was confirmed before they were asked, and perhaps
  some that arrive while they run. A job that turns up meanwhile may have no `last_run`.
- If a write or rename arrives while JOBS or UNUSED is running, and is dated before any saved read or
  rename of that file, they go through the history again. That answer may count both the old supplier
  and the new one. If it happens again during a pass that finds nothing new, they give up as
  `unsettled`.
- LUCKY goes by the waits as they were when it was asked. A race of a run that turns up meanwhile
  goes by the waits as they are at the end.
