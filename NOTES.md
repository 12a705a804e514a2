# Notes

## Open questions
- **How long is a business cycle?** The spec doesn't say. Banks have year-end jobs, so it's 366 days
  unless the server is told otherwise.
- **Does a job still feed a final output if it last did so years ago?** Here it does, since wrongly
  retiring a job costs more than keeping one. Withdrawing the final output releases it.
- **What is lucky timing, when nobody reports the scheduler's dependencies?** Here it's a read whose
  version depended on two runs that overlapped, since neither can have been waiting for the other.
  Two jobs that are only kept apart by the clock aren't found until a night when they overlap.

## Rules that must always hold
1. A read is linked to the version that existed when it happened, whatever order the reports arrive
   in, and however often they're sent.
2. A job that feeds a declared final output is never called unused, however long the chain.
3. A job that hasn't been watched for a full business cycle is never called unused, and nor is a job
   that feeds it.
4. A report that got `OK` is never lost or changed.
5. An ancestry leaves out none of a file's reported sources without saying so.
6. Only the office can read the findings, or change what counts as a final output.
