# Reviews

## 2027-01-09, after BRIEF was added
I found two bugs, both in what UNUSED and JOBS cost on files that are renamed every night. I found
no lost report, no panic, and no answer that the rules forbid. All of this was on the built server.

### Bugs
In both inputs, each job runs once a night, ten seconds after the one before, and takes a second for
each step. Every run has its START and END. The server has `--cycle-days 7`, and `FINAL OUT.49`.

**1. If many jobs rename the same file, UNUSED and JOBS take gigabytes.** The jobs share a lock, and
take it by renaming. Job j reads CARDS if j is a multiple of 50, and else the output before its own:

    RENAME LOCK.FREE LOCK.HELD, READ OUT.<j-1>, WRITE OUT.<j>, RENAME LOCK.HELD LOCK.FREE

The answer should take seconds, and memory of the order that README.md gives, since each of these
histories is far smaller than its year of 3.5 million reports. The last column is the same history
with a lock for each job.

| Jobs | Nights | Reports | UNUSED, and the server's peak memory | With separate locks |
|-|-|-|-|-|
| 200 | 366 | 439,200 | 10 s, 1.4 GB | 1.2 s, 70 MB |
| 400 | 366 | 878,400 | 48 s, 5.2 GB | 2.6 s, 87 MB |
| 600 | 366 | 1,317,600 | No answer when I stopped it, at 8 GB after 38 s | Not tried |
| 2,000 | 14 | 168,000 | 22 s, 5.4 GB, and JOBS took 21 s | 0.3 s, 47 MB |

Twice the jobs take four times the memory, so a year of 2,000 would need over 100 GB, in the process
that also collects the reports. Reports are never removed, so it doesn't pass with time.

**2. If files are moved to a name that starts with the date, and back, UNUSED takes minutes.** Each of
2,000 jobs has a table that it only reads. On night d of 366, job j reports:

    RENAME TAB.<j> D<d>.TAB.<j>, READ D<d>.TAB.<j>, WRITE OUT.<j>, RENAME D<d>.TAB.<j> TAB.<j>

Here d has four digits, and there are 4,392,000 reports. UNUSED should take about as long as it does
with `WORK.TAB.<j>` for the dated name, which is 24 s and 140 MB. It took 416 s and 510 MB, and then
listed the expected 1,999 jobs. LUCKY took 12 s on the same data. With 500 jobs, UNUSED took 33 s.

### For the owner to decide
I saw each of these. They follow the rules as written, but could mislead the office.

1. **A missing WRITE gives an ancestry the wrong writer, with no mark.** Hold back only the WRITE of
   MASTER in POST's last run. The ancestry of REPORT names the previous night's POST, and no line
   has `incomplete`, though GAPS lists the run. Should an ancestry warn when a run with missing
   reports was going on between a write and its read?
2. **BRIEF can hide a source of tonight's report, and not only one from another night.** EXT runs
   twice a night, first from A to A.X and then from B to B.X, and SUM reads both to write R.
   `ANCESTRY R BRIEF` lists B, but neither A nor its writer, and has no `more`. The same goes for a
   file that was read on the first night only, which is the open question in NOTES.md.
3. **A mistyped final output leaves its job in UNUSED.** After `FINAL REPORT` and `FINAL tax.return`,
   the job that writes TAX.RETURN is listed. Only FINALS shows `unseen`. Should UNUSED say so too?
4. **LUCKY misses a race with a run that's stuck.** W writes F and sends no END, and R starts five
   seconds later and reads F. LUCKY gives `OK 0`, since a run ends at its latest report.

These also happen just as NOTES.md says, and the owner has decided them already:
- UNUSED lists a job whose one needed read is missing, the first to close of two jobs that append
  together, and a job that only updates a database. A three-day silence counts as watching.
- LUCKY misses a race with a long run if a third run wrote the file in between.
- An ancestry leaves out a read with the write's own time and a later step.

### What I tried
- 1,800 random histories against a replay that I wrote from the rules, with ties, renames, lost
  reports, waits, and shuffled and repeated arrival. It compared ANCESTRY with AT, DEPTH and BRIEF
  (apart from the order of its lines), LUCKY with and without WITHIN, and the verdicts. They differed
  once, on the safe side: where a run with missing reports started at the same moment as complete
  ones, the server ended the watched stretch at the start before.
- Odd times, names and numbers at each limit, a line cut off by a closed connection, a stranger,
  and the wrong role.
- Four reporters racing for the same steps, UNUSED during late writes, and kills and restarts while
  four reporters were sending. Every confirmed report was there afterwards.
- Each data file cut short, the folder removed while in use, and a second server on it through a
  link. The server either kept every report, or refused to start or to save.
- Replies of 100,000 lines with the longest names, and one run that updates a file 500,000 times.
  Each query took under 3 s. The long replies took the server to 900 MB.
