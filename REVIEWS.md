# Reviews
Each review is as it was written. These have since been mended: from the first review, bug 1 and
question 2, and from the second, bugs 1 to 3 and question 2. README.md warns of the others.

## 2027-01-09, after BRIEF was added
I found two bugs, both in what UNUSED and JOBS cost on files that are renamed every night. I found
no lost report, no panic, and no answer that the rules forbid. All of this was on the built server.

### Bugs
In both inputs, each job runs once a night, ten seconds after the one before, and takes a second for
each step. Every run has its START and END. The server has `--cycle-days 7`, and `FINAL OUT.49`.

**1. If many jobs rename the same file, UNUSED and JOBS take gigabytes.** The jobs share a lock, and
take it by renaming. Job j reads CARDS if j is a multiple of 50, and else the output before its own:

    RENAME LOCK.FREE LOCK.HELD, READ OUT.<j-1>, WRITE OUT.<j>, RENAME LOCK.HELD LOCK.FREE

The answer should take seconds, and memory of the order that README.md gives, since each of these
histories is far smaller than its year of 3.5 million reports. The last column is the same history
with a lock for each job.

| Jobs | Nights | Reports | UNUSED, and the server's peak memory | With separate locks |
|-|-|-|-|-|
| 200 | 366 | 439,200 | 10 s, 1.4 GB | 1.2 s, 70 MB |
| 400 | 366 | 878,400 | 48 s, 5.2 GB | 2.6 s, 87 MB |
| 600 | 366 | 1,317,600 | No answer when I stopped it, at 8 GB after 38 s | Not tried |
| 2,000 | 14 | 168,000 | 22 s, 5.4 GB, and JOBS took 21 s | 0.3 s, 47 MB |

Twice the jobs take four times the memory, so a year of 2,000 would need over 100 GB, in the process
that also collects the reports. Reports are never removed, so it doesn't pass with time.

**2. If files are moved to a name that starts with the date, and back, UNUSED takes minutes.** Each of
2,000 jobs has a table that it only reads. On night d of 366, job j reports:

    RENAME TAB.<j> D<d>.TAB.<j>, READ D<d>.TAB.<j>, WRITE OUT.<j>, RENAME D<d>.TAB.<j> TAB.<j>

Here d has four digits, and there are 4,392,000 reports. UNUSED should take about as long as it does
with `WORK.TAB.<j>` for the dated name, which is 24 s and 140 MB. It took 416 s and 510 MB, and then
listed the expected 1,999 jobs. LUCKY took 12 s on the same data. With 500 jobs, UNUSED took 33 s.

### For the owner to decide
I saw each of these. They follow the rules as written, but could mislead the office.

1. **A missing WRITE gives an ancestry the wrong writer, with no mark.** Hold back only the WRITE of
   MASTER in POST's last run. The ancestry of REPORT names the previous night's POST, and no line
   has `incomplete`, though GAPS lists the run. Should an ancestry warn when a run with missing
   reports was going on between a write and its read?
2. **BRIEF can hide a source of tonight's report, and not only one from another night.** EXT runs
   twice a night, first from A to A.X and then from B to B.X, and SUM reads both to write R.
   `ANCESTRY R BRIEF` lists B, but neither A nor its writer, and has no `more`. The same goes for a
   file that was read on the first night only, which is the open question in NOTES.md.
3. **A mistyped final output leaves its job in UNUSED.** After `FINAL REPORT` and `FINAL tax.return`,
   the job that writes TAX.RETURN is listed. Only FINALS shows `unseen`. Should UNUSED say so too?
4. **LUCKY misses a race with a run that's stuck.** W writes F and sends no END, and R starts five
   seconds later and reads F. LUCKY gives `OK 0`, since a run ends at its latest report.

These also happen just as NOTES.md says, and the owner has decided them already:
- UNUSED lists a job whose one needed read is missing, the first to close of two jobs that append
  together, and a job that only updates a database. A three-day silence counts as watching.
- LUCKY misses a race with a long run if a third run wrote the file in between.
- An ancestry leaves out a read with the write's own time and a later step.

### What I tried
- 1,800 random histories against a replay that I wrote from the rules, with ties, renames, lost
  reports, waits, and shuffled and repeated arrival. It compared ANCESTRY with AT, DEPTH and BRIEF
  (apart from the order of its lines), LUCKY with and without WITHIN, and the verdicts. They differed
  once, on the safe side: where a run with missing reports started at the same moment as complete
  ones, the server ended the watched stretch at the start before.
- Odd times, names and numbers at each limit, a line cut off by a closed connection, a stranger,
  and the wrong role.
- Four reporters racing for the same steps, UNUSED during late writes, and kills and restarts while
  four reporters were sending. Every confirmed report was there afterwards.
- Each data file cut short, the folder removed while in use, and a second server on it through a
  link. The server either kept every report, or refused to start or to save.
- Replies of 100,000 lines with the longest names, and one run that updates a file 500,000 times.
  Each query took under 3 s. The long replies took the server to 900 MB.

## 2027-01-09, a second look at the same code
I looked where the review above didn't, and found three bugs. Two are costs, and the third is a wrong
error. I found no lost report, no panic, and no finding that the rules forbid. All of this was on
the built server.

### Bugs
**1. A two-line ancestry takes 4.9 GB if its job read a file that many jobs rename.** This is like
bug 1 above, but in ANCESTRY, RUN and VERSIONS, which that review didn't name. Each of 400 jobs runs
on 366 nights, ten seconds after the one before, which makes 878,400 reports. Job j reports:

    RENAME LOCK.FREE LOCK.HELD, READ LOCK.HELD, WRITE OUT.<j>, RENAME LOCK.HELD LOCK.FREE

The first two replies below are under 4 KB, so they should need little memory. With a lock for each
job, they take under 0.1 s and 32 MB at most. Each row is one request to a freshly started server.

| Request | Reply | Time | The server's peak memory |
|-|-|-|-|
| `ANCESTRY OUT.49 BRIEF` | 2 lines | 8.5 s | 4.9 GB |
| `RUN`, for job 49's last run | 6 lines | 5.3 s | 4.9 GB |
| `VERSIONS LOCK.FREE` | 100,000 lines, 186 MB | 6.5 s | 5.4 GB |

**2. If one long run keeps updating a file, UNUSED and LUCKY take minutes.** A started task, STC,
reports `READ LOG` and `WRITE LOG` at a steady rate, and then its END. Afterwards P reads LOG and
writes OUT, which is declared final. Both requests should take about as long as they do when STC is
restarted each day, since the reads and writes are the same. They gave the right answer, `OK 0`, but
four times the updates took about 13 times as long. The review above stopped at 500,000 updates.

| Updates in the one run | UNUSED | LUCKY | Both, if it's restarted each day |
|-|-|-|-|
| 500,000 | 1.7 s | 2.9 s | Not tried |
| 2,000,000 | 21 s | 43 s | Not tried |
| 3,162,240, one every 10 s for 366 days | 48 s | 94 s | 2 s and 13 s |
| 7,776,000, one a second for 90 days | 278 s | 534 s | 8 s and 31 s |

Other trials ran on other cores during some of these.

**3. A report with a Latin-1 byte in a name is taken for an unknown command.** A reporter sends these
two lines, where `\xa3` is the one byte for a pound sign:

    READ A 2026-03-02T01:00:00Z 1 2026-03-02T01:00:01Z PAY\xa3
    START B 2026-03-02T01:00:00Z

The replies should be `ERR bad` and `OK`, as they are with the same sign in UTF-8. src/rejection.stet
gives `bad` for a malformed argument, and `unknown` only if there's no such command. The server gave
`ERR unknown` and closed the connection, so B's report was neither answered nor saved. Nothing that
was confirmed is lost, but a reporter that just sends its whole log again never gets past that line.

### For the owner to decide
I saw each of these, on ten nights with `--cycle-days 7`. They follow the rules as written. In the
first five, UNUSED lists a job that the bank may need, and GAPS has nothing to warn of it.

1. **The office never hears of a conflict.** Two systems each start a job named COPY in the same
   second. One reads A and writes REPORT.A, and the other reads B and writes REPORT.B. The second's
   read and write get `ERR conflict`, the run counts as complete, and B's writer is listed though
   `REPORT.*` is final. Should a run that was contradicted show in GAPS?
2. **A waiver also covers reports that are lost after it.** A task that stays up for months has to
   be waived, or no time counts as watched. Afterwards its READ of B is lost, and its WRITE of REPORT
   arrives with the next step's number. B's writer is listed, and GAPS gives `OK 0`, so README.md's
   advice to check GAPS doesn't help. A waiver can't be withdrawn or listed. Should a new hole bring
   the run back?
3. **A job that only moves a file out of the way is unused.** ASIDE renames LEDGER to a dated name,
   and then POST renames TMP to LEDGER, which PRINT reads. Where a rename fails if its new name is
   taken, retiring ASIDE stops POST. LUCKY WITHIN does see that the two depend on their order.
4. **A relative generation is accepted as a name.** POST writes `LEDGER(+1)` and PRINT reads
   `LEDGER(0)`. README.md says not to, but both get `OK`, and POST is listed. Should they be refused?
5. **One old run makes a revived job count as watched.** NEW ran once, 900 days before the first
   night, and touched no file. On the last night it runs again and writes MONTHEND. It's listed at
   once, with `watched=9d`, though its first output is seconds old.
6. **One name that the server refuses can keep UNUSED empty.** If a job reads `/u/my file` each
   night, each of its runs has a gap, and every job stays at `watched=0d`. GAPS would only be cleared
   by waiving each night's run, which gives up that read. Should names be allowed an escape?

Three smaller things differ from what README.md or NOTES.md would lead a user to expect:
- UNUSED gives `ERR unsettled` even if the late writes take over no read. On six years of data, one
  write every two seconds was enough, each dated before the first night's write of the same file.
- JOBS and LUCKY aren't cut at 100,000 lines. With a date in each job's name, they gave over 700,000.
- A connection that stops in the middle of a line is closed after 30 s, and not ten minutes, with no
  reply. A reporter whose output is buffered in blocks would meet that.

### What I tried
- Twelve random histories of 160,000 to 360,000 reports, so that each spans several of the server's
  batches, against a replay that I wrote. They had ties, renames, long runs, lost reports and waits,
  and arrived shuffled. LUCKY, VERSIONS, RUN and GAPS matched line for line, in order. So did who
  feeds whom, which jobs are needed, and how the unused are grouped.
- Six years of 2,000 jobs, which is 26 million reports. UNUSED took 7 s, and `LUCKY WITHIN 120` took
  120 s and 1.1 GB, against 16 s and 245 MB for one year. With up to ten queries at once and reports
  arriving, every query was answered, and no report waited for more than 0.3 s.
- Data from two older builds, left by a kill. It opened with the same answers, and once it had a list
  of waits, the older builds refused it.
- Each data file removed, or with one bit flipped. The server refused to start, gave `ERR down`, or
  gave the same answers as before.
- 2,000 reporters connected at once, a caller that closes its sending side before a long query ends,
  and a SIGTERM during one. Lines around 4,096 bytes, CRLF, leap seconds, and times in microseconds.
