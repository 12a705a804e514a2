# Where the Nightly Files Go

Nobody at a bank remembers why all of its overnight jobs exist. This server helps the bank's modernization office to find out. The jobs tell it over TCP when they start and end, and which files they read, write and rename, and it links each read to the write that supplied it. The office can then ask where a file came from, which jobs do work that nobody uses, and which only get the right input through lucky timing.

## The words it uses
- A **run** is one execution of a job. It sends a **report** for each of its numbered **steps**, and a program that sends reports is a **reporter**.
- A **version** is what one write put in a file. It stays the same version when the file is renamed. Its **ancestry** is every read that went into it, and so on back.
- A **final output** is a file that the office has declared to matter for its own sake, such as a statement for customers. A job **delivers** one by writing or renaming it. A job **feeds** another if that one reads its output, directly or through other jobs.
- A run has a **gap** while some of its reports are missing. The office can **waive** the run, which accepts that those may never come.
- A job is **watched** from its first run on, for as long as runs keep being reported and none has a gap.
- A business **cycle** is the time in which every job should have run, including those at the year's end. A job is only called **unused** once it has been watched for a whole cycle, and feeds no final output.
- Two runs **race** if a read would have got another version had they used a file in the other order. A **wait** is a dependency in the scheduler, which holds one job back until another has ended.

## Running it
Build the server and start it. The cycle here is one day, to suit the demo.

    stet build
    export REPORTER_TOKENS=mainframe:demo-reporter-token OFFICE_TOKENS=ann:demo-office-token
    tmp/main --listen 127.0.0.1:7400 --data data --cycle-days 1

It warns that it's starting with no data and knows of no backup, which is fine for a demo. In another terminal, send it the reports of two nights. On each night POST turns CARDS into LEDGER, PRINT turns LEDGER into a dated REPORT file, EXTRACT copies LEDGER to Y2K, and FICHE puts Y2K on film. The server answers `OK` to each line.

    demo/send.py 7400 reporter demo-reporter-token < demo/two-nights.txt

Now act as the office. Declare the REPORT files to be final outputs, and ask three questions:

    printf 'FINAL REPORT.*\nANCESTRY REPORT.D0303\nUNUSED\nLUCKY\n' | demo/send.py 7400 office demo-office-token

The server replies:

    OK
    OK
    OK 3
    0 REPORT.D0303 writer=PRINT/2026-03-03T01:25:00Z written=2026-03-03T01:40:00Z
    1 LEDGER reader=PRINT/2026-03-03T01:25:00Z read=2026-03-03T01:32:00Z writer=POST/2026-03-03T01:00:00Z written=2026-03-03T01:28:00Z as=LEDGER.TMP renamed_by=POST
    2 CARDS reader=POST/2026-03-03T01:00:00Z read=2026-03-03T01:01:00Z writer=outside
    OK 2
    1 EXTRACT watched=1d last_run=2026-03-03T02:00:00Z feeds=FICHE
    1 FICHE watched=1d last_run=2026-03-03T03:00:00Z
    OK 1
    PRINT early first=POST then=PRINT count=2 margin=120s file=LEDGER read=2026-03-02T01:32:00Z

The first two lines accept the sign-in and the final output. Each answer then begins with its number of lines.
- **ANCESTRY** says that REPORT.D0303 was written by the run of PRINT that started at 01:25. One level back, that run read LEDGER, which POST had written as LEDGER.TMP and then renamed. Two levels back, POST read CARDS, which no reported job wrote.
- **UNUSED** says that EXTRACT and FICHE make up chain 1 of the work that leads nowhere. EXTRACT only feeds FICHE, nobody reads what FICHE writes, and both have been watched for the one-day cycle.
- **LUCKY** says that PRINT started while POST was still running, and only got that night's LEDGER because POST put it in place first. That happened twice. The closest call was the read on 2 March, with 120 seconds to spare.

### Settings
- `--listen` is the address that clients connect to, and `--data` is the folder that holds the reports.
- `--cycle-days` is the length of the cycle. It's 366 by default, since banks have year-end jobs.
- `--max-quiet-days` is the longest time with no new run that still counts as watching. It's 4 by default, which allows for a holiday.
- `REPORTER_TOKENS` and `OFFICE_TOKENS` say who may sign in. Each is a list of `name:token` pairs, with commas between. Use random tokens of 16 bytes or more. There's no TLS, so keep the server on a trusted network.

## The protocol
A request is one line of words. A connection begins with `AUTH reporter TOKEN` or `AUTH office TOKEN`. Times are in RFC 3339, to the microsecond.

A reply is `OK`, `ERR word`, or `OK n` and then n lines. `OK n more` means that the list was cut, at 100,000 lines or at the depth that was asked for, or that a brief ancestry left out a source. JOBS, UNUSED, LUCKY and FINALS are never cut, and with a date in each job's name they can be far longer.

src/rejection.stet explains the errors that refuse one request. The server also closes the connection after `denied` (no valid sign-in), `long` (a line over 4,096 bytes), `busy`, `down` (the disk failed, is full or was too slow) and `unknown`. It closes one with no reply after ten minutes of silence, or after 30 s in the middle of a line, so a reporter that buffers its output should flush whole lines.

### What a reporter sends

    START  job started
    READ   job started step time file
    WRITE  job started step time file
    RENAME job started step time from to
    END    job started step time

A run is known by its job and the time that it started, and numbers its steps from 1 after START. Report a read as of when the file was opened, and a write as of when it was closed. Name a generation of a file in full, and not as `(+1)`.

A write replaces the whole file, so report an append or an update as both a read and a write. If other jobs can write the file while it's open, report the read again, with the write's own time and the step before it, or what they added is taken as overwritten. An earlier time won't do: with those reads a second earlier, one of two jobs that closed together was called unused.

Reports may come in any order, on any connection, without waiting for replies. Read the replies as they come, though. Once a few megabytes of them are unread, the server stops reading, and a minute later it resets the connection. `OK` means that the report is on disk. Send it again after `ERR down`, `ERR busy` or no reply, since a repeat is harmless.

### What the office sends
| Request | What it does |
|-|-|
| `ANCESTRY file [AT time] [DEPTH n] [BRIEF]` | Traces the file back to its sources. |
| `VERSIONS file [AT time]` | Lists the name's versions, latest first. |
| `RUN job started [step]` | Lists a run's reports from that step on, with the version that each read got. |
| `FINAL name`, `UNFINAL name` | Declares or withdraws a final output. |
| `FINALS` | Lists the final outputs. |
| `UNUSED` | Lists the unused jobs, each after its chain's number. |
| `JOBS` | Lists every job, with its verdict. |
| `GAPS` | Lists the runs with missing reports, oldest first. |
| `WAIVE job started` | Accepts that a run's missing reports may never come. |
| `LUCKY [SINCE time] [WITHIN minutes]` | Lists the readers that won a race, closest call first. |
| `WAIT job from [other ...]` | Declares which jobs a job waits for. |
| `WAITS job` | Lists those declarations, latest time first. |

#### Ancestries
An ancestry gives the file's version, and then each read that went into it, by depth. The word `incomplete` marks a writer with missing reports.

A master file leads back through every earlier night. With BRIEF, only one run of each job is followed back: the one that's a `writer` at the least depth, and in a tie the one that started last. So however many nights POST has updated MASTER, `ANCESTRY REPORT BRIEF` gives a reply like this:

    OK 4
    0 REPORT writer=PRINT/2026-03-04T02:00:00Z written=2026-03-04T02:08:00Z
    1 MASTER reader=PRINT/2026-03-04T02:00:00Z read=2026-03-04T02:02:00Z writer=POST/2026-03-04T01:00:00Z written=2026-03-04T01:28:00Z
    2 CARDS reader=POST/2026-03-04T01:00:00Z read=2026-03-04T01:01:00Z writer=outside
    2 MASTER reader=POST/2026-03-04T01:00:00Z read=2026-03-04T01:02:00Z writer=POST/2026-03-03T01:00:00Z written=2026-03-03T01:28:00Z

The last line's writer is another run of POST, so its reads aren't listed. DEPTH and the limit on lines apply to the shorter list. The reply also says `more` if the full ancestry, with the same AT and no DEPTH:
- names a file, `as=` included, or a writing job that the brief list doesn't, such as an input at a month's end;
- has an `incomplete` writer's run that the brief list doesn't; or
- would itself be cut at 100,000 lines.

Anything else is a repeat. After `more`, ask without BRIEF to see what was left out. Names are compared exactly, so a file or a job with a date in its name brings `more`, even if every night was alike.

#### Final outputs and verdicts
`FINAL REPORT.*` covers every name that starts with `REPORT.`. FINALS gives the time when each was declared, which declaring it again doesn't change. It marks one as `unseen` if no job has delivered it, since it may be mistyped.

JOBS gives each job one of these verdicts:

| Verdict | What it means |
|-|-|
| `needed` | It delivers a final output, or feeds a job that does. |
| `unwatched` | It isn't known to be needed, but hasn't been watched for a cycle yet. |
| `feeds_unwatched` | Its output reaches a job that hasn't been watched for a cycle yet. |
| `unused` | None of those is true of it. |
| `unsettled` | It looks unused, but late reports may have hidden what it feeds. |

A job's line names the jobs that read its output in `feeds=`, and those that rename it in `moved_by=`. Removing a job can stall those that wait for it, so its line in JOBS and UNUSED ends with `awaited_by=` and the jobs whose latest list of waits names it, if there are any.

A job is `unsettled` if late writes or renames kept arriving while the server read the history, as in a backfill, even if they changed no read's version. UNUSED then gives `ERR unsettled`. Ask again once they stop.

#### Gaps and waivers
Gaps hold up UNUSED, so look at GAPS if it stays empty. WAIVE accepts that a run's END, and its steps up to the highest that has arrived, may never come. While a step above that is skipped, the run counts as never waived, both in GAPS and in the time watched. Waive it again to cover the new hole.

#### Races and waits
Each line of LUCKY gives a reader's closest call, and counts the races like it. The read got its version only because job `first` touched the file before job `then`, though their runs overlapped. In `early` those are the supplier and the reader, in `overwritten` the reader and the next writer, and in `contested` two writers. A rename counts as a read of its old name, and as a write of both names.

WITHIN takes 0 to 1440 minutes, and adds the jobs that only the clock keeps apart. A race's slack is the start of the `then` run minus the end of the `first`. With WITHIN, a race also counts if its slack is at most that many minutes, unless a chain of waits leads from the `then` run back to the `first`. Each line then ends with `slack=`, the least among its races.

WAIT gives the server the scheduler's dependencies. From that time on, the job waits for just those others, or for none if the list is empty. The same job and time again replaces that list. Jobs needn't have reported yet, and may wait for each other in a circle. Naming the job itself, or one name twice, gives `ERR bad`. Each line of WAITS has a list's time, and then its names in byte order.

A run waits for the last run of its own job, and of each job on its list, but only if the reports show that it had ended. NOTES.md has the exact rule.

## Where the answers can mislead
The owner knows of each of these, and has chosen to leave it as it is.

### UNUSED can list a job that the bank needs
Check GAPS and FINALS before retiring a job, since they warn of these:
- **A missing read.** A job that was already watched for a cycle is listed even if the read that makes it needed is among the missing reports.
- **A mistyped final output.** After `FINAL tax.return`, the job that writes TAX.RETURN is listed. Only FINALS shows that, as `unseen`.

Neither of those requests warns of these:
- **Two runs with the same name and start time.** If two systems each start COPY in the same second, the second's reports get `ERR conflict` and the run counts as complete. A job that only feeds the second is listed. Only the reporter hears of it, so give each system's jobs their own names.
- **A job that moves a file out of the way.** If ASIDE renames LEDGER to a name that nobody reads, it's listed. Yet where a rename fails if its new name is taken, POST can't rename TMP to LEDGER without it. LUCKY WITHIN can show that the two depend on their order.
- **A relative generation.** `LEDGER(+1)` and `LEDGER(0)` are accepted, as two different files, so the writer is listed.
- **A revived job.** The time watched counts from a job's first run ever, even one that touched no file. A job that ran once years ago is listed as soon as it runs again, before anything could read its output.
- **A job that only updates a database or sends a transmission.** Report that as a write to a name of its own, and declare it final.
- **Two jobs that append to a file together.** The first to close it can be listed, unless they report as described above.
- **A reader that was never heard from.** The server can't notice a run that sent nothing, or a system that was never connected, and a silence of up to `--max-quiet-days` counts as watching.
- **A waived read.** A waiver gives up the reads that it covers, and a task's last reports can be lost unnoticed until a later step arrives. Waivers can't be listed or withdrawn. One that an older build saved covers every step, so waive those runs again.

### UNUSED can stay empty
If a job reads a name that the server refuses, such as `/u/my file`, each of its runs has a gap, and the time watched starts again after each, for every job. Waiving each run clears that, but gives up the read.

The time watched is counted from one run's start to another's. So a gap ends a stretch at the start before its own, and may do that even if complete runs started at the same moment.

### An ancestry can lack a source
- While a write or a rename is missing, an ancestry names the writer before it, with no mark. GAPS lists the run, if its other reports show the gap.
- A read with a write's very same time, and a later step, is taken not to have gone into it, since a job often reads back what it has just closed. A reporter that numbers files as they're closed should give times fine enough to tell the two apart.

### LUCKY can miss a race
- A run ends at its latest report. So if it writes a file and then sticks, with no END, it doesn't overlap a reader that starts five seconds later.
- A race with a long run is missed if a third run wrote the file in between.

## What's proved
A proved statement has been checked by the compiler for every input, and a tested one has only been tried on examples. The numbers are those of the rules in NOTES.md. Three limits apply to all the proofs:
- The proofs are about the reports that have arrived. If a write or a rename is still missing, a read is linked as if it hadn't happened, and an ancestry can name the wrong writer with no mark. GAPS lists the runs that are known to have reports missing.
- Parsing a request, asking about the right file and time, and printing the reply are only tested.
- The proofs trust Stet's store to keep what's saved, and to look rows up in the order of their keys. Tests try that order, and that the data outlasts a crash, a power failure or a full disk.

**Links (rules 1 and 2).** Looking up a file at any moment gives the version that it would hold if the saved reports were replayed in time order, through any renames. Two servers with the same reports give the same version, whatever order those arrived in.

**Verdicts (rule 3).** JOBS and UNUSED gather facts about each job, and then judge them. These parts are proved separately:
- A job is `needed` just when it delivered a final output, or a chain of reads leads from it to a job that did. Any other job is `unused` just when it was watched for a cycle, and no chain of reads and renames leads from it to a job that wasn't. If late reports have left the facts `unsettled`, no job is called unused.
- To find who feeds whom, the history is read in batches. A batch misses no job that supplied one of its reads or renames, and none that delivered a final output in it.
- The time that counts as watched for a job lies in one unbroken stretch. That stretch has no long silence, and overlaps no run with missing reports that no waiver covers.

Putting those parts together is only tested, so rule 3 isn't proved from end to end. That includes covering every batch and every final output, counting from each job's first run, and noticing that late reports have unsettled the facts. It's also only tested that no job is said to feed one that it doesn't, that a job gets all the time it's due, and that the chains are grouped rightly.

**Saved reports (rule 4).**
- A report only gets `OK` if it's among those being saved. A well-formed report is accepted unless it contradicts a saved one, and a repeat or a contradiction changes nothing.
- A saved report is never altered or removed. That's also checked on every save.
- The reads, writes and renames that queries go by are exactly those reported. A run counts as complete just when its last step is an END and all before it have arrived. This is proved for data that this server wrote from an empty start, and isn't checked as it runs. The other proofs rest on it.

**Waivers (rule 8).** A waiver covers the steps up to the highest that had arrived. A waived run has a gap just when a step above that is skipped, and any other run just when it isn't complete. That GAPS lists each run with a gap is only tested, and so is reading an older build's waivers.

**Ancestries (rule 5).** A read goes into a write if the same run made it at an earlier time or step.
- Unless it says `more`, any ancestry names every file and every writing job that went into the file's version, however far back, and every such writer's run that has missing reports.
- Unless it says `more`, an ancestry without BRIEF has every read that went into the file's version, and so on back. Any ancestry has only such reads, each with the right version. A listed writer with missing reports is marked `incomplete`.
- Each read in a brief ancestry is in the full one too, with the same version, unless the full one says `more`.
- A brief ancestry has reads by only one run of each job: the one that it lists as a writer at the least depth, and in a tie the one that started last. Unless it says `more`, it has every read that went into that run's listed writes.
- It's only tested that the depths are right, that no read is listed twice, that `more` only comes when it's due, and that the order of arrival doesn't change a brief ancestry.

**Close calls (rule 7).**
- Once LUCKY has found a race within the window, it only drops it if a chain of waits leads from the `then` run back to the `first`. The reports bear out each wait in that chain, as they stood at one moment while LUCKY ran. That is, the awaited run was the latest earlier run of the same job or of one on its list, its END had arrived, and none of its reports was dated after the waiting run's start.
- Finding the races and their slack, judging the runs that report while LUCKY is running, and grouping the races into lines are only tested. So is that every such chain does clear its race.

**Lists of waits (rule 4).** A WAIT saves its list, and leaves those for other jobs or times as they were. Nothing else changes a list. No list is ever removed, and that's also checked on every save. WAITS and `awaited_by` are only tested.

**Access (rule 6).**
- The office's requests are only carried out after a sign-in as the office, and a report only after one as a reporter. A role is only given once a token has been accepted from that role's list.
- A reporter can't change the final outputs. Whether its report is accepted depends on nothing saved but the report at that same step, so the reply gives no finding away.
- Reading each role's tokens from its variable, and checking a token against them, are only tested.

## What's tested
Apart from dropping a close call, LUCKY is only tested. So are time and memory, and that the order of arrival changes no finding (rule 2). `stet prove` checks the proofs, and `stet test --scripts` runs these tests:
- LUCKY, the waits, the links, the ancestries, the verdicts and the chains are compared with a plain replay. The generated histories arrive shuffled and repeated, and their times needn't rise with their steps.
- The histories for LUCKY and the verdicts also lose reports. Those for LUCKY have lists of waits that arrive among the reports, and those for the verdicts have waivers and silences.
- Waivers are tried at any point among a run's reports, and a brief ancestry's `more` is compared with what the full one names. Of two runs that overlap, LUCKY has to list one whose input depends on which goes first.
- Simulations try crashes, power failures, a full disk and racing reporters.
- test/bank.py runs the built server through a kill, a backfill and the largest sizes, and test/chains.py runs it through chains of waits 50 deep.
- src/costs.tests makes each request on files that many jobs rename or one long run keeps changing, and test/locks.py measures the built server on the first of those.

## Size
Reports are kept on disk forever. slow/year.sh loads a year of 2,000 nightly jobs, which is 3.5 million reports. On four cores that took about 160 s, with 300 MB of disk and 130 MB of memory, and an ancestry took 60 ms. UNUSED, JOBS and LUCKY read the whole history, which took about 15 s. Reports go on being saved meanwhile.

It then loads a year of 2,000 jobs with three names on each list, in chains 50 deep. There `LUCKY WITHIN 120` took 14 to 24 s and 220 MB, and no report waited for more than 0.1 s. Lists are kept in memory.

BRIEF also traces the full ancestry, so it takes about as long as that, or twice as long if it leaves nothing out. An ancestry that fills a reply took about 1 s. A reply is built in memory, which takes about three times its size. With 100,000 lines of the longest names, that was 900 MB.

slow/costs.sh has 400 jobs take one lock by renaming it, every night for a year. UNUSED and JOBS took about 10 s and 250 MB, or up to 30 s if the lock is also a final output. An ANCESTRY or a RUN that meets the lock took 4 s and 190 MB. It then has one run update a file 2,000,000 times, where UNUSED and LUCKY each took under 3 s.

Some histories cost much more:
- A version is followed through every rename that it has had, in one read of the store. With 2,000 jobs on one lock for a year, UNUSED took 35 s and 1.2 GB. A read that takes over a minute, or over ten seconds while the store is compacting, gives `ERR down`, and that one did.
- Jobs that rename one file are each tied to all the rest, so their ties, and their lines in JOBS, grow with the square of their number.
- If many files are each moved every night to a name that starts with the date, and back, UNUSED and JOBS take minutes. For a year of 2,000 jobs UNUSED took 416 s and 510 MB, against 24 s with a name that doesn't change.
- With six years of 2,000 jobs, `LUCKY WITHIN 120` took 120 s and 1.1 GB.

## The code
The code is in src/, and each name below is a .stet file there.
- **main**, **access**, **talk** and **protocol** start the server, sign clients in and read their lines. **rejection** lists the errors.
- **reports**, **runs** and **state** are what's saved, and **commands** makes the office's changes.
- **queries** answers the office's questions, and **wording** writes the replies.
- **versions** finds what one read got, and **renamers** keeps the jobs that renamed it.
- **ancestry** follows a version back, with a **worklist** of writes and a **backlog** of each run's reads. For BRIEF, **choices** picks the runs to follow, and **hidden_sources** tells whether that left a source out.
- **history** reads the store in batches, and **handover** is what each batch leaves the next. **links** walks all the reads in that way, for **luck** and **survey**.
- **survey** gathers each job's facts with **finals**, **ties** and **watch**, and **makers_seen** saves it from repeating itself. **verdicts** judges the jobs, and **chains** groups the unused.
- **luck** finds the races. For that, **waits** works out which run waited for which, and **reach** follows the chains.
- Only proofs use the rest. **replay**, **agreement**, **lineage**, **feeding** and **waiting** define what the claims mean, **tracing** has the lemmas about ancestries, and **key_order** has what the proofs assume of the tables' keys.

A module's tests are in the .tests file beside it, and **brief**, **waivers** and **costs** have .tests files of their own. The tests share **examples** for writing requests and whole runs, **model** for generated histories and their replay, and **growing** for reports that arrive during a request.
