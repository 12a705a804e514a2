# Where the Nightly Files Go

A server that collects batch jobs' starts, ends, reads, writes and renames over TCP, and links each read to the write that supplied it. The modernization office asks it where a report came from, which chains of work lead nowhere, and which jobs get their input by lucky timing.

## Running it
Build it with `stet build`, and start it. The cycle here is one day, to suit the demo.

    export REPORTER_TOKENS=mainframe:demo-reporter-token OFFICE_TOKENS=ann:demo-office-token
    tmp/main --listen 127.0.0.1:7400 --data data --cycle-days 1

In another terminal, send two nights' reports, and ask about them:

    demo/send.py 7400 reporter demo-reporter-token < demo/two-nights.txt
    printf 'FINAL REPORT.*\nANCESTRY REPORT.D0303\nUNUSED\nLUCKY\n' | demo/send.py 7400 office demo-office-token

The office gets this:

    OK
    OK
    OK 3
    0 REPORT.D0303 writer=PRINT/2026-03-03T01:25:00Z written=2026-03-03T01:40:00Z
    1 LEDGER reader=PRINT/2026-03-03T01:25:00Z read=2026-03-03T01:32:00Z writer=POST/2026-03-03T01:00:00Z written=2026-03-03T01:28:00Z as=LEDGER.TMP renamed_by=POST
    2 CARDS reader=POST/2026-03-03T01:00:00Z read=2026-03-03T01:01:00Z writer=outside
    OK 2
    1 EXTRACT watched=1d last_run=2026-03-03T02:00:00Z feeds=FICHE
    1 FICHE watched=1d last_run=2026-03-03T03:00:00Z
    OK 1
    PRINT early first=POST then=PRINT count=2 margin=120s file=LEDGER read=2026-03-02T01:32:00Z

`--cycle-days` is 366 by default. `--max-quiet-days`, 4 by default, is the longest time with no new run that still counts as watching. Each variable is a list of `name:token` pairs, with commas between. Use random tokens of 16 bytes or more. There's no TLS, so keep the server on a trusted network.

## The protocol
A request is one line of words. A connection begins with `AUTH reporter TOKEN` or `AUTH office TOKEN`. Times are RFC 3339, to the microsecond. A reply is `OK`, `ERR word`, or `OK n` and then n lines. `OK n more` means that the list was cut, at 100,000 lines or at the depth that was asked for.

### Reporters

    START  job started
    READ   job started step time file
    WRITE  job started step time file
    RENAME job started step time from to
    END    job started step time

A run is known by its job and the time that it started, and numbers its reports from 1 after START. Report a read as of when the file was opened, a write as of when it was closed, and an append or an update as both. Name a generation in full, and not as `(+1)`.

Reports may come in any order, on any connection, without waiting for replies. `OK` means that the report is on disk. Send it again after `ERR down`, `ERR busy` or no reply, since a repeat is harmless.

### The office
| Request | Reply |
|-|-|
| `FINAL name`, `UNFINAL name` | Declares or withdraws a final output. `REPORT.*` covers every name that starts with `REPORT.` |
| `FINALS` | The final outputs. `unseen` marks one that no job has delivered, which may be mistyped |
| `ANCESTRY file [AT time] [DEPTH n]` | The file's version, and each read that went into it, by depth. `incomplete` marks a writer with missing reports |
| `VERSIONS file [AT time]` | The name's successive versions, latest first |
| `RUN job started [step]` | A run's reports from that step on, with the version that each read got |
| `UNUSED` | The unused jobs, each after its chain's number |
| `JOBS` | Every job, as `needed`, `unwatched`, `feeds_unwatched` or `unused`, and who reads or renames its output |
| `LUCKY [SINCE time]` | The readers that won a race, closest call first, with that read and how many there were like it |
| `GAPS` | The runs with missing reports, oldest first. They hold up UNUSED, so look here if it stays empty |
| `WAIVE job started` | Accepts that a run's missing reports will never come |

In LUCKY, the read got its version only because job `first` touched the file before job `then`, though their runs overlapped. In `early` those are the supplier and the reader, in `overwritten` the reader and the next writer, and in `contested` two writers. A rename counts as a read of its old name.

src/rejection.stet explains the errors. The server also closes the connection after `denied` (no valid sign-in), `long` (a line over 4,096 bytes), `busy`, `down` (the disk failed, is full or was too slow) and `unknown`.

## What's proved
- Given who supplied whom and how long each job was watched, a job isn't called unused if it was watched for less than a cycle, or if it feeds a final output or such a job, by a chain of any length. Gathering those facts from the reports, and printing the verdicts, is only tested. So is that every other job does get called unused.
- The time that a job is credited with lies within one stretch of watching, and after the moment that's given as its first run. Finding the stretches is only tested.
- Recording a report adds just its own write or rename to the saved changes to files, at its own time, whatever was recorded before. A repeat or a contradiction changes nothing, and only a contradiction is refused there. This takes the store's word for how its tables work.
- A query or a decision is only carried out after a sign-in as the office, and a report only after one as a reporter. Checking the token is only tested.

That no saved report is changed or removed is checked on every write.

The rest is only tested. Links, ancestries and verdicts are compared with a plain replay, on generated histories that arrive shuffled and repeated. Lucky timing has examples, and a test that runs which never overlap are never lucky. Simulations try crashes, power failures, a full disk and racing reporters. test/bank.py runs the built server through a kill and at the largest sizes.

## Size
Reports are kept on disk forever. slow/year.sh loads a year of 2,000 nightly jobs, which is 3.5 million reports. On four cores that took about 160 s, with 300 MB of disk and 130 MB of memory, and an ancestry took 60 ms. UNUSED, JOBS and LUCKY read the whole history, which took about 15 s. Reports go on being saved meanwhile.

## The code
- **main**, **access**, **talk** and **protocol** start the server, sign clients in and read their lines.
- **reports**, **runs** and **state** are what's saved, and **commands** makes the office's changes.
- **versions** finds what one read got, and **ancestry** follows that back. **links** walks all the reads, for **luck** and **survey**.
- **survey** gathers each job's facts with **finals** and **watch**, **verdicts** judges them, and **chains** groups the unused.
- **history** reads the store in batches, and **queries** and **wording** write the replies.
