#!/usr/bin/env python3
"""Runs the built server on a made-up bank: bank.py [CHAINS NIGHTS], with PROGRAM and PORT set.

Each chain has four jobs. Every tenth chain leads nowhere, and every seventh has a race.
"""
import sys
import time
from concurrent.futures import ThreadPoolExecutor

sys.dont_write_bytecode = True
from driver import DAY, FIRST_NIGHT, Client, check_after_kill, run, send_reports, timestamp

CHAINS, NIGHTS = map(int, sys.argv[1:] or [50, 40])
KINDS = ["POST", "SWAP", "SORT", "PRINT"]


def night_of(c, night):
    t = FIRST_NIGHT + night * DAY
    report = f"{'FICHE' if c % 10 == 0 else 'REPORT'}.{c}.N{night}"
    update = [("READ", f"IN.{c}"), ("READ", f"MASTER.{c}"), ("WRITE", f"TMP.{c}")]
    sort = [("READ", "PARMS"), ("READ", f"MASTER.{c}"), ("WRITE", f"SORTED.{c}")]
    render = [("READ", "PARMS"), ("READ", "FORMS"), ("READ", f"SORTED.{c}"), ("WRITE", report)]
    return (
        run(f"POST{c}", t, update)
        + run(f"SWAP{c}", t + 60, [("RENAME", f"TMP.{c}", f"MASTER.{c}")])
        + run(f"SORT{c}", t + 120, sort)
        + run(f"PRINT{c}", t + (121 if c % 7 == 0 else 180), render)
    )


def load_bank():
    began, count = time.monotonic(), 0
    for first in reversed(range(0, NIGHTS, 20)):
        nights = range(first, min(first + 20, NIGHTS))
        lines = [line for night in nights for c in range(CHAINS) for line in night_of(c, night)]
        send_reports(lines)
        count += len(lines)
    print(f"{count} reports in {time.monotonic() - began:.1f} s")
    Client("office").command("FINAL REPORT.*")


def check_findings(office):
    _, rows = office.query("UNUSED")
    dead = [f"{kind}{c}" for c in range(0, CHAINS, 10) for kind in KINDS]
    assert sorted(row[1] for row in rows) == sorted(dead)
    assert len({row[0] for row in rows}) == len(dead) // 4

    _, rows = office.query("LUCKY")
    racing = [(f"PRINT{c}", "early", f"count={NIGHTS}") for c in range(0, CHAINS, 7)]
    assert sorted((row[0], row[1], row[4]) for row in rows) == sorted(racing)

    assert office.query("JOBS")[0] == f"OK {4 * CHAINS}"
    assert office.query("GAPS")[0] == "OK 0"
    assert office.query(f"ANCESTRY REPORT.1.N{NIGHTS - 1}")[0] == f"OK {6 + 2 * NIGHTS}"
    assert office.query(f"ANCESTRY REPORT.1.N{NIGHTS - 1} BRIEF")[0] == "OK 8"


def check_survey_while_reports_arrive(office):
    """At a large size, this outlasts the store's compactions."""
    reporter, night, slowest = Client("reporter"), NIGHTS, 0
    with ThreadPoolExecutor(1) as pool:
        survey = pool.submit(office.query, "UNUSED")
        while not survey.done() and night < 2 * NIGHTS:
            for c in range(CHAINS):
                began = time.monotonic()
                reporter.command(*night_of(c, night))
                slowest = max(slowest, time.monotonic() - began)
            night += 1
        assert survey.result()[0] == f"OK {4 * len(range(0, CHAINS, 10))}"
    print(f"{night - NIGHTS} nights were reported meanwhile, with no wait over {slowest:.2f} s")


def check_survey_during_backfill(office):
    """Older nights arrive shuffled, so their writes keep taking over reads that are already saved."""
    older = [line for night in range(-8, 0) for c in range(CHAINS) for line in night_of(c, night)]
    with ThreadPoolExecutor(1) as pool:
        backfill = pool.submit(send_reports, older)
        _, rows = office.query("JOBS")
        backfill.result()
    needed = [f"{kind}{c}" for c in range(CHAINS) if c % 10 for kind in KINDS]
    assert sorted(row[0] for row in rows if row[1] == "needed") == sorted(needed)


def check_extremes(office):
    t = FIRST_NIGHT - 10 * DAY
    job, file = "J" * 64, "F" * 1023
    send_reports(run(job, t, [("WRITE", file), ("RENAME", file, "G" * 1023)]))
    assert office.query(f"VERSIONS {file}")[0] == "OK 2"

    # One more line than a reply may have.
    send_reports(run("WIDE", t, [("READ", "PARMS")] * 100_000 + [("WRITE", "WIDE.OUT")]))
    assert office.query("ANCESTRY WIDE.OUT")[0] == "OK 100000 more"
    assert office.query("ANCESTRY WIDE.OUT BRIEF")[0] == "OK 100000 more"
    assert office.query(f"RUN WIDE {timestamp(t)}")[0] == "OK 100000 more"
    assert office.query(f"RUN WIDE {timestamp(t)} 100000")[0] == "OK 3"

    # Once the wide run is an earlier night, it's left out of the brief list, which has to say so.
    send_reports(run("WIDE", t + 2 * DAY, [("READ", "WIDE.OUT"), ("WRITE", "WIDE.OUT")]))
    assert office.query("ANCESTRY WIDE.OUT")[0] == "OK 100000 more"
    assert office.query("ANCESTRY WIDE.OUT BRIEF")[0] == "OK 2 more"

    # Every line is a repeat, so BRIEF only says more once the full ancestry is too long.
    update = [("READ", "SUMS"), ("WRITE", "SUMS")]
    send_reports(run("SUM", t, [("READ", "SUMS")] * 99_997 + update) + run("SUM", t + 2 * DAY, update))
    assert office.query("ANCESTRY SUMS")[0] == "OK 100000"
    assert office.query("ANCESTRY SUMS BRIEF")[0] == "OK 2"
    send_reports(run("SUM", t + 3 * DAY, update))
    assert office.query("ANCESTRY SUMS BRIEF")[0] == "OK 2 more"

    # One run makes many parts, and numbers its reads after all of its writes.
    parts, split = [f"PART.{i}" for i in range(30_000)], []
    for i, part in enumerate(parts):
        split.append(f"READ SPLIT {timestamp(t)} {60_000 - i} {timestamp(t + 2 * i)} RAW")
        split.append(f"WRITE SPLIT {timestamp(t)} {1 + i} {timestamp(t + 2 * i + 1)} {part}")
    send_reports(split + run("JOIN", t + DAY, [("READ", p) for p in parts] + [("WRITE", "JOINED")]))
    assert office.query("ANCESTRY JOINED")[0] == "OK 60001"
    assert office.query("ANCESTRY JOINED BRIEF")[0] == "OK 60001"

    # A version that's moved aside and back again and again, and read each time.
    shuttle = [("RENAME", "TAPE", "WORK"), ("READ", "WORK"), ("RENAME", "WORK", "TAPE")]
    send_reports(run("CUT", t, [("WRITE", "TAPE")]) + run("SHUTTLE", t + 60, shuttle * 20_000))
    _, rows = office.query("VERSIONS WORK")
    assert len(rows) == 40_000 and rows[1][1] == f"writer=CUT/{timestamp(t)}"
    _, rows = office.query("JOBS")
    assert [row[4:] for row in rows if row[0] == "CUT"] == [["feeds=SHUTTLE", "moved_by=SHUTTLE"]]

    # Each of those uses of WORK is compared with another run's write, which follows them all.
    send_reports(run("SCRATCH", t + 61, [("READ", "PARMS")] * 60_000 + [("WRITE", "WORK")]))
    _, rows = office.query("LUCKY")
    assert [(row[1], row[4]) for row in rows if row[0] == "SHUTTLE"] == [("overwritten", "count=40000")]


check_after_kill(
    NIGHTS - 1,
    load_bank,
    [check_findings, check_survey_while_reports_arrive, check_survey_during_backfill, check_extremes],
)
