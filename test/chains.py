#!/usr/bin/env python3
"""Asks LUCKY WITHIN about deep chains of waits: chains.py [CHAINS NIGHTS], with PROGRAM and PORT set.

Each chain has 50 jobs, and each job waits for three, in its own chain and in others. It reads the
output of the job before it and of the chain's first, and the rates, which nobody waits for.
"""
import sys
import time
from concurrent.futures import ThreadPoolExecutor

sys.dont_write_bytecode = True
from driver import DAY, FIRST_NIGHT, Client, check_after_kill, run, send_reports, timestamp

CHAINS, NIGHTS = map(int, sys.argv[1:] or [40, 10])
DEPTH = 50
PLACES = [(c, depth) for depth in range(DEPTH) for c in range(CHAINS)]


def job(c, depth):
    """The first job of a chain follows the last, from the night before."""
    return f"JOB.{c % CHAINS}.{depth % DEPTH}"


def declare_waits(office):
    for c, depth in PLACES:
        others = " ".join(job(c + step, depth - 1) for step in [0, 1, 7])
        office.command(f"WAIT {job(c, depth)} {timestamp(FIRST_NIGHT)} {others}")


def runs_of(night):
    t = FIRST_NIGHT + night * DAY
    yield run("RATES", t, [("WRITE", "RATES")])
    for c, depth in PLACES:
        reads = [("READ", file) for file in [job(c, depth - 1), job(c, 0), "RATES"]]
        yield run(job(c, depth), t + 120 * (depth + 1), reads + [("WRITE", job(c, depth))])


def load_nights_and_waits():
    for first in range(0, NIGHTS, 10):
        nights = range(first, min(first + 10, NIGHTS))
        send_reports([line for night in nights for lines in runs_of(night) for line in lines])
    declare_waits(Client("office"))


def check_findings(office):
    assert office.query("LUCKY")[0] == "OK 0"

    _, rows = office.query("LUCKY WITHIN 120")
    early = [
        (job(c, depth), "early", "first=RATES", f"count={NIGHTS}", f"slack={120 * depth + 118}s")
        for c, depth in PLACES
    ]
    assert sorted((row[0], row[1], row[2], row[4], row[8]) for row in rows) == sorted(early)

    # A whole day takes in the next night's rates, which don't wait for their readers.
    _, rows = office.query("LUCKY WITHIN 1440")
    assert len(rows) == 2 * len(PLACES)
    assert all("first=RATES" in row or "then=RATES" in row for row in rows)


def check_while_reports_arrive(office):
    """Runs that report meanwhile waited too, so they add no lines."""
    reporter, count, slowest = Client("reporter"), 0, 0
    arriving = (lines for night in range(NIGHTS, 2 * NIGHTS) for lines in runs_of(night))
    asked = time.monotonic()
    with ThreadPoolExecutor(1) as pool:
        answer = pool.submit(office.query, "LUCKY WITHIN 120")
        for lines in arriving:
            began = time.monotonic()
            reporter.command(*lines)
            slowest, count = max(slowest, time.monotonic() - began), count + 1
            if answer.done():
                break
        assert answer.result()[0] == f"OK {len(PLACES)}"
    assert time.monotonic() - asked < 60
    print(f"{count} runs were reported meanwhile, with no wait over {slowest:.2f} s")


def check_longest_list(office):
    names = [f"{i:03}" for i in range(1_000)]
    office.command(f"WAIT LAST {timestamp(FIRST_NIGHT)} {' '.join(reversed(names))}")
    assert office.query("WAITS LAST")[1] == [[timestamp(FIRST_NIGHT), *names]]


check_after_kill(
    NIGHTS - 1,
    load_nights_and_waits,
    [check_findings, check_while_reports_arrive, check_longest_list],
)
