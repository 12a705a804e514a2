#!/usr/bin/env python3
"""Asks about jobs that all take one lock by renaming it: locks.py [JOBS NIGHTS], with PROGRAM and
PORT set. JOBS is a multiple of 50.
"""
import sys

sys.dont_write_bytecode = True
from driver import DAY, NEW_YEAR, ask_fresh_server, load_history, run, timestamp

JOBS, NIGHTS = map(int, sys.argv[1:] or [400, 50])


def runs_reading(inputs_of, held_as=lambda j: "LOCK.HELD"):
    for night in range(NIGHTS):
        for j in range(JOBS):
            work = [("READ", file) for file in inputs_of(j)] + [("WRITE", f"OUT.{j}")]
            take, free = ("RENAME", "LOCK.FREE", held_as(j)), ("RENAME", held_as(j), "LOCK.FREE")
            yield run(f"J{j}", NEW_YEAR + night * DAY + 10 * j, [take, *work, free])


def check(line, heading, walks=1):
    answer = ask_fresh_server(line)
    assert answer.heading == heading
    reply_megabytes = sum(len(word) + 1 for row in answer.rows for word in row) / 2**20
    assert answer.megabytes < 500 + 2 * reply_megabytes, "it took too much memory"
    assert answer.seconds < 30 * walks, "it took too long"
    return answer.rows


def check_jobs_that_read_the_lock():
    load_history(runs_reading(lambda j: ["LOCK.HELD"]), "FINAL OUT.49")
    everyone = [f"J{j}" for j in range(JOBS)]
    check("UNUSED", "OK 0")

    others = ",".join(everyone[1:])
    assert check("JOBS", f"OK {JOBS}")[0][4:] == [f"feeds={others}", f"moved_by={others}"]

    version = ["writer=outside", "as=LOCK.FREE", f"renamed_by={','.join(everyone)}"]
    assert check("ANCESTRY OUT.49 BRIEF", "OK 2")[1][4:] == version
    last_start = timestamp(NEW_YEAR + (NIGHTS - 1) * DAY + 490)
    assert check(f"RUN J49 {last_start}", "OK 6")[2][4:] == version

    changes = 2 * JOBS * NIGHTS
    check("VERSIONS LOCK.FREE", "OK 100000 more" if changes > 100_000 else f"OK {changes}")


def check_jobs_in_chains():
    load_history(runs_reading(lambda j: [f"OUT.{j - 1}" if j % 50 else "CARDS"]), "FINAL OUT.49")
    rows = check("UNUSED", f"OK {JOBS - 50}")
    assert [row[1] for row in rows] == [f"J{j}" for j in range(50, JOBS)]


def check_every_request():
    """The lock is final, has a name for each job, and is behind each night of a master file."""
    runs = runs_reading(lambda j: [f"LOCK.{j}", f"OUT.{(j - 1) % JOBS}"], lambda j: f"LOCK.{j}")
    load_history(runs, "FINAL LOCK.*")
    is_cut = 2 * JOBS * NIGHTS >= 100_000
    check(f"ANCESTRY OUT.{JOBS - 1} BRIEF", f"OK {2 * JOBS + 1}" + " more" * is_cut)
    check("ANCESTRY OUT.49 DEPTH 2", "OK 5 more")
    check("VERSIONS LOCK.49", f"OK {2 * NIGHTS}")
    check("JOBS", f"OK {JOBS}", walks=2)  # One finds who delivered the lock, and one who used it.
    check("FINALS", "OK 1")
    check("GAPS", "OK 0")
    check("LUCKY", "OK 0")


check_jobs_that_read_the_lock()
check_jobs_in_chains()
check_every_request()
