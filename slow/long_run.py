#!/usr/bin/env python3
"""Asks about a task that keeps updating one file: long_run.py UPDATES, with PROGRAM and PORT set.

It has to cost about the same whether the task stays up or is restarted daily.
"""
import sys
from pathlib import Path

sys.dont_write_bytecode = True
sys.path.insert(0, str(Path(__file__).parent.parent / "test"))
from driver import DAY, NEW_YEAR, ask_fresh_server, load_history, run, timestamp

END = NEW_YEAR + 10 * int(sys.argv[1])


def task(started, ended):
    name, step = f"STC {timestamp(started)}", 1
    yield f"START {name}"
    for at in range(started, ended, 10):
        yield f"READ {name} {step} {timestamp(at)} LOG"
        yield f"WRITE {name} {step + 1} {timestamp(at + 1)} LOG"
        step += 2
    yield f"END {name} {step} {timestamp(ended - 8)}"


def answers(run_length):
    runs = [task(t, min(t + run_length, END)) for t in range(NEW_YEAR, END, run_length)]
    load_history(runs + [run("P", END, [("READ", "LOG"), ("WRITE", "OUT")])], "FINAL OUT")
    return [ask_fresh_server(line) for line in ["UNUSED", "LUCKY"]]


for one_run, restarted in zip(answers(END - NEW_YEAR), answers(DAY)):
    assert one_run.heading == restarted.heading == "OK 0"
    assert one_run.seconds < 2 * restarted.seconds, "it took too long"
    assert one_run.megabytes < 2 * restarted.megabytes, "it took too much memory"
