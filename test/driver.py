"""What the scripts share for driving the built server. They need PROGRAM and PORT set."""
import os
import random
import shutil
import socket
import subprocess
import time
from collections import namedtuple
from concurrent.futures import ThreadPoolExecutor
from itertools import chain, islice
from pathlib import Path

PORT = int(os.environ["PORT"])
TOKENS = {"reporter": "reporter-0123456789abcdef", "office": "office-0123456789abcdef"}
FIRST_NIGHT = 1_577_840_400  # 2020-01-01T01:00:00Z
NEW_YEAR = 1_735_689_600  # 2025-01-01T00:00:00Z
DAY = 86_400


def start_server(cycle_days):
    server = subprocess.Popen(
        [os.environ["PROGRAM"], "--listen", f"127.0.0.1:{PORT}", "--cycle-days", str(cycle_days)],
        env=os.environ
        | {"REPORTER_TOKENS": f"z:{TOKENS['reporter']}", "OFFICE_TOKENS": f"o:{TOKENS['office']}"},
        stdout=subprocess.PIPE,
    )
    assert server.stdout.readline().startswith(b"listening"), "the server didn't start"
    return server


class Client:
    def __init__(self, role):
        self.socket = socket.create_connection(("127.0.0.1", PORT), timeout=600)
        self.replies = self.socket.makefile()
        self.command(f"AUTH {role} {TOKENS[role]}")

    def command(self, *lines):
        self.socket.sendall("".join(f"{line}\n" for line in lines).encode())
        for line in lines:
            reply = self.replies.readline()
            assert reply == "OK\n", f"{line} gave {reply!r}"

    def query(self, line):
        began = time.monotonic()
        self.socket.sendall(f"{line}\n".encode())
        heading = self.replies.readline().strip()
        assert heading.startswith("OK "), f"{line} gave {heading!r}"
        rows = [self.replies.readline().split() for _ in range(int(heading.split()[1]))]
        print(f"{line[:40]}: {heading} in {time.monotonic() - began:.2f} s")
        return heading, rows


def timestamp(seconds):
    return time.strftime("%Y-%m-%dT%H:%M:%SZ", time.gmtime(seconds))


def run(job, started, actions):
    """Returns the reports of a run that takes a second for each step."""
    lines = [f"START {job} {timestamp(started)}"]
    for step, (verb, *files) in enumerate(actions + [("END",)], 1):
        at = timestamp(started + step)
        lines.append(" ".join([verb, job, timestamp(started), str(step), at, *files]))
    return lines


def send_reports(lines, connections=4):
    """Sends the lines in a random order, over several connections at once."""
    random.Random(1).shuffle(lines)

    def send(share):
        client = Client("reporter")
        for at in range(0, len(share), 1000):
            client.command(*share[at : at + 1000])

    with ThreadPoolExecutor(connections) as pool:
        list(pool.map(send, [lines[i::connections] for i in range(connections)]))


def check_after_kill(cycle_days, load, checks):
    """Calls `load` and kills the server. Then makes each check on a new one, and stops that."""
    server = start_server(cycle_days)
    try:
        load()
        server.kill()
        server.wait()

        server = start_server(cycle_days)
        office = Client("office")
        for check in checks:
            check(office)
        server.terminate()
        assert server.wait(30) == 0, "the server didn't stop cleanly"
    finally:
        server.kill()


def load_history(runs, *commands):
    """Replaces the data with these runs' reports, sent in order, and the office's commands."""
    shutil.rmtree("data", ignore_errors=True)
    server = start_server(7)
    try:
        reporter, lines = Client("reporter"), chain.from_iterable(runs)
        while batch := list(islice(lines, 5000)):
            reporter.command(*batch)
        Client("office").command(*commands)
    finally:
        server.terminate()
        server.wait()


Answer = namedtuple("Answer", "heading rows seconds megabytes")


def ask_fresh_server(line):
    """Also gives the server's processor time, which other load barely changes, and peak memory."""
    server = start_server(7)
    try:
        office, process = Client("office"), Path(f"/proc/{server.pid}")

        def ticks():
            return sum(map(int, (process / "stat").read_text().split()[13:15]))

        before = ticks()
        heading, rows = office.query(line)
        seconds = (ticks() - before) / os.sysconf("SC_CLK_TCK")
        megabytes = int((process / "status").read_text().split("VmHWM:")[1].split()[0]) // 1024
        print(f"  {seconds:.1f} s of work, and {megabytes} MB")
        return Answer(heading, rows, seconds, megabytes)
    finally:
        server.terminate()
        server.wait()
