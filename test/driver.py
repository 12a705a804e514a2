"""What the scripts share for driving the built server. They need PROGRAM and PORT set."""
import os
import random
import socket
import subprocess
import time
from concurrent.futures import ThreadPoolExecutor

PORT = int(os.environ["PORT"])
TOKENS = {"reporter": "reporter-0123456789abcdef", "office": "office-0123456789abcdef"}
FIRST_NIGHT = 1_577_840_400  # 2020-01-01T01:00:00Z
DAY = 86_400


def start_server(cycle_days):
    server = subprocess.Popen(
        [os.environ["PROGRAM"], "--listen", f"127.0.0.1:{PORT}", "--cycle-days", str(cycle_days)],
        env=os.environ
        | {"REPORTER_TOKENS": f"z:{TOKENS['reporter']}", "OFFICE_TOKENS": f"o:{TOKENS['office']}"},
        stdout=subprocess.PIPE,
    )
    assert server.stdout.readline().startswith(b"listening"), "the server didn't start"
    return server


class Client:
    def __init__(self, role):
        self.socket = socket.create_connection(("127.0.0.1", PORT), timeout=600)
        self.replies = self.socket.makefile()
        self.command(f"AUTH {role} {TOKENS[role]}")

    def command(self, *lines):
        self.socket.sendall("".join(f"{line}\n" for line in lines).encode())
        for line in lines:
            reply = self.replies.readline()
            assert reply == "OK\n", f"{line} gave {reply!r}"

    def query(self, line):
        began = time.monotonic()
        self.socket.sendall(f"{line}\n".encode())
        heading = self.replies.readline().strip()
        assert heading.startswith("OK "), f"{line} gave {heading!r}"
        rows = [self.replies.readline().split() for _ in range(int(heading.split()[1]))]
        print(f"{line[:40]}: {heading} in {time.monotonic() - began:.2f} s")
        return heading, rows


def timestamp(seconds):
    return time.strftime("%Y-%m-%dT%H:%M:%SZ", time.gmtime(seconds))


def run(job, started, actions):
    """Returns the reports of a run that takes a second for each step."""
    lines = [f"START {job} {timestamp(started)}"]
    for step, (verb, *files) in enumerate(actions + [("END",)], 1):
        at = timestamp(started + step)
        lines.append(" ".join([verb, job, timestamp(started), str(step), at, *files]))
    return lines


def send_reports(lines, connections=4):
    """Sends the lines in a random order, over several connections at once."""
    random.Random(1).shuffle(lines)

    def send(share):
        client = Client("reporter")
        for at in range(0, len(share), 1000):
            client.command(*share[at : at + 1000])

    with ThreadPoolExecutor(connections) as pool:
        list(pool.map(send, [lines[i::connections] for i in range(connections)]))
