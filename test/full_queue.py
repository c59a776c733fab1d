#!/usr/bin/env python3
"""Fills the built server to its limits over real sockets, with several groups submitting at once.

It then checks the rules against the listing alone, that a kill loses nothing, that a start in
another time zone plans it all again, and that README.md's steps restore a backup.
"""
import collections
import os
import socket
import subprocess
import time
from concurrent.futures import ThreadPoolExecutor
from datetime import datetime, timedelta, timezone

PORT = int(os.environ["PORT"])
GROUPS = [f"group-{n}" for n in range(20)]
RUNS_PER_GROUP = 100
PERIODS = 200
CHOICES = ["day", "night", "either"]


def token(group):
    return f"{group}-0123456789abcdef"


def start_server(zone="UTC"):
    tokens = ",".join(f"{group}:{token(group)}" for group in GROUPS + ["facility"])
    server = subprocess.Popen(
        [os.environ["PROGRAM"], "--listen", f"127.0.0.1:{PORT}"],
        env={**os.environ, "TOKENS": tokens, "TZ": zone},
        stdout=subprocess.PIPE,
    )
    assert server.stdout.readline().startswith(b"listening")
    return server


def stop(server):
    server.terminate()
    assert server.wait(timeout=10) == 0


class Caller:
    def __init__(self, group):
        self.stream = socket.create_connection(("127.0.0.1", PORT), timeout=60).makefile("rw")
        self.ok(f"LOGIN {token(group)}")

    def send(self, request):
        """Returns the reply's first line, and the lines of its listing."""
        print(request, file=self.stream, flush=True)
        head = self.stream.readline().strip()
        count = int(head.split()[1]) if head.endswith((" line", " lines")) else 0
        return head, [self.stream.readline().strip() for _ in range(count)]

    def ok(self, request):
        head, lines = self.send(request)
        assert head.startswith("OK"), (request, head)
        return lines

    def draft(self, number):
        """One run in five is long, with as many experiments as a tube can have. The choices rotate."""
        self.ok(f"TUBE {number:040} d2o")
        for experiment in ["hsqc"] + ["dept"] * 29 if number % 5 == 0 else ["cosy"]:
            self.ok(f"ADD {experiment}")
        self.ok(f"WHEN {CHOICES[number % 3]}")


def submit_runs(group):
    caller = Caller(group)
    for number in range(RUNS_PER_GROUP):
        caller.draft(number)
        while True:
            caller.ok("OFFER")
            head, _ = caller.send("CONFIRM")
            if head.startswith("OK"):
                break
            assert head.startswith("ERR changed "), head


def span(line):
    times = [word for word in line.split() if word.startswith(("start=", "finish=", "end="))]
    return [datetime.fromisoformat(word.split("=")[1]) for word in times]


def check_rules(queue, maintenance):
    assert len({line.split()[1] for line in queue}) == len(GROUPS) * RUNS_PER_GROUP == len(queue)
    busy = sorted(span(line) for line in queue + maintenance)
    assert all(earlier[1] <= later[0] for earlier, later in zip(busy, busy[1:]))

    daytime = collections.Counter()
    for line in queue:
        start, finish = span(line)
        minutes = (finish - start) // timedelta(minutes=1)
        shift, choice = line.split()[4], CHOICES[int(line.split("tube=")[1]) % 3]
        assert choice in (shift, "either") if minutes <= 30 else shift == "night", line
        into_shift = ((start.hour - (8 if shift == "day" else 20)) * 60 + start.minute) % (24 * 60)
        assert into_shift + minutes <= 12 * 60, line
        if shift == "day":
            daytime[line.split()[2], start.date()] += minutes
    assert max(daytime.values()) <= 120


def check_copies(caller, queue):
    """A copy for the same tube is just what STATUS shows."""
    for line in queue:
        run, label = line.split()[1], line.split("tube=")[1]
        assert caller.ok(f"COPY {run} {label} d2o") == caller.ok(f"STATUS {run}")[1:], line


def timed(what, action, limit=float("inf")):
    began = time.monotonic()
    result = action()
    seconds = time.monotonic() - began
    print(f"{what}: {seconds:.3f} s", flush=True)
    assert seconds < limit, what
    return result


server = start_server()
try:
    # The first period lasts a day, so that no run begins during the test.
    facility, now = Caller("facility"), datetime.now(timezone.utc)
    periods = [(now + timedelta(minutes=2), now + timedelta(days=1))]
    for n in range(2, PERIODS + 1):
        periods.append((now + timedelta(hours=17 * n), now + timedelta(hours=17 * n + 1)))
    for start, end in periods:
        facility.ok(f"CLOSE {start:%Y-%m-%dT%H:%M} {end:%Y-%m-%dT%H:%M} {'x' * 80}")

    with ThreadPoolExecutor(3) as pool:
        timed("filling the queue", lambda: list(pool.map(submit_runs, GROUPS)))

    facility.draft(0)
    assert facility.send("OFFER")[0].startswith("ERR full ")
    timed("one cancellation", lambda: facility.ok("CANCEL 1"))
    # An offer plans the whole queue as a change does, but doesn't wait for the disk.
    timed("one offer", lambda: facility.ok("OFFER"), limit=1)
    timed("one confirmation", lambda: facility.ok("CONFIRM"))
    queue = timed("the listing", lambda: facility.ok("QUEUE"))
    check_rules(queue, facility.ok("MAINTENANCE"))

    server.kill()
    server.wait()
    server = timed("a restart", start_server)
    facility = Caller("facility")
    timed("copying every run", lambda: check_copies(facility, queue))
    assert facility.ok("QUEUE") == queue
    stop(server)
    subprocess.run("cp -a data backup", shell=True, check=True)

    server = timed("a start in another time zone", lambda: start_server("LAB-5:45"))
    facility = Caller("facility")
    check_rules(facility.ok("QUEUE"), facility.ok("MAINTENANCE"))
    timed("one reopening", lambda: facility.ok("REOPEN 1"))
    stop(server)

    subprocess.run("mv data data-before-restore && cp -a backup data", shell=True, check=True)
    server = start_server()
    assert Caller("facility").ok("QUEUE") == queue
    stop(server)
finally:
    server.kill()
