#!/usr/bin/env python3
"""Times the largest build, with the longest names and nearly all of the server's needs.

Every other task needs the first twenty, whose last tries are all presumed dead by one patrol.
"""
import sys
import tempfile
import time
from pathlib import Path

sys.dont_write_bytecode = True
sys.path.insert(0, str(Path(__file__).parent.parent / "test"))
from referee import Client, Server, send_at_once
from shapes import TASKS, timed

ROOTS = 20

build = "b" * 200
names = [f"{n}".rjust(200, "_") for n in range(TASKS)]
with tempfile.TemporaryDirectory() as data:
    with Server(data, "--timeout", "10m"):
        client = Client()
        requests = [f"BUILD {build} 1"] + [f"TASK {build} {name} cc" for name in names[:ROOTS]]
        assert set(client.send_all(requests)) == {"OK"}
        roots = " ".join(names[:ROOTS])
        requests = [f"TASK {build} {name} ld {roots}" for name in names[ROOTS:]]
        assert set(send_at_once(requests)) == {"OK"}
        tries = client.send_all([f"NEXT w{w} m{w}-{n}" for w in range(ROOTS) for n in range(5)])

    started = time.monotonic()
    with Server(data, "--timeout", "5s") as server:
        print(f"  restart: {time.monotonic() - started:.2f} s")
        client, longest = Client(), 0
        for _ in range(300):
            started = time.monotonic()
            assert client.send("BUILD other 1") == "OK"
            longest = max(longest, time.monotonic() - started)
            if client.send(f"STATUS {build} {names[-1]}") == "OK skipped":
                break
            time.sleep(0.1)
        print(f"  the patrol: {longest:.2f} s")
        report = timed(client, f"REPORT {build}")
        assert report.startswith(f"OK failed tasks={TASKS} published=0 failed={ROOTS} "), report

        assert timed(client, f"RETRY {build} {names[1]}") == "OK"
        assert timed(client, f"PUBLISH {tries[0].split()[1]} out") == "PUBLISHED"
        assert client.send(f"STATUS {build} {names[-1]}") == "OK skipped"
        assert timed(client, f"DROP {build}") == "OK"
        print(*(line for line in open(f"/proc/{server.pid}/status") if "VmHWM" in line), end="")
