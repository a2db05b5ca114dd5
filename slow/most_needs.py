#!/usr/bin/env python3
"""Times the largest build, with the longest names and nearly all of the server's needs.

Every other task needs the first twenty, whose last tries are all presumed dead by one patrol.
"""
import sys
import tempfile
import time
from pathlib import Path

sys.dont_write_bytecode = True
sys.path.insert(0, str(Path(__file__).parent.parent / "test"))
from helpers.referee import Client, Server, padded, print_peak_memory, send_at_once

TASKS, ROOTS = 100_000, 20

build = "b" * 200
names = [padded(n) for n in range(TASKS)]
with tempfile.TemporaryDirectory() as data:
    with Server(data, "--timeout", "10m"):
        client = Client()
        requests = [f"BUILD {build} 1"] + [f"TASK {build} {name} cc" for name in names[:ROOTS]]
        assert set(client.send_all(requests)) == {"OK"}
        roots = " ".join(names[:ROOTS])
        requests = [f"TASK {build} {name} ld {roots}" for name in names[ROOTS:]]
        assert set(send_at_once(requests)) == {"OK"}
        tries = client.send_all([f"NEXT w{w} m{w}-{n}" for w in range(ROOTS) for n in range(5)])

    with Server(data, "--timeout", "5s", times_start=True) as server:
        client, longest = Client(), 0
        for _ in range(300):
            started = time.monotonic()
            assert client.send("BUILD other 1") == "OK"
            longest = max(longest, time.monotonic() - started)
            if client.send(f"STATUS {build} {names[-1]}") == "OK skipped":
                break
            time.sleep(0.1)
        print(f"  the patrol: {longest:.2f} s")
        report = client.send_timed(f"REPORT {build}")
        assert report.startswith(f"OK failed tasks={TASKS} published=0 failed={ROOTS} "), report

        assert client.send_timed(f"RETRY {build} {names[1]}") == "OK"
        assert client.send_timed(f"PUBLISH {tries[0].split()[1]} out") == "PUBLISHED"
        assert client.send(f"STATUS {build} {names[-1]}") == "OK skipped"
        assert client.send_timed(f"DROP {build}") == "OK"
        print_peak_memory(server)
