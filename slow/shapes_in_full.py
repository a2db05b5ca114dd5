#!/usr/bin/env python3
"""Does as test/shapes.py, with a chain too and the longest names, and runs each build to its end."""
import sys
import tempfile
import time
from pathlib import Path

sys.dont_write_bytecode = True
sys.path.insert(0, str(Path(__file__).parent.parent / "test"))
from referee import Client, Server
from shapes import CHAIN, FAN_IN, FAN_OUT, TASKS, fail_and_revive, timed

build = "b" * 200
for shape in [CHAIN, FAN_OUT, FAN_IN]:
    width = 9 if shape is FAN_IN else 200  # A link's needs have to fit in one line.
    with tempfile.TemporaryDirectory() as data:
        fail_and_revive(data, shape, build, [f"{n}".rjust(width, "_") for n in range(TASKS)])
        with Server(data):
            client, started = Client(), time.monotonic()
            while (reply := client.send("NEXT w m")) != "WAIT":
                assert client.send(f"PUBLISH {reply.split()[1]} out") == "PUBLISHED"
            print(f"  the rest of the build: {time.monotonic() - started:.2f} s")
            report = timed(client, f"REPORT {build}")
            assert report.startswith(f"OK done tasks={TASKS} published={TASKS} failed=0 "), report
            assert timed(client, f"DROP {build}") == "OK"
