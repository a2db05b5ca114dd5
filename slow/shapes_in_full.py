#!/usr/bin/env python3
"""Does as test/shapes.py, with a chain too and the longest names, and runs each build to its end."""
import sys
import tempfile
from pathlib import Path

sys.dont_write_bytecode = True
sys.path.insert(0, str(Path(__file__).parent.parent / "test"))
from helpers.referee import Client, Server, padded, timed
from helpers.shapes import CHAIN, FAN_IN, FAN_OUT, TASKS, fail_and_revive

build = "b" * 200
for shape in [CHAIN, FAN_OUT, FAN_IN]:
    width = 9 if shape is FAN_IN else 200  # A link's needs have to fit in one line.
    with tempfile.TemporaryDirectory() as data:
        fail_and_revive(data, shape, build, [padded(n, width) for n in range(TASKS)])
        with Server(data):
            client = Client()
            with timed("the rest of the build"):
                while (reply := client.send("NEXT w m")) != "WAIT":
                    assert client.send(f"PUBLISH {reply.split()[1]} out") == "PUBLISHED"
            report = client.send_timed(f"REPORT {build}")
            assert report.startswith(f"OK done tasks={TASKS} published={TASKS} failed=0 "), report
            assert client.send_timed(f"DROP {build}") == "OK"
