#!/usr/bin/env python3
"""Checks that a build takes 100,000 tasks and refuses one more, even after a restart."""
import sys
import tempfile

sys.dont_write_bytecode = True
from helpers.referee import Client, Server, send_at_once

TASKS = 100_000

with tempfile.TemporaryDirectory() as data:
    with Server(data):
        assert Client().send("BUILD app 1") == "OK"
        assert send_at_once([f"TASK app t{n} cc" for n in range(TASKS)]) == ["OK"] * TASKS
        assert Client().send("TASK app extra cc") == "ERR full"

    with Server(data):
        client = Client()
        assert client.send("TASK app extra cc") == "ERR full"
        assert client.send("REPORT app").startswith(f"OK running tasks={TASKS} ")

        # A repeated task isn't another one, and the limit is for each build.
        assert client.send_all(["TASK app t0 cc", "BUILD ap 1", "TASK ap extra cc"]) == ["OK"] * 3
        assert client.send_all(["DROP app", "BUILD app 1", "TASK app extra cc"]) == ["OK"] * 3
        assert client.send("REPORT app").startswith("OK running tasks=1 ")
