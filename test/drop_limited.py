#!/usr/bin/env python3
"""Drops the largest build from a server with little memory, and kills another as it does so."""
import shutil
import sys
import tempfile
import time

sys.dont_write_bytecode = True
from helpers.referee import Client, Server, name, send_at_once

TASKS = 100_000

with tempfile.TemporaryDirectory() as folder:
    with Server(f"{folder}/whole", memory="128M"):
        assert Client().send("BUILD app 1") == "OK"
        assert send_at_once([f"TASK app {name(n, 34)} cc" for n in range(TASKS)]) == ["OK"] * TASKS

    data = shutil.copytree(f"{folder}/whole", f"{folder}/dropped")
    with Server(data, memory="128M"):
        started = time.monotonic()
        assert Client().send_all(["DROP app", "REPORT app"]) == ["OK", "ERR missing"]
        took = time.monotonic() - started
    with Server(data, memory="128M"):
        assert Client().send("REPORT app") == "ERR missing"

    for share in [0, 0.1, 0.5, 0.9]:
        data = shutil.copytree(f"{folder}/whole", f"{folder}/killed-{share}")
        with Server(data, memory="128M"):
            client = Client()
            client.socket.sendall(b"DROP app\n")
            time.sleep(took * share)
        with Server(data, memory="128M"):
            client = Client()
            report = client.send("REPORT app")
            if report != "ERR missing":
                assert report.startswith(f"OK running tasks={TASKS} "), report
                continue
            assert client.send_all(["NEXT w m", "BUILD app 2"]) == ["WAIT", "OK"]
            assert client.send("REPORT app").startswith("OK done tasks=0 ")
