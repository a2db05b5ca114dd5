#!/usr/bin/env python3
"""Drops large builds from servers that have been given all that they'll take."""
import sys
import tempfile
from pathlib import Path

sys.dont_write_bytecode = True
sys.path.insert(0, str(Path(__file__).parent.parent / "test"))
from referee import Client, Server, name, send_until_refused
from shapes import TASKS, timed

with tempfile.TemporaryDirectory() as data, Server(data, memory="256M"):
    for build in range(10):
        Client().send(f"BUILD b{build} 1")
        tasks = [f"TASK b{build} {str(n).rjust(150, '_')} cc" for n in range(TASKS)]
        if send_until_refused(tasks) < TASKS:
            break
    client = Client()
    assert timed(client, "DROP b0") == "OK"
    requests = ["BUILD new 1"] + [f"TASK new {name(n, 150)} cc" for n in range(1_000)]
    assert set(client.send_all(requests)) == {"OK"}

with tempfile.TemporaryDirectory() as data, Server(data, memory="1G"):
    client, names = Client(), [name(n, 100) for n in range(TASKS)]
    requests = ["BUILD app 1"] + [f"TASK app {root} cc" for root in names[:20]]
    assert set(client.send_all(requests)) == {"OK"}
    roots = " ".join(names[:20])
    print(send_until_refused([f"TASK app {task} ld {roots}" for task in names[20:]]), "accepted")
    assert timed(client, "DROP app") == "OK"
