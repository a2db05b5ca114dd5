#!/usr/bin/env python3
"""Drops large builds from servers that have been given all that they'll take."""
import sys
import tempfile
from pathlib import Path

sys.dont_write_bytecode = True
sys.path.insert(0, str(Path(__file__).parent.parent / "test"))
from helpers.referee import Client, Server, name, padded, send_until_refused

TASKS = 100_000

with tempfile.TemporaryDirectory() as data, Server(data, memory="256M"):
    for build in range(10):
        Client().send(f"BUILD b{build} 1")
        tasks = [f"TASK b{build} {padded(n, 150)} cc" for n in range(TASKS)]
        if send_until_refused(tasks) < TASKS:
            break
    client = Client()
    assert client.send_timed("DROP b0") == "OK"
    requests = ["BUILD new 1"] + [f"TASK new {name(n, 150)} cc" for n in range(1_000)]
    assert set(client.send_all(requests)) == {"OK"}

with tempfile.TemporaryDirectory() as data, Server(data, memory="1G"):
    client, names = Client(), [name(n, 100) for n in range(TASKS)]
    requests = ["BUILD app 1"] + [f"TASK app {root} cc" for root in names[:20]]
    assert set(client.send_all(requests)) == {"OK"}
    roots = " ".join(names[:20])
    print(send_until_refused([f"TASK app {task} ld {roots}" for task in names[20:]]), "accepted")
    assert client.send_timed("DROP app") == "OK"
