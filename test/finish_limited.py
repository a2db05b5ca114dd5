#!/usr/bin/env python3
"""Gives a server with little memory all the small builds that it takes, and runs them all."""
import sys
import tempfile

sys.dont_write_bytecode = True
from helpers.referee import Client, Server, send_until_refused
from helpers.workers import publish_all


def add_build(build, tasks):
    """Returns how many of the tasks were accepted."""
    if Client().send(f"BUILD {build} 0") != "OK":
        return 0
    return send_until_refused([f"TASK {build} {task}" for task in tasks], connections=20)


with tempfile.TemporaryDirectory() as data, Server(data, memory="128M"):
    tasks, counts = [f"src/module/part{n}.o cc" for n in range(2_000)], []
    while len(counts) < 200 and set(counts) <= {len(tasks)}:
        counts.append(add_build(f"b{len(counts)}", tasks))

    print(sum(counts), "tasks were accepted")
    assert sum(counts) >= 100_000 and publish_all(output_size=71) == sum(counts)
    client = Client()
    for n, count in enumerate(counts):
        if count > 0:
            assert client.send(f"REPORT b{n}").startswith(f"OK done tasks={count} ")
            assert client.send(f"DROP b{n}") == "OK"
