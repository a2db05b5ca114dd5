#!/usr/bin/env python3
"""Drops the largest build, with the longest names, once its tasks have used all 20 tries."""
import sys
import tempfile
from concurrent.futures import ThreadPoolExecutor
from pathlib import Path

sys.dont_write_bytecode = True
sys.path.insert(0, str(Path(__file__).parent.parent / "test"))
from referee import Client, Server
from shapes import timed

TASKS, ROUNDS, TRIES, CONNECTIONS = 100_000, 4, 5, 50


def name(prefix, n=0):
    return f"{prefix}{n}".rjust(200, "_")


def add_tasks(first):
    numbers = range(first, TASKS, CONNECTIONS)
    return Client().send_all([f"TASK {build} {name('t', n)} {name('k')}" for n in numbers])


def retry_tasks(first):
    numbers = range(first, TASKS, CONNECTIONS)
    return Client().send_all([f"RETRY {build} {name('t', n)}" for n in numbers])


def lose_attempts(worker, round):
    """Each NEXT loses the attempt that the one before it started."""
    machines = [name(f"m{worker}-{round}-", n % TRIES) for n in range(100)]
    lines = [f"NEXT {name('w', worker)} {machine}" for machine in machines]
    client = Client()
    while set(client.send_all(lines)) != {"WAIT"}:
        pass


build = name("b")
with tempfile.TemporaryDirectory() as data:
    with Server(data) as server, ThreadPoolExecutor(CONNECTIONS) as pool:
        assert Client().send(f"BUILD {build} 1") == "OK"
        assert sum(pool.map(add_tasks, range(CONNECTIONS)), []) == ["OK"] * TASKS
        for round in range(ROUNDS):
            list(pool.map(lose_attempts, range(CONNECTIONS), [round] * CONNECTIONS))
            report = timed(Client(), f"REPORT {build}")
            assert report.startswith(f"OK failed tasks={TASKS} published=0 "), report
            reply = "OK" if round < ROUNDS - 1 else "ERR full"
            assert sum(pool.map(retry_tasks, range(CONNECTIONS)), []) == [reply] * TASKS

        assert timed(Client(), f"DROP {build}") == "OK"
        print(*(line for line in open(f"/proc/{server.pid}/status") if "VmHWM" in line), end="")

    with Server(data):
        assert Client().send(f"REPORT {build}") == "ERR missing"
