#!/usr/bin/env python3
"""Drops the largest build, with the longest names, once its tasks have used all their tries."""
import sys
import tempfile
import time
from concurrent.futures import ThreadPoolExecutor
from pathlib import Path

sys.dont_write_bytecode = True
sys.path.insert(0, str(Path(__file__).parent.parent / "test"))
from referee import Client, Server

TASKS, TRIES, CONNECTIONS = 100_000, 5, 50


def name(prefix, n=0):
    return f"{prefix}{n}".rjust(200, "_")


def add_tasks(first):
    numbers = range(first, TASKS, CONNECTIONS)
    return Client().send_all([f"TASK {build} {name('t', n)} {name('k')}" for n in numbers])


def lose_attempts(worker):
    """Each NEXT loses the attempt that the one before it started."""
    lines = [f"NEXT {name('w', worker)} {name(f'm{worker}-', n % TRIES)}" for n in range(100)]
    client = Client()
    while set(client.send_all(lines)) != {"WAIT"}:
        pass


build = name("b")
with tempfile.TemporaryDirectory() as data:
    with Server(data), ThreadPoolExecutor(CONNECTIONS) as pool:
        assert Client().send(f"BUILD {build} 1") == "OK"
        assert sum(pool.map(add_tasks, range(CONNECTIONS)), []) == ["OK"] * TASKS
        list(pool.map(lose_attempts, range(CONNECTIONS)))
        assert Client().send(f"REPORT {build}").startswith(f"OK failed tasks={TASKS} published=0 ")

        started = time.monotonic()
        reply = Client().send(f"DROP {build}")
        print(f"DROP: {reply} in {time.monotonic() - started:.2f} s")
        assert reply == "OK"

    with Server(data):
        assert Client().send(f"REPORT {build}") == "ERR missing"
