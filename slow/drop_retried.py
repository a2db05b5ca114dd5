#!/usr/bin/env python3
"""Drops the largest build, with the longest names, once its tasks have used all 20 tries."""
import sys
import tempfile
from concurrent.futures import ThreadPoolExecutor
from pathlib import Path

sys.dont_write_bytecode = True
sys.path.insert(0, str(Path(__file__).parent.parent / "test"))
from helpers.referee import Client, Server, padded, print_peak_memory, send_at_once

TASKS, ROUNDS, TRIES, WORKERS = 100_000, 4, 5, 50


def lose_attempts(worker, round):
    """Each NEXT loses the attempt that the one before it started."""
    machines = [padded(f"m{worker}-{round}-{n % TRIES}") for n in range(100)]
    lines = [f"NEXT {padded(f'w{worker}')} {machine}" for machine in machines]
    client = Client()
    while set(client.send_all(lines)) != {"WAIT"}:
        pass


build, kind, tasks = padded("b"), padded("k"), [padded(f"t{n}") for n in range(TASKS)]
with tempfile.TemporaryDirectory() as data:
    with Server(data) as server, ThreadPoolExecutor(WORKERS) as pool:
        assert Client().send(f"BUILD {build} 1") == "OK"
        assert send_at_once([f"TASK {build} {task} {kind}" for task in tasks]) == ["OK"] * TASKS
        for round in range(ROUNDS):
            list(pool.map(lose_attempts, range(WORKERS), [round] * WORKERS))
            report = Client().send_timed(f"REPORT {build}")
            assert report.startswith(f"OK failed tasks={TASKS} published=0 "), report
            reply = "OK" if round < ROUNDS - 1 else "ERR full"
            assert send_at_once([f"RETRY {build} {task}" for task in tasks]) == [reply] * TASKS

        assert Client().send_timed(f"DROP {build}") == "OK"
        print_peak_memory(server)

    with Server(data):
        assert Client().send(f"REPORT {build}") == "ERR missing"
