#!/usr/bin/env python3
"""Fills the server with as many builds and tasks as it takes, and checks that it still works."""
import sys
import tempfile
from concurrent.futures import ThreadPoolExecutor

sys.dont_write_bytecode = True
from helpers.referee import Client, Server, print_peak_memory

BUILDS, TASKS_PER_BUILD = 10_000, 100


def fill(builds):
    client = Client()
    for build in builds:
        tasks = [f"TASK b{build} t{n} cc" for n in range(TASKS_PER_BUILD)]
        assert set(client.send_all([f"BUILD b{build} 1"] + tasks)) == {"OK"}


with tempfile.TemporaryDirectory() as data:
    with Server(data), ThreadPoolExecutor(50) as pool:
        list(pool.map(fill, [range(first, BUILDS, 50) for first in range(50)]))

    with Server(data, times_start=True) as server:
        print_peak_memory(server)
        client = Client()
        assert client.send_all(["BUILD extra 1", "TASK b1 extra cc"]) == ["ERR full"] * 2
        assert client.send("NEXT w1 m1").startswith("RUN ")
        assert client.send_all(["DROP b0", "BUILD extra 1", "TASK b1 extra cc"]) == ["OK"] * 3
