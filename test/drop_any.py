#!/usr/bin/env python3
"""Fills small servers with builds of random shapes, until even the workers are refused.

Every build then has to be dropped, and that has to make room.
"""
import itertools
import random
import sys
import tempfile
from concurrent.futures import ThreadPoolExecutor

sys.dont_write_bytecode = True
from helpers.referee import Client, Server, name, send_until_refused

BUILDS = 3


def add_builds(rng):
    """Their tasks are added in turn, so they're mixed in the indexes."""
    builds = [name(n, rng.choice([8, 200])) for n in range(BUILDS)]
    size, client, tails = rng.choice([12, 60, 200]), Client(), []
    for build in builds:
        roots = [name(-n, size) for n in range(rng.choice([0, 0, 1, 20]))]
        requests = [f"BUILD {build} 0"] + [f"TASK {build} {root} cc" for root in roots]
        assert set(client.send_all(requests)) == {"OK"}
        tails.append(" ".join(["cc"] + roots))

    for first in itertools.count(1, 1_000):
        requests = [f"TASK {build} {name(n, size)} {tail}"
                    for n in range(first, first + 1_000) for build, tail in zip(builds, tails)]
        if send_until_refused(requests) < len(requests):
            return builds


def work(worker):
    """Loses most of its attempts, and publishes the longest outputs, for as long as it can."""
    client, rng = Client(), random.Random(worker)
    try:
        while (reply := client.send(f"NEXT {name(worker, 200)} {name(rng.random(), 200)}"))[:3] == "RUN":
            if rng.random() < 0.3:
                client.send(f"PUBLISH {reply.split()[1]} {name(reply, 1_000)}")
    except ConnectionError:
        pass


for seed in range(4):
    rng = random.Random(seed)
    with tempfile.TemporaryDirectory() as data, Server(data, memory=rng.choice(["32M", "64M"])):
        builds = add_builds(rng)
        with ThreadPoolExecutor(16) as pool:
            list(pool.map(work, range(16)))

        for build in builds:
            assert Client().send(f"DROP {build}") == "OK", seed
        requests = ["BUILD new 0"] + [f"TASK new t{n} cc" for n in range(1_000)]
        assert set(Client().send_all(requests)) == {"OK"}, seed
