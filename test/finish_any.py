#!/usr/bin/env python3
"""Fills small servers with builds of random shapes, which all have to finish on their allowance.

Dropping one then has to make room for more, and that has to finish too.
"""
import itertools
import random
import sys
import tempfile

sys.dont_write_bytecode = True
from helpers.referee import Client, Server, name, send_until_refused
from helpers.workers import publish_all


def fill(builds, rng):
    """Adds tasks to each build in turn until one is refused. Returns how many were accepted."""
    size, kind_size = rng.choice([12, 60, 200]), rng.choice([2, 20, 200])
    kinds, need_count = rng.choice([1, 1, 3_000]), rng.choice([0, 0, 1, 20])
    roots = [name(-n, size) for n in range(need_count)]
    for build in builds:
        requests = [f"BUILD {build} 0"] + [f"TASK {build} {root} cc" for root in roots]
        assert set(Client().send_all(requests)) == {"OK"}

    accepted = len(builds) * len(roots)
    for first in itertools.count(1, 1_000):
        requests = [f"TASK {build} {name(n, size)} {name(n % kinds, kind_size)} {' '.join(roots)}"
                    for n in range(first, first + 1_000) for build in builds]
        accepted += (count := send_until_refused(requests, connections=16))
        if count < len(requests):
            return accepted


def check(seed, memory):
    rng = random.Random(seed)
    builds = [name(n, rng.choice([8, 8, 200])) for n in range(rng.choice([1, 3]))]
    with tempfile.TemporaryDirectory() as data, Server(data, memory=memory):
        for names in [builds, ["next"]]:
            left = fill(names, rng)
            assert left >= 500, seed
            while left > 0:
                left -= (published := publish_all(output_size=100, name_size=25))
                assert published > 0, seed
            assert Client().send(f"DROP {names[0]}") == "OK", seed


for seed in range(5):
    check(seed, "32M")
