#!/usr/bin/env python3
"""Runs the largest build on the most workers, with the longest names, and times each part."""
import sys
import tempfile
import time
from concurrent.futures import ThreadPoolExecutor
from pathlib import Path

sys.dont_write_bytecode = True
sys.path.insert(0, str(Path(__file__).parent.parent / "test"))
from referee import Client, Server

TASKS, WORKERS, CONNECTIONS = 100_000, 10_000, 50


def name(prefix, n=0):
    return f"{prefix}{n}".ljust(200, "_")


def timed(what, lines):
    """Sends the lines over many connections at once, and returns the replies in their order."""
    size = -(-len(lines) // CONNECTIONS)
    parts = [lines[start:start + size] for start in range(0, len(lines), size)]
    started = time.monotonic()
    with ThreadPoolExecutor(CONNECTIONS) as pool:
        replies = sum(pool.map(lambda part: Client().send_all(part), parts), [])
    print(f"{what}: {len(lines)} in {time.monotonic() - started:.2f} s", flush=True)
    return replies


def ask_all(what, workers):
    return timed(what, [f"NEXT {name('w', n)} {name('m', n)}" for n in workers])


def attempts_in(replies):
    return [reply.split()[1] for reply in replies if reply != "WAIT"]


def publish_all(attempts):
    return timed("PUBLISH", [f"PUBLISH {attempt} {'o' * 1000}" for attempt in attempts])


build = name("b")
with tempfile.TemporaryDirectory() as data:
    with Server(data, "--timeout", "10m") as server:
        assert timed("BUILD", [f"BUILD {build} 1000"]) == ["OK"]
        added = timed("TASK", [f"TASK {build} {name('t', n)} {name('k')}" for n in range(TASKS + 1)])
        assert sorted(added) == ["ERR full"] + ["OK"] * TASKS

        half = WORKERS // 2
        for _ in range(TASKS // half - 1):
            assert set(publish_all(attempts_in(ask_all("NEXT", range(half))))) == {"PUBLISHED"}

        # The last tasks all hang, while the other half of the workers are idle.
        started = time.monotonic()
        hung = attempts_in(ask_all("NEXT", range(half)))
        time.sleep(5 + 10 * (time.monotonic() - started))
        assert set(timed("PROGRESS", [f"PROGRESS {attempt} 1" for attempt in hung])) == {"CONTINUE"}
        time.sleep(2)
        replies = ask_all("NEXT for a duplicate", range(half, WORKERS))
        duplicates = attempts_in(replies)
        assert len(duplicates) == 1000
        idle = [half + n for n, reply in enumerate(replies) if reply == "WAIT"]
        assert set(ask_all("NEXT with the budget used up", idle)) == {"WAIT"}
        assert ask_all("NEXT from one worker too many", [WORKERS]) == ["ERR full"]

        assert publish_all(duplicates + hung).count("PUBLISHED") == half
        [report] = timed("REPORT", [f"REPORT {build}"])
        print(report)
        assert report.startswith(f"OK done tasks={TASKS} published={TASKS} failed=0 duplicates=1000 ")
        print(*(line for line in open(f"/proc/{server.pid}/status") if "VmHWM" in line), end="")

    started = time.monotonic()
    with Server(data):
        print(f"restart: {time.monotonic() - started:.2f} s")
        assert timed("REPORT", [f"REPORT {build}"]) == [report]
        assert timed("DROP", [f"DROP {build}"]) == ["OK"]
