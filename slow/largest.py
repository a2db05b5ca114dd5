#!/usr/bin/env python3
"""Runs the largest build on the most workers, with the longest names, and times each part."""
import sys
import tempfile
import time
from pathlib import Path

sys.dont_write_bytecode = True
sys.path.insert(0, str(Path(__file__).parent.parent / "test"))
from helpers.referee import Client, Server, name, print_peak_memory, send_at_once, timed

TASKS, WORKERS = 100_000, 10_000


def send_batch(what, lines):
    with timed(f"{what} ({len(lines)})"):
        return send_at_once(lines)


def ask_all(what, workers):
    return send_batch(what, [f"NEXT {name(f'w{n}')} {name(f'm{n}')}" for n in workers])


def attempts_in(replies):
    return [reply.split()[1] for reply in replies if reply != "WAIT"]


def publish_all(attempts):
    return send_batch("PUBLISH", [f"PUBLISH {attempt} {'o' * 1000}" for attempt in attempts])


build = name("b")
with tempfile.TemporaryDirectory() as data:
    with Server(data, "--timeout", "10m") as server:
        assert Client().send_timed(f"BUILD {build} 1000") == "OK"
        tasks = [f"TASK {build} {name(n)} {name('k')}" for n in range(TASKS + 1)]
        added = send_batch("TASK", tasks)
        assert sorted(added) == ["ERR full"] + ["OK"] * TASKS

        half = WORKERS // 2
        for _ in range(TASKS // half - 1):
            assert set(publish_all(attempts_in(ask_all("NEXT", range(half))))) == {"PUBLISHED"}

        # The last tasks all hang, while the other half of the workers are idle.
        started = time.monotonic()
        hung = attempts_in(ask_all("NEXT", range(half)))
        time.sleep(5 + 10 * (time.monotonic() - started))
        assert set(send_batch("PROGRESS", [f"PROGRESS {attempt} 1" for attempt in hung])) == {"CONTINUE"}
        time.sleep(2)
        replies = ask_all("NEXT for a duplicate", range(half, WORKERS))
        duplicates = attempts_in(replies)
        assert len(duplicates) == 1000
        idle = [half + n for n, reply in enumerate(replies) if reply == "WAIT"]
        assert set(ask_all("NEXT with the budget used up", idle)) == {"WAIT"}
        assert ask_all("NEXT from one worker too many", [WORKERS]) == ["ERR full"]

        assert publish_all(duplicates + hung).count("PUBLISHED") == half
        report = Client().send_timed(f"REPORT {build}")
        print(report)
        assert report.startswith(f"OK done tasks={TASKS} published={TASKS} failed=0 duplicates=1000 ")
        print_peak_memory(server)

    with Server(data, times_start=True):
        assert Client().send_timed(f"REPORT {build}") == report
        assert Client().send_timed(f"DROP {build}") == "OK"
