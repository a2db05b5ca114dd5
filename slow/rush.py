#!/usr/bin/env python3
"""Starts 9,900 workers in five seconds. Each takes a task and reports every three seconds.

Every hundredth connects again for each report. None is ever silent for the timeout, so none may be
presumed dead.
"""
import asyncio
import sys
import tempfile
import time
from collections import Counter
from pathlib import Path

sys.dont_write_bytecode = True
sys.path.insert(0, str(Path(__file__).parent.parent / "test"))
from helpers.referee import PORT, Client, Server, allow_most_files, send_at_once

TASKS, WORKERS = 20_000, 9_900
TIMEOUT, START_WITHIN, PERIOD = 10, 5, 3  # in seconds
waits = []


async def send(connection, line):
    reader, writer = connection
    started = time.monotonic()
    writer.write(f"{line}\n".encode())
    reply = (await reader.readline()).decode().strip()
    waits.append(time.monotonic() - started)
    return reply


async def work(n, until):
    """Returns the last reply that the worker got."""
    await asyncio.sleep(START_WITHIN * n / WORKERS)
    connection = await asyncio.open_connection("127.0.0.1", PORT)
    attempt = (await send(connection, f"NEXT w{n} m{n}")).split()[1]
    reply, percent = "CONTINUE", 0
    while reply == "CONTINUE" and time.monotonic() < until:
        await asyncio.sleep(PERIOD)
        if n % 100 == 0:
            connection[1].close()
            connection = await asyncio.open_connection("127.0.0.1", PORT)
        percent += 4 if n % 10 else 0  # Every tenth is stuck.
        reply = await send(connection, f"PROGRESS {attempt} {percent}")
    connection[1].close()
    return reply


async def work_all():
    until = time.monotonic() + 4 * TIMEOUT
    return await asyncio.gather(*(work(n, until) for n in range(WORKERS)))


allow_most_files()
with tempfile.TemporaryDirectory() as data, Server(data, "--timeout", f"{TIMEOUT}s"):
    assert Client().send("BUILD app 0") == "OK"
    assert send_at_once([f"TASK app t{n} cc" for n in range(TASKS)]) == ["OK"] * TASKS

    replies = Counter(asyncio.run(work_all()))
    print(f"{dict(replies)}, and the longest wait was {max(waits):.2f} s")
    assert replies == {"CONTINUE": WORKERS}
