#!/usr/bin/env python3
"""Runs a small build on four machines, one of them sluggish, and prints the referee's report.

Then it checks that the report survives a kill, and that SIGTERM stops the server cleanly.
"""
import sys
import tempfile
import time
from concurrent.futures import ThreadPoolExecutor

sys.dont_write_bytecode = True
from helpers.referee import Client, Server

TASKS = [f"part{n}.o" for n in range(7)]
SECONDS_PER_TASK = {"slug": 60, "ant": 1, "bee": 1, "wasp": 1}


def run_attempt(client, machine, attempt, task):
    """Pretends to build a task, and returns the referee's last word on it."""
    started = time.monotonic()
    while (share := (time.monotonic() - started) / SECONDS_PER_TASK[machine]) < 1:
        reply = client.send(f"PROGRESS {attempt} {int(100 * share)}")
        if reply != "CONTINUE":
            return reply
        time.sleep(0.1)
    return client.send(f"PUBLISH {attempt} {machine}:/out/{task}")


def work(machine, client, reply):
    """Works until the build is over, starting from a reply to NEXT."""
    deadline = time.monotonic() + 50
    while time.monotonic() < deadline:
        if reply == "WAIT":
            if not client.send("REPORT app").startswith("OK running"):
                return
            time.sleep(0.2)
        else:
            _, attempt, _, task = reply.split()
            print(f"{machine} on {task}: {run_attempt(client, machine, attempt, task)}\n", end="")
        reply = client.send(f"NEXT {machine}-1 {machine}")


with tempfile.TemporaryDirectory() as data:
    with Server(data):
        driver = Client()
        requests = ["BUILD app 1"] + [f"TASK app {task} compile" for task in TASKS]
        assert set(driver.send_all(requests)) == {"OK"}

        clients = {machine: Client() for machine in SECONDS_PER_TASK}
        firsts = [client.send(f"NEXT {machine}-1 {machine}") for machine, client in clients.items()]
        with ThreadPoolExecutor(len(clients)) as pool:
            list(pool.map(work, clients, clients.values(), firsts))

        report = driver.send("REPORT app")
        print(report)
        figures = dict(figure.split("=") for figure in report.split()[2:])
        assert report.startswith("OK done tasks=7 published=7 ")
        assert int(figures["duplicates_won"]) >= 1 and int(figures["saved_ms"]) > 0
        assert "slug" not in driver.send("STATUS app part0.o")

    with Server(data) as server:
        assert Client().send("REPORT app") == report
        server.terminate()
        assert server.wait(10) == 0
