#!/usr/bin/env python3
"""Has a worker report just in time, while the server is busy dropping another build."""
import sys
import tempfile
import time

sys.dont_write_bytecode = True
from helpers.referee import Client, Server, send_at_once

TIMEOUT = 8


def drop_near_deadline(driver, worker, builds):
    """Starts a task, and sends the DROPs when it's nearly overdue. Returns the attempt."""
    started = time.monotonic()
    attempt = worker.send("NEXT w m").split()[1]
    time.sleep(started + TIMEOUT - 0.6 - time.monotonic())
    driver.socket.sendall("".join(f"DROP {build}\n" for build in builds).encode())
    return attempt


with tempfile.TemporaryDirectory() as data, Server(data, "--timeout", f"{TIMEOUT}s"):
    started = time.monotonic()
    driver, worker = Client(), Client()
    assert driver.send_all(["BUILD b 0", "TASK b t cc", "TASK b u cc", "TASK b v cc"]) == ["OK"] * 4
    small = [f"small{n}" for n in range(4)]
    for build, tasks in [("big", 100_000), ("other", 100_000)] + [(name, 40_000) for name in small]:
        assert driver.send(f"BUILD {build} 0") == "OK"
        assert set(send_at_once([f"TASK {build} t{n} cc" for n in range(tasks)])) == {"OK"}
    time.sleep(max(started + 10 - time.monotonic(), 0))

    # The second report waits behind several DROPs on the same connection.
    for builds, task, reporter in [(["big"], "t", worker), (small, "u", driver)]:
        attempt = drop_near_deadline(driver, worker, builds)
        time.sleep(0.2)
        reporter.socket.sendall(f"PROGRESS {attempt} 50\n".encode())
        assert all(driver.replies.readline() == "OK\n" for _ in builds)
        assert (reply := reporter.replies.readline()) == "CONTINUE\n", reply
        assert driver.send(f"STATUS b {task}").startswith("OK running 1 ")
        assert worker.send(f"PUBLISH {attempt} out") == "PUBLISHED"

    drop_near_deadline(driver, worker, ["other"])
    assert driver.replies.readline() == "OK\n"
    dropped = time.monotonic()
    while driver.send("STATUS b v") != "OK waiting":
        assert time.monotonic() - dropped < 10, "a silent worker is still running"
        time.sleep(0.1)
