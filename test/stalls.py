#!/usr/bin/env python3
"""Pauses the server again and again at random, while some workers report and others fall silent.

None that reports within the timeout may be presumed dead, and each that doesn't has to be.
"""
import random
import signal
import sys
import tempfile
import threading
import time
from concurrent.futures import ThreadPoolExecutor

sys.dont_write_bytecode = True
from helpers.referee import Client, Server

TIMEOUT, WORKERS = 4, 60


def pause_often(server, pauses, is_over):
    rng = random.Random(0)
    while not is_over.wait(rng.uniform(0.2, 0.6)):
        server.send_signal(signal.SIGSTOP)
        time.sleep(rng.uniform(*pauses))
        server.send_signal(signal.SIGCONT)


def work(n, longest_pause):
    rng = random.Random(n)
    time.sleep(rng.uniform(0, TIMEOUT))
    client, sent = Client(), time.monotonic()
    _, attempt, _, task = client.send(f"NEXT w{n} m{n}").split()
    for _ in range(rng.randrange(4)):
        time.sleep(max(sent + TIMEOUT * rng.uniform(0.8, 0.99) - time.monotonic(), 0))
        client = Client() if n % 2 else client
        client.socket.sendall(f"PROGRESS {attempt} 1\n".encode())
        silence, sent = time.monotonic() - sent, time.monotonic()
        if (reply := client.replies.readline()) != "CONTINUE\n":
            assert silence >= TIMEOUT, f"it got {reply.strip()} after {silence:.2f} s"

    # A stall may start its timeout again, but only once.
    silent_since = time.monotonic()
    while client.send(f"STATUS app {task}").startswith("OK running"):
        assert time.monotonic() - silent_since < 2 * TIMEOUT + 3 * longest_pause + 2, "it lives on"
        time.sleep(0.2)


for pauses in [(0.1, 0.6), (1.6, 2.2)]:
    with tempfile.TemporaryDirectory() as data, Server(data, "--timeout", f"{TIMEOUT}s") as server:
        requests = ["BUILD app 0"] + [f"TASK app t{n} cc" for n in range(WORKERS)]
        assert set(Client().send_all(requests)) == {"OK"}
        is_over = threading.Event()
        with ThreadPoolExecutor(WORKERS + 1) as pool:
            pool.submit(pause_often, server, pauses, is_over)
            try:
                list(pool.map(work, range(WORKERS), [pauses[1]] * WORKERS))
            finally:
                is_over.set()
