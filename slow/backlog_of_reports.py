#!/usr/bin/env python3
"""Pauses the server across the deadlines of thousands of workers, who all report meanwhile."""
import signal
import sys
import tempfile
import time
from collections import Counter
from pathlib import Path

sys.dont_write_bytecode = True
sys.path.insert(0, str(Path(__file__).parent.parent / "test"))
from helpers.referee import Client, Server, allow_most_files, send_at_once

TIMEOUT = 20


def ask_all(clients, lines):
    for client, line in zip(clients, lines):
        client.socket.sendall(f"{line}\n".encode())
    return (client.replies.readline().strip() for client in clients)


allow_most_files()

# The system only queues so many new connections.
for workers, connects_again in [(9_900, False), (4_000, True)]:
    with tempfile.TemporaryDirectory() as data, Server(data, "--timeout", f"{TIMEOUT}s") as server:
        assert Client().send("BUILD app 0") == "OK"
        assert set(send_at_once([f"TASK app t{n} cc" for n in range(workers)])) == {"OK"}
        clients = [Client() for _ in range(workers)]
        deadline = time.monotonic() + TIMEOUT
        runs = list(ask_all(clients, [f"NEXT w{n} m{n}" for n in range(workers)]))

        time.sleep(deadline - 2 - time.monotonic())
        server.send_signal(signal.SIGSTOP)
        if connects_again:
            clients = [Client() for _ in range(workers)]
        replies = ask_all(clients, [f"PROGRESS {run.split()[1]} 5" for run in runs])
        time.sleep(deadline + 2 - time.monotonic())
        server.send_signal(signal.SIGCONT)
        assert (counts := Counter(replies)) == {"CONTINUE": workers}, counts
