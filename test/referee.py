"""Starts the built server and talks to it, for the scripts beside this file."""
import hashlib
import os
import socket
import subprocess
from concurrent.futures import ThreadPoolExecutor

PORT = int(os.environ["PORT"])


def command_line(data, *options, port=PORT):
    return [os.environ["PROGRAM"], "--listen", f"127.0.0.1:{port}", "--data", data, *options]


class Server:
    """Runs the server on the given data folder for the length of a `with` block."""

    def __init__(self, data, *options, memory=None):
        self.env = dict(os.environ, STET_MEMORY=memory) if memory else None
        self.command = command_line(data, *options)

    def __enter__(self):
        self.process = subprocess.Popen(self.command, stdout=subprocess.PIPE, text=True,
                                        env=self.env)
        assert self.process.stdout.readline().startswith("listening"), "it didn't start"
        return self.process

    def __exit__(self, *_):
        self.process.kill()
        self.process.wait()


class Client:
    def __init__(self):
        self.socket = socket.create_connection(("127.0.0.1", PORT), timeout=60)
        self.replies = self.socket.makefile("r")

    def send_all(self, lines):
        replies = []
        for start in range(0, len(lines), 100):
            batch = lines[start:start + 100]
            self.socket.sendall("".join(line + "\n" for line in batch).encode())
            replies += [self.replies.readline().rstrip("\n") for _ in batch]
        return replies

    def send(self, line):
        return self.send_all([line])[0]

    def close(self):
        self.replies.close()
        self.socket.close()


def send_at_once(lines, connections=50):
    """Shares the lines among many connections, and returns the replies in no particular order."""
    with ThreadPoolExecutor(connections) as pool:
        parts = [lines[first::connections] for first in range(connections)]
        return sum(pool.map(lambda part: Client().send_all(part), parts), [])


def send_until_refused(lines, connections=50):
    """Like send_at_once, but each connection stops at its first refusal. Returns how many got OK."""

    def send_part(part):
        client, accepted = Client(), 0
        for start in range(0, len(part), 100):
            try:
                replies = client.send_all(part[start:start + 100])
            except ConnectionError:
                break
            accepted += replies.count("OK")
            if set(replies) != {"OK"}:
                break
        return accepted

    with ThreadPoolExecutor(connections) as pool:
        return sum(pool.map(send_part, [lines[first::connections] for first in range(connections)]))


def name(seed, size):
    """Returns a name that shares little with any other, and so takes the most memory."""
    return (hashlib.sha256(str(seed).encode()).hexdigest() * 16)[:size]
