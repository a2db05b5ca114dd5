"""Starts the built server and talks to it, for the scripts in test/ and slow/."""
import hashlib
import os
import resource
import socket
import subprocess
import time
from concurrent.futures import ThreadPoolExecutor
from contextlib import contextmanager, nullcontext

PORT = int(os.environ["PORT"])


def command_line(data, *options, port=PORT):
    return [os.environ["PROGRAM"], "--listen", f"127.0.0.1:{port}", "--data", data, *options]


class Server:
    """Runs the server on the given data folder for the length of a `with` block."""

    def __init__(self, data, *options, memory=None, times_start=False):
        self.env = dict(os.environ, STET_MEMORY=memory) if memory else None
        self.command = command_line(data, *options)
        self.timer = timed("start") if times_start else nullcontext()

    def __enter__(self):
        with self.timer:
            self.process = subprocess.Popen(self.command, stdout=subprocess.PIPE, text=True,
                                            env=self.env)
            assert self.process.stdout.readline().startswith("listening"), "it didn't start"
        return self.process

    def __exit__(self, *_):
        self.process.kill()
        self.process.wait()


class Client:
    def __init__(self):
        self.socket = socket.create_connection(("127.0.0.1", PORT), timeout=60)
        self.replies = self.socket.makefile("r")

    def send_all(self, lines):
        replies = []
        for start in range(0, len(lines), 100):
            batch = lines[start:start + 100]
            self.socket.sendall("".join(line + "\n" for line in batch).encode())
            replies += [self.replies.readline().rstrip("\n") for _ in batch]
        return replies

    def send(self, line):
        return self.send_all([line])[0]

    def send_timed(self, line):
        with timed(line.split()[0]):
            return self.send(line)

    def close(self):
        self.replies.close()
        self.socket.close()


def send_at_once(lines, connections=50):
    """Shares the lines among many connections, and returns the replies in the lines' order."""
    replies = [None] * len(lines)

    def send_part(first):
        replies[first::connections] = Client().send_all(lines[first::connections])

    with ThreadPoolExecutor(connections) as pool:
        list(pool.map(send_part, range(min(connections, len(lines)))))
    return replies


def send_until_refused(lines, connections=50):
    """Like send_at_once, but each connection stops at its first refusal. Returns how many got OK."""

    def send_part(part):
        client, accepted = Client(), 0
        for start in range(0, len(part), 100):
            try:
                replies = client.send_all(part[start:start + 100])
            except ConnectionError:
                break
            accepted += replies.count("OK")
            if set(replies) != {"OK"}:
                break
        return accepted

    with ThreadPoolExecutor(connections) as pool:
        return sum(pool.map(send_part, [lines[first::connections] for first in range(connections)]))


def name(seed, size=200):
    """Returns a name that shares little with any other, and so takes the most memory."""
    return (hashlib.sha256(str(seed).encode()).hexdigest() * 16)[:size]


def padded(text, size=200):
    """Returns a name that differs from others only at its end, and so is the slowest to compare."""
    return str(text).rjust(size, "_")


@contextmanager
def timed(what):
    """Prints how long a `with` block takes."""
    started = time.monotonic()
    yield
    print(f"  {what}: {time.monotonic() - started:.2f} s", flush=True)


def print_peak_memory(server):
    with open(f"/proc/{server.pid}/status") as status:
        print(*(line for line in status if "VmHWM" in line), end="")


def allow_most_files():
    """Lets this script, and any server that it starts, open as many files as the system allows."""
    _, most = resource.getrlimit(resource.RLIMIT_NOFILE)
    resource.setrlimit(resource.RLIMIT_NOFILE, (most, most))
