#!/usr/bin/env python3
"""Checks that a server takes just as many tasks as README.md's table of memory says."""
import sys
import tempfile

sys.dont_write_bytecode = True
from helpers.referee import Client, Server

# Half of what 16M leaves is 4,194,304 bytes. The build takes 303, r takes 372, and each task that
# needs r takes 1,228. Once r has published, its kind takes 206.
FITS_AT_FIRST, FITS_AFTER_DROP = 3_415, 3_414


def add_dependent(n):
    return f"TASK b t{n:05} cc r"


def fill(client, count):
    requests = ["BUILD b 0", "TASK b r cc"] + [add_dependent(n) for n in range(count)]
    assert client.send_all(requests) == ["OK"] * len(requests)
    assert client.send(add_dependent(count)) == "ERR full"


with tempfile.TemporaryDirectory() as data:
    with Server(data, memory="16M"):
        fill(Client(), FITS_AT_FIRST)

    with Server(data, memory="16M"):
        client = Client()
        assert client.send(add_dependent(FITS_AT_FIRST)) == "ERR full"
        _, attempt, _, task = client.send("NEXT w m").split()
        assert task == "r" and client.send(f"PUBLISH {attempt} out") == "PUBLISHED"
        assert client.send("DROP b") == "OK"
        fill(client, FITS_AFTER_DROP)
