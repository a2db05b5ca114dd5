#!/usr/bin/env python3
"""Runs a link that needs 2,000 files, and sends a line that's too long."""
import sys
import tempfile

sys.dont_write_bytecode = True
from helpers.referee import Client, Server

FILES = [f"{n}".rjust(40, "o") for n in range(2_000)]

with tempfile.TemporaryDirectory() as data, Server(data, "--timeout", "10m"):
    client = Client()
    requests = ["BUILD b 0"] + [f"TASK b {name} cc" for name in FILES]
    assert set(client.send_all(requests + [f"TASK b link ld {' '.join(FILES)}"])) == {"OK"}
    assert client.send("STATUS b link") == "OK blocked 2000"

    runs = [reply.split() for reply in client.send_all([f"NEXT {name} m" for name in FILES])]
    assert [run[3] for run in runs] == FILES
    *others, last = [f"PUBLISH {run[1]} out" for run in runs]
    assert set(client.send_all(others)) == {"PUBLISHED"}
    assert client.send_all(["STATUS b link", "NEXT idle m"]) == ["OK blocked 1", "WAIT"]
    assert client.send("REPORT b").startswith("OK running tasks=2001 published=1999 ")

    assert client.send(last) == "PUBLISHED"
    assert client.send("NEXT idle m").endswith(" b link")
    assert client.send("TASK b long ld ".ljust(1_100_000, "x")) == "ERR long"
