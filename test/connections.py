#!/usr/bin/env python3
"""Checks that a connection costs the server one file descriptor, so that most can go to workers."""
import resource
import sys
import tempfile

sys.dont_write_bytecode = True
from helpers.referee import Client, Server

FILES, WORKERS = 1_000, 600

resource.setrlimit(resource.RLIMIT_NOFILE, (FILES, FILES))
with tempfile.TemporaryDirectory() as data, Server(data):
    clients = []
    for n in range(WORKERS):
        clients.append(Client())
        assert (reply := clients[n].send(f"NEXT w{n} m{n}")) == "WAIT", f"worker {n} got {reply}"

    assert clients[0].send_all(["BUILD app 1", "TASK app x cc"]) == ["OK", "OK"]
    assert clients[-1].send("NEXT last m0").startswith("RUN ")
