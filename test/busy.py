#!/usr/bin/env python3
"""Opens connections until the server has no more files for them, and checks that it carries on."""
import resource
import sys
import tempfile
import time

sys.dont_write_bytecode = True
from helpers.referee import Client, Server

FILES = 200

resource.setrlimit(resource.RLIMIT_NOFILE, (FILES, FILES))
with tempfile.TemporaryDirectory() as data, Server(data):
    clients, reply = [], "WAIT"
    while reply == "WAIT":
        clients.append(Client())
        reply = clients[-1].send(f"NEXT w{len(clients)} m")
    assert reply == "ERR busy" and len(clients) < FILES, (reply, len(clients))
    assert clients[0].send("BUILD b 0") == "OK"

    for client in clients:
        client.close()

    # The server may take a moment to notice.
    deadline = time.monotonic() + 10
    while (reply := Client().send("NEXT new m")) == "ERR busy" and time.monotonic() < deadline:
        time.sleep(0.1)
    assert reply == "WAIT", reply
