#!/usr/bin/env python3
"""Publishes the longest outputs until workers are refused, and checks that a DROP gets them going."""
import sys
import tempfile

sys.dont_write_bytecode = True
from helpers.referee import Client, Server, name, send_until_refused

BUILDS = 4


def publish_until_refused():
    """Returns how many tasks were published, and the request that was refused."""
    client, published = Client(), 0
    while True:
        request = f"PUBLISH {client.send('NEXT w m').split()[1]} {name(published, 1_000)}"
        if (reply := client.send(request)) != "PUBLISHED":
            assert reply == "ERR down", reply
            return published, request
        published += 1


with tempfile.TemporaryDirectory() as data:
    with Server(data, memory="32M"):
        assert Client().send_all([f"BUILD b{n} 0" for n in range(BUILDS)]) == ["OK"] * BUILDS
        send_until_refused([f"TASK b{n // 50 % BUILDS} t{n} cc" for n in range(100_000)])
        published, refused = publish_until_refused()
        assert published >= 1_000

    # A restart makes no more room.
    with Server(data, memory="32M"):
        assert Client().send("TASK b0 extra cc") == "ERR full"
        assert Client().send(refused) == "ERR down"
        assert Client().send("DROP b0") == "OK"
        assert publish_until_refused()[0] >= 1_000
