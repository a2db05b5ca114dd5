#!/usr/bin/env python3
"""Checks that the server takes two million needs and refuses one more, even after a restart."""
import sys
import tempfile

sys.dont_write_bytecode = True
from helpers.referee import Client, Server

FILES = [f"f{n}" for n in range(2_000)]
LINKS = {"app": 899, "lib": 100}  # Each needs all of its build's files.


def link(build, name, files):
    return f"TASK {build} {name} ld {' '.join(files)}"


with tempfile.TemporaryDirectory() as data:
    with Server(data):
        client = Client()
        for build, count in LINKS.items():
            requests = [f"BUILD {build} 1"] + [f"TASK {build} {name} cc" for name in FILES]
            requests += [link(build, f"link{n}", FILES) for n in range(count)]
            assert set(client.send_all(requests)) == {"OK"}

        # There's room for 2,000 more, and a need that's named twice counts once.
        assert client.send(link("app", "extra", FILES + ["link0"])) == "ERR full"
        assert client.send("STATUS app extra") == "ERR missing"
        assert client.send(link("app", "last", FILES + FILES)) == "OK"

    with Server(data):
        client = Client()
        assert client.send_all(["TASK app extra ld f0", "TASK lib extra ld f0"]) == ["ERR full"] * 2
        assert client.send("TASK app extra ld nowhere") == "ERR missing"
        assert client.send_all([link("app", "last", FILES), "TASK app alone cc"]) == ["OK"] * 2

        # Dropping a build frees all of its share, and no more.
        assert client.send("DROP lib") == "OK"
        requests = [link("app", f"more{n}", FILES) for n in range(LINKS["lib"])]
        assert set(client.send_all(requests)) == {"OK"}
        assert client.send("TASK app extra ld f0") == "ERR full"
