#!/usr/bin/env python3
"""Opens data that was saved before a duplicate could take over, by the program of that time.

In data_v1.tar.gz, tasks of kind cc take a second. Each build that's named below has a budget of 1,
and one task t, which was stuck on BUILD-slow and got a duplicate on BUILD-good.
"""
import sys
import tarfile
import tempfile
import time
from pathlib import Path

sys.dont_write_bytecode = True
from referee import Client, Server

ALONE = "0664764d3b4b50094804822c70289db5"  # Its original has failed.
BESIDE = "0664764d56da00d8d6e50e15407e2dc2"  # Its original is still running.
STRAGGLER = "0664764d7278509767557f36c1eeec17"  # The original whose duplicate gave way.


def expect_duplicate(client, straggler, machine, build):
    """Returns the id of the duplicate that this machine has to get of the straggler."""
    for _ in range(100):
        assert client.send(f"PROGRESS {straggler} 1") == "CONTINUE"
        reply = client.send(f"NEXT {machine} {machine}")
        if reply != "WAIT":
            assert reply.endswith(f" {build} t"), reply
            return reply.split()[1]
        time.sleep(0.1)
    raise AssertionError(f"{machine} got no duplicate")


with tempfile.TemporaryDirectory() as data:
    with tarfile.open(Path(__file__).parent / "data_v1.tar.gz") as archive:
        for member in archive:
            (Path(data) / member.name).write_bytes(archive.extractfile(member).read())

    with Server(data):
        client = Client()
        assert client.send("STATUS beaten t") == "OK published out beaten-slow"
        second = expect_duplicate(client, ALONE, "third", "alone")
        expect_duplicate(client, STRAGGLER, "gave_way-good", "gave_way")

    # The upgraded tasks have been saved again by now.
    with Server(data):
        client = Client()
        assert client.send("TASK quick last late") == "OK"
        assert client.send(f"PROGRESS {ALONE} 1") == "CONTINUE"
        assert client.send(f"PROGRESS {BESIDE} 1") == "STOP needed"
        assert client.send(f"PUBLISH {ALONE} out") == "PUBLISHED"
        assert client.send(f"PROGRESS {second} 1") == "STOP beaten"
        report = client.send("REPORT alone")
        assert report.startswith("OK done ") and " duplicates=2 duplicates_won=1 " in report
        assert " saved_ms=0 task_saved_ms=0 " in report
