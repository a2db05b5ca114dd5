#!/usr/bin/env python3
"""Opens data that earlier versions of the program saved.

In data_v1.tar.gz, from before a duplicate could take over, tasks of kind cc take a second. Each
build that's named below has a budget of 1, and one task t, which was stuck on BUILD-slow and got a
duplicate on BUILD-good.

In data_v2.tar.gz, from before tasks had needs, the tasks of build app are named for their state.
So they are in data_v3.tar.gz, from before RETRY, where task skipped needs given_up and published.

In data_v4.tar.gz, from after builds were given an allowance, task last_try has failed four
times, retried has failed once since a RETRY, and blocked needs retried.
"""
import sys
import tarfile
import tempfile
import time
from pathlib import Path

sys.dont_write_bytecode = True
from helpers.referee import Client, Server

ALONE = "0664764d3b4b50094804822c70289db5"  # Its original has failed.
BESIDE = "0664764d56da00d8d6e50e15407e2dc2"  # Its original is still running.
STRAGGLER = "0664764d7278509767557f36c1eeec17"  # The original whose duplicate gave way.
GIVEN_UP = "06647794fadfb8daf7bbed6ef2688042"
RUNNING = "06647794fae788396bdbac05c08acdfd"


def unpack(name, data):
    with tarfile.open(Path(__file__).parent / name) as archive:
        for member in archive:
            (Path(data) / member.name).write_bytes(archive.extractfile(member).read())


def expect_duplicate(client, straggler, machine, build):
    """Returns the id of the duplicate that this machine has to get of the straggler."""
    for _ in range(100):
        assert client.send(f"PROGRESS {straggler} 1") == "CONTINUE"
        reply = client.send(f"NEXT {machine} {machine}")
        if reply != "WAIT":
            assert reply.endswith(f" {build} t"), reply
            return reply.split()[1]
        time.sleep(0.1)
    raise AssertionError(f"{machine} got no duplicate")


def fail_while_waiting(client, task):
    """Fails this task on one new machine after another, and returns how many tries it had."""
    tries = 0
    while client.send(f"STATUS app {task}") == "OK waiting":
        _, attempt, _, given = client.send(f"NEXT w {task}{tries}").split()
        assert given == task and client.send(f"FAIL {attempt}") == "OK"
        tries += 1
    return tries


with tempfile.TemporaryDirectory() as data:
    unpack("data_v1.tar.gz", data)
    with Server(data):
        client = Client()
        assert client.send("STATUS beaten t") == "OK published out beaten-slow"
        second = expect_duplicate(client, ALONE, "third", "alone")
        expect_duplicate(client, STRAGGLER, "gave_way-good", "gave_way")

    # The upgraded tasks have been saved again by now.
    with Server(data):
        client = Client()
        assert client.send("TASK quick last late") == "OK"
        assert client.send(f"PROGRESS {ALONE} 1") == "CONTINUE"
        assert client.send(f"PROGRESS {BESIDE} 1") == "STOP needed"
        assert client.send(f"PUBLISH {ALONE} out") == "PUBLISHED"
        assert client.send(f"PROGRESS {second} 1") == "STOP beaten"
        report = client.send("REPORT alone")
        assert report.startswith("OK done ") and " duplicates=2 duplicates_won=1 " in report
        assert " saved_ms=0 task_saved_ms=0 " in report

with tempfile.TemporaryDirectory() as data:
    unpack("data_v2.tar.gz", data)
    with Server(data):
        client = Client()
        assert client.send("REPORT app") == (
            "OK running tasks=7 published=4 failed=1 duplicates=1 duplicates_won=1 elapsed_ms=6116 "
            "saved_ms=1002 task_saved_ms=1002 useful_ms=4006 wasted_ms=3108 "
            "wasted_by_duplicates_ms=0 skipped=0"
        )
        assert client.send("TASK app waiting cc") == "OK"
        assert client.send("TASK app waiting cc rescued") == "ERR exists"
        assert client.send("TASK app link ld rescued given_up running waiting") == "OK"
        assert client.send("STATUS app link") == "OK skipped"

    with Server(data):
        client = Client()
        assert client.send(f"PUBLISH {GIVEN_UP} out") == "PUBLISHED"
        assert client.send("STATUS app link") == "OK blocked 2"
        assert client.send(f"PUBLISH {RUNNING} out") == "PUBLISHED"
        assert client.send("STATUS app link") == "OK blocked 1"
        assert client.send("NEXT w m").endswith(" app waiting")

with tempfile.TemporaryDirectory() as data:
    unpack("data_v3.tar.gz", data)
    with Server(data):
        client = Client()
        assert client.send("REPORT app") == (
            "OK running tasks=4 published=1 failed=1 duplicates=0 duplicates_won=0 elapsed_ms=0 "
            "saved_ms=0 task_saved_ms=0 useful_ms=0 wasted_ms=1 wasted_by_duplicates_ms=0 skipped=1"
        )
        assert fail_while_waiting(client, "failed_twice") == 3
        assert client.send("RETRY app published") == "ERR published"
        assert client.send("RETRY app given_up") == "OK"

    with Server(data):
        client = Client()
        assert client.send("STATUS app skipped") == "OK blocked 1"
        assert fail_while_waiting(client, "given_up") == 5
        assert client.send("STATUS app skipped") == "OK skipped"

with tempfile.TemporaryDirectory() as data:
    unpack("data_v4.tar.gz", data)
    with Server(data):
        client = Client()
        assert client.send("REPORT app") == (
            "OK running tasks=3 published=0 failed=0 duplicates=0 duplicates_won=0 elapsed_ms=0 "
            "saved_ms=0 task_saved_ms=0 useful_ms=0 wasted_ms=2 wasted_by_duplicates_ms=0 skipped=0"
        )
        assert client.send("STATUS app blocked") == "OK blocked 1"
        assert fail_while_waiting(client, "last_try") == 1
        assert fail_while_waiting(client, "retried") == 4
        assert client.send("STATUS app blocked") == "OK skipped"
