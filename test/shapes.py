#!/usr/bin/env python3
"""Gives up the first task of the largest fan-out and fan-in, retries it, gives it up again, and
then publishes it after all.

A chain's tasks each wait for the disk, so that's left to slow/shapes_in_full.py.
"""
import sys
import tempfile

sys.dont_write_bytecode = True
from helpers.referee import Client, Server
from helpers.shapes import FAN_IN, FAN_OUT, TASKS, fail_and_revive

for shape in [FAN_OUT, FAN_IN]:
    with tempfile.TemporaryDirectory() as data:
        fail_and_revive(data, shape, "app", [f"t{n}" for n in range(TASKS)])
        with Server(data):
            assert Client().send_timed("DROP app") == "OK"
