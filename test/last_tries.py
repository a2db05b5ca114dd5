#!/usr/bin/env python3
"""Keeps thousands of last tries for a stuck machine, and checks that they hold up no other."""
import sys
import tempfile

sys.dont_write_bytecode = True
from helpers.last_tries import check_last_tries

with tempfile.TemporaryDirectory() as data:
    check_last_tries(data, 2_000)
