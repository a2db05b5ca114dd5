#!/usr/bin/env python3
"""Keeps the last tries of nearly a whole build for a stuck machine, and times NEXT."""
import sys
import tempfile
from pathlib import Path

sys.dont_write_bytecode = True
sys.path.insert(0, str(Path(__file__).parent.parent / "test"))
from helpers.last_tries import check_last_tries

with tempfile.TemporaryDirectory() as data:
    check_last_tries(data, 98_000)
