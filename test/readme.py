#!/usr/bin/env python3
"""Runs the example in README.md, and checks that it prints what's shown there."""
import re
import subprocess
import sys
import tempfile
from pathlib import Path

sys.dont_write_bytecode = True
from helpers.referee import PORT, Server

README = (Path(__file__).parent.parent / "README.md").read_text()


def block(language):
    return re.search(rf"^```{language}\n(.*?)^```", README, re.MULTILINE | re.DOTALL)[1]


def without_what_varies(text):
    """That's the ids, any time that isn't 0, and how often a worker has to ask for its duplicate."""
    text = re.sub(r"\b[0-9a-f]{32}\b", "ID", text)
    text = re.sub(r"_ms=[1-9]\d*", "_ms=TIME", text)
    return text.replace("NEXT w1 fast -> WAIT\n", "")


with tempfile.TemporaryDirectory() as data, Server(data):
    script = block("bash").replace("/7000", f"/{PORT}")
    printed = subprocess.check_output(["bash", "-c", script], text=True, timeout=60)
    assert without_what_varies(printed) == without_what_varies(block("text")), printed
