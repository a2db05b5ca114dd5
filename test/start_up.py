#!/usr/bin/env python3
"""Checks the exit codes of a server that can't start, and that one that can keeps its data private."""
import os
import subprocess
import sys
import tempfile
from pathlib import Path

sys.dont_write_bytecode = True
from helpers.referee import PORT, Client, Server, command_line


def exit_code(command):
    return subprocess.run(command, timeout=60).returncode


os.umask(0)  # The server mustn't rely on this to keep others out.
with tempfile.TemporaryDirectory() as folder:
    data, other_data = Path(folder) / "data", Path(folder) / "other"
    assert exit_code(command_line(data, "--timeout", "999ms")) == 2

    with Server(data):
        assert exit_code(command_line(data, port=PORT + 1)) == 3
        assert exit_code(command_line(other_data)) == 1
        assert Client().send("BUILD b 1") == "OK"

        files = list(data.rglob("*"))
        assert files
        for path in [data, *files]:
            assert path.stat().st_mode & 0o077 == 0, path
