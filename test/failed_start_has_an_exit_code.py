#!/usr/bin/env python3
# The server exits with 2 for a bad option, and with 1 if its address is in use.
import subprocess

from collector import COMMAND, running


def exit_code(*flags):
    return subprocess.run([*COMMAND, *flags], capture_output=True, timeout=30).returncode


with running():
    assert exit_code("--max-nodes", "1") == 2
    assert exit_code("--max-nodes", "500001") == 2
    assert exit_code() == 1
