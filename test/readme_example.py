#!/usr/bin/env python3
"""Runs README.md's curl commands in order, and checks that they print what it shows."""
import os, subprocess
from pathlib import Path

from harness import URL, fetch, readme_blocks, running_server, skip_without_curl

skip_without_curl()
commands = [block for block in readme_blocks() if block.startswith("    ") and "curl " in block]
shown = [line for block in readme_blocks() if block.startswith("```") for line in block.splitlines()[1:-1]]

with running_server():
    script = "\n".join(commands).replace("http://127.0.0.1:8080", URL)
    printed = subprocess.check_output(["sh", "-ec", script], env=dict(os.environ, no_proxy="*"), text=True, timeout=60)
    assert printed.splitlines() == shown, printed

    # The build's fetch got the same two lines as step 5, and the last command deleted the design.
    assert Path("coefficients.csv").read_text().splitlines() == shown[-2:]
    assert "There are no designs yet." in fetch(URL).read().decode()
