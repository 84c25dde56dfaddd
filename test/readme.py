#!/usr/bin/env python3
"""Runs each example in README.md, and checks that it prints just what's shown under it."""
import re
import subprocess
import textwrap
from pathlib import Path

PROJECT = Path(__file__).resolve().parent.parent

examples = re.findall(r"^    \$ (.*)\n((?:    .*\n)*)", (PROJECT / "README.md").read_text(), re.M)
assert examples, "README.md has no examples"
for command, shown in examples:
    printed = subprocess.run(
        command.replace("tmp/main", '"$PROGRAM"'), shell=True, cwd=PROJECT,
        stdout=subprocess.PIPE, stderr=subprocess.STDOUT, text=True, check=True, timeout=60,
    ).stdout
    assert printed == textwrap.dedent(shown), f"`{command}` printed:\n{printed}"
