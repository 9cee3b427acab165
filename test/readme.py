#!/usr/bin/env python3
"""Runs README.md's examples one after another, and expects each to print what it shows."""
import os
import re
import subprocess
import textwrap
from pathlib import Path
from subprocess import PIPE, STDOUT

from running import PROGRAM, TIME_LIMIT

README = Path(__file__).parent.parent / "README.md"

os.mkdir("commands")
os.symlink(PROGRAM, "commands/tremor")
os.environ["PATH"] = f"{os.path.abspath('commands')}:{os.environ['PATH']}"

examples = re.findall(r"^    \$ (.*)\n((?:    [^$].*\n)*)", README.read_text(), re.MULTILINE)
assert examples
for command, shown in examples:
    ended = subprocess.run(command, shell=True, text=True, stdout=PIPE, stderr=STDOUT, timeout=TIME_LIMIT)
    assert ended.stdout == textwrap.dedent(shown), (command, ended.stdout)
    assert ended.returncode == (1 if shown.startswith("    tremor: ") else 0), command
