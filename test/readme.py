#!/usr/bin/env python3
"""Runs README.md's examples in order with the built program, $PROGRAM, and compares their output."""
import os
import re
import subprocess
import textwrap
from pathlib import Path

from tiers import PROGRAM

os.mkdir("path")
os.symlink(PROGRAM, "path/tiers")
os.environ["PATH"] = os.path.abspath("path") + os.pathsep + os.environ["PATH"]

readme = (Path(__file__).parent.parent / "README.md").read_text()
examples = re.findall(r"^    \$ (.*)\n((?:    (?!\$ ).*\n)*)", readme, re.MULTILINE)
assert examples
for command, shown in examples:
    printed = subprocess.check_output(command, shell=True, text=True)
    assert printed == textwrap.dedent(shown), f"{command} printed:\n{printed}"
