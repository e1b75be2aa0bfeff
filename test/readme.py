#!/usr/bin/env python3
"""Runs the example in README.md, and expects each command to print what's shown there."""
import os
import re
import shutil
import sys
import textwrap
from pathlib import Path

sys.dont_write_bytecode = True
from program import run

project = Path(__file__).parent.parent
shutil.copytree(project / "examples", "examples")
os.mkdir("tmp")

readme = (project / "README.md").read_text()
steps = re.findall(r"^    \$ tmp/standby (.*)\n((?:    [^$].*\n)*)", readme, re.MULTILINE)
assert steps and len(steps) == readme.count("    $ ")
for command, shown in steps:
    assert run(*command.split()) == textwrap.dedent(shown), command
