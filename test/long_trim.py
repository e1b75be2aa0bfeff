#!/usr/bin/env python3
"""Trims a thousand segments. The count has no commas, so that a script can read it."""
import sys

sys.dont_write_bytecode = True
from program import run

run("encode", "-", "many", "--segment-commits", 1, script="commit\n" * 1001)
assert run("replay", "many", "idle") == "replayed to commit 1001\n"
assert run("trim", "many", "idle") == "removed 1000 segments\nthe log starts at commit 1001\n"
