#!/usr/bin/env python3
"""Backs up many files, one of which is mostly blank. The copy mustn't have a hole there."""
import os
import sys

sys.dont_write_bytecode = True
from program import run
from source import Source


def first_hole(path):
    with open(path, "rb") as file:
        return os.lseek(file.fileno(), 0, os.SEEK_HOLE)


source = Source(8192)
source.write((0, 4000), 0, b"far")
for file in range(1, 1500):
    source.write((file, 0), 0, b"%d" % file)
with open("wide.log", "wb") as log:
    log.write(source.header + source.commit())
run("replay", "wide.log", "wide")
assert run("backup", "wide", "wide-copy") == "backed up commit 1\n"
source.check_standby("wide-copy")
assert first_hole("wide-copy/pages/0") == first_hole("wide/pages/0")
