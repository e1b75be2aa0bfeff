#!/usr/bin/env python3
"""Replays large and awkward logs on real threads, and compares the files with the source's."""
import shutil
import sys

sys.dont_write_bytecode = True
from program import run, start
from source import Source, write_busy_log


def check_replay(source, *options):
    shutil.rmtree("standby", ignore_errors=True)
    assert run("replay", "log", "standby", *options) == f"replayed to commit {source.commits}\n"
    source.check_standby("standby")


def check_one_commit(make_changes):
    source = Source(512)
    make_changes(source)
    with open("log", "wb") as log:
        log.write(source.header + source.commit())
    check_replay(source, "--workers", 4)


def moves_that_each_wait_for_the_last(source):
    for number in range(100_000):
        source.insert((1, number % 7), 0, b"%d" % number)
        source.move((1, number % 7), 1, (1, (number + 1) % 7), 2)


def many_truncations_of_a_large_file(source):
    for number in range(50_000):
        source.write((1, number), 0, b"%d" % number)
    for number in reversed(range(1, 50_000)):
        source.truncate(1, number)
        source.insert((1, number - 1), 0, b"last")


def more_files_than_can_be_open_at_once(source):
    for file in range(1500):
        source.write((file, 0), 0, b"%d" % file)


busy = write_busy_log("log", commits=20_000, pages=500)
for workers in [1, 2, 4, 7, 256]:
    check_replay(busy, "--workers", workers)

# Every commit updates page 0:0, so the report has to list it first.
assert run("report", "standby").splitlines()[6].startswith("  0:0 ")

# A standby that's resumed needs many pieces of each file's stored pages at once.
shutil.rmtree("standby")
for last in [2000, 11_000, busy.commits]:
    assert run("replay", "log", "standby", "--until", last) == f"replayed to commit {last}\n"
busy.check_standby("standby")

# The buffer has room for all of it, so watching with --saved leaves just the last checkpoint.
shutil.rmtree("standby")
run("replay", "log", "standby", "--until", 1)
with start("replay", "log", "standby", "--checkpoint-every", "1h") as replay:
    while replay.poll() is None:
        for watch in [("status", "standby"), ("read", "standby", "0:0")]:
            shown = run(*watch, "--saved")
            assert int(shown.split()[1]) in (1, busy.commits), "--saved caused a checkpoint"
assert replay.returncode == 0
busy.check_standby("standby")

# With a small buffer, most pages are saved and loaded again many times.
check_replay(write_busy_log("log", commits=1000, pages=500), "--workers", 4, "--buffer-pages", 50)

for page_size in [1024, 32768]:
    check_replay(write_busy_log("log", 3000, 100, page_size), "--buffer-pages", 150)

check_one_commit(moves_that_each_wait_for_the_last)
check_one_commit(many_truncations_of_a_large_file)
check_one_commit(more_files_than_can_be_open_at_once)
