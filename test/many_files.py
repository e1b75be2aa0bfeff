#!/usr/bin/env python3
"""Kills a replay in a checkpoint of very many files, and compares what each command costs then with
its cost after recovery. The number of files may be given as an argument."""
import os
import resource
import sys

sys.dont_write_bytecode = True
from program import run, start

FILES = int(sys.argv[1]) if len(sys.argv) > 1 else 100_000
TIMEOUT = 600


def measure(*arguments):
    """Returns a command's output and its time outside the kernel, which the disk can't change."""
    before = resource.getrusage(resource.RUSAGE_CHILDREN).ru_utime
    output = run(*arguments, timeout=TIMEOUT)
    return output, resource.getrusage(resource.RUSAGE_CHILDREN).ru_utime - before


def measure_commands(copy):
    pages = [f"{file}:0" for file in range(0, FILES, 10)][-10_000:] * 5
    return {
        "backup": measure("backup", "site", copy),
        "read": measure("read", "site", *pages),
        "read --saved": measure("read", "site", *pages, "--saved"),
        "status": measure("status", "site"),
        "trim": measure("trim", "log", "site"),
    }


def without_restart_point(output):
    return [line for line in output.splitlines() if not line.startswith("restart point")]


# Every tenth file keeps its page.
script = "".join(
    f"write {file}:0 0 tmp\ncommit\ntruncate {file} {int(file % 10 == 0)}\ncommit\n"
    for file in range(FILES)
)
run("encode", "-", "log", "--page-size", 512, "--segment-commits", 2 * FILES, script=script)
options = ["--workers", 1, "--buffer-pages", 1_000_000, "--checkpoint-every", "1h"]
with start("replay", "log", "site", *options) as replay:
    while not os.path.exists("site/journal") and replay.poll() is None:
        pass
    replay.kill()
assert os.path.exists("site/journal"), "the kill came too late"

crashed = measure_commands("one")
assert run("replay", "log", "site", timeout=TIMEOUT) == f"replayed to commit {2 * FILES}\n"
slow = []
for name, (output, seconds) in measure_commands("two").items():
    crashed_output, crashed_seconds = crashed[name]
    print(f"{name}: {crashed_seconds:.2f} s after the crash, and {seconds:.2f} s after recovery")
    assert without_restart_point(crashed_output) == without_restart_point(output)
    if crashed_seconds > 2 * seconds + 1:
        slow.append(name)
assert not slow, f"too slow after a crash: {slow}"
