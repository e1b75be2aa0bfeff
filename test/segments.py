#!/usr/bin/env python3
"""Ships segments in ragged pieces to a following replay, while backups are taken and the log is
trimmed. All three are killed now and then."""
import os
import random
import shutil
import sys
import threading
import time
from concurrent.futures import ThreadPoolExecutor

sys.dont_write_bytecode = True
from program import run, start
from source import split_log, write_busy_log

COMMITS = 2000
rng = random.Random(3)


def kill_soon(*arguments):
    process = start(*arguments)
    time.sleep(rng.random() / 100)
    process.kill()
    assert process.wait() in (0, -9)


def files_in(folder):
    files = {}
    for name in os.listdir(folder):
        with open(f"{folder}/{name}", "rb") as file:
            files[name] = file.read()
    return files


def start_replay():
    options = ["--follow", "--until", COMMITS, "--buffer-pages", 200]
    return start("replay", "log", "standby", *options)


def back_up_and_trim():
    """Keeps one backup, which is checked against a replay of the log in one file."""
    while not finished.is_set():
        kill_soon("backup", "standby", "newer")
        if not os.path.exists("newer"):
            run("backup", "standby", "newer")
        commit = int(run("status", "newer").split()[1])
        run("replay", "single", "reference", "--until", commit)
        assert run("status", "newer") == run("status", "reference")
        assert files_in("newer/pages") == files_in("reference/pages")

        # The last trim has to have left what the older backup needs.
        run("replay", "log", "spare", "--until", commit)
        assert files_in("spare/pages") == files_in("reference/pages")
        shutil.rmtree("spare")
        os.rename("newer", "spare")
        kill_soon("trim", "log", "standby", "spare")
        run("trim", "log", "standby", "spare")


source = write_busy_log("single", COMMITS, pages=50, page_size=512)
split_log("single", "unsent", commits_each=25)
unsent = sorted(files_in("unsent").items())
os.mkdir("log")
shutil.copy(f"unsent/{unsent.pop(0)[0]}", "log")
run("replay", "log", "standby")
run("backup", "standby", "spare")

finished = threading.Event()
with ThreadPoolExecutor() as pool:
    keeper = pool.submit(back_up_and_trim)
    replay = start_replay()
    try:
        for name, contents in unsent:
            if rng.randrange(4) == 0:
                replay.kill()
                assert replay.wait() == -9, "replay stopped by itself"
                replay = start_replay()
            with open(f"log/{name}", "wb", buffering=0) as segment:
                cuts = [0, rng.randrange(100), rng.randrange(100, len(contents)), len(contents)]
                for begin, end in zip(cuts, cuts[1:]):
                    time.sleep(rng.random() / 30)
                    segment.write(contents[begin:end])
        assert replay.wait(timeout=120) == 0
    finally:
        finished.set()
        replay.kill()
    keeper.result()

assert run("replay", "log", "spare") == f"replayed to commit {COMMITS}\n"
source.check_standby("standby")
source.check_standby("spare")
assert run("trim", "log", "standby", "spare").endswith(f"starts at commit {COMMITS - 24}\n")
assert os.listdir("log") == [unsent[-1][0]]
