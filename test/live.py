#!/usr/bin/env python3
"""Ships a log in ragged pieces to a following replay, which is killed again and again while several
readers, some with --saved, check that each read shows exactly one of the source's commits."""
import random
import sys
import threading
import time
from concurrent.futures import ThreadPoolExecutor
from urllib.parse import unquote_to_bytes

sys.dont_write_bytecode = True
from program import run, start
from source import Source

COMMITS = 5000
PAGES = [(file, number) for file in range(2) for number in range(4)]
rng = random.Random(2)


def state_of(source):
    return [
        bytes(source.files[file][number]).rstrip(b"\0")
        if number < len(source.files.get(file, [])) else None
        for file, number in PAGES
    ]


def parse_page(line):
    shown = line.split(" ", 1)[1]
    return {"(past the end)": None, "(blank)": b""}.get(shown, unquote_to_bytes(shown))


def read_commit(*options, repeats=1):
    names = [f"{file}:{number}" for file, number in PAGES] * repeats
    first, *lines = run("read", "standby", *names, *options).splitlines()
    commit = int(first.removeprefix("commit "))
    assert list(map(parse_page, lines)) == states[commit] * repeats, f"a read isn't commit {commit}"
    return commit


def keep_reading():
    seen = []
    while not finished.is_set():
        seen.append(read_commit())
    assert seen == sorted(seen), "a read went back in time"


def keep_reading_saved(repeats):
    seen = []
    while not finished.is_set():
        restart = run("status", "standby", "--saved").splitlines()[1]
        seen.append(int(restart.removeprefix("restart point: commit ").split(",")[0]))
        seen.append(read_commit("--saved", repeats=repeats))
        assert seen[-1] >= seen[-2], "a saved read is behind the restart point"
    assert seen[1::2] == sorted(seen[1::2]), "a saved read went back in time"


def start_replay():
    options = ["--follow", "--until", COMMITS, "--buffer-pages", 200, "--workers", 3]
    return start("replay", "log", "standby", *options)


source = Source(512)
states, frames = [state_of(source)], []
for _ in range(COMMITS):
    for _ in range(4):
        page, other = rng.sample(PAGES, 2)
        source.insert(page, rng.randrange(16), rng.randbytes(8))
        source.move(page, rng.randrange(32), other, rng.randrange(32))
    if rng.randrange(20) == 0:
        source.truncate(rng.randrange(2), rng.randrange(4))
    frames.append(source.commit())
    states.append(state_of(source))
unsent = b"".join(frames)
piece_size = len(unsent) // 40 + 1

finished = threading.Event()
with open("log", "wb", buffering=0) as log, ThreadPoolExecutor(5) as pool:
    log.write(source.header)
    run("replay", "log", "standby")
    readers = [pool.submit(keep_reading) for _ in range(3)]

    # The long reads are the ones that checkpoints overtake.
    readers += [pool.submit(keep_reading_saved, repeats) for repeats in [1, 1000]]
    replay = start_replay()
    try:
        while unsent:
            log.write(unsent[:piece_size])
            unsent = unsent[piece_size:]
            time.sleep(rng.random() / 10)
            if unsent and rng.randrange(2) == 0:
                replay.kill()
                assert replay.wait() == -9, "replay stopped by itself"
                replay = start_replay()

        # The readers never let up, and replay still has to get to the end.
        assert replay.wait(timeout=120) == 0
    finally:
        finished.set()
        replay.kill()
    for reader in readers:
        reader.result()

assert read_commit() == COMMITS
source.check_standby("standby")
