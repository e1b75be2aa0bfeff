"""Writes a busy database's log, to time replay on. README.md has the commands and the times.

Each commit has 2 to 20 records, and writes the counter in page 0:0. Its other records are 55%
writes, 30% inserts, 13% deletes and 2% splits. Every 2,000th commit also truncates a file."""
import argparse
import hashlib
import random
import struct
import zlib

FILES = 20
PAGE_SIZE = 8192

parser = argparse.ArgumentParser(description=__doc__)
parser.add_argument("log")
parser.add_argument("pages", type=int, help="how many pages the database has")
parser.add_argument("hot_share", type=float, help="the share of changes on a scattered 5%% of them")
parser.add_argument("--records", type=int, default=10_000_000)
options = parser.parse_args()

rng = random.Random(1)
file_size = options.pages // FILES
pages = [struct.pack("<II", file, number) for file in range(FILES) for number in range(file_size)]
counter = pages.pop(0)
hot_pages = rng.sample(pages, options.pages // 20)


def any_page():
    return rng.choice(hot_pages if rng.random() < options.hot_share else pages)


def any_record():
    page, kind = any_page(), rng.random()
    if kind < 0.02:
        while (target := any_page()) == page:
            pass
        return b"\4" + page + struct.pack("<H", rng.randrange(PAGE_SIZE)) + target + b"\0\0"

    count = rng.randint(16, 120)
    place = page + struct.pack("<HH", rng.randint(0, PAGE_SIZE - count), count)
    if kind < 0.15:
        return b"\3" + place
    return (b"\2" if kind < 0.45 else b"\1") + place + rng.randbytes(count)


with open(options.log, "wb") as log:
    header = b"STANDBY2" + struct.pack("<I", PAGE_SIZE)
    digest = hashlib.sha256(header).digest()
    log.write(header + digest)
    commits = written = 0
    while written < options.records:
        commits += 1
        records = [b"\1" + counter + struct.pack("<HHQ", 0, 8, commits)]
        records += [any_record() for _ in range(rng.randint(1, 19))]
        if commits % 2000 == 0:
            keep = max(file_size - rng.randint(1, 8), 0)
            records.append(struct.pack("<BII", 5, rng.randrange(FILES), keep))

        body = b"".join(records)
        size = struct.pack("<I", len(body))
        digest = hashlib.sha256(digest + body).digest()
        mask = (digest * (len(body) // 32 + 1))[:len(body)]
        masked = int.from_bytes(body, "little") ^ int.from_bytes(mask, "little")
        body = masked.to_bytes(len(body), "little")
        log.write(size + struct.pack("<I", zlib.crc32(size)) + body + digest)
        written += len(records)
