"""A source database for the scripts, written from README.md. It keeps its files in memory, and logs
each change that it makes to them."""
import hashlib
import os
import random
import struct
import zlib


class Source:
    def __init__(self, page_size):
        self.page_size = page_size
        self.files = {}  # Each file is a list of pages.
        self.commits = 0
        self.records = []
        fields = b"STANDBY2" + struct.pack("<I", page_size)
        self.digest = hashlib.sha256(fields).digest()
        self.header = fields + self.digest

    def page(self, file, number):
        pages = self.files.setdefault(file, [])
        while len(pages) <= number:
            pages.append(bytearray(self.page_size))
        return pages[number]

    def write(self, page, at, data):
        self.page(*page)[at:at + len(data)] = data
        self.records.append(struct.pack("<BIIHH", 1, *page, at, len(data)) + data)

    def insert(self, page, at, data):
        contents = self.page(*page)
        contents[at:] = (data + contents[at:])[:self.page_size - at]
        self.records.append(struct.pack("<BIIHH", 2, *page, at, len(data)) + data)

    def delete(self, page, at, count):
        contents = self.page(*page)
        contents[at:] = contents[at + count:] + bytes(count)
        self.records.append(struct.pack("<BIIHH", 3, *page, at, count))

    def move(self, origin, origin_at, target, target_at):
        left, right = self.page(*origin), self.page(*target)
        right[target_at:] = (left[origin_at:] + bytes(self.page_size))[:self.page_size - target_at]
        left[origin_at:] = bytes(self.page_size - origin_at)
        self.records.append(struct.pack("<BIIHIIH", 4, *origin, origin_at, *target, target_at))

    def truncate(self, file, keep):
        del self.files.setdefault(file, [])[keep:]
        self.records.append(struct.pack("<BII", 5, file, keep))

    def commit(self):
        """Returns the frame for the changes since the last commit."""
        body = b"".join(self.records)
        size = struct.pack("<I", len(body))
        self.digest = hashlib.sha256(self.digest + body).digest()
        mask = (self.digest * (len(body) // 32 + 1))[:len(body)]
        masked = int.from_bytes(body, "little") ^ int.from_bytes(mask, "little")
        body = masked.to_bytes(len(body), "little")
        self.records = []
        self.commits += 1
        return size + struct.pack("<I", zlib.crc32(size)) + body + self.digest

    def check_standby(self, folder):
        assert sorted(os.listdir(f"{folder}/pages")) == sorted(map(str, self.files))
        for file, pages in self.files.items():
            with open(f"{folder}/pages/{file}", "rb") as stored:
                assert stored.read() == b"".join(pages), f"file {file} differs in {folder}"


def write_busy_log(path, commits, pages, page_size=8192):
    """Logs commits of 20 records, on four files of this many pages, and returns their source. One
    record in fifty is a split or a merge, and every commit updates page 0:0."""
    source, rng = Source(page_size), random.Random(1)
    with open(path, "wb") as log:
        log.write(source.header)
        for number in range(commits):
            source.write((0, 0), 0, struct.pack("<Q", number))
            for _ in range(19):
                page = (rng.randrange(4), rng.randrange(1, pages))
                at, kind = rng.randrange(page_size - 64), rng.randrange(100)
                if kind < 2:
                    other = (page[0], page[1] % (pages - 1) + 1)
                    origin_at, target_at = (at, 0) if kind == 0 else (0, at)
                    source.move(page, origin_at, other, target_at)
                elif kind < 20:
                    source.delete(page, at, 48)
                elif kind < 60:
                    source.insert(page, at, rng.randbytes(48))
                else:
                    source.write(page, at, rng.randbytes(48))
            if number % 1000 == 500:
                source.truncate(rng.randrange(4), pages - rng.randrange(pages // 10))
            log.write(source.commit())
    return source


def split_log(path, folder, commits_each):
    """Writes a log of one file as a folder of segments."""
    os.mkdir(folder)
    with open(path, "rb") as log:
        header = log.read(44)
        commit, digest = 1, header[12:]
        while log.peek(1):
            with open(f"{folder}/{commit:016}.seg", "wb") as segment:
                segment.write(segment_header(header, commit, log.tell(), digest))
                for _ in range(commits_each):
                    if head := log.read(8):
                        frame = head + log.read(struct.unpack("<I", head[:4])[0] + 32)
                        segment.write(frame)
                        commit, digest = commit + 1, frame[-32:]


def segment_header(log_header, first_commit, offset, digest):
    fields = b"STANDSEG" + log_header[8:12] + struct.pack("<QQ", first_commit, offset) + digest
    return fields + hashlib.sha256(fields).digest()
