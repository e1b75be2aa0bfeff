# Parallel Standby Replay

A standby engine that applies a page log on several workers at once, and only ever shows states that
existed at the source. It keeps a durable restart point, pauses at complete commits for reads, and
reports which pages limit its speed.

## Try it

Build it with `stet build -o tmp/standby`, and then:

    $ tmp/standby encode examples/facilities.txt tmp/log
    $ tmp/standby replay tmp/log tmp/site --until 2 --workers 4
    replayed to commit 2
    $ tmp/standby read tmp/site 1:0 1:1
    commit 2
    1:0 boiler.lift.
    1:1 pump.
    $ tmp/standby replay tmp/log tmp/site
    replayed to commit 3
    $ tmp/standby status tmp/site
    commit 3
    restart point: commit 3, byte 182 of the log
    page size: 8192
    file 1: 2 pages
    file 2: 0 pages

| Command | What it does |
|-|-|
| `replay LOG STANDBY` | Applies the log's new commits to the folder STANDBY, and creates that if it's missing. `--follow` waits for more, and `--until N` stops after commit N. `--workers`, `--buffer-pages` and `--checkpoint-every` tune it. It's safe to kill at any time. |
| `read STANDBY FILE:PAGE...` | Prints pages, all from one commit, percent-encoded and without the zeros at their end. |
| `status STANDBY` | Prints the commit that reads see, the restart point and each file's length. |
| `report STANDBY` | Prints where the latest replay's time went, and the ten pages with the most records on each batch's longest chain of dependent records. More workers can't speed those up. |
| `encode SCRIPT LOG` | Stands in for the source, by turning a script into a log. `-` is standard input, and `--page-size` is 8192 by default. |

It exits with 1 if a command fails, and with 2 for a wrong command line. The database's file N is
STANDBY/pages/N. Copy those files only after a replay has finished, and use `read` while one runs.

## The log

Files and pages are numbered from 0. A record that changes a page past the end of its file first
extends the file with blank pages. In a script, BYTES are percent-encoded, `#` begins a comment, and
the line `commit` ends a commit.

| In a script | What it does | In the log |
|-|-|-|
| `write PAGE AT BYTES` | Overwrites bytes. | 1, page, at, count, bytes |
| `insert PAGE AT BYTES` | Shifts the rest of the page up, and drops what passes its end. | 2, page, at, count, bytes |
| `delete PAGE AT COUNT` | Shifts the rest of the page down, and fills its end with zeros. | 3, page, at, count |
| `split FROM AT TO` | A move from AT to the start of TO. | 4, from, at, to, 0 |
| `merge FROM TO AT` | A move from the start of FROM to AT. | 4, from, 0, to, at |
| `truncate FILE KEEP` | Cuts the file to at most KEEP pages. | 5, file, keep |

A *move* takes one page's bytes from a position on, and leaves zeros. They replace another page's
bytes from a position on, cut or padded with zeros to fit.

Numbers are little-endian. A record's kind takes 1 byte, a position or a count 2, and a file or KEEP
4. A page is its file and then its number, in 4 bytes each. Checksums are zlib's CRC-32.

- **The header** is `STANDBY1`, the page size in 4 bytes, and the checksum of those 12 bytes. The
  page size is a power of two from 512 to 32,768.
- **Each commit** is the size of its records in 4 bytes, the checksum of that size, the records, and
  a checksum of the size and the records that continues from the four bytes before the commit.

## How it works

- **Workers.** Each page belongs to one worker. A batch of whole commits runs in rounds, and the
  workers meet between rounds. A split's bytes leave in one round and arrive in a later one, and a
  truncation waits for all earlier work on its file. Records that depend on neither go in the first
  round. See src/schedule.stet, src/buffer.stet and src/worker.stet.
- **Checkpoints.** Changed pages stay in memory until the buffer is full, time is up, the log runs
  out or a reader is waiting. They're then saved in a journal, written in place and synced, and only
  then does the restart point move. See src/store.stet.
- **Reads.** A running replay finishes its batch, saves a checkpoint and waits for the readers. After
  a crash, a read lays the journal over the files. See src/gate.stet and src/snapshot.stet.

On four cores, 5 million records on 130 MB of pages took about 5 s with one worker, 3.8 s with two
and 2.8 s with four. When the changes are scattered over far more pages than the buffer holds, the
disk sets the pace: a million records on 1 GB took 24 s, of which checkpoints were 22 s, and 390 MB
of memory. `report` shows that. With a `--buffer-pages` that held them all, the same log took 2.8 s.

## What's proved, and what's only tested

**Proved:**
- A write, an insert, a delete and each half of a move leave exactly the bytes described above, and
  merging a split page gives it back.
- The schedule never puts a record in an earlier round, on any page, than one that came before it on
  that page. A move arrives in a later round than it leaves.
- A commit is decoded only if all of it is there, its checksum continues from the one that it's
  given, and each of its records has passed the bounds check. Decoding never goes past the last
  commit that it's asked for.
- A checkpoint touches no page until its journal has been saved. It moves the restart point only
  after each page that it lists has been written and a sync has followed, and removes the journal
  only after that. That it lists all that changed, and opens the right files, is only tested.

**Only tested:**
- That the workers follow the schedule, so that the files match serial replay's byte for byte. They're
  compared with a plain model on generated logs, and on real threads with a source written in Python.
- That a read shows exactly one commit, beside a running replay and other readers, and after a crash.
- That nothing is lost or done twice after a kill, a power cut or a failing disk. Those are simulated
  at each file operation, and the built program is also killed for real.
- That valid commits are accepted, that replay stops at damage, and the report's numbers.

**Checked as it runs:** the checksums of the log, the journal and the restart point, that the log is
the one that the standby came from, and that a file has the pages that are read from it or kept.
Pages have no checksums of their own, so bytes that rot in STANDBY/pages aren't noticed.
