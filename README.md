# Parallel Standby Replay

This program keeps a second copy of a database up to date at a recovery site. The original database
is the *source*, and the copy, which is a folder, is the *standby*.

The source's files are divided into pages. It describes each change to them in a *record*, and
groups the records into *commits*. A program that you supply, the *shipper*, writes those to a *log*
at the recovery site. This program *replays* the log, which means that it applies the commits to the
standby. It uses several workers at once so that it can keep up, but gives the same pages as
applying the records one at a time, and only ever shows whole commits.

Replay collects its changes in memory, and now and then saves them in a *checkpoint*. Each
checkpoint moves the *restart point*, which is the commit that replay will go on from after a crash
or a power cut. Before a checkpoint overwrites any pages, it saves their new bytes in a *journal*,
so that it can be finished if it's interrupted. It's safe to kill replay at any time.

## Try it

Build the program with `stet build -o tmp/standby`. In this example, `encode` stands in for the
source and its shipper, by turning a script of three commits into a log.

    $ tmp/standby encode examples/facilities.txt tmp/log --segment-commits 1
    $ tmp/standby replay tmp/log tmp/site --until 2 --workers 4
    replayed to commit 2
    $ tmp/standby read tmp/site 1:0 1:1
    commit 2
    1:0 boiler.lift.
    1:1 pump.

`1:0` means page 0 of file 1. A second replay goes on from where the first one stopped.

    $ tmp/standby replay tmp/log tmp/site
    replayed to commit 3
    $ tmp/standby status tmp/site
    commit 3
    restart point: commit 3, byte 294 of the log
    page size: 8192
    file 1: 2 pages
    file 2: 0 pages

A log is either one file or, as here, a folder of files called *segments*. You can back the standby
up, and then remove the segments that neither it nor the backup needs.

    $ tmp/standby backup tmp/site tmp/spare
    backed up commit 3
    $ tmp/standby trim tmp/log tmp/site tmp/spare
    removed 2 segments
    the log starts at commit 3

## Commands

| Command | What it does |
|-|-|
| `replay LOG STANDBY` | It applies the log's new commits, and creates the standby if that's missing. At a real site, add `--follow` so that it waits for more. `--until N` stops after commit N. `--workers`, `--buffer-pages` and `--checkpoint-every` tune it. |
| `read STANDBY FILE:PAGE...` | It prints pages, all from one commit, percent-encoded and without the zeros at their end. |
| `status STANDBY` | It prints the commit that reads see, the restart point and each file's length. |
| `report STANDBY` | It prints where the latest replay's time went, and up to ten pages whose records most often had to wait for one another. More workers can't speed those up. |
| `backup STANDBY COPY` | It makes COPY a new, independent standby, at the commit that a read would show. It needs no log, and works beside a replay or after a crash. |
| `trim LOG STANDBY...` | It removes the oldest segments, whose commits every named standby has saved. It may run beside replays and the shipper. Name your backups too, or they may not be able to go on. |
| `encode SCRIPT LOG` | It turns a script, or `-` for standard input, into a log. `--page-size` is 8192 by default. With `--segment-commits N`, LOG is a new folder with N commits in each segment but the last. |

The exit code is 1 if a command fails, and 2 for a wrong command line. NOTES.md has each command's
finer rules.

A plain `read` or `status` makes a running replay save a checkpoint, so polling slows it down. To
watch a standby, add `--saved`, which shows the last commit that replay has already saved.

The database's file N is STANDBY/pages/N. Copy those files only after a replay has finished, and use
`read` or `backup` while one runs.

## Restoring a backup

Here the standby is `site` and its backup is `spare`. Restore into a new folder, and leave the
backup as it is:

1. Stop the standby's replay.
2. Move the standby aside, with `mv site site.old`.
3. Run `standby backup spare site`. That makes a checked copy, which is whole or absent.
4. Run `standby replay log site`, and remove site.old once you're satisfied.

**Don't copy a backup over a standby.** One that crashed in a checkpoint has a journal, which only
fits the commit that the checkpoint started from or was saving. Beside any other backup, `replay`,
`read`, `status`, `backup` and `trim` fail and change nothing. Even a backup of the starting commit
may be refused as damaged. In each case, the remedy is to restore into a new folder.

**Don't restore with hard links,** as `cp -al` does, since replay changes pages in place. It refuses
to start if a file of pages has another hard link. The other commands accept such a standby, so
`backup` can make a copy that replay will take.

These mistakes may not be noticed, and can give wrong pages:
- You make a copy or a link beside a running replay, or stop a copy partway.
- You remove a journal. If one is damaged or refused, restore a backup instead.
- You copy over a standby that crashed under an earlier release, whose journal says less.

## Limits

- A page's size is a power of two from 512 to 32,768 bytes, and a commit's records must take less
  than 4 GiB. Files and pages are numbered from 0 to 4,294,967,295. There can be up to 256 workers.
- Replay refuses a record that would lengthen a file by more than `--max-growth` pages, so that one
  stray record can't fill the disk. That's 131,072 by default, and can be from 1 to 4,294,967,296.
  Replay saves the commits before that record's and fails, even with `--follow`. Run it with a
  higher limit to go on. Blank pages take up room, so many records within the limit can still fill
  the disk.
- A commit is applied whole in memory, so one that changes many pages can exceed `--buffer-pages`.
- Stored pages have no checksums. Noticing bytes that rot in STANDBY/pages is the file system's job.

## Speed

These times are for a new standby and a log of 10 million records (700 MB), with the default
options, on four cores with SHA instructions and a disk that writes about 2 GB a second. They vary
by a fifth or more between runs.

| The log | Database | Time | Of which checkpoints | Memory |
|-|-|-|-|-|
| `python3 bench/load.py tmp/load 16000 0.8` | 130 MB | 0.8 s | 0.1 s | 102 MB |
| `python3 bench/load.py tmp/load 128000 0.9` | 1 GB | 1.3 s | 0.55 s | 169 MB |

The first takes 2.5 s with one worker. The second takes 2.3 s on a standby that already has its
pages, and 10 s with a quarter of the default `--buffer-pages`. Backing up its database takes 1 s.

Segments of 1,000 commits add less than 5%, but tiny ones are slow. With 90,000 segments, the first
log takes 1.8 times as long, and an idle `--follow` takes 30% of a core.

## What's proved, and what's only tested

A proved rule has been checked by the compiler for every input, and a tested one only on the cases
that were tried. Each proof is about one step, such as one checkpoint, and none says that replay
never crashes or hangs. What the disk really holds, and what other processes see, are only tested.

**Proved:**
- **A run of replay applies whole commits, in order and each once,** from its restart point on. Each
  matches its SHA-256 checksum, and has no record that passes the end of its page. Finding the
  restart point, fetching and unscrambling the log's bytes, and stopping at `--until` are only
  tested.
- **The pages in memory, and the files' lengths, are what applying the records one at a time
  gives,** for any number of workers, provided that the stored pages are loaded correctly. That each
  loaded page gets its own bytes, and that an empty file is told from a missing one, are only
  tested.
- **No record that's applied lengthens a file by more than the limit.** That `--max-growth` sets the
  limit, and that the commits just before a refused one are kept, are only tested.
- **A checkpoint lists everything that has changed,** and touches no stored page until its journal
  is saved.
- **A checkpoint moves the restart point only after the pages that it lists have been written and
  synced,** and keeps its journal until then, even if it's finished after a crash. That the right
  bytes are written, and that recovery from a crash doesn't move the restart point in some other
  way, are only tested.
- **A trim never removes the newest segment, or one that a later commit would be read from,** for
  any restart point that it read. It removes the oldest first, and each durably. Before it removes
  any, it syncs those standbys' folders, checks each for damage and checks the log against each.
  That it reads every named standby, lists the segments in order, gets those checks right, keeps the
  newest whole commit and removes all the rest is only tested.
- **A read of what's already saved changes no file, and can't take the lock that asks for a
  checkpoint.** The same goes for a trim's check for damage. That `--saved` selects this kind of
  read is only tested.
- **A checkpoint, a recovery and a plain read each ask for their turn at the pages first.** That
  this keeps the others out is only tested.
- **Replay looks for hard links before it changes an existing standby's pages.** That it finds them
  is only tested.

**Checked every time, as the program runs:**
- The log's new commits, each segment's header, the journal and the restart point must match their
  checksums. The log must also have the checksum that the standby expects at the restart point, once
  enough of it has arrived to tell. Earlier commits aren't read again, so damage to them isn't
  noticed.
- A new checkpoint begins only if the restart point is where replay left it, and there's no journal.
- A journal is used only beside a restart point at one end of its checkpoint, and each page that the
  checkpoint added must be unchanged. An earlier release's journal may say too little to check that.
  That the stored pages go with their restart point is only tested.
- `--saved` answers only with a commit that's at or past the restart point, and only if no later
  checkpoint has begun.
- No file may have lost pages, when replay or a trim starts and when that file is read or changed.
- Each split or merge is made at most once, and only after the work that it depends on. The proof
  about the pages relies on this check, so a mistake in that order would stop replay.

**Only tested:**
- The files on the disk match those of two plain models, byte for byte, whether the log is one file
  or segments.
- Every read and every backup has exactly one commit's pages, beside a running replay and after a
  crash. Slow `--saved` reads finish, and don't keep replay out.
- Nothing is lost or done twice after a kill, a power cut or a failing disk. Those leave a backup
  whole or absent, and leave no gap in a log that's being trimmed. All three are simulated at each
  file operation, and the built program is also killed for real.
- A valid log is accepted. One that's damaged, incomplete, in an older format or another database's
  is refused where replay can't go on. A commit that's refused for its growth is the same on every
  run.
- Whatever backups are copied over a crashed standby, each command gives the source's pages or fails
  and changes nothing. A trim refuses a damaged standby just if replay does.
- Replay never changes its log or another standby, even one that takes its folder's name.
- The report's numbers are right, and a journal of 100,000 files doesn't slow reads, backups or
  trims by much.

`stet prove --thorough` checks the proofs, and `stet test --thorough --scripts` runs the tests.

## Writing a shipper

A shipper logs each commit's records together, so that the end of every commit is a state that
existed at the source. It must grow the log by appending, and not preallocate it with zeros. It must
also sync the log, or a power cut can leave the standby ahead of it. Commits are numbered from 1.
test/source.py writes this format with Python's standard library.

### Records

A record that changes a page past the end of its file first extends the file with blank pages, which
are all zeros. In a script for `encode`, BYTES are percent-encoded, `#` begins a comment, and the
line `commit` ends a commit.

| In a script | What it does | In the log |
|-|-|-|
| `write PAGE AT BYTES` | It overwrites bytes. | 1, page, at, count, bytes |
| `insert PAGE AT BYTES` | It shifts the rest of the page up, and drops what passes its end. | 2, page, at, count, bytes |
| `delete PAGE AT COUNT` | It shifts the rest of the page down, and fills its end with zeros. | 3, page, at, count |
| `split FROM AT TO` | It's a move from AT to the start of TO. | 4, from, at, to, 0 |
| `merge FROM TO AT` | It's a move from the start of FROM to AT. | 4, from, 0, to, at |
| `truncate FILE KEEP` | It cuts the file to at most KEEP pages. | 5, file, keep |

A *move* takes one page's bytes from a position on, and leaves zeros. They replace another page's
bytes from a position on, cut or padded with zeros to fit. The two pages must differ. No position,
and no position plus its count, may be more than the page size.

Numbers are little-endian. A record's kind takes 1 byte, a position or a count takes 2, and a file
or KEEP takes 4. A page is its file and then its number, in 4 bytes each. A digest is the 32 bytes
of a SHA-256.

### A log in one file

- **The header** is `STANDBY2`, the page size in 4 bytes, and the digest of those 12 bytes.
- **Each commit** is the size of its records in 4 bytes, zlib's CRC-32 of those 4 bytes in another
  4, the masked records, and its digest. That's the digest of the 32 bytes before the commit,
  followed by the records as the table gives them. To mask them, XOR their byte number i, from 0,
  with byte number i mod 32 of the commit's own digest.

A digest stands for the whole log up to there, so a standby goes on with any log that's the same as
far as its restart point. The mask keeps a record's bytes from passing for a digest.

### A log in segments

A segment holds consecutive whole commits, and is named for its first, in 16 digits, as
0000000000000003.seg is. Other names in the folder are ignored. The shipper appends to the newest
segment, and finishes it before starting the next. If a commit is absent or unfinished though a
later segment exists, replay saves the commits before it and fails with `commit N is missing`, even
with `--follow`.

A segment is a header of 92 bytes, and then its commits, byte for byte as they'd be in one file.

| At byte | Size | The header has |
|-|-|-|
| 0 | 8 | `STANDSEG` |
| 8 | 4 | The page size. |
| 12 | 8 | The number of its first commit, as in its name. |
| 20 | 8 | The byte at which that commit would begin in one untrimmed file. That's 44 for commit 1. |
| 28 | 32 | The digest that would come just before it there. For commit 1, that's the digest of `STANDBY2` and the page size. |
| 60 | 32 | The digest of these 60 bytes. |

That last digest only guards the header. The first commit is chained to the one at byte 28.

The same commits are the same log, in one file or in segments of any size, and any standby goes on
with either. The bytes that `status` and the messages give are those of one untrimmed file.

## Where the code is

src/main.stet is the command line, and src/replay.stet is the engine's main loop. That reads the log
by src/page_log.stet, shares the pages among the workers by src/buffer.stet, and saves checkpoints
by src/store.stet. Reads go through src/snapshot.stet. src/database.stet defines what applying the
records one at a time means for the proofs. Each command's tests are in src/commands/, and the
scripts in test/ run the built program.
