# Parallel Standby Replay

A standby engine that applies a page log on several workers at once, and only ever shows states that
existed at the source. It keeps a durable restart point, pauses at complete commits for reads, and
reports which pages limit its speed.

## Try it

Build it with `stet build -o tmp/standby`, and then:

    $ tmp/standby encode examples/facilities.txt tmp/log
    $ tmp/standby replay tmp/log tmp/site --until 2 --workers 4
    replayed to commit 2
    $ tmp/standby read tmp/site 1:0 1:1
    commit 2
    1:0 boiler.lift.
    1:1 pump.
    $ tmp/standby replay tmp/log tmp/site
    replayed to commit 3
    $ tmp/standby status tmp/site
    commit 3
    restart point: commit 3, byte 294 of the log
    page size: 8192
    file 1: 2 pages
    file 2: 0 pages

| Command | What it does |
|-|-|
| `replay LOG STANDBY` | Applies the new commits of LOG, a file or a folder of segments, to the folder STANDBY, and creates that if it's missing. `--follow` waits for more, and `--until N` stops after commit N. `--max-growth PAGES` limits what one record may add to a file. `--workers`, `--buffer-pages` and `--checkpoint-every` tune it. It's safe to kill at any time. |
| `read STANDBY FILE:PAGE...` | Prints pages, all from one commit, percent-encoded and without the zeros at their end. It takes `--saved`. |
| `status STANDBY` | Prints the commit that reads see, the restart point and each file's length. It takes `--saved`. |
| `report STANDBY` | Prints where the latest replay's time went, and the ten pages with the most records on each batch's longest chain of dependent records. More workers can't speed those up. |
| `backup STANDBY COPY` | Makes COPY a new, independent standby, at the commit that a read would show. It needs no log, and works beside a replay or after a crash. COPY is whole or absent, whatever stops it. |
| `trim LOG STANDBY...` | Removes each segment whose commits are all at or before every named standby's restart point, but keeps the newest that has a whole commit, and any after it. It also keeps the one with a named standby's last saved commit, unless the next is named for the very next commit. It may run beside replays and the shipper, and causes no checkpoint. Name your backups too, or they may not be able to go on. |
| `encode SCRIPT LOG` | Stands in for the source, by turning a script into a log. `-` is standard input, and `--page-size` is 8192 by default. With `--segment-commits N`, LOG is a new folder with N commits in each segment but the last. |

It exits with 1 if a command fails, and with 2 for a wrong command line. The database's file N is
STANDBY/pages/N. Copy those files only after a replay has finished, and use `read` or `backup` while
one runs.

A plain `read` or `status` makes a running replay save a checkpoint, so polling slows it down. To
watch a standby, add `--saved`. That shows the last commit that replay has saved, and leaves out those
that it has only in memory. It causes no checkpoint and waits for none, and never shows a commit
older than the restart point was when it began. Its output and errors have the same form, and with
no replay running it gives the same answer. It changes nothing, and several may run at once.

Replay refuses a record that would make a file more than `--max-growth` pages longer than it is just
before that record. The limit is from 1 to 4,294,967,296, and 131,072 by default. Both pages of a
split or a merge are measured against the lengths before it, and a truncation is never refused.
Replay then saves the commits before that record's, applies none of that one, and fails, even with
`--follow`. Run it with a higher limit to go on.

## Restoring a backup

Restore into a new folder, and leave the backup as it is:

1. Stop the standby's replay.
2. Move the standby aside, with `mv site site.old`.
3. Run `standby backup spare site`. That makes a checked copy, which is whole or absent.
4. Run `standby replay log site`, and remove site.old once you're satisfied.

**Don't copy a backup over a standby.** One that crashed in a checkpoint has a journal, which only
fits the commit that the checkpoint started from or was saving. Beside any other backup, `replay`,
`read`, `status`, `backup` and `trim` fail, change nothing, and say to restore into a new folder.
Even a backup of the first of those commits cuts off any pages that the checkpoint had added to its
files, and replay then calls those files damaged.

**Don't restore with hard links,** as `cp -al` does, since replay changes pages in place. It refuses
to start if a file of pages has another hard link, names the file and changes nothing. The other
commands accept such a standby, so `backup` can make a copy that replay will take.

These may not be noticed, and can give wrong pages:
- A copy or a link that's made beside a running replay, or a copy that's stopped partway.
- A journal that's removed. If one is damaged or refused, restore a backup, and don't remove it.
- A copy over a standby that crashed under an earlier release, whose journal says less.

## The log

Files and pages are numbered from 0. A record that changes a page past the end of its file first
extends the file with blank pages. In a script, BYTES are percent-encoded, `#` begins a comment, and
the line `commit` ends a commit.

| In a script | What it does | In the log |
|-|-|-|
| `write PAGE AT BYTES` | Overwrites bytes. | 1, page, at, count, bytes |
| `insert PAGE AT BYTES` | Shifts the rest of the page up, and drops what passes its end. | 2, page, at, count, bytes |
| `delete PAGE AT COUNT` | Shifts the rest of the page down, and fills its end with zeros. | 3, page, at, count |
| `split FROM AT TO` | A move from AT to the start of TO. | 4, from, at, to, 0 |
| `merge FROM TO AT` | A move from the start of FROM to AT. | 4, from, 0, to, at |
| `truncate FILE KEEP` | Cuts the file to at most KEEP pages. | 5, file, keep |

A *move* takes one page's bytes from a position on, and leaves zeros. They replace another page's
bytes from a position on, cut or padded with zeros to fit.

Numbers are little-endian. A record's kind takes 1 byte, a position or a count 2, and a file or KEEP
4. A page is its file and then its number, in 4 bytes each. A digest is the 32 bytes of a SHA-256.

- **The header** is `STANDBY2`, the page size in 4 bytes, and the digest of those 12 bytes. The page
  size is a power of two from 512 to 32,768.
- **Each commit** is the size of its records in 4 bytes, zlib's CRC-32 of those 4 bytes in another 4,
  the masked records, and its digest. That's the digest of the 32 bytes before the commit, followed
  by the records as the table gives them. To mask them, XOR their byte number i, from 0, with that
  digest's byte number i mod 32.

A digest stands for the whole log up to there, so a standby that resumes checks only the one at its
restart point, and goes on with any log that's the same so far. The mask keeps a record's bytes from
passing for that digest. test/source.py writes this format with Python's standard library.

### Segments

LOG may also be a folder of segments. A segment holds consecutive whole commits, and is named for its
first, in 16 digits, as 0000000000000003.seg is. Other names are ignored. The shipper appends to the
newest segment, and finishes it before starting the next.

A segment is a header of 92 bytes, and then its commits, byte for byte as they'd be in one file.

| At byte | Size | The header has |
|-|-|-|
| 0 | 8 | `STANDSEG` |
| 8 | 4 | The page size. |
| 12 | 8 | The number of its first commit, as in its name. |
| 20 | 8 | The byte at which that commit would begin in one untrimmed file. That's 44 for commit 1. |
| 28 | 32 | The digest that would come just before it there. For commit 1, that's the digest of `STANDBY2` and the page size. |
| 60 | 32 | The digest of these 60 bytes. |

That last digest only guards the header. The first commit is chained to the one at byte 28.

The same commits are the same log, in one file or in segments of any size. Any standby goes on with
either, and the bytes that `status` and the messages give are those of one untrimmed file. Resuming
needs no segment whose commits are all at or before the restart point. The newest segment may have
only partly arrived. If the next commit is absent or unfinished though a later segment exists, replay
saves the commits before it and fails with `commit N is missing`, even with `--follow`.

    $ tmp/standby encode examples/facilities.txt tmp/segments --segment-commits 1
    $ tmp/standby backup tmp/site tmp/spare
    backed up commit 3
    $ tmp/standby trim tmp/segments tmp/site tmp/spare
    removed 2 segments
    the log starts at commit 3

`trim` removes nothing if the log is a single file or another database's, if it starts too late for
a named standby or ends before its restart point, or if a named folder isn't a standby. Nor does it
if a named standby has lost a file or the end of one, or has a journal that's damaged or doesn't
fit, and then it gives replay's reason. `backup` fails if COPY exists or would be inside STANDBY, or
if STANDBY has lost pages.

## How it works

- **Reading the log.** A batch is about a megabyte of whole commits, and a window is four batches.
  Those are checked and decoded side by side, while the window before is applied. A batch runs on
  from one segment into the next. See src/page_log.stet, src/window.stet and src/batch.stet.
- **Growth.** Each file's length is followed through a window before the workers see it. A batch with
  a refused record is cut short before that record's commit. See src/growth.stet.
- **Workers.** The pages are divided into shards, and one worker at a time takes a shard's records,
  in log order. It only adds each change to the page's *draft*. Those are made together later, when
  there are many, a move needs the page's bytes or a checkpoint does. See src/work.stet,
  src/shard.stet and src/draft.stet.
- **Meetings.** A window's moves then run in rounds, and the workers meet between rounds. A move
  waits only for those whose bytes it needs, and is skipped if all that it leaves is overwritten. A
  truncation goes to every shard, and all of them have taken it before the window ends. The report's
  meetings are the rounds. See src/schedule.stet and src/buffer/meeting.stet.
- **Checkpoints.** Drafts stay in memory until the buffer is full, time is up, the log runs out or a
  reader is waiting. Pages past a file's stored end are then written and synced. The others are
  saved in a journal, written in place and synced, and only then does the restart point move. The
  journal also has the position that the checkpoint started from, and a hash of each page that was
  added. See src/store.stet and src/store/checking.stet.
- **Reads.** A running replay finishes its window, saves a checkpoint and waits for the readers.
  After a crash, a read lays the journal over the files. See src/gate.stet and src/snapshot.stet.
- **Saved reads.** `--saved` reads the files and any journal while replay goes on, and then looks
  whether a later checkpoint has begun to change them. If so it starts again, and holds off the next
  ones, so that a long read takes at most three tries. See `snapshot.read_saved`.
- **Backups.** A backup is a read of every page, a piece at a time, into a folder that gets its name
  once it's whole and synced. See src/backup.stet.
- **Trimming.** It doesn't pause a standby, since a restart point only moves forward once it's
  durable. So it syncs each one that it reads, and makes recovery's checks in a saved read. Then it
  removes segments oldest first, with a sync after each. See src/trim.stet.

## Speed

These are for a new standby and a log of 10 million records (700 MB), with the default options, on
four cores with SHA instructions and a disk that writes about 2 GB a second. They vary by a fifth or
more between runs.

| The log | Database | Time | Of which checkpoints | Memory |
|-|-|-|-|-|
| `python3 bench/load.py tmp/log 16000 0.8` | 130 MB | 0.8 s | 0.1 s | 102 MB |
| `python3 bench/load.py tmp/log 128000 0.9` | 1 GB | 1.3 s | 0.55 s | 169 MB |

Timed in turn with these, the older format took 0.55 s and 1.1 s. Nearly all of the difference is
SHA-256, which costs more on a processor without those instructions.

The first takes 2.5 s with one worker, and 1.3 s with two. The second needs only one checkpoint,
since a page with few changes has a small draft. It takes 2.3 s on a standby that has its pages
already, as each is then written twice. If the drafts don't fit in the buffer, the disk sets the
pace: with a quarter of the default `--buffer-pages` it takes 10 s. `report` shows that.

In segments of 1,000 commits, both logs take within 5% of their time in one file. In 90,000 segments
of 10 commits, the first takes 1.8 times as long. `--follow` lists the folder each time it looks for
more, which takes 1% of a core with 900 segments, and 30% with 90,000. Trimming those took 7 s.

Timed on another day, the second log's first 5 million records took 1.15 s alone, and 1.35 s with
`status --saved` or a `read --saved` of three pages run one after another. Each of those takes about
2 ms, but during a checkpoint it checks the whole journal, which took 0.5 s for 1 GB.

Backing up the 1 GB database takes 1 s and 3 MB of memory. After a crash it also holds the journal's
list of pages, as a read does, which took 12 MB for a journal of 1.5 million. Backing up 300,000
empty files took 4.3 s beside a journal of them all, and 7.5 s after recovery. Checking that many
takes `trim` 1 s, and replay 2 s as it starts.

## What's proved, and what's only tested

The proofs go from the log's bytes to the pages in memory, and cover the order of a checkpoint's
writes and syncs. What the disk then holds, and what other processes see, are only tested. Each
proof is about one step, such as a window or a checkpoint, and none says that replay never panics
or hangs.

**Proved:**
- **A run of replay applies whole commits, each once.** A window starts where the last one ended, and
  has all the records of its commits, in order, and no others. Each of those commits is all there,
  ends with the SHA-256 of the digest before it and its records, and has each record within its
  pages. The first window starts at the restart point that recovery gives. Finding that point, reading
  and unmasking the log's bytes, and stopping at `--until` are only tested. See `Replay.open`,
  `batch.decode`, `Window` and `Replay.apply`.
- **No record that's applied grows a file by more than the limit,** going by serial replay's lengths
  from the last checkpoint on, and a batch whose records are all within it is left whole. That the
  commits just before a refused one are kept, the message, and that `--max-growth` sets the limit are
  only tested. See `Growth.admit`, `Window.admit` and `Replay.apply_until_due`.
- **A record leaves exactly the bytes described above,** whether it's made at once or kept in a
  draft. That includes packing a page, and the short way to split one. See src/pages.stet and
  src/draft.stet.
- **Records that touch the same page take effect in log order.** Each goes to its pages' shards once
  and in order, and a shard leaves each page as if it took them one at a time. See `Work.deal` and
  `Shard.run`.
- **The pages in memory are serial replay's, for any number of workers.** A new buffer shows the
  stored database, and each window takes every page and every file's length to what serial replay
  gives, if the pages that were loaded are the stored ones. src/database.stet says what serial replay
  is. It doesn't tell an empty file from a missing one, so that's only tested. See `Replay.apply`.
- **A checkpoint lists all that changed,** with the right length for each file, and its restart point
  is the end of the last window. The buffer gives serial replay's bytes for each page that's listed.
  See `Replay.save`, `Buffer.changes` and `Buffer.update`.
- **Replay begins a checkpoint only if the restart point is where it left it,** and there's no
  journal. That rule is checked on every new checkpoint, but not when one is finished after a crash.
  See `Replay.save`.
- **A checkpoint moves the restart point only after every changed page has been written and synced,**
  at its place in the right file, and the files' folder has been synced. That includes blank pages,
  and a checkpoint that's finished after a crash. No stored page is touched until the new pages have
  been synced and the journal saved, and the journal stays until the restart point has moved. That
  the right bytes are written, and that recovery doesn't move the restart point in some other way,
  are only tested. See `Store.save`, `Store.install` and `Journal.runs`.
- **A journal is installed or shown only beside a restart point at one end of its checkpoint.** An
  earlier release's journal doesn't give its start, so any earlier commit passes for that. The rule
  is checked on every recovery and read. That the journal on the disk has the right start, that a
  healthy standby passes, and that the pages go with their restart point, are only tested. See
  `Store.recover` and `Snapshot.open`.
- **A trim never removes a segment that a later commit would be read from,** for any restart point
  that it read, even if that commit hasn't arrived. It goes oldest first, each durably, and never
  removes the newest. Before it removes any, it syncs those standbys' folders, checks each for
  damage and checks the log against each. The check for damage changes no file, and can't take the
  lock that asks for a checkpoint. That it reads every standby that's named, that the checks are
  right, listing the segments in order, keeping the newest whole commit, and that all the rest do
  go, are only tested. See src/trim.stet.
- Recovery looks for hard links before it writes to a file of pages or lets replay go on, unless the
  standby is new. That it finds them is only tested.
- Recovery syncs each file that it cuts back. Loading returns every page that's asked for, and reading
  stored pages gives the bytes that the file has there. That each loaded page gets its own bytes is
  only tested.
- A checkpoint, a recovery and a plain read each ask for their turn at the pages first. That this
  keeps the others out until they've finished is only tested. See src/gate.stet.
- **A saved read changes no file, and can't take the lock that asks replay for a checkpoint.** It
  answers only if its commit is at or past the restart point that it read, and it finds no later
  checkpoint. Those two rules are checked on every read. That `--saved` selects this kind of read, and
  that its pages are all one commit's, are only tested. See `snapshot.read_saved`.
- The schedule gives a round to every move that a page is waiting for, and an earlier round to each
  move whose bytes that one needs. Finding which those are is only tested.

**Only tested:**
- That the files on the disk match serial replay's byte for byte. They're compared with a plain model
  on generated logs, and on real threads with a source written in Python, for new and resumed
  standbys.
- That a read shows exactly one commit, beside a running replay, a recovery and other readers, and
  after a crash. Short replays are tried with readers that come at every millisecond, and in many
  orders.
- That `--saved` shows exactly one commit, wherever a checkpoint or a recovery has got to, and what a
  plain read does if no replay is running. That it adds no checkpoint, that slow ones finish beside a
  replay that never rests, and that they don't keep it out.
- That nothing is lost or done twice after a kill, a power cut or a failing disk. Those are simulated
  at each file operation, the last two also in the recovery that follows, and the built program is
  killed for real.
- That a standby isn't mixed with a backup that takes its name during a replay or a read, and that
  replay never changes its log.
- That another database's log is refused, even if its records end with their own CRCs or hold a copy
  of this log's bytes. That rests on SHA-256, and so does the mask.
- That the same commit is refused for any workers, checkpoints and restarts, as in a plain model, and
  that logs and standbys in the older format are refused and left as they are.
- That segments give the same batches, pages and status as one file, and what replay does with one
  that's cut short or damaged at any byte, absent, misnamed or another database's.
- That a backup has exactly one commit's pages, beside a replay and after a crash, and is whole or
  absent after a kill, a power cut or a failing disk. That those leave no gap in a log that's being
  trimmed. The built program is also run and killed beside a shipper, backups and trims.
- That whatever backups are copied over a crashed standby, each command gives the source's pages or
  fails and changes nothing. That replaying a standby never changes one that shares its files.
- That a trim refuses a damaged standby just if replay does, with the same reason, and accepts one
  wherever its replay or recovery has got to.
- That no read, backup or trim takes much longer beside a journal of 100,000 files than without it.
- That valid commits are accepted, that damage is reported, and the report's numbers. The decoder and
  the search for the longest chain are each compared with a plain version.

**Checked as it runs:**
- The digests and checksums of the log, each segment's header, the journal and the restart point.
- That the log has the same digest at the restart point as the one that the standby came from. The
  commits before that aren't read again, so later damage to them isn't noticed, and does no harm.
  If all that's left of the log is a segment whose header hasn't arrived, that waits until it has.
- That a batch which was cut short before a refused commit is within the limit.
- That no file has lost pages, when replay or a trim starts and when the file is read or changed.
  Pages have no checksums of their own, so bytes that rot in STANDBY/pages aren't noticed.
- That each page which an interrupted checkpoint added has the hash that its journal gives.
- That each move is made at most once, and only after the moves and stored pages that it needs, and
  that no page is left waiting for one. The proof about the pages relies on these checks, so a wrong
  schedule would stop replay with a panic.
