# Reviews

## 2027-01-08, at ad43701

One bug, which loses or repeats commits with no warning. It takes a crash and then a restore.

### Bug: a backup that's copied over a crashed standby gives pages that never existed

Replay is killed during a checkpoint. With nothing running, a backup is then copied over the standby,
which is when an operator would do that. Here `standby` is the built program, and script.txt is:

    write 1:0 0 a1
    write 1:1 0 b1
    write 1:2 0 c1
    commit
    insert 1:0 0 a2
    commit
    insert 1:1 0 b3
    commit
    insert 1:2 0 c4
    commit

    standby encode script.txt log
    standby replay log site --until 1
    standby backup site spare
    standby replay log site --until 2
    standby replay log site --until 3 &
    while [ ! -e site/journal ] && kill -0 $!; do :; done; kill -9 $!; wait
    ls site/journal                  # If it isn't there, the kill came late. Start again.
    cp -r spare/. site/
    standby read site 1:0 1:1 1:2
    standby replay log site
    standby read site 1:0 1:1 1:2

**The right answer** at the end is `a2a1`, `b3b1` and `c4c1`, or else a refusal. SPEC.md allows only
states that existed at the source, and serial replay's bytes (NOTES.md's rules 1, 2, 4 and 9). The
same copy over a standby that didn't crash gives the right pages.

**What it did.** Each wrong answer came with exit code 0, and no warning.
- **With an older backup, as above, commit 2 is lost for good.** The first read says `commit 3`, with
  `a1`, `b3b1` and `c1`. So does `read --saved`, and `backup` copies that state. Replay says
  `replayed to commit 4`, and leaves 1:0 as `a1`. NOTES.md doesn't name this case.
- **With a newer backup, a commit is made twice.** Kill the replay from commit 1 to 2, and copy in a
  backup of commit 3. A plain read says `commit 2`, but shows commit 3's `b3b1`, and `backup` says
  `backed up commit 2`. Replay leaves 1:1 as `b3b3b1`. NOTES.md says that a plain read "shows the
  journal's commit", but it shows a mix of two. Only `--saved` refuses, so with no replay running
  its answer differs from a plain read's, which the ticket and README.md rule out.
- **With another database's backup, the two are mixed** (rule 5). After the same kill, copy in a
  backup whose three pages are `X`, `Y` and `Z`. `replay log site` leaves `a2a1`, `b3Y` and `c4Z`.

### For the owner to decide

I saw each of these. They may be meant, but could hurt a user.
1. **Should `trim` accept a standby that has lost pages?** After removing site/pages/1, `status`
   looked healthy, and `trim log site` removed 3 of 4 segments. Replay then refused that standby, and
   a new one failed with `commit 1 is missing`. Without a backup, the trim removed the only way back.
2. **Should a restore beside a running replay be caught?** I copied a backup's pages, let a follower
   save a checkpoint, and then copied the backup's restart point, as a slow `cp` might. The next replay
   exited with 0, and left `b3b3b1`. NOTES.md warns of this, but README.md doesn't say how to restore.
3. **Should a backup of a private standby be private?** With a umask of 022, a standby of mode 700 gave
   a backup that every user can read. NOTES.md says so.
4. **Should a `--saved` reader be able to stop replay?** I suspended a long one after a checkpoint had
   overtaken it. The saved commit didn't move in 10 s, and a plain `status` hung too, until I killed
   the reader. Replay logged the lock that it was waiting for. NOTES.md allows this.
5. **Should extra bytes at a segment's end keep `trim` from removing it?** With 500 zeros after the
   first of four segments, replay ignored them and finished, but `trim` removed 0 and not 3. README.md
   says that it removes each one whose commits have been replayed. It only costs disk space.

A changed byte in STANDBY/pages is also read, backed up and built on, as the owner has accepted.

### What I tried, and found nothing wrong with

- About 2,200 random logs against test/source.py, with records at the edges of pages, 1 to 256
  workers, tiny buffers, `--max-growth`, kills and other signals, backups and trims. Each switched at
  random between one file and segments.
- About 1,900 more with a segment that was flipped, cut, padded or removed, or a limit on file size.
- 30 followers that were killed again and again, beside a shipper, three `--saved` readers, plain
  reads, backups and trims. Every read and backup had exactly one commit.
- The ticket's speed limit. Catching up on 5 million records took 1.2 to 1.6 s alone, and 1.4 s with
  `--saved` run one after another. It also held on a resumed standby, and with a small buffer.
- A commit of 5 million records, 2 million chained moves, a million truncations, 3 million empty
  commits, a file of over 4 GiB, and 50,000 files with 256 descriptors. None took over 11 s.
- Links, pipes, names that aren't UTF-8, stray files among the segments, and a log or a backup in the
  standby's own folder.

I didn't try a real power cut.

## 2027-01-08, at 0d983b1

The code is the same as in the review above, whose bug is still open. This one looked elsewhere, and
found three smaller bugs. None gives wrong pages or loses a commit.

All three can be seen with a source that makes many temporary files, and a replay that's killed
during a checkpoint. The log is 63 MB, and the options are the defaults.

    seq 600000 | sed 's/.*/write &:0 0 tmp\ncommit\ntruncate & 0\ncommit/' | standby encode - log
    standby replay log site &
    while [ ! -e site/journal ] && kill -0 $!; do :; done; kill -9 $!; wait

### Bug 1: after a crash, a backup of many files takes minutes where seconds would do

    time standby backup site one
    standby replay log site
    time standby backup site two

**The right answer** is about the same time for both, since they give the same copy. README.md offers
`backup` after a crash, which is when it's most urgent.

**What it did.** The first took 258 s, and the second 5.7 s, on a file system in memory. With 150,000
files they took 9.4 s and 1.3 s, so it takes a checkpoint that changes very many files. `read` is
slow then too: 50,000 pages from 300,000 files took 5.3 s, and 0.3 s after recovery.

### Bug 2: beside a follower, a plain `read` or `status` waits for a whole backup

I used 300,000 files here, but any backup that takes a while should do. The follower is idle.

    standby replay log site --follow &
    sleep 2; standby backup site copy &
    sleep 1; time standby status site

**The right answer** is a prompt one. NOTES.md says that "a plain read waits for up to a window and a
checkpoint", and here there's neither. It says that a backup holds up replay, but not other readers.

**What it did.** `status` took 3.8 s, which was the rest of the backup. It takes 0.1 s beside just the
follower, beside just the backup, or with `--saved`. So a large site would give no plain reads for as
long as its backup runs. The owner may prefer to change NOTES.md.

### Bug 3: `report` leaves out a checkpoint that was finished after a crash

Straight after the kill above:

    standby replay log site
    standby report site

**The right answer** is the killed run's report, or a message that it was lost. NOTES.md says that the
report "covers the latest run that applied a commit, up to its last checkpoint".

**What it did.** With 300,000 files, replay said `replayed to commit 600000`, and `report` then failed
with `no commit has been replayed into that folder`. If an earlier run had gone to commit 2, `report`
showed that run's `commits: 1 to 2`, with no warning. It stays so until another commit arrives.

### For the owner to decide

I saw each of these. They may be meant, but could hurt a user.
1. **Should `trim` remove the last segment before a gap?** A folder had segment 1, segment 5 with
   commits 5 and 6 so far, and a leftover segment 101 of another database. The standby was at commit
   6. `trim` exited with 0, and kept only the foreign segment. The shipper still had segment 5 open,
   so commits 7 and 8 went to a removed file. Without the trim, removing the leftover mended it all.
2. **Should `--buffer-pages` limit the memory that truncations take?** The log above with 300,000 files
   is 32 MB, and its pages are all cut off at once. With `--buffer-pages 1000`, replay took 0.6 GB with
   4 workers, and 3.9 GB with 32, which is the default on 32 cores.
3. **Should a missing journal be noticed?** If a crashed standby's journal is damaged, replay and reads
   refuse it and name the file, so an operator may well remove that. Replay then exited with 0, and
   made an insert twice: `a2a2a1` for `a2a1`. README.md doesn't say what to do about such damage.
4. **Should replay refuse pages that have other hard links?** After restoring with `cp -al spare site`,
   a replay of site changed the backup too. `read spare` showed commit 2's bytes as `commit 1`, and
   replaying spare made that commit twice. NOTES.md only speaks of links that aren't followed.
5. **Should replay start a standby in a folder that has other files?** It replaced my own file named
   `report` there, with no warning.
6. **Should `--follow` wait for a log that hasn't begun?** It does for an empty first segment, but
   fails for an empty file or folder. So a follower that starts before its shipper may stop at once.
7. **Should a full standard output give exit code 1?** `status` does, but `replay`, `backup` and `trim`
   do their work and exit with 101 if they can't print. README.md names only 1 and 2.

### What I tried, and found nothing wrong with

- About 25,000 runs of the built program under strace, with EIO, EINTR, EACCES, SIGKILL or SIGTERM at
  each file system call in turn. They covered new, resumed and crashed standbys, `backup`, both kinds
  of `read`, `trim` and both kinds of `encode`. Every read had one commit, every replay after that
  gave test/source.py's pages, and no failed sync was ignored.
- Two backups to one name, a replay that takes that name first, a killed backup's folder used again
  for another standby, and two encodes to one log.
- 48 plain readers at once during a catch-up of 10 million records. None waited over 0.4 s, and the
  replay finished in 30 s.
- A commit just under 4 GiB, page 4294967295:4294967295, commit 0, extreme values of replay's options,
  closed standard streams, and a link to the log that's changed under a follower.
- A million chained moves with every core busy, 300,000 truncations beside a large buffer, and a
  follower's memory and descriptors over 240,000 commits with a tiny buffer.

I didn't try a real power cut either.
