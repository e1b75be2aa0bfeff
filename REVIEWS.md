# Reviews

## 2027-01-08, at ad43701

One bug, which loses or repeats commits with no warning. It takes a crash and then a restore.

### Bug: a backup that's copied over a crashed standby gives pages that never existed

Replay is killed during a checkpoint. With nothing running, a backup is then copied over the standby,
which is when an operator would do that. Here `standby` is the built program, and script.txt is:

    write 1:0 0 a1
    write 1:1 0 b1
    write 1:2 0 c1
    commit
    insert 1:0 0 a2
    commit
    insert 1:1 0 b3
    commit
    insert 1:2 0 c4
    commit

    standby encode script.txt log
    standby replay log site --until 1
    standby backup site spare
    standby replay log site --until 2
    standby replay log site --until 3 &
    while [ ! -e site/journal ] && kill -0 $!; do :; done; kill -9 $!; wait
    ls site/journal                  # If it isn't there, the kill came late. Start again.
    cp -r spare/. site/
    standby read site 1:0 1:1 1:2
    standby replay log site
    standby read site 1:0 1:1 1:2

**The right answer** at the end is `a2a1`, `b3b1` and `c4c1`, or else a refusal. SPEC.md allows only
states that existed at the source, and serial replay's bytes (NOTES.md's rules 1, 2, 4 and 9). The
same copy over a standby that didn't crash gives the right pages.

**What it did.** Each wrong answer came with exit code 0, and no warning.
- **With an older backup, as above, commit 2 is lost for good.** The first read says `commit 3`, with
  `a1`, `b3b1` and `c1`. So does `read --saved`, and `backup` copies that state. Replay says
  `replayed to commit 4`, and leaves 1:0 as `a1`. NOTES.md doesn't name this case.
- **With a newer backup, a commit is made twice.** Kill the replay from commit 1 to 2, and copy in a
  backup of commit 3. A plain read says `commit 2`, but shows commit 3's `b3b1`, and `backup` says
  `backed up commit 2`. Replay leaves 1:1 as `b3b3b1`. NOTES.md says that a plain read "shows the
  journal's commit", but it shows a mix of two. Only `--saved` refuses, so with no replay running
  its answer differs from a plain read's, which the ticket and README.md rule out.
- **With another database's backup, the two are mixed** (rule 5). After the same kill, copy in a
  backup whose three pages are `X`, `Y` and `Z`. `replay log site` leaves `a2a1`, `b3Y` and `c4Z`.

### For the owner to decide

I saw each of these. They may be meant, but could hurt a user.
1. **Should `trim` accept a standby that has lost pages?** After removing site/pages/1, `status`
   looked healthy, and `trim log site` removed 3 of 4 segments. Replay then refused that standby, and
   a new one failed with `commit 1 is missing`. Without a backup, the trim removed the only way back.
2. **Should a restore beside a running replay be caught?** I copied a backup's pages, let a follower
   save a checkpoint, and then copied the backup's restart point, as a slow `cp` might. The next replay
   exited with 0, and left `b3b3b1`. NOTES.md warns of this, but README.md doesn't say how to restore.
3. **Should a backup of a private standby be private?** With a umask of 022, a standby of mode 700 gave
   a backup that every user can read. NOTES.md says so.
4. **Should a `--saved` reader be able to stop replay?** I suspended a long one after a checkpoint had
   overtaken it. The saved commit didn't move in 10 s, and a plain `status` hung too, until I killed
   the reader. Replay logged the lock that it was waiting for. NOTES.md allows this.
5. **Should extra bytes at a segment's end keep `trim` from removing it?** With 500 zeros after the
   first of four segments, replay ignored them and finished, but `trim` removed 0 and not 3. README.md
   says that it removes each one whose commits have been replayed. It only costs disk space.

A changed byte in STANDBY/pages is also read, backed up and built on, as the owner has accepted.

### What I tried, and found nothing wrong with

- About 2,200 random logs against test/source.py, with records at the edges of pages, 1 to 256
  workers, tiny buffers, `--max-growth`, kills and other signals, backups and trims. Each switched at
  random between one file and segments.
- About 1,900 more with a segment that was flipped, cut, padded or removed, or a limit on file size.
- 30 followers that were killed again and again, beside a shipper, three `--saved` readers, plain
  reads, backups and trims. Every read and backup had exactly one commit.
- The ticket's speed limit. Catching up on 5 million records took 1.2 to 1.6 s alone, and 1.4 s with
  `--saved` run one after another. It also held on a resumed standby, and with a small buffer.
- A commit of 5 million records, 2 million chained moves, a million truncations, 3 million empty
  commits, a file of over 4 GiB, and 50,000 files with 256 descriptors. None took over 11 s.
- Links, pipes, names that aren't UTF-8, stray files among the segments, and a log or a backup in the
  standby's own folder.

I didn't try a real power cut.
