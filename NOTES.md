# Notes

There are no open questions about the spec.

## Rules that must always hold
1. My pages are byte for byte what serial replay gives, however many workers I use.
2. All that a read shows me, or that a backup holds, is from one commit that existed at the source.
   It's never half a split or half a commit, whatever journal has been left over.
3. The restart point never passes a change that isn't durable.
4. After a crash, a power cut or a failing disk, or from a backup, replay goes on to serial replay's
   pages, with no change lost or made twice. A leftover journal never gives it any others.
5. Nothing from a damaged log, or from another database's log, gets into my pages, whatever bytes it
   holds.
6. Whether a commit is refused depends only on the log and `--max-growth`, and never on the workers,
   the checkpoints or where replay was resumed. A refused commit leaves nothing of itself in the
   standby, and every commit before it is saved.
7. A trim never removes a commit that a named standby still needs, even if a crash or a power cut
   follows, and removes nothing at all if one of them is too damaged to go on.
8. `--saved` never causes a checkpoint, and never shows me a commit older than the restart point was
   when the command began.
9. Replaying one standby never changes another.

## Other rules

### The log
- A commit that has only partly arrived at the log's end isn't an error, and nor is a newest segment
  that has. Replay stops before it, or with `--follow` waits for the rest.
- Replay fails if the log ends before the restart point, even with `--follow`. Run it again once the
  log has caught up. It needs no segment whose commits are all at or before the restart point.
- At a damaged commit, replay saves the good commits before it, and fails.
- A log that begins with `STANDBY1` is refused as an older format, and nothing is changed. So is a
  standby that was made from one, by every command that takes a standby.
- Only `trim` changes the log. It may be in STANDBY, but replay refuses one that's in STANDBY/pages,
  or is STANDBY's restart, journal or report.
- Each commit is read from the last segment that's named for it or an earlier one. So replay ignores
  whatever a segment has past the commit before the next one's first. 0000000000000000.seg isn't a
  segment's name, and a segment can't be a link.
- Until the header of a log's first segment has arrived, the page size isn't known. Replay then
  creates no standby, and says that it replayed to commit 0, or with `--follow` waits.

### Replay
- A standby starts empty, at commit 1, or from a backup.
- `--until N` fails if the standby is already past N. Without `--follow`, it also fails if the log
  ends sooner, after saving what there was. It doesn't mind if commit N + 1 is missing or damaged.
- Only one replay runs on a standby at a time. A second is refused at once.
- A replay or a read stays with the folder that it opened, even if that's renamed and another takes
  its name. STANDBY may be a link, but no link inside it is followed.
- If something else moves the restart point, as by copying a backup over the standby, a running
  replay fails at its next checkpoint, and saves nothing. Run it again to go on from there.
- Replay refuses to start on a standby that has lost a file, or the end of one. Its other pages can
  still be read.
- Replay looks for other hard links to every file in STANDBY/pages, whatever its name. If it finds
  one, it names the file and changes nothing. So after `cp -al`, it refuses the original too, until
  the links are gone.
- The buffer is full once `--buffer-pages` pages have changed and they take as much memory as that
  many whole pages. So a checkpoint and its journal may have far more pages than that. A busy page
  with no blank parts takes about 1.5 times its size, or 2 times for the smallest pages.
- `--max-growth` measures a file just before each record, so both pages of a split or a merge go by
  the lengths before it. If both are too far, the message names FROM. A truncation is never refused.
  A commit that's both damaged and too far is reported as damaged.
- A file exists once any record has named it, even a truncation, and is never removed.
- The report covers the latest run that applied a commit, up to its last checkpoint. It may leave
  out a checkpoint that was finished after a crash, and then show an earlier run or none. Its pages
  are those with the most records on each batch's longest chain of dependent records, where a batch
  is about a megabyte of the log. A truncation counts against the first page that it cuts off.

### Reads and backups
- A plain read waits for up to four batches and a checkpoint, and replay waits for the reads and
  backups under way. Beside a follower, even an idle one, a plain read may wait for a whole backup.
- `--saved` waits for no checkpoint, and several may run at once. Its output and errors have a plain
  read's form, and with no replay running they're the same.
- If a checkpoint overtakes `--saved`, that starts again, and replay begins no other until it has
  its answer. So a long one takes at most three tries, but can hold replay up. Replay keeps an empty
  file for that, STANDBY/checkpoint.lock, which `--saved` can do without.
- After a crash, or with `--saved` during a checkpoint, a read may show a commit that's ahead of the
  restart point. Only the restart point's commit is promised to survive a power cut.
- `backup` and `encode --segment-commits` need the folder above their target to exist. They work in
  .partial-tree-of-NAME beside it, which a kill or a power cut may leave. Running the same command
  again reuses it, and once the target is there it can be removed.
- `backup` fails if COPY exists or would be inside STANDBY, or if STANDBY has lost pages. The copy
  gets the permissions of a new standby, and not those of STANDBY.

### Trimming
- `trim` removes each segment whose commits are all at or before every named standby's restart
  point, even if a read shows a later commit. But it keeps the newest that has a whole commit, and
  any after it. It also keeps the one with a standby's last saved commit, unless the next segment is
  named for the very next commit.
- `trim` removes nothing if a named folder isn't a standby, or if the log is a single file or
  another database's, starts too late for a standby, ends before its restart point, or is too
  damaged there to tell whose it is. For a standby that has lost pages, or whose journal is damaged
  or doesn't fit, it gives replay's reason.
- `trim` looks at a standby as `--saved` does, so it too can hold a running replay up. It accepts
  one whose journal has all that a file has lost, since replay does.
- `trim` locks the log's folder, so two trims take turns. If that folder is STANDBY itself, replay
  takes the lock for a waiting reader, and saves a checkpoint.

### After a crash
- STANDBY/pages may have pages and files that no read shows. The next replay removes them.
- A journal isn't installed if the restart point is missing or damaged, since it can't be checked.
- A journal doesn't hold the pages that its checkpoint added past a file's end. If one has changed,
  as after two restores in turn, replay and backup refuse the standby, and so does a read of that
  page.
- An earlier release's journal doesn't say where its checkpoint started. It's accepted beside its
  own commit, or any earlier one with the same page size. Earlier releases call today's journals
  damaged.
