// Some whole commits from the log. Each batch is checked and decoded apart from the others, and its
// records stay where they are in its bytes.
import ./log_format { Damage, Digest, Entry, Position }
import ./records { PageSize }

pub data Batch {
  end: Position,
  damage: Damage?,  // what's wrong with the commit after `end`, if that's why the batch ends there
  entries: List<Entry>,
  spanning: List<Entry>,  // the moves and truncations among those
}

// Decodes the whole commits that `log` begins with, which have been unmasked. It stops after
// `last_commit`, or once it has `enough_spanning` records that span pages.
pub fn decode(
  log: [u8],
  start: Position,
  page_size: PageSize,
  enough_spanning: Int,
  last_commit: Size?,
) -> Batch {
  claim every entry in result.entries {
    entry.record(log) returns _ and entry.record(log).is_valid(page_size)
  }

  claim if last_commit is some(last) and start.commit <= last { result.end.commit <= last }

  claim every entry in result.entries { entry.is_in(log, page_size) }

  // It has all the records of some whole commits, in order, and each of those passed its check.
  claim are_whole_commits(log, start, result.end)
  claim result.entries == entries_of(log, result.end.commit - start.commit)

  var batch = Batch { end: start, damage: none, entries: [], spanning: [] }, at: Size = 0
  batch.entries.reserve(log.size / log_format.typical_record_size)
  while batch.spanning.size < enough_spanning and batch.end.commit != last_commit {
    spec done = batch.end.commit - start.commit

    invariant done >= 0 and at == commits_size(log, done) and batch.end.offset == start.offset + at
    invariant batch.end.digest == digest_after(log, start, done)
    invariant every n in 0..done { is_intact(log, start, n) }
    invariant every entry in batch.entries { entry.is_in(log, page_size) }
    invariant batch.entries == entries_of(log, done)

    (entry_count, spanning_count) = (batch.entries.size, batch.spanning.size)
    size = {
      checked = log_format.check_commit(log[at..], batch.end.digest) else break
      log_format.list_records(
        log[..at + checked],
        at,
        page_size,
        edit batch.entries,
        edit batch.spanning,
      )
      checked
    } catch damage {
      batch.entries.truncate(entry_count)
      batch.spanning.truncate(spanning_count)
      batch.damage = damage
      break
    }

    batch.end = batch.end.after(log[at..at + size])
    at += size
  }

  batch
}

// Whether `log` begins with the commits from one position to another, and they're all intact.
pub spec fn are_whole_commits(log: [u8], start: Position, end: Position) -> Bool {
  opaque
  count = end.commit - start.commit
  count >= 0
    and end.offset == start.offset + commits_size(log, count)
    and end.digest == digest_after(log, start, count)
    and every n in 0..count { is_intact(log, start, n) }
}

// The records of the first `count` commits.
pub spec fn entries_of(log: [u8], count: Int) -> [Entry] {
  if count <= 0 { return [] }
  (start, end) = (commits_size(log, count - 1) + 8, commits_size(log, count) - 32)
  entries_of(log, count - 1) + log_format.entries_from(log[..end.clamp(0, log.size)], start)
}

// How many bytes the first `count` commits take, going by their sizes.
spec fn commits_size(log: [u8], count: Int) -> Int {
  claim result >= 0

  if count <= 0 { return 0 }
  at = commits_size(log, count - 1)
  if at + 4 <= log.size { at + Int(log.load_le32(at)) + 40 } else { at }
}

spec fn digest_after(log: [u8], start: Position, count: Int) -> Digest? {
  if count == 0 { return start.digest }
  at = commits_size(log, count)
  if 32 <= at <= log.size { log_format.last_digest(log[..at]) } else { none }
}

// Whether the commit after the first `count` passes its check.
spec fn is_intact(log: [u8], start: Position, count: Int) -> Bool {
  opaque
  at = commits_size(log, count)
  at <= log.size
    and digest_after(log, start, count) is some(previous)
    and (log_format.check_commit(log[at..], previous) catch _ { none }) is not none
}
