// Some whole commits from the log. Each batch is checked and decoded apart from the others, and its
// records stay where they are in its bytes.
import ./log_format { Damage, Entry, Position }
import ./records { PageSize }

pub data Batch {
  end: Position,
  damage: Damage?,  // what's wrong with the commit after `end`, if that's why the batch ends there
  entries: List<Entry>,
  spanning: List<Entry>,  // the moves and truncations among those
}

// Decodes the whole commits that `log` begins with. It stops after `last_commit`, or once it has
// `enough_spanning` records that span pages.
pub fn decode(
  log: [u8],
  start: Position,
  page_size: PageSize,
  enough_spanning: Int,
  last_commit: Size?,
) -> Batch {
  tested claim every entry in result.entries { entry.record(log).is_valid(page_size) }
  claim if last_commit is some(last) and start.commit <= last { result.end.commit <= last }

  var batch = Batch { end: start, damage: none, entries: [], spanning: [] }, at: Size = 0
  batch.entries.reserve(log.size / log_format.typical_record_size)
  while batch.spanning.size < enough_spanning and batch.end.commit != last_commit {
    (entry_count, spanning_count) = (batch.entries.size, batch.spanning.size)
    size = {
      checked = log_format.check_commit(log[at..], batch.end.checksum) else break
      log_format.list_records(
        log[..at + checked],
        at,
        page_size,
        edit batch.entries,
        edit batch.spanning,
      )
      checked
    } catch damage {
      batch.entries.truncate(entry_count)
      batch.spanning.truncate(spanning_count)
      batch.damage = damage
      break
    }

    batch.end = batch.end.after(log[at..at + size])
    at += size
  }

  batch
}
