// Finds out whether replay can go on from what's stored, and changes nothing.
part of store

fn Store.check_files(self, restart: RestartPoint, interrupted: Journal?) {
  @check_lengths(restart, interrupted)
  journal = interrupted else return
  for change in journal.manifest.files {
    if change.appended > 0 { @check_appended(journal, change) }
  }
}

// Fails if a file is missing or has lost pages, unless the journal has all of it. Replay may never
// touch it again, and so not notice.
fn Store.check_lengths(self, restart: RestartPoint, interrupted: Journal?) {
  var needed = copy restart.sizes
  if interrupted is some(journal) {
    for change in journal.manifest.files {
      size = durable_size(change)
      if size > 0 { needed[change.file] = size } else { _ = needed.swap_remove(change.file) }
    }
  }

  for id, size in needed {
    name = file_name(id)
    is_whole = @folder.stat(name) is some(found) and found.size >= size * restart.page_size
    if not is_whole { fail Damaged { file: @folder.name_of(name) } }
  }
}

fn Store.check_appended(self, journal: Journal, change: FileChange) {
  (file, page_size) = (@open_file(change.file), journal.page_size())
  at_once = piece_size / page_size
  for first in change.size - change.appended..change.size by at_once {
    count = min(at_once, change.size - first)
    piece = file.read_exact(first * page_size, count * page_size)
      else fail Damaged { file: file.name }
    for i in 0..count {
      journal.check_stored(change, first + i, piece.chunk(i, page_size))
    }
  }
}
