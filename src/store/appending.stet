// Writes the pages that a checkpoint adds past the files' stored ends.
part of store

// A task that extends a file mostly waits for its sync, so it takes many to keep the disk busy.
const writers_per_core = 8
const max_writers = 64

fn Store.append_all(
  self,
  changes: [FileChange],
  stored_sizes: Map<FileId, PageCount>,
  page_size: PageSize,
  update: concurrent fn(PageId, edit [u8]),
) -> AppendedHashes {
  claim if succeeds { @are_extended(changes, stored_sizes, page_size) }

  // The files are dealt out in order of how much they grow, so that the cores get even shares.
  growing = changes
    .filter(change => change.size > stored_size(stored_sizes, change))
    .sorted_by(change => stored_size(stored_sizes, change) - change.size)
  shares = shares_of(growing, cores.count())
  hashes = cores.map(shares, share => @append_share(share, stored_sizes, page_size, update))

  prove every share in shares { @are_extended(share, stored_sizes, page_size) }
  prove @are_extended(growing, stored_sizes, page_size)
  Map.of_pairs(hashes.flatten())
}

fn Store.append_share(
  self,
  share: [FileChange],
  stored_sizes: Map<FileId, PageCount>,
  page_size: PageSize,
  update: concurrent fn(PageId, edit [u8]),
) -> List<(FileId, List<u64>)> {
  claim if succeeds { @are_extended(share, stored_sizes, page_size) }

  writers = (max_writers / cores.count()).clamp(1, writers_per_core)
  tasks.map(share, max_tasks: writers, change => {
    (change.file, @append(change, stored_size(stored_sizes, change), page_size, update))
  })
}

spec fn Store.are_extended(
  self,
  changes: [FileChange],
  stored_sizes: Map<FileId, PageCount>,
  page_size: PageSize,
) -> Bool {
  every change in changes {
    stored = stored_sizes.get(change.file) else 0
    if change.size > stored {
      Store.append(_, change, stored, page_size, _) returned _
        and every number in stored..change.size { @is_written(change.file, number, page_size) }
    }
  }
}

// A file that no record has named before is empty.
fn stored_size(stored_sizes: Map<FileId, PageCount>, change: FileChange) -> PageCount {
  stored_sizes.get(change.file) else 0
}

fn shares_of(changes: [FileChange], most: Size) -> List<List<FileChange>> {
  claim every change in changes {
    any share in result { share.has(change) }
  }

  claim result.sum(share => share.size) == changes.size

  var shares = List.filled(min(changes.size, most), List<FileChange>())
  for i, change in changes { shares[i % shares.size].push(change) }

  shares
}

// Writes the pages that go past a file's stored end, and returns their hashes.
fn Store.append(
  self,
  change: FileChange,
  stored: PageCount,
  page_size: PageSize,
  update: concurrent fn(PageId, edit [u8]),
) -> List<u64> {
  require change.size > stored

  // It leaves the stored pages alone.
  claim before io.File.write_at(_, at, _) { at >= stored * page_size and not io.File.sync called }
  claim io.File.resize never called

  // It writes all the others to the right file, and then syncs that.
  claim before io.File.write_at(file, _, _) { @is_name_of(change.file, file.name) }
  claim if succeeds { @is_synced(change.file) }
  claim if succeeds {
    every number in stored..change.size { @is_written(change.file, number, page_size) }
  }

  file = @folder.open_to_write(file_name(change.file), durable: false)
  if file.size() != stored * page_size { fail Damaged { file: file.name } }

  at_once = min(change.size - stored, piece_size / page_size)
  var piece = List.filled(at_once * page_size, u8(0)), written: Int = stored
  var hashes = List<u64>()
  while written < change.size {
    // The pieces leave no gaps.
    invariant every number in stored..written { @is_written(change.file, number, page_size) }

    count = min(at_once, change.size - written)
    for i in 0..count {
      update(PageId { file: change.file, number: u32(written + i) }, edit piece.chunk(i, page_size))
      hashes.push(checkpoint.hash_of(piece.chunk(i, page_size)))
    }

    file.write_at(written * page_size, piece[..count * page_size])
    written += count
  }

  file.sync()
  hashes
}

// Returns what's left for the journal.
fn after_appending(
  next: Checkpoint,
  stored_sizes: Map<FileId, PageCount>,
  take hashes: AppendedHashes,
) -> Manifest {
  claim identical(result.point, next.point) and result.start == next.start
  claim result.files.size == next.files.size
  claim every i, change in next.files {
    result.files[i].kept == change.kept
      and result.files[i].appended_count == max(change.size - stored_size(stored_sizes, change), 0)
  }

  claim every i, change in next.files {
    rest = result.files[i]
    rest.file == change.file and rest.size == change.size and every number in change.pages {
      if number < stored_size(stored_sizes, change) { rest.pages.has(number) }
    }
  }

  files = next.files.map(change => {
    stored = stored_size(stored_sizes, change)
    FileEntry {
      file: change.file,
      kept: change.kept,
      size: change.size,
      pages: change.pages.filter(number => number < stored),
      appended_count: max(change.size - stored, 0),
    }
  })

  Manifest { point: next.point, files, start: next.start, appended_hashes: hashes }
}
