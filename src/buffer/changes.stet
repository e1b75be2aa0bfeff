// What a checkpoint needs from the buffer.
part of buffer

pub fn Buffer.changes(self) -> List<FileChange> {
  // They have all that differs from what's stored.
  claim every shown: Database {
    every stored: Database {
      if @shows(shown, stored) { are_all_changes(result, stored, shown) }
    }
  }

  claim @is_listed_in(result)
  claim every change in result { change.pages.is_sorted() }

  var changes = Map<FileId, FileChange>()
  for done, shard in @shards {
    invariant every file: FileId { is_change_of(@shards[..done], file, changes.get(file)) }

    spec before = changes
    add_extents(edit changes, shard.extents)
    add_pages(edit changes, shard.drafts.pages)
    prove every file: FileId { is_change_of(@shards[..done + 1], file, changes.get(file)) } by {
      prove is_change_of(@shards[..done], file, before.get(file))
    }
  }

  var files = changes.values()
  prove @is_listed_in(files)
  sort_pages(edit files)
  prove @is_listed_in(files)
  prove every shown: Database {
    every stored: Database {
      if @shows(shown, stored) { are_all_changes(files, stored, shown) }
    }
  } by {
    nothing_is_left_out(self, files, shown, stored)
  }

  files
}

// The shards agree on what's kept, and the file is as long as the longest that any has seen.
fn add_extents(edit changes: Map<FileId, FileChange>, extents: Map<FileId, Extent>) {
  claim every file: FileId {
    changes.get(file) == with_extent((old changes).get(file), file, extents.get(file))
  }

  for file, extent in extents {
    invariant every id: FileId {
      changes.get(id) == with_extent(
        (old changes).get(id),
        id,
        if _rest.has(id) { none } else { extents.get(id) },
      )
    }

    edit change =
      changes.get_or_insert(file, FileChange { file, kept: extent.kept, size: 0, pages: [] })
    change.size = max(change.size, extent.size)
  }
}

fn add_pages(edit changes: Map<FileId, FileChange>, changed: [PageId]) {
  claim every file: FileId {
    has_added(changes.get(file), (old changes).get(file), file, changed)
  }

  for done, page in changed {
    invariant every file: FileId {
      has_added(changes.get(file), (old changes).get(file), file, changed[..done])
    }

    changes[page.file].pages.push(page.number)
  }
}

fn sort_pages(edit files: [FileChange]) {
  claim every i, change in files { change.is_in_order((old files)[i]) }

  files.parallel_each((_, edit change) => change.sort())
}

fn FileChange.sort(edit self) {
  claim @is_in_order(old self)

  @pages.sort_by_int(number => number)
}

// Returns each file's length once these changes have been made.
pub fn sizes_after(
  files: [FileChange],
  take sizes: Map<FileId, PageCount>,
) -> Map<FileId, PageCount> {
  claim every from: Database {
    every to: Database {
      if from.has_sizes(sizes) and are_all_changes(files, from, to) { to.has_sizes(result) }
    }
  }

  for done, change in files {
    invariant every file: FileId {
      (any it in files[..done] { it.file == file and sizes.get(file) == it.size })
        or (sizes.get(file) == (old sizes).get(file)
          and every it in files[..done] { it.file != file })
    }

    sizes[change.file] = change.size
  }

  sizes
}

// Brings a page up to date, if it has changed or isn't among those that are kept.
pub fn Buffer.update(self, page: PageId, edit bytes: [u8]) {
  require bytes.size == @page_size
  claim every shown: Database {
    every stored: Database {
      every change: FileChange {
        is_given = page.number >= change.kept
          or (change.pages.has(page.number) and old bytes == stored.page(page))
        if @shows(shown, stored) and is_change_of(@shards, page.file, change) and is_given {
          bytes == shown.page(page)
        }
      }
    }
  } by {
    page_is_shown(self, page, change, shown, stored)
  }

  match @shards[page.spread(@shards.size)].drafts.get(page) {
    some(held) => held.render(edit bytes)
    none => bytes.fill(0)
  }
}

// ## Terms for the claims

// Whether these changes take one database to another, given the bytes of the pages that they list.
pub spec fn are_all_changes(files: [FileChange], from: Database, to: Database) -> Bool {
  opaque
  to.page_size == from.page_size
    and (every change in files { change.leads(from, to) })
    and (every file: FileId { is_listed(file, files) or to.size(file) == from.size(file) })
    and every page: PageId {
      is_listed(page.file, files) or to.page(page) == from.page(page)
    }
}

spec fn is_listed(file: FileId, files: [FileChange]) -> Bool {
  any change in files { change.file == file }
}

spec fn FileChange.leads(self, from: Database, to: Database) -> Bool {
  opaque
  @kept <= @size and @size == to.size(@file) and every number: PageNumber {
    page = PageId { file: @file, number }
    if @pages.has(number) {
      number < @size
    } else {
      to.page(page) == if number < @kept { from.page(page) } else { from.blank() }
    }
  }
}

// Whether the changes list just the pages that have drafts.
spec fn Buffer.is_listed_in(self, files: [FileChange]) -> Bool {
  (every change in files { is_change_of(@shards, change.file, change) })
    and every file: FileId { is_listed(file, files) or is_change_of(@shards, file, none) }
}

spec fn is_change_of(shards: [Shard], file: FileId, listed: FileChange?) -> Bool {
  opaque
  change = listed else return every shard in shards { not shard.extents.has(file) }
  change.file == file
    and (any shard in shards { shard.extents.get(file)?.kept == change.kept })
    and (any shard in shards { shard.extents.get(file)?.size == change.size })
    and (every shard in shards { (shard.extents.get(file)?.size else 0) <= change.size })
    and every number: PageNumber {
      change.pages.has(number)
        == any shard in shards { shard.drafts.pages.has(PageId { file, number }) }
    }
}
