// Follows each file's length through the log, ahead of the workers, to find a record that would
// grow a file too far. It goes one record at a time, so it doesn't matter how they're batched.
import ./database { Database }
import ./log_format { Entry }
import ./records { FileId, PageCount, PageId, Record, max_page_size }

// How many pages one record may add to a file.
pub type MaxGrowth = Int where 1 <= it <= 1 << 32

type Sizes = Map<FileId, PageCount>

pub type Growth { pub readonly limit: MaxGrowth, sizes: Sizes }

// The entry that's refused, and its page that's too far past the end of its file.
pub data Excess { index: Size, page: PageId }

pub fn Growth.new(limit: MaxGrowth, take sizes: Sizes) -> Growth {
  claim result.limit == limit
  claim every stored: Database {
    if stored.has_sizes(sizes) { result.has_sizes_of(stored) }
  }

  Growth { limit, sizes }
}

// Takes all of these records, or else takes none and returns the first that's refused.
pub fn Growth.admit(edit self, entries: [Entry], log: [u8]) -> Excess? {
  spec all = meanings(entries, log)
  proved require every entry in entries { entry.is_in(log, max_page_size) }
  claim if result is none { (old self).leads_to(self, all) } else { identical(self, old self) }
  claim if result is some(excess) { excess.index < entries.size }
  claim every before: Database {
    if (old self).has_sizes_of(before) and result is some(excess) {
      before.allows_all(all[..excess.index], @limit)
        and not before.after_all(all[..excess.index]).allows(all[excess.index], @limit)
    }
  }

  claim every before: Database {
    if (old self).has_sizes_of(before) and before.allows_all(all, @limit) { result is none }
  } by {
    if result is some(excess) {
      records_join(before, all[..excess.index + 1], all[excess.index + 1..], @limit)
    }
  }

  var changed = Sizes()
  for index, entry in entries {
    invariant every before: Database {
      if @has_sizes_of(before) {
        before.allows_all(all[..index], @limit) and @shows(changed, before.after_all(all[..index]))
      }
    }

    if @apply(entry.record(log), edit changed) is some(page) { return Excess { index, page } }
  }

  @keep(changed)
  none
}

fn Growth.keep(edit self, changed: Sizes) {
  claim every file: FileId { (@sizes.get(file) else 0) == (old self).size(changed, file) }

  for file, size in changed { @sizes[file] = size }
}

// Notes the lengths that a record leaves, or else returns its page that's too far.
fn Growth.apply(self, record: Record, edit changed: Sizes) -> PageId? {
  claim every before: Database {
    if @shows(old changed, before) {
      (result is none) == before.allows(record, @limit)
        and (result is not none or @shows(changed, before.after(record)))
    }
  }

  match record {
    :change(page, _) => if page.number >= @size(changed, page.file) {
      if @is_too_far(changed, page) { return page }
      @extend(edit changed, page)
    }
    :move(move) => {
      if @is_too_far(changed, move.from) { return move.from }
      if @is_too_far(changed, move.to) { return move.to }
      @extend(edit changed, move.from)
      @extend(edit changed, move.to)
    }
    :truncate(file, keep) => changed[file] = min(@size(changed, file), keep)
  }

  none
}

fn Growth.is_too_far(self, changed: Sizes, page: PageId) -> Bool {
  Int(page.number) + 1 - @size(changed, page.file) > @limit
}

fn Growth.extend(self, edit changed: Sizes, page: PageId) {
  if page.number >= @size(changed, page.file) { changed[page.file] = Int(page.number) + 1 }
}

fn Growth.size(self, changed: Sizes, file: FileId) -> PageCount {
  changed.get(file) else @sizes.get(file) else 0
}

// ## Sifting

// The file has at least this many pages.
type Reach { file: FileId, size: PageCount }

const known_files = 1024

// Leaves out most of the records that can't change a file's length, because an earlier one has
// reached as far. That needs no lengths, so batches are sifted side by side, and `admit` has little
// to do.
pub fn sift(entries: [Entry], log: [u8]) -> List<Entry> {
  proved require every entry in entries { entry.is_in(log, max_page_size) }
  claim every entry in result { entry.is_in(log, max_page_size) }
  claim grow_alike(meanings(result, log), meanings(entries, log))

  var kept = List<Entry>(), known = [Reach { file: 0, size: 0 }; known_files]
  for done, entry in entries {
    spec earlier = meanings(entries[..done], log)

    invariant every it in kept { it.is_in(log, max_page_size) }
    invariant grow_alike(meanings(kept, log), earlier)
    invariant every slot, reach in known {
      reach.size == 0 or (reach.file % known_files == slot and reach.holds_after(earlier))
    }

    page = entry.page
    if entry.is_change() {
      if is_known(known, page) { continue }
      known[page.file % known_files] = Reach { file: page.file, size: Int(page.number) + 1 }
    } else if entry.record(log) is :move(move) {
      if is_known(known, move.from) and is_known(known, move.to) { continue }
    } else {
      known[page.file % known_files].size = 0
    }

    kept.push(entry)
  }

  kept
}

inline fn is_known(known: [Reach; known_files], page: PageId) -> Bool {
  reach = known[page.file % known_files]
  reach.file == page.file and page.number < reach.size
}

// ## Terms for the claims

pub spec fn meanings(entries: [Entry], log: [u8]) -> [Record] {
  entries.map(entry => entry.meaning(log))
}

pub spec fn Growth.has_sizes_of(self, shown: Database) -> Bool {
  every file: FileId { shown.size(file) == (@sizes.get(file) else 0) }
}

spec fn Growth.shows(self, changed: Sizes, shown: Database) -> Bool {
  every file: FileId { shown.size(file) == @size(changed, file) }
}

// Whether all of these records are within the limit, and leave the lengths that `next` has.
pub spec fn Growth.leads_to(self, next: Growth, all: [Record]) -> Bool {
  opaque
  next.limit == @limit and every before: Database {
    if @has_sizes_of(before) {
      before.allows_all(all, @limit) and next.has_sizes_of(before.after_all(all))
    }
  }
}

pub proof fn leads_in_turn(
  first: Growth,
  second: Growth,
  third: Growth,
  earlier: [Record],
  later: [Record],
) {
  require first.leads_to(second, earlier), second.leads_to(third, later)
  claim first.leads_to(third, earlier + later) by {
    prove every before: Database {
      before.after_all(earlier + later) == before.after_all(earlier).after_all(later)
        and before.allows_all(earlier + later, first.limit)
          == (before.allows_all(earlier, first.limit)
            and before.after_all(earlier).allows_all(later, first.limit))
    } by {
      records_join(before, earlier, later, first.limit)
    }
  }
}

proof fn records_join(before: Database, earlier: [Record], later: [Record], limit: Int) {
  spec between = before.after_all(earlier)
  claim before.after_all(earlier + later) == between.after_all(later)
  claim before.allows_all(earlier + later, limit)
    == (before.allows_all(earlier, limit) and between.allows_all(later, limit))

  if later.size > 0 {
    records_join(before, earlier, later[..later.size - 1], limit)
  }
}

// Whether two lists of records always leave the same lengths, and pass the same limits.
pub spec fn grow_alike(some_records: [Record], all: [Record]) -> Bool {
  every before: Database {
    (every file: FileId {
      before.after_all(some_records).size(file) == before.after_all(all).size(file)
    })
      and every limit: MaxGrowth {
        before.allows_all(some_records, limit) == before.allows_all(all, limit)
      }
  }
}

spec fn Reach.holds_after(self, earlier: [Record]) -> Bool {
  every before: Database { before.after_all(earlier).size(@file) >= @size }
}
