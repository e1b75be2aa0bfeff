// Follows each file's length through the log, ahead of the workers, to find a record that would
// grow a file too far. It goes one record at a time, so it doesn't matter how they're batched.
import ./log_format { Entry }
import ./records { FileId, PageCount, PageId, Record }

// How many pages one record may add to a file.
pub type MaxGrowth = Int where 1 <= it <= 1 << 32

type Sizes = Map<FileId, PageCount>

pub type Growth { pub readonly limit: MaxGrowth, sizes: Sizes }

// The entry that's refused, and its page that's too far past the end of its file.
pub data Excess { index: Size, page: PageId }

pub fn Growth.new(limit: MaxGrowth, take sizes: Sizes) -> Growth { Growth { limit, sizes } }

// Takes all of these records, or else takes none and returns the first that's refused.
pub fn Growth.admit(edit self, entries: [Entry], log: [u8]) -> Excess? {
  var changed = Sizes()
  for index, entry in entries {
    if @apply(entry.record(log), edit changed) is some(page) { return Excess { index, page } }
  }

  for file, size in changed { @sizes[file] = size }
  none
}

// Notes the lengths that a record leaves, or else returns its page that's too far.
fn Growth.apply(self, record: Record, edit changed: Sizes) -> PageId? {
  match record {
    :change(page, _) => {
      if @is_too_far(changed, page) { return page }
      @extend(edit changed, page)
    }
    :move(move) => {
      if @is_too_far(changed, move.from) { return move.from }
      if @is_too_far(changed, move.to) { return move.to }
      @extend(edit changed, move.from)
      @extend(edit changed, move.to)
    }
    :truncate(file, keep) => changed[file] = min(@size(changed, file), keep)
  }

  none
}

fn Growth.is_too_far(self, changed: Sizes, page: PageId) -> Bool {
  Int(page.number) + 1 - @size(changed, page.file) > @limit
}

fn Growth.extend(self, edit changed: Sizes, page: PageId) {
  changed[page.file] = max(@size(changed, page.file), Int(page.number) + 1)
}

fn Growth.size(self, changed: Sizes, file: FileId) -> PageCount {
  changed.get(file) else @sizes.get(file) else 0
}

// ## Sifting

// The file has at least this many pages.
type Reach { file: FileId, size: PageCount }

const known_files = 1024

// Leaves out most of the records that can't change a file's length, because an earlier one has
// reached as far. That needs no lengths, so batches are sifted side by side, and `admit` has little
// to do.
pub fn sift(entries: [Entry], log: [u8]) -> List<Entry> {
  var kept = List<Entry>(), known = [Reach { file: 0, size: 0 }; known_files]
  for entry in entries {
    page = entry.page
    if entry.is_change() {
      if is_known(known, page) { continue }
      known[page.file % known_files] = Reach { file: page.file, size: Int(page.number) + 1 }
    } else if entry.record(log) is :move(move) {
      if is_known(known, move.from) and is_known(known, move.to) { continue }
    } else {
      known[page.file % known_files].size = 0
    }

    kept.push(entry)
  }

  kept
}

inline fn is_known(known: [Reach; known_files], page: PageId) -> Bool {
  reach = known[page.file % known_files]
  reach.file == page.file and page.number < reach.size
}
