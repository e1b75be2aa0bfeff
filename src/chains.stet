// Finds a batch's longest chain of records in which each depends on the one before. No number of
// workers can share that work, so its pages are the ones that limit the speed.
//
// A record depends on the earlier ones that have a page in common with it. A truncation counts as
// having every page of its file.
import ./log_format { Entry }
import ./records { FileId, PageId }

// A record, as the last of a chain: the page that it counts against, the chain's length, and the
// link before it. Link 0 is the empty chain.
type Link { page: PageId, length: u32, previous: u32 }

// The last links of a file's longest chain, and of its latest truncation.
type FileTips { longest: u32 = 0, truncation: u32 = 0 }

type Chains {
  links: List<Link>,
  tips: List<u32>,  // a hash table of each page's last link, which is never over a quarter full
  files: Map<FileId, FileTips>,  // just those that the batch truncates
}

// Some records of a chain, one after another, that count against the same page.
pub data Stretch { page: PageId, records: Int }

// Returns the longest chain, in order. A move counts against the page that it had to wait for, and
// a truncation against the first page that it cuts off. `spanning` are the entries of those two.
pub fn longest(log: [u8], entries: [Entry], spanning: [Entry]) -> List<Stretch> {
  var chains = Chains(entries.size + spanning.size)

  // Few files are truncated, and these flags spare the others' records a search of `chains.files`.
  // Files share them, but one that's flagged for another's sake only takes the slower way.
  var may_be_truncated = [false; 256]
  for entry in spanning {
    if entry.record(log) is :truncate(file, _) {
      chains.files[file] = FileTips {}
      may_be_truncated[file % 256] = true
    }
  }

  var best: u32 = 0, best_length: u32 = 0
  for entry in entries {
    tip = if entry.is_change() and not may_be_truncated[entry.page.file % 256] {
      chains.add_change(entry.page)
    } else {
      chains.add(entry, log)
    }

    length = chains.links[tip].length
    if length > best_length { (best, best_length) = (tip, length) }
  }

  chains.ending_at(best)
}

fn Chains.new(most_links: Size) -> Chains {
  var links: List<Link> = [Link { page: PageId { file: 0, number: 0 }, length: 0, previous: 0 }]
  links.reserve_exact(most_links)
  Chains { links, tips: List.filled(4 << u64(most_links).bit_width(), u32(0)), files: Map() }
}

fn Chains.ending_at(self, tip: u32) -> List<Stretch> {
  var chain = List<Stretch>(), link = @links[tip]
  while link.length > 0 {
    previous = @links[link.previous]
    added = link.length - previous.length
    if edit chain.last() is some(stretch) and stretch.page == link.page {
      stretch.records += added
    } else if added > 0 {
      chain.push(Stretch { page: link.page, records: added })
    }

    link = previous
  }

  chain.reverse()
  chain
}

// This is the common case: a change within a page of a file that isn't truncated.
inline fn Chains.add_change(edit self, page: PageId) -> u32 {
  slot = @slot(page)
  tip = @extend(@tips[slot], page)
  @tips[slot] = tip
  tip
}

fn Chains.add(edit self, entry: Entry, log: [u8]) -> u32 {
  page = entry.page
  if entry.is_change() {
    tip = @extend(@tip_on(page), page)
    @end_on(page, tip)
    tip
  } else if entry.record(log) is :move(move) {
    (from, to) = (@tip_on(move.from), @tip_on(move.to))
    tip = if @longer(from, to) == from { @extend(from, move.from) } else { @extend(to, move.to) }
    @end_on(move.from, tip)
    @end_on(move.to, tip)
    tip
  } else {
    tip = @extend(@files[page.file].longest, page)
    @files[page.file] = FileTips { longest: tip, truncation: tip }
    tip
  }
}

inline fn Chains.extend(edit self, previous: u32, page: PageId) -> u32 {
  @links.push(Link { page, length: @links[previous].length + 1, previous })
  u32(@links.size - 1)
}

fn Chains.longer(self, first: u32, second: u32) -> u32 {
  if @links[second].length > @links[first].length { second } else { first }
}

// Returns the page's place in `tips`, which holds 0 if it has no link yet.
inline fn Chains.slot(self, page: PageId) -> Int {
  var slot = page.spread(@tips.size)
  while (@tips[slot] != 0) & (@links[@tips[slot]].page.key() != page.key()) {
    slot = (slot + 1) & (@tips.size - 1)
  }

  slot
}

fn Chains.tip_on(self, page: PageId) -> u32 {
  @longer(@tips[@slot(page)], @files.get(page.file)?.truncation else 0)
}

fn Chains.end_on(edit self, page: PageId, tip: u32) {
  if @files.get(page.file) is some(file) { @files[page.file].longest = @longer(file.longest, tip) }

  slot = @slot(page)
  if @links[tip].page == page {
    @tips[slot] = tip
  } else {
    // The table knows a page by its link. So a move's other page gets one too, of no added length.
    @tips[slot] = u32(@links.size)
    @links.push(Link { page, length: @links[tip].length, previous: tip })
  }
}
