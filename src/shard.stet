// A shard is some of the pages. One worker at a time takes their records, in log order. At a move
// it hands over the page's draft, and goes on with a new one that starts from what the move will
// leave.
import ./database
import ./draft { Draft, Image }
import ./log_format { Entry, change_of, is_one_change }
import ./page_map { PageMap }
import ./records { Change, FileId, PageCount, PageId, PageNumber, PageSize }
import ./steps { Step, Unknowns, extent_after, extent_after_all }
import ./work { End, Queue }

part shard/meeting, proofs/shard

// Most of a worker's time goes in waiting for memory. So it finds the drafts for a group of records
// before it adds to them, and in both loops fetches what it will need a few records ahead.
const group_size = 512
const lookahead = 16

// A file's length, as far as this shard has seen, and how many of its stored pages are left.
pub data Extent { kept: PageCount, size: PageCount }

// A page at one end of a move.
pub data Parcel { end: Size, page: PageId, contents: Contents, is_awaited: Bool = false }

pub type Contents =
  | given(Draft)  // the page before the move
  | left(Image)   // the page after it
  | taken

pub type Shard {
  page_size: PageSize,
  pub readonly drafts: PageMap<Draft> = PageMap.new(),
  pub readonly extents: Map<FileId, Extent> = Map(),
  pub readonly footprint: Int = 0,
  moves_seen: Size = 0,
  pub readonly parcels: List<Parcel> = [],

  // The stored pages that it needs, each for the parcel at an index, or else for the page's draft.
  pub readonly wanted: Map<PageId, Size?> = Map(),
}
  claim every _, extent in @extents { extent.kept <= extent.size }
  claim every page in @drafts.pages {
    @extents.get(page.file) is some(extent) and page.number < extent.size
  }

  // Only a page that's kept starts from its stored bytes.
  claim every page in @drafts.pages {
    if @drafts.value_of(page)?.base is some(:stored) {
      @extents.get(page.file) is some(extent) and page.number < extent.kept
    }
  }

  // A draft that waits for a move has a parcel there.
  claim every page in @drafts.pages {
    if @drafts.value_of(page) is some(held) and held.base is :moved(end) {
      any parcel in @parcels { parcel.page == page and parcel.end == end }
    }
  }

pub fn Shard.new(page_size: PageSize) -> Shard { Shard { page_size } }

// Takes its part of a batch, the ends of whose moves are numbered from `first_end`.
pub fn Shard.run(
  edit self,
  queue: Queue,
  log: [u8],
  first_end: Size,
  stored: Map<FileId, PageCount>,
) {
  spec all = queue.steps(log, first_end)
  proved require queue.is_in(log)
  claim @has_taken(old self, all, stored)
  claim @has_only_drafts_for(old self, all)

  var done = 0, ends_done = 0, truncations_done = 0, positions = [0; group_size]
  while done < queue.entries.size {
    // Between groups, the pages are as if the entries had been taken one at a time.
    invariant 0 <= done <= all.size and @has_taken(old self, all[..done], stored)
    invariant @has_only_drafts_for(old self, all)
    invariant ends_done == queue.entries[..done].count(entry => entry.is_move())
    invariant 0 <= truncations_done <= queue.truncations.size
    invariant every k, at in queue.truncations { (k < truncations_done) == (at < done) }

    spec before = self
    spec first = done
    stop = queue.truncations.get(truncations_done) else queue.entries.size
    if done == stop {
      cut = queue.entries[done].page
      prove all[done..done + 1] == [:truncate(cut.file, cut.number)]
      @truncate(cut.file, cut.number, stored)
      (done, truncations_done) = (done + 1, truncations_done + 1)
    } else {
      group = queue.entries[done..stop].first_items(group_size)
      taken: ProofOnly<List<Step>> = proof_only(all[done..done + group.size])
      proof is_group_in_queue(queue, log, first_end, done, done + group.size)
      @find_drafts(group, edit positions, stored, taken)
      ends_done += @add_to_drafts(group, positions, queue.ends[ends_done..], log, first_end, taken)
      done += group.size
    }

    prove @has_taken(before, all[first..done], stored)
    prove all[..done] == all[..first] + all[first..done]
    proof taken_in_turn(old self, before, self, all[..first], all[first..done], stored)
  }
}

// A new draft stands for just what its page held, so this changes only the files' lengths.
inline fn Shard.find_drafts(
  edit self,
  group: [Entry],
  edit positions: [Int; group_size],
  stored: Map<FileId, PageCount>,
  taken: ProofOnly<List<Step>>,
) {
  require group.size <= group_size
  proved require taken.size == group.size and every i, entry in group { taken[i].is_on(entry.page) }
  claim every i, entry in group { @drafts.pages.get(positions[i]) == entry.page }
  claim @has_pages_of(old self, stored) and @has_only_drafts_for(old self, taken)
  claim every file: FileId {
    @extent_of(file, stored) == extent_after_all((old self).extent_of(file, stored), file, taken)
  }

  for i, entry in group {
    if i + lookahead < group.size { @drafts.prefetch(group[i + lookahead].page) }
    positions[i] = @find_draft(entry.page, stored)
    @drafts.prefetch_value(positions[i])
  }
}

inline fn Shard.find_draft(edit self, page: PageId, stored: Map<FileId, PageCount>) -> Int {
  claim @has_found(old self, page, result, stored)

  @drafts.position(page) else @start_draft(page, stored)
}

// Returns how many of the ends it has used.
inline fn Shard.add_to_drafts(
  edit self,
  group: [Entry],
  positions: [Int; group_size],
  ends: [End],
  log: [u8],
  first_end: Size,
  taken: ProofOnly<List<Step>>,
) -> Int {
  require group.size <= group_size
  proved require is_group(group, ends, log, first_end, taken)
  proved require every i, entry in group { @drafts.pages.get(positions[i]) == entry.page }
  claim result == group.count(entry => entry.is_move())
  claim @has_changed_drafts(old self, taken)

  var ends_done = 0
  for i, entry in group {
    // Each page gets the group's steps in order.
    invariant @has_changed_drafts(old self, taken[..i])
    invariant ends_done == group[..i].count(it => it.is_move())

    if i + lookahead < group.size {
      group[i + lookahead].prefetch(log)
      @drafts.value_at(positions[i + lookahead]).prefetch_end()
    }

    if entry.is_change() {
      @add_change(positions[i], entry.tag, entry.operands(log))
    } else {
      @hand_over(positions[i], first_end + ends[ends_done].number, ends[ends_done].is_replaced)
      ends_done += 1
    }
  }

  ends_done
}

inline fn Shard.add_change(edit self, position: Int, tag: u8, operands: [u8]) {
  proved require is_one_change(tag, operands), 0 <= position < @drafts.pages.size
  claim @has_changed_draft(
    old self,
    :change((old @drafts).pages[position], change_of(tag, operands)),
  )

  if @drafts.value_at(position).has_room(operands) {
    @drafts.value_at(position).add(tag, operands)
    proof one_draft_changed(old self, self, position, change_of(tag, operands))
  } else {
    @add_to_full_draft(position, tag, operands)
  }
}

fn Shard.extent(edit self, file: FileId, stored: Map<FileId, PageCount>) -> edit Extent {
  @extents.get_or_insert_by(file, () => {
    size = stored.get(file) else 0  // A file that no record has named yet is empty.
    Extent { kept: size, size }
  })
}

fn Shard.start_draft(edit self, page: PageId, stored: Map<FileId, PageCount>) -> Int {
  proved require not @drafts.pages.has(page)
  claim @has_found(old self, page, result, stored)

  edit extent = @extent(page.file, stored)
  extent.size = max(extent.size, Int(page.number) + 1)
  new = if page.number < extent.kept { Draft(:stored) } else { Draft.blank() }
  @footprint += new.footprint()
  prove every unknowns: Unknowns {
    unknowns.bytes(new, page)
      == if new.base is :stored { unknowns.stored.page(page) } else { unknowns.stored.blank() }
  }

  position = @drafts.add(page, new)
  prove @drafts.value_of(page) == @drafts.values[position]
  prove every other: PageId {
    other == page or @drafts.value_of(other) == (old @drafts).value_of(other)
  }

  prove every file: FileId {
    file == page.file or @extents.get(file) == (old @extents).get(file)
  }

  prove @extents.get(page.file)?.kept == (old self).extent_of(page.file, stored).kept
  position
}

fn Shard.add_to_full_draft(edit self, position: Int, tag: u8, operands: [u8]) {
  proved require is_one_change(tag, operands), 0 <= position < @drafts.pages.size
  claim @has_changed_draft(
    old self,
    :change((old @drafts).pages[position], change_of(tag, operands)),
  )

  page = @drafts.pages[position]
  edit held = @drafts.value_at(position)
  @footprint -= held.footprint()
  held.add_or_settle(tag, operands, @page_size)
  @footprint += held.footprint()
  if held.base is :stored and held.is_overgrown(@page_size) { @wanted[page] = none }
  proof one_draft_changed(old self, self, position, change_of(tag, operands))
}

fn Shard.hand_over(edit self, position: Int, end: Size, is_replaced: Bool) {
  proved require 0 <= position < @drafts.pages.size
  claim @has_changed_draft(old self, :end((old @drafts).pages[position], end, is_replaced))

  @moves_seen += 1
  average_next_move = @moves_seen + @drafts.pages.size
  page = @drafts.pages[position]
  edit held = @drafts.value_at(position)
  @footprint -= held.footprint()
  had = held.restart(:moved(end), is_replaced, is_busy: @moves_seen < held.busy_until)
  held.busy_until = average_next_move
  @footprint += held.footprint()

  if had.base is :stored { @wanted[page] = @parcels.size }
  prove every unknowns: Unknowns {
    unknowns.bytes(had, page)
      == if is_replaced {
        unknowns.stored.blank()
      } else {
        unknowns.bytes((old @drafts).values[position], page)
      }
  }

  prove every unknowns: Unknowns {
    unknowns.bytes(@drafts.values[position], page) == unknowns.left(end)
  }

  prove every other: PageId {
    other == page or @drafts.value_of(other) == (old @drafts).value_of(other)
  }

  prove @drafts.value_of(page) == @drafts.values[position]
    and (old @drafts).value_of(page) == (old @drafts).values[position]

  parcel = Parcel { end, page, contents: :given(had) }
  proof one_more_parcel(@parcels, parcel)
  @parcels.push(parcel)
}

fn Shard.truncate(edit self, file: FileId, keep: PageNumber, stored: Map<FileId, PageCount>) {
  claim @has_taken(old self, [:truncate(file, keep)], stored)

  Extent { kept, size } = @extent(file, stored)
  @forget_from(file, keep, size)
  @extents[file] = Extent { kept: min(kept, keep), size: min(size, keep) }
}

fn Shard.forget_from(edit self, file: FileId, keep: PageNumber, size: PageCount) {
  proved require @extents.get(file)?.size == size
  claim every page: PageId {
    @drafts.value_of(page)
      == if page.file == file and page.number >= keep { none } else { (old @drafts).value_of(page) }
  }

  // Trimming a few pages off a large file shouldn't visit all of the rest.
  if size - keep < @drafts.pages.size {
    for number in Int(keep)..size {
      invariant every page: PageId {
        @drafts.value_of(page)
          == if page.file == file and keep <= page.number < number {
            none
          } else {
            (old @drafts).value_of(page)
          }
      }

      @forget(PageId { file, number: u32(number) })
    }
  } else {
    for done, held in copy @drafts.pages {
      invariant every page: PageId {
        is_done =
          page.file == file and page.number >= keep and (old @drafts).pages[..done].has(page)
        @drafts.value_of(page) == if is_done { none } else { (old @drafts).value_of(page) }
      }

      if held.file == file and held.number >= keep { @forget(held) }
    }
  }
}

fn Shard.forget(edit self, page: PageId) {
  claim every other: PageId {
    @drafts.value_of(other) == if other == page { none } else { (old @drafts).value_of(other) }
  }

  if @drafts.remove(page) is some(had) { @footprint -= had.footprint() }
}

// ## Terms for the claims

// What it says that a page holds, or none if it has handed over other bytes than the given ones.
pub spec fn Shard.page(self, page: PageId, unknowns: Unknowns) -> List<u8>? {
  opaque
  if unknowns.stored.page_size != @page_size or not are_right(@parcels, page, unknowns) {
    return none
  }

  if @drafts.value_of(page) is some(held) { return unknowns.bytes(held, page) }
  if @extents.get(page.file) is some(extent) and page.number >= extent.kept {
    return unknowns.stored.blank()
  }

  unknowns.stored.page(page)
}

spec fn are_right(parcels: [Parcel], page: PageId, unknowns: Unknowns) -> Bool {
  opaque
  every parcel in parcels { parcel.page != page or parcel.is_right(unknowns) }
}

pub spec fn Parcel.is_right(self, unknowns: Unknowns) -> Bool {
  opaque
  match @contents {
    :given(had) => unknowns.bytes(had, @page) == unknowns.given(@end)
    :left(image) => unknowns.unpacked(image) == unknowns.left(@end)
    :taken => true
  }
}

pub spec fn Shard.extent_of(self, file: FileId, stored: Map<FileId, PageCount>) -> Extent {
  size = stored.get(file) else 0
  @extents.get(file) else Extent { kept: size, size }
}

// Whether every page and file is as these steps leave it, taken one at a time and in order.
pub spec fn Shard.has_taken(
  self,
  before: Shard,
  taken: [Step],
  stored: Map<FileId, PageCount>,
) -> Bool {
  opaque
  (every page: PageId {
    every unknowns: Unknowns {
      if unknowns.stored.has_sizes(stored) {
        @page(page, unknowns) == unknowns.after_all(before.page(page, unknowns), page, taken)
      }
    }
  })
    and every file: FileId {
      @extent_of(file, stored) == extent_after_all(before.extent_of(file, stored), file, taken)
    }
}

pub spec fn Shard.has_only_drafts_for(self, before: Shard, taken: [Step]) -> Bool {
  opaque
  every page in @drafts.pages {
    before.drafts.pages.has(page) or any step in taken { step.is_on(page) }
  }
}
