// A shard is some of the pages. One worker at a time takes their records, in log order. At a move
// it hands over the page's draft, and goes on with a new one that starts from what the move will
// leave.
import ./draft { Draft, Image }
import ./log_format
import ./page_map { PageMap }
import ./records { FileId, PageCount, PageId, PageNumber, PageSize }
import ./work { Queue }

// Most of a worker's time goes in waiting for memory. So it finds the drafts for a group of records
// before it adds to them, and in both loops fetches what it will need a few records ahead.
const group_size = 512
const lookahead = 16

// A file's length, as far as this shard has seen, and how many of its stored pages are left.
pub data Extent { kept: PageCount, size: PageCount }

// A page at one end of a move.
pub data Parcel { end: Size, page: PageId, contents: Contents, is_awaited: Bool = false }

pub type Contents =
  | given(Draft)  // the page before the move
  | left(Image)   // the page after it
  | taken

pub type Shard {
  page_size: PageSize,
  pub readonly drafts: PageMap<Draft> = PageMap.new(),
  pub readonly extents: Map<FileId, Extent> = Map(),
  pub readonly footprint: Int = 0,
  moves_seen: Size = 0,
  pub readonly parcels: List<Parcel> = [],

  // The stored pages that it needs, each for the parcel at an index, or else for the page's draft.
  pub readonly wanted: Map<PageId, Size?> = Map(),
}

pub fn Shard.new(page_size: PageSize) -> Shard { Shard { page_size } }

// Takes its part of a batch, the ends of whose moves are numbered from `first_end`.
pub fn Shard.run(
  edit self,
  queue: Queue,
  log: [u8],
  first_end: Size,
  stored: Map<FileId, PageCount>,
) {
  proved require queue.is_in(log)

  var done = 0, ends_done = 0, truncations_done = 0, positions = [0; group_size]
  while done < queue.entries.size {
    stop = queue.truncations.get(truncations_done) else queue.entries.size
    if done == stop {
      cut = queue.entries[done].page
      @truncate(cut.file, cut.number, stored)
      (done, truncations_done) = (done + 1, truncations_done + 1)
      continue
    }

    group = queue.entries[done..stop].first_items(group_size)
    for i, entry in group {
      if i + lookahead < group.size { @drafts.prefetch(group[i + lookahead].page) }
      positions[i] = @drafts.position(entry.page) else @start_draft(entry.page, stored)
      @drafts.prefetch_value(positions[i])
    }

    for i, entry in group {
      if i + lookahead < group.size {
        group[i + lookahead].prefetch(log)
        @drafts.value_at(positions[i + lookahead]).prefetch_end()
      }

      if entry.is_change() {
        operands = entry.operands(log)
        if @drafts.value_at(positions[i]).has_room(operands) {
          @drafts.value_at(positions[i]).add(entry.tag, operands)
        } else {
          @add_to_full_draft(positions[i], entry.tag, operands)
        }
      } else {
        end = queue.ends[ends_done]
        @hand_over(positions[i], first_end + end.number, end.is_replaced)
        ends_done += 1
      }
    }

    done += group.size
  }
}

fn Shard.extent(edit self, file: FileId, stored: Map<FileId, PageCount>) -> edit Extent {
  @extents.get_or_insert_by(file, () => {
    size = stored.get(file) else 0  // A file that no record has named yet is empty.
    Extent { kept: size, size }
  })
}

fn Shard.start_draft(edit self, page: PageId, stored: Map<FileId, PageCount>) -> Int {
  proved require not @drafts.pages.has(page)

  edit extent = @extent(page.file, stored)
  extent.size = max(extent.size, Int(page.number) + 1)
  new = if page.number < extent.kept { Draft(:stored) } else { Draft.blank() }
  @footprint += new.footprint()
  @drafts.add(page, new)
}

fn Shard.add_to_full_draft(edit self, position: Int, tag: u8, operands: [u8]) {
  proved require log_format.is_one_change(tag, operands)

  page = @drafts.pages[position]
  edit held = @drafts.value_at(position)
  @footprint -= held.footprint()
  held.add_or_settle(tag, operands, @page_size)
  @footprint += held.footprint()
  if held.base is :stored and held.is_overgrown(@page_size) { @wanted[page] = none }
}

fn Shard.hand_over(edit self, position: Int, end: Size, is_replaced: Bool) {
  @moves_seen += 1
  average_next_move = @moves_seen + @drafts.pages.size
  page = @drafts.pages[position]
  edit held = @drafts.value_at(position)
  @footprint -= held.footprint()
  had = held.restart(:moved(end), is_replaced, is_busy: @moves_seen < held.busy_until)
  held.busy_until = average_next_move
  @footprint += held.footprint()

  if had.base is :stored { @wanted[page] = @parcels.size }
  @parcels.push(Parcel { end, page, contents: :given(had) })
}

fn Shard.truncate(edit self, file: FileId, keep: PageNumber, stored: Map<FileId, PageCount>) {
  edit extent = @extent(file, stored)
  size = extent.size
  extent = Extent { kept: min(extent.kept, keep), size: min(size, keep) }

  // Trimming a few pages off a large file shouldn't visit all of the rest.
  if size - keep < @drafts.pages.size {
    for number in Int(keep)..size { @forget(PageId { file, number: u32(number) }) }
  } else {
    for page in copy @drafts.pages {
      if page.file == file and page.number >= keep { @forget(page) }
    }
  }
}

fn Shard.forget(edit self, page: PageId) {
  if @drafts.remove(page) is some(had) { @footprint -= had.footprint() }
}

// Once it has taken all its records, works out what its pages are still waiting for.
pub fn Shard.prepare_to_meet(edit self) {
  for index in 0..@parcels.size { @parcels[index].is_awaited = @awaits(@parcels[index]) }
}

fn Shard.awaits(self, parcel: Parcel) -> Bool {
  @drafts.get(parcel.page) is some(held) and held.base is :moved(end) and end == parcel.end
}

// Takes a page that it wanted.
pub fn Shard.supply(edit self, page: PageId, take image: Image) {
  if @wanted[page] is some(index) {
    edit parcel = @parcels[index]
    if parcel.page == page and edit parcel.contents is :given(had) and had.base is :stored {
      had.base = :image(image)
    } else {
      panic("the parcel is waiting for this page")
    }
  } else if @drafts.get(page) is some(held) and held.base is :stored {  // It may be gone since.
    @rebase(page, image)
  }
}

// Gives up the draft at an end of a move, so that the move can be made.
pub fn Shard.take_given(edit self, index: Size, end: Size) -> Draft {
  :given(had) = @exchange(index, end, :taken) else panic("a move is made just once")
  had
}

pub fn Shard.put_left(edit self, index: Size, end: Size, take image: Image) {
  _ = @exchange(index, end, :left(image))
}

pub fn Shard.take_left(edit self, index: Size, end: Size) -> Image {
  :left(image) =
    @exchange(index, end, :taken) else panic("a move is made before its bytes are used")
  image
}

fn Shard.exchange(edit self, index: Size, end: Size, take contents: Contents) -> Contents {
  require @parcels[index].end == end

  replace(edit @parcels[index].contents, contents)
}

// Takes back the parcels that its pages were waiting for.
pub fn Shard.leave_meeting(edit self) {
  while @parcels.last() is some(parcel) {
    (page, end) = (parcel.page, parcel.end)
    if @awaits(parcel) {
      image = @take_left(@parcels.size - 1, end)
      @rebase(page, image)
      @settle_if_overgrown(page)
    }

    _ = @parcels.pop()
  }

  for page in @wanted.keys() { @settle_if_overgrown(page) }
  @wanted.clear()
}

// Supplies the bytes that a page's draft starts from.
fn Shard.rebase(edit self, page: PageId, take image: Image) {
  edit held = @drafts.get(page) else panic("the page has a draft")
  @footprint -= held.footprint()
  held.base = :image(image)
  @footprint += held.footprint()
}

fn Shard.settle_if_overgrown(edit self, page: PageId) {
  if edit @drafts.get(page) is some(held) and held.is_overgrown(@page_size) {
    @footprint -= held.footprint()
    held.settle(@page_size)
    @footprint += held.footprint()
  }
}
