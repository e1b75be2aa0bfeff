// A changed page, as the buffer holds it: what it started as, and the changes that are still to be
// made. That's far smaller than a page that has had only a few changes. And making many changes to
// one page together is several times faster, since it stays in the processor's nearest cache.
import ./pages
import ./records { Change, PageSize }

const block_size = 32
const most_blocks = 32_768 / block_size

type Block { at: u16, bytes: [u8; block_size] }

// A page's blocks, without those that are all zeros.
pub type Image = List<Block>

pub type Base =
  | image(Image)
  | stored       // what the file has
  | moved(Size)  // what this end of a move will be left with, once the workers have met

pub type Draft {
  pub base: Base,
  pending: List<u8> = [],  // for each change: its kind, its position, its count and any bytes
  room: Size = 0,          // the capacity of `pending`
}

const write_kind: u8 = 0
const insert_kind: u8 = 1
const delete_kind: u8 = 2
const head_size = 5

// What a draft costs besides its lists' items, in the tables that hold it and in the allocator.
const overhead = 128

pub fn Draft.new(take base: Base) -> Draft { Draft { base } }
pub fn Draft.blank() -> Draft { Draft(:image([])) }

pub fn Draft.pending_size(self) -> Size { @pending.size }

// Returns about how many bytes of memory it takes.
pub fn Draft.footprint(self) -> Int {
  blocks = if @base is :image(image) { image.size } else { 0 }
  overhead + @room + blocks * (block_size + 2)
}

pub inline fn Draft.add(edit self, change: Change) {
  match change {
    :write(at, bytes) => @put(write_kind, at, u16(bytes.size), bytes)
    :insert(at, bytes) => @put(insert_kind, at, u16(bytes.size), bytes)
    :delete(at, count) => @put(delete_kind, at, count, [])
  }
}

inline fn Draft.put(edit self, kind: u8, at: u16, count: u16, bytes: [u8]) {
  needed = @pending.size + head_size + bytes.size
  if needed > @room {
    @room = max(needed + needed / 2, 256)
    @pending.reserve_exact(@room - @pending.size)
  }

  @pending.push(kind)
  @pending.put_le32(u32(at) | (u32(count) << 16))
  @pending.extend(bytes)
}

// Overwrites `page` with the draft's bytes. If its base is stored, `page` has to hold that.
pub fn Draft.render(self, edit page: [u8]) {
  if @base is not :stored { page.fill(0) }
  @render_over(edit page)
}

simd fn Draft.render_over(self, edit page: [u8]) {
  match @base {
    :image(image) => for block in image { page[block.at..][..block_size].copy_from(block.bytes) }
    :stored => {}
    :moved(_) => panic("a move is made before its pages are used")
  }

  var rest = @pending[..]
  while not rest.is_empty() {
    (kind, at, count) = (rest[0], rest.load_le16(1), rest.load_le16(3))
    rest = rest[head_size..]
    if kind == delete_kind {
      pages.apply(edit page, :delete(at, count))
    } else {
      bytes = rest[..count]
      pages.apply(
        edit page,
        if kind == write_kind { :write(at, bytes) } else { :insert(at, bytes) },
      )
      rest = rest[count..]
    }
  }
}

// Returns the page's bytes, and then a block of zeros.
fn Draft.padded_bytes(self, page_size: PageSize) -> List<u8> {
  require @base is :image(_)

  var bytes = pages.blank(page_size + block_size)
  @render_over(edit bytes[..page_size])
  bytes
}

// Makes the pending changes.
pub fn Draft.settle(edit self, page_size: PageSize) {
  @base = :image(pack(@padded_bytes(page_size)[..page_size]))
  @pending.clear()
}

// Returns what a move leaves in its two pages. A split replaces all of `to`, and doesn't look at
// it.
pub fn move(
  from: Draft,
  from_at: Size,
  to: Draft,
  to_at: Size,
  page_size: PageSize,
) -> (Image, Image) {
  var left = from.padded_bytes(page_size)
  if to_at == 0 {
    given = pack(left[from_at..][..(page_size - from_at).round_up(block_size)])
    left[from_at..][..block_size].fill(0)
    return (pack(left[..from_at.round_up(block_size)]), given)
  }

  var right = to.padded_bytes(page_size)
  pages.receive(edit right[..page_size], to_at, pages.give(edit left[..page_size], from_at))
  (pack(left[..page_size]), pack(right[..page_size]))
}

pub simd fn pack(page: [u8]) -> Image {
  require page.size % block_size == 0, page.size <= most_blocks * block_size

  // Whether a block is blank can't be predicted, so this loop has no branch on that.
  var starts = [u16(0); most_blocks], count = 0
  for at in 0..page.size by block_size {
    var bits: u32 = 0
    for k in 0..block_size {
      bits |= if page[at + k] == 0 { u32(1) << k } else { 0 }
    }

    starts[count] = u16(at)
    count += Int(bits != 0xffff_ffff)
  }

  starts[..count].map(at => {
    var bytes = [u8(0); block_size]
    bytes.copy_from(page[at..][..block_size])
    Block { at, bytes }
  })
}
