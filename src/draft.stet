// A changed page, as the buffer holds it: what it started as, and the changes that are still to be
// made. That's far smaller than a page that has had only a few changes. And making many changes to
// one page together is several times faster, since it stays in the processor's nearest cache.
import ./log_format
import ./pages
import ./records { Move, PageSize }

const block_size = 32
const most_blocks = 32_768 / block_size

type Block { at: u16, bytes: [u8; block_size] }

// A page's blocks, without those that are all zeros.
pub type Image = List<Block>

pub type Base =
  | image(Image)
  | stored       // what the file has
  | moved(Size)  // what this end of a move will be left with, once the workers have met

pub type Draft {
  pub base: Base,
  pending: List<u8> = [],  // each change's tag and operands, as in the log
  room: Size = 0,          // the capacity of `pending`

  // It's a busy page if it's moved before its shard has seen this many moves.
  pub busy_until: Size = 0,
}

const least_room = 256

// What a draft costs besides its lists' items, in the tables that hold it and in the allocator.
const overhead = 128

pub fn Draft.new(take base: Base) -> Draft { Draft { base } }
pub fn Draft.blank() -> Draft { Draft(:image([])) }

// Returns about how many bytes of memory it takes.
pub fn Draft.footprint(self) -> Int {
  blocks = if @base is :image(image) { image.size } else { 0 }
  overhead + @room + blocks * (block_size + 2)
}

pub inline fn Draft.has_room(self, operands: [u8]) -> Bool { @pending.size + operands.size < @room }

// Returns whether its pending changes take more room than they should, once its base is known.
pub fn Draft.is_overgrown(self, page_size: PageSize) -> Bool { @room > most_pending(page_size) }

// With less, settling takes too much of the time. This is one of the sizes that `make_room` picks.
fn most_pending(page_size: PageSize) -> Size { max(page_size / 8 * 3, least_room) }

// Adds a change that may not fit. If that would be too many to keep, it makes them all.
pub fn Draft.add_or_settle(edit self, tag: u8, operands: [u8], page_size: PageSize) {
  if @base is :image(_) and @pending.size + operands.size >= most_pending(page_size) {
    var bytes = @padded_bytes(page_size)
    pages.apply(edit bytes[..page_size], log_format.read_change(tag, operands).0)
    @base = :image(pack(bytes[..page_size]))
    @pending.clear()
  } else {
    if not @has_room(operands) { @make_room(operands) }
    @add(tag, operands)
  }
}

fn Draft.make_room(edit self, operands: [u8]) {
  needed = @pending.size + 1 + operands.size

  // It grows through 256, 384, 512, 768 and so on. With few sizes, freed memory is soon used again.
  step = max((1 << u64(needed).bit_width()) / 4, 1)
  @room = max(needed.round_up(step), least_room)
  @pending.reserve_exact(@room - @pending.size)
}

fn Draft.prefetch(self) {
  if @base is :image(image) {
    for i in 0..image.size by 2 { image.prefetch(i) }
  }

  for i in 0..@pending.size by 64 { @pending.prefetch(i) }
}

pub inline fn Draft.prefetch_end(self) {
  @pending.prefetch(@pending.size)
  @pending.prefetch(@pending.size + 64)
}

pub inline fn Draft.add(edit self, tag: u8, operands: [u8]) {
  @pending.push(tag)
  @pending.extend(operands)
}

// Starts again from a new base, and returns the draft as it was, or a blank one if it's replaced.
// Growing is slow, so a busy page keeps its room.
pub fn Draft.restart(edit self, take base: Base, is_replaced: Bool, is_busy: Bool) -> Draft {
  if not is_busy {
    had = replace(edit self, Draft(base))
    return if is_replaced { Draft.blank() } else { had }
  }

  old_base = replace(edit @base, base)
  had = if is_replaced { Draft.blank() } else { Draft { base: old_base, pending: copy @pending } }
  @pending.clear()
  had
}

// Overwrites `page` with the draft's bytes. If its base is stored, `page` has to hold that.
pub fn Draft.render(self, edit page: [u8]) {
  @prefetch()
  if @base is not :stored { page.fill(0) }
  @render_over(edit page)
}

simd fn Draft.render_over(self, edit page: [u8]) {
  match @base {
    :image(image) => for block in image { page[block.at..][..block_size].copy_from(block.bytes) }
    :stored => {}
    :moved(_) => panic("a move is made before its pages are used")
  }

  var rest = @pending[..]
  while not rest.is_empty() {
    (change, after) = log_format.read_change(rest[0], rest[1..])
    pages.apply(edit page, change)
    rest = after
  }
}

// Returns the page's bytes, and then a block of zeros.
fn Draft.padded_bytes(self, page_size: PageSize) -> List<u8> {
  require @base is :image(_)

  @prefetch()
  var bytes = pages.blank(page_size + block_size)
  @render_over(edit bytes[..page_size])
  bytes
}

// Makes the pending changes, and gives up their room.
pub fn Draft.settle(edit self, page_size: PageSize) {
  self = Draft(:image(pack(@padded_bytes(page_size)[..page_size])))
}

// Leaves each draft as just an image of its page after the move.
pub fn move(edit from: Draft, edit to: Draft, how: Move, page_size: PageSize) {
  var left = from.padded_bytes(page_size)
  at = Int(how.from_at)
  if how.to_at == 0 {
    // A split's two halves are packed from where they are.
    to = Draft(:image(pack(left[at..][..(page_size - at).round_up(block_size)])))
    left[at..][..block_size].fill(0)
  } else {
    var right = to.padded_bytes(page_size)
    pages.receive(edit right[..page_size], how.to_at, pages.give(edit left[..page_size], at))
    to = Draft(:image(pack(right[..page_size])))
  }

  from = Draft(:image(pack(left[..at.round_up(block_size)])))
}

pub simd fn pack(page: [u8]) -> Image {
  require page.size % block_size == 0, page.size <= most_blocks * block_size

  // Whether a block is blank can't be predicted, so this loop has no branch on that.
  var starts = [u16(0); most_blocks], count = 0
  for at in 0..page.size by block_size {
    var bits: u32 = 0
    for k in 0..block_size {
      bits |= if page[at + k] == 0 { u32(1) << k } else { 0 }
    }

    starts[count] = u16(at)
    count += Int(bits != 0xffff_ffff)
  }

  starts[..count].map(at => {
    var bytes = [u8(0); block_size]
    bytes.copy_from(page[at..][..block_size])
    Block { at, bytes }
  })
}
