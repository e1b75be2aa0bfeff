// A changed page, as the buffer holds it: what it started as, and the changes that are still to be
// made. That's far smaller than a page that has had only a few changes. And making many changes to
// one page together is several times faster, since it stays in the processor's nearest cache.
import ./log_format { change_of, is_one_change, operands_size }
import ./pages { after_change }
import ./records { Change, Move, PageSize, max_page_size }

part proofs/draft

const block_size = 32
const most_blocks = max_page_size / block_size

type Block { at: u16, bytes: [u8; block_size] }

// A page's blocks, without those that are all zeros.
pub type Image = List<Block>

pub type Base =
  | image(Image)
  | stored       // what the file has
  | moved(Size)  // what this end of a move will be left with, once the workers have met

pub type Draft {
  pub base: Base,
  pending: List<u8> = [],  // each change's tag and operands, as in the log
  room: Size = 0,          // the capacity of `pending`

  // It's a busy page if it's moved before its shard has seen this many moves.
  pub busy_until: Size = 0,
}
  claim are_whole(@pending)

const least_room = 256

// What a draft costs besides its lists' items, in the tables that hold it and in the allocator.
const overhead = 128

pub fn Draft.new(take base: Base) -> Draft { Draft { base } }
pub fn Draft.blank() -> Draft { Draft(:image([])) }

// Returns about how many bytes of memory it takes.
pub fn Draft.footprint(self) -> Int {
  blocks = if @base is :image(image) { image.size } else { 0 }
  overhead + @room + blocks * (block_size + 2)
}

pub inline fn Draft.has_room(self, operands: [u8]) -> Bool { @pending.size + operands.size < @room }

// Returns whether its pending changes take more room than they should, once its base is known.
pub fn Draft.is_overgrown(self, page_size: PageSize) -> Bool { @room > most_pending(page_size) }

// With less, settling takes too much of the time. This is one of the sizes that `make_room` picks.
fn most_pending(page_size: PageSize) -> Size { max(page_size / 8 * 3, least_room) }

// Adds a change that may not fit. If that would be too many to keep, it makes them all.
pub fn Draft.add_or_settle(edit self, tag: u8, operands: [u8], page_size: PageSize) {
  proved require is_one_change(tag, operands)
  claim @has_added(old self, change_of(tag, operands), page_size)

  if @base is :image(_) and @pending.size + operands.size >= most_pending(page_size) {
    var bytes = @padded_bytes(page_size)
    pages.apply(edit bytes[..page_size], log_format.read_change(tag, operands).0)
    @base = :image(pack(bytes[..page_size]))
    @pending.clear()
  } else {
    if not @has_room(operands) { @make_room(operands) }
    @add(tag, operands)
  }
}

fn Draft.make_room(edit self, operands: [u8]) {
  claim @base == old @base and @pending == old @pending

  needed = @pending.size + 1 + operands.size

  // It grows through 256, 384, 512, 768 and so on. With few sizes, freed memory is soon used again.
  step = max((1 << u64(needed).bit_width()) / 4, 1)
  @room = max(needed.round_up(step), least_room)
  @pending.reserve_exact(@room - @pending.size)
}

fn Draft.prefetch(self) {
  if @base is :image(image) {
    for i in 0..image.size by 2 { image.prefetch(i) }
  }

  for i in 0..@pending.size by 64 { @pending.prefetch(i) }
}

pub inline fn Draft.prefetch_end(self) {
  @pending.prefetch(@pending.size)
  @pending.prefetch(@pending.size + 64)
}

pub inline fn Draft.add(edit self, tag: u8, operands: [u8]) {
  proved require is_one_change(tag, operands)
  claim every start: List<u8> {
    @page(start) == after_change((old self).page(start), change_of(tag, operands))
  }

  proof one_more_is_whole(@pending, tag, operands)
  prove every start: List<u8> {
    base = if @base is :image(image) { unpacked(image, start.size) } else { start }
    after_changes(base, @pending + [tag] + operands)
      == after_change(@page(start), change_of(tag, operands))
  } by {
    one_more_comes_last(
      if @base is :image(image) { unpacked(image, start.size) } else { start },
      @pending,
      tag,
      operands,
    )
  }

  @pending.push(tag)
  @pending.extend(operands)
}

// Starts again from a new base, and returns the draft as it was, or a blank one if it's replaced.
// Growing is slow, so a busy page keeps its room.
pub fn Draft.restart(edit self, take base: Base, is_replaced: Bool, is_busy: Bool) -> Draft {
  claim @base == base and @is_settled()
  claim if is_replaced {
    result == Draft.blank()
  } else {
    result.base == old @base and result.pending == old @pending
  }

  if not is_busy {
    had = replace(edit self, Draft(base))
    return if is_replaced { Draft.blank() } else { had }
  }

  old_base = replace(edit @base, base)
  had = if is_replaced { Draft.blank() } else { Draft { base: old_base, pending: copy @pending } }
  @pending.clear()
  had
}

// Overwrites `page` with the draft's bytes. If its base is stored, `page` has to hold that.
pub fn Draft.render(self, edit page: [u8]) {
  claim page == @page(old page)

  @prefetch()
  if @base is not :stored { page.fill(0) }
  @render_over(edit page)
}

simd fn Draft.render_over(self, edit page: [u8]) {
  proved require @base is :stored or every byte in page { byte == 0 }
  claim page == @page(old page)

  match @base {
    :image(image) => {
      for done, block in image {
        invariant every i in 0..page.size { page[i] == byte_in(image[..done], i) }

        page[block.at..][..block_size].copy_from(block.bytes)
      }
    }
    :stored => {}
    :moved(_) => panic("a move is made before its pages are used")
  }

  var rest = @pending[..]
  while not rest.is_empty() {
    invariant after_changes(page, rest) == @page(old page)

    (change, after) = log_format.read_change(rest[0], rest[1..])
    pages.apply(edit page, change)
    rest = after
  }
}

// Returns the page's bytes, and then a block of zeros.
fn Draft.padded_bytes(self, page_size: PageSize) -> List<u8> {
  require @base is :image(_)
  claim result.size == page_size + block_size
  claim @base is :image(image) and result[..page_size] == @over(unpacked(image, page_size))
  claim every i in page_size..result.size { result[i] == 0 }

  @prefetch()
  var bytes = pages.blank(page_size + block_size)
  @render_over(edit bytes[..page_size])
  bytes
}

// Makes the pending changes, and gives up their room.
pub fn Draft.settle(edit self, page_size: PageSize) {
  claim (old @base) is :image(_) and @base is :image(_)
  claim every start: List<u8> {
    if start.size == page_size { @page(start) == (old self).page(start) }
  }

  self = Draft(:image(pack(@padded_bytes(page_size)[..page_size])))
}

// Leaves each draft as just an image of its page after the move.
pub fn move(edit from: Draft, edit to: Draft, how: Move, page_size: PageSize) {
  claim (old from).base is :image(_) and (how.to_at == 0 or (old to).base is :image(_))
  claim from.base is :image(_) and from.is_settled() and to.base is :image(_) and to.is_settled()
  claim every start: List<u8> {
    if start.size == page_size {
      from.page(start) == pages.after_giving((old from).page(start), how)
        and to.page(start)
          == pages.after_receiving((old to).page(start), (old from).page(start), how)
    }
  }

  var left = from.padded_bytes(page_size)
  at = Int(how.from_at)
  if how.to_at == 0 {
    // A split's two halves are packed from where they are.
    to = Draft(:image(pack(left[at..][..(page_size - at).round_up(block_size)])))
    left[at..][..block_size].fill(0)
  } else {
    var right = to.padded_bytes(page_size)
    pages.receive(edit right[..page_size], how.to_at, pages.give(edit left[..page_size], at))
    to = Draft(:image(pack(right[..page_size])))
  }

  from = Draft(:image(pack(left[..at.round_up(block_size)])))
}

pub simd fn pack(page: [u8]) -> Image {
  require page.size % block_size == 0, page.size <= most_blocks * block_size
  claim every i in 0..max_page_size { byte_in(result, i) == (page.get(i) else 0) }

  // Whether a block is blank can't be predicted, so this loop has no branch on that.
  var starts = [u16(0); most_blocks], count = 0
  for at in 0..page.size by block_size {
    invariant 0 <= count <= at / block_size
    invariant every k in 0..count { starts[k] + block_size <= page.size }
    invariant every i in 0..at { page[i] == 0 or is_covered(starts[..count], i) }

    starts[count] = u16(at)
    count += Int(not is_blank(page, at))
  }

  starts[..count].map(at => block_at(page, at))
}

inline fn is_blank(page: [u8], at: Size) -> Bool {
  require at + block_size <= page.size
  claim if result {
    every i in at..at + block_size { page[i] == 0 }
  }

  var bits: u32 = 0
  for k in 0..block_size {
    bits |= if page[at + k] == 0 { u32(1) << k } else { 0 }
  }

  bits == 0xffff_ffff
}

inline fn block_at(page: [u8], at: u16) -> Block {
  claim result.at == at and result.is_from(page)

  var bytes = [u8(0); block_size]
  bytes.copy_from(page[at..][..block_size])
  Block { at, bytes }
}

// ## Terms for the claims

// The page that a draft stands for. `start` is what its base stands for, unless that's an image,
// and then only its size matters.
pub spec fn Draft.page(self, start: [u8]) -> [u8] {
  @over(if @base is :image(image) { unpacked(image, start.size) } else { start })
}

// Whether it's an earlier draft with one more change.
pub spec fn Draft.has_added(self, before: Draft, change: Change, page_size: Int) -> Bool {
  (@base == before.base or (@base is :image(_) and before.base is :image(_)))
    and every start: List<u8> {
      if start.size == page_size { @page(start) == after_change(before.page(start), change) }
    }
}

// What its pending changes make of a page.
pub spec fn Draft.over(self, page: [u8]) -> [u8] { after_changes(page, @pending) }

pub spec fn Draft.is_settled(self) -> Bool { @pending.size == 0 }

spec fn after_changes(page: [u8], pending: [u8]) -> [u8] {
  decreases pending.size
  claim result.size == page.size

  if not begins_with_change(pending) { return page }
  after_changes(after_change(page, change_of(pending[0], pending[1..])), after_first(pending))
}

spec fn are_whole(pending: [u8]) -> Bool {
  decreases pending.size

  pending.size == 0 or (begins_with_change(pending) and are_whole(after_first(pending)))
}

spec fn begins_with_change(pending: [u8]) -> Bool {
  pending.size > 0 and operands_size(pending[0], pending[1..]) < pending.size
}

spec fn after_first(pending: [u8]) -> [u8] {
  require begins_with_change(pending)

  pending[1 + operands_size(pending[0], pending[1..])..]
}

pub spec fn unpacked(image: [Block], size: Int) -> [u8] {
  opaque

  require size >= 0
  claim result.size == size
  claim every i in 0..size { result[i] == byte_in(image, i) }

  range_list(0, size).map(i => byte_in(image, i))
}

spec fn byte_in(image: [Block], i: Int) -> u8 {
  block = image.last() else return 0
  if block.at <= i < block.at + block_size { return block.bytes[i - block.at] }
  byte_in(image[..image.size - 1], i)
}
