// What each record does to the bytes of one page. A move has two pages, so it comes in two halves,
// `give` and `receive`. `draft.move` makes both together.
import ./records { Change, Move }

must not panic

pub fn blank(size: Size) -> List<u8> { List.filled(size, u8(0)) }

// Returns the byte at `i` in a page that has had this change.
spec fn byte_after(page: [u8], change: Change, i: Int) -> u8 {
  require 0 <= i < page.size

  match change {
    :write(at, bytes) => if at <= i < at + bytes.size { bytes[i - at] } else { page[i] }
    :insert(at, bytes) => {
      if i < at {
        page[i]
      } else if i < at + bytes.size {
        bytes[i - at]
      } else {
        page[i - bytes.size]
      }
    }
    :delete(at, count) => {
      if i < at { page[i] } else if i + count < page.size { page[i + count] } else { 0 }
    }
  }
}

pub spec fn after_change(page: [u8], change: Change) -> [u8] {
  opaque

  claim result.size == page.size
  claim every i in 0..page.size { result[i] == byte_after(page, change, i) }

  range_list(0, page.size).map(i => byte_after(page, change, i))
}

// A move takes one page's bytes from a position on, and leaves zeros.
pub spec fn after_giving(from: [u8], move: Move) -> [u8] {
  opaque

  claim result.size == from.size
  claim every i in 0..from.size {
    result[i] == if i < move.from_at { from[i] } else { 0 }
  }

  range_list(0, from.size).map(i => if i < move.from_at { from[i] } else { u8(0) })
}

// They replace another page's bytes from a position on, cut or padded with zeros to fit.
pub spec fn after_receiving(to: [u8], from: [u8], move: Move) -> [u8] {
  opaque

  claim result.size == to.size
  claim every i in 0..to.size { result[i] == byte_received(to, from, move, i) }

  range_list(0, to.size).map(i => byte_received(to, from, move, i))
}

spec fn byte_received(to: [u8], from: [u8], move: Move, i: Int) -> u8 {
  require 0 <= i < to.size

  if i < move.to_at { to[i] } else { from.get(move.from_at + i - move.to_at) else 0 }
}

pub fn apply(edit page: [u8], change: Change) {
  require change.fits(page.size)
  claim every i in 0..page.size { page[i] == byte_after(old page, change, i) }
  claim page == after_change(old page, change)

  match change {
    :write(at, bytes) => page[at..at + bytes.size].copy_from(bytes)
    :insert(at, bytes) => {
      end = at + bytes.size
      page.copy_items(at, end, page.size - end)
      page[at..end].copy_from(bytes)
    }
    :delete(at, count) => {
      end = Int(at) + Int(count)
      page.copy_items(end, at, page.size - end)
      page[page.size - count..].fill(0)
    }
  }
}

// Removes the bytes from `at` on, and leaves zeros in their place.
pub fn give(edit page: [u8], at: Size) -> List<u8> {
  require at <= page.size
  claim page[..at] + result == old page
  claim every i in at..page.size { page[i] == 0 }

  given = copy page[at..]
  page[at..].fill(0)
  given
}

// Replaces the bytes from `at` on with as many of `given` as fit, and then zeros.
pub fn receive(edit page: [u8], at: Size, given: [u8]) {
  require at <= page.size
  claim page[..at] == (old page)[..at]
  claim every i in at..page.size { page[i] == (given.get(i - at) else 0) }

  fitting = given.first_items(page.size - at)
  page[at..at + fitting.size].copy_from(fitting)
  page[at + fitting.size..].fill(0)
}

// ## A check on `give` and `receive`

// The engine never calls this. It's here only for its claim, which is that no byte is lost when a
// page is split and then merged again.
pub fn merge_undoes_split(take left: List<u8>, take right: List<u8>, at: Size) -> List<u8> {
  require at <= left.size, right.size == left.size
  claim result == old left

  receive(edit right, 0, give(edit left, at))
  receive(edit left, at, give(edit right, 0))
  left
}
