// What each record does to the bytes of one page. A move comes in two halves, `give` and `receive`,
// because its two pages may belong to different workers.
import ./records { Change }

must not panic

pub fn blank(size: Size) -> List<u8> { List.filled(size, u8(0)) }

// Returns the byte at `i` in a page that has had this change.
spec fn byte_after(page: [u8], change: Change, i: Int) -> u8 {
  require 0 <= i < page.size

  match change {
    :write(at, bytes) => if at <= i < at + bytes.size { bytes[i - at] } else { page[i] }
    :insert(at, bytes) => {
      if i < at {
        page[i]
      } else if i < at + bytes.size {
        bytes[i - at]
      } else {
        page[i - bytes.size]
      }
    }
    :delete(at, count) => {
      if i < at { page[i] } else if i + count < page.size { page[i + count] } else { 0 }
    }
  }
}

pub fn apply(edit page: [u8], change: Change) {
  require change.fits(page.size)
  claim every i in 0..page.size { page[i] == byte_after(old page, change, i) }

  match change {
    :write(at, bytes) => page[at..at + bytes.size].copy_from(bytes)
    :insert(at, bytes) => {
      end = at + bytes.size
      page.copy_items(at, end, page.size - end)
      page[at..end].copy_from(bytes)
    }
    :delete(at, count) => {
      end = Int(at) + Int(count)
      page.copy_items(end, at, page.size - end)
      page[page.size - count..].fill(0)
    }
  }
}

// Removes the bytes from `at` on, and leaves zeros in their place.
pub fn give(edit page: [u8], at: Size) -> List<u8> {
  require at <= page.size
  claim page[..at] + result == old page
  claim every i in at..page.size { page[i] == 0 }

  given = copy page[at..]
  page[at..].fill(0)
  given
}

// Replaces the bytes from `at` on with as many of `given` as fit, and then zeros.
pub fn receive(edit page: [u8], at: Size, given: [u8]) {
  require at <= page.size
  claim page[..at] == (old page)[..at]
  claim every i in at..page.size { page[i] == (given.get(i - at) else 0) }

  fitting = given.first_items(page.size - at)
  page[at..at + fitting.size].copy_from(fitting)
  page[at + fitting.size..].fill(0)
}

// No byte is lost when a page is split and then merged again.
pub fn merge_undoes_split(take left: List<u8>, take right: List<u8>, at: Size) -> List<u8> {
  require at <= left.size, right.size == left.size
  claim result == old left

  receive(edit right, 0, give(edit left, at))
  receive(edit left, at, give(edit right, 0))
  left
}
