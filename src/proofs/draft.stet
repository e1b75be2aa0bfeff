part of draft

proof fn one_more_is_whole(pending: [u8], tag: u8, operands: [u8]) {
  require are_whole(pending), is_one_change(tag, operands)
  decreases pending.size
  claim are_whole(pending + [tag] + operands)

  if pending.size > 0 {
    first_stays(pending, tag, operands)
    one_more_is_whole(after_first(pending), tag, operands)
  }
}

proof fn one_more_comes_last(page: [u8], pending: [u8], tag: u8, operands: [u8]) {
  require are_whole(pending), is_one_change(tag, operands)
  decreases pending.size
  claim after_changes(page, pending + [tag] + operands)
    == after_change(after_changes(page, pending), change_of(tag, operands))

  if pending.size > 0 {
    first_stays(pending, tag, operands)
    changed = after_change(page, change_of(pending[0], pending[1..]))
    one_more_comes_last(changed, after_first(pending), tag, operands)
  } else {
    prove (pending + [tag] + operands)[1..] == operands
  }
}

proof fn first_stays(pending: [u8], tag: u8, operands: [u8]) {
  require begins_with_change(pending)

  spec more = pending + [tag] + operands
  claim begins_with_change(more)
    and after_first(more) == after_first(pending) + [tag] + operands
    and change_of(more[0], more[1..]) == change_of(pending[0], pending[1..])
}

spec fn is_covered(starts: [u16], i: Int) -> Bool {
  any at in starts { at <= i < at + block_size }
}

spec fn Block.is_from(self, page: [u8]) -> Bool {
  @at + block_size <= page.size and every k in 0..block_size { @bytes[k] == page[@at + k] }
}

proof fn copied_bytes(image: [Block], page: [u8], starts: [u16], i: Int) {
  require image.size == starts.size
  require every k in 0..image.size { image[k].at == starts[k] and image[k].is_from(page) }
  claim byte_in(image, i) == if is_covered(starts, i) { page.get(i) else 0 } else { 0 }

  if image.size > 0 {
    copied_bytes(image[..image.size - 1], page, starts[..image.size - 1], i)
  }
}
