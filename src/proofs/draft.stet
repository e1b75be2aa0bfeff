part of draft

proof fn one_more_is_whole(pending: [u8], tag: u8, operands: [u8]) {
  require are_whole(pending), is_one_change(tag, operands)
  decreases pending.size
  claim are_whole(pending + [tag] + operands)

  if pending.size > 0 { one_more_is_whole(after_first(pending), tag, operands) }
}

proof fn one_more_comes_last(page: [u8], pending: [u8], tag: u8, operands: [u8]) {
  require are_whole(pending), is_one_change(tag, operands)
  decreases pending.size
  claim after_changes(page, pending + [tag] + operands)
    == after_change(after_changes(page, pending), change_of(tag, operands))

  if pending.size > 0 {
    changed = after_change(page, change_of(pending[0], pending[1..]))
    one_more_comes_last(changed, after_first(pending), tag, operands)
  }
}

spec fn is_covered(starts: [u16], i: Int) -> Bool {
  any at in starts { at <= i < at + block_size }
}

spec fn Block.is_from(self, page: [u8]) -> Bool {
  @at + block_size <= page.size and every k in 0..block_size { @bytes[k] == page[@at + k] }
}
