part of page_map

// Whether the slots give each page's position, and have no other page.
spec fn is_index(slots: [Slot], pages: [PageId]) -> Bool {
  opaque
  is_table(slots) and every page: PageId { count_of(slots, page) == (pages.find(page) else -1) + 1 }
}

spec fn is_table(slots: [Slot]) -> Bool {
  opaque
  is_table_size(slots.size)
    and are_distinct(slots)
    and every at, slot in slots { slot.count == 0 or is_reachable(slots, slot.page, at) }
}

spec fn is_table_size(size: Int) -> Bool { 2 <= size <= 1 << 48 and size.is_power_of_two() }

spec fn are_distinct(slots: [Slot]) -> Bool {
  every i in 0..slots.size {
    every j in 0..slots.size {
      i == j or slots[i].count == 0 or slots[j].count == 0 or slots[i].page != slots[j].page
    }
  }
}

// The count in a page's slot, or 0 if it has none.
spec fn count_of(slots: [Slot], page: PageId) -> u32 {
  opaque

  claim result != 0 or every slot in slots { slot.count == 0 or slot.page != page }
  claim result == 0 or any slot in slots { slot.count == result and slot.page == page }

  slots.first_where(slot => slot.count != 0 and slot.page == page)?.count else 0
}

// Whether a search for the page gets as far as `at` without meeting a free slot.
spec fn is_reachable(slots: [Slot], page: PageId, at: Int) -> Bool {
  every other, slot in slots {
    slot.count != 0 or not is_on_way(other, page, at, slots.size)
  }
}

spec fn is_on_way(other: Int, page: PageId, at: Int, size: Size) -> Bool {
  distance(home(page, size), other, size) < distance(home(page, size), at, size)
}

spec fn distance(from: Int, to: Int, size: Int) -> Int {
  if from <= to { to - from } else { to - from + size }
}

// Whether only the gap cuts any slot off from its home, and none that's between the gap and `next`.
spec fn is_mended_up_to(slots: [Slot], gap: Int, next: Int) -> Bool {
  size = slots.size
  every at, slot in slots {
    every free in 0..size {
      if slot.count != 0 and slots[free].count == 0 and is_on_way(free, slot.page, at, size) {
        free == gap and distance(gap, at, size) >= distance(gap, next, size) > 0
      }
    }
  }
}
