// A map from pages to values. Unlike with std's, a lookup's memory can be fetched ahead of it.
import ./records { PageId }

part proofs/page_map

// `count` is one more than the page's position, or 0 if the slot is free.
type Slot { page: PageId, count: u32 }

const free_slot = Slot { page: PageId { file: 0, number: 0 }, count: 0 }

pub type PageMap<V> {
  slots: List<Slot>,  // These are probed in order, and are at most half used.
  pub readonly pages: List<PageId>,
  pub readonly values: List<V>,
}
  claim @values.size == @pages.size
  claim is_index(@slots, @pages)
  claim every i, page in @pages { @pages.find(page) == i }

// A page's value, found the slow way.
pub spec fn PageMap.value_of<V>(self, page: PageId) -> V? { @values.get(try @pages.find(page)) }

pub fn PageMap.new<V>() -> PageMap<V> {
  claim result.pages.is_empty()

  PageMap { slots: List.filled(8, free_slot), pages: [], values: [] }
}

pub inline fn PageMap.prefetch(self, page: PageId) { @slots.prefetch(home(page, @slots.size)) }
pub inline fn PageMap.prefetch_value(self, position: Int) { @values.prefetch(position) }

// A page's position stays the same until one is removed.
pub inline fn PageMap.position(self, page: PageId) -> Int? {
  claim result == @pages.find(page)

  count = @slots[slot_of(@slots, page)].count
  if count == 0 { none } else { Int(count) - 1 }
}

pub inline fn PageMap.value_at<V>(self, position: Int) -> edit V { @values[position] }

pub fn PageMap.get<V>(self, page: PageId) -> edit V? { @values.get(try @position(page)) }

// Adds a page that it doesn't have, and returns its position.
pub fn PageMap.add<V>(edit self, page: PageId, take value: V) -> Int {
  proved require not @pages.has(page)
  claim result == old @pages.size and @pages == old @pages + [page]
  claim identical(@values, old @values + [value])

  if 2 * @pages.size == @slots.size { @slots = doubled(@slots) }
  @pages.push(page)
  @values.push(value)
  insert(edit @slots, Slot { page, count: u32(@pages.size) })
  @pages.size - 1
}

pub fn PageMap.remove<V>(edit self, page: PageId) -> V? {
  claim every other: PageId {
    @pages.has(other) == (other != page and (old @pages).has(other))
  }

  claim every other in @pages { identical(@value_of(other), (old self).value_of(other)) }

  position = try @position(page)
  insert(edit @slots, Slot { page: @pages[@pages.size - 1], count: u32(position + 1) })
  vacate(edit @slots, page)
  @pages.swap_remove(position)
  @values.swap_remove(position)
}

// A shard's pages were picked by `PageId.spread`, so they need another hash here.
inline fn home(page: PageId, size: Size) -> Int {
  claim size == 0 or 0 <= result < size

  mixed = page.key() *% 0xbf58_476d_1ce4_e5b9
  Int(((mixed ^ (mixed >> 32)) *% 0x94d0_49bb_1331_11eb).mul_high(u64(size)))
}

inline fn wrap(at: Int, size: Size) -> Int {
  claim if size.is_power_of_two() and -size <= at <= size {
    result == if at < 0 { at + size } else if at == size { 0 } else { at }
  }

  at & (size - 1)
}

// Returns the page's slot, or the free one where it would go.
inline fn slot_of(slots: [Slot], page: PageId) -> Int {
  proved require is_table(slots)
  claim 0 <= result < slots.size and is_reachable(slots, page, result)
  claim slots[result].count == count_of(slots, page)
  claim slots[result].count == 0 or slots[result].page == page

  var at = home(page, slots.size)
  while slots[at].page.key() != page.key() and slots[at].count != 0 {
    invariant every passed, slot in slots {
      slot.page != page or not is_on_way(passed, page, at, slots.size)
    }

    at = wrap(at + 1, slots.size)
  }

  at
}

// Adds a page's slot, or replaces it.
fn insert(edit slots: [Slot], slot: Slot) {
  proved require is_table(slots), slot.count != 0
  claim is_table(slots)
  claim every page: PageId {
    count_of(slots, page) == if page == slot.page { slot.count } else { count_of(old slots, page) }
  }

  slots[slot_of(slots, slot.page)] = slot
}

fn doubled(slots: [Slot]) -> List<Slot> {
  proved require is_table(slots)
  claim is_table(result)
  claim every page: PageId { count_of(result, page) == count_of(slots, page) }

  var larger = List.filled(2 * slots.size, free_slot)
  for done, slot in slots {
    invariant every page: PageId { count_of(larger, page) == count_of(slots[..done], page) }

    if slot.count != 0 { insert(edit larger, slot) }
  }

  larger
}

// Frees a page's slot.
fn vacate(edit slots: [Slot], page: PageId) {
  proved require is_table(slots), count_of(slots, page) != 0
  claim is_table(slots)
  claim every other: PageId {
    count_of(slots, other) == if other == page { 0 } else { count_of(old slots, other) }
  }

  // Each later slot that the gap would cut off from its home moves back into it.
  size = slots.size
  var gap = slot_of(slots, page), at = wrap(gap + 1, size)
  slots[gap] = free_slot
  while slots[at].count != 0 {
    invariant 0 <= gap < size and 0 <= at < size and slots[gap].count == 0
    invariant are_distinct(slots) and is_mended_up_to(slots, gap, at)

    if wrap(at - home(slots[at].page, size), size) >= wrap(at - gap, size) {
      slots.swap(gap, at)
      gap = at
    }

    at = wrap(at + 1, size)
  }
}
