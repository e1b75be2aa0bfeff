// A map from pages to values. Unlike with std's, a lookup's memory can be fetched ahead of it.
import ./records { PageId }

// `count` is one more than the page's position, or 0 if the slot is free.
type Slot { page: PageId, count: u32 }

const free_slot = Slot { page: PageId { file: 0, number: 0 }, count: 0 }

pub type PageMap<V> {
  slots: List<Slot>,  // These are probed in order, and are at most half used.
  pub readonly pages: List<PageId>,
  values: List<V>,
}

pub fn PageMap.new<V>() -> PageMap<V> {
  PageMap { slots: List.filled(8, free_slot), pages: [], values: [] }
}

// A shard's pages were picked by `PageId.spread`, so they need another hash here.
inline fn PageMap.home(self, page: PageId) -> Int {
  mixed = page.key() *% 0xbf58_476d_1ce4_e5b9
  Int(((mixed ^ (mixed >> 32)) *% 0x94d0_49bb_1331_11eb).mul_high(u64(@slots.size)))
}

// Returns the page's slot, or the free one where it would go.
inline fn PageMap.slot(self, page: PageId) -> Int {
  var at = @home(page)
  while @slots[at].page.key() != page.key() and @slots[at].count != 0 { at = @wrap(at + 1) }
  at
}

inline fn PageMap.wrap(self, at: Int) -> Int { at & (@slots.size - 1) }

pub inline fn PageMap.prefetch(self, page: PageId) { @slots.prefetch(@home(page)) }
pub inline fn PageMap.prefetch_value(self, position: Int) { @values.prefetch(position) }

// A page's position stays the same until one is removed.
pub inline fn PageMap.position(self, page: PageId) -> Int? {
  count = @slots[@slot(page)].count
  if count == 0 { none } else { Int(count) - 1 }
}

pub inline fn PageMap.value_at<V>(self, position: Int) -> edit V { @values[position] }

pub fn PageMap.get<V>(self, page: PageId) -> edit V? { @values.get(try @position(page)) }

// Adds a page that it doesn't have, and returns its position.
pub fn PageMap.add<V>(edit self, page: PageId, take value: V) -> Int {
  if 2 * @pages.size == @slots.size {
    for used in replace(edit @slots, List.filled(4 * @pages.size, free_slot)) {
      if used.count != 0 { @slots[@slot(used.page)] = used }
    }
  }

  @pages.push(page)
  @values.push(value)
  @slots[@slot(page)] = Slot { page, count: u32(@pages.size) }
  @pages.size - 1
}

pub fn PageMap.remove<V>(edit self, page: PageId) -> V? {
  position = try @position(page)
  @slots[@slot(@pages[@pages.size - 1])].count = u32(position + 1)

  // Each later slot that the gap would cut off from its home moves back into it.
  var gap = @slot(page), at = @wrap(gap + 1)
  while @slots[at].count != 0 {
    if @wrap(at - @home(@slots[at].page)) >= @wrap(at - gap) {
      @slots[gap] = @slots[at]
      gap = at
    }

    at = @wrap(at + 1)
  }

  @slots[gap] = free_slot
  @pages.swap_remove(position)
  @values.swap_remove(position)
}
