part of shard

spec fn Shard.has_pages_of(self, before: Shard, stored: Map<FileId, PageCount>) -> Bool {
  every page: PageId {
    every unknowns: Unknowns {
      if unknowns.stored.has_sizes(stored) { @page(page, unknowns) == before.page(page, unknowns) }
    }
  }
}

// Whether a page has a draft at this position, and is otherwise as it was.
spec fn Shard.has_found(
  self,
  before: Shard,
  page: PageId,
  position: Int,
  stored: Map<FileId, PageCount>,
) -> Bool {
  @drafts.pages.get(position) == page
    and (@drafts.pages == before.drafts.pages or @drafts.pages == before.drafts.pages + [page])
    and @has_pages_of(before, stored)
    and every file: FileId {
      had = before.extent_of(file, stored)
      @extent_of(file, stored) == Extent { ..had, size: database.extended(had.size, file, page) }
    }
}

spec fn Shard.has_changed_draft(self, before: Shard, step: Step) -> Bool {
  @drafts.pages == before.drafts.pages
    and identical(@extents, before.extents)
    and every page: PageId {
      every unknowns: Unknowns {
        @page(page, unknowns) == unknowns.after(before.page(page, unknowns), page, step)
      }
    }
}

spec fn Shard.has_changed_drafts(self, before: Shard, taken: [Step]) -> Bool {
  @drafts.pages == before.drafts.pages
    and identical(@extents, before.extents)
    and every page: PageId {
      every unknowns: Unknowns {
        @page(page, unknowns) == unknowns.after_all(before.page(page, unknowns), page, taken)
      }
    }
}

// Whether some changes and moves stand for these steps.
spec fn is_group(group: [Entry], ends: [End], log: [u8], first_end: Int, taken: [Step]) -> Bool {
  taken.size == group.size and every i, entry in group {
    operands = entry.operands_in(log)
    if entry.is_change() {
      is_one_change(entry.tag, operands)
        and taken[i] == :change(entry.page, change_of(entry.tag, operands))
    } else {
      entry.is_move()
        and ends.get(group[..i].count(it => it.is_move())) is some(end)
        and taken[i] == :end(entry.page, first_end + end.number, end.is_replaced)
    }
  }
}

proof fn is_group_in_queue(queue: Queue, log: [u8], first_end: Int, from: Int, to: Int) {
  require queue.is_in(log), 0 <= from <= to <= queue.entries.size
  require every at in queue.truncations { at < from or at >= to }

  spec ends_done = queue.entries[..from].count(it => it.is_move())
  claim ends_done <= queue.ends.size
  claim is_group(
    queue.entries[from..to],
    queue.ends[ends_done..],
    log,
    first_end,
    queue.steps(log, first_end)[from..to],
  )
}

proof fn one_draft_changed(before: Shard, after: Shard, position: Int, change: Change) {
  require 0 <= position < before.drafts.pages.size, after.drafts.pages == before.drafts.pages
  require after.page_size == before.page_size,
    after.parcels == before.parcels,
    identical(after.extents, before.extents)
  require every i, held in after.drafts.values { i == position or held == before.drafts.values[i] }
  require after.drafts.values[position].has_added(
    before.drafts.values[position],
    change,
    before.page_size,
  )
  claim after.has_changed_draft(before, :change(before.drafts.pages[position], change))
}

pub proof fn taken_in_turn(
  start: Shard,
  middle: Shard,
  end: Shard,
  first: [Step],
  second: [Step],
  stored: Map<FileId, PageCount>,
) {
  require middle.has_taken(start, first, stored), end.has_taken(middle, second, stored)
  claim end.has_taken(start, first + second, stored)

  prove every file: FileId {
    end.extent_of(file, stored)
      == extent_after_all(start.extent_of(file, stored), file, first + second)
  } by {
    steps.extents_go_in_turn(start.extent_of(file, stored), file, first, second)
  }
}

proof fn one_more_parcel(parcels: [Parcel], parcel: Parcel) {
  claim every page: PageId {
    every unknowns: Unknowns {
      are_right(parcels + [parcel], page, unknowns)
        == (are_right(parcels, page, unknowns)
          and (parcel.page != page or parcel.is_right(unknowns)))
    }
  }
}

spec fn Shard.is_waiting_for(self, parcel: Parcel) -> Bool {
  @drafts.value_of(parcel.page)?.base is some(:moved(end)) and end == parcel.end
}

proof fn one_parcel_changed(before: Shard, after: Shard, index: Int) {
  require 0 <= index < before.parcels.size, after.parcels.size == before.parcels.size
  require every i, parcel in after.parcels { i == index or parcel == before.parcels[i] }
  require after.parcels[index].page == before.parcels[index].page
  require after.page_size == before.page_size,
    identical(after.drafts, before.drafts),
    identical(after.extents, before.extents)
  claim every unknowns: Unknowns {
    if after.parcels[index].is_right(unknowns) == before.parcels[index].is_right(unknowns) {
      after.is_like(before, unknowns)
    }
  }

  claim every unknowns: Unknowns {
    before.parcels[index].is_right(unknowns) or not before.is_right(unknowns)
  }

  prove every unknowns: Unknowns {
    before.parcels[index].is_right(unknowns)
      or before.page(before.parcels[index].page, unknowns) is none
  }
}

proof fn one_draft_replaced(before: Shard, after: Shard, page: PageId) {
  require after.page_size == before.page_size,
    after.parcels == before.parcels,
    identical(after.extents, before.extents)
  require after.drafts.pages == before.drafts.pages
  require every i, other in after.drafts.pages {
    other == page or after.drafts.values[i] == before.drafts.values[i]
  }

  claim every unknowns: Unknowns {
    if before.drafts.value_of(page) is some(had)
        and after.drafts.value_of(page) is some(held)
        and unknowns.bytes(held, page) == unknowns.bytes(had, page) {
      after.is_like(before, unknowns)
    }
  }
}

// With no parcels, no page depends on a move.
pub proof fn ignores_moves(shard: Shard, one: Unknowns, other: Unknowns) {
  require shard.parcels.is_empty(), identical(one.stored, other.stored)
  claim every page: PageId { shard.page(page, one) == shard.page(page, other) }
}
