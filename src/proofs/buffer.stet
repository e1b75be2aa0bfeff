// Why the shards' work adds up to serial replay's. Each shard's claims hold for any unknowns, so
// take those that serial replay would meet. The meeting then works out just those.
part of buffer

spec fn Buffer.has_taken(self, before: Buffer, all: [Record]) -> Bool {
  @shards.size == before.shards.size
    and @page_size == before.page_size
    and identical(@stored_sizes, before.stored_sizes)
    and @moves == moves_in(all)
    and (every move in @moves { move.from != move.to })
    and every index, shard in @shards {
      shard.has_taken(
        before.shards[index],
        Owner { index, of: @shards.size }.share(all, 0),
        @stored_sizes,
      )
    }
}

proof fn all_moves(batches: [Work]) {
  require every batch in batches { batch.is_dealt() }
  claim batches.flat_map(work => work.moves) == moves_in(records_in(batches))
  claim every move in moves_in(records_in(batches)) { move.from != move.to }

  if batches.size > 0 { all_moves(batches[..batches.size - 1]) }
}

proof fn shares_join(owner: Owner, first: [Record], second: [Record]) {
  claim owner.share(first + second, 0)
    == owner.share(first, 0) + owner.share(second, 2 * moves_in(first).size)

  if second.size > 0 { shares_join(owner, first, second[..second.size - 1]) }
}

// The pages at the ends of each move, as serial replay has them.
spec fn unknowns_of(stored: Database, start: Database, all: [Record]) -> Unknowns {
  claim identical(result.stored, stored)
  claim result.all_given.size == 2 * moves_in(all).size
    and result.all_left.size == 2 * moves_in(all).size

  last = all.last() else return Unknowns { stored, all_given: [], all_left: [] }
  earlier = unknowns_of(stored, start, all[..all.size - 1])
  :move(move) = last else return earlier
  before = start.after_all(all[..all.size - 1])
  Unknowns {
    stored,
    all_given: earlier.all_given + [before.page(move.from), given_to(before, move)],
    all_left: earlier.all_left
      + [before.page_after(last, move.from), before.page_after(last, move.to)],
  }
}

spec fn given_to(before: Database, move: Move) -> [u8] {
  if move.to_at == 0 { before.blank() } else { before.page(move.to) }
}

// Whether the unknowns are serial replay's for these records, whatever comes after them.
spec fn follow(unknowns: Unknowns, start: Database, all: [Record]) -> Bool {
  last = all.last() else return true
  earlier = all[..all.size - 1]
  follow(unknowns, start, earlier)
    and follow_one(unknowns, start.after_all(earlier), last, 2 * moves_in(earlier).size)
}

spec fn follow_one(unknowns: Unknowns, before: Database, record: Record, end: Int) -> Bool {
  :move(move) = record else return true
  move.from != move.to
    and unknowns.given(end) == before.page(move.from)
    and unknowns.given(end + 1) == given_to(before, move)
    and unknowns.left(end) == before.page_after(record, move.from)
    and unknowns.left(end + 1) == before.page_after(record, move.to)
}

proof fn unknowns_follow(unknowns: Unknowns, start: Database, all: [Record]) {
  require unknowns.stored.page_size == start.page_size
  require unknowns_of(unknowns.stored, start, all).all_given.is_prefix_of(unknowns.all_given)
  require unknowns_of(unknowns.stored, start, all).all_left.is_prefix_of(unknowns.all_left)
  require every move in moves_in(all) { move.from != move.to }
  claim follow(unknowns, start, all)

  if all.size > 0 { unknowns_follow(unknowns, start, all[..all.size - 1]) }
}

proof fn moves_fit(unknowns: Unknowns, start: Database, all: [Record]) {
  require follow(unknowns, start, all)
  claim unknowns.fit_all(moves_in(all))

  if all.last() is some(last) {
    earlier = all[..all.size - 1]
    moves_fit(unknowns, start, earlier)
  }
}

proof fn share_gives_page(
  unknowns: Unknowns,
  start: Database,
  all: [Record],
  owner: Owner,
  page: PageId,
  had: [u8],
) {
  require unknowns.stored.page_size == start.page_size, follow(unknowns, start, all)
  require had == start.page(page) or not owner.has(page)
  claim unknowns.after_all(had, page, owner.share(all, 0)) is some(bytes)
    and (bytes == start.after_all(all).page(page) or not owner.has(page))

  if all.last() is some(last) {
    earlier = all[..all.size - 1]
    end = 2 * moves_in(earlier).size
    share_gives_page(unknowns, start, earlier, owner, page, had)
    steps.pages_go_in_turn(unknowns, had, page, owner.share(earlier, 0), owner.steps_for(last, end))
    if unknowns.after_all(had, page, owner.share(earlier, 0)) is some(bytes) {
      steps_give_page(unknowns, start.after_all(earlier), last, end, owner, page, bytes)
    }
  }
}

proof fn steps_give_page(
  unknowns: Unknowns,
  before: Database,
  record: Record,
  end: Int,
  owner: Owner,
  page: PageId,
  had: [u8],
) {
  require unknowns.stored.page_size == before.page_size, follow_one(unknowns, before, record, end)
  require had == before.page(page) or not owner.has(page)
  claim unknowns.after_all(had, page, owner.steps_for(record, end)) is some(bytes)
    and (bytes == before.page_after(record, page) or not owner.has(page))

  unfold unknowns.after_all(had, page, owner.steps_for(record, end)) 3
}

spec fn after_shares(extents: [Extent], file: FileId, all: [Record]) -> [Extent] {
  opaque

  require extents.size <= 1 << 48
  claim result.size == extents.size
  claim every index, had in extents {
    result[index] == extent_after_all(had, file, Owner { index, of: extents.size }.share(all, 0))
  }

  range_list(0, extents.size).map(
    index => extent_after_all(extents[index], file, Owner { index, of: extents.size }.share(all, 0))
  )
}

proof fn shares_give_size(extents: [Extent], start: Database, all: [Record], file: FileId) {
  require extents.size <= 1 << 48, add_up_to(extents, start.size(file))
  claim add_up_to(after_shares(extents, file, all), start.after_all(all).size(file))

  if all.last() is some(last) {
    earlier = all[..all.size - 1]
    end = 2 * moves_in(earlier).size
    (before, after) = (after_shares(extents, file, earlier), after_shares(extents, file, all))
    shares_give_size(extents, start, earlier, file)
    prove every index, had in before {
      after[index]
        == extent_after_all(had, file, Owner { index, of: before.size }.steps_for(last, end))
    } by {
      owner = Owner { index, of: before.size }
      steps.extents_go_in_turn(
        extents[index],
        file,
        owner.share(earlier, 0),
        owner.steps_for(last, end),
      )
    }

    steps_give_size(before, after, start.after_all(earlier), last, end, file)
  }
}

proof fn steps_give_size(
  before: [Extent],
  after: [Extent],
  start: Database,
  record: Record,
  end: Int,
  file: FileId,
) {
  require after.size == before.size, before.size <= 1 << 48, add_up_to(before, start.size(file))
  require every index, had in before {
    after[index]
      == extent_after_all(had, file, Owner { index, of: before.size }.steps_for(record, end))
  }

  claim add_up_to(after, start.size_after(record, file))

  prove every index, had in before {
    after[index] == extent_after_record(had, file, Owner { index, of: before.size }, record)
  } by {
    unfold extent_after_all(had, file, Owner { index, of: before.size }.steps_for(record, end)) 3
  }

  if record is :change(page, _) {
    prove page.file != file or after[page.spread(before.size)].size > page.number
  }

  if record is :move(move) {
    prove move.from.file != file or after[move.from.spread(before.size)].size > move.from.number
    prove move.to.file != file or after[move.to.spread(before.size)].size > move.to.number
  }
}

spec fn extent_after_record(had: Extent, file: FileId, owner: Owner, record: Record) -> Extent {
  match record {
    :change(page, _) => extended_by(had, file, owner, page)
    :move(move) => extended_by(extended_by(had, file, owner, move.from), file, owner, move.to)
    :truncate(cut, keep) => steps.extent_after(had, file, :truncate(cut, keep))
  }
}

spec fn extended_by(had: Extent, file: FileId, owner: Owner, page: PageId) -> Extent {
  if owner.has(page) {
    Extent { ..had, size: database.extended(had.size, file, page) }
  } else {
    had
  }
}

proof fn shares_add_up(
  before: Buffer,
  after: Buffer,
  all: [Record],
  shown: Database,
  stored: Database,
) {
  require before.shows(shown, stored), after.has_taken(before, all)
  claim after.will_show(shown.after_all(all), stored)

  unknowns = unknowns_of(stored, shown, all)
  unknowns_follow(unknowns, shown, all)
  moves_fit(unknowns, shown, all)
  pages_add_up(before, after, all, shown, unknowns)
  prove every file: FileId {
    add_up_to(after.extents_of(file), shown.after_all(all).size(file))
  } by {
    prove after.extents_of(file) == after_shares(before.extents_of(file), file, all)
    shares_give_size(before.extents_of(file), shown, all, file)
  }
}

proof fn pages_add_up(
  before: Buffer,
  after: Buffer,
  all: [Record],
  shown: Database,
  unknowns: Unknowns,
) {
  require before.holds(shown, unknowns), after.has_taken(before, all), follow(unknowns, shown, all)
  require unknowns.stored.page_size == shown.page_size,
    unknowns.stored.has_sizes(after.stored_sizes)
  claim after.holds(shown.after_all(all), unknowns)

  prove every index, shard in after.shards {
    every page: PageId {
      shard.page(page, unknowns) is some(bytes)
        and (bytes == shown.after_all(all).page(page)
          or not Owner { index, of: after.shards.size }.has(page))
    }
  } by {
    if before.shards[index].page(page, unknowns) is some(had) {
      share_gives_page(unknowns, shown, all, Owner { index, of: after.shards.size }, page, had)
    }
  }
}

proof fn nothing_is_unknown(before: Buffer, after: Buffer, shown: Database, stored: Database) {
  require before.will_show(shown, stored), after.has_extents_of(before)
  require after.page_size == before.page_size, identical(after.stored_sizes, before.stored_sizes)
  require every shard in after.shards { shard.parcels.is_empty() }
  require every unknowns: Unknowns {
    if identical(unknowns.stored, stored) and before.is_right(unknowns) {
      after.is_like(before, unknowns)
    }
  }

  claim after.shows(shown, stored)

  prove every file: FileId { after.extents_of(file) == before.extents_of(file) }
  prove every met: Unknowns {
    every other: Unknowns {
      if identical(met.stored, stored)
          and identical(other.stored, stored)
          and met.fit_all(before.moves)
          and before.holds(shown, met) {
        after.holds(shown, other)
      }
    }
  } by {
    prove before.is_right(met)
    prove after.holds(shown, met)
    prove every each in after.shards {
      every page: PageId { each.page(page, met) == each.page(page, other) }
    } by {
      shard.ignores_moves(each, met, other)
    }
  }
}

// ## Checkpoints

spec fn with_extent(had: FileChange?, file: FileId, extent: Extent?) -> FileChange? {
  Extent { kept, size } = extent else return had
  change = had else FileChange { file, kept, size, pages: [] }
  FileChange { ..change, size: max(change.size, size) }
}

spec fn has_added(now: FileChange?, before: FileChange?, file: FileId, changed: [PageId]) -> Bool {
  had = before else return now is none
  now is some(change)
    and change == FileChange { ..had, pages: change.pages }
    and every number: PageNumber {
      change.pages.has(number) == (had.pages.has(number) or changed.has(PageId { file, number }))
    }
}

spec fn FileChange.is_in_order(self, before: FileChange) -> Bool {
  @pages.is_sorted()
    and self == FileChange { ..before, pages: @pages }
    and every number: PageNumber { @pages.has(number) == before.pages.has(number) }
}

proof fn extent_is_shown(buffer: Buffer, change: FileChange, shown: Database, stored: Database) {
  require buffer.shows(shown, stored), is_change_of(buffer.shards, change.file, change)
  claim change.size == shown.size(change.file)
  claim every shard in buffer.shards {
    shard.extent_of(change.file, buffer.stored_sizes).kept == change.kept
  }

  extents = buffer.extents_of(change.file)
  prove add_up_to(extents, shown.size(change.file))
}

proof fn page_is_shown(
  buffer: Buffer,
  page: PageId,
  change: FileChange,
  shown: Database,
  stored: Database,
) {
  require buffer.shows(shown, stored), is_change_of(buffer.shards, page.file, change)

  spec owner = buffer.shards[page.spread(buffer.shards.size)]
  claim change.pages.has(page.number) == owner.drafts.pages.has(page)
  claim match owner.drafts.value_of(page) {
    some(held) => (held.base is :moved(_) or shown.page(page) == held.page(stored.page(page)))
      and (held.base is not :stored or page.number < change.kept)
    none => shown.page(page)
      == if page.number < change.kept { stored.page(page) } else { stored.blank() }
  }

  extent_is_shown(buffer, change, shown, stored)
  owner_has_page(buffer, page, shown, stored)
}

proof fn owner_has_page(buffer: Buffer, page: PageId, shown: Database, stored: Database) {
  require buffer.shows(shown, stored)

  spec unknowns = Unknowns { stored, all_given: [], all_left: [] }
  claim buffer.shards[page.spread(buffer.shards.size)].page(page, unknowns) == shown.page(page)
}

proof fn nothing_is_left_out(
  buffer: Buffer,
  files: [FileChange],
  shown: Database,
  stored: Database,
) {
  require buffer.shows(shown, stored), buffer.is_listed_in(files)
  claim are_all_changes(files, stored, shown)

  prove every change in files { change.leads(stored, shown) } by {
    change_leads(buffer, change, shown, stored)
  }

  prove every page: PageId {
    if is_change_of(buffer.shards, page.file, none) {
      shown.size(page.file) == stored.size(page.file) and shown.page(page) == stored.page(page)
    }
  } by {
    owner_has_page(buffer, page, shown, stored)
    prove add_up_to(buffer.extents_of(page.file), shown.size(page.file))
  }
}

proof fn change_leads(buffer: Buffer, change: FileChange, shown: Database, stored: Database) {
  require buffer.shows(shown, stored), is_change_of(buffer.shards, change.file, change)
  claim change.leads(stored, shown)

  extent_is_shown(buffer, change, shown, stored)
  prove every number in change.pages { number < change.size }
  prove every number: PageNumber {
    page = PageId { file: change.file, number }
    change.pages.has(number)
      or shown.page(page) == if number < change.kept { stored.page(page) } else { stored.blank() }
  } by {
    page_is_shown(buffer, PageId { file: change.file, number }, change, shown, stored)
  }
}
