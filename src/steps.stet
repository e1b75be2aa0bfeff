// Terms for the claims about one shard, which sees only its own pages. None of this is compiled.
import ./database { Database, extended }
import ./draft { Draft, Image }
import ./pages
import ./records { Change, FileId, Move, PageId, PageNumber, Record }
import ./shard { Extent }

// A record as one shard sees it.
pub spec type Step =
  | change(page: PageId, change: Change)
  | end(page: PageId, number: Int, is_replaced: Bool)
  | truncate(file: FileId, keep: PageNumber)

// One of the shards.
pub data Owner { index: Size, of: Size }

pub spec fn Owner.has(self, page: PageId) -> Bool { page.spread(@of) == @index }

// The steps that it has to take for some records, the ends of whose moves are numbered from
// `first_end`.
pub spec fn Owner.share(self, records: [Record], first_end: Int) -> [Step] {
  claim every step in result {
    every page: PageId { @has(page) or not step.is_on(page) }
  }

  last = records.last() else return []
  earlier = records[..records.size - 1]
  @share(earlier, first_end) + @steps_for(last, first_end + 2 * moves_in(earlier).size)
}

pub spec fn Owner.steps_for(self, record: Record, end: Int) -> [Step] {
  match record {
    :change(page, change) => @if_owned(page, :change(page, change))
    :move(move) => {
      @if_owned(move.from, :end(move.from, end, false))
        + @if_owned(move.to, :end(move.to, end + 1, move.to_at == 0))
    }
    :truncate(file, keep) => [:truncate(file, keep)]
  }
}

pub spec fn Owner.if_owned(self, page: PageId, step: Step) -> [Step] {
  if @has(page) { [step] } else { [] }
}

pub spec fn moves_in(records: [Record]) -> [Move] {
  records.flat_map(record => if record is :move(move) { [move] } else { [] })
}

// The bytes that a shard doesn't have as it takes its steps: what's stored, and the page at each
// end of a move, before and after it. Its claims hold whatever those turn out to be.
pub spec data Unknowns { stored: Database, all_given: List<List<u8>>, all_left: List<List<u8>> }

pub spec fn Unknowns.given(self, end: Int) -> [u8] { @stored.page_or_blank(@all_given.get(end)) }

pub spec fn Unknowns.left(self, end: Int) -> [u8] {
  claim result.size == @stored.page_size

  @stored.page_or_blank(@all_left.get(end))
}

pub spec fn Unknowns.unpacked(self, image: Image) -> [u8] {
  draft.unpacked(image, @stored.page_size)
}

// The bytes that a page's draft stands for.
pub spec fn Unknowns.bytes(self, held: Draft, page: PageId) -> [u8] {
  held.page(@start(held, page))
}

pub spec fn Unknowns.start(self, held: Draft, page: PageId) -> [u8] {
  if held.base is :moved(end) { @left(end) } else { @stored.page(page) }
}

// Whether what a move leaves follows from what it's given.
pub spec fn Unknowns.fit(self, move: Move, number: Int) -> Bool {
  (from, to) = (@given(2 * number), @given(2 * number + 1))
  @left(2 * number) == pages.after_giving(from, move)
    and @left(2 * number + 1) == pages.after_receiving(to, from, move)
}

pub spec fn Unknowns.fit_all(self, moves: [Move]) -> Bool {
  opaque
  every number, move in moves { @fit(move, number) }
}

// Whether a draft stands for the page before a move, unless it's still waiting for a stored one.
pub spec fn Unknowns.is_given(self, held: Draft, end: Int) -> Bool {
  match held.base {
    :image(image) => held.over(@unpacked(image)) == @given(end)
    :moved(source) => held.over(@left(source)) == @given(end)
    :stored => true
  }
}

pub spec fn Unknowns.is_left(self, held: Draft, end: Int) -> Bool {
  held.base is :image(image) and @unpacked(image) == @left(end)
}

// A page after some steps, or none if it reaches a move with bytes other than the given ones.
pub spec fn Unknowns.after_all(self, had: List<u8>?, page: PageId, steps: [Step]) -> List<u8>? {
  last = steps.last() else return had
  @after(@after_all(had, page, steps[..steps.size - 1]), page, last)
}

pub spec fn Unknowns.after(self, had: List<u8>?, page: PageId, step: Step) -> List<u8>? {
  bytes = try had
  match step {
    :change(changed, change) if page == changed => pages.after_change(bytes, change)
    :end(moved, end, is_replaced) if page == moved => {
      if @given(end) == (if is_replaced { @stored.blank() } else { bytes }) {
        @left(end)
      } else {
        none
      }
    }
    :truncate(file, keep) if page.file == file and page.number >= keep => @stored.blank()
    else => bytes
  }
}

pub spec fn extent_after_all(had: Extent, file: FileId, steps: [Step]) -> Extent {
  last = steps.last() else return had
  extent_after(extent_after_all(had, file, steps[..steps.size - 1]), file, last)
}

pub spec fn extent_after(had: Extent, file: FileId, step: Step) -> Extent {
  match step {
    :change(page, _) | :end(page, _, _) => Extent { ..had, size: extended(had.size, file, page) }
    :truncate(cut, keep) if cut == file => Extent {
      kept: min(had.kept, keep),
      size: min(had.size, keep),
    }
    :truncate(_, _) => had
  }
}

pub spec fn Step.is_on(self, page: PageId) -> Bool {
  self is :change(it, _) | :end(it, _, _) and it == page
}

pub proof fn pages_go_in_turn(
  unknowns: Unknowns,
  had: List<u8>?,
  page: PageId,
  first: [Step],
  second: [Step],
) {
  claim unknowns.after_all(had, page, first + second)
    == unknowns.after_all(unknowns.after_all(had, page, first), page, second)

  if second.size > 0 {
    pages_go_in_turn(unknowns, had, page, first, second[..second.size - 1])
  }
}

pub proof fn extents_go_in_turn(had: Extent, file: FileId, first: [Step], second: [Step]) {
  claim extent_after_all(had, file, first + second)
    == extent_after_all(extent_after_all(had, file, first), file, second)

  if second.size > 0 {
    extents_go_in_turn(had, file, first, second[..second.size - 1])
  }
}
