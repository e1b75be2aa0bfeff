// The pages that have changed since the last checkpoint, spread over the shards that change them.
import ./database { Database }
import ./draft { Draft, Image }
import ./pages
import ./records { FileId, Move, PageCount, PageId, PageNumber, PageSize, Record }
import ./schedule
import ./shard { Extent, Shard, taken_in_turn }
import ./steps { Owner, Unknowns, extent_after_all, moves_in }
import ./work { ShardCount, Work, records_in }

part proofs/buffer

// How to bring a file up to date: keep its first `kept` pages, blank the rest up to `size`, and
// write these pages, which are in order. Doing that twice is the same as doing it once.
pub data FileChange {
  file: FileId,
  kept: PageCount,
  size: PageCount,
  pages: List<PageNumber>,
  appended: PageCount = 0,  // This many pages at its end are durable already, and are left alone.
}

// Waking the other threads takes longer than a round with fewer moves than this.
const min_parallel_moves = 4

// Which shard has the parcel for an end of a move, and where.
type Holder { shard: u16, index: u32 }

pub type Buffer {
  pub readonly page_size: PageSize,
  shards: List<Shard>,
  pub readonly stored_sizes: Map<FileId, PageCount>,
  moves: List<Move> = [],  // those that `begin` has left for `finish`
} where shards.size > 0
  claim every index, shard in @shards { owns_drafts(Owner { index, of: @shards.size }, shard) }

spec fn owns_drafts(owner: Owner, shard: Shard) -> Bool {
  every page in shard.drafts.pages { owner.has(page) }
}

// Whether the buffer, laid over the stored database, gives exactly this one.
pub spec fn Buffer.shows(self, shown: Database, stored: Database) -> Bool {
  opaque
  @has_sizes_of(shown, stored) and every unknowns: Unknowns {
    if identical(unknowns.stored, stored) { @holds(shown, unknowns) }
  }
}

// Whether it will, once its moves have been made.
pub spec fn Buffer.will_show(self, shown: Database, stored: Database) -> Bool {
  opaque
  @has_sizes_of(shown, stored) and any unknowns: Unknowns {
    identical(unknowns.stored, stored) and unknowns.fit_all(@moves) and @holds(shown, unknowns)
  }
}

spec fn Buffer.holds(self, shown: Database, unknowns: Unknowns) -> Bool {
  opaque
  every index, shard in @shards {
    every page: PageId {
      shard.page(page, unknowns) is some(bytes)
        and (bytes == shown.page(page) or not Owner { index, of: @shards.size }.has(page))
    }
  }
}

spec fn Buffer.has_sizes_of(self, shown: Database, stored: Database) -> Bool {
  opaque
  stored.page_size == @page_size
    and shown.page_size == @page_size
    and stored.has_sizes(@stored_sizes)
    and every file: FileId { add_up_to(@extents_of(file), shown.size(file)) }
}

spec fn Buffer.extents_of(self, file: FileId) -> [Extent] {
  @shards.map(shard => shard.extent_of(file, @stored_sizes))
}

// Every shard has seen each truncation, but only its own pages have extended the file.
spec fn add_up_to(extents: [Extent], size: Int) -> Bool {
  opaque
  (any extent in extents { extent.size == size })
    and every extent in extents { extent.size <= size and extent.kept == extents[0].kept }
}

pub fn Buffer.new(
  shards: ShardCount,
  page_size: PageSize,
  take stored_sizes: Map<FileId, PageCount>,
) -> Buffer {
  claim every stored: Database {
    if stored.page_size == page_size and stored.has_sizes(stored_sizes) {
      result.shows(stored, stored)
    }
  }

  Buffer { page_size, shards: List.filled(shards, Shard(page_size)), stored_sizes }
}

// Returns whether it holds this many pages, and they take as much memory as whole ones would.
pub fn Buffer.fills(self, pages: Int) -> Bool {
  @shards.sum(shard => shard.drafts.pages.size) >= pages and @footprint() >= pages * @page_size
}

fn Buffer.footprint(self) -> Int { @shards.sum(shard => shard.footprint) }

// Has the workers take each shard's records of some batches. Returns the stored pages that `finish`
// needs, in the order that suits the disk.
pub fn Buffer.begin(edit self, batches: [Work]) -> List<PageId> {
  require every batch in batches { batch.queues.size == @shards.size }
  proved require every batch in batches { batch.is_dealt() }

  // With `finish`, this gives what serial replay does, for any number of shards.
  claim every shown: Database {
    every stored: Database {
      if (old self).shows(shown, stored) {
        @will_show(shown.after_all(records_in(batches)), stored)
      }
    }
  }

  sizes = @stored_sizes
  count = @shards.size
  @shards.parallel_each(
    (index, edit shard) => take_share(edit shard, Owner { index, of: count }, batches, sizes)
  )
  @moves = batches.flat_map(work => work.moves)

  proof all_moves(batches)
  prove every shown: Database {
    every stored: Database {
      if (old self).shows(shown, stored) {
        @will_show(shown.after_all(records_in(batches)), stored)
      }
    }
  } by {
    shares_add_up(old self, self, records_in(batches), shown, stored)
  }

  @shards.flat_map(shard => shard.wanted.keys()).sorted_by(page => page.key())
}

fn take_share(edit shard: Shard, owner: Owner, batches: [Work], stored: Map<FileId, PageCount>) {
  proved require every batch in batches { batch.is_dealt() and batch.queues.size == owner.of }
  claim shard.has_taken(old shard, owner.share(records_in(batches), 0), stored)
  claim if owns_drafts(owner, old shard) { owns_drafts(owner, shard) }

  var first_end = 0
  for done, work in batches {
    spec earlier = records_in(batches[..done])

    invariant first_end == 2 * moves_in(earlier).size
    invariant if owns_drafts(owner, old shard) { owns_drafts(owner, shard) }
    invariant shard.has_taken(old shard, owner.share(earlier, 0), stored)

    spec before = shard
    shard.run(work.queues[owner.index], work.log, first_end, stored)
    prove records_in(batches[..done + 1]) == earlier + work.records
    proof shares_join(owner, earlier, work.records)
    proof taken_in_turn(
      old shard,
      before,
      shard,
      owner.share(earlier, 0),
      owner.share(work.records, first_end),
      stored,
    )
    first_end += 2 * work.moves.size
  }

  shard.prepare_to_meet()
}

pub spec fn are_stored(loaded: [(PageId, Image)], stored: Database) -> Bool {
  every (page, image) in loaded { draft.unpacked(image, stored.page_size) == stored.page(page) }
}

spec fn Buffer.is_right(self, unknowns: Unknowns) -> Bool {
  opaque
  unknowns.stored.page_size == @page_size
    and unknowns.fit_all(@moves)
    and every shard in @shards { shard.is_right(unknowns) }
}

spec fn Buffer.is_like(self, before: Buffer, unknowns: Unknowns) -> Bool {
  opaque
  @shards.size == before.shards.size
    and every k, shard in @shards { shard.is_like(before.shards[k], unknowns) }
}

// Whether each page stands for what it did before.
spec fn Buffer.has_pages_of(self, before: Buffer) -> Bool {
  every unknowns: Unknowns {
    if before.is_right(unknowns) { @is_right(unknowns) and @is_like(before, unknowns) }
  }
}

spec fn Buffer.has_extents_of(self, before: Buffer) -> Bool {
  @shards.size == before.shards.size
    and every k, shard in @shards { identical(shard.extents, before.shards[k].extents) }
}

// Makes the moves, given the pages that `begin` asked for. Returns how many times the workers met.
pub fn Buffer.finish(edit self, take loaded: List<(PageId, Image)>) -> Int {
  claim every shown: Database {
    every stored: Database {
      if (old self).will_show(shown, stored) and are_stored(loaded, stored) {
        @shows(shown, stored)
      }
    }
  }

  @supply(loaded)
  spec supplied = self
  prove every unknowns: Unknowns {
    if (old self).is_right(unknowns) and @is_like(old self, unknowns) { @is_right(unknowns) }
  }

  (rounds, holders) = @plan()
  for round in rounds {
    invariant @has_pages_of(supplied) and @has_extents_of(supplied)

    @make_moves(round, holders)
  }

  @leave_meeting()
  prove every unknowns: Unknowns {
    if (old self).is_right(unknowns) and are_stored(old loaded, unknowns.stored) {
      @is_like(old self, unknowns)
    }
  }

  prove every shown: Database {
    every stored: Database {
      if (old self).will_show(shown, stored) and are_stored(old loaded, stored) {
        @shows(shown, stored)
      }
    }
  } by {
    nothing_is_unknown(old self, self, shown, stored)
  }

  rounds.size
}

fn Buffer.supply(edit self, take loaded: List<(PageId, Image)>) {
  claim @has_extents_of(old self)
  claim every unknowns: Unknowns {
    if are_stored(loaded, unknowns.stored) { @is_like(old self, unknowns) }
  }

  for (page, image) in take loaded {
    invariant @has_extents_of(old self)
    invariant every unknowns: Unknowns {
      if are_stored(old loaded, unknowns.stored) { @is_like(old self, unknowns) }
    }

    @shards[page.spread(@shards.size)].supply(page, image)
  }
}

fn Buffer.leave_meeting(edit self) {
  claim @has_pages_of(old self) and @has_extents_of(old self)
  claim every shard in @shards { shard.parcels.is_empty() }

  @shards.parallel_each((_, edit shard) => shard.leave_meeting())
}

// Returns the numbers of each round's moves, and the holder of each end. The shards check each
// parcel as it's used, so a wrong plan would end in a panic, and not in a wrong page.
fn Buffer.plan(self) -> (List<List<Size>>, List<Holder>) {
  ends = 2 * @moves.size
  var holders = List.filled(ends, Holder { shard: 0, index: 0 })
  var sources = List<Size?>.filled(ends, none), is_awaited = List.filled(ends, false)
  for k, shard in @shards {
    for index, parcel in shard.parcels {
      holders[parcel.end] = Holder { shard: u16(k), index: u32(index) }
      is_awaited[parcel.end] = parcel.is_awaited
      if parcel.contents is :given(had) and had.base is :moved(source) {
        sources[parcel.end] = source
      }
    }
  }

  var rounds = List<List<Size>>()
  for number, planned in schedule.plan(sources, is_awaited) {
    round = planned else continue
    rounds.grow_to(round + 1, [])
    rounds[round].push(number)
  }

  (rounds, holders)
}

type Job { number: Size, move: Move, from: Draft, to: Draft }

spec fn Job.is_ready(self, unknowns: Unknowns) -> Bool {
  opaque
  unknowns.fit(@move, @number)
    and unknowns.is_given(@from, 2 * @number)
    and unknowns.is_given(@to, 2 * @number + 1)
}

spec fn Job.is_made(self, unknowns: Unknowns) -> Bool {
  opaque
  unknowns.is_left(@from, 2 * @number) and unknowns.is_left(@to, 2 * @number + 1)
}

fn Job.make(edit self, page_size: PageSize) {
  claim every unknowns: Unknowns {
    if unknowns.stored.page_size == page_size and (old self).is_ready(unknowns) {
      @is_made(unknowns)
    }
  }

  draft.move(edit @from, edit @to, @move, page_size)
  spec blank = repeated_byte(0, page_size)
  prove @from.page(blank) == pages.after_giving((old @from).page(blank), @move)
  prove @to.page(blank)
    == pages.after_receiving((old @to).page(blank), (old @from).page(blank), @move)
}

fn Buffer.make_moves(edit self, numbers: [Size], holders: [Holder]) {
  claim @has_pages_of(old self) and @has_extents_of(old self)

  var jobs = @take_jobs(numbers, holders)
  make_all(edit jobs, @page_size)
  @put_back(jobs, holders)  // This is where the workers meet.
}

fn Buffer.take_jobs(edit self, numbers: [Size], holders: [Holder]) -> List<Job> {
  claim @has_pages_of(old self) and @has_extents_of(old self)
  claim every job in result {
    every unknowns: Unknowns {
      if (old self).is_right(unknowns) { job.is_ready(unknowns) }
    }
  }

  var jobs = List<Job>()
  jobs.reserve(numbers.size)
  for number in numbers {
    invariant @has_pages_of(old self) and @has_extents_of(old self)
    invariant every job in jobs {
      every unknowns: Unknowns {
        if (old self).is_right(unknowns) { job.is_ready(unknowns) }
      }
    }

    from = @take_draft(2 * number, holders)
    to = @take_draft(2 * number + 1, holders)
    jobs.push(Job { number, move: @moves[number], from, to })
  }

  jobs
}

fn make_all(edit jobs: [Job], page_size: PageSize) {
  claim every i, job in jobs {
    every unknowns: Unknowns {
      if unknowns.stored.page_size == page_size and (old jobs)[i].is_ready(unknowns) {
        job.is_made(unknowns)
      }
    }
  }

  if jobs.size < min_parallel_moves {
    for edit job in jobs { job.make(page_size) }
  } else {
    jobs.parallel_each((_, edit job) => job.make(page_size))
  }
}

fn Buffer.put_back(edit self, take jobs: List<Job>, holders: [Holder]) {
  claim @has_extents_of(old self)
  claim every unknowns: Unknowns {
    if (old self).is_right(unknowns) and are_made(jobs, unknowns) {
      @is_right(unknowns) and @is_like(old self, unknowns)
    }
  }

  for job in take jobs {
    invariant every unknowns: Unknowns {
      if (old self).is_right(unknowns) and are_made(old jobs, unknowns) {
        @is_right(unknowns) and @is_like(old self, unknowns)
      }
    }

    @put_image(2 * job.number, take job.from, holders)
    @put_image(2 * job.number + 1, take job.to, holders)
  }
}

spec fn are_made(jobs: [Job], unknowns: Unknowns) -> Bool {
  every job in jobs { job.is_made(unknowns) }
}

// Takes the draft at an end of a move, with what an earlier move left for it.
fn Buffer.take_draft(edit self, end: Size, holders: [Holder]) -> Draft {
  claim @has_pages_of(old self) and @has_extents_of(old self)
  claim every unknowns: Unknowns {
    if (old self).is_right(unknowns) { unknowns.is_given(result, end) }
  }

  var taken = @shards[holders[end].shard].take_given(holders[end].index, end)
  prove @has_pages_of(old self)
  if taken.base is :moved(source) {
    taken.base = :image(@shards[holders[source].shard].take_left(holders[source].index, source))
  }

  taken
}

fn Buffer.put_image(edit self, end: Size, take made: Draft, holders: [Holder]) {
  claim @has_extents_of(old self)
  claim every unknowns: Unknowns {
    if (old self).is_right(unknowns) and unknowns.is_left(made, end) {
      @is_right(unknowns) and @is_like(old self, unknowns)
    }
  }

  :image(image) = take made.base else panic("a move leaves images")
  @shards[holders[end].shard].put_left(holders[end].index, end, image)
}

// ## Checkpoints

pub fn Buffer.changes(self) -> List<FileChange> {
  // They have all that differs from what's stored.
  claim every shown: Database {
    every stored: Database {
      if @shows(shown, stored) { are_all_changes(result, stored, shown) }
    }
  }

  claim @is_listed_in(result)
  claim every change in result { change.pages.is_sorted() }

  var changes = Map<FileId, FileChange>()
  for done, shard in @shards {
    invariant every file: FileId { is_change_of(@shards[..done], file, changes.get(file)) }

    spec before = changes
    add_extents(edit changes, shard.extents)
    add_pages(edit changes, shard.drafts.pages)
    prove every file: FileId { is_change_of(@shards[..done + 1], file, changes.get(file)) } by {
      prove is_change_of(@shards[..done], file, before.get(file))
    }
  }

  var files = changes.values()
  prove @is_listed_in(files)
  sort_pages(edit files)
  prove @is_listed_in(files)
  prove every shown: Database {
    every stored: Database {
      if @shows(shown, stored) { are_all_changes(files, stored, shown) }
    }
  } by {
    nothing_is_left_out(self, files, shown, stored)
  }

  files
}

// Every shard has seen each truncation, but only its own pages have extended the file.
fn add_extents(edit changes: Map<FileId, FileChange>, extents: Map<FileId, Extent>) {
  claim every file: FileId {
    changes.get(file) == with_extent((old changes).get(file), file, extents.get(file))
  }

  for file, extent in extents {
    invariant every id: FileId {
      changes.get(id) == with_extent(
        (old changes).get(id),
        id,
        if _rest.has(id) { none } else { extents.get(id) },
      )
    }

    edit change =
      changes.get_or_insert(file, FileChange { file, kept: extent.kept, size: 0, pages: [] })
    change.size = max(change.size, extent.size)
  }
}

fn add_pages(edit changes: Map<FileId, FileChange>, changed: [PageId]) {
  claim every file: FileId {
    has_added(changes.get(file), (old changes).get(file), file, changed)
  }

  for done, page in changed {
    invariant every file: FileId {
      has_added(changes.get(file), (old changes).get(file), file, changed[..done])
    }

    changes[page.file].pages.push(page.number)
  }
}

fn sort_pages(edit files: [FileChange]) {
  claim every i, change in files { change.is_in_order((old files)[i]) }

  files.parallel_each((_, edit change) => change.sort())
}

fn FileChange.sort(edit self) {
  claim @is_in_order(old self)

  @pages.sort_by_int(number => number)
}

// Returns each file's length once these changes have been made.
pub fn sizes_after(
  files: [FileChange],
  take sizes: Map<FileId, PageCount>,
) -> Map<FileId, PageCount> {
  claim every from: Database {
    every to: Database {
      if from.has_sizes(sizes) and are_all_changes(files, from, to) { to.has_sizes(result) }
    }
  }

  for done, change in files {
    invariant every file: FileId {
      (any it in files[..done] { it.file == file and sizes.get(file) == it.size })
        or (sizes.get(file) == (old sizes).get(file)
          and every it in files[..done] { it.file != file })
    }

    sizes[change.file] = change.size
  }

  sizes
}

// Whether these changes take one database to another, given the bytes of the pages that they list.
pub spec fn are_all_changes(files: [FileChange], from: Database, to: Database) -> Bool {
  opaque
  to.page_size == from.page_size
    and (every change in files { change.leads(from, to) })
    and (every file: FileId { is_listed(file, files) or to.size(file) == from.size(file) })
    and every page: PageId {
      is_listed(page.file, files) or to.page(page) == from.page(page)
    }
}

spec fn is_listed(file: FileId, files: [FileChange]) -> Bool {
  any change in files { change.file == file }
}

spec fn FileChange.leads(self, from: Database, to: Database) -> Bool {
  opaque
  @kept <= @size and @size == to.size(@file) and every number: PageNumber {
    page = PageId { file: @file, number }
    if @pages.has(number) {
      number < @size
    } else {
      to.page(page) == if number < @kept { from.page(page) } else { from.blank() }
    }
  }
}

// Whether the changes list just the pages that have drafts.
spec fn Buffer.is_listed_in(self, files: [FileChange]) -> Bool {
  (every change in files { is_change_of(@shards, change.file, change) })
    and every file: FileId { is_listed(file, files) or is_change_of(@shards, file, none) }
}

spec fn is_change_of(shards: [Shard], file: FileId, listed: FileChange?) -> Bool {
  opaque
  change = listed else return every shard in shards { not shard.extents.has(file) }
  change.file == file
    and (any shard in shards { shard.extents.get(file)?.kept == change.kept })
    and (any shard in shards { shard.extents.get(file)?.size == change.size })
    and (every shard in shards { (shard.extents.get(file)?.size else 0) <= change.size })
    and every number: PageNumber {
      change.pages.has(number)
        == any shard in shards { shard.drafts.pages.has(PageId { file, number }) }
    }
}

// Brings a page up to date, if it has changed or isn't among those that are kept.
pub fn Buffer.update(self, page: PageId, edit bytes: [u8]) {
  require bytes.size == @page_size
  claim every shown: Database {
    every stored: Database {
      every change: FileChange {
        is_given = page.number >= change.kept
          or (change.pages.has(page.number) and old bytes == stored.page(page))
        if @shows(shown, stored) and is_change_of(@shards, page.file, change) and is_given {
          bytes == shown.page(page)
        }
      }
    }
  } by {
    page_is_shown(self, page, change, shown, stored)
  }

  match @shards[page.spread(@shards.size)].drafts.get(page) {
    some(held) => held.render(edit bytes)
    none => bytes.fill(0)
  }
}
