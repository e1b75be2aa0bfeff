// The pages that have changed since the last checkpoint, spread over the shards that change them.
import ./database { Database }
import ./draft { Draft, Image }
import ./pages
import ./records { FileId, Move, PageCount, PageId, PageNumber, PageSize, Record }
import ./schedule
import ./shard { Extent, Shard, taken_in_turn }
import ./steps { Owner, Unknowns, extent_after_all, moves_in }
import ./work { ShardCount, Work, records_in }

part buffer/changes, buffer/meeting, proofs/buffer

// How to bring a file up to date: keep its first `kept` pages, blank the rest up to `size`, and
// write these pages, which are in order. Doing that twice is the same as doing it once.
pub data FileChange { file: FileId, kept: PageCount, size: PageCount, pages: List<PageNumber> }

// Waking the other threads takes longer than a round with fewer moves than this.
const min_parallel_moves = 4

// Which shard has the parcel for an end of a move, and where.
type Holder { shard: u16, index: u32 }

pub type Buffer {
  pub readonly page_size: PageSize,
  shards: List<Shard>,
  pub readonly stored_sizes: Map<FileId, PageCount>,
  moves: List<Move> = [],  // those that `begin` has left for `finish`
} where shards.size > 0
  claim every index, shard in @shards { owns_drafts(Owner { index, of: @shards.size }, shard) }

pub fn Buffer.new(
  shards: ShardCount,
  page_size: PageSize,
  take stored_sizes: Map<FileId, PageCount>,
) -> Buffer {
  claim every stored: Database {
    if stored.page_size == page_size and stored.has_sizes(stored_sizes) {
      result.shows(stored, stored)
    }
  }

  Buffer { page_size, shards: List.filled(shards, Shard(page_size)), stored_sizes }
}

// Returns whether it holds this many pages, and they take as much memory as whole ones would.
pub fn Buffer.fills(self, pages: Int) -> Bool {
  @shards.sum(shard => shard.drafts.pages.size) >= pages and @footprint() >= pages * @page_size
}

fn Buffer.footprint(self) -> Int { @shards.sum(shard => shard.footprint) }

// Has the workers take each shard's records of some batches. Returns the stored pages that `finish`
// needs, in the order that suits the disk.
pub fn Buffer.begin(edit self, batches: [Work]) -> List<PageId> {
  require every batch in batches { batch.queues.size == @shards.size }
  proved require every batch in batches { batch.is_dealt() }

  // With `finish`, this gives what serial replay does, for any number of shards.
  claim every shown: Database {
    every stored: Database {
      if (old self).shows(shown, stored) {
        @will_show(shown.after_all(records_in(batches)), stored)
      }
    }
  }

  sizes = @stored_sizes
  count = @shards.size
  @shards.parallel_each(
    (index, edit shard) => take_share(edit shard, Owner { index, of: count }, batches, sizes)
  )
  @moves = batches.flat_map(work => work.moves)

  proof all_moves(batches)
  prove every shown: Database {
    every stored: Database {
      if (old self).shows(shown, stored) {
        @will_show(shown.after_all(records_in(batches)), stored)
      }
    }
  } by {
    shares_add_up(old self, self, records_in(batches), shown, stored)
  }

  @shards.flat_map(shard => shard.wanted.keys()).sorted_by(page => page.key())
}

fn take_share(edit shard: Shard, owner: Owner, batches: [Work], stored: Map<FileId, PageCount>) {
  proved require every batch in batches { batch.is_dealt() and batch.queues.size == owner.of }
  claim shard.has_taken(old shard, owner.share(records_in(batches), 0), stored)
  claim if owns_drafts(owner, old shard) { owns_drafts(owner, shard) }

  var first_end = 0
  for done, work in batches {
    spec earlier = records_in(batches[..done])

    invariant first_end == 2 * moves_in(earlier).size
    invariant if owns_drafts(owner, old shard) { owns_drafts(owner, shard) }
    invariant shard.has_taken(old shard, owner.share(earlier, 0), stored)

    spec before = shard
    shard.run(work.queues[owner.index], work.log, first_end, stored)
    prove records_in(batches[..done + 1]) == earlier + work.records
    proof shares_join(owner, earlier, work.records)
    proof taken_in_turn(
      old shard,
      before,
      shard,
      owner.share(earlier, 0),
      owner.share(work.records, first_end),
      stored,
    )
    first_end += 2 * work.moves.size
  }

  shard.prepare_to_meet()
}

// ## Terms for the claims

spec fn owns_drafts(owner: Owner, shard: Shard) -> Bool {
  every page in shard.drafts.pages { owner.has(page) }
}

// Whether the buffer, laid over the stored database, gives exactly this one.
pub spec fn Buffer.shows(self, shown: Database, stored: Database) -> Bool {
  opaque
  @has_sizes_of(shown, stored) and every unknowns: Unknowns {
    if identical(unknowns.stored, stored) { @holds(shown, unknowns) }
  }
}

// Whether it will, once its moves have been made.
pub spec fn Buffer.will_show(self, shown: Database, stored: Database) -> Bool {
  opaque
  @has_sizes_of(shown, stored) and any unknowns: Unknowns {
    identical(unknowns.stored, stored) and unknowns.fit_all(@moves) and @holds(shown, unknowns)
  }
}

spec fn Buffer.holds(self, shown: Database, unknowns: Unknowns) -> Bool {
  opaque
  every index, shard in @shards {
    every page: PageId {
      shard.page(page, unknowns) is some(bytes)
        and (bytes == shown.page(page) or not Owner { index, of: @shards.size }.has(page))
    }
  }
}

spec fn Buffer.has_sizes_of(self, shown: Database, stored: Database) -> Bool {
  opaque
  stored.page_size == @page_size
    and shown.page_size == @page_size
    and stored.has_sizes(@stored_sizes)
    and every file: FileId { add_up_to(@extents_of(file), shown.size(file)) }
}

spec fn Buffer.extents_of(self, file: FileId) -> [Extent] {
  @shards.map(shard => shard.extent_of(file, @stored_sizes))
}

// Every shard has seen each truncation, but only its own pages have extended the file.
spec fn add_up_to(extents: [Extent], size: Int) -> Bool {
  opaque
  (any extent in extents { extent.size == size })
    and every extent in extents { extent.size <= size and extent.kept == extents[0].kept }
}
