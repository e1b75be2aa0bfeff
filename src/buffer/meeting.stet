// Makes a window's moves, in rounds, once every shard has taken its records.
part of buffer

// Makes the moves, given the pages that `begin` asked for. Returns how many times the workers met.
pub fn Buffer.finish(edit self, take loaded: List<(PageId, Image)>) -> Int {
  claim every shown: Database {
    every stored: Database {
      if (old self).will_show(shown, stored) and are_stored(loaded, stored) {
        @shows(shown, stored)
      }
    }
  }

  @supply(loaded)
  spec supplied = self
  prove every unknowns: Unknowns {
    if (old self).is_right(unknowns) and @is_like(old self, unknowns) { @is_right(unknowns) }
  }

  (rounds, holders) = @plan()
  for round in rounds {
    invariant @has_pages_of(supplied) and @has_extents_of(supplied)

    @make_moves(round, holders)
  }

  @leave_meeting()
  prove every unknowns: Unknowns {
    if (old self).is_right(unknowns) and are_stored(old loaded, unknowns.stored) {
      @is_like(old self, unknowns)
    }
  }

  prove every shown: Database {
    every stored: Database {
      if (old self).will_show(shown, stored) and are_stored(old loaded, stored) {
        @shows(shown, stored)
      }
    }
  } by {
    nothing_is_unknown(old self, self, shown, stored)
  }

  rounds.size
}

fn Buffer.supply(edit self, take loaded: List<(PageId, Image)>) {
  claim @has_extents_of(old self)
  claim every unknowns: Unknowns {
    if are_stored(loaded, unknowns.stored) { @is_like(old self, unknowns) }
  }

  for (page, image) in take loaded {
    invariant @has_extents_of(old self)
    invariant every unknowns: Unknowns {
      if are_stored(old loaded, unknowns.stored) { @is_like(old self, unknowns) }
    }

    @shards[page.spread(@shards.size)].supply(page, image)
  }
}

fn Buffer.leave_meeting(edit self) {
  claim @has_pages_of(old self) and @has_extents_of(old self)
  claim every shard in @shards { shard.parcels.is_empty() }

  @shards.parallel_each((_, edit shard) => shard.leave_meeting())
}

// Returns the numbers of each round's moves, and the holder of each end. The shards check each
// parcel as it's used, so a wrong plan would end in a panic, and not in a wrong page.
fn Buffer.plan(self) -> (List<List<Size>>, List<Holder>) {
  ends = 2 * @moves.size
  var holders = List.filled(ends, Holder { shard: 0, index: 0 })
  var sources = List<Size?>.filled(ends, none), is_awaited = List.filled(ends, false)
  for k, shard in @shards {
    for index, parcel in shard.parcels {
      holders[parcel.end] = Holder { shard: u16(k), index: u32(index) }
      is_awaited[parcel.end] = parcel.is_awaited
      if parcel.contents is :given(had) and had.base is :moved(source) {
        sources[parcel.end] = source
      }
    }
  }

  var rounds = List<List<Size>>()
  for number, planned in schedule.plan(sources, is_awaited) {
    round = planned else continue
    rounds.grow_to(round + 1, [])
    rounds[round].push(number)
  }

  (rounds, holders)
}

type Job { number: Size, move: Move, from: Draft, to: Draft }

fn Job.make(edit self, page_size: PageSize) {
  claim every unknowns: Unknowns {
    if unknowns.stored.page_size == page_size and (old self).is_ready(unknowns) {
      @is_made(unknowns)
    }
  }

  draft.move(edit @from, edit @to, @move, page_size)
  spec blank = repeated_byte(0, page_size)
  prove @from.page(blank) == pages.after_giving((old @from).page(blank), @move)
  prove @to.page(blank)
    == pages.after_receiving((old @to).page(blank), (old @from).page(blank), @move)
}

fn Buffer.make_moves(edit self, numbers: [Size], holders: [Holder]) {
  claim @has_pages_of(old self) and @has_extents_of(old self)

  var jobs = @take_jobs(numbers, holders)
  make_all(edit jobs, @page_size)
  @put_back(jobs, holders)  // This is where the workers meet.
}

fn Buffer.take_jobs(edit self, numbers: [Size], holders: [Holder]) -> List<Job> {
  claim @has_pages_of(old self) and @has_extents_of(old self)
  claim every job in result {
    every unknowns: Unknowns {
      if (old self).is_right(unknowns) { job.is_ready(unknowns) }
    }
  }

  var jobs = List<Job>()
  jobs.reserve(numbers.size)
  for number in numbers {
    invariant @has_pages_of(old self) and @has_extents_of(old self)
    invariant every job in jobs {
      every unknowns: Unknowns {
        if (old self).is_right(unknowns) { job.is_ready(unknowns) }
      }
    }

    from = @take_draft(2 * number, holders)
    to = @take_draft(2 * number + 1, holders)
    jobs.push(Job { number, move: @moves[number], from, to })
  }

  jobs
}

fn make_all(edit jobs: [Job], page_size: PageSize) {
  claim every i, job in jobs {
    every unknowns: Unknowns {
      if unknowns.stored.page_size == page_size and (old jobs)[i].is_ready(unknowns) {
        job.is_made(unknowns)
      }
    }
  }

  if jobs.size < min_parallel_moves {
    for edit job in jobs { job.make(page_size) }
  } else {
    jobs.parallel_each((_, edit job) => job.make(page_size))
  }
}

fn Buffer.put_back(edit self, take jobs: List<Job>, holders: [Holder]) {
  claim @has_extents_of(old self)
  claim every unknowns: Unknowns {
    if (old self).is_right(unknowns) and are_made(jobs, unknowns) {
      @is_right(unknowns) and @is_like(old self, unknowns)
    }
  }

  for job in take jobs {
    invariant every unknowns: Unknowns {
      if (old self).is_right(unknowns) and are_made(old jobs, unknowns) {
        @is_right(unknowns) and @is_like(old self, unknowns)
      }
    }

    @put_image(2 * job.number, take job.from, holders)
    @put_image(2 * job.number + 1, take job.to, holders)
  }
}

// Takes the draft at an end of a move, with what an earlier move left for it.
fn Buffer.take_draft(edit self, end: Size, holders: [Holder]) -> Draft {
  claim @has_pages_of(old self) and @has_extents_of(old self)
  claim every unknowns: Unknowns {
    if (old self).is_right(unknowns) { unknowns.is_given(result, end) }
  }

  var taken = @shards[holders[end].shard].take_given(holders[end].index, end)
  prove @has_pages_of(old self)
  if taken.base is :moved(source) {
    taken.base = :image(@shards[holders[source].shard].take_left(holders[source].index, source))
  }

  taken
}

fn Buffer.put_image(edit self, end: Size, take made: Draft, holders: [Holder]) {
  claim @has_extents_of(old self)
  claim every unknowns: Unknowns {
    if (old self).is_right(unknowns) and unknowns.is_left(made, end) {
      @is_right(unknowns) and @is_like(old self, unknowns)
    }
  }

  :image(image) = take made.base else panic("a move leaves images")
  @shards[holders[end].shard].put_left(holders[end].index, end, image)
}

// ## Terms for the claims

pub spec fn are_stored(loaded: [(PageId, Image)], stored: Database) -> Bool {
  every (page, image) in loaded { draft.unpacked(image, stored.page_size) == stored.page(page) }
}

spec fn Buffer.is_right(self, unknowns: Unknowns) -> Bool {
  opaque
  unknowns.stored.page_size == @page_size
    and unknowns.fit_all(@moves)
    and every shard in @shards { shard.is_right(unknowns) }
}

spec fn Buffer.is_like(self, before: Buffer, unknowns: Unknowns) -> Bool {
  opaque
  @shards.size == before.shards.size
    and every k, shard in @shards { shard.is_like(before.shards[k], unknowns) }
}

// Whether each page stands for what it did before.
spec fn Buffer.has_pages_of(self, before: Buffer) -> Bool {
  every unknowns: Unknowns {
    if before.is_right(unknowns) { @is_right(unknowns) and @is_like(before, unknowns) }
  }
}

spec fn Buffer.has_extents_of(self, before: Buffer) -> Bool {
  @shards.size == before.shards.size
    and every k, shard in @shards { identical(shard.extents, before.shards[k].extents) }
}

spec fn Job.is_ready(self, unknowns: Unknowns) -> Bool {
  opaque
  unknowns.fit(@move, @number)
    and unknowns.is_given(@from, 2 * @number)
    and unknowns.is_given(@to, 2 * @number + 1)
}

spec fn Job.is_made(self, unknowns: Unknowns) -> Bool {
  opaque
  unknowns.is_left(@from, 2 * @number) and unknowns.is_left(@to, 2 * @number + 1)
}

spec fn are_made(jobs: [Job], unknowns: Unknowns) -> Bool {
  every job in jobs { job.is_made(unknowns) }
}
