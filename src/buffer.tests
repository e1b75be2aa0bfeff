import ./batch { decode }
import ./serial { Files, page_size }

fn load_from(disk: Files, wanted: [PageId]) -> List<(PageId, Image)> {
  wanted.map(page => {
    file = disk.get(page.file) else panic("only stored pages are loaded")
    (page, draft.pack(file.chunk(page.number, page_size)))
  })
}

fn install(edit disk: Files, buffer: Buffer) {
  for change in buffer.changes() {
    edit file = disk.get_or_insert(change.file, [])
    file.truncate(change.kept * page_size)
    file.grow_to(change.size * page_size, 0)
    for number in change.pages {
      buffer.update(PageId { file: change.file, number }, edit file.chunk(number, page_size))
    }
  }
}

fn work_of(commit: [Record], shards: ShardCount) -> Work {
  log = serial.log_of([commit.list()])
  var work = Work { log: serial.frames_of(log) }
  work.deal(decode(work.log, serial.start_of(log), page_size, 1, none).entries, shards)
  work
}

// Applies the records, as two batches, and returns how many times the workers met.
fn Buffer.apply(edit self, all: [Record], disk: Files) -> Int {
  halves = [all[..all.size / 2], all[all.size / 2..]]
  wanted = @begin(halves.map(half => work_of(half, @shards.size)))
  @finish(load_from(disk, wanted))
}

// Replays the batches, and compares the files with serial replay's at each checkpoint.
fn check_replay(batches: [List<Record>], shards: ShardCount, checkpoint_every: Int) {
  var buffer = Buffer(shards, page_size, Map()), disk = Files(), expected = Files()
  for i, batch in batches {
    _ = buffer.apply(batch, disk)
    for record in batch { serial.apply(edit expected, record) }

    if (i + 1) % checkpoint_every == 0 or i + 1 == batches.size {
      install(edit disk, buffer)
      expect disk == expected
      var sizes = buffer.stored_sizes
      for change in buffer.changes() { sizes[change.file] = change.size }
      buffer = Buffer(shards, page_size, sizes)
    }
  }
}

test "short batches on a few pages match serial replay" (seed: Int, shards: ShardCount) {
  check_replay(serial.random_commits(seed, 12, records: 12, pages: 4), shards, each(1, 3))
}

test "long batches on many pages match serial replay" (seed: Int) {
  check_replay(serial.random_commits(seed, 4, records: 600, pages: 60), each(1, 2, 3, 8), 2)
}

test "a page that's cut off comes back blank, wherever its old bytes were" {
  page = PageId { file: 1, number: 3 }
  fill = Record.change(page, :write(0, "old bytes"))
  cut = Record.truncate(1, 3)
  touch = Record.change(page, :write(0, "new"))
  checkpoint_every = each(1, 2, 3)
  check_replay([[fill, cut, touch]], 2, checkpoint_every)
  check_replay([[fill], [cut, touch]], 2, checkpoint_every)
  check_replay([[fill], [cut], [touch]], 2, checkpoint_every)
  check_replay([[fill], [], [cut], [touch]], 2, checkpoint_every)
}

test "every shard gets a fair share of evenly spaced pages" {
  stride = each(1, 2, 4, 64)
  owners = List.filled_by(1000, i => PageId { file: 1, number: u32(i * stride) }.spread(4))
  for shard in 0..4 { expect owners.count(it => it == shard) > 200 }
}

test "a stored page with many changes is read, unless it's replaced or cut off first" {
  (page, other) = (PageId { file: 1, number: 1 }, PageId { file: 1, number: 0 })
  fill: List<Record> = [:change(page, :write(300, "stored")), :change(other, :write(0, "other"))]
  many = List.filled(100, Record.change(page, :insert(0, "a")))
  between = each(
    Record.truncate(1, 1),
    Record.truncate(1, 2),
    Record.move(Move { from: other, from_at: 1, to: page, to_at: 0 }),
    Record.move(Move { from: page, from_at: 1, to: other, to_at: 2 }),
  )
  check_replay([fill, [], many + [between] + many, many], 2, 2)
}

test "a page takes bounded room however often it changes, and none once it's cut off" {
  var buffer = Buffer(2, page_size, Map())
  change = Record.change(PageId { file: 1, number: 0 }, :insert(0, "some bytes"))
  expect buffer.apply(List.filled(2000, change), Files()) == 0
  expect page_size < buffer.footprint() < 2 * page_size
  expect buffer.fills(1) and not buffer.fills(2)

  // These changes can't be made until the workers have met.
  split = Move {
    from: PageId { file: 1, number: 1 },
    from_at: 0,
    to: PageId { file: 1, number: 0 },
    to_at: 0,
  }

  expect buffer.apply([Record.move(split)] + List.filled(2000, change), Files()) == 1
  expect buffer.footprint() < 2 * page_size

  _ = buffer.apply(serial.random_commits(1, 9, records: 90, pages: 9).flatten(), Files())
  _ = buffer.apply([:truncate(0, 0), :truncate(1, 0)], Files())
  expect buffer.footprint() == 0
}

test "pages with few changes take less of the buffer than whole ones" {
  var buffer = Buffer(2, page_size, Map())
  changes =
    List.filled_by(100, i => Record.change(PageId { file: 1, number: u32(i) }, :write(0, "a")))
  _ = buffer.apply(changes, Files())
  expect buffer.fills(50) and not buffer.fills(100)
}
