import ./serial { Files, page_size }

fn load_from(disk: Files, wanted: [PageId]) -> List<List<u8>> {
  wanted.map(page => {
    file = disk.get(page.file) else panic("only stored pages are loaded")
    copy file.chunk(page.number, page_size)
  })
}

fn install(edit disk: Files, buffer: Buffer) {
  for change in buffer.changes() {
    edit file = disk.get_or_insert(change.file, [])
    file.truncate(change.kept * page_size)
    file.grow_to(change.size * page_size, 0)
    for number in change.pages {
      buffer.update(PageId { file: change.file, number }, edit file.chunk(number, page_size))
    }
  }
}

// Replays the batches, and compares the files with serial replay's at each checkpoint.
fn check_replay(batches: [List<Record>], workers: WorkerCount, checkpoint_every: Int) {
  var buffer = Buffer(workers, page_size, Map()), disk = Files(), expected = Files()
  for i, batch in batches {
    _ = buffer.apply(batch, wanted => load_from(disk, wanted))
    for record in batch { serial.apply(edit expected, record) }

    if (i + 1) % checkpoint_every == 0 or i + 1 == batches.size {
      install(edit disk, buffer)
      expect disk == expected
      buffer = Buffer(workers, page_size, buffer.sizes())
    }
  }
}

test "short batches on a few pages match serial replay" (seed: Int, workers: WorkerCount) {
  check_replay(serial.random_commits(seed, 12, records: 12, pages: 4), workers, each(1, 3))
}

test "long batches on many pages match serial replay" (seed: Int) {
  check_replay(serial.random_commits(seed, 4, records: 600, pages: 60), each(1, 2, 3, 8), 2)
}

test "a page that's cut off comes back blank, wherever its old bytes were" {
  page = PageId { file: 1, number: 3 }
  fill = Record.change(page, :write(0, "old bytes"))
  cut = Record.truncate(1, 3)
  touch = Record.change(page, :write(0, "new"))
  checkpoint_every = each(1, 2, 3)
  check_replay([[fill, cut, touch]], 2, checkpoint_every)
  check_replay([[fill], [cut, touch]], 2, checkpoint_every)
  check_replay([[fill], [cut], [touch]], 2, checkpoint_every)
  check_replay([[fill], [], [cut], [touch]], 2, checkpoint_every)
}

test "every worker gets a fair share of evenly spaced pages" {
  stride = each(1, 2, 4, 64)
  owners = List.filled_by(1000, i => owner(PageId { file: 1, number: u32(i * stride) }, 4))
  for worker in 0..4 { expect owners.count(it => it == worker) > 200 }
}
