fn write(file: FileId, number: u32) -> Record { :change(PageId { file, number }, :write(0, "a")) }

fn split(from: u32, to: u32) -> Record {
  :move(records.Move {
    from: PageId { file: 1, number: from },
    from_at: 8,
    to: PageId { file: 1, number: to },
    to_at: 0,
  })
}

fn rounds(batch: [Record]) -> List<(Int, Int)> {
  plan(batch).map(it => (Int(it.start), Int(it.end)))
}

test "only the page that a split fills has to wait for it" {
  expect rounds([write(1, 1), split(0, 1), write(1, 0), write(1, 1), write(1, 2)])
    == [(0, 0), (0, 1), (0, 0), (1, 1), (0, 0)]
}

test "independent splits share a meeting, and dependent ones don't" {
  expect rounds([split(0, 1), split(2, 3), split(1, 4), split(5, 4)])
    == [(0, 1), (0, 1), (1, 2), (0, 2)]
}

test "a truncation waits for its own file, and holds up no other" {
  expect rounds([split(0, 1), :truncate(1, 1), write(1, 1), write(2, 1), :truncate(2, 0)])
    == [(0, 1), (2, 2), (2, 2), (0, 0), (1, 1)]
}
