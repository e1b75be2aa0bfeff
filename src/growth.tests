import ./batch { decode }
import ./records { Move }
import ./serial

fn admit_commit(edit growth: Growth, commit: List<Record>) -> PageId? {
  log = serial.log_of([commit])
  frames = serial.frames_of(log)
  entries = decode(frames, serial.start_of(log), serial.page_size, 1, none).entries
  growth.admit(sift(entries, frames), frames)?.page
}

fn spread_out(record: Record, step: u32) -> Record {
  match record {
    :change(page, change) => :change(PageId { ..page, file: page.file * step }, change)
    :move(move) => :move(Move {
      ..move,
      from: PageId { ..move.from, file: move.from.file * step },
      to: PageId { ..move.to, file: move.to.file * step },
    })
    :truncate(file, keep) => :truncate(file * step, keep)
  }
}

test "it refuses what serial replay does, and a refused commit counts for nothing" (seed: Int) {
  // With the second step, the two files share a place in the sieve.
  (limit, step) = (each(4, 6, 7), each(1, u32(known_files)))
  var growth = Growth(limit, Map()), taken = List<List<Record>>()
  for drawn in serial.random_commits(seed, 12, records: 30, pages: 8) {
    commit = drawn.map(record => spread_out(record, step))
    refused = serial.first_refused(taken + [commit], limit)?.1
    expect admit_commit(edit growth, commit) == refused
    if refused is none { taken.push(commit) }
  }
}
