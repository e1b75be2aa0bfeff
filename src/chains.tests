import ./batch { decode }
import ./plain_chains
import ./records { Move, Record }
import ./serial

fn page(number: u32) -> PageId { PageId { file: 1, number } }
fn write(number: u32) -> Record { :change(page(number), :write(0, "a")) }

fn split(from: u32, to: u32) -> Record {
  :move(Move { from: page(from), from_at: 8, to: page(to), to_at: 0 })
}

fn longest_in(commit: [Record]) -> List<PageId> {
  log = serial.log_of([commit.list()])
  frames = serial.frames_of(log)
  decoded = decode(frames, serial.start_of(log), serial.page_size, 1, none)
  longest(frames, decoded.entries, decoded.spanning)
    .flat_map(stretch => List.filled(stretch.records, stretch.page))
}

fn chain_in(batch: [Record]) -> List<u32> { longest_in(batch).map(it => it.number) }

test "a chain through splits outweighs the busiest page" {
  busiest = [write(9), write(9), write(9), write(9)]
  expect chain_in(busiest) == [9, 9, 9, 9]
  expect chain_in(busiest + [write(0), write(0), split(0, 1), split(2, 1), write(2)])
    == [0, 0, 0, 1, 2]
}

test "a truncation joins the chains before and after it" {
  expect chain_in([write(0), write(0), write(1), :truncate(1, 5), write(2)]) == [0, 0, 5, 2]
  expect chain_in([]).is_empty()
}

fn pages_of(record: Record) -> List<PageId> {
  match record {
    :change(changed, _) => [changed]
    :move(move) => [move.from, move.to]
    :truncate(file, _) => List.filled_by(8, i => PageId { file, number: u32(i) })
  }
}

test "it's as long as the one that comparing every pair finds" (seed: Int) {
  batch = serial.random_commits(seed, 1, records: 60, pages: 8).flatten()
  var lengths = List<Int>()
  for later in batch {
    var length = 1
    for i, earlier in batch[..lengths.size] {
      if pages_of(earlier).any(it => pages_of(later).has(it)) {
        length = max(length, lengths[i] + 1)
      }
    }

    lengths.push(length)
  }

  expect longest_in(batch).size == (lengths.max() else 0)
}

test "it's the very chain that the plain way finds, even among ties" (seed: Int) {
  all = serial.random_commits(seed, 1, records: 200, pages: each(3, 100)).flatten()
  untruncated_files = each(0..=2)
  batch = all.filter(record => not (record is :truncate(file, _) and file < untruncated_files))
  expect longest_in(batch) == plain_chains.longest(batch)
}
