// Serial replay, written plainly from README.md's words, and random logs to try it on. The replay
// shares nothing with the engine but the records' types.
import random
import sha256
import ./log_format { header_size }
import ./records { Move, PageId, Record }

pub const page_size = 512

// Each file's bytes.
pub type Files = Map<u32, List<u8>>

fn zeros(count: Int) -> List<u8> { List.filled(count, u8(0)) }

fn read_page(edit files: Files, page: PageId) -> List<u8> {
  edit file = files.get_or_insert(page.file, [])
  start = Int(page.number) * page_size
  file.grow_to(start + page_size, 0)
  copy file[start..start + page_size]
}

// Cuts or pads the bytes to a page.
fn write_page(edit files: Files, page: PageId, bytes: [u8]) {
  start = Int(page.number) * page_size
  padded = concat([bytes, zeros(page_size)])
  files.get_or_insert(page.file, [])[start..start + page_size].copy_from(padded[..page_size])
}

pub fn apply(edit files: Files, record: Record) {
  match record {
    :change(page, change) => {
      had = read_page(edit files, page)
      write_page(edit files, page, match change {
        :write(at, bytes) => concat([had[..at], bytes, had[at + bytes.size..]])
        :insert(at, bytes) => concat([had[..at], bytes, had[at..]])
        :delete(at, count) => concat([had[..at], had[at + count..]])
      })
    }
    :move(move) => {
      from = read_page(edit files, move.from)
      to = read_page(edit files, move.to)
      write_page(edit files, move.from, from[..move.from_at])
      write_page(edit files, move.to, concat([to[..move.to_at], from[move.from_at..]]))
    }
    :truncate(file, keep) => files.get_or_insert(file, []).truncate(Int(keep) * page_size)
  }
}

pub fn replay(commits: [List<Record>]) -> Files {
  var files = Files()
  for commit in commits {
    for record in commit { apply(edit files, record) }
  }

  files
}

// Returns how many commits come before the first record that would grow a file by more than `limit`
// pages, and that record's page.
pub fn first_refused(commits: [List<Record>], limit: Int) -> (Int, PageId)? {
  var files = Files()
  for count, commit in commits {
    for record in commit {
      named: List<PageId> = match record {
        :change(page, _) => [page]
        :move(move) => [move.from, move.to]
        :truncate(_, _) => []
      }

      for page in named {
        had = (files.get(page.file)?.size else 0) / page_size
        if Int(page.number) + 1 > had + limit { return (count, page) }
      }

      apply(edit files, record)
    }
  }

  none
}

const letters = "abcdefghijklmnopqrstuvwxyz".repeat(21)

// Most positions are near the start, where records overlap, and some are at the very end.
fn random_position(edit rng: random.Rng, limit: Int) -> u16 {
  u16(match rng.below(8) {
    0 => limit
    1 => rng.between(0, limit)
    else => rng.between(0, min(limit, 12))
  })
}

fn random_page(edit rng: random.Rng, pages: Int) -> PageId {
  PageId { file: u32(rng.below(2)), number: u32(rng.below(pages)) }
}

fn random_record(edit rng: random.Rng, pages: Int) -> Record {
  page = random_page(edit rng, pages)
  other = random_page(edit rng, pages)
  at = random_position(edit rng, page_size)
  count = random_position(edit rng, page_size - at)
  bytes = letters.bytes[rng.below(26)..][..count]
  match rng.below(20) {
    0 => :truncate(page.file, u32(rng.between(0, pages)))
    1..=5 if other != page => {
      :move(Move {
        from: page,
        from_at: at,
        to: other,
        to_at: random_position(edit rng, page_size),
      })
    }
    6..=7 => :change(page, :delete(at, count))
    8..=13 => :change(page, :insert(at, bytes))
    else => :change(page, :write(at, bytes))
  }
}

// Returns commits of up to `records` records each, on the first `pages` pages of files 0 and 1.
pub fn random_commits(seed: Int, count: Size, records: Size, pages: Size) -> List<List<Record>> {
  var rng = random.new(seed), commits = List<List<Record>>()
  for _ in 0..count {
    var commit = List<Record>()
    for _ in 0..rng.between(0, records) { commit.push(random_record(edit rng, pages)) }
    commits.push(commit)
  }

  commits
}

pub fn log_of(commits: [List<Record>]) -> List<u8> {
  var log = List<u8>()
  var digest = log_format.put_header(edit log, page_size)
  for commit in commits {
    var body = List<u8>()
    for record in commit { log_format.put_record(edit body, record) }
    digest = log_format.put_commit(edit log, body, digest) catch _ { panic("it's small") }
  }

  log
}

// Returns the position before a log's first commit.
pub fn start_of(log: [u8]) -> log_format.Position {
  log_format.Position {
    commit: 0,
    offset: header_size,
    digest: log_format.last_digest(log[..header_size]),
  }
}

// Returns a log's commits, as the decoder takes them.
pub fn frames_of(log: [u8]) -> List<u8> {
  var frames = copy log[header_size..]
  log_format.unmask(edit frames)
  frames
}

// ## Segments

pub const segment_header_size = 92

// Returns the segments that begin with these commits, by their first.
pub fn segments_of(commits: [List<Record>], firsts: [Int]) -> Map<Int, List<u8>> {
  var segments = Map<Int, List<u8>>()
  for i, first in firsts {
    before = log_of(commits[..first - 1])
    next = firsts.get(i + 1) else (commits.size + 1)
    fields = concat([
      "STANDSEG",
      u32(page_size).le_bytes(),
      u64(first).le_bytes(),
      u64(before.size).le_bytes(),
      before.last_items(32),
    ])

    frames = log_of(commits[..next - 1])[before.size..]
    segments[first] = concat([fields, sha256.sha256(fields), frames])
  }

  segments
}

// Divides this many commits into segments, of which the last may be empty.
pub fn random_firsts(edit rng: random.Rng, commits: Size) -> List<Int> {
  var firsts: List<Int> = [1]
  usual_size = rng.between(1, 5)
  for first in 2..=commits + 1 {
    if rng.below(usual_size) == 0 { firsts.push(first) }
  }

  firsts
}

pub fn other_names() -> List<Text> {
  [
    "0000000000000000.seg",
    "000000000000009.seg",
    "00000000000000009.seg",
    "+000000000000009.seg",
    "0000000000000009.SEG",
    "0000000000000009.seg.part",
    "0000000000000009",
  ]
}
