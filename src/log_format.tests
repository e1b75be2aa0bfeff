import cursor
import random
import ./serial

const page = PageId { file: 1, number: 2 }
const history: Digest = [99; 32]

fn one_of_each() -> List<Record> {
  [
    :change(page, :write(3, "ab")),
    :change(page, :insert(4, "c")),
    :change(page, :delete(5, 6)),
    :move(Move { from: page, from_at: 7, to: PageId { file: 8, number: 9 }, to_at: 10 }),
    :truncate(11, 12),
  ]
}

fn frame_around(body: [u8]) -> List<u8> {
  var frame = List<u8>()
  _ = put_commit(edit frame, body, history) catch _ { panic("the commit is small") }
  frame
}

fn unmasked(take frames: List<u8>) -> List<u8> {
  unmask(edit frames)
  frames
}

fn frame_of(commit: [Record]) -> List<u8> {
  var body = List<u8>()
  for record in commit { put_record(edit body, record) }
  frame_around(body)
}

pub data Commit { records: List<Record>, size: Size }

pub fn read_commit(bytes: [u8], page_size: PageSize, previous: Digest) -> Commit? {
  size = try check_commit(bytes, previous)
  var entries = List<Entry>(), spanning = List<Entry>()
  list_records(bytes[..size], 0, page_size, edit entries, edit spanning)
  expect spanning == entries.filter(entry => entry.record(bytes) is not :change(_, _))
  Commit { records: entries.map(entry => entry.record(bytes)), size }
}

test "a record's bytes, worked by hand" {
  var body = List<u8>()
  put_record(edit body, :change(page, :write(258, "ab")))
  expect body == [1, 1, 0, 0, 0, 2, 0, 0, 0, 2, 1, 2, 0, 'a', 'b']
}

test "a commit reads back, whatever follows it" (rest: List<u8>) {
  frame = frame_of(one_of_each())
  bytes = unmasked(frame + rest)
  expect read_commit(bytes, 512, history) is some(commit)
    and commit.records == one_of_each()
    and commit.size == frame.size
}

fn size_read(frames: [u8], previous: Digest = history) -> Size? {
  read_commit(unmasked(frames), 512, previous)?.size
}

test "a commit that has only partly arrived is neither read nor damaged" {
  frame = frame_of(one_of_each())
  for size in 0..frame.size { expect size_read(frame[..size]) is none }
}

test "any flipped bit in a commit is found" {
  frame = frame_of(one_of_each())
  for bit in 0..frame.size * 8 {
    var damaged = copy frame
    damaged[bit / 8] ^= u8(1 << (bit % 8))
    expect size_read(damaged) fails :bad_size | :bad_checksum
  }
}

test "a commit from another history is refused, even an empty one" {
  var other = history
  other[each(0..digest_size)] ^= 1
  expect size_read(frame_of(one_of_each()), other) fails :bad_checksum
  expect size_read(frame_of([]), other) fails :bad_checksum
}

test "an invalid record is refused, even with a good checksum" {
  expect size_read(frame_of([:change(page, :write(511, "ab"))])) fails :bad_record
  expect size_read(frame_around([1, 1, 0])) fails :bad_record
  expect size_read(frame_around([9, 1, 0, 0, 0, 2, 0, 0, 0, 0, 0])) fails :bad_record
}

test "a header reads back, unless any byte of it has changed" {
  var header = List<u8>()
  digest = put_header(edit header, 4096)
  expect read_header(header) == Header { page_size: 4096, digest }

  header[each(0..header_size)] ^= 1
  expect read_header(header) is none
}

// ## The plain decoder

fn plain_records(body: [u8]) -> List<Record>? {
  var input = cursor.new(body), found = List<Record>()
  while not input.is_at_end() {
    record = read_record(edit input) catch _ { return none }
    if not record.is_valid(512) { return none }
    found.push(record)
  }

  found
}

fn read_record(edit input: cursor.Cursor) -> Record {
  tag = input.u8()
  id = read_page(edit input)
  if tag == truncate_tag { return :truncate(id.file, id.number) }

  at = input.le16()
  match tag {
    log_format.write_tag => :change(id, :write(at, read_bytes(edit input)))
    log_format.insert_tag => :change(id, :insert(at, read_bytes(edit input)))
    log_format.delete_tag => :change(id, :delete(at, input.le16()))
    log_format.move_tag =>
      :move(Move { from: id, from_at: at, to: read_page(edit input), to_at: input.le16() })
    else => fail Damage.bad_record
  }
}

fn read_page(edit input: cursor.Cursor) -> PageId {
  PageId { file: input.le32(), number: input.le32() }
}

fn read_bytes(edit input: cursor.Cursor) -> [u8] {
  count = input.le16()
  input.bytes(count)
}

test "records are read or refused as the plain decoder does, however they're mangled" (seed: Int) {
  var rng = random.new(seed)
  for commit in serial.random_commits(seed, 30, records: 4, pages: 2) {
    var body = List<u8>()
    for record in commit { put_record(edit body, record) }
    for _ in 0..rng.below(3) {
      if edit body.get(rng.below(40)) is some(byte) { byte = u8(rng.below(7)) }
    }

    if rng.below(4) == 0 { body.truncate(rng.between(0, body.size)) }

    frame = unmasked(frame_around(body))
    match plain_records(body) {
      some(expected) => expect read_commit(frame, 512, history)?.records == expected
      none => expect read_commit(frame, 512, history) fails :bad_record
    }
  }
}
