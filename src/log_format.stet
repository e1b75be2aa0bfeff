// The bytes of a log, which README.md lays out. A log is a header and then one frame for each
// commit, so a commit that has only partly arrived is never decoded.
//
// The header and every frame end with a checksum that continues from the one before. So those four
// bytes identify the whole history up to that point.
import crc
import cursor
import ./records { Move, PageId, PageSize, Record }

must only panic explicitly

const magic = "STANDBY1"
pub const header_size = 16
pub const checksum_size = 4
const frame_head_size = 8

const write_tag: u8 = 1
const insert_tag: u8 = 2
const delete_tag: u8 = 3
const move_tag: u8 = 4
const truncate_tag: u8 = 5

pub table Damage | message: Str {
  bad_size       | "its size doesn't match its checksum"
  bad_checksum   | "its records don't match their checksum"
  bad_record     | "it has an invalid record"
}

pub data Header { page_size: PageSize, checksum: u32 }

// The end of a commit, which is numbered from 1. The end of the header counts as commit 0.
pub data Position { commit: Size, offset: Size, checksum: u32 } where offset >= header_size

// A whole commit. `size` is that of its frame.
pub data Commit { records: List<Record>, size: Size, checksum: u32 }

// A commit has more bytes than a frame's size can count.
pub data CommitTooLarge {}

// ## Writing

// Appends a log's header, and returns its checksum.
pub fn put_header(edit out: List<u8>, page_size: PageSize) -> u32 {
  fields = concat([magic, u32(page_size).le_bytes()])
  checksum = crc.crc32(0, fields)
  out.extend(fields)
  out.put_le32(checksum)
  checksum
}

// Appends a frame around records that `put_record` wrote, and returns its checksum.
pub fn put_commit(edit out: List<u8>, body: [u8], previous_checksum: u32) -> u32 {
  size = u32.of(body.size) else fail CommitTooLarge {}
  checksum = frame_checksum(previous_checksum, size, body)
  out.put_le32(size)
  out.put_le32(crc.crc32(0, size.le_bytes()))
  out.extend(body)
  out.put_le32(checksum)
  checksum
}

pub fn put_record(edit body: List<u8>, record: Record) {
  match record {
    :change(page, :write(at, bytes)) => {
      put_start(edit body, write_tag, page, at)
      put_bytes(edit body, bytes)
    }
    :change(page, :insert(at, bytes)) => {
      put_start(edit body, insert_tag, page, at)
      put_bytes(edit body, bytes)
    }
    :change(page, :delete(at, count)) => {
      put_start(edit body, delete_tag, page, at)
      body.put_le16(count)
    }
    :move(move) => {
      put_start(edit body, move_tag, move.from, move.from_at)
      put_page(edit body, move.to)
      body.put_le16(move.to_at)
    }
    :truncate(file, keep) => {
      body.push(truncate_tag)
      put_page(edit body, PageId { file, number: keep })
    }
  }
}

fn put_start(edit body: List<u8>, tag: u8, page: PageId, at: u16) {
  body.push(tag)
  put_page(edit body, page)
  body.put_le16(at)
}

fn put_page(edit body: List<u8>, page: PageId) {
  body.put_le32(page.file)
  body.put_le32(page.number)
}

fn put_bytes(edit body: List<u8>, bytes: [u8]) {
  body.put_le16(u16.of(bytes.size) else panic("a record's bytes fit in a page"))
  body.extend(bytes)
}

fn frame_checksum(previous_checksum: u32, size: u32, body: [u8]) -> u32 {
  crc.crc32(crc.crc32(previous_checksum, size.le_bytes()), body)
}

// ## Reading

pub fn read_header(bytes: [u8]) -> Header? {
  if bytes.size != header_size or not bytes.starts_with(magic) { return none }
  checksum = crc.crc32(0, bytes[..12])
  if bytes.load_le32(12) != checksum { return none }
  Header { page_size: try PageSize.of(bytes.load_le32(8)), checksum }
}

// Returns how many bytes it takes to read the frame that `bytes` begins with. If its head is cut
// short, that's just the head's size.
pub fn bytes_needed(bytes: [u8]) -> Size {
  if bytes.size < frame_head_size { return frame_head_size }

  // Without a checksum of its own, a damaged size would look like a commit that's still arriving.
  if bytes.load_le32(4) != crc.crc32(0, bytes[..4]) { fail Damage.bad_size }
  frame_head_size + Int(bytes.load_le32(0)) + checksum_size
}

// Reads the commit that `bytes` begins with, or returns none if only a part of it is there.
pub fn read_commit(bytes: [u8], page_size: PageSize, previous_checksum: u32) -> Commit? {
  claim if succeeds and result is some(commit) {
    commit.size <= bytes.size and every record in commit.records { record.is_valid(page_size) }
  }

  // A commit is only returned if its checksum, which ends it, continues from the one before.
  claim if succeeds and result is some(commit) {
    commit.size == Int(bytes.load_le32(0)) + 12
      and commit.checksum == bytes.load_le32(commit.size - 4)
      and commit.checksum == crc.crc32(
        crc.crc32(previous_checksum, bytes.load_le32(0).le_bytes()),
        bytes[8..commit.size - 4],
      )
  }

  size = bytes_needed(bytes)
  if size > bytes.size { return none }
  body = bytes[frame_head_size..size - checksum_size]
  checksum = frame_checksum(previous_checksum, bytes.load_le32(0), body)
  if bytes.load_le32(size - checksum_size) != checksum { fail Damage.bad_checksum }

  var input = cursor.new(body), records = List<Record>()
  while not input.is_at_end() {
    record = read_record(edit input) catch cursor.Error(_) { fail Damage.bad_record }
    if not record.is_valid(page_size) { fail Damage.bad_record }
    records.push(record)
  }

  Commit { records, size, checksum }
}

fn read_record(edit input: cursor.Cursor) -> Record {
  tag = input.u8()
  page = read_page(edit input)
  if tag == truncate_tag { return :truncate(page.file, page.number) }

  at = input.le16()
  match tag {
    log_format.write_tag => :change(page, :write(at, read_bytes(edit input)))
    log_format.insert_tag => :change(page, :insert(at, read_bytes(edit input)))
    log_format.delete_tag => :change(page, :delete(at, input.le16()))
    log_format.move_tag =>
      :move(Move { from: page, from_at: at, to: read_page(edit input), to_at: input.le16() })
    else => fail Damage.bad_record
  }
}

fn read_page(edit input: cursor.Cursor) -> PageId {
  PageId { file: input.le32(), number: input.le32() }
}

fn read_bytes(edit input: cursor.Cursor) -> [u8] {
  count = input.le16()
  input.bytes(count)
}
