// The bytes of a log, which README.md lays out. A log is a header and then one frame for each
// commit, so a commit that has only partly arrived is never decoded.
//
// The header and every frame end with a SHA-256 digest that takes in the one before. So a digest
// identifies the whole history up to that point.
//
// A replay that resumes looks only at the digest before its restart point, so no record may pass
// for one. That's why a frame's records are masked with its own digest: whoever chooses their bytes
// can't choose what the log holds.
import crc
import sha256 { Sha256 }
import ./records { Change, Move, PageId, PageSize, Record, max_page_size }

must only panic explicitly

pub const magic = "STANDBY2"
pub const older_magic = "STANDBY1"
pub const digest_size = 32
const header_fields_size = 12
pub const header_size = header_fields_size + digest_size
pub const frame_head_size = 8

pub const typical_record_size = 64

// Every record begins with its tag and a page, and the rest are its operands.
const operands_start = 9
const change_head_size = operands_start + 4
const move_size = operands_start + 12

const write_tag: u8 = 1
const insert_tag: u8 = 2
const delete_tag: u8 = 3
const move_tag: u8 = 4
const truncate_tag: u8 = 5

pub table Damage | message: Str {
  bad_size       | "its size doesn't match its checksum"
  bad_checksum   | "its records don't match their checksum"
  bad_record     | "it has an invalid record"
}

pub type Digest = [u8; digest_size]

pub data Header { page_size: PageSize, digest: Digest }

// The end of a commit, which is numbered from 1. The end of the header counts as commit 0.
pub data Position { commit: Size, offset: Size, digest: Digest } where offset >= header_size

// Where a record is among some bytes of the log, and how it begins.
pub data Entry { page: PageId, start: u32, size: u16, tag: u8 }

// A commit has more bytes than a frame's size can count.
pub data CommitTooLarge {}

// ## Writing

// Appends a log's header, and returns its digest.
pub fn put_header(edit out: List<u8>, page_size: PageSize) -> Digest {
  fields = concat([magic, u32(page_size).le_bytes()])
  digest = sha256.sha256(fields)
  out.extend(fields)
  out.extend(digest)
  digest
}

// Returns the position before the first commit of any log with this page size.
pub fn start_of(page_size: PageSize) -> Position {
  var header = List<u8>()
  Position { commit: 0, offset: header_size, digest: put_header(edit header, page_size) }
}

// Appends a frame around records that `put_record` wrote, and returns its digest.
pub fn put_commit(edit out: List<u8>, body: [u8], previous: Digest) -> Digest {
  size = u32.of(body.size) else fail CommitTooLarge {}
  digest = commit_digest(previous, body)
  out.put_le32(size)
  out.put_le32(crc.crc32(0, size.le_bytes()))
  out.extend(body)
  toggle_mask(edit out[out.size - body.size..], digest)
  out.extend(digest)
  digest
}

pub fn put_record(edit body: List<u8>, record: Record) {
  match record {
    :change(page, :write(at, bytes)) => {
      put_start(edit body, write_tag, page, at)
      put_bytes(edit body, bytes)
    }
    :change(page, :insert(at, bytes)) => {
      put_start(edit body, insert_tag, page, at)
      put_bytes(edit body, bytes)
    }
    :change(page, :delete(at, count)) => {
      put_start(edit body, delete_tag, page, at)
      body.put_le16(count)
    }
    :move(move) => {
      put_start(edit body, move_tag, move.from, move.from_at)
      put_page(edit body, move.to)
      body.put_le16(move.to_at)
    }
    :truncate(file, keep) => {
      body.push(truncate_tag)
      put_page(edit body, PageId { file, number: keep })
    }
  }
}

fn put_start(edit body: List<u8>, tag: u8, page: PageId, at: u16) {
  body.push(tag)
  put_page(edit body, page)
  body.put_le16(at)
}

fn put_page(edit body: List<u8>, page: PageId) {
  body.put_le32(page.file)
  body.put_le32(page.number)
}

fn put_bytes(edit body: List<u8>, bytes: [u8]) {
  body.put_le16(u16.of(bytes.size) else panic("a record's bytes fit in a page"))
  body.extend(bytes)
}

fn commit_digest(previous: Digest, body: [u8]) -> Digest {
  claim if body.size <= 1 << 32 { result[..] == sha256.sha256_of(previous[..] + body) }

  var hash = Sha256.new()
  hash.add(previous)
  hash.add(body)
  hash.digest()
}

// XORs records with a digest, which is repeated to their length.
fn toggle_mask(edit body: [u8], digest: Digest) {
  claim every i in 0..body.size { body[i] == (old body)[i] ^ digest[i % digest_size] }

  whole = body.size / digest_size
  for n in 0..whole {
    edit part = body.chunk(n, digest_size)
    for i in 0..digest_size { part[i] ^= digest[i] }
  }

  for i, edit byte in body[whole * digest_size..] { byte ^= digest[i] }
}

// ## Reading

pub fn read_header(bytes: [u8]) -> Header? {
  if bytes.size != header_size or not bytes.starts_with(magic) { return none }
  digest = sha256.sha256(bytes[..header_fields_size])
  if last_digest(bytes) != digest { return none }
  Header { page_size: try PageSize.of(bytes.load_le32(magic.size)), digest }
}

// Returns the digest that a header or a frame ends with.
pub fn last_digest(bytes: [u8]) -> Digest {
  require bytes.size >= digest_size

  var digest: Digest = [0; digest_size]
  digest.copy_from(bytes[bytes.size - digest_size..])
  digest
}

// Returns how many bytes it takes to read the frame that `bytes` begins with. If its head is cut
// short, that's just the head's size.
pub fn bytes_needed(bytes: [u8]) -> Size {
  if bytes.size < frame_head_size { return frame_head_size }

  // Without a checksum of its own, a damaged size would look like a commit that's still arriving.
  if bytes.load_le32(4) != crc.crc32(0, bytes[..4]) { fail Damage.bad_size }
  frame_head_size + Int(bytes.load_le32(0)) + digest_size
}

// Returns the size of the frame that `bytes` begins with, or none if only a part of it is there.
pub fn check_commit(bytes: [u8], previous: Digest) -> Size? {
  // A commit only passes if it ends with the SHA-256 of the digest before it and its records.
  claim if succeeds and result is some(size) {
    size <= bytes.size
      and size == Int(bytes.load_le32(0)) + 40
      and bytes[size - 32..size] == sha256.sha256_of(previous[..] + bytes[8..size - 32])
  }

  size = bytes_needed(bytes)
  if size > bytes.size { return none }
  body = bytes[frame_head_size..size - digest_size]
  if last_digest(bytes[..size]) != commit_digest(previous, body) { fail Damage.bad_checksum }
  size
}

// Returns the position at the end of the frame that begins at this one.
pub fn Position.after(self, frame: [u8]) -> Position {
  require frame.size >= digest_size

  Position {
    commit: Size.of(@commit + 1) else panic("a log has fewer commits than bytes"),
    offset: Size.of(@offset + frame.size) else panic("the frame came from a file"),
    digest: last_digest(frame),
  }
}

// Returns where the whole commits that `log` begins with would end, going by their sizes alone.
pub fn skim(log: [u8], start: Position, last_commit: Size?) -> Position {
  var end = start, rest = log
  while end.commit != last_commit and whole_frame_size(rest) is some(size) {
    end = end.after(rest[..size])
    rest = rest[size..]
  }

  end
}

// Unmasks the records of the whole commits that `log` begins with, going by their sizes alone. That
// has to come before they're checked or decoded.
pub fn unmask(edit log: [u8]) {
  var at: Size = 0
  while whole_frame_size(log[at..]) is some(size) {
    digest = last_digest(log[at..at + size])
    toggle_mask(edit log[at + frame_head_size..at + size - digest_size], digest)
    at += size
  }
}

fn whole_frame_size(bytes: [u8]) -> Size? {
  size = frame_head_size + Int(try bytes.le32(0)) + digest_size
  if size <= bytes.size { size } else { none }
}

// Adds an entry for each record of the last frame in `log`, which begins at `frame_start`. Those
// that span pages are added to `spanning` too.
pub fn list_records(
  log: [u8],
  frame_start: Size,
  page_size: PageSize,
  edit entries: List<Entry>,
  edit spanning: List<Entry>,
) {
  require log.size >= digest_size

  spec had = old entries.size
  claim (old entries).is_prefix_of(entries)
  claim every i in had..entries.size { entries[i].is_in(log, page_size) }

  claim if succeeds {
    entries == old entries + entries_from(log[..log.size - 32], frame_start + 8)
  }

  body = log[..log.size - digest_size]
  var start = frame_start + frame_head_size
  while start < body.size {
    invariant (old entries).is_prefix_of(entries)
    invariant every i in had..entries.size { entries[i].is_in(log, page_size) }
    invariant entries + entries_from(body, start)
      == old entries + entries_from(body, frame_start + 8)

    size = checked_size(body[start..], page_size) else fail Damage.bad_record
    entry = Entry {
      page: page_at(body, start + 1),
      start: u32.of(start) else panic("a huge commit is read by itself"),
      size,
      tag: body[start],
    }

    entries.push(entry)
    if not entry.is_change() { spanning.push(entry) }
    start += size
  }
}

// The records from `start` to the end of `body`, each beginning where the last one ends.
pub spec fn entries_from(body: [u8], start: Int) -> [Entry] {
  decreases body.size - start

  entry = entry_at(body, start) else return []
  [entry] + entries_from(body, start + entry.size)
}

spec fn entry_at(body: [u8], start: Int) -> Entry? {
  claim if result is some(entry) { 0 < entry.size <= body.size - start }

  if not (0 <= start <= body.size - 9) { return none }
  tag = body[start]
  size = match tag {
    4 => 21
    5 => 9
    else => 9 + operands_size(tag, body[start + 9..])
  }

  if start + size > body.size { return none }
  page = PageId { file: body.load_le32(start + 1), number: body.load_le32(start + 5) }
  Entry { page, start: try u32.of(start), size: try u16.of(size), tag }
}

// Returns the size of the record that `bytes` begins with, if it's whole and valid.
inline fn checked_size(bytes: [u8], page_size: PageSize) -> u16? {
  require bytes.size > 0

  tag = bytes[0]
  if write_tag <= tag <= delete_tag {
    if bytes.size < change_head_size { return none }
    count = Int(bytes.load_le16(operands_start + 2))
    if bytes.load_le16(operands_start) + count > page_size { return none }

    // The kind of change can't be predicted, so there's no branch on it.
    size = change_head_size + count * Int(tag != delete_tag)
    if size <= bytes.size { u16(size) } else { none }
  } else if tag == move_tag and bytes.size >= move_size {
    if Record.move(move_at(bytes)).is_valid(page_size) { u16(move_size) } else { none }
  } else if tag == truncate_tag and bytes.size >= operands_start {
    u16(operands_start)
  } else {
    none
  }
}

fn page_at(bytes: [u8], at: Int) -> PageId {
  require 0 <= at <= bytes.size - 8

  PageId { file: bytes.load_le32(at), number: bytes.load_le32(at + 4) }
}

fn move_at(bytes: [u8]) -> Move {
  require bytes.size >= move_size

  Move {
    from: page_at(bytes, 1),
    from_at: bytes.load_le16(operands_start),
    to: page_at(bytes, operands_start + 2),
    to_at: bytes.load_le16(operands_start + 10),
  }
}

pub spec fn Entry.end(self) -> Int { Int(@start) + @size }

// Whether `log` has a whole and valid record there, with this tag and page.
pub spec fn Entry.is_in(self, log: [u8], page_size: Int) -> Bool {
  opaque
  9 <= @size
    and @end() <= log.size
    and @tag == log[@start]
    and @page == PageId { file: log.load_le32(@start + 1), number: log.load_le32(@start + 5) }
    and are_operands(@tag, @page, log[@start + 9..@end()], page_size)
}

pub spec fn are_operands(tag: u8, page: PageId, bytes: [u8], page_size: Int) -> Bool {
  match tag {
    1..=3 => is_one_change(tag, bytes) and bytes.load_le16(0) + bytes.load_le16(2) <= page_size
    4 => {
      bytes.size == 12
        and page != PageId { file: bytes.load_le32(2), number: bytes.load_le32(6) }
        and bytes.load_le16(0) <= page_size
        and bytes.load_le16(10) <= page_size
    }
    5 => bytes.size == 0
    else => false
  }
}

// Whether these are the operands of one change, and nothing more.
pub spec fn is_one_change(tag: u8, operands: [u8]) -> Bool {
  operands.size == operands_size(tag, operands)
}

// The size of the change's operands that `bytes` begins with, which may be cut short.
pub spec fn operands_size(tag: u8, bytes: [u8]) -> Int {
  if tag == 3 or bytes.size < 4 { 4 } else { 4 + number_at(bytes, 2) }
}

// The change whose operands `bytes` begins with.
pub spec fn change_of(tag: u8, bytes: [u8]) -> Change {
  require operands_size(tag, bytes) <= bytes.size

  (at, count) = (number_at(bytes, 0), number_at(bytes, 2))
  match tag {
    1 => :write(at, bytes[4..4 + count])
    3 => :delete(at, count)
    else => :insert(at, bytes[4..4 + count])
  }
}

spec fn number_at(bytes: [u8], at: Int) -> u16 {
  require 0 <= at <= bytes.size - 2

  u16(Int(bytes[at]) + 256 * Int(bytes[at + 1]))
}

pub fn Entry.is_change(self) -> Bool { @tag <= delete_tag }
pub spec fn Entry.is_move(self) -> Bool { @tag == move_tag }
pub spec fn Entry.is_truncation(self) -> Bool { @tag == truncate_tag }

pub inline fn Entry.operands(self, log: [u8]) -> [u8] {
  log.slice(Int(@start) + operands_start, Int(@start) + @size) else panic("it's in this log")
}

pub inline fn Entry.prefetch(self, log: [u8]) {
  log.prefetch(Int(@start) + operands_start)
  log.prefetch(Int(@start) + @size / 2)
  log.prefetch(Int(@start) + @size - 1)
}

// The record that README.md says these bytes are.
pub spec fn Entry.meaning(self, log: [u8]) -> Record {
  operands = @operands_in(log)
  if @tag <= 3 and is_one_change(@tag, operands) {
    return :change(@page, change_of(@tag, operands))
  }

  if @tag != 4 or operands.size != 12 { return :truncate(@page.file, @page.number) }

  :move(Move {
    from: @page,
    from_at: operands.load_le16(0),
    to: PageId { file: operands.load_le32(2), number: operands.load_le32(6) },
    to_at: operands.load_le16(10),
  })
}

pub spec fn Entry.operands_in(self, log: [u8]) -> [u8] {
  if 9 <= @size and @end() <= log.size { log[@start + 9..@end()] } else { [] }
}

pub fn Entry.record(self, log: [u8]) -> Record {
  claim if @is_in(log, max_page_size) { result == @meaning(log) }

  if @is_change() { return :change(@page, read_change(@tag, @operands(log)).0) }
  if @tag == truncate_tag { return :truncate(@page.file, @page.number) }
  :move(move_at(log.slice(@start, Int(@start) + move_size) else panic("it's in this log")))
}

// Returns the change whose operands `bytes` begins with, and the bytes after those.
pub inline fn read_change(tag: u8, bytes: [u8]) -> (Change, [u8]) {
  claim operands_size(tag, bytes) <= bytes.size
    and result.0 == change_of(tag, bytes)
    and result.1 == bytes[operands_size(tag, bytes)..]

  if bytes.size < 4 { panic("the operands are whole") }
  (at, count, rest) = (bytes.load_le16(0), bytes.load_le16(2), bytes[4..])
  if tag == delete_tag { return (:delete(at, count), rest) }

  given = rest.slice(0, count) else panic("the operands are whole")
  (if tag == write_tag { :write(at, given) } else { :insert(at, given) }, rest[count..])
}
