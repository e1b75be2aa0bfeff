// One file of a log that's a folder. It's a header and then some commits' frames, which are the
// same bytes as in a log of one file. The header says where in that log they would begin, so a
// segment can be read without those before it.
import io
import sha256
import ./log_file { History, LogError, LogFile }
import ./log_format { Damage, Position, digest_size }
import ./records { PageSize }

const magic = "STANDSEG"
const fields_size = 28 + digest_size
const header_size = fields_size + digest_size

const name_digits = 16
const name_suffix = ".seg"

pub data Header { page_size: PageSize, start: Position }

pub type Segment { pub readonly header: Header, pub contents: LogFile }

pub fn name_of(first_commit: Int) -> Text { first_commit.zero_pad(name_digits) + name_suffix }

// Returns none for a name that isn't a segment's.
fn first_commit_of(name: Str) -> Size? {
  digits = try name.strip_suffix(name_suffix)
  first = try Size.of(try digits.parse_digits(10))
  if digits.size == name_digits and first > 0 { first } else { none }
}

// Returns the first commit of each segment, in order.
pub fn list(folder: io.Folder) -> List<Size> { folder.list_names().filter_map(first_commit_of) }

pub fn Header.bytes(self) -> List<u8> {
  var bytes = copy magic.bytes
  bytes.put_le32(u32(@page_size))
  bytes.put_le64(u64(@start.commit + 1))
  bytes.put_le64(u64(@start.offset))
  bytes.extend(@start.digest)
  concat([bytes, sha256.sha256(bytes)])
}

// Returns none unless this is the header of a segment that begins with that commit.
fn read_header(bytes: [u8], first: Size) -> Header? {
  if bytes.size != header_size { return none }
  page_size = try PageSize.of(bytes.load_le32(8))
  offset = try Size.of(bytes.load_le64(20))
  if offset < log_format.header_size { return none }

  start = if first <= 1 {
    log_format.start_of(page_size)
  } else {
    Position { commit: first - 1, offset, digest: log_format.last_digest(bytes[..fields_size]) }
  }

  header = Header { page_size, start }
  if header.bytes() == bytes { header } else { none }
}

// Returns none if its header hasn't all arrived.
pub fn Segment.open(folder: io.Folder, first: Size, last_commit: Size?) -> Segment? {
  file = folder.open(name_of(first)) catch e {
    fail if e.reason is :missing { LogError.missing(first) } else { LogError.unreadable(e) }
  }

  bytes = try file.read_exact(0, min(file.size(), header_size))
  if bytes.size < header_size and magic.bytes.starts_with(bytes.first_items(magic.size)) {
    return none
  }

  header = read_header(bytes, first) else fail LogError.damaged_segment(name_of(first))
  skipped = header.start.offset - header_size
  Segment { header, contents: LogFile { file, skipped, last_commit } }
}

// Compares the segment with a position at its start or in it. Unlike a bare digest, its header and
// its commits' sizes can tell another database's log from one that hasn't all arrived.
pub fn Segment.compare_history(self, end: Position) -> History {
  start = @header.start
  if end == start { return :same }
  if end.commit == start.commit or end.offset - digest_size <= start.offset { return :other }

  // Another database's commits may just be shorter.
  found = @contents.compare_digest(end)
  if found == :too_short and @has_commits(end.commit - start.commit) { :other } else { found }
}

// Returns whether it has this many whole commits, going by their sizes. It fails if one of those
// is damaged.
pub fn Segment.has_commits(self, count: Int) -> Bool {
  var at: Int = @header.start.offset
  for _ in 0..count {
    end = @contents.frame_end(at) catch Damage(_) {
      fail LogError.damaged_segment(name_of(@header.start.commit + 1))
    }

    at = end else return false
  }

  true
}
