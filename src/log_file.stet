// One file of a log, which is the whole log or a segment of it, and what can be wrong with a log.
import io
import ./log_format { Damage, Position, digest_size, frame_head_size, header_size, older_magic }
import ./records { PageId, PageSize }

pub type LogError =
  | not_a_log
  | no_segments
  | not_begun
  | older_format
  | missing(commit: Size)
  | damaged_segment(name: Text)
  | unreadable(io.Error)
  | other_history(commit: Size)
  | too_short(commit: Size)
  | damaged(after: Position, damage: Damage)
  | too_far(after: Position, page: PageId, max_growth: Int)

pub LogError is Shown {
  fn text(self) -> Text {
    match self {
      :not_a_log => "the log doesn't begin with a page log's header"
      :no_segments => "the log's folder has no segments"
      :not_begun => "the header of the log's first segment hasn't arrived"
      :missing(commit) => "commit {commit} is missing from the log"
      :damaged_segment(name) => "the log's segment {name} is damaged"
      :unreadable(failure) => failure.unquoted()
      :older_format => "the log is in an older format"
      :other_history(commit) => "this isn't the log that the standby replayed up to commit {commit}"
      :too_short(commit) => "the log ends before commit {commit}"
      :damaged(after, damage) => {
        "commit {after.commit + 1}, at byte {after.offset} of the log, is damaged: {damage.message}"
      }
      :too_far(after, page, max_growth) => {
        "commit {after.commit + 1} is refused: page {page} would grow its file by more than "
          + "--max-growth {max_growth}"
      }
    }
  }
}

// Whether a file has the history that leads to a position, has another, or ends too soon to tell.
pub type History = same | other | too_short

pub data LogFile {
  file: io.File,
  skipped: Int = 0,           // a byte's place in the log, less its place in the file
  last_commit: Size? = none,  // the one before the next segment's first
}

// Returns the log's page size, and the position before its first commit.
pub fn read_start(path: Path) -> (PageSize, Position) {
  file = io.open(path)
  if file.read_exact(0, older_magic.size)?.starts_with(older_magic) == true {
    fail LogError.older_format
  }

  bytes = file.read_exact(0, header_size) else fail LogError.not_a_log
  header = log_format.read_header(bytes) else fail LogError.not_a_log
  (header.page_size, Position { commit: 0, offset: header_size, digest: header.digest })
}

// Compares a position's digest with the bytes that the file has just before that position.
pub fn LogFile.compare_digest(self, end: Position) -> History {
  behind = @file.read_exact(end.offset - @skipped - digest_size, digest_size) else return :too_short
  if behind == end.digest { :same } else { :other }
}

// Returns the byte of the log at which the file ends.
pub fn LogFile.end(self) -> Int { @skipped + @file.size() }

// Returns where the frame at this byte of the log ends, or none if only a part of it is there. It
// fails if the frame's size is damaged.
pub fn LogFile.frame_end(self, at: Int) -> Int? {
  head = try @file.read_exact(at - @skipped, frame_head_size)
  end = at + log_format.bytes_needed(head)
  if end <= @end() { end } else { none }
}

// Reads up to `size` bytes from `start` on, into `bytes` from `to` on, and returns how many. For
// the start of a batch, it reads more if it takes more to hold the next commit.
pub fn LogFile.read_into(
  self,
  edit bytes: List<u8>,
  to: Size,
  start: Position,
  size: Size,
) -> Size {
  available = @end() - start.offset
  count = min(max(size, frame_head_size), max(available, 0))
  @read_part(edit bytes, to, start, count)
  needed = log_format.bytes_needed(bytes[to..to + count]) catch damage {
    fail LogError.damaged(start, damage)
  }

  if to > 0 or not (count < needed <= available) { return count }
  @read_part(edit bytes, to, start, needed)
  needed
}

// This runs beside the workers, where a call may block but can't wait, as `io.File.read_at` does.
fn LogFile.read_part(self, edit bytes: List<u8>, to: Size, start: Position, size: Size) {
  bytes.grow_to(to + size, 0)
  var done = 0
  while done < size {
    at = start.offset - @skipped + done
    match Disk.read_at(@file.handle, at, edit bytes[to + done..to + size]) {
      :ok(0) => fail LogError.too_short(start.commit)
      :ok(count) => done += count
      :failed(reason) => fail @file.error(reason)
    }
  }
}
