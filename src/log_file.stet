// Reads a log in batches of whole commits. Nothing is kept between batches but a position, so the
// log may grow, or be replaced by a longer copy, at any time.
import io
import ./log_format { Damage, Position, digest_size, header_size, older_magic }
import ./records { PageId, PageSize }

pub type LogError =
  | not_a_log
  | older_format
  | other_history(commit: Size)
  | too_short(commit: Size)
  | damaged(after: Position, damage: Damage)
  | too_far(after: Position, page: PageId, max_growth: Int)

pub LogError is Shown {
  fn text(self) -> Text {
    match self {
      :not_a_log => "the log doesn't begin with a page log's header"
      :older_format => "the log is in an older format"
      :other_history(commit) => "this isn't the log that the standby replayed up to commit {commit}"
      :too_short(commit) => "the log ends before commit {commit}"
      :damaged(after, damage) => {
        "commit {after.commit + 1}, at byte {after.offset} of the log, is damaged: {damage.message}"
      }
      :too_far(after, page, max_growth) => {
        "commit {after.commit + 1} is refused: page {page} would grow its file by more than "
          + "--max-growth {max_growth}"
      }
    }
  }
}

// Returns the log's page size, and the position before its first commit.
pub fn read_start(path: Path) -> (PageSize, Position) {
  file = io.open(path)
  if file.read_exact(0, older_magic.size)?.starts_with(older_magic) == true {
    fail LogError.older_format
  }

  bytes = file.read_exact(0, header_size) else fail LogError.not_a_log
  header = log_format.read_header(bytes) else fail LogError.not_a_log
  (header.page_size, Position { commit: 0, offset: header_size, digest: header.digest })
}

// Fails unless the log has the history that leads to this position.
pub fn check_history(file: io.File, end: Position) {
  behind =
    file.read_exact(end.offset - digest_size, digest_size) else fail LogError.too_short(end.commit)
  if behind != end.digest { fail LogError.other_history(end.commit) }
}

// Reads up to `size` bytes from `start` on, or more if it takes more to hold the next commit.
pub fn read_into(edit bytes: List<u8>, file: io.File, start: Position, size: Size) {
  available = file.size() - start.offset
  read_part(edit bytes, file, start, min(size, max(available, 0)))
  needed = log_format.bytes_needed(bytes) catch damage { fail LogError.damaged(start, damage) }
  if bytes.size < needed <= available { read_part(edit bytes, file, start, needed) }
}

// This runs beside the workers, where a call may block but can't wait, as `io.File.read_at` does.
fn read_part(edit bytes: List<u8>, file: io.File, start: Position, size: Size) {
  bytes.truncate(size)
  bytes.grow_to(size, 0)
  var done = 0
  while done < size {
    match Disk.read_at(file.handle, start.offset + done, edit bytes[done..]) {
      :ok(0) => fail LogError.too_short(start.commit)
      :ok(count) => done += count
      :failed(reason) => fail file.error(reason)
    }
  }
}
