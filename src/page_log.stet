// Reads a log in batches of whole commits, from one file or from a folder of segments. Nothing is
// kept between batches but a position and the segments' names, so a file may grow, or be replaced
// by a longer copy, at any time.
//
// The shipper finishes a segment before it starts the next. So one that isn't the last to be listed
// was finished before anything here read it, and a commit that it lacks isn't still on its way.
import io
import ./log_file { LogError, LogFile }
import ./log_format { Position }
import ./records { PageSize }
import ./segment { Segment }

part page_log/history

pub type PageLog = file(Path) | folder(Segments)

// A folder, and the first commit of each segment that it had when it was listed, in order.
pub type Segments { pub readonly folder: io.Folder, pub readonly firsts: List<Size> }

pub fn PageLog.open(path: Path) -> PageLog {
  if io.stat(path)?.kind != :folder { return :file(path) }
  :folder(Segments.list(io.Folder.open_to_read(path)))
}

// Returns the log's page size, and the position before its first commit.
pub fn PageLog.read_start(self) -> (PageSize, Position) {
  match self {
    :file(path) => log_file.read_start(path)
    :folder(segments) => segments.read_start()
  }
}

// Fills `bytes` with the whole commits in the `size` bytes after `start`, or with the next commit
// if that's longer, and returns where they end. That goes by their sizes, which haven't been
// checked yet. So a batch is the same however the log is divided.
pub fn PageLog.read_batch(
  self,
  edit bytes: List<u8>,
  start: Position,
  size: Size,
  last_commit: Size?,
) -> Position {
  if start.commit == last_commit {
    @check_can_stop_at(start)
    return start
  }

  var end = start
  while end.commit != last_commit and end.offset - start.offset < size {
    has_more = @read_on(edit bytes, start, edit end, size, last_commit) catch LogError(fault) {
      if end == start { fail fault }
      false  // A later batch comes to it.
    }

    if not has_more { break }
  }

  bytes.truncate(end.offset - start.offset)
  end
}

// Adds one file's commits to a batch. Returns true if that took it to the end of a segment.
fn PageLog.read_on(
  self,
  edit bytes: List<u8>,
  start: Position,
  edit end: Position,
  size: Size,
  last_commit: Size?,
) -> Bool {
  file = @open_at(end) else return false
  filled = end.offset - start.offset
  count = file.read_into(edit bytes, filled, end, size - filled)
  last = [last_commit, file.last_commit].filter_map(it => it).min()
  end = log_format.skim(bytes[filled..filled + count], end, last)
  if end == start and file.last_commit is not none { fail LogError.missing(end.commit + 1) }
  end.commit == file.last_commit
}

// Opens the file that the next commit belongs in, and fails unless the log has the history that
// leads to `at`. Returns none if too little of that file has arrived.
fn PageLog.open_at(self, at: Position) -> LogFile? {
  match self {
    :file(path) => {
      file = LogFile { file: io.open(path) }
      match file.compare_digest(at) {
        :same => file
        :other => fail LogError.other_history(at.commit)
        :too_short => fail LogError.too_short(at.commit)
      }
    }
    :folder(segments) => segments.open_at(at)
  }
}

// Fails unless the log leads to `end`. A replay that stops there has no need of the next commit, so
// it's enough if the segment with the last one shows that.
fn PageLog.check_can_stop_at(self, end: Position) {
  if self is :folder(segments) and segments.fault_behind(end) is none { return }
  _ = @open_at(end)
}

pub fn Segments.list(take folder: io.Folder) -> Segments {
  firsts = segment.list(folder)
  if firsts.is_empty() { fail LogError.no_segments }
  Segments { folder, firsts }
}

fn Segments.read_start(self) -> (PageSize, Position) {
  if @firsts[0] != 1 { fail LogError.missing(1) }
  first = @open(0)
  is_finished = @firsts.size > 1
  found = first else fail if is_finished { LogError.missing(1) } else { LogError.not_begun }
  if is_finished and not found.has_commits(1) { fail LogError.missing(1) }
  (found.header.page_size, found.header.start)
}

pub fn Segments.open(self, index: Size) -> Segment? {
  Segment.open(@folder, @firsts[index], last_commit: @firsts.get(index + 1).map(next => next - 1))
}
