// What a standby saves besides its pages: the restart point, and the journal of a checkpoint that's
// under way. Each is a series of blocks, and a block is a size, some bytes and their checksum.
import bytes { Bytes }
import crc
import io
import ./buffer { FileChange, PageCount }
import ./log_format { Position }
import ./records { FileId, PageNumber, PageSize }
import ./worker { Page }

// Where replay goes on from, and how long each file is there.
pub data RestartPoint { page_size: PageSize, position: Position, sizes: Map<FileId, PageCount> }

// The changes that take the files from the last restart point to this one.
pub data Checkpoint { point: RestartPoint, changes: List<FileChange> }

// A journal's first block. Each page that it lists follows in a block of its own.
data Manifest { point: RestartPoint, files: List<ListedFile> }
data ListedFile { file: FileId, kept: PageCount, size: PageCount, pages: List<PageNumber> }

RestartPoint is Bytes { is_saved = true }
Manifest is Bytes { is_saved = true }

pub data Damaged { file: Text }

pub Damaged is Shown {
  fn text(self) -> Text { "the standby's file {@file} is damaged" }
}

pub fn save_restart_point(path: Path, point: RestartPoint) {
  io.save_with(path, add => put_block(add, bytes.encode(point)))
}

pub fn read_restart_point(path: Path) -> RestartPoint? {
  var input = io.reader(path) catch io.Error { reason: :missing, .. } { return none }
  bytes.try_decode<RestartPoint>(read_block(edit input)) else fail Damaged { file: input.name }
}

pub fn save_journal(path: Path, checkpoint: Checkpoint) {
  files = checkpoint.changes.map(change => ListedFile {
    file: change.file,
    kept: change.kept,
    size: change.size,
    pages: change.pages.map(page => page.number),
  })

  io.save_with(path, add => {
    put_block(add, bytes.encode(Manifest { point: checkpoint.point, files }))
    for change in checkpoint.changes {
      for page in change.pages { put_block(add, page.bytes) }
    }
  })
}

// A journal gets its name only once it's whole, so one that's cut short is damaged.
pub fn read_journal(path: Path) -> Checkpoint? {
  var input = io.reader(path) catch io.Error { reason: :missing, .. } { return none }
  manifest = bytes.try_decode<Manifest>(read_block(edit input))
    else fail Damaged { file: input.name }

  var changes = List<FileChange>()
  for listed in manifest.files {
    var pages = List<Page>()
    for number in listed.pages { pages.push(Page { number, bytes: read_block(edit input) }) }
    changes.push(FileChange { file: listed.file, kept: listed.kept, size: listed.size, pages })
  }

  Checkpoint { point: manifest.point, changes }
}

fn put_block(add: fn([u8]) fails io.Error, block: [u8]) {
  add(u64(block.size).le_bytes())
  add(block)
  add(crc.crc32(0, block).le_bytes())
}

fn read_block(edit input: io.Reader) -> List<u8> {
  size = Size.of(read_exactly(edit input, 8).load_le64(0)) else fail Damaged { file: input.name }
  block = read_exactly(edit input, size)
  checksum = read_exactly(edit input, 4).load_le32(0)
  if checksum != crc.crc32(0, block) { fail Damaged { file: input.name } }
  block
}

fn read_exactly(edit input: io.Reader, size: Size) -> List<u8> {
  if input.fill(size) < size { fail Damaged { file: input.name } }
  found = copy input.buffered()[..size]
  input.skip(size)
  found
}
