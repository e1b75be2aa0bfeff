// What a standby saves besides its pages: the restart point, and the journal of a checkpoint that's
// under way. Each is a series of blocks, and a block is a size, some bytes and their checksum. The
// first block's bytes begin with the name of the log's format.
import bytes { Bytes }
import cores
import crc
import io
import xxh
import ./log_format { Position, magic }
import ./records { FileId, PageCount, PageId, PageNumber, PageSize }

pub const restart_name = "restart"
pub const journal_name = "journal"

const block_head_size = 8
const block_overhead = block_head_size + 4

// Pages are read and written up to this many bytes at a time, which fit in a processor's cache.
pub const piece_size = 256 * 1024

// The journal is prepared this many pieces at a time.
const pieces_at_once = 32

// Where replay goes on from, and how long each file is there.
pub data RestartPoint { page_size: PageSize, position: Position, sizes: Map<FileId, PageCount> }

// The changes that take the files from the last restart point to this one. It's a journal's first
// block, and each page that it lists follows in a block of its own. A journal from an earlier
// release may lack either of the last two fields.
pub data Manifest {
  point: RestartPoint,
  files: List<FileEntry>,
  start: Position? = none,  // the last restart point's
  appended_hashes: AppendedHashes = Map(),
}

// What a journal says about a file. Its first `kept` pages stay as they're stored, and the rest are
// blank, except for two kinds. The journal has the bytes of `pages`, which are in order. And the
// last `appended_count` went past the file's stored end, where they're durable already.
pub data FileEntry {
  file: FileId,
  kept: PageCount,
  size: PageCount,
  pages: List<PageNumber>,
  appended_count: PageCount = 0,
}

// A hash of each page that was appended, and so isn't in the journal.
pub type AppendedHashes = Map<FileId, List<u64>>

RestartPoint is Bytes { is_saved = true }

Manifest is Bytes {
  is_saved = true
  appended_hashes as "appended"
}

FileEntry is Bytes { appended_count as "appended" }

// Returns the first page that was appended, or the file's size if none was.
pub fn FileEntry.first_appended(self) -> Int {
  claim result + @appended_count == @size

  @size - @appended_count
}

// Returns whether a page was cut off and has come back, so that its stored bytes no longer count.
pub fn FileEntry.was_cut_off(self, number: PageNumber) -> Bool {
  @kept <= number < @first_appended()
}

// Returns how many pages the file has for sure, however little of its journal has been installed.
pub fn FileEntry.durable_size(self) -> PageCount {
  if @appended_count > 0 { @size } else { @kept }
}

// A journal that's on the disk. It may be far larger than memory, so its pages stay there.
pub type Journal { pub readonly manifest: Manifest, file: io.File, places: Map<FileId, Place> }

// Where a file's entry is in the manifest, and where its pages' blocks begin in the journal.
data Place { index: Size, offset: Int }

// Neighboring pages of one file, whose blocks begin at `offset` in the journal.
pub data Run { first: PageNumber, count: Size, offset: Int }

pub data Damaged { file: Text }

pub Damaged is Shown {
  fn text(self) -> Text { "the standby's file {@file} is damaged" }
}

pub data ForeignJournal {}

pub ForeignJournal is Shown {
  fn text(self) -> Text {
    "the standby's journal doesn't belong with its pages, as when a backup is copied over a "
      + "standby that crashed: restore into a new folder"
  }
}

pub data OlderFormat {}

pub OlderFormat is Shown {
  fn text(self) -> Text { "the standby is in an older format" }
}

// Fails if the standby is in an older format. Damage is left to whoever needs the restart point.
pub fn check_format(folder: io.Folder) {
  _ = read_restart_point(folder) catch Damaged(_) { none }
}

pub fn save_restart_point(folder: io.Folder, point: RestartPoint) {
  claim if succeeds { io.Folder.save(_, restart_name, durable: true) returned _ }

  folder.save(restart_name, point.file_bytes())
}

pub fn RestartPoint.file_bytes(self) -> List<u8> { first_block_of(bytes.encode(self)) }

pub fn read_restart_point(folder: io.Folder) -> RestartPoint? {
  file = folder.open(restart_name) catch io.Error { reason: :missing, .. } { return none }
  bytes.try_decode<RestartPoint>(read_first_block(file)) else fail Damaged { file: file.name }
}

// `contents` returns the new bytes of some pages of a file, end to end.
pub fn save_journal(
  folder: io.Folder,
  manifest: Manifest,
  contents: concurrent fn(FileEntry, [PageNumber]) -> List<u8> fails io.Error | Damaged,
) -> Journal {
  claim if succeeds {
    identical(result.manifest, manifest)
      and io.Folder.save_with(_, journal_name, durable: true) returned _
  }

  page_size = manifest.point.page_size
  var pieces = List<(Size, [PageNumber])>()
  for i, entry in manifest.files {
    for numbers in entry.pages.chunks(piece_size / page_size) { pieces.push((i, numbers)) }
  }

  first_block = first_block_of(bytes.encode(manifest))
  folder.save_with(journal_name, add => {
    add(first_block)
    for group in pieces.chunks(pieces_at_once) {
      prepared = cores.map(group, ((i, numbers)) => {
        blocks_of(contents(manifest.files[i], numbers), page_size)
      })

      for blocks in prepared { add(blocks) }
    }
  })

  Journal(folder.open(journal_name), manifest, first_block.size)
}

// Checks all of the journal. It gets its name only once it's whole, so one that's cut short is
// damaged.
pub fn read_journal(folder: io.Folder) -> Journal? {
  journal = try open_journal(folder)
  for entry in journal.manifest.files {
    for run in journal.runs(entry) { _ = journal.read(run) }
  }

  journal
}

fn open_journal(folder: io.Folder) -> Journal? {
  file = folder.open(journal_name) catch io.Error { reason: :missing, .. } { return none }
  encoded = read_first_block(file)
  manifest = bytes.try_decode<Manifest>(encoded) else fail Damaged { file: file.name }
  Journal(file, manifest, magic.size + encoded.size + block_overhead)
}

// Returns the position of the last checkpoint that may have touched a stored page. The journal is
// looked for first, since it goes only once the restart point has moved.
pub fn latest_position(folder: io.Folder) -> Position? {
  claim before read_restart_point(_) { open_journal returned none }

  if open_journal(folder) is some(journal) { return journal.manifest.point.position }
  read_restart_point(folder)?.position
}

fn Journal.new(take file: io.File, take manifest: Manifest, first_block_size: Size) -> Journal {
  var places = Map<FileId, Place>(), offset: Int = first_block_size
  for index, entry in manifest.files {
    places[entry.file] = Place { index, offset }
    offset += entry.pages.size * (manifest.point.page_size + block_overhead)
  }

  Journal { manifest, file, places }
}

pub fn Journal.entry_for(self, file: FileId) -> read FileEntry? {
  place = try @places.get(file)
  @manifest.files[place.index]
}

// A journal only gives a commit's pages if it's laid over those that its checkpoint started from or
// was saving. A position's digest stands for the database too.
pub fn Journal.belongs_with(self, restart: RestartPoint) -> Bool {
  end = @manifest.point.position
  if restart.position.commit >= end.commit { return restart.position == end }
  match @manifest.start {
    some(start) => restart.position == start
    none => restart.page_size == @page_size()
  }
}

// A CRC wouldn't do, since it's the same for all pages that end with their own.
pub fn hash_of(page: [u8]) -> u64 { xxh.xxh64(page) }

// Fails if the checkpoint appended this page with other bytes. Restoring the commit that it started
// from doesn't undo what another backup did to a file that it created.
pub fn Journal.check_stored(self, entry: FileEntry, number: Int, page: [u8]) {
  hash = @manifest.appended_hashes.get(entry.file)?.get(number - entry.first_appended())
  if hash is some(saved) and saved != hash_of(page) { fail ForeignJournal {} }
}

pub fn Journal.page_size(self) -> PageSize { @manifest.point.page_size }
fn Journal.block_size(self) -> Size { @page_size() + block_overhead }

// Divides the pages of one of the manifest's files into runs, each of at most one piece.
pub fn Journal.runs(self, entry: FileEntry) -> List<Run> {
  // They have just those pages, and each at its own block of the journal.
  claim result.flat_map(run => run.numbers()) == entry.pages
  claim every run in result { @is_run_of(entry, run) }
  claim every number in entry.pages {
    any run in result { run.has(number) }
  }

  var runs = List<Run>()
  for i, number in entry.pages {
    invariant runs.flat_map(run => run.numbers()) == entry.pages[..i]
    invariant every k in 0..i {
      any run in runs { run.has(entry.pages[k]) }
    }

    invariant every run in runs { @is_run_of(entry, run) }
    invariant if runs.last() is some(run) { @is_run_at(entry, run, i - run.count) }

    if edit runs.last() is some(run)
        and run.first + run.count == number
        and run.count * @page_size() < piece_size {
      run.count += 1
    } else {
      runs.push(@run_of_one(entry, i))
    }
  }

  runs
}

pub spec fn Run.has(self, number: Int) -> Bool { @first <= number < @first + @count }
spec fn Run.numbers(self) -> [Int] { range_list(@first, @first + @count) }

spec fn Journal.is_run_of(self, entry: FileEntry, run: Run) -> Bool {
  any i in 0..entry.pages.size { @is_run_at(entry, run, i) }
}

// Whether a run is of the file's listed pages from index `i` on.
spec fn Journal.is_run_at(self, entry: FileEntry, run: Run, i: Int) -> Bool {
  0 <= i < i + run.count <= entry.pages.size
    and (every k in i..i + run.count { entry.pages[k] == run.first + k - i })
    and @places.get(entry.file) is some(place)
    and run.offset == place.offset + i * @block_size()
}

fn Journal.run_of_one(self, entry: FileEntry, i: Size) -> Run {
  Run { first: entry.pages[i], count: 1, offset: @places[entry.file].offset + i * @block_size() }
}

// Returns a run's pages, end to end.
pub fn Journal.read(self, run: Run) -> List<u8> {
  claim if succeeds { result.size == run.count * @page_size() }

  var found = read_exactly(@file, run.offset, run.count * @block_size())
  for i in 0..run.count {
    if not is_intact(found.chunk(i, @block_size())) { fail Damaged { file: @file.name } }
    found.copy_items(i * @block_size() + block_head_size, i * @page_size(), @page_size())
  }

  found.truncate(run.count * @page_size())
  found
}

// Returns a page of one of the manifest's files, or none if it isn't listed.
pub fn Journal.page(self, entry: FileEntry, number: PageNumber) -> List<u8>? {
  claim if succeeds and entry.pages.is_sorted() { (result is not none) == entry.pages.has(number) }

  i = entry.pages.partition_point(it => it < number)
  if entry.pages.get(i) != number { return none }
  @read(@run_of_one(entry, i))
}

fn first_block_of(encoded: [u8]) -> List<u8> {
  contents = concat([magic, encoded])
  blocks_of(contents, contents.size)
}

fn blocks_of(contents: [u8], size: Size) -> List<u8> {
  var blocks = List<u8>()
  blocks.reserve(contents.size / size * (size + block_overhead))
  for part in contents.chunks(size) {
    blocks.put_le64(u64(size))
    blocks.extend(part)
    blocks.put_le32(crc.crc32(0, part))
  }

  blocks
}

fn is_intact(block: [u8]) -> Bool {
  contents = block[block_head_size..block.size - 4]
  block.load_le64(0) == u64(contents.size)
    and block.load_le32(block.size - 4) == crc.crc32(0, contents)
}

fn read_first_block(file: io.File) -> List<u8> {
  size = read_exactly(file, 0, block_head_size).load_le64(0)
  if size > u64(file.size()) { fail Damaged { file: file.name } }
  block = read_exactly(file, 0, Int(size) + block_overhead)
  if not is_intact(block) { fail Damaged { file: file.name } }
  copy (block[block_head_size..][..Int(size)].strip_prefix(magic) else fail OlderFormat {})
}

fn read_exactly(file: io.File, at: Int, size: Int) -> List<u8> {
  file.read_exact(at, size) else fail Damaged { file: file.name }
}
