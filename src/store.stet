// A standby's folder.
//
//     pages/N   the database's file N, byte for byte
//     restart   the restart point
//     journal   a checkpoint that's being installed
//     report    what limited the speed of the latest replay, as text
//
// Records such as inserts and splits can't be applied twice, so the pages are only ever changed by
// a checkpoint, which can. What it overwrites is saved in the journal first. What it adds past a
// file's end is written just once, since nobody looks there until the journal gives the new length.
// So the files, with the journal laid over them if there is one, always hold the end of some
// commit.
import cores
import io
import tasks
import ./buffer { FileChange }
import ./checkpoint { Damaged, Journal, Manifest, RestartPoint, Run, piece_size }
import ./draft { Image }
import ./pages
import ./records { FileId, PageCount, PageId, PageNumber, PageSize }

// A task that extends a file mostly waits for its sync, so it takes many to keep the disk busy.
const writers_per_core = 8
const max_writers = 64

pub type Store { folder: Path }

pub data NoRestartPoint {}

pub NoRestartPoint is Shown {
  fn text(self) -> Text { "the standby has pages, but its restart point is missing" }
}

pub fn Store.at(take folder: Path) -> Store { Store { folder } }

// Makes the folders that are missing.
pub fn Store.create(take folder: Path) -> Store {
  io.make_folders("{folder}/pages")
  Store { folder }
}

pub fn Store.restart_point(self) -> RestartPoint? { checkpoint.read_restart_point(@restart_path()) }

pub fn Store.interrupted_checkpoint(self) -> Journal? { checkpoint.read_journal(@journal_path()) }

// Finishes or undoes a checkpoint that was interrupted, and returns the restart point. A new
// standby gets `first` as its own.
pub fn Store.recover(self, first: RestartPoint) -> RestartPoint {
  // No page is touched until the journal's name has been synced.
  claim before Store.update_file(_, _, _, _) { io.sync(@folder) returned _ }

  io.sync(@folder)  // The last run may have been killed before a name here was durable.
  if @interrupted_checkpoint() is some(interrupted) { @install(interrupted) }

  if @restart_point() is some(point) {
    @drop_pages_past(point)
    return point
  }

  if not io.list_names(@pages_path()).is_empty() { fail NoRestartPoint {} }
  checkpoint.save_restart_point(@restart_path(), first)
  first
}

// Removes the pages and files that a checkpoint added, if it never got as far as its journal.
fn Store.drop_pages_past(self, point: RestartPoint) {
  // What it cuts off can't come back in a power cut.
  claim if succeeds {
    after io.File.resize(file, _) returned _ { io.File.sync(file) returned _ }
  }

  for entry in io.list(@pages_path()) {
    id = records.parse_u32(entry.name) else continue
    if entry.name != "{id}" { continue }
    match point.sizes.get(id) {
      none => io.remove(@file_path(id))
      some(size) => if entry.stat.size > size * point.page_size {
        file = io.open_to_write(@file_path(id), durable: false)
        file.resize(size * point.page_size)
        file.sync()
      }
    }
  }
}

// Makes the changes durable, and then moves the restart point past them. `stored_sizes` are the
// last restart point's. `update` brings a page up to date. It's given the stored bytes of one
// that's kept, and has to overwrite all of any other, even a blank one that isn't listed.
pub fn Store.save(
  self,
  stored_sizes: Map<FileId, PageCount>,
  next: Manifest,
  update: concurrent fn(PageId, edit [u8]),
) {
  // The restart point moves only after every changed page has been written, and its file synced.
  claim before checkpoint.save_restart_point(_, _) {
    every change in next.files {
      @is_synced(change.file) and @are_written(change, next.point.page_size)
    }
  }

  claim before checkpoint.save_restart_point(_, point) { identical(point, next.point) }
  claim if succeeds { checkpoint.save_restart_point returned _ }

  // No stored page is touched until the journal is durable.
  claim before Store.update_file(_, _, _, _) { checkpoint.save_journal returned _ }

  // The journal is saved only after the pages that it leaves out.
  claim before checkpoint.save_journal(_, _, _) { io.sync(@pages_path()) returned _ }
  claim before checkpoint.save_journal(_, _, _) {
    @are_extended(next.files, stored_sizes, next.point.page_size)
  }

  @append_all(next.files, stored_sizes, next.point.page_size, update)
  io.sync(@pages_path())
  journal = @save_journal(after_appending(next, stored_sizes), update)
  @install(journal)
}

fn Store.save_journal(
  self,
  manifest: Manifest,
  update: concurrent fn(PageId, edit [u8]),
) -> Journal {
  claim if succeeds {
    identical(result.manifest, manifest) and checkpoint.save_journal returned _
  }

  page_size = manifest.point.page_size
  checkpoint.save_journal(@journal_path(), manifest, (change, numbers) => {
    kept = numbers[..numbers.partition_point(number => number < change.kept)]
    var contents = @read_pages(change.file, kept, page_size)
    contents.grow_to(numbers.size * page_size, 0)
    for i, number in numbers {
      update(PageId { file: change.file, number }, edit contents.chunk(i, page_size))
    }

    contents
  })
}

fn Store.append_all(
  self,
  changes: [FileChange],
  stored_sizes: Map<FileId, PageCount>,
  page_size: PageSize,
  update: concurrent fn(PageId, edit [u8]),
) {
  claim if succeeds { @are_extended(changes, stored_sizes, page_size) }

  // The files are dealt out in order of how much they grow, so that the cores get even shares.
  growing = changes
    .filter(change => change.size > stored_size(stored_sizes, change))
    .sorted_by(change => stored_size(stored_sizes, change) - change.size)
  shares = shares_of(growing, cores.count())
  _ = cores.map(shares, share => @append_share(share, stored_sizes, page_size, update))

  prove every share in shares { @are_extended(share, stored_sizes, page_size) }
  prove @are_extended(growing, stored_sizes, page_size)
}

fn Store.append_share(
  self,
  share: [FileChange],
  stored_sizes: Map<FileId, PageCount>,
  page_size: PageSize,
  update: concurrent fn(PageId, edit [u8]),
) {
  claim if succeeds { @are_extended(share, stored_sizes, page_size) }

  writers = (max_writers / cores.count()).clamp(1, writers_per_core)
  _ = tasks.map(share, max_tasks: writers, change => {
    @append(change, stored_size(stored_sizes, change), page_size, update)
  })
}

spec fn Store.are_extended(
  self,
  changes: [FileChange],
  stored_sizes: Map<FileId, PageCount>,
  page_size: PageSize,
) -> Bool {
  every change in changes {
    stored = stored_sizes.get(change.file) else 0
    if change.size > stored {
      Store.append(_, change, stored, page_size, _) returned _
        and every number in stored..change.size { @is_written(change.file, number, page_size) }
    }
  }
}

// A file that no record has named before is empty.
fn stored_size(stored_sizes: Map<FileId, PageCount>, change: FileChange) -> PageCount {
  stored_sizes.get(change.file) else 0
}

fn shares_of(changes: [FileChange], most: Size) -> List<List<FileChange>> {
  claim every change in changes {
    any share in result { share.has(change) }
  }

  claim result.sum(share => share.size) == changes.size

  var shares = List.filled(min(changes.size, most), List<FileChange>())
  for i, change in changes { shares[i % shares.size].push(change) }

  shares
}

// Writes the pages that go past a file's stored end.
fn Store.append(
  self,
  change: FileChange,
  stored: PageCount,
  page_size: PageSize,
  update: concurrent fn(PageId, edit [u8]),
) {
  require change.size > stored

  // It leaves the stored pages alone.
  claim before io.File.write_at(_, at, _) { at >= stored * page_size and not io.File.sync called }
  claim io.File.resize never called

  // It writes all the others to the right file, and then syncs that.
  claim before io.File.write_at(file, _, _) { @is_name_of(change.file, file.name) }
  claim if succeeds { @is_synced(change.file) }
  claim if succeeds {
    every number in stored..change.size { @is_written(change.file, number, page_size) }
  }

  file = io.open_to_write(@file_path(change.file), durable: false)
  if file.size() != stored * page_size { fail Damaged { file: file.name } }

  at_once = min(change.size - stored, piece_size / page_size)
  var piece = List.filled(at_once * page_size, u8(0)), written: Int = stored
  while written < change.size {
    // The pieces leave no gaps.
    invariant every number in stored..written { @is_written(change.file, number, page_size) }

    count = min(at_once, change.size - written)
    for i in 0..count {
      update(PageId { file: change.file, number: u32(written + i) }, edit piece.chunk(i, page_size))
    }

    file.write_at(written * page_size, piece[..count * page_size])
    written += count
  }

  file.sync()
}

spec fn Store.are_written(self, change: FileChange, page_size: Int) -> Bool {
  every number in change.pages {
    if number < change.size { @is_written(change.file, number, page_size) }
  }
}

// Whether a write has covered all of a page.
spec fn Store.is_written(self, id: FileId, number: Int, page_size: Int) -> Bool {
  any io.File.write_at(file, at, bytes) returned _ {
    @is_name_of(id, file.name) and covers(at, bytes.size, number, page_size)
  }
}

spec fn Store.is_name_of(self, id: FileId, name: Str) -> Bool {
  opaque
  @file_path(id) returns _ and name == @file_path(id).display()
}

spec fn covers(at: Int, size: Int, number: Int, page_size: Int) -> Bool {
  opaque
  at <= number * page_size and (number + 1) * page_size <= at + size
}

spec fn Store.is_synced(self, id: FileId) -> Bool {
  any io.File.sync(file) returned _ { @is_name_of(id, file.name) }
}

// Returns what's left for the journal.
fn after_appending(next: Manifest, stored_sizes: Map<FileId, PageCount>) -> Manifest {
  claim identical(result.point, next.point) and result.files.size == next.files.size
  claim every i, change in next.files {
    rest = result.files[i]
    rest.file == change.file and rest.size == change.size and every number in change.pages {
      if number < stored_size(stored_sizes, change) { rest.pages.has(number) }
    }
  }

  files = next.files.map(change => {
    stored = stored_size(stored_sizes, change)
    appended = max(change.size - stored, 0)
    FileChange { ..change, pages: change.pages.filter(number => number < stored), appended }
  })

  Manifest { point: next.point, files }
}

fn Store.install(self, journal: Journal) {
  // The restart point moves only after every file has been updated, and its name synced.
  claim before checkpoint.save_restart_point(_, _) {
    io.sync(@pages_path()) returned _
      and every change in journal.manifest.files { Store.update_file(_, _, change, _) returned _ }
  }

  claim before checkpoint.save_restart_point(_, point) { identical(point, journal.manifest.point) }
  claim before checkpoint.save_restart_point(_, _) {
    every change in journal.manifest.files {
      @is_synced(change.file) and @are_written(change, journal.page_size())
    }
  }

  // The journal is kept until then.
  claim before io.remove(_, _) { checkpoint.save_restart_point returned _ }

  @update_files(journal)
  io.sync(@pages_path())
  checkpoint.save_restart_point(@restart_path(), journal.manifest.point)

  // If a power cut brings the journal back, installing it again changes nothing.
  io.remove(@journal_path(), durable: false)
}

fn Store.update_files(self, journal: Journal) {
  spec files = journal.manifest.files
  claim if succeeds {
    every change in files { Store.update_file(_, _, change, _) returned _ }
  }

  claim if succeeds {
    every change in files { @is_synced(change.file) }
  }

  claim if succeeds {
    every change in files { @are_written(change, journal.page_size()) }
  }

  _ = cores.map(
    journal.manifest.files,
    change => @update_file(journal, change, journal.runs(change)),
  )
}

fn Store.update_file(self, journal: Journal, change: FileChange, runs: [Run]) {
  proved require every number in change.pages {
    any run in runs { run.has(number) }
  }

  // It succeeds only if a sync did, and nothing is written after that.
  claim if succeeds { @is_synced(change.file) }
  claim before io.File.write_at(_, _, _) { not io.File.sync called }
  claim before io.File.resize(_, _) { not io.File.sync called }
  claim if succeeds {
    every run in runs {
      any Journal.read(_, asked) returned contents {
        asked == run
          and io.File.write_at(_, Int(run.first) * journal.page_size(), contents) returned _
      }
    }
  }

  // Every changed page goes to the right file.
  claim before io.File.write_at(file, _, _) { @is_name_of(change.file, file.name) }
  claim if succeeds { @are_written(change, journal.page_size()) }

  // So does every page that was cut off and has come back, even a blank one.
  claim if succeeds {
    every number in change.kept..change.size - change.appended {
      @is_written(change.file, number, journal.page_size())
    }
  }

  page_size = journal.page_size()
  file = io.open_to_write(@file_path(change.file), durable: false)
  durable = if change.appended > 0 { change.size } else { change.kept }
  if file.size() < durable * page_size { fail Damaged { file: file.name } }

  // Besides a truncation's pages, this drops those that an interrupted try added. If its sync
  // failed, writing over them wouldn't make them durable.
  if change.appended == 0 { file.resize(change.kept * page_size) }

  var written: Int = change.kept
  for run in runs {
    invariant every number in change.kept..written { @is_written(change.file, number, page_size) }

    write_blanks(file, written, run.first, page_size)
    prove every number in written..run.first { @is_written(change.file, number, page_size) }
    file.write_at(Int(run.first) * page_size, journal.read(run))
    prove every number in Int(run.first)..run.first + run.count {
      @is_written(change.file, number, page_size)
    }

    written = max(written, run.first + run.count)
  }

  prove every run in runs {
    every number in Int(run.first)..run.first + run.count {
      @is_written(change.file, number, journal.page_size())
    }
  }

  write_blanks(file, written, change.size - change.appended, page_size)
  file.sync()
}

// A file can't be left with holes. If a later checkpoint wrote into one and its sync failed, only
// cutting the file off there would repair it, and that would lose the pages after it.
fn write_blanks(file: io.File, from: Int, to: Int, page_size: PageSize) {
  claim if succeeds {
    every number in from..to {
      any io.File.write_at(written, at, bytes) returned _ {
        written.name == file.name and covers(at, bytes.size, number, page_size)
      }
    }
  }

  for number in from..to { file.write_at(number * page_size, pages.blank(page_size)) }
}

// Reads pages that the files have, on several threads.
pub fn Store.load(self, wanted: [PageId], page_size: PageSize) -> List<(PageId, Image)> {
  // No page is left out, however many pieces they take.
  claim if succeeds { result.map(((page, _)) => page) == wanted }

  parts = pieces_of(wanted, piece_size / page_size)
  results = cores.map(parts, part => @load_piece(part, page_size))

  var loaded = List<(PageId, Image)>()
  for i, part in take results {
    invariant loaded.map(((page, _)) => page) == parts[..i].flat_map(piece => piece)

    prove part.map(((page, _)) => page) == parts[i]
    loaded.append(part)
  }

  loaded
}

// Divides pages into pieces of one file each.
fn pieces_of(wanted: [PageId], most: Size) -> List<[PageId]> {
  claim result.flat_map(piece => piece) == wanted
  claim every piece in result { is_of_one_file(piece) }

  var pieces = List<[PageId]>()
  by_file = wanted.chunks_by(page => page.file)
  for i, of_one_file in by_file {
    invariant pieces.flat_map(piece => piece) == by_file[..i].flat_map(piece => piece)

    prove is_of_one_file(of_one_file)
    pieces.append(of_one_file.chunks(most).list())
  }

  pieces
}

spec fn is_of_one_file(piece: [PageId]) -> Bool {
  every page in piece { page.file == piece[0].file }
}

fn Store.load_piece(self, piece: [PageId], page_size: PageSize) -> List<(PageId, Image)> {
  proved require is_of_one_file(piece)
  claim if succeeds { result.map(((page, _)) => page) == piece }

  found = @read_pages(piece[0].file, piece.map(page => page.number), page_size)
  List.filled_by(piece.size, i => (piece[i], draft.pack(found.chunk(i, page_size))))
}

// Returns some pages of a file, end to end.
pub fn Store.read_pages(self, id: FileId, numbers: [PageNumber], page_size: PageSize) -> List<u8> {
  claim never uses files except [files.read]
  claim if succeeds { result.size == numbers.size * page_size }
  claim every contents: List<u8> {
    if succeeds and io.holds(@file_path(id).display(), contents) {
      are_pages_of(contents, numbers, result, page_size)
    }
  }

  file = io.open(@file_path(id))
  var found = List.filled(numbers.size * page_size, u8(0))
  for i, number in numbers {
    invariant every contents: List<u8> {
      if io.holds(file.name, contents) {
        are_pages_of(contents, numbers[..i], found[..i * page_size], page_size)
      }
    }

    size = file.read_at(Int(number) * page_size, edit found.chunk(i, page_size))
    if size < page_size { fail Damaged { file: file.name } }
  }

  found
}

spec fn are_pages_of(
  contents: [u8],
  numbers: [PageNumber],
  found: [u8],
  page_size: PageSize,
) -> Bool {
  found == numbers.flat_map(number => page_of(contents, number, page_size))
}

spec fn page_of(contents: [u8], number: PageNumber, page_size: PageSize) -> [u8] {
  at = number * page_size
  if at + page_size <= contents.size { contents[at..at + page_size] } else { [] }
}

pub fn Store.save_report(self, text: Str) { io.save(@report_path(), text) }

pub fn Store.report(self) -> Text? {
  io.read_text(@report_path()) catch io.Error { reason: :missing, .. } { return none }
}

fn Store.pages_path(self) -> Path { "{@folder}/pages" }
fn Store.file_path(self, file: FileId) -> Path { "{@folder}/pages/{file}" }
fn Store.restart_path(self) -> Path { "{@folder}/restart" }
fn Store.journal_path(self) -> Path { "{@folder}/journal" }
fn Store.report_path(self) -> Path { "{@folder}/report" }
