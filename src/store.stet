// A standby's folder.
//
//     pages/N   the database's file N, byte for byte
//     restart   the restart point
//     journal   a checkpoint that's being installed
//     report    what limited the speed of the latest replay, as text
//
// Records such as inserts and splits can't be applied twice, so the pages are only ever changed by
// a checkpoint, which can. What it overwrites is saved in the journal first. What it adds past a
// file's end is written just once, since nobody looks there until the journal gives the new length.
// So the files, with the journal laid over them if there is one, always hold the end of some
// commit.
import cores
import file_details
import io
import tasks
import ./buffer { FileChange }
import ./checkpoint {
  AppendedHashes, Damaged, FileEntry, ForeignJournal, Journal, Manifest, RestartPoint, Run,
  piece_size,
}
import ./draft { Image }
import ./log_format { Position }
import ./pages
import ./records { FileId, PageCount, PageId, PageNumber, PageSize }

part store/appending, store/checking, store/finding, store/reading

pub const pages_name = "pages"
const report_name = "report"

// It keeps the folder open, so all that it does stays in one standby, even if another gets its
// name.
pub type Store { pub readonly folder: io.Folder }

// The changes that take the files from the restart point at `start` to the next one.
pub data Checkpoint { start: Position, point: RestartPoint, files: List<FileChange> }

pub data NoRestartPoint {}

pub NoRestartPoint is Shown {
  fn text(self) -> Text { "the standby has pages, but its restart point is missing" }
}

// Returns whether a standby in this folder may overwrite or remove what's at `path`.
pub fn may_replace(folder: Path, path: Path) -> Bool {
  names = [pages_name, checkpoint.restart_name, checkpoint.journal_name, report_name]
  names.any(name => io.is_within(path, "{folder}/{name}"))
}

pub fn has_restart_point(folder: Path) -> Bool { io.exists("{folder}/{checkpoint.restart_name}") }

pub fn Store.open_to_read(path: Path) -> Store { Store { folder: io.Folder.open_to_read(path) } }

// Makes the folders that are missing.
pub fn Store.create(path: Path) -> Store {
  folder = io.Folder.open_or_create(path)
  checkpoint.check_format(folder)
  folder.make_folders(pages_name)
  Store { folder }
}

pub fn Store.restart_point(self) -> RestartPoint? { checkpoint.read_restart_point(@folder) }

pub fn Store.interrupted_checkpoint(self) -> Journal? { checkpoint.read_journal(@folder) }

// Finishes or undoes a checkpoint that was interrupted, and returns the restart point. A new
// standby gets `first` as its own.
pub fn Store.recover(self, first: RestartPoint?) -> RestartPoint {
  // No page is touched until the journal's name has been synced.
  claim before Store.update_file(_, _, _, _) { io.Folder.sync(_, "") returned _ }

  // A journal is installed only beside the restart point that it started from or leads to.
  claim before Store.install(_, journal) {
    last Store.restart_point returned some(found) and is_at_either_end(found, journal.manifest)
  }

  // Neither it nor replay writes to a file of pages until it has looked for hard links.
  claim before io.Folder.open_to_write(_, _) { Store.check_unshared returned _ }
  claim if succeeds {
    Store.check_unshared returned _ or Store.check_is_new returned _
  }

  @folder.sync()  // The last run may have been killed before a name here was durable.
  (restart, interrupted) = @read_sound_state() else {
    point = first else fail NoRestartPoint {}
    checkpoint.save_restart_point(@folder, point)
    return point
  }

  if interrupted is some(journal) { @install(journal) }
  point = copy (interrupted?.manifest.point else restart)
  @drop_pages_past(point)
  point
}

// Removes the pages and files that a checkpoint added, if it never got as far as its journal.
fn Store.drop_pages_past(self, point: RestartPoint) {
  // What it cuts off can't come back in a power cut.
  claim if succeeds {
    after io.File.resize(file, _) returned _ { io.File.sync(file) returned _ }
  }

  for entry in @folder.list(pages_name) {
    id = records.parse_u32(entry.name) else continue
    if entry.name != "{id}" { continue }
    match point.sizes.get(id) {
      none => @folder.remove(file_name(id))
      some(size) => if entry.stat.size > size * point.page_size {
        file = @folder.open_to_write(file_name(id), durable: false)
        file.resize(size * point.page_size)
        file.sync()
      }
    }
  }
}

// Makes the changes durable, and then moves the restart point past them. `stored_sizes` are the
// last restart point's. `update` brings a page up to date. It's given the stored bytes of one
// that's kept, and has to overwrite all of any other, even a blank one that isn't listed.
pub fn Store.save(
  self,
  stored_sizes: Map<FileId, PageCount>,
  next: Checkpoint,
  update: concurrent fn(PageId, edit [u8]),
) {
  // The restart point moves only after every changed page has been written, and its file synced.
  claim before checkpoint.save_restart_point(_, _) {
    every change in next.files {
      @is_synced(change.file)
        and @are_written(change.file, change.pages, change.size, next.point.page_size)
    }
  }

  claim before checkpoint.save_restart_point(_, point) { identical(point, next.point) }
  claim if succeeds { checkpoint.save_restart_point returned _ }

  // No stored page is touched until the journal is durable.
  claim before Store.update_file(_, _, _, _) { checkpoint.save_journal returned _ }

  // The journal is saved only after the pages that it leaves out.
  claim before io.Folder.sync(_, _) { Store.append_all returned _ }
  claim before checkpoint.save_journal(_, _, _) { io.Folder.sync(_, pages_name) returned _ }
  claim before checkpoint.save_journal(_, _, _) {
    @are_extended(next.files, stored_sizes, next.point.page_size)
  }

  hashes = @append_all(next.files, stored_sizes, next.point.page_size, update)
  @folder.sync(pages_name)
  journal = @save_journal(after_appending(next, stored_sizes, hashes), update)
  @install(journal)
}

fn Store.save_journal(
  self,
  manifest: Manifest,
  update: concurrent fn(PageId, edit [u8]),
) -> Journal {
  claim if succeeds {
    identical(result.manifest, manifest) and checkpoint.save_journal returned _
  }

  page_size = manifest.point.page_size
  checkpoint.save_journal(@folder, manifest, (entry, numbers) => {
    kept = numbers[..numbers.partition_point(number => number < entry.kept)]
    var contents = @read_pages(entry.file, kept, page_size)
    contents.grow_to(numbers.size * page_size, 0)
    for i, number in numbers {
      update(PageId { file: entry.file, number }, edit contents.chunk(i, page_size))
    }

    contents
  })
}

fn Store.install(self, journal: Journal) {
  // The restart point moves only after every file has been updated, and its name synced.
  claim before io.Folder.sync(_, _) { Store.update_files returned _ }
  claim before checkpoint.save_restart_point(_, _) {
    io.Folder.sync(_, pages_name) returned _
      and every entry in journal.manifest.files { Store.update_file(_, _, entry, _) returned _ }
  }

  claim before checkpoint.save_restart_point(_, point) { identical(point, journal.manifest.point) }
  claim before checkpoint.save_restart_point(_, _) {
    every entry in journal.manifest.files {
      @is_synced(entry.file)
        and @are_written(entry.file, entry.pages, entry.size, journal.page_size())
    }
  }

  // The journal is kept until then.
  claim before io.Folder.remove(_, _, _) { checkpoint.save_restart_point returned _ }

  @update_files(journal)
  @folder.sync(pages_name)
  checkpoint.save_restart_point(@folder, journal.manifest.point)

  // If a power cut brings the journal back, installing it again changes nothing.
  @folder.remove(checkpoint.journal_name, durable: false)
}

fn Store.update_files(self, journal: Journal) {
  spec files = journal.manifest.files
  claim if succeeds {
    every entry in files { Store.update_file(_, _, entry, _) returned _ }
  }

  claim if succeeds {
    every entry in files { @is_synced(entry.file) }
  }

  claim if succeeds {
    every entry in files {
      @are_written(entry.file, entry.pages, entry.size, journal.page_size())
    }
  }

  _ = cores.map(journal.manifest.files, entry => @update_file(journal, entry, journal.runs(entry)))
}

fn Store.update_file(self, journal: Journal, entry: FileEntry, runs: [Run]) {
  proved require every number in entry.pages {
    any run in runs { run.has(number) }
  }

  // It succeeds only if a sync did, and nothing is written after that.
  claim if succeeds { @is_synced(entry.file) }
  claim before io.File.write_at(_, _, _) { not io.File.sync called }
  claim before io.File.resize(_, _) { not io.File.sync called }
  claim if succeeds {
    every run in runs {
      any Journal.read(_, asked) returned contents {
        asked == run
          and io.File.write_at(_, Int(run.first) * journal.page_size(), contents) returned _
      }
    }
  }

  // Every changed page goes to the right file.
  claim before io.File.write_at(file, _, _) { @is_name_of(entry.file, file.name) }
  claim if succeeds {
    @are_written(entry.file, entry.pages, entry.size, journal.page_size())
  }

  // So does every page that was cut off and has come back, even a blank one.
  claim if succeeds {
    every number in entry.kept..entry.first_appended() {
      @is_written(entry.file, number, journal.page_size())
    }
  }

  page_size = journal.page_size()
  file = @folder.open_to_write(file_name(entry.file), durable: false)
  if file.size() < entry.durable_size() * page_size { fail Damaged { file: file.name } }

  // Besides a truncation's pages, this drops those that an interrupted try added. If its sync
  // failed, writing over them wouldn't make them durable.
  if entry.appended_count == 0 { file.resize(entry.kept * page_size) }

  var written: Int = entry.kept
  for run in runs {
    invariant every number in entry.kept..written { @is_written(entry.file, number, page_size) }

    write_blanks(file, written, run.first, page_size)

    // Without this step and the next, the proof takes a long search.
    prove every number in written..run.first { @is_written(entry.file, number, page_size) }
    file.write_at(Int(run.first) * page_size, journal.read(run))

    // One write covers the whole run.
    prove every number in Int(run.first)..run.first + run.count {
      @is_written(entry.file, number, page_size)
    }

    written = max(written, run.first + run.count)
  }

  prove every run in runs {
    every number in Int(run.first)..run.first + run.count {
      @is_written(entry.file, number, journal.page_size())
    }
  }

  write_blanks(file, written, entry.first_appended(), page_size)
  file.sync()
}

// A file can't be left with holes. If a later checkpoint wrote into one and its sync failed, only
// cutting the file off there would repair it, and that would lose the pages after it.
fn write_blanks(file: io.File, from: Int, to: Int, page_size: PageSize) {
  claim if succeeds {
    every number in from..to {
      any io.File.write_at(written, at, bytes) returned _ {
        written.name == file.name and covers(at, bytes.size, number, page_size)
      }
    }
  }

  for number in from..to { file.write_at(number * page_size, pages.blank(page_size)) }
}

pub fn Store.save_report(self, text: Str) { @folder.save(report_name, text) }

pub fn Store.report(self) -> Text? {
  checkpoint.check_format(@folder)
  @folder.read_text(report_name) catch io.Error { reason: :missing, .. } { return none }
}

pub fn file_name(file: FileId) -> Text { "{pages_name}/{file}" }

// ## Terms for the claims

// If a journal doesn't say where it started, any earlier commit may be that.
pub spec fn is_at_either_end(restart: RestartPoint, manifest: Manifest) -> Bool {
  restart.position == manifest.point.position
    or restart.position == manifest.start
    or (manifest.start is none and restart.position.commit < manifest.point.position.commit)
}

// Whether writes have covered those of a file's listed pages that are within its size.
spec fn Store.are_written(
  self,
  id: FileId,
  listed: [PageNumber],
  size: Int,
  page_size: Int,
) -> Bool {
  every number in listed {
    if number < size { @is_written(id, number, page_size) }
  }
}

// Whether a write has covered all of a page.
spec fn Store.is_written(self, id: FileId, number: Int, page_size: Int) -> Bool {
  any io.File.write_at(file, at, bytes) returned _ {
    @is_name_of(id, file.name) and covers(at, bytes.size, number, page_size)
  }
}

spec fn Store.is_name_of(self, id: FileId, name: Str) -> Bool {
  opaque
  name == @folder.name_of(file_name(id))
}

spec fn covers(at: Int, size: Int, number: Int, page_size: Int) -> Bool {
  opaque
  at <= number * page_size and (number + 1) * page_size <= at + size
}

spec fn Store.is_synced(self, id: FileId) -> Bool {
  any io.File.sync(file) returned _ { @is_name_of(id, file.name) }
}
