// Finds out whether replay can go on from what's stored, and changes nothing.
part of store

pub data SharedFile { file: Text }

pub SharedFile is Shown {
  fn text(self) -> Text {
    "the standby's file {@file} has another hard link, which replay would change too"
  }
}

// Returns what recovery starts from, which is the restart point and any journal, or none for a new
// standby. Fails unless replay can go on from there.
pub fn Store.read_sound_state(self) -> (RestartPoint, Journal?)? {
  restart = try @restart_point_unless_new()
  interrupted = @interrupted_checkpoint()
  if interrupted is some(journal) and not journal.belongs_with(restart) { fail ForeignJournal {} }
  @check_files(restart, interrupted)
  @check_unshared()
  (restart, interrupted)
}

fn Store.restart_point_unless_new(self) -> RestartPoint? {
  found = @restart_point()
  if found is none { @check_is_new() }
  found
}

// Fails if a standby with no restart point must once have had one.
fn Store.check_is_new(self) {
  has_pages = @folder.exists(pages_name) and not @folder.list_names(pages_name).is_empty()
  if @interrupted_checkpoint() is not none or has_pages { fail NoRestartPoint {} }
}

// Fails if a file is missing or has lost pages, unless the journal has them. Replay may never touch
// it again, and so not notice.
pub fn Store.check_files(self, restart: RestartPoint, interrupted: Journal?) {
  var unchanged = copy restart.sizes
  if interrupted is some(journal) {
    for entry in journal.manifest.files {
      _ = unchanged.swap_remove(entry.file)
      size = entry.durable_size()
      if size == 0 and not @folder.exists(file_name(entry.file)) { continue }
      @check_length(entry.file, size * restart.page_size)
      if entry.appended_count > 0 { @check_appended(journal, entry) }
    }
  }

  for id, size in unchanged { @check_length(id, size * restart.page_size) }
}

fn Store.check_length(self, id: FileId, least: Int) {
  name = file_name(id)
  is_whole = @folder.stat(name) is some(found) and found.kind == :file and found.size >= least
  if not is_whole { fail Damaged { file: @folder.name_of(name) } }
}

fn Store.check_appended(self, journal: Journal, entry: FileEntry) {
  (file, page_size) = (@open_file(entry.file), journal.page_size())
  at_once = piece_size / page_size
  for first in entry.first_appended()..entry.size by at_once {
    count = min(at_once, entry.size - first)
    piece = file.read_exact(first * page_size, count * page_size)
      else fail Damaged { file: file.name }
    for i in 0..count {
      journal.check_stored(entry, first + i, piece.chunk(i, page_size))
    }
  }
}

// Pages are changed in place. The standby's other files are replaced whole, or stay empty.
fn Store.check_unshared(self) {
  stored = @folder.subfolder(pages_name)
  for name in stored.list_names() {
    found = file_details.metadata_in(stored, name) else continue
    if found.kind == :file and found.links > 1 { fail SharedFile { file: stored.name_of(name) } }
  }
}
