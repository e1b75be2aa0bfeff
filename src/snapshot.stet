// Reading a standby. It changes nothing, so it works even if replay has stopped on a full disk.
import io
import ./checkpoint { Damaged, ForeignJournal, Journal, RestartPoint, piece_size }
import ./gate
import ./overlay { Overlay }
import ./records { FileId, PageId }
import ./store { Store }

// The standby at the end of one commit.
pub type Snapshot {
  pub readonly visible: RestartPoint,
  pub readonly restart_point: RestartPoint,  // This is behind `visible` if there's a journal.
  journal: Journal?,
  store: Store,
  _pause: io.Lock?,  // Only `look_unpaused` does without this.
}
  claim @visible.position == (@journal?.manifest.point.position else @restart_point.position)

// Waits for a running replay to pause at a commit. It stays paused until the result is dropped.
pub fn Snapshot.open(path: Path) -> Snapshot {
  // It opens no file until replay has paused.
  claim before io.Folder.open(folder, _) {
    any gate.enter_to_read(entered) returned _ { entered.name == folder.name }
  }

  claim if succeeds { result.is_from_either_end() }

  store = Store.find_for_read(path)
  pause = gate.enter_to_read(store.folder)
  paused = Snapshot(store, pause)
  if paused.has_foreign_journal() { fail ForeignJournal {} }
  paused
}

// Describes the last checkpoint, while replay goes on.
pub fn read_saved<E>(path: Path, describe: fn(Snapshot) -> Text fails E) -> Text {
  // It changes nothing, and takes neither of the gate's locks, which are all that replay looks at.
  claim never uses files except [files.read, io.File.lock]
  claim never uses io.Folder.lock

  claim if succeeds {
    last Snapshot.look_unless_overtaken<Text> returned some(text) and text == result
  }

  look_unpaused(Store.find_for_read(path), describe)
}

// Fails as replay would, if the standby is too damaged to go on. It looks at the last checkpoint as
// `read_saved` does, so a running replay's changes aren't taken for damage.
pub fn check_can_go_on(take store: Store) {
  claim never uses files except [files.read, io.File.lock]
  claim never uses io.Folder.lock

  look_unpaused(store, saved => {
    saved.store.check_files(saved.restart_point, saved.journal)

    // This comes second, since a standby whose files went with that folder is a damaged one.
    saved.store.check_has_pages_folder()
  })
}

// A later checkpoint may change the pages meanwhile, so what `look` returns or fails with is only
// kept if none has begun to.
fn look_unpaused<T: Owned, E>(take store: Store, look: fn(Snapshot) -> T fails E) -> T {
  var saved = Snapshot(store, pause: none), hold: io.File? = none
  loop {
    if saved.look_unless_overtaken(look) is some(found) { return found }

    // With a hold, only a checkpoint that has already begun can overtake it again.
    if hold is none { hold = gate.hold_checkpoints(saved.store.folder) }
    saved = Snapshot(take saved.store, pause: none)
  }
}

fn Snapshot.new(take store: Store, take pause: io.Lock?) -> Snapshot {
  claim if succeeds {
    any Store.restart_point returned some(found) { found.position == result.restart_point.position }
  }

  restart_point = store.restart_point_for_read()
  journal = store.interrupted_checkpoint()
  visible = copy (journal?.manifest.point else restart_point)
  Snapshot { visible, restart_point, journal, store, _pause: pause }
}

fn Snapshot.look_unless_overtaken<T: Owned, E>(self, look: fn(Snapshot) -> T fails E) -> T? {
  // An answer is from the restart point on, and no later checkpoint had begun when it was checked.
  claim if succeeds and result is not none {
    @visible.position.commit >= @restart_point.position.commit
      and last checkpoint.latest_position returned some(latest)
      and latest == @visible.position
  }

  claim if succeeds and result is not none { @is_from_either_end() }

  if @has_foreign_journal() {
    // A whole checkpoint may have come between the restart point and the journal that were read.
    if @store.restart_point()?.position != @restart_point.position { return none }
    fail ForeignJournal {}
  }

  found = look(self) catch e {
    if @is_overtaken() { return none }
    fail e
  }

  if @is_overtaken() { none } else { some(found) }
}

fn Snapshot.has_foreign_journal(self) -> Bool {
  @journal is some(journal) and not journal.belongs_with(@restart_point)
}

spec fn Snapshot.is_from_either_end(self) -> Bool {
  if @journal is some(journal) { store.is_at_either_end(@restart_point, journal.manifest) }
}

fn Snapshot.is_overtaken(self) -> Bool {
  checkpoint.latest_position(@store.folder) != @visible.position
}

// Returns none for a page that's past the end of its file.
pub fn Snapshot.page(self, page: PageId) -> List<u8>? {
  if page.number >= try @visible.sizes.get(page.file) { return none }

  // The file may not have a page that's replaced.
  overlay = @overlay_for(page.file)
  if overlay?.replacement(page.number) is some(bytes) { return bytes }

  var bytes = @store.read_pages(page.file, [page.number], @visible.page_size)
  if overlay is some(it) { it.lay_over(page.number, edit bytes) }
  bytes
}

// Passes on all of a file's pages, in order and a piece at a time. Fails if it has lost any.
pub fn Snapshot.read_file<E>(self, id: FileId, add: fn([u8]) fails E) {
  (size, page_size, overlay) = (@visible.sizes[id], @visible.page_size, @overlay_for(id))
  stored = overlay?.entry.durable_size() else size

  // A journal may name a file that isn't there yet.
  file = if stored == 0 and overlay is not none { none } else { some(@store.open_file(id)) }

  at_once = min(size, piece_size / page_size)
  var piece = List.filled(at_once * page_size, u8(0)), first = 0
  while first < size {
    count = min(at_once, size - first)
    wanted = (stored - first).clamp(0, count) * page_size
    if file is some(found) and found.read_at(first * page_size, edit piece[..wanted]) < wanted {
      fail Damaged { file: found.name }
    }

    if overlay is some(it) { it.lay_over(first, edit piece[..count * page_size]) }
    add(piece[..count * page_size])
    first += count
  }
}

fn Snapshot.overlay_for(self, file: FileId) -> Overlay? { Overlay.of(try @journal, file) }
