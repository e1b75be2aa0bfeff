// Reading a standby. It changes nothing, so it works even if replay has stopped on a full disk.
import io
import ./checkpoint { Journal, RestartPoint }
import ./gate
import ./pages
import ./records { PageId }
import ./store { Store }

// The standby at the end of one commit. Replay is paused until this is dropped.
pub type Snapshot {
  pub readonly visible: RestartPoint,
  pub readonly restart_point: RestartPoint,  // This is behind `visible` if there's a journal.
  journal: Journal?,
  store: Store,
  _pause: io.Lock,
}

pub data NoStandby {}

pub NoStandby is Shown {
  fn text(self) -> Text { "there's no standby in that folder" }
}

// Waits for a running replay to pause at a commit.
pub fn Snapshot.open(path: Path) -> Snapshot {
  // It looks at nothing until replay has paused.
  claim before io.Folder.open(folder, _) {
    any gate.enter_to_read(entered) returned _ { entered.name == folder.name }
  }

  store = Store.open_to_read(path) catch io.Error { reason: :missing, .. } { fail NoStandby {} }
  pause = gate.enter_to_read(store.folder) catch io.Error { reason: :missing, .. } {
    fail NoStandby {}
  }

  restart_point = store.restart_point() else fail NoStandby {}
  journal = store.interrupted_checkpoint()
  visible = copy (journal?.manifest.point else restart_point)
  Snapshot { visible, restart_point, journal, store, _pause: pause }
}

// Returns none for a page that's past the end of its file.
pub fn Snapshot.page(self, page: PageId) -> List<u8>? {
  if page.number >= try @visible.sizes.get(page.file) { return none }

  if @journal is some(journal)
      and journal.manifest.files.first_where(change => change.file == page.file) is some(change) {
    if journal.page(change, page.number) is some(bytes) { return bytes }
    if change.kept <= page.number < change.size - change.appended {
      return pages.blank(@visible.page_size)
    }
  }

  @store.read_pages(page.file, [page.number], @visible.page_size)
}
