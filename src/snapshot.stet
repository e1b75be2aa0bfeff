// Reading a standby. It changes nothing, so it works even if replay has stopped on a full disk.
import io
import ./buffer { FileChange }
import ./checkpoint { Checkpoint, RestartPoint }
import ./gate
import ./pages
import ./records { PageId }
import ./store { Store }

// The standby at the end of one commit. Replay is paused until this is dropped.
pub type Snapshot {
  pub readonly visible: RestartPoint,
  pub readonly restart_point: RestartPoint,  // This is behind `visible` if there's a journal.
  journaled: List<FileChange>,
  store: Store,
  _pause: io.Lock,
}

pub data NoStandby {}

pub NoStandby is Shown {
  fn text(self) -> Text { "there's no standby in that folder" }
}

// Waits for a running replay to pause at a commit.
pub fn Snapshot.open(folder: Path) -> Snapshot {
  pause = gate.enter_to_read(folder) catch io.Error { reason: :missing, .. } { fail NoStandby {} }
  store = Store.at(folder)
  restart_point = store.restart_point() else fail NoStandby {}
  Checkpoint { point, changes } =
    take (store.interrupted_checkpoint() else Checkpoint { point: restart_point, changes: [] })
  Snapshot { visible: point, restart_point, journaled: changes, store, _pause: pause }
}

// Returns none for a page that's past the end of its file.
pub fn Snapshot.page(self, page: PageId) -> List<u8>? {
  if page.number >= try @visible.sizes.get(page.file) { return none }

  if @journaled.first_where(change => change.file == page.file) is some(change) {
    at = change.pages.partition_point(it => it.number < page.number)
    if change.pages.get(at) is some(found) and found.number == page.number { return found.bytes }
    if page.number >= change.kept { return pages.blank(@visible.page_size) }
  }

  @store.read_pages([page], @visible.page_size)[0]
}
