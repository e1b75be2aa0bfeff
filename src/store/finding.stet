// Decides whether there's a standby in a folder at all, which takes a restart point and a folder of
// pages. src/store/checking.stet decides whether it's sound.
//
// A read calls anything less "no standby". A trim has to give replay's reason for refusing one, so
// it looks for damage first, and a part that's missing may be that.
part of store

pub data NoStandby {}

pub NoStandby is Shown {
  fn text(self) -> Text { "there's no standby in that folder" }
}

pub fn Store.find_for_read(path: Path) -> Store {
  store = Store.find(path)
  store.check_has_pages_folder()
  _ = store.folder.subfolder(pages_name)  // This fails if something else has the folder's name.
  store
}

pub fn Store.find_for_trim(path: Path) -> Store {
  Store.find(path) catch io.Error { reason: :not_folder, .. } { fail NoStandby {} }
}

fn Store.find(path: Path) -> Store {
  Store.open_to_read(path) catch io.Error { reason: :missing, .. } { fail NoStandby {} }
}

pub fn Store.restart_point_for_read(self) -> RestartPoint {
  @restart_point() else fail NoStandby {}
}

pub fn Store.restart_point_for_trim(self) -> RestartPoint {
  @restart_point_unless_new() else fail NoStandby {}
}

pub fn Store.check_has_pages_folder(self) {
  if not @folder.exists(pages_name) { fail NoStandby {} }
}
