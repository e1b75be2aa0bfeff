// The text that `read` and `status` print.
import ./records { PageId }
import ./snapshot { Snapshot }

pub fn status(standby: Snapshot) -> Text {
  restart = standby.restart_point.position
  var text = commit_line(standby)
  text.add("restart point: commit {restart.commit}, byte {restart.offset} of the log\n")
  text.add("page size: {standby.visible.page_size}\n")
  for entry in standby.visible.sizes.entry_list().sorted_by(entry => entry.key) {
    text.add("file {entry.key}: {entry.value.with_noun("page", "pages")}\n")
  }

  text
}

pub fn pages(standby: Snapshot, wanted: [PageId]) -> Text {
  var text = commit_line(standby)
  for page in wanted { text.add("{page} {contents(standby.page(page))}\n") }
  text
}

fn commit_line(standby: Snapshot) -> Text { "commit {standby.visible.position.commit}\n" }

// Spells a page as a script would, without the zeros at its end.
fn contents(page: List<u8>?) -> Text {
  bytes = page else return "(past the end)"
  last = bytes.find_last_where(byte => byte != 0) else return "(blank)"
  bytes[..last + 1].percent_encode()
}
