// Copies a standby, as a read would show it, to a new one.
import io
import ./checkpoint
import ./new_folder
import ./snapshot { Snapshot }
import ./store

// A tree's writer may leave a hole for 64 KiB or more of zeros, and a standby's files can't have
// holes. See `store.write_blanks`.
const max_write_size = 32 * 1024

pub data CopyInStandby {}

pub CopyInStandby is Shown {
  fn text(self) -> Text { "the copy would be inside the standby" }
}

// Returns the copy's commit, once it's durable.
pub fn run(standby: Path, target: Path) -> Size {
  // Its pages and its restart point come from one pause of replay.
  claim Snapshot.open.calls.size <= 1

  if io.is_within(target, standby) { fail CopyInStandby {} }

  var commit: Size = 0
  new_folder.save(target, (edit tree) => {
    source = Snapshot.open(standby)
    tree.add_folder(store.pages_name)
    for file, _ in source.visible.sizes {
      tree.add_file(store.file_name(file), add => {
        source.read_file(file, piece => {
          for part in piece.chunks(max_write_size) { add(part) }
        })
      })
    }

    tree.add_file(checkpoint.restart_name, add => add(source.visible.file_bytes()))
    commit = source.visible.position.commit
  })

  commit
}
