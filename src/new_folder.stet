// Makes a folder that appears whole or not at all, even after a kill or a power cut.
import error
import file_trees { TreeWriter }
import system

pub data NotMade { reason: Text }

pub NotMade is Shown {
  fn text(self) -> Text { @reason }
}

// Fails if there's anything at `path`. The folder is durable when this returns.
pub fn save<E>(path: Path, fill: fn(edit TreeWriter) fails E | error.Error) {
  options = system.TreeOptions {
    max_total_bytes: Size.largest(),
    max_entries: Size.largest(),
    mode: 0o666,
  }

  file_trees.save_tree_with(path, options, fill) catch error.Error(e) {
    fail NotMade { reason: e.operator_message() }
  }
}
