// Removes the segments that some standbys have no more need of.
import io
import ./log_file { LogError }
import ./log_format { Position }
import ./page_log { Segments }
import ./segment
import ./snapshot
import ./store { NoStandby, Store }

pub data Trimmed { removed: Size, first_commit: Size }

pub type Refusal = single_file | standby(name: Text, reason: Text)

pub Refusal is Shown {
  fn text(self) -> Text {
    match self {
      :single_file => "the log is a single file, and only a folder of segments can be trimmed"
      :standby(name, reason) => "{name}: {reason}"
    }
  }
}

// A standby, and a restart point that no crash or power cut can take it back before.
data Reached { name: Text, point: Position }

pub fn run(log: Path, standbys: [Path]) -> Trimmed {
  require standbys.size > 0

  // Only `remove_spent` removes anything, and it's told of every standby.
  claim never uses io.Folder.remove except [remove_spent]
  claim before remove_spent(_, given) {
    given.size == standbys.size and every read_standby returned found { given.has(found) }
  }

  folder = io.Folder.open_to_edit(log) catch io.Error { reason: :not_folder, .. } {
    fail Refusal.single_file
  }

  _turn = folder.lock()

  // The log is listed last, so that it has all that a running replay has saved.
  reached = standbys.map(standby => read_standby(standby))
  segments = Segments.list(folder)
  removed = remove_spent(segments, reached)
  Trimmed { removed, first_commit: segments.firsts[removed] }
}

fn read_standby(path: Path) -> Reached {
  claim if succeeds {
    any synced_restart_point returned point { point == result.point }
  }

  claim if succeeds {
    any snapshot.check_can_go_on(checked) returned _ { checked.folder.name == result.name }
  }

  store = Store.find_for_trim(path) catch NoStandby(e) { fail refusal(path.display(), "{e}") }
  name = copy store.folder.name
  point = synced_restart_point(store, path)
  snapshot.check_can_go_on(store) catch e { fail refusal(name, "{e}") }
  Reached { name, point }
}

fn synced_restart_point(store: Store, path: Path) -> Position {
  // The restart point is synced after it has been read.
  claim if succeeds {
    any Store.restart_point returned some(found) { found.position == result }
  }

  claim if succeeds {
    after Store.restart_point(asked) returned _ {
      any io.Folder.sync(folder, path_in) returned _ {
        path_in == "" and folder.name == asked.folder.name
      }
    }
  }

  point = store.restart_point_for_trim() catch e { fail refusal(store.folder.name, "{e}") }

  // Replay may have just renamed it into place, or have been killed before it synced that. The same
  // goes for a backup and its folder.
  store.folder.sync()
  io.sync_parent(path)
  point.position
}

fn refusal(name: Str, reason: Str) -> Refusal { :standby(name, reason) }

// Returns how many it removed.
fn remove_spent(segments: Segments, reached: [Reached]) -> Size {
  // Nothing is removed until the log has passed for every standby's, and its folder is synced.
  claim before io.Folder.remove(_, _, _) {
    io.Folder.sync(_, "") returned _
      and every standby in reached { Segments.check_fits_standby(_, standby.point) returned _ }
  }

  // The oldest goes first, and each removal is durable. The newest stays, and so does any that a
  // standby needs.
  claim before io.Folder.remove(_, name, durable) {
    index = io.Folder.remove.calls.size
    durable
      and index + 1 < segments.firsts.size
      and name == segment.name_of(segments.firsts[index])
      and every standby in reached { is_unneeded(segments, index, standby.point) }
  }

  claim if succeeds { result == io.Folder.remove.calls.size }

  for standby in reached {
    segments.check_fits_standby(standby.point) catch LogError(e) {
      fail refusal(standby.name, "{e}")
    }
  }

  count = count_spent(segments, reached)

  // Each removal is durable before the next begins, and so is the last of a trim that was killed.
  // Otherwise a power cut could bring back a segment without the one after it.
  segments.folder.sync()
  for first in segments.firsts[..count] { segments.folder.remove(segment.name_of(first)) }
  count
}

// A standby still needs the commits after its restart point, even those that haven't arrived. Each
// is read from the last segment that's named for it or an earlier one, which is never this one.
spec fn is_unneeded(segments: Segments, index: Int, point: Position) -> Bool {
  0 <= index < segments.firsts.size - 1
    and segments.firsts[index] <= point.commit
    and segments.firsts[index + 1] <= point.commit + 1
}

// Counts the oldest segments that are behind every standby, up to the one that's always kept.
fn count_spent(segments: Segments, reached: [Reached]) -> Size {
  claim if succeeds { result == 0 or result < segments.firsts.size }
  claim if succeeds {
    every index in 0..result {
      every standby in reached { is_unneeded(segments, index, standby.point) }
    }
  }

  kept = newest_with_a_commit(segments)
  for index in 0..kept {
    (first, next) = (segments.firsts[index], segments.firsts[index + 1])
    end = end_of(segments, index)
    if not reached.all(standby => is_behind(first, next, end, standby.point)) { return index }
  }

  kept
}

// Returns whether all of a segment's commits are at or before a restart point, and always will be.
// A segment after a gap may be a leftover, and then the shipper may still be writing this one.
fn is_behind(first: Size, next_first: Size, end: Int?, point: Position) -> Bool {
  runs_past = end is some(offset) and offset > point.offset
  first <= point.commit and next_first - 1 <= point.commit and not runs_past
}

// Returns the byte of the log at which a segment ends, or none if its header can't say.
fn end_of(segments: Segments, index: Size) -> Int? {
  found = segments.open(index) catch LogError(:damaged_segment(_)) { none }
  found?.contents.end()
}

// Returns the oldest if none has a whole commit.
fn newest_with_a_commit(segments: Segments) -> Size {
  for index in reverse 0..segments.firsts.size {
    has_commit = segments.open(index)?.has_commits(1) catch LogError(:damaged_segment(_)) { false }
    if has_commit == true { return index }
  }

  0
}
