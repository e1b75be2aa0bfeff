// Lets replay and readers, which are separate processes, take turns at a standby's pages.
//
// Replay locks the pages while it has commits that aren't in the files yet, and readers share that
// lock. Whoever waits for it holds a second lock, the turnstile. That tells replay that a reader is
// waiting, and stops a stream of readers from keeping replay out.
import io

pub fn enter_to_replay(folder: io.Folder) -> io.Lock { enter(folder, shared: false) }
pub fn enter_to_read(folder: io.Folder) -> io.Lock { enter(folder, shared: true) }

pub fn is_anyone_waiting(folder: io.Folder) -> Bool {
  _turnstile = folder.lock(wait: 0s) catch io.Error { reason: :busy, .. } { return true }
  false
}

fn enter(folder: io.Folder, shared: Bool) -> io.Lock {
  // Locks aren't granted in order. So readers wait side by side, and all get in at the same pause.
  _turnstile = folder.lock(shared: shared)
  folder.subfolder("pages").lock(shared: shared)
}
