// Lets replay and readers, which are separate processes, take turns at a standby's pages.
//
// Replay locks the pages while it has commits that aren't in the files yet, and readers share that
// lock. Whoever waits for it holds a second lock, the turnstile. That tells replay that a reader is
// waiting, and stops a stream of readers from keeping replay out.
import io

pub fn enter_to_replay(folder: Path) -> io.Lock { enter(folder, shared: false) }
pub fn enter_to_read(folder: Path) -> io.Lock { enter(folder, shared: true) }

pub fn is_anyone_waiting(folder: Path) -> Bool {
  _turnstile = io.lock("{folder}/", wait: 0s) catch io.Error { reason: :busy, .. } { return true }
  false
}

fn enter(folder: Path, shared: Bool) -> io.Lock {
  // Locks aren't granted in order. So readers wait side by side, and all get in at the same pause.
  _turnstile = io.lock("{folder}/", shared: shared)
  io.lock("{folder}/pages/", shared: shared)
}
