// Lets replay and readers, which are separate processes, take turns at a standby's pages.
//
// Replay locks the pages while it has commits that aren't in the files yet, and readers share that
// lock. Whoever waits for it holds a second lock, the turnstile. That tells replay that a reader is
// waiting, and stops a stream of readers from keeping replay out.
//
// A read of what's already saved takes neither lock. But if a checkpoint overtakes it, it holds off
// the next ones by a third, or it might never finish. A stream of those can't keep replay out,
// since none is overtaken while replay waits.
import io
import ./store { pages_name }

const checkpoint_lock_name = "checkpoint.lock"

pub fn enter_to_replay(folder: io.Folder) -> io.Lock { enter(folder, shared: false) }
pub fn enter_to_read(folder: io.Folder) -> io.Lock { enter(folder, shared: true) }

pub fn is_anyone_waiting(folder: io.Folder) -> Bool {
  _turnstile = folder.lock(wait: 0s) catch io.Error { reason: :busy, .. } { return true }
  false
}

// Keeps any more checkpoints from beginning until the result is dropped. A standby has no such lock
// until replay needs it, and a reader mustn't make one.
pub fn hold_checkpoints(folder: io.Folder) -> io.File? {
  hold = folder.open(checkpoint_lock_name) catch io.Error { reason: :missing, .. } { return none }
  hold.lock(shared: true)
  hold
}

// Replay lets go at once, so that a reader doesn't have to wait for the checkpoint.
pub fn wait_for_holds(folder: io.Folder) {
  folder.open_to_write(checkpoint_lock_name, durable: false).lock()
}

fn enter(folder: io.Folder, shared: Bool) -> io.Lock {
  // Locks aren't granted in order. So readers wait side by side, and all get in at the same pause.
  _turnstile = folder.lock(shared: shared)
  folder.subfolder(pages_name).lock(shared: shared)
}
