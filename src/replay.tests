import system { FakeDisk }
import ./script

with Fs, Disk, FileInfo, FileControl = FakeDisk.new()

// Each of the 20 commits changes the same page twice. With room for two pages, that's a batch.
fn open_replay(checkpoint_every: Duration) -> Replay {
  var log = List<u8>()
  var encoder = script.Encoder(edit log, 512)
  for line in "insert 0:0 0 a\ninsert 0:0 0 b\ncommit\n".repeat(20).lines() {
    encoder.add_line(edit log, line)
  }

  io.save("log", log)
  Replay.open("log", "standby", Settings { workers: 2, buffer_pages: 2, checkpoint_every })
}

test "with nobody waiting, one checkpoint covers many batches" {
  var replay = open_replay(1h)
  expect not replay.advance() and replay.saved.commit == 20
}

test "a waiting reader makes replay stop after the batch that it's on" {
  var replay = open_replay(1h)
  _turnstile = io.lock("standby/", shared: true)
  expect replay.apply_until_due() and replay.applied.commit == 1
}

test "a checkpoint is saved when its time is up, even if the buffer has room" {
  var replay = open_replay(0s)
  expect replay.advance() and replay.saved.commit == 1
}

// ## Others at the same standby

test "no commit is applied twice, even if the lock file is removed and a second replay starts" {
  var first = open_replay(0s)
  expect first.advance()
  io.remove("standby/replay.lock")
  var second = open_replay(0s)

  expect first.advance()
  expect second.advance() fails Refusal.standby_changed
  expect first.store.restart_point()?.position.commit == 2
  expect io.read("standby/pages/0") == concat(["baba", List.filled(508, u8(0))])
}

test "replay stops if an older copy of the standby is restored under it" {
  var replay = open_replay(0s)
  expect replay.advance()
  (page, restart) = (io.read("standby/pages/0"), io.read("standby/restart"))
  expect replay.advance()
  io.save("standby/pages/0", page)
  io.save("standby/restart", restart)

  expect replay.advance() fails Refusal.standby_changed
  expect io.read("standby/pages/0") == page and io.read("standby/restart") == restart
}

test "wherever a second replay is stopped, the first goes on only from a whole checkpoint" {
  var first = open_replay(0s)
  expect first.advance()
  io.remove("standby/replay.lock")
  var second = open_replay(0s)
  Disk.failing_changes = [each(0..30)]
  _ = second.advance() catch _ {}
  Disk.failing_changes = []

  _ = first.advance() catch Refusal(:standby_changed) { false }
  _ = take second
  expect open_replay(0s).saved.commit == 2
  expect io.read("standby/pages/0") == concat(["baba", List.filled(508, u8(0))])
}

// ## A log inside the standby

test "replay never changes its log, whichever of the standby's names that has" {
  var replay = open_replay(0s)
  expect replay.advance()
  settings = replay.settings
  _ = take replay

  names = io.list_names("standby").filter(name => name != "pages") + ["journal", "log"]
  name = each(names + ["pages/0", "pages/1", "pages/log"])
  log = io.read("log")
  standby: Path = "standby"
  path = standby.inside(name) else panic("it's a plain name")
  io.save(path, log)
  _ = run(path, standby, settings) catch _ { expect name != "log" }
  expect io.read(path) == log
}
