import crc
import random
import system { FakeDisk }
import ./fixtures { plain_settings, ship, standby_files, start_standby, stop_after }
import ./output
import ./records { PageId, Record }
import ./script
import ./serial
import ./segment
import ./short_replay
import ./snapshot
import ./trim

with Fs, Disk, FileInfo, FileControl = FakeDisk.new()

// Each of the 20 commits changes the same page twice. With room for two pages, that's a batch.
fn open_replay(checkpoint_every: Duration) -> Replay {
  var log = List<u8>()
  var encoder = script.Encoder(edit log, 512)
  for line in "insert 0:0 0 a\ninsert 0:0 0 b\ncommit\n".repeat(20).lines() {
    encoder.add_line(edit log, line)
  }

  io.save("log", log)
  Replay.open("log", "standby", Settings { workers: 2, buffer_pages: 2, checkpoint_every })
}

test "with nobody waiting, one checkpoint covers many batches" {
  var replay = open_replay(1h)
  expect not replay.advance() and replay.saved.commit == 20
}

test "a waiting reader makes replay stop after the batch that it's on" {
  var replay = open_replay(1h)
  _turnstile = io.lock("standby/", shared: true)
  expect replay.apply_until_due() and replay.applied.commit == 1
}

test "a saved read leaves out what's only in memory, and doesn't wait for it" {
  var replay = open_replay(0s)
  expect replay.advance()
  _pages = gate.enter_to_replay(replay.store.folder)
  expect replay.apply_until_due() and replay.applied.commit == 2
  expect snapshot.read_saved("standby", it => output.pages(it, [PageId { file: 0, number: 0 }]))
    == "commit 1\n0:0 ba\n"
}

test "a saved read doesn't make replay stop" {
  var replay = open_replay(1h)
  _ = snapshot.read_saved("standby", saved => {
    expect not replay.apply_until_due() and replay.applied.commit == 20
    output.status(saved)
  })
}

test "a trim doesn't wait for replay, or make it stop" {
  var replay = open_replay(1h)
  io.make_folders("segments")
  io.save("segments/{segment.name_of(1)}", serial.segments_of([], [1])[1])
  _pages = gate.enter_to_replay(replay.store.folder)
  expect trim.run("segments", ["standby"]).removed == 0
  expect not replay.apply_until_due() and replay.applied.commit == 20
}

test "a checkpoint is saved when its time is up, even if the buffer has room" {
  var replay = open_replay(0s)
  expect replay.advance() and replay.saved.commit == 1
}

// ## Others at the same standby

test "no commit is applied twice, even if the lock file is removed and a second replay starts" {
  var first = open_replay(0s)
  expect first.advance()
  io.remove("standby/replay.lock")
  var second = open_replay(0s)

  expect first.advance()
  expect second.advance() fails Refusal.standby_changed
  expect first.store.restart_point()?.position.commit == 2
  expect io.read("standby/pages/0") == concat(["baba", List.filled(508, u8(0))])
}

test "replay stops if an older copy of the standby is restored under it" {
  var replay = open_replay(0s)
  expect replay.advance()
  (page, restart) = (io.read("standby/pages/0"), io.read("standby/restart"))
  expect replay.advance()
  io.save("standby/pages/0", page)
  io.save("standby/restart", restart)

  expect replay.advance() fails Refusal.standby_changed
  expect io.read("standby/pages/0") == page and io.read("standby/restart") == restart
}

test "wherever a second replay is stopped, the first goes on only from a whole checkpoint" {
  var first = open_replay(0s)
  expect first.advance()
  io.remove("standby/replay.lock")
  var second = open_replay(0s)
  stop_after(each(0..30), () => { _ = second.advance() })

  _ = first.advance() catch Refusal(:standby_changed) { false }
  _ = take second
  expect open_replay(0s).saved.commit == 2
  expect io.read("standby/pages/0") == concat(["baba", List.filled(508, u8(0))])
}

// ## A log inside the standby

test "replay never changes its log, whichever of the standby's names that has" {
  var replay = open_replay(0s)
  expect replay.advance()
  settings = replay.settings
  _ = take replay

  names = io.list_names("standby").filter(name => name != "pages") + ["journal", "log"]
  name = each(names + ["pages/0", "pages/1", "pages/log"])
  log = io.read("log")
  standby: Path = "standby"
  path = standby.inside(name) else panic("it's a plain name")
  io.save(path, log)
  _ = run(path, standby, settings) catch _ { expect name != "log" }
  expect io.read(path) == log
}

// ## Another database's log

// Replays the first `count` of our commits, and then offers the standby their log. Wherever it's
// told to stop, it has to go on if that begins with the same commits, and otherwise stay as it is.
fn check_other_log(ours: [List<Record>], count: Size, theirs: [List<Record>]) {
  io.save("log", serial.log_of(ours[..count]))
  _ = run("log", "standby", plain_settings)

  io.save("log", serial.log_of(theirs))
  for until in [some(count), none] {
    settings = Settings { ..plain_settings, until }
    if theirs.starts_with(ours[..count]) {
      last = until else theirs.size
      expect run("log", "standby", settings) == last
      expect standby_files(Fs.files) == serial.replay(theirs[..last])
    } else {
      expect run("log", "standby", settings) fails LogError.other_history(_)
      expect standby_files(Fs.files) == serial.replay(ours[..count])
    }
  }
}

// Each CRC is blind to bytes that end with their own.
type Seal = plain | crc32 | crc32c | crc64

fn Seal.added_to(self, bytes: [u8]) -> List<u8> {
  match self {
    :plain => copy bytes
    :crc32 => concat([bytes, crc.crc32(0, bytes).le_bytes()])
    :crc32c => concat([bytes, crc.crc32c(0, bytes).le_bytes()])
    :crc64 => concat([bytes, crc.crc64(0, bytes).le_bytes()])
  }
}

fn write_of(bytes: [u8]) -> Record { :change(PageId { file: 1, number: 0 }, :write(0, bytes)) }

test "two logs count as one just if they're the same up to the restart point" (seed: Int) {
  var rng = random.new(seed), ours = serial.random_commits(seed, 3, records: 4, pages: 4)
  var theirs = copy ours
  (seal, differing, size) = (each(Seal.all), rng.below(3), rng.between(1, 200))
  ours[differing].push(write_of(seal.added_to(rng.bytes(size))))
  theirs[differing].push(write_of(seal.added_to(rng.bytes(size))))
  check_other_log(ours, each(0..=3), theirs)
}

test "no bytes in a record make its log pass for another" (seed: Int) {
  var rng = random.new(seed)
  shared_start = serial.random_commits(seed, rng.below(3), records: 4, pages: 4)
  (last, next) = (rng.bytes(rng.below(200)), rng.bytes(rng.below(200)))
  ours = shared_start + [[write_of(last)], [write_of(next)]]
  our_log = serial.log_of(ours)

  // Their record's bytes lie across our restart point. Each try changes those that didn't come out
  // as our log has them, which would undo any fixed way of hiding them.
  start = serial.log_of(shared_start + [[write_of([])]]).size - log_format.digest_size
  wanted = our_log[start..]
  var forged = copy wanted
  for _ in 0..each(0..3) {
    their_log = serial.log_of(shared_start + [[write_of(forged)]])
    for i, byte in wanted { forged[i] ^= byte ^ their_log[start + i] }
  }

  check_other_log(ours, shared_start.size + 1, shared_start + [[write_of(forged)]])
}

// ## Segments that come and go

test "a commit isn't missing just because the list of segments was out of date" {
  commits = serial.random_commits(1, 5, records: 4, pages: 4)
  start_standby("standby", commits[..2])
  ship(commits, [3, 4, 5])

  var replay = Replay.open("log", "standby", plain_settings)
  listed = each([1].list(), [5].list(), [3, 5].list())
  Fs.list.answer_next(:ok(listed.map(first => segment.name_of(first))))
  replay.catch_up()
  expect replay.saved.commit == 5 and standby_files(Fs.files) == serial.replay(commits)
}

// ## A standby that has lost pages

test "whatever a standby's files have lost, a replay that succeeds leaves serial replay's" {
  // File 2 is empty, and the last commit changes nothing.
  all = short_replay.commits() + [[:truncate(2, 0)], []]
  io.save("log", serial.log_of(all))
  short_replay.replay_until(each(1, 4, 5))
  name = io.list_names("standby/pages").get(each(0..3)) else return
  had = io.read("standby/pages/{name}")
  size = had.size - each(0, 1, serial.page_size, had.size, had.size + 1)
  if size < 0 {
    io.remove("standby/pages/{name}")
  } else {
    io.save("standby/pages/{name}", had[..size])
  }

  short_replay.replay_until(5) catch _ {
    expect size < had.size
    return
  }

  for file, bytes in serial.replay(all) { expect io.read("standby/pages/{file}") == bytes }
}
