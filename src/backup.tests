// Makes backups, and restores them in the ways that an operator might.
import file_details
import random
import system { FakeDisk }
import unix
import ./fixtures { crash_until, standby_files, stop_after }
import ./output
import ./records { PageId, Record }
import ./replay
import ./serial { Files }
import ./short_replay

with Fs, Disk, FileInfo, FileControl = FakeDisk.new(), Process = unix.FakeProcess.new()

const last_commit = 4

// With few pages, most checkpoints change some that another has changed.
fn random_history(seed: Int) -> List<List<Record>> {
  serial.random_commits(seed, last_commit, records: 4, pages: 3)
}

// It saves just one checkpoint.
fn replay_until(log: Path, standby: Path, last: Size) {
  settings = replay.Settings { workers: 1, buffer_pages: 999, checkpoint_every: 1h, until: last }
  _ = replay.run(log, standby, settings)
}

fn stop_replay(last: Size, changes: Int) {
  stop_after(changes, () => replay_until("log", "site", last))
}

// Stops site's checkpoint somewhere between saving its journal and removing it.
fn crash(edit rng: random.Rng, from: Size, to: Size) {
  replay_until("log", "site", from)
  crash_until(() => Fs.files.has("site/journal"), changes => stop_replay(to, changes))

  journal = io.read("site/journal")
  stop_replay(to, rng.below(16))
  io.save("site/journal", journal)  // A power cut can bring it back.
}

// Makes spare a backup of the last of these commits, and does what `cp -r spare/. site/` does.
fn restore(commits: [List<Record>]) {
  io.remove_tree("source")
  io.remove_tree("spare")
  io.save("source.log", serial.log_of(commits))
  replay_until("source.log", "source", commits.size)
  _ = run("source", "spare")

  io.save("site/restart", io.read("spare/restart"))
  for name in io.list_names("spare/pages") {
    io.save("site/pages/{name}", io.read("spare/pages/{name}"))
  }
}

// Returns false if the command fails, and expects it to have changed nothing then.
fn is_accepted<E>(command: fn() fails E) -> Bool {
  before = copy Fs.files
  command() catch _ {
    expect Fs.files == before
    return false
  }

  true
}

// Returns whether site is accepted by a read, a saved read, a backup and a replay. Any pages that
// one of them gives have to be the source's.
fn try_every_command(commits: [List<Record>]) -> List<Bool> {
  [
    is_accepted(() => { _ = check_pages(Snapshot.open("site"), commits) }),
    is_accepted(() => {
      _ = snapshot.read_saved("site", saved => check_pages(saved, commits))
    }),
    is_accepted(() => {
      commit = run("site", "copy")
      expect standby_files(Fs.files, "copy") == serial.replay(commits[..commit])
    }),
    is_accepted(() => {
      replay_until("log", "site", last_commit)
      expect standby_files(Fs.files, "site") == serial.replay(commits)
    }),
  ]
}

fn check_pages(standby: Snapshot, commits: [List<Record>]) -> Text {
  for file, bytes in serial.replay(commits[..standby.visible.position.commit]) {
    for number, page in bytes.chunks(serial.page_size).list() {
      shown = standby.page(PageId { file, number: u32(number) })
      expect shown == page.list()
    }
  }

  output.status(standby)
}

// Copies a backup of any commit over site, usually this database's, and returns its commits.
fn restore_any(edit rng: random.Rng, ours: [List<Record>]) -> List<List<Record>> {
  history = if rng.below(4) == 0 { random_history(rng.below(1000)) } else { copy ours }
  restored = copy history[..rng.below(last_commit + 1)]
  restore(restored)
  restored
}

// Returns whether site has lost a page that `later` has and `earlier` doesn't, or has other bytes
// there. A checkpoint writes such pages straight to the files, so its journal can't mend them.
fn has_spoiled_added_pages(earlier: Files, later: Files) -> Bool {
  found = standby_files(Fs.files, "site")
  later.any((file, bytes) => {
    had = earlier.get(file)?.size else 0
    bytes.size > had and found.get(file)?.slice(had, bytes.size) != bytes[had..]
  })
}

test "whatever backups are copied over a crashed standby, its pages are the source's or refused" (
  seed: Int,
) {
  var rng = random.new(seed)
  ours = random_history(seed)
  from = rng.below(last_commit)
  to = rng.between(from + 1, last_commit)
  io.save("log", serial.log_of(ours))
  crash(edit rng, from, to)

  var restored = restore_any(edit rng, ours)
  if each(false, true) {
    restored = copy ours[..if rng.below(4) == 0 { to } else { from }]
    restore(restored)
  }

  can_go_on = (restored == ours[..from] or restored == ours[..to])
    and not has_spoiled_added_pages(serial.replay(ours[..from]), serial.replay(ours[..to]))
  expect try_every_command(ours) == List.filled(4, can_go_on)
}

// ## Hard links

fn files_below(standby: io.Folder) -> List<Text> {
  standby.walk(_ => true).filter(entry => entry.stat.kind == :file).map(entry => copy entry.name)
}

fn contents_of(standby: io.Folder) -> Map<Text, List<u8>> {
  Map.of(files_below(standby), name => (copy name, standby.read(name)))
}

test "whichever files two standbys share, replaying one never changes the other" (seed: Int) {
  var rng = random.new(seed)
  commits = random_history(seed)
  io.save("log", serial.log_of(commits))
  replay_until("log", "first", rng.below(last_commit))
  stop_after(rng.below(30), () => replay_until("log", "first", last_commit))

  // Each file is linked, copied or, if it's a lock, perhaps left out as a backup would leave it.
  (top, first) = (io.Folder.open_to_edit("."), io.Folder.open_to_read("first"))
  top.make_folders("site/pages")
  var shares_pages = false
  for name in files_below(first) {
    if rng.below(3) == 0 {
      file_details.make_hard_link_in(top, "first/{name}", "site/{name}")
      if name.starts_with("pages/") { shares_pages = true }
    } else if not name.ends_with(".lock") or rng.below(2) == 0 {
      top.save("site/{name}", first.read(name))
    }
  }

  before = contents_of(first)
  accepted = try_every_command(commits)
  expect contents_of(first) == before
  expect accepted == [true, true, true, not shares_pages]
}

// ## After a crash

test "wherever replay is stopped, a backup has what a read shows, and changes nothing" {
  short_replay.replay_first()
  short_replay.interrupt_replay(each(0..60), is_power_cut: each(false, true))
  (commit, before) = (short_replay.checked_snapshot(), copy Fs.files)
  expect run("standby", "copy") == commit
  for file, bytes in serial.replay(short_replay.commits()[..commit]) {
    expect io.read("copy/pages/{file}") == bytes
  }

  io.remove_tree("copy")
  expect Fs.files == before
}
