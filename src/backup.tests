// Restores backups in the ways that an operator might.
import random
import system { FakeDisk }
import unix
import ./output
import ./records { PageId, Record }
import ./replay
import ./serial { Files }

with Fs, Disk, FileInfo, FileControl = FakeDisk.new(), Process = unix.FakeProcess.new()

const last_commit = 4

fn sample(seed: Int) -> List<List<Record>> {
  serial.random_commits(seed, last_commit, records: 4, pages: 3)
}

// It saves just one checkpoint.
fn replay_until(log: Path, standby: Path, last: Size) {
  settings = replay.Settings { workers: 1, buffer_pages: 999, checkpoint_every: 1h, until: last }
  _ = replay.run(log, standby, settings)
}

// Replaces spare with a backup of the last of these commits.
fn make_spare(commits: [List<Record>]) {
  io.remove_tree("source")
  io.remove_tree("spare")
  io.save("source.log", serial.log_of(commits))
  replay_until("source.log", "source", commits.size)
  _ = run("source", "spare")
}

fn stop_replay(last: Size, changes: Int) {
  Disk.failing_changes = [changes]
  replay_until("log", "site", last) catch io.Error(_) {}
  Disk.failing_changes = []
}

// Stops site's checkpoint somewhere between saving its journal and removing it.
fn crash(edit rng: random.Rng, from: Size, to: Size) {
  replay_until("log", "site", from)
  for changes in 0..99 {
    if io.exists("site/journal") { break }
    stop_replay(to, changes)
  }

  journal = io.read("site/journal")
  stop_replay(to, rng.below(16))
  io.save("site/journal", journal)  // A power cut can bring it back.
}

// Does what `cp -r spare/. site/` does.
fn copy_spare_over_site() {
  io.save("site/restart", io.read("spare/restart"))
  for name in io.list_names("spare/pages") {
    io.save("site/pages/{name}", io.read("spare/pages/{name}"))
  }
}

fn files_of(standby: Path) -> Files {
  Map.of(io.list_names("{standby}/pages"), name => {
    (records.parse_u32(name) else panic("it's a number"), io.read("{standby}/pages/{name}"))
  })
}

// Returns false if the command fails, and expects it to have changed nothing then.
fn is_accepted<E>(command: fn() fails E) -> Bool {
  before = copy Fs.files
  command() catch _ {
    expect Fs.files == before
    return false
  }

  true
}

// Returns whether site is accepted by a read, a saved read, a backup and a replay. Any pages that
// one of them gives have to be the source's.
fn try_every_command(commits: [List<Record>]) -> List<Bool> {
  [
    is_accepted(() => { _ = check_pages(Snapshot.open("site"), commits) }),
    is_accepted(() => {
      _ = snapshot.read_saved("site", saved => check_pages(saved, commits))
    }),
    is_accepted(() => {
      commit = run("site", "copy")
      expect files_of("copy") == serial.replay(commits[..commit])
    }),
    is_accepted(() => {
      replay_until("log", "site", last_commit)
      expect files_of("site") == serial.replay(commits)
    }),
  ]
}

fn check_pages(standby: Snapshot, commits: [List<Record>]) -> Text {
  for file, bytes in serial.replay(commits[..standby.visible.position.commit]) {
    for number, page in bytes.chunks(serial.page_size).list() {
      shown = standby.page(PageId { file, number: u32(number) })
      expect shown == page.list()
    }
  }

  output.status(standby)
}

test "whatever backup is copied over a crashed standby, its pages are the source's or refused" (
  seed: Int,
) {
  var rng = random.new(seed)
  (ours, theirs) = (sample(seed), sample(seed ^ 1))
  from = rng.below(last_commit)
  to = rng.between(from + 1, last_commit)
  io.save("log", serial.log_of(ours))
  crash(edit rng, from, to)

  restored = (if rng.below(4) == 0 { theirs } else { ours }).first_items(rng.below(last_commit + 1))
  make_spare(restored)
  copy_spare_over_site()

  // The copy cuts off what the checkpoint had added to the backup's files, and no journal has that.
  cuts_pages_off = serial.replay(restored).any((file, bytes) => {
    serial.replay(ours[..to]).get(file) is some(later) and later.size > bytes.size
  })

  fits = restored == ours[..from] or restored == ours[..to]
  expect try_every_command(ours) == List.filled(4, fits and not cuts_pages_off)
}
