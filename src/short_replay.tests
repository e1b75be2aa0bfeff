// A replay of three commits into the folder standby. It's short enough to stop at every step, or to
// run in many orders beside readers.
import io
import system { FakeDisk }
import tasks
import ./records { Move, PageId, Record }
import ./replay
import ./serial { Files }
import ./snapshot { Snapshot }

with Fs, Disk, FileInfo, FileControl = FakeDisk.new()

pub const left = PageId { file: 0, number: 0 }
const right = PageId { file: 1, number: 1 }
const added = PageId { file: 1, number: 3 }

// The second commit changes stored pages of two files. The third cuts one off, and grows it again.
pub fn commits() -> List<List<Record>> {
  [
    [:change(left, :write(0, "boiler")), :change(right, :write(0, "pump"))],
    [:move(Move { from: left, from_at: 3, to: right, to_at: 0 }), :change(left, :insert(0, "a"))],
    [:truncate(1, 1), :move(Move { from: left, from_at: 2, to: added, to_at: 0 })],
  ]
}

// Saves a checkpoint after each commit.
pub fn replay_until(last: Size) {
  settings = replay.Settings { workers: 1, buffer_pages: 1, checkpoint_every: 0s, until: last }
  _ = replay.run("log", "standby", settings)
}

pub fn replay_first() {
  io.save("log", serial.log_of(commits()))
  replay_until(1)
}

// Replays to the end, unless the disk or the power fails after this many changes.
pub fn interrupt_replay(changes: Int, is_power_cut: Bool) {
  Disk.power_loss_after = if is_power_cut { changes } else { -1 }
  Disk.failing_changes = if is_power_cut { [] } else { [changes] }
  replay_until(3) catch _ {}

  (Disk.power_loss_after, Disk.failing_changes) = (-1, [])
  if is_power_cut { Disk.restart(changes) }
}

pub fn every_page<E>(standby: Snapshot, after_each_file: fn() fails E) -> Files {
  var files = Files()
  for file, size in standby.visible.sizes {
    files[file] = List
      .filled_by(size, number => {
        standby.page(PageId { file, number: u32(number) }) else panic("it's within its file")
      })
      .flatten()

    after_each_file()
  }

  files
}

// Reads every page, with a pause after each file. It expects one commit's, and returns that commit.
pub fn checked_snapshot(pause: Duration = 0s) -> Int {
  standby = Snapshot.open("standby")
  files = every_page(standby, () => { _ = tasks.sleep(pause) })
  for file, bytes in files {
    var whole = List<u8>()
    standby.read_file(file, piece => whole.extend(piece))
    expect whole == bytes
  }

  commit = standby.visible.position.commit
  expect files == serial.replay(commits()[..commit])
  expect commit >= standby.restart_point.position.commit
  commit
}

// Waits, and then reads with this pause after each file.
pub fn read_late(delay: Duration, pause: Duration) -> Int {
  _ = tasks.sleep(delay)
  checked_snapshot(pause)
}
