// Swaps a standby's folder with its backup's, while replay or a read is using it.
import io
import system { FakeDisk }
import tasks
import unix
import ./output
import ./serial
import ./short_replay { checked_snapshot, commits, read_late, replay_first, replay_until }
import ./snapshot { read_saved }

with Fs, Disk, FileInfo, FileControl = FakeDisk.new(), Process = unix.FakeProcess.new()

// Leaves the standby at commit 2, and a backup of it at commit 1.
fn start_with_backup() {
  replay_first()
  io.rename("standby", "backup")
  replay_until(2)
}

fn swap_with_backup() {
  expect io.Folder.open_to_edit(".").swap("standby", "backup", durable: false)
}

test "a backup that's swapped in late in a checkpoint doesn't get its restart point" {
  start_with_backup()
  _ = tasks.all(
    () => replay_until(3) catch _ {},
    () => {
      while io.read("standby/pages/1") != serial.replay(commits())[1] { _ = tasks.sleep(1ms) }
      swap_with_backup()
    },
  )

  expect checked_snapshot() == 1
}

test "a saved read that starts again stays with its standby" {
  start_with_backup()
  text = read_saved("standby", saved => {
    if saved.visible.position.commit == 2 {
      replay_until(3)
      swap_with_backup()
    }

    output.pages(saved, [])
  })

  expect text == "commit 3\n"
}

test "whenever a standby and its backup are swapped, neither is mixed with the other" {
  start_with_backup()
  delay = 1ms * each(0..100)
  _ = tasks.all(
    () => replay_until(3) catch _ {},
    () => read_late(10ms, 10ms),
    () => {
      _ = tasks.sleep(delay)
      swap_with_backup()
    },
  )

  for _ in 0..2 {
    _ = checked_snapshot()
    replay_until(3)
    expect checked_snapshot() == 3
    swap_with_backup()
  }
}
