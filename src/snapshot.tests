// These runs are short, so that a simulation can try many orders. src/commands/ has longer ones.
import sim
import system { FakeDisk }
import tasks
import unix
import ./fixtures { crash_until, stop_after }
import ./output
import ./records { Record }
import ./serial { Files }
import ./short_replay {
  checked_snapshot, commits, every_page, interrupt_replay, left, read_late, replay_first,
  replay_until,
}

with Fs, Disk, FileInfo, FileControl = FakeDisk.new(), Process = unix.FakeProcess.new()

fn read_beside_replay(delay: Duration) -> (Int, Int) {
  (_, quick, slow) =
    tasks.all(() => replay_until(3), () => read_late(delay, 0s), () => read_late(delay + 3ms, 20ms))
  (quick, slow)
}

// Expects one commit's pages, from the restart point on, and returns that commit.
fn checked_saved_read<E>(after_each_file: fn() fails E) -> Int {
  restart = Store.open_to_read("standby").restart_point() else panic("there's a standby")
  text = read_saved("standby", saved => {
    "{saved.visible.position.commit} {every_page(saved, after_each_file)}"
  })

  commit = text.cut(' ').0.to_int() else panic("it begins with the commit")
  expect text == "{commit} {serial.replay(commits()[..commit])}"
  expect commit >= restart.position.commit
  commit
}

fn read_saved_late(delay: Duration, pause: Duration) -> Int {
  _ = tasks.sleep(delay)
  checked_saved_read(() => { _ = tasks.sleep(pause) })
}

fn read_saved_beside_replay(delay: Duration) -> Int {
  (_, quick, _) = tasks.all(
    () => replay_until(3),
    () => read_saved_late(delay, 0s),
    () => read_saved_late(delay + 3ms, 10ms),
  )

  quick
}

// Replays to the end, unless it's stopped after this many changes to the disk.
fn replay_for(changes: Int) { stop_after(changes, () => replay_until(3)) }

fn has_journal() -> Bool { Fs.files.has("standby/journal") }

fn leave_a_journal() {
  replay_first()
  crash_until(has_journal, changes => {
    Disk.failing_changes = [changes]
    expect replay_until(2) fails io.Error { .. }
  })
}

fn mark(number: u32, bytes: [u8]) -> Record {
  :change(PageId { file: 0, number }, :write(0, bytes))
}

// ## Plain reads

test "a quick reader and a slow one see whole commits, whenever in a replay they come" {
  var seen = Set<Int>()
  for delay in 0..120 {
    io.remove_tree("standby")
    replay_first()
    seen.add(read_beside_replay(1ms * delay).0)
  }

  expect seen == Set.of([1, 2, 3])
}

test "readers see whole commits, in whatever order their tasks and replay's run" {
  replay_first()
  _ = simulate(only: [], () => read_beside_replay(1ms * Sim.below(60)))
  expect checked_snapshot() == 3
}

test "a read shows one commit wherever replay is stopped, and then its recovery too" {
  replay_first()
  is_power_cut = each(false, true)
  for changes in [each(0..60), each(0..14)] {
    interrupt_replay(changes, is_power_cut)
    _ = checked_snapshot()
  }

  _ = read_beside_replay(0s)
  expect checked_snapshot() == 3
}

test "a read waits for a recovery that's under way" {
  leave_a_journal()
  _ = tasks.all(
    () => replay_until(2),
    () => {
      while io.read("standby/pages/0").starts_with("boiler") { _ = tasks.sleep(1ms) }
      expect io.exists("standby/journal")
      expect Snapshot.open("standby").journal is none
    },
  )
}

test "recovery waits for a read that's under way" {
  leave_a_journal()
  _ = tasks.all(
    () => {
      standby = Snapshot.open("standby")
      _ = tasks.sleep(5s)
      expect standby.journal is not none and io.exists("standby/journal")
    },
    () => {
      _ = tasks.sleep(1s)
      replay_until(2)
    },
  )

  expect checked_snapshot() == 2 and not io.exists("standby/journal")
}

// ## What's already saved

test "saved reads see whole commits, whenever in a replay or a recovery they come" {
  has_crashed = each(false, true)
  var seen = Set<Int>()
  for delay in 0..120 {
    io.remove_tree("standby")
    if has_crashed { leave_a_journal() } else { replay_first() }
    seen.add(read_saved_beside_replay(1ms * delay))
  }

  expect seen == if has_crashed { Set.of([2, 3]) } else { Set.of([1, 2, 3]) }
}

test "saved reads see whole commits, in whatever order their tasks and replay's run" {
  replay_first()
  _ = simulate(only: [], () => read_saved_beside_replay(1ms * Sim.below(60)))
  expect checked_snapshot() == 3
}

test "however far replay gets in the middle of a saved read, that shows what a plain one then does" {
  if each(false, true) { leave_a_journal() } else { replay_first() }
  var changes: Int? = each(0..60)
  commit = checked_saved_read(() => {
    if changes.take() is some(count) { replay_for(count) }
  })

  expect commit == checked_snapshot()
}

test "wherever replay is stopped, a saved read shows what a plain one does, and changes nothing" {
  replay_first()
  replay_for(each(0..60))
  if each(false, true) { Disk.restart(0) }

  before = Disk.changes_tried
  expect read_saved("standby", output.status) == output.status(Snapshot.open("standby"))
  expect read_saved_late(0s, 0s) == checked_snapshot() and Disk.changes_tried == before
}

test "a page that's cut off under a saved read isn't taken for damage" {
  io.save("log", serial.log_of([[mark(1, "cut")], [:truncate(0, 1)]]))
  replay_until(1)
  text = read_saved("standby", saved => {
    if saved.visible.position.commit == 1 { replay_until(2) }
    output.pages(saved, [PageId { file: 0, number: 1 }])
  })

  expect text == "commit 2\n0:1 (past the end)\n"
}

test "slow saved reads finish beside a replay that never rests, and don't keep it out" {
  last = 30
  numbers = List.filled_by(last, i => "{i + 1}")
  io.save("log", serial.log_of(numbers.map(number => [mark(0, number)])))
  replay_until(1)
  delay = 5ms * each(0..10)
  _ = tasks.all(
    () => replay_until(last),
    () => tasks.map_index(3, reader => {
      _ = tasks.sleep(delay + 70ms * reader)
      var commit = 0
      while commit < last {
        var tries = 0
        text = read_saved("standby", saved => {
          (tries, commit) = (tries + 1, saved.visible.position.commit)
          _ = tasks.sleep(200ms)  // That's long enough for several checkpoints.
          output.pages(saved, [left])
        })

        expect text == "commit {commit}\n0:0 {commit}\n" and tries <= 3
      }
    }),
  )
}

test "a saved read starts again even if the standby has no lock to hold" {
  replay_first()
  text = read_saved("standby", saved => {
    if saved.visible.position.commit == 1 { replay_until(2) }
    io.remove("standby/checkpoint.lock")
    output.pages(saved, [])
  })

  expect text == "commit 2\n"
}

test "a saved read doesn't show a journal that's older than the restart point" {
  leave_a_journal()
  journal = io.read("standby/journal")
  replay_until(3)
  io.save("standby/journal", journal)
  expect read_saved("standby", output.status) fails ForeignJournal {}
}

test "a saved read starts again if a whole checkpoint came before it looked for a journal" {
  replay_first()
  stale = Store.find_for_read("standby").restart_point() else panic("there's a standby")
  replay_until(2)
  crash_until(has_journal, changes => replay_for(changes))

  saved = Snapshot { ..Snapshot(Store.find_for_read("standby"), pause: none), restart_point: stale }
  expect saved.journal is not none and saved.look_unless_overtaken(output.status) is none
}

// ## Whole files

test "a file of several pieces is read whole, wherever its checkpoint was stopped" {
  piece = u32(piece_size / serial.page_size)
  all: List<List<Record>> = [
    [0, piece - 1, piece, 2 * piece + 1].map(number => mark(number, "old")),
    [mark(piece - 1, "new"), :truncate(0, piece), mark(piece + 1, "new"), :truncate(5, 0)]
      + [mark(each(2 * piece, 3 * piece), "end")],
  ]

  io.save("log", serial.log_of(all))
  replay_until(1)
  stop_after(each(0..30), () => replay_until(2))

  standby = Snapshot.open("standby")
  var files = Files()
  for file, _ in standby.visible.sizes {
    edit whole = files.get_or_insert(file, [])
    standby.read_file(file, bytes => whole.extend(bytes))
  }

  expect files == serial.replay(all[..standby.visible.position.commit])
}

test "a journal doesn't hide that a file has lost pages" {
  leave_a_journal()
  io.save("standby/pages/1", "")
  expect Snapshot.open("standby").read_file(1, _ => {}) fails Damaged { .. }
}
