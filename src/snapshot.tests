// These runs are short, so that a simulation can try many orders. src/main.tests has longer ones.
import sim
import system { FakeDisk }
import tasks
import unix
import ./backup
import ./fixtures { crash_until, stop_after }
import ./output
import ./records { Move, Record }
import ./replay
import ./serial { Files }

with Fs, Disk, FileInfo, FileControl = FakeDisk.new(), Process = unix.FakeProcess.new()

const left = PageId { file: 0, number: 0 }
const right = PageId { file: 1, number: 1 }
const added = PageId { file: 1, number: 3 }

// The second commit changes stored pages of two files. The third cuts one off, and grows it again.
fn commits() -> List<List<Record>> {
  [
    [:change(left, :write(0, "boiler")), :change(right, :write(0, "pump"))],
    [:move(Move { from: left, from_at: 3, to: right, to_at: 0 }), :change(left, :insert(0, "a"))],
    [:truncate(1, 1), :move(Move { from: left, from_at: 2, to: added, to_at: 0 })],
  ]
}

// Saves a checkpoint after each commit.
fn replay_until(last: Size) {
  settings = replay.Settings { workers: 1, buffer_pages: 1, checkpoint_every: 0s, until: last }
  _ = replay.run("log", "standby", settings)
}

fn start_standby() {
  io.save("log", serial.log_of(commits()))
  replay_until(1)
}

fn Snapshot.every_page<E>(self, after_each_file: fn() fails E) -> Files {
  var files = Files()
  for file, size in @visible.sizes {
    files[file] = List
      .filled_by(size, number => {
        @page(PageId { file, number: u32(number) }) else panic("it's within its file")
      })
      .flatten()

    after_each_file()
  }

  files
}

// Reads every page, with a pause after each file. It expects one commit's, and returns that commit.
fn checked_read(pause: Duration = 0s) -> Int {
  standby = Snapshot.open("standby")
  files = standby.every_page(() => { _ = tasks.sleep(pause) })
  for file, bytes in files {
    var whole = List<u8>()
    standby.read_file(file, piece => whole.extend(piece))
    expect whole == bytes
  }

  commit = standby.visible.position.commit
  expect files == serial.replay(commits()[..commit])
  expect commit >= standby.restart_point.position.commit
  commit
}

fn read_beside_replay(delay: Duration) -> (Int, Int) {
  (_, quick, slow) =
    tasks.all(() => replay_until(3), () => read_late(delay, 0s), () => read_late(delay + 3ms, 20ms))
  (quick, slow)
}

fn read_late(delay: Duration, pause: Duration) -> Int {
  _ = tasks.sleep(delay)
  checked_read(pause)
}

test "a quick reader and a slow one see whole commits, whenever in a replay they come" {
  var seen = Set<Int>()
  for delay in 0..120 {
    io.remove_tree("standby")
    start_standby()
    seen.add(read_beside_replay(1ms * delay).0)
  }

  expect seen == Set.of([1, 2, 3])
}

test "readers see whole commits, in whatever order their tasks and replay's run" {
  start_standby()
  _ = simulate(only: [], () => read_beside_replay(1ms * Sim.below(60)))
  expect checked_read() == 3
}

test "a read shows one commit wherever replay is stopped, and then its recovery too" {
  start_standby()
  is_power_cut = each(false, true)
  for changes in [each(0..60), each(0..14)] {
    Disk.power_loss_after = if is_power_cut { changes } else { -1 }
    Disk.failing_changes = if is_power_cut { [] } else { [changes] }
    replay_until(3) catch _ {}

    (Disk.power_loss_after, Disk.failing_changes) = (-1, [])
    if is_power_cut { Disk.restart(changes) }
    _ = checked_read()
  }

  _ = read_beside_replay(0s)
  expect checked_read() == 3
}

test "wherever replay is stopped, a backup has what a read shows, and changes nothing" {
  start_standby()
  (is_power_cut, changes) = (each(false, true), each(0..60))
  Disk.power_loss_after = if is_power_cut { changes } else { -1 }
  Disk.failing_changes = if is_power_cut { [] } else { [changes] }
  replay_until(3) catch _ {}

  (Disk.power_loss_after, Disk.failing_changes) = (-1, [])
  if is_power_cut { Disk.restart(changes) }
  (commit, before) = (checked_read(), copy Fs.files)
  expect backup.run("standby", "copy") == commit
  for file, bytes in serial.replay(commits()[..commit]) {
    expect io.read("copy/pages/{file}") == bytes
  }

  io.remove_tree("copy")
  expect Fs.files == before
}

fn has_journal() -> Bool { Fs.files.has("standby/journal") }

fn leave_a_journal() {
  start_standby()
  crash_until(has_journal, changes => {
    Disk.failing_changes = [changes]
    expect replay_until(2) fails io.Error { .. }
  })
}

test "a read waits for a recovery that's under way" {
  leave_a_journal()
  _ = tasks.all(
    () => replay_until(2),
    () => {
      while io.read("standby/pages/0").starts_with("boiler") { _ = tasks.sleep(1ms) }
      expect io.exists("standby/journal")
      expect Snapshot.open("standby").journal is none
    },
  )
}

test "recovery waits for a read that's under way" {
  leave_a_journal()
  _ = tasks.all(
    () => {
      standby = Snapshot.open("standby")
      _ = tasks.sleep(5s)
      expect standby.journal is not none and io.exists("standby/journal")
    },
    () => {
      _ = tasks.sleep(1s)
      replay_until(2)
    },
  )

  expect checked_read() == 2 and not io.exists("standby/journal")
}

// ## What's already saved

// Expects one commit's pages, from the restart point on, and returns that commit.
fn checked_saved_read<E>(after_each_file: fn() fails E) -> Int {
  restart = Store.open_to_read("standby").restart_point() else panic("there's a standby")
  text = read_saved("standby", saved => {
    "{saved.visible.position.commit} {saved.every_page(after_each_file)}"
  })

  commit = text.cut(' ').0.to_int() else panic("it begins with the commit")
  expect text == "{commit} {serial.replay(commits()[..commit])}"
  expect commit >= restart.position.commit
  commit
}

fn read_saved_late(delay: Duration, pause: Duration) -> Int {
  _ = tasks.sleep(delay)
  checked_saved_read(() => { _ = tasks.sleep(pause) })
}

fn read_saved_beside_replay(delay: Duration) -> Int {
  (_, quick, _) = tasks.all(
    () => replay_until(3),
    () => read_saved_late(delay, 0s),
    () => read_saved_late(delay + 3ms, 10ms),
  )

  quick
}

test "saved reads see whole commits, whenever in a replay or a recovery they come" {
  has_crashed = each(false, true)
  var seen = Set<Int>()
  for delay in 0..120 {
    io.remove_tree("standby")
    if has_crashed { leave_a_journal() } else { start_standby() }
    seen.add(read_saved_beside_replay(1ms * delay))
  }

  expect seen == if has_crashed { Set.of([2, 3]) } else { Set.of([1, 2, 3]) }
}

test "saved reads see whole commits, in whatever order their tasks and replay's run" {
  start_standby()
  _ = simulate(only: [], () => read_saved_beside_replay(1ms * Sim.below(60)))
  expect checked_read() == 3
}

// Replays to the end, unless it's stopped after this many changes to the disk.
fn replay_for(changes: Int) { stop_after(changes, () => replay_until(3)) }

test "however far replay gets in the middle of a saved read, that shows what a plain one then does" {
  if each(false, true) { leave_a_journal() } else { start_standby() }
  var changes: Int? = each(0..60)
  commit = checked_saved_read(() => {
    if changes.take() is some(count) { replay_for(count) }
  })

  expect commit == checked_read()
}

test "wherever replay is stopped, a saved read shows what a plain one does, and changes nothing" {
  start_standby()
  replay_for(each(0..60))
  if each(false, true) { Disk.restart(0) }

  before = Disk.changes_tried
  expect read_saved("standby", output.status) == output.status(Snapshot.open("standby"))
  expect read_saved_late(0s, 0s) == checked_read() and Disk.changes_tried == before
}

test "a page that's cut off under a saved read isn't taken for damage" {
  io.save("log", serial.log_of([[mark(1, "cut")], [:truncate(0, 1)]]))
  replay_until(1)
  text = read_saved("standby", saved => {
    if saved.visible.position.commit == 1 { replay_until(2) }
    output.pages(saved, [PageId { file: 0, number: 1 }])
  })

  expect text == "commit 2\n0:1 (past the end)\n"
}

test "slow saved reads finish beside a replay that never rests, and don't keep it out" {
  last = 30
  numbers = List.filled_by(last, i => "{i + 1}")
  io.save("log", serial.log_of(numbers.map(number => [mark(0, number)])))
  replay_until(1)
  delay = 5ms * each(0..10)
  _ = tasks.all(
    () => replay_until(last),
    () => tasks.map_index(3, reader => {
      _ = tasks.sleep(delay + 70ms * reader)
      var commit = 0
      while commit < last {
        var tries = 0
        text = read_saved("standby", saved => {
          (tries, commit) = (tries + 1, saved.visible.position.commit)
          _ = tasks.sleep(200ms)  // That's long enough for several checkpoints.
          output.pages(saved, [left])
        })

        expect text == "commit {commit}\n0:0 {commit}\n" and tries <= 3
      }
    }),
  )
}

test "a saved read starts again even if the standby has no lock to hold" {
  start_standby()
  text = read_saved("standby", saved => {
    if saved.visible.position.commit == 1 { replay_until(2) }
    io.remove("standby/checkpoint.lock")
    output.pages(saved, [])
  })

  expect text == "commit 2\n"
}

test "a saved read doesn't show a journal that's older than the restart point" {
  leave_a_journal()
  journal = io.read("standby/journal")
  replay_until(3)
  io.save("standby/journal", journal)
  expect read_saved("standby", output.status) fails ForeignJournal {}
}

test "a saved read starts again if a whole checkpoint came before it looked for a journal" {
  start_standby()
  stale = Store.find_for_read("standby").restart_point() else panic("there's a standby")
  replay_until(2)
  crash_until(has_journal, changes => replay_for(changes))

  saved = Snapshot { ..Snapshot(Store.find_for_read("standby"), pause: none), restart_point: stale }
  expect saved.journal is not none and saved.look_unless_overtaken(output.status) is none
}

// ## A standby that's replaced while it's in use

// Leaves the standby at commit 2, and a backup of it at commit 1.
fn start_with_backup() {
  start_standby()
  io.rename("standby", "backup")
  replay_until(2)
}

fn swap_with_backup() {
  expect io.Folder.open_to_edit(".").swap("standby", "backup", durable: false)
}

test "a backup that's swapped in late in a checkpoint doesn't get its restart point" {
  start_with_backup()
  _ = tasks.all(
    () => replay_until(3) catch _ {},
    () => {
      while io.read("standby/pages/1") != serial.replay(commits())[1] { _ = tasks.sleep(1ms) }
      swap_with_backup()
    },
  )

  expect checked_read() == 1
}

test "a saved read that starts again stays with its standby" {
  start_with_backup()
  text = read_saved("standby", saved => {
    if saved.visible.position.commit == 2 {
      replay_until(3)
      swap_with_backup()
    }

    output.pages(saved, [])
  })

  expect text == "commit 3\n"
}

test "whenever a standby and its backup are swapped, neither is mixed with the other" {
  start_with_backup()
  delay = 1ms * each(0..100)
  _ = tasks.all(
    () => replay_until(3) catch _ {},
    () => read_late(10ms, 10ms),
    () => {
      _ = tasks.sleep(delay)
      swap_with_backup()
    },
  )

  for _ in 0..2 {
    _ = checked_read()
    replay_until(3)
    expect checked_read() == 3
    swap_with_backup()
  }
}

// ## A standby that has lost pages

test "whatever a standby's files have lost, a replay that succeeds leaves serial replay's" {
  // File 2 is empty, and the last commit changes nothing.
  all = commits() + [[:truncate(2, 0)], []]
  io.save("log", serial.log_of(all))
  replay_until(each(1, 4, 5))
  name = io.list_names("standby/pages").get(each(0..3)) else return
  had = io.read("standby/pages/{name}")
  size = had.size - each(0, 1, serial.page_size, had.size, had.size + 1)
  if size < 0 {
    io.remove("standby/pages/{name}")
  } else {
    io.save("standby/pages/{name}", had[..size])
  }

  replay_until(5) catch _ {
    expect size < had.size
    return
  }

  for file, bytes in serial.replay(all) { expect io.read("standby/pages/{file}") == bytes }
}

// ## Whole files

test "a file of several pieces is read whole, wherever its checkpoint was stopped" {
  piece = u32(piece_size / serial.page_size)
  all: List<List<Record>> = [
    [0, piece - 1, piece, 2 * piece + 1].map(number => mark(number, "old")),
    [mark(piece - 1, "new"), :truncate(0, piece), mark(piece + 1, "new"), :truncate(5, 0)]
      + [mark(each(2 * piece, 3 * piece), "end")],
  ]

  io.save("log", serial.log_of(all))
  replay_until(1)
  stop_after(each(0..30), () => replay_until(2))

  standby = Snapshot.open("standby")
  var files = Files()
  for file, _ in standby.visible.sizes {
    edit whole = files.get_or_insert(file, [])
    standby.read_file(file, bytes => whole.extend(bytes))
  }

  expect files == serial.replay(all[..standby.visible.position.commit])
}

fn mark(number: u32, bytes: [u8]) -> Record {
  :change(PageId { file: 0, number }, :write(0, bytes))
}

test "a journal doesn't hide that a file has lost pages" {
  leave_a_journal()
  io.save("standby/pages/1", "")
  expect Snapshot.open("standby").read_file(1, _ => {}) fails Damaged { .. }
}
