import file_details
import random
import sim
import system { FakeDisk }
import tasks
import ./fixtures { path_of, ship, small_sample, start_standby, stop_after }
import ./records { PageId, Record }
import ./replay { Settings }
import ./serial

with Fs, Disk, FileInfo, FileControl = FakeDisk.new()

const settings = Settings { workers: 1, buffer_pages: 99, checkpoint_every: 1h }

fn firsts_left() -> List<Int> {
  segment.list(io.Folder.open_to_read("log")).map(first => Int(first))
}

fn expect_to_catch_up(name: Path, commits: [List<Record>]) {
  expect replay.run("log", name, settings) == commits.size
  for file, bytes in serial.replay(commits) { expect io.read("{name}/pages/{file}") == bytes }
}

test "it removes just what a plain model does, and each standby can go on" (seed: Int) {
  var rng = random.new(seed)
  commits = small_sample(seed, 8)
  firsts = serial.random_firsts(edit rng, 8)
  (a, b) = (rng.between(0, 8), rng.between(4, 8))
  start_standby("a", commits[..a])
  start_standby("b", commits[..b])
  ship(commits, firsts)
  for name in serial.other_names() { io.save("log/{name}", "mine") }

  // A part of commit 9 has arrived, or of the header before it.
  newest = serial.segments_of(commits + small_sample(seed, 1), firsts)[firsts[firsts.size - 1]]
  least = if firsts.has(9) { 0 } else { io.read(path_of(firsts[firsts.size - 1])).size }
  io.save(path_of(firsts[firsts.size - 1]), newest[..rng.between(least, newest.size - 1)])

  // Commit 8 is the last that's whole.
  holder_of_8 = firsts.filter(first => first <= 8).max() else panic("one starts at 1")
  var kept = List<Int>()
  for i, first in firsts {
    if first >= holder_of_8 or firsts[i + 1] - 1 > min(a, b) { kept.push(first) }
  }

  for removed in [firsts.size - kept.size, 0] {
    trimmed = if seed % 2 == 0 { run("log", ["a", "b"]) } else { run("log", ["b", "a"]) }
    expect trimmed.removed == removed and trimmed.first_commit == kept[0] and firsts_left() == kept
  }

  expect serial.other_names().all(name => Fs.files.has("log/{name}"))
  expect_to_catch_up("a", commits)
  expect_to_catch_up("b", commits)
}

test "whatever segments are left over, a shipper can go on appending after a trim" (seed: Int) {
  var rng = random.new(seed)
  (commits, arrived) = (small_sample(seed, 8), rng.between(1, 7))
  firsts = serial.random_firsts(edit rng, arrived)
  start_standby("a", commits[..arrived])
  start_standby("b", commits[..min(arrived, rng.between(1, 12))])
  ship(commits[..arrived], firsts)
  leftover = rng.between(arrived + 2, 12)
  ship(small_sample(seed ^ each(0, 1), 12), [leftover])

  newest = firsts[firsts.size - 1]
  shipper = io.open_to_write(path_of(newest))
  _ = run("log", ["a", "b"])
  shipper.add(serial.segments_of(commits, firsts)[newest][shipper.size()..])
  io.remove(path_of(leftover))
  expect_to_catch_up("a", commits)
  expect_to_catch_up("b", commits)
}

test "wherever a replay was stopped, a trim and then a power cut leave it what it needs" {
  commits = small_sample(1, 4)
  ship(commits, [1, 2, 3, 4])
  start_standby("a", commits[..1])
  stop_after(each(0..40), () => {
    _ = replay.run("log", "a", Settings { ..settings, until: 3 })
  })

  _ = run("log", ["a"]) catch _ {}
  Disk.restart(each(0..4))
  expect_to_catch_up("a", commits)
}

test "a restart point that hasn't been synced yet is made durable first" {
  commits = small_sample(1, 4)
  ship(commits, [1, 3])
  start_standby("a", [])
  start_standby("ahead", commits[..2])
  io.remove_tree("a/pages")
  io.rename("ahead/pages", "a/pages")
  io.save("a/next", io.read("ahead/restart"))
  io.rename("a/next", "a/restart", durable: false)

  expect run("log", ["a"]).removed == 1
  Disk.restart(each(0..6))
  expect_to_catch_up("a", commits)
}

test "wherever the power fails, there's no gap, even after a trim that was killed" {
  commits = small_sample(1, 5)
  ship(commits, [1, 2, 3, 4, 5])
  start_standby("a", commits[..4])
  if each(false, true) { io.remove(path_of(1), durable: false) }

  Disk.power_loss_after = each(0..14)
  _ = run("log", ["a"]) catch _ {}
  Disk.restart(each(0..8))
  left = firsts_left()
  expect left.size > 0 and [1, 2, 3, 4, 5].ends_with(left)
}

test "nothing is removed unless the log is shown to be every standby's" {
  (ours, theirs) = (small_sample(1, 7), small_sample(2, 7))
  start_standby("a", ours[..6])
  start_standby("b", theirs[..each(1..=7)])
  ship(ours, [1, 3, 5, 7])
  if each(false, true) { io.save(path_of(7), "STAND") }
  if each(false, true) { io.save(path_of(5), "rubbish") }

  expect run("log", ["b", "a"]) fails Refusal.standby("b", _)
  expect run("log", ["a", "b"]) fails Refusal.standby(_, _)
  expect firsts_left() == [1, 3, 5, 7]
}

// Returns the segments that are left of four, after some harm and a trim to commit 4.
fn left_after(harm: Str) -> List<Int> {
  commits = small_sample(1, 8)
  start_standby("a", commits[..4])
  ship(commits, [1, 3, 5, 7])
  match harm {
    "1 is damaged" => io.save(path_of(1), "rubbish")
    "3 is empty" => io.save(path_of(3), "")
    "3 is absent" => io.remove(path_of(3))
    "3 runs on" => io.save(path_of(3), serial.segments_of(commits, [3])[3])
    "5 is absent" => io.remove(path_of(5))
    "5 is damaged" => io.save(path_of(5), "rubbish")
    else => for first in [5, 7] { io.save(path_of(first), "rubbish") }
  }

  _ = run("log", ["a"])
  firsts_left()
}

test left_after {
  "1 is damaged"        => [5, 7]
  "3 is empty"          => [5, 7]
  "3 is absent"         => [5, 7]
  "3 runs on"           => [3, 5, 7]
  "5 is absent"         => [3, 7]
  "5 is damaged"        => [5, 7]
  "5 and 7 are damaged" => [3, 5, 7]
}

// ## Standbys that can't go on

type Harm = nothing | removed | cut_short | changed | made_a_folder | other_restart_point

// Does one kind of harm to any of the standby's files.
fn do_harm(edit rng: random.Rng, harm: Harm, commits: [List<Record>]) {
  names = io.list_names("a/pages").map(name => "pages/{name}") + ["pages", "restart", "journal"]
  (standby, name) = (io.Folder.open_to_edit("a"), names[rng.below(names.size)])
  var bytes = if standby.stat(name)?.kind == :file { standby.read(name) } else { [] }
  match harm {
    :nothing => {}
    :removed => standby.remove_tree(name)
    :cut_short | :changed => if not bytes.is_empty() {
      at = rng.below(bytes.size)
      if harm == :changed { bytes[at] ^= 1 } else { bytes.truncate(at) }
      standby.save(name, bytes)
    }
    :made_a_folder => if name.starts_with("pages/") {
      standby.remove(name)
      standby.make_folders(name)
    }
    :other_restart_point => {
      start_standby("b", commits[..rng.between(1, commits.size)])
      standby.save("restart", io.read("b/restart"))
    }
  }
}

test "whatever harm a standby has come to, a trim refuses it just if replay does" (seed: Int) {
  var rng = random.new(seed), commits = small_sample(seed, 5)
  commits[0].push(:change(PageId { file: 0, number: 0 }, :write(0, "first")))
  ship(commits, [1, 2, 3, 4, 5])
  start_standby("a", commits[..rng.between(1, 4)])
  stop_after(rng.below(30), () => { _ = replay.run("log", "a", settings) })
  harm = each(Harm.all)
  do_harm(edit rng, harm, commits)

  var said: Text? = none, reason: Text? = none
  _ = run("log", ["a"]) catch e { said = "{e}" }
  _ = replay.run("log", "a", settings) catch e { reason = "a: {e}" }
  expect said == reason
  if reason is not none { expect harm != :nothing and firsts_left() == [1, 2, 3, 4, 5] }
}

test "hard links don't keep a trim from accepting a standby" {
  commits = small_sample(1, 4)
  ship(commits, [1, 3])
  start_standby("a", commits)
  file_details.make_hard_link("a/pages/0", "elsewhere")
  expect run("log", ["a"]).removed == 1
}

test "whenever in a replay or a recovery it comes, a trim accepts the standby" {
  // Each checkpoint cuts off pages that the one before had, or adds some.
  commits = List.filled_by(5, i => {
    page = PageId { file: 0, number: if i % 2 == 0 { 3 } else { 0 } }
    [Record.truncate(0, 1), :change(page, :insert(0, "a"))].list()
  })

  ship(commits, [1, 2, 3, 4, 5])
  start_standby("a", commits[..1])
  Disk.failing_changes = [each(0, 12)]
  eager = Settings { ..settings, buffer_pages: 1, checkpoint_every: 0s }
  _ = replay.run("log", "a", eager) catch io.Error(_) { 0 }

  _ = simulate(
    only: [],
    () => tasks.all(
      () => replay.run("log", "a", eager),
      () => {
        _ = tasks.sleep(1ms * Sim.below(100))
        for _ in 0..4 { _ = run("log", ["a"]) }
      },
    ),
  )

  expect_to_catch_up("a", commits)
}
