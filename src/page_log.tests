import random
import system { FakeDisk }
import ./checkpoint
import ./fixtures { path_of, plain_settings, ship, small_sample, start_standby }
import ./records { PageId, Record }
import ./replay { Settings }
import ./serial { log_of }

with Fs, Disk, FileInfo, FileControl = FakeDisk.new()

fn cut(first: Int, size: Int) {
  io.save(path_of(first), io.read(path_of(first)).first_items(size))
}

fn replay_until(until: Size? = none) -> Int {
  replay.run("log", "standby", Settings { ..plain_settings, until })
}

fn expect_standby_at(commits: [List<Record>]) {
  point = checkpoint.read_restart_point(io.Folder.open_to_read("standby")) else panic("it exists")
  expect point.position.commit == commits.size and point.position.offset == log_of(commits).size
  for file, bytes in serial.replay(commits) { expect io.read("standby/pages/{file}") == bytes }
}

// Returns how many commits are whole, if the segment that begins with `first` has this size.
fn whole_commits(commits: [List<Record>], first: Int, size: Int) -> Int {
  end = log_of(commits[..first - 1]).size + max(size - serial.segment_header_size, 0)
  List.filled_by(commits.size, n => log_of(commits[..n + 1]).size).count(it => it <= end)
}

test "the batches are the same, however the log is divided" (seed: Int) {
  var rng = random.new(seed)
  commits = small_sample(seed, 12)
  ship(commits, serial.random_firsts(edit rng, 12))
  io.save("single", log_of(commits))
  (divided, single) = (PageLog.open("log"), PageLog.open("single"))
  expect divided.read_start() == single.read_start()

  (size, last) = (rng.between(1, 1000), Size(rng.below(24)))
  var start = single.read_start().1, found = List<u8>(), expected = List<u8>()
  while start.commit != min(last, 12) {
    end = single.read_batch(edit expected, start, size, last)
    expect divided.read_batch(edit found, start, size, last) == end and end != start
    expect found == expected and found == log_of(commits)[start.offset..end.offset]
    start = end
  }
}

test "however much of the newest segment has arrived, its whole commits are replayed" {
  commits = small_sample(1, 4)
  ship(commits, [1, 3])
  newest = io.read(path_of(3))
  for size in 0..=newest.size {
    io.save(path_of(3), newest[..size])
    expect replay_until() == whole_commits(commits, 3, size)
  }

  expect_standby_at(commits)
}

test "wherever an older segment is cut short, the next commit is missing" {
  commits = small_sample(1, 5)
  ship(commits, [1, 3, 5])
  size = each(0..io.read(path_of(3)).size)
  cut(3, size)
  good = whole_commits(commits, 3, size)
  for _ in 0..2 {
    expect replay_until() fails LogError.missing(commit) and commit == good + 1
    expect_standby_at(commits[..good])
  }

  expect replay_until(Size(good)) == good
  ship(commits, [1, 3, 5])
  expect replay_until() == 5
}

test "no standby is made if commit 1 is missing" {
  commits = small_sample(1, 3)
  ship(commits, [1, 3])
  first_end = serial.segment_header_size + log_of(commits[..1]).size - log_format.header_size
  size = each(-1..first_end)
  if size < 0 { io.remove(path_of(1)) } else { cut(1, size) }
  expect replay_until() fails LogError.missing(1)
  expect not io.exists("standby")
}

test "whichever byte of a segment is damaged, the commits before it are saved, and none after" {
  commits = small_sample(1, 5)
  ship(commits, [1, 3, 5])
  first = each(3, 5)
  var bytes = io.read(path_of(first))
  at = each(0..bytes.size)
  bytes[at] ^= 0x10
  io.save(path_of(first), bytes)

  good = whole_commits(commits, first, at)
  expect replay_until() fails LogError.damaged(_, _) | LogError.damaged_segment(_)
  expect_standby_at(commits[..good])
  expect replay_until(Size(good)) == good
}

test "a segment with another's name, or that isn't one at all, is refused" {
  commits = small_sample(1, 5)
  ship(commits, [1, 3, 5])
  io.save(path_of(3), each(io.read(path_of(1)), io.read(path_of(5)), log_of(commits), [0]))
  expect replay_until() fails LogError.damaged_segment("0000000000000003.seg")

  io.remove_tree("standby")
  io.remove(path_of(3))
  io.make_folders(path_of(3))
  expect replay_until() fails LogError.unreadable(_)
  expect_standby_at(commits[..2])
}

// The logs differ only in their first commit, and ours is shorter than theirs, as long or longer.
fn other_commits(ours: [List<Record>], size: Size) -> List<List<Record>> {
  [first_commit("their longer bytes"[..size])] + ours[1..]
}

fn first_commit(bytes: [u8]) -> List<Record> {
  [:change(PageId { file: 1, number: 0 }, :write(0, bytes))]
}

fn our_commits() -> List<List<Record>> { [first_commit("ours")] + small_sample(1, 5) }

test "replay stops at another database's segment" {
  ours = our_commits()
  ship(ours, [1, 3, 5])
  io.save(path_of(3), serial.segments_of(other_commits(ours, each(1, 4, 9)), [1, 3, 5])[3])
  expect replay_until() fails LogError.other_history(2)
  expect_standby_at(ours[..2])
}

test "another database's segments are refused, wherever the standby is in them" {
  (ours, count) = (our_commits(), each(1..=4))
  start_standby("standby", ours[..count])
  ship(other_commits(ours, each(1, 4, 9)), [1, 3, 5])
  match each(0..3) {
    0 => {}
    1 => cut(5, 10)
    else => if count >= 2 { io.remove(path_of(1)) }
  }

  expect replay_until(each(some(Size(count)), none)) fails LogError.other_history(_)
  expect_standby_at(ours[..count])
}

test "resuming needs no segment that's behind the restart point" {
  commits = small_sample(1, 6)
  start_standby("standby", commits[..each(4, 5)])
  ship(commits, [1, 3, 5])
  for first in [1, 3] {
    if each(true, false) { io.remove(path_of(first)) } else { io.save(path_of(first), "rubbish") }
  }

  expect replay_until(5) == 5 and replay_until() == 6
  expect_standby_at(commits)
}

test "nor does it when little of the next one has arrived" {
  commits = small_sample(1, 3)
  start_standby("standby", commits[..2])
  ship(commits, [1, 3])
  if each(true, false) { io.remove(path_of(1)) } else { io.save(path_of(1), "rubbish") }
  cut(3, each(0, 5, 91, 92, 95))
  expect replay_until(each(some(Size(2)), none)) == 2
}

test "a log that ends before the restart point, or starts too late, is refused" {
  commits = small_sample(1, 6)
  start_standby("standby", commits[..3])
  ship(commits[..2], each([1].list(), [1, 3].list()))
  expect replay_until() fails LogError.too_short(3)

  io.remove_tree("log")
  ship(commits, [5])
  expect replay_until() fails LogError.missing(4)
  expect_standby_at(commits[..3])
}

test "what a segment has past the next one's first commit is ignored" {
  commits = small_sample(1, 4)
  ship(commits, [1, 3])
  astray = serial.segments_of(commits[..2] + small_sample(2, 2), [1])[1]
  io.save(path_of(1), each(astray, concat([io.read(path_of(1)), "rubbish at its end"])))
  expect replay_until() == 4
  expect_standby_at(commits)
}

test "other names aren't segments" {
  io.make_folders("log")
  for name in serial.other_names() { io.save("log/{name}", "") }
  expect replay_until() fails LogError.no_segments
  expect not io.exists("standby")

  ship(small_sample(1, 2), [1])
  expect replay_until() == 2
}

// ## Which state of the folder gives which answer

// Makes the segment that begins with `first` one of ours or theirs, or harms it.
fn put_segment(first: Int, state: Str) {
  ours = our_commits()
  commits = if state == "theirs" { other_commits(ours, 4) } else { ours }
  bytes = serial.segments_of(commits, [1, 3, 5])[first]
  match state {
    "ours" | "theirs" => io.save(path_of(first), bytes)
    "just a header" => io.save(path_of(first), bytes[..serial.segment_header_size])
    "no header" => io.save(path_of(first), bytes[..10])
    "rubbish" => io.save(path_of(first), "rubbish")
    "absent" => {}
    else => panic("there's no such state")
  }
}

// Returns the case of a command's failure, and the commit or the segment that it names.
fn answer_of<E>(command: fn() fails E | LogError) -> Text {
  command() catch LogError(fault) {
    return match fault {
      :missing(commit) => "missing {commit}"
      :too_short(commit) => "short {commit}"
      :other_history(commit) => "other {commit}"
      :damaged_segment(name) => "damaged {name[15..16]}"
      else => "{fault}"
    }
  }

  "ok"
}

// Returns what the log says to a replay that goes on from this commit, to one that stops there, and
// to a trim, if segments 1, 3 and 5 are in these states.
fn answers(commit: Size, one: Str, three: Str, five: Str) -> Text {
  io.remove_tree("standby")
  io.remove_tree("log")
  io.make_folders("log")
  for (first, state) in [(1, one), (3, three), (5, five)] { put_segment(first, state) }
  start_standby("standby", our_commits()[..commit])

  standby = io.Folder.open_to_read("standby")
  point = checkpoint.read_restart_point(standby)?.position else panic("it exists")
  log = PageLog.open("log")
  var bytes = List<u8>()
  [
    answer_of(() => { _ = log.read_batch(edit bytes, point, 1, none) }),
    answer_of(() => { _ = log.read_batch(edit bytes, point, 1, commit) }),
    answer_of(() => Segments.list(io.Folder.open_to_read("log")).check_fits_standby(point)),
  ].join(", ")
}

test answers {
  2, "ours", "ours", "absent"               => "ok, ok, ok"
  2, "absent", "ours", "absent"             => "ok, ok, ok"
  2, "theirs", "ours", "absent"             => "ok, ok, ok"
  2, "ours", "theirs", "absent"             => "other 2, ok, other 2"
  2, "theirs", "theirs", "absent"           => "other 2, other 2, other 2"
  2, "ours", "absent", "absent"             => "ok, ok, ok"
  2, "ours", "absent", "ours"               => "missing 3, ok, ok"
  2, "absent", "absent", "ours"             => "missing 3, missing 3, missing 3"
  2, "ours", "rubbish", "absent"            => "damaged 3, ok, ok"
  2, "theirs", "rubbish", "absent"          => "damaged 3, damaged 3, damaged 3"
  2, "ours", "no header", "absent"          => "ok, ok, ok"
  2, "absent", "no header", "absent"        => "ok, ok, ok"
  2, "theirs", "no header", "absent"        => "other 2, other 2, other 2"
  2, "rubbish", "no header", "absent"       => "ok, ok, damaged 1"
  2, "just a header", "no header", "absent" => "ok, ok, short 2"
  2, "no header", "no header", "absent"     => "ok, ok, short 2"
  2, "ours", "no header", "ours"            => "missing 3, ok, ok"
  2, "theirs", "no header", "ours"          => "missing 3, missing 3, missing 3"
  3, "ours", "theirs", "absent"             => "other 3, other 3, other 3"
  3, "ours", "just a header", "absent"      => "short 3, short 3, short 3"
  3, "ours", "no header", "absent"          => "short 3, short 3, short 3"
  3, "ours", "just a header", "ours"        => "missing 4, missing 4, missing 4"
  3, "ours", "no header", "ours"            => "missing 4, missing 4, missing 4"
}
