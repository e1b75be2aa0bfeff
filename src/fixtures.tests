// What the tests of several modules need: random logs, and standbys on a fake disk.
import io
import system { FakeDisk }
import ./records { Record }
import ./replay { Settings }
import ./serial { Files }

with Fs, Disk, FileInfo, FileControl = FakeDisk.new()

// A sample's records are on this many pages of each of files 0 and 1.
pub const sample_pages = 4

pub fn sample(seed: Int, count: Size) -> List<List<Record>> {
  serial.random_commits(seed, count, records: 8, pages: sample_pages)
}

// Its commits are short enough for a test to try something at every byte.
pub fn small_sample(seed: Int, count: Size) -> List<List<Record>> {
  serial.random_commits(seed, count, records: 3, pages: sample_pages)
}

pub fn path_of(first: Int) -> Path { "log/{first.zero_pad(16)}.seg" }

// Saves the segments that begin with these commits in the folder log.
pub fn ship(commits: [List<Record>], firsts: [Int]) {
  io.make_folders("log")
  for first, bytes in serial.segments_of(commits, firsts) { io.save(path_of(first), bytes) }
}

pub const plain_settings = Settings { workers: 2, buffer_pages: 99, checkpoint_every: 1h }

// Replays these commits from a log of one file, and so leaves the segments out of it.
pub fn start_standby(standby: Path, commits: [List<Record>]) {
  io.save("single", serial.log_of(commits))
  _ = replay.run("single", standby, plain_settings)
}

// Picks a standby's database out of all the files on a disk.
pub fn standby_files(disk: Map<Text, List<u8>>, standby: Str = "standby") -> Files {
  var files = Files()
  for path, bytes in disk {
    name = path.strip_prefix("{standby}/pages/") else continue
    files[records.parse_u32(name) else panic("it's a file's number")] = bytes
  }

  files
}

// Runs some work on a disk that fails once it has made this many changes, unless it needs no more.
pub fn stop_after<E>(changes: Int, work: fn() fails E | io.Error) {
  Disk.failing_changes = [changes]
  work() catch io.Error(_) {}
  Disk.failing_changes = []
}

// Stops a checkpoint later and later, until it leaves a journal. `attempt` is told how many changes
// the disk may make before it fails.
pub fn crash_until<E>(has_journal: fn() -> Bool, attempt: fn(Int) fails E) {
  for changes in 0..99 {
    if has_journal() { return }
    attempt(changes)
  }

  panic("no checkpoint got as far as its journal")
}
