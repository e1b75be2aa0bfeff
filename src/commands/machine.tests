// What the commands' tests share: ways to set up the simulated machine, and to check what's on it.
import codec
import server/scenarios { CommandResult, main_host, read_file_bytes, run_command, write_file }
import ../fixtures { sample_pages }
import ../records { Record }
import ../serial { log_of }

with scenarios

// ## The disk

pub fn disk_files() -> Map<Text, List<u8>> { main_host().edit_disk(disk => disk.files) }

// Returns the names of all the files below a folder, such as pages/1.
pub fn names_in(folder: Str) -> List<Text> {
  paths = disk_files().keys()
  paths.filter_map(path => path.strip_prefix("{folder}/").map(name => copy name)).sorted()
}

pub fn files_under(folder: Str) -> Map<Text, List<u8>> {
  Map.of(names_in(folder), name => (copy name, read_file_bytes("{folder}/{name}") else []))
}

// ## Answers

pub fn refusal(message: Str) -> CommandResult {
  CommandResult { exit_code: 1, stderr: "standby: {message}\n" }
}

pub fn replayed_to(commit: Int) -> CommandResult {
  CommandResult { stdout: "replayed to commit {commit}\n" }
}

pub fn backed_up(commit: Int) -> CommandResult {
  CommandResult { stdout: "backed up commit {commit}\n" }
}

pub fn trimmed(removed: Str, first: Int) -> CommandResult {
  CommandResult { stdout: "removed {removed}\nthe log starts at commit {first}\n" }
}

pub fn check_refused_untouched(command: Str, message: Str) {
  before = main_host().edit_disk(disk => (disk.files, disk.folders))
  expect run_command(command) == refusal(message)
  expect main_host().edit_disk(disk => (disk.files, disk.folders)) == before
}

// ## Logs and standbys

pub type FewWorkers = Int where 1 <= it <= 9
pub type FewPages = Int where 1 <= it <= 40

pub const five_commits = """
  write 1:0 0 boiler.pump.
  commit
  insert 1:0 7 lift.
  split 1:0 12 1:1
  commit
  delete 1:1 0 5
  insert 1:1 0 ventilator.
  commit
  write 2:0 0 sorting
  commit
  truncate 2 0
  insert 1:0 0 new.
  commit
  """

pub fn from_hex(digits: Str) -> List<u8> { codec.from_hex(digits) else panic("it's hex") }

pub fn segment_path(first: Int) -> Text { fixtures.path_of(first).display() }

pub fn write_segments(commits: [List<Record>], firsts: [Int]) {
  for first, bytes in serial.segments_of(commits, firsts) { write_file(segment_path(first), bytes) }
}

// Replays the first commit, and puts the rest in the log.
pub fn replay_first_commit(commits: [List<Record>]) {
  write_file("log", log_of(commits[..1]))
  expect run_command("replay log standby") == replayed_to(1)
  write_file("log", log_of(commits))
}

// ## Reads

pub const read_everything = "read standby 0:0 0:1 0:2 0:3 1:0 1:1 1:2 1:3"

// Reads every page, expects them all to be as they were at the end of one commit, and returns it.
pub fn checked_read(commits: [List<Record>], command: Str = read_everything) -> Int {
  result = run_command(command)
  expect result.exit_code == 0
  lines = result.stdout.lines()
  commit = lines[0].trim_prefix("commit ").to_int() else panic("a read names its commit")
  files = serial.replay(commits[..commit])

  expect lines.size == 1 + 2 * sample_pages
  for i, line in lines[1..] {
    start = i % sample_pages * serial.page_size
    expected = files.get(u32(i / sample_pages))?.slice(start, start + serial.page_size)
    shown = line[4..]
    expect (shown == "(past the end)") == (expected is none)
    if expected is some(page) {
      var bytes = shown.trim_prefix("(blank)").bytes.percent_decode() else panic("it's escaped")
      bytes.grow_to(serial.page_size, 0)
      expect bytes == page
    }
  }

  commit
}

pub fn restart_commit() -> Int {
  line = run_command("status standby").stdout.lines()[1]
  line.trim_prefix("restart point: commit ").cut(',').0.to_int() else panic("it's a number")
}
