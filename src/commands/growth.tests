// Tests replay's --max-growth.
import random
import server/scenarios { CommandResult, main_host, run_command, start_command, wait, write_file }
import ../fixtures { sample, sample_pages, standby_files }
import ../main { with_tool }
import ../records { Move, PageId, Record }
import ../serial { log_of }
import ./machine {
  FewPages, FewWorkers, checked_read, disk_files, refusal, replayed_to, restart_commit,
}

with scenarios

fn too_far(commit: Int, page: Str, limit: Int = 131_072) -> CommandResult {
  refusal(
    "commit {commit} is refused: page {page} would grow its file by more than --max-growth {limit}"
  )
}

// Returns a record of any kind that extends a file, with this page at either end if it's a move.
fn record_on(page: PageId, kind: Int) -> Record {
  near = PageId { file: 0, number: 0 }
  match kind {
    0 => :change(page, :write(0, ""))
    1 => :change(page, :insert(0, "a"))
    2 => :change(page, :delete(0, 1))
    3 => :move(Move { from: page, from_at: 1, to: near, to_at: 0 })
    else => :move(Move { from: near, from_at: 0, to: page, to_at: 1 })
  }
}

// Returns what replay says of a script's log, if a record may add two pages.
fn with_limit_of_two(script: Str) -> Text {
  var said = ""
  with_tool(() => {
    _ = run_command("encode - log", input: script.replace(";", "\n") + "\ncommit")
    result = run_command("replay log standby --max-growth 2")
    said = result.stderr.cut_text("refused: page ").1?.cut(' ').0 else result.stdout.trim()
  })

  said
}

test "one stray record doesn't fill the disk, and the commit before it is saved" {
  with_tool(() => {
    main_host().edit_disk(disk => { disk.max_file_size = 1 << 20 })
    script = "write 1:0 0 good\ncommit\nwrite 1:4000000000 0 x\ncommit"
    _ = run_command("encode - log", input: script)
    expect run_command("replay log standby") == too_far(2, "1:4000000000")
    expect run_command("read standby 1:0").stdout == "commit 1\n1:0 good\n"
    expect standby_files(disk_files())[1].size == 8192
  })
}

test "wherever a stray record is, the standby gets the commits before it, and no more" (seed: Int) {
  var rng = random.new(seed), commits = sample(seed, 4)
  stray = PageId {
    file: u32(rng.below(2)),
    number: u32(rng.between(131_072 + sample_pages, u32.max_value())),
  }

  good = rng.below(commits.size)
  commits[good].insert(rng.between(0, commits[good].size), record_on(stray, each(0..5)))
  with_tool(() => {
    main_host().edit_disk(disk => { disk.max_file_size = 1 << 20 })
    write_file("log", log_of(commits))
    result = run_command("replay log standby --buffer-pages {rng.between(1, 40)}")
    expect restart_commit() == good
      and standby_files(disk_files()) == serial.replay(commits[..good])
    expect result == too_far(good + 1, "{stray}")
  })
}

test "what's refused depends only on the log and the limit" (
  seed: Int,
  workers: FewWorkers,
  buffer_pages: FewPages,
) {
  var rng = random.new(seed)
  commits = serial.random_commits(seed, 12, records: 6, pages: 8)
  limit = rng.between(3, 7)
  refused = serial.first_refused(commits, limit)
  with_tool(() => {
    write_file("log", log_of(commits))
    command = "replay log standby --workers {workers} --buffer-pages {buffer_pages} --max-growth"
    for last in [rng.below(7), 6 + rng.below(7), 12] {
      result = run_command("{command} {limit} --until {last}")
      if refused is some((good, page)) and good < last {
        expect result == too_far(good + 1, "{page}", limit)
        expect restart_commit() == good
          and standby_files(disk_files()) == serial.replay(commits[..good])
      } else {
        expect result == replayed_to(last)
      }
    }

    expect run_command("{command} 8") == replayed_to(12)
    expect standby_files(disk_files()) == serial.replay(commits)
  })
}

test with_limit_of_two {
  "write 1:1 0 a; write 1:3 0 a; write 1:5 0 a"   => "replayed to commit 1"
  "write 1:2 0 a"                                 => "1:2"
  "write 1:1 0 a; write 2:2 0 a; write 1:9 0 a"   => "2:2"
  "write 1:1 0 a; truncate 1 1; write 1:3 0 a"    => "1:3"
  "truncate 1 4000000000; write 1:2 0 a"          => "1:2"
  "write 1:2 0 a; truncate 1 0"                   => "1:2"
  "split 1:1 0 1:3"                               => "1:3"
  "merge 1:3 1:1 0"                               => "1:3"
  "split 1:5 0 2:6"                               => "1:5"
  "split 1:1 0 2:1; write 1:3 0 a; write 2:3 0 a" => "replayed to commit 1"
}

test "--follow stops at a commit that's refused, once all of it has arrived" {
  commits = sample(9, 2) + [[record_on(PageId { file: 1, number: 99 }, 0)]]
  log = log_of(commits)
  with_tool(() => {
    write_file("log", log[..log.size - 1])
    replay = start_command("replay log standby --follow --max-growth 9")
    wait(1s)
    expect replay.exit_code() is none
    write_file("log", log)
    expect replay.wait_for_exit(1m) == 1 and replay.stderr() == too_far(3, "1:99", 9).stderr
    expect checked_read(commits) == 2
  })
}

test "--max-growth is from 1 to 4,294,967,296" {
  with_tool(() => {
    // The truncation keeps the longest possible file off the disk.
    _ = run_command("encode - log", input: "write 1:4294967295 0 a\ntruncate 1 1\ncommit")
    for wrong in ["0", "-1", "4294967297", "1.5", "many"] {
      expect run_command("replay log standby --max-growth {wrong}").exit_code == 2
    }

    for limit in [1, 4_294_967_295] {
      expect run_command("replay log standby --max-growth {limit}")
        == too_far(1, "1:4294967295", limit)
    }

    expect run_command("replay log standby --max-growth 4294967296") == replayed_to(1)
  })
}
