// Tests replay from a folder of segments.
import random
import server/scenarios { run_command, start_command, wait, write_file }
import ../fixtures { sample, standby_files }
import ../main { with_tool }
import ../serial { log_of }
import ./machine {
  FewPages, FewWorkers, check_refused_untouched, checked_read, disk_files, names_in, replayed_to,
  restart_commit, segment_path, write_segments,
}

with scenarios

test "a standby goes on the same way with one file or with segments of any size" (
  seed: Int,
  workers: FewWorkers,
  buffer_pages: FewPages,
) {
  var rng = random.new(seed)
  commits = serial.random_commits(seed, 12, records: 6, pages: 8)
  with_tool(() => {
    write_file("single", log_of(commits))
    write_segments(commits, serial.random_firsts(edit rng, 12))
    for last in [rng.below(5), 4 + rng.below(5), 12] {
      options = "--workers {workers} --buffer-pages {buffer_pages} --max-growth 6 --until {last}"
      log = if rng.below(4) == 0 { "single" } else { "log" }
      expect run_command("replay {log} standby {options}")
        == run_command("replay single other {options}")
      expect run_command("status standby") == run_command("status other")
      expect standby_files(disk_files()) == serial.replay(commits[..restart_commit()])
    }
  })
}

test "--follow stops at a missing commit, once a later segment shows that it won't come" {
  commits = sample(8, 5)
  with_tool(() => {
    write_segments(commits[..2], [1])
    replay = start_command("replay log standby --follow")
    wait(1s)
    expect replay.exit_code() is none
    write_file(segment_path(5), "")
    expect replay.wait_for_exit(1m) == 1
    expect replay.stderr() == "standby: commit 3 is missing from the log\n"
    expect checked_read(commits) == 2
  })
}

test "--follow picks up each segment, from the first byte of the first" {
  commits = sample(8, 5)
  with_tool(() => {
    write_file(segment_path(1), "")
    replay = start_command("replay log standby --follow --until 5")
    for first, bytes in serial.segments_of(commits, [1, 3, 5]) {
      for size in [0, 1, 91, 92, 95, bytes.size] {
        expect replay.exit_code() is none
        write_file(segment_path(first), bytes[..size])
        wait(200ms)
      }

      wait(1s)
      expect checked_read(commits) == min(first + 1, 5)
    }

    expect replay.exit_code() == 0 and replay.stdout() == "replayed to commit 5\n"
  })
}

test "before the first header has arrived, there's nothing to replay, and no standby" {
  first = serial.segments_of([], [1])[1]
  with_tool(() => {
    write_file(segment_path(1), first[..each(0, 91)])
    expect run_command("replay log standby") == replayed_to(0)
    expect run_command("replay log standby --until 0 --follow") == replayed_to(0)
    check_refused_untouched("replay log standby --until 1", "the log ends before commit 1")
    expect names_in("standby") == []

    write_file(segment_path(1), first)
    expect run_command("replay log standby") == replayed_to(0)
    expect checked_read([]) == 0
  })
}
