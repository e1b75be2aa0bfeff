// Tests backup.
import server/scenarios {
  main_host, power_loss, remove_file, run_command, set_disk_fault, start_command, wait, write_file,
}
import ../fixtures { sample, standby_files }
import ../main { with_tool }
import ../records { Record }
import ../serial { log_of }
import ./machine {
  backed_up, check_refused_untouched, checked_read, disk_files, files_under, refusal,
  replay_first_commit, replayed_to, restart_commit,
}

with scenarios

// Expects a whole standby at this commit, which goes on to the end of the log.
fn check_copy(commits: [List<Record>], commit: Int) {
  expect standby_files(disk_files(), "copy") == serial.replay(commits[..commit])
  expect run_command("status copy").stdout.lines()[..2] == [
    "commit {commit}",
    "restart point: commit {commit}, byte {log_of(commits[..commit]).size} of the log",
  ]
  expect run_command("report copy") == refusal("no commit has been replayed into that folder")
  expect run_command("replay log copy") == replayed_to(commits.size)
  expect standby_files(disk_files(), "copy") == serial.replay(commits)
}

test "a backup is a standby of its own, and needs no log" (seed: Int) {
  (commits, count) = (sample(seed, 5), seed.floor_mod(6))
  with_tool(() => {
    write_file("log", log_of(commits[..count]))
    _ = run_command("replay log standby")
    remove_file("log")
    before = files_under("standby")
    expect run_command("backup standby copy") == backed_up(count)

    power_loss()
    write_file("log", log_of(commits))
    check_copy(commits, count)
    expect files_under("standby") == before
  })
}

test "whatever stopped a replay, a backup is at the commit that a read shows" {
  set_time_limit(120s)
  commits = sample(each(3, 4), 4)
  with_tool(() => {
    replay_first_commit(commits)
    _ = simulate(() => run_command("replay log standby --buffer-pages 3"))

    // The simulation may cut the power after any command, and so take an unsynced journal away. The
    // backup agrees with the read on its own side of that cut. Without one, both reads are the
    // same.
    (restart, before) = (restart_commit(), checked_read(commits))
    result = run_command("backup standby copy")
    commit = if result == backed_up(before) { before } else { checked_read(commits) }
    expect result == backed_up(commit) and commit >= restart
    check_copy(commits, commit)
  })
}

test "whatever stops a backup, the copy is whole, or it's absent and can be made again" {
  set_time_limit(120s)
  commits = sample(3, 3)
  with_tool(() => {
    replay_first_commit(commits)
    first = simulate(() => run_command("backup standby copy"))
    if each(true, false) { power_loss() }

    if not main_host().edit_disk(disk => disk.is_folder("copy")) {
      expect first.exit_code != 0 and run_command("backup standby copy") == backed_up(1)
    }

    check_copy(commits, 1)
  })
}

test "a backup beside a replay has one commit's pages" {
  commits = sample(5, 6)
  delay = 40ms * each(0..8)
  with_tool(() => {
    replay_first_commit(commits)
    set_disk_fault(:slow(3ms))
    replay = start_command("replay log standby --buffer-pages 2")
    wait(delay)
    said = run_command("backup standby copy").stdout
    expect replay.wait_for_exit(1m) == 0 and standby_files(disk_files()) == serial.replay(commits)
    check_copy(commits, said.trim_prefix("backed up commit ").trim().to_int() else panic("{said}"))
  })
}

test "a backup that's refused changes nothing" {
  with_tool(() => {
    write_file("other/notes", "mine")
    for name in ["standby", "other"] {
      check_refused_untouched("backup {name} copy", "there's no standby in that folder")
    }

    _ = run_command("encode - log", input: "write 0:1 0 a\ntruncate 1 0\ncommit")
    _ = run_command("replay log standby")
    for name in ["other", "log"] {
      check_refused_untouched("backup standby {name}", "{name}: it already exists")
    }

    for name in ["standby", "standby/copy", "standby/pages/7", "standby/a/b"] {
      check_refused_untouched("backup standby {name}", "the copy would be inside the standby")
    }

    // File 1 is empty.
    (file, size) = each((0, 2 * 8192 - 1), (0, 0), (0, -1), (1, -1))
    name = "standby/pages/{file}"
    if size < 0 { remove_file(name) } else { write_file(name, "a".repeat(size)) }
    check_refused_untouched("backup standby copy", "the standby's file {name} is damaged")
  })
}
