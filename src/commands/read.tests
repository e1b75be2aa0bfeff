// Tests read and status, with and without --saved.
import sim
import tasks
import server/scenarios {
  CommandResult, check_concurrent, main_host, power_loss, read_file_bytes, run_command,
  set_disk_fault, start_command, wait, write_file,
}
import ../fixtures { sample }
import ../main { with_tool }
import ../serial { log_of }
import ./machine {
  checked_read, read_everything, refusal, replay_first_commit, replayed_to, restart_commit,
  segment_path, write_segments,
}

with scenarios

// Has three readers read again and again during a replay, and returns the commits that each saw.
fn read_during_replay(disk_delay: Duration) -> List<List<Int>> {
  commits = sample(5, 12)
  replay_first_commit(commits)
  set_disk_fault(:slow(disk_delay))
  replay = start_command("replay log standby --buffer-pages 2")
  seen = simulate(only: [], () => tasks.map_index(3, _ => {
    var seen = List<Int>()
    while seen.last() != 12 {
      seen.push(checked_read(commits))
      wait(10ms)
    }

    seen
  }))

  expect replay.wait_for_exit(1m) == 0
  seen
}

table Concurrent | arguments: Str {
  replay         | "replay log standby"
  read           | read_everything
}

test "read and status, worked by hand" {
  with_tool(() => {
    expect run_command("status standby") == refusal("there's no standby in that folder")
    _ = run_command("encode - log", input: "write 1:0 0 fan%20pump\nsplit 1:0 4 1:2\ncommit")
    _ = run_command("replay log standby")

    expect run_command("read standby 1:0 1:1 1:2 1:3 2:0").stdout == """
      commit 1
      1:0 fan%20
      1:1 (blank)
      1:2 pump
      1:3 (past the end)
      2:0 (past the end)

      """
    expect run_command("status standby").stdout == """
      commit 1
      restart point: commit 1, byte 126 of the log
      page size: 8192
      file 1: 3 pages

      """
    expect run_command("read standby 1").exit_code == 2
  })
}

test "whatever fails, a read shows one commit, and a power cut keeps the restart point's" {
  set_time_limit(120s)
  commits = sample(each(3, 4), 4)
  with_tool(() => {
    replay_first_commit(commits)
    _ = simulate(() => run_command("replay log standby --buffer-pages 3"))
    restart = restart_commit()
    expect checked_read(commits) >= restart

    power_loss()
    expect checked_read(commits) >= restart
  })
}

test "readers beside a replay each see whole commits, in order" {
  with_tool(() => {
    expect read_during_replay(3ms).all(reads => reads.is_sorted())
  })
}

test "every reader gets a turn before the replay ends" {
  // Otherwise the simulation may hold a reader up for longer than the whole replay takes.
  sim.set_max_delay(2ms)
  with_tool(() => {
    for reads in read_during_replay(each(3ms, 200ms)) {
      expect reads.any(commit => 1 < commit < 12)
    }
  })
}

test "a reader beside a short replay sees all of a split or none of it" {
  with_tool(() => {
    script = "write 0:0 0 ab\nwrite 1:0 0 c\ncommit\nsplit 0:0 1 1:0\ncommit"
    _ = run_command("encode - log --page-size 512", input: script)
    _ = run_command("replay log standby --until 1")
    (replayed, shown) = simulate(
      only: [],
      () => tasks.all(
        () => run_command("replay log standby"),
        () => run_command("read standby 0:0 1:0"),
      ),
    )

    expect replayed == replayed_to(2)
    expect shown.stdout is "commit 1\n0:0 ab\n1:0 c\n" | "commit 2\n0:0 a\n1:0 b\n"
  })
}

test "two commands at once act as if one ran after the other" {
  set_time_limit(120s)
  with_tool(() => {
    replay_first_commit(sample(6, 3))
    check_concurrent(
      each(Concurrent.all).arguments,
      each(Concurrent.all).arguments,
      reads: [read_everything],
      busy: ["another replay is running"],
    )
  })
}

// ## Reading what's already saved

test "--saved, worked by hand" {
  with_tool(() => {
    _ = run_command("encode - log --page-size 512 --segment-commits 2", input: """
      write 1:0 0 ward-a.ward-b.
      commit
      split 1:0 7 1:1
      write 2:0 0 oxygen
      commit
      merge 1:1 1:0 7
      truncate 1 1
      insert 2:0 0 no-
      commit
      """)

    expect run_command("replay log site --until 2") == replayed_to(2)
    expect run_command("read site 1:0 1:1 2:0 3:0 --saved") == CommandResult {
      stdout: "commit 2\n1:0 ward-a.\n1:1 ward-b.\n2:0 oxygen\n3:0 (past the end)\n",
    }

    expect run_command("replay log site") == replayed_to(3)
    expect run_command("status site --saved") == CommandResult {
      stdout: """
        commit 3
        restart point: commit 3, byte 277 of the log
        page size: 512
        file 1: 1 page
        file 2: 1 page

        """,
    }

    expect run_command("read --saved site 1:0 1:1 2:0") == CommandResult {
      stdout: "commit 3\n1:0 ward-a.ward-b.\n1:1 (past the end)\n2:0 no-oxygen\n",
    }

    expect run_command("status log --saved") == refusal("there's no standby in that folder")
  })
}

test "with no replay running, --saved answers as a plain read does, and changes nothing" {
  with_tool(() => {
    write_file("log", log_of(sample(1, 4)))
    _ = run_command("replay log standby")
    _ = run_command("backup standby copy")
    write_file("bare/restart", read_file_bytes("copy/restart") else panic("it was backed up"))
    write_file("lost/pages/0", "")

    folder = each("standby", "copy")
    for damaged in ["", "pages/0", "journal", "restart"] {
      if damaged != "" { write_file("{folder}/{damaged}", "cut short") }
      before = main_host().edit_disk(disk => (disk.files, disk.folders))
      for name in [folder, "absent", "log", "bare", "lost"] {
        for command in ["status {name}", "read {name} 0:0 0:3 1:1 2:0"] {
          expect run_command("{command} --saved") == run_command(command)
        }
      }

      expect main_host().edit_disk(disk => (disk.files, disk.folders)) == before
    }
  })
}

test "while replay is stuck with commits in memory, a plain read waits, and saved ones don't" {
  commits = sample(5, 12)
  with_tool(() => {
    write_segments(commits, [1, 12])
    expect run_command("replay log standby --until 1") == replayed_to(1)
    set_disk_fault(:stalled(segment_path(12)))
    replay = start_command("replay log standby --buffer-pages 9")
    wait(1s)
    plain = start_command("status standby")
    wait(1s)

    expect tasks.map_index(3, _ => checked_read(commits, "{read_everything} --saved")) == [1, 1, 1]
    expect run_command("status standby --saved").stdout.starts_with("commit 1\n")
    expect plain.exit_code() is none

    set_disk_fault(:ok)
    expect replay.wait_for_exit(1m) == 0 and plain.wait_for_exit(1m) == 0
    expect checked_read(commits, "{read_everything} --saved") == 12
  })
}
