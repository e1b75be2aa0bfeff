// These tests run the real main on a simulated machine. src/commands/ has those of each command.
import tasks
import server/scenarios {
  CommandResult, main_host, power_loss, remove_file, run_command, set_disk_fault, start_command,
  wait, write_file,
}
import ./fixtures { sample, standby_files }
import ./records { Record }
import ./serial { log_of }
import ./commands/machine {
  backed_up, check_refused_untouched, checked_read, disk_files, files_under, five_commits, from_hex,
  names_in, refusal, replay_first_commit, replayed_to, restart_commit, segment_path, trimmed,
  write_segments,
}
import ./commands/small_site {
  all_three_pages, copy_over_site, crash_after, foreign_journal, make_spare, three_pages,
}

with scenarios

pub fn with_tool(scene: fn()) { scenarios.run(main, autostart: false, scene) }

// ## The older format

// The last release made these from the script "write 1:0 0 a", in 512-byte pages.
const older_log =
  "5354414e44425931000200001ee078550e0000002fa89bc10101000000000000000000010061567a54ea"

const older_restart_point =
  "1c0000000000000083c8a145dd65e96201018387ab02c7b7e31b567a54ea182a0119000218391373"

test "a log in the older format is refused, even if it has no commits" {
  log = from_hex(older_log)[..each(16, 42)].list()
  with_tool(() => {
    write_file("log", log)
    check_refused_untouched("replay log standby", "the log is in an older format")
  })
}

test "every command refuses a standby in the older format" {
  command = each(
    "replay log standby",
    "read standby 1:0",
    "read standby 1:0 --saved",
    "status standby",
    "status standby --saved",
    "report standby",
    "backup standby copy",
  )
  with_tool(() => {
    write_file("log", log_of(sample(1, 2)))
    write_file("standby/restart", from_hex(older_restart_point))
    write_file("standby/report", "commits: 1 to 1\n")

    // A recovery would cut off the second page.
    write_file("standby/pages/1", "a".repeat(2 * 512))
    check_refused_untouched(command, "the standby is in an older format")
  })
}

// ## Reading what's already saved

test "only read and status take --saved" {
  with_tool(() => {
    for command in ["read", "status"] {
      expect run_command("{command} --help").stdout.contains("--saved")
    }

    for command in ["replay a b", "report a", "backup a b", "trim a b", "encode a b"] {
      result = run_command("{command} --saved")
      expect result.exit_code == 2 and result.stdout == ""
    }
  })
}

// ## Backups

// Expects a whole standby at this commit, which goes on to the end of the log.
fn check_copy(commits: [List<Record>], commit: Int) {
  expect standby_files(disk_files(), "copy") == serial.replay(commits[..commit])
  expect run_command("status copy").stdout.lines()[..2] == [
    "commit {commit}",
    "restart point: commit {commit}, byte {log_of(commits[..commit]).size} of the log",
  ]
  expect run_command("report copy") == refusal("no commit has been replayed into that folder")
  expect run_command("replay log copy") == replayed_to(commits.size)
  expect standby_files(disk_files(), "copy") == serial.replay(commits)
}

test "a backup is a standby of its own, and needs no log" (seed: Int) {
  (commits, count) = (sample(seed, 5), seed.floor_mod(6))
  with_tool(() => {
    write_file("log", log_of(commits[..count]))
    _ = run_command("replay log standby")
    remove_file("log")
    before = files_under("standby")
    expect run_command("backup standby copy") == backed_up(count)

    power_loss()
    write_file("log", log_of(commits))
    check_copy(commits, count)
    expect files_under("standby") == before
  })
}

test "whatever stopped a replay, a backup is at the commit that a read shows" {
  set_time_limit(120s)
  commits = sample(each(3, 4), 4)
  with_tool(() => {
    replay_first_commit(commits)
    _ = simulate(() => run_command("replay log standby --buffer-pages 3"))

    // The simulation may cut the power after any command, and so take an unsynced journal away. The
    // backup agrees with the read on its own side of that cut. Without one, both reads are the
    // same.
    (restart, before) = (restart_commit(), checked_read(commits))
    result = run_command("backup standby copy")
    commit = if result == backed_up(before) { before } else { checked_read(commits) }
    expect result == backed_up(commit) and commit >= restart
    check_copy(commits, commit)
  })
}

test "whatever stops a backup, the copy is whole, or it's absent and can be made again" {
  set_time_limit(120s)
  commits = sample(3, 3)
  with_tool(() => {
    replay_first_commit(commits)
    first = simulate(() => run_command("backup standby copy"))
    if each(true, false) { power_loss() }

    if not main_host().edit_disk(disk => disk.is_folder("copy")) {
      expect first.exit_code != 0 and run_command("backup standby copy") == backed_up(1)
    }

    check_copy(commits, 1)
  })
}

test "a backup beside a replay has one commit's pages" {
  commits = sample(5, 6)
  delay = 40ms * each(0..8)
  with_tool(() => {
    replay_first_commit(commits)
    set_disk_fault(:slow(3ms))
    replay = start_command("replay log standby --buffer-pages 2")
    wait(delay)
    said = run_command("backup standby copy").stdout
    expect replay.wait_for_exit(1m) == 0 and standby_files(disk_files()) == serial.replay(commits)
    check_copy(commits, said.trim_prefix("backed up commit ").trim().to_int() else panic("{said}"))
  })
}

test "a backup that's refused changes nothing" {
  with_tool(() => {
    write_file("other/notes", "mine")
    for name in ["standby", "other"] {
      check_refused_untouched("backup {name} copy", "there's no standby in that folder")
    }

    _ = run_command("encode - log", input: "write 0:1 0 a\ntruncate 1 0\ncommit")
    _ = run_command("replay log standby")
    for name in ["other", "log"] {
      check_refused_untouched("backup standby {name}", "{name}: it already exists")
    }

    for name in ["standby", "standby/copy", "standby/pages/7", "standby/a/b"] {
      check_refused_untouched("backup standby {name}", "the copy would be inside the standby")
    }

    // File 1 is empty.
    (file, size) = each((0, 2 * 8192 - 1), (0, 0), (0, -1), (1, -1))
    name = "standby/pages/{file}"
    if size < 0 { remove_file(name) } else { write_file(name, "a".repeat(size)) }
    check_refused_untouched("backup standby copy", "the standby's file {name} is damaged")
  })
}

// ## Trimming

test "a backup holds the trim back, and goes on from the trimmed log" {
  with_tool(() => {
    write_file("s.txt", five_commits)
    expect run_command("encode s.txt log --segment-commits 2") == CommandResult {}
    expect run_command("replay log site --until 2") == replayed_to(2)
    expect run_command("backup site spare") == backed_up(2)
    expect run_command("replay log site") == replayed_to(5)
    expect run_command("trim log site spare") == trimmed("1 segment", 3)
    check_refused_untouched("replay log fresh", "commit 1 is missing from the log")
    expect run_command("replay log spare --until 4") == replayed_to(4)
    expect run_command("read spare 1:0 1:1 2:0").stdout
      == "commit 4\n1:0 boiler.lift.\n1:1 ventilator.\n2:0 sorting\n"
  })
}

test "a trim that's refused removes nothing" {
  commits = sample(1, 6)
  with_tool(() => {
    write_file("single", log_of(commits))
    write_file("foreign", log_of(sample(2, 3)))
    for name, last in Map.of_pairs([("late", 0), ("standby", 4), ("early", 6)]) {
      _ = run_command("replay single {name} --until {last}")
    }

    _ = run_command("replay foreign other")
    write_segments(commits[..5], [2, 3, 4, 5])
    check_refused_untouched(
      "trim single standby",
      "the log is a single file, and only a folder of segments can be trimmed",
    )

    check_refused_untouched("trim other standby", "the log's folder has no segments")
    for (name, reason) in [
      ("absent", "there's no standby in that folder"),
      ("single", "there's no standby in that folder"),
      ("log", "there's no standby in that folder"),
      ("other", "this isn't the log that the standby replayed up to commit 3"),
      ("late", "commit 1 is missing from the log"),
      ("early", "the log ends before commit 6"),
    ] {
      check_refused_untouched("trim log standby {name}", "{name}: {reason}")
    }

    expect run_command("trim log").exit_code == 2
    expect run_command("trim log standby") == trimmed("3 segments", 5)
    expect run_command("trim log standby") == trimmed("0 segments", 5)
  })
}

test "a leftover later segment doesn't make a trim remove the one that's being written" {
  commits = sample(1, 8)
  with_tool(() => {
    write_segments(commits[..6], [1, 5])
    expect run_command("replay log standby") == replayed_to(6)
    write_segments(sample(2, 101), [101])
    expect run_command("trim log standby") == trimmed("1 segment", 5)

    remove_file(segment_path(101))
    write_segments(commits, [5])
    expect run_command("replay log standby") == replayed_to(8)
  })
}

test "whatever stops a trim, it leaves no gap" {
  commits = sample(1, 4)
  with_tool(() => {
    write_segments(commits, [1, 2, 3, 4])
    all = names_in("log")
    _ = run_command("replay log standby --until 3")
    _ = simulate(() => run_command("trim log standby"))
    power_loss()
    expect all.ends_with(names_in("log"))
    expect run_command("replay log standby") == replayed_to(4)
  })
}

test "a shipper, a replay and two trims at once" {
  commits = sample(5, 6)
  segments = serial.segments_of(commits, [1, 2, 3, 4, 5, 6])
  with_tool(() => {
    write_file(segment_path(1), segments[1])
    _ = run_command("replay log standby")
    replay = start_command("replay log standby --follow --until 6")
    _ = simulate(only: [], () => tasks.map_index(3, task => {
      for first in 2..=6 {
        if task == 0 {
          write_file(segment_path(first), segments[first][..50])
          wait(20ms)
          write_file(segment_path(first), segments[first])
        } else {
          expect run_command("trim log standby").exit_code == 0
        }

        wait(40ms)
      }
    }))

    expect replay.wait_for_exit(1m) == 0 and standby_files(disk_files()) == serial.replay(commits)
  })
}

// ## Restoring a backup

test "a crashed standby is refused once an older, a newer or another database's backup is over it" {
  (crash, backup, is_ours) = each((2, 1, true), (1, 3, true), (1, 1, false), (1, 2, false))
  with_tool(() => {
    if is_ours {
      make_spare(three_pages, backup)
    } else {
      make_spare(three_pages.replace("c1", "Z1"), backup, "other")
      _ = run_command("encode - log --page-size 512", input: three_pages)
    }

    crash_after(crash)
    copy_over_site("spare")
    for command in [
      "read site 1:0",
      "read site 1:0 --saved",
      "status site",
      "status site --saved",
      "backup site copy",
      "replay log site",
    ] {
      check_refused_untouched(command, foreign_journal)
    }
  })
}

test "a crashed standby goes on from a backup of either end of its checkpoint" {
  backup = each(2, 3)
  with_tool(() => {
    make_spare(three_pages, backup)
    crash_after(2)
    copy_over_site("spare")
    for option in ["", " --saved"] {
      expect run_command("read site 1:0 1:1 1:2{option}").stdout
        == "commit 3\n1:0 a2a1\n1:1 b3b1\n1:2 c1\n"
    }

    expect run_command("replay log site") == replayed_to(4)
    expect run_command("read site 1:0 1:1 1:2").stdout == all_three_pages
  })
}

test "the right backup doesn't vouch for a file that a wrong one left" {
  with_tool(() => {
    make_spare("write 1:0 0 a1\ncommit\nwrite 2:0 0 b2\ncommit\ninsert 2:0 0 b3\ncommit", 1)
    _ = run_command("replay log newer")
    crash_after(1)

    // Commit 1 has no file 2, so that stays as commit 3 has it.
    copy_over_site("newer")
    copy_over_site("spare")
    for command in [
      "read site 2:0",
      "read site 2:0 --saved",
      "backup site copy",
      "replay log site",
    ] {
      check_refused_untouched(command, foreign_journal)
    }
  })
}

// The last release left this journal, as it went from commit 2 of `three_pages` to commit 3.
fn journal_without_a_start() -> List<u8> {
  manifest =
    "58000000000000005354414e44425932823f74777e83c8a145dd65e962010383f9ac02c7b7e35820c14208c3"
      + "38c54c9965a4dfb2a7533adf2c392b6f91ff091d4dfa0b0ca582efe618ef03190002a1052f3e496138affcfa"
      + "a9fd410100030301be7fbb94"
  from_hex(manifest + "0002000000000000" + "62336231" + "00".repeat(508) + "7b8a5032")
}

test "a standby that crashed under the last release recovers" {
  with_tool(() => {
    make_spare(three_pages, each(2, 3))
    write_file("spare/journal", journal_without_a_start())
    expect run_command("read spare 1:1").stdout == "commit 3\n1:1 b3b1\n"
    expect run_command("replay log spare") == replayed_to(4)
    expect run_command("read spare 1:0 1:1 1:2").stdout == all_three_pages
  })
}

test "the last release's journal is refused where it plainly doesn't belong" {
  (script, commit) = each((copy three_pages, 4), (three_pages.replace("c1", "Z1"), 3))
  with_tool(() => {
    make_spare(script, commit)
    write_file("source/journal", journal_without_a_start())
    for command in ["status source", "replay log source"] {
      check_refused_untouched(command, foreign_journal)
    }
  })
}

// ## Trimming for a damaged standby

test "a trim removes nothing for a standby that can't go on, and gives replay's reason" {
  with_tool(() => {
    make_spare(three_pages, 4)
    reason = match each("removed", "cut short", "journal", "restored") {
      "restored" => {
        crash_after(2)
        copy_over_site("spare")
        copy foreign_journal
      }
      harm => {
        copy_over_site("spare")
        name = if harm == "journal" { "site/journal" } else { "site/pages/1" }
        if harm == "removed" { remove_file(name) } else { write_file(name, "a2a1") }
        "the standby's file {name} is damaged"
      }
    }

    for names in ["site", "spare site", "site spare"] {
      check_refused_untouched("trim log {names}", "site: {reason}")
    }

    expect run_command("replay log site") == refusal(reason)
    expect run_command("trim log spare") == trimmed("3 segments", 4)
    expect run_command("read spare 1:0 1:1 1:2").stdout == all_three_pages
  })
}

// ## A small site, from its script to a trim

test "a session with each command's refusal, worked by hand" {
  with_tool(() => {
    expect run_command("encode - log --page-size 512 --segment-commits 2", input: """
      # Ward 7
      write 1:2 0 bed%201%00%FF
      commit
      commit # nothing changed

      write 1:0 508 wxyz
      insert 1:0 0 ab
      delete 1:0 2 508
      truncate 3 5
      commit

      """)
      == CommandResult {}

    expect run_command("replay log site --until 9") == refusal("the log ends before commit 9")
    expect run_command("read site 1:0 1:1 1:2 3:0") == CommandResult {
      stdout: "commit 3\n1:0 abwx\n1:1 (blank)\n1:2 bed%201%00%FF\n3:0 (past the end)\n",
    }

    check_refused_untouched("replay log site --until 1", "the standby is already past commit 1")
    write_file("lost/pages/1", "pages without a restart point")
    check_refused_untouched(
      "trim log site lost",
      "lost: the standby has pages, but its restart point is missing",
    )

    check_refused_untouched("backup site lost", "lost: it already exists")
    expect run_command("status site") == CommandResult {
      stdout: """
        commit 3
        restart point: commit 3, byte 238 of the log
        page size: 512
        file 1: 3 pages
        file 3: 0 pages

        """,
    }
  })
}
