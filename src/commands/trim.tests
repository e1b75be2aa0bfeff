// Tests trim.
import tasks
import server/scenarios {
  CommandResult, power_loss, remove_file, run_command, start_command, wait, write_file,
}
import ../fixtures { sample, standby_files }
import ../main { with_tool }
import ../serial { log_of }
import ./machine {
  backed_up, check_refused_untouched, disk_files, five_commits, names_in, refusal, replayed_to,
  segment_path, trimmed, write_segments,
}
import ./small_site {
  all_three_pages, copy_over_site, crash_after, foreign_journal, make_spare, three_pages,
}

with scenarios

test "a backup holds the trim back, and goes on from the trimmed log" {
  with_tool(() => {
    write_file("s.txt", five_commits)
    expect run_command("encode s.txt log --segment-commits 2") == CommandResult {}
    expect run_command("replay log site --until 2") == replayed_to(2)
    expect run_command("backup site spare") == backed_up(2)
    expect run_command("replay log site") == replayed_to(5)
    expect run_command("trim log site spare") == trimmed("1 segment", 3)
    check_refused_untouched("replay log fresh", "commit 1 is missing from the log")
    expect run_command("replay log spare --until 4") == replayed_to(4)
    expect run_command("read spare 1:0 1:1 2:0").stdout
      == "commit 4\n1:0 boiler.lift.\n1:1 ventilator.\n2:0 sorting\n"
  })
}

test "a trim that's refused removes nothing" {
  commits = sample(1, 6)
  with_tool(() => {
    write_file("single", log_of(commits))
    write_file("foreign", log_of(sample(2, 3)))
    for name, last in Map.of_pairs([("late", 0), ("standby", 4), ("early", 6)]) {
      _ = run_command("replay single {name} --until {last}")
    }

    _ = run_command("replay foreign other")
    write_segments(commits[..5], [2, 3, 4, 5])
    check_refused_untouched(
      "trim single standby",
      "the log is a single file, and only a folder of segments can be trimmed",
    )

    check_refused_untouched("trim other standby", "the log's folder has no segments")
    for (name, reason) in [
      ("absent", "there's no standby in that folder"),
      ("single", "there's no standby in that folder"),
      ("log", "there's no standby in that folder"),
      ("other", "this isn't the log that the standby replayed up to commit 3"),
      ("late", "commit 1 is missing from the log"),
      ("early", "the log ends before commit 6"),
    ] {
      check_refused_untouched("trim log standby {name}", "{name}: {reason}")
    }

    expect run_command("trim log").exit_code == 2
    expect run_command("trim log standby") == trimmed("3 segments", 5)
    expect run_command("trim log standby") == trimmed("0 segments", 5)
  })
}

test "a leftover later segment doesn't make a trim remove the one that's being written" {
  commits = sample(1, 8)
  with_tool(() => {
    write_segments(commits[..6], [1, 5])
    expect run_command("replay log standby") == replayed_to(6)
    write_segments(sample(2, 101), [101])
    expect run_command("trim log standby") == trimmed("1 segment", 5)

    remove_file(segment_path(101))
    write_segments(commits, [5])
    expect run_command("replay log standby") == replayed_to(8)
  })
}

test "whatever stops a trim, it leaves no gap" {
  commits = sample(1, 4)
  with_tool(() => {
    write_segments(commits, [1, 2, 3, 4])
    all = names_in("log")
    _ = run_command("replay log standby --until 3")
    _ = simulate(() => run_command("trim log standby"))
    power_loss()
    expect all.ends_with(names_in("log"))
    expect run_command("replay log standby") == replayed_to(4)
  })
}

test "a shipper, a replay and two trims at once" {
  commits = sample(5, 6)
  segments = serial.segments_of(commits, [1, 2, 3, 4, 5, 6])
  with_tool(() => {
    write_file(segment_path(1), segments[1])
    _ = run_command("replay log standby")
    replay = start_command("replay log standby --follow --until 6")
    _ = simulate(only: [], () => tasks.map_index(3, task => {
      for first in 2..=6 {
        if task == 0 {
          write_file(segment_path(first), segments[first][..50])
          wait(20ms)
          write_file(segment_path(first), segments[first])
        } else {
          expect run_command("trim log standby").exit_code == 0
        }

        wait(40ms)
      }
    }))

    expect replay.wait_for_exit(1m) == 0 and standby_files(disk_files()) == serial.replay(commits)
  })
}

// ## Trimming for a damaged standby

test "a trim removes nothing for a standby that can't go on, and gives replay's reason" {
  with_tool(() => {
    make_spare(three_pages, 4)
    reason = match each("removed", "cut short", "journal", "restored") {
      "restored" => {
        crash_after(2)
        copy_over_site("spare")
        copy foreign_journal
      }
      harm => {
        copy_over_site("spare")
        name = if harm == "journal" { "site/journal" } else { "site/pages/1" }
        if harm == "removed" { remove_file(name) } else { write_file(name, "a2a1") }
        "the standby's file {name} is damaged"
      }
    }

    for names in ["site", "spare site", "site spare"] {
      check_refused_untouched("trim log {names}", "site: {reason}")
    }

    expect run_command("replay log site") == refusal(reason)
    expect run_command("trim log spare") == trimmed("3 segments", 4)
    expect run_command("read spare 1:0 1:1 1:2").stdout == all_three_pages
  })
}
