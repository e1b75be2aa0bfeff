// These tests run the real main on a simulated machine. src/commands/ has those of each command.
import server/scenarios { CommandResult, run_command, write_file }
import ./fixtures { sample }
import ./serial { log_of }
import ./commands/machine { check_refused_untouched, from_hex, refusal, replayed_to }
import ./commands/small_site {
  all_three_pages, copy_over_site, crash_after, foreign_journal, make_spare, three_pages,
}

with scenarios

pub fn with_tool(scene: fn()) { scenarios.run(main, autostart: false, scene) }

// ## The older format

// The last release made these from the script "write 1:0 0 a", in 512-byte pages.
const older_log =
  "5354414e44425931000200001ee078550e0000002fa89bc10101000000000000000000010061567a54ea"

const older_restart_point =
  "1c0000000000000083c8a145dd65e96201018387ab02c7b7e31b567a54ea182a0119000218391373"

test "a log in the older format is refused, even if it has no commits" {
  log = from_hex(older_log)[..each(16, 42)].list()
  with_tool(() => {
    write_file("log", log)
    check_refused_untouched("replay log standby", "the log is in an older format")
  })
}

test "every command refuses a standby in the older format" {
  command = each(
    "replay log standby",
    "read standby 1:0",
    "read standby 1:0 --saved",
    "status standby",
    "status standby --saved",
    "report standby",
    "backup standby copy",
  )
  with_tool(() => {
    write_file("log", log_of(sample(1, 2)))
    write_file("standby/restart", from_hex(older_restart_point))
    write_file("standby/report", "commits: 1 to 1\n")

    // A recovery would cut off the second page.
    write_file("standby/pages/1", "a".repeat(2 * 512))
    check_refused_untouched(command, "the standby is in an older format")
  })
}

// ## Reading what's already saved

test "only read and status take --saved" {
  with_tool(() => {
    for command in ["read", "status"] {
      expect run_command("{command} --help").stdout.contains("--saved")
    }

    for command in ["replay a b", "report a", "backup a b", "trim a b", "encode a b"] {
      result = run_command("{command} --saved")
      expect result.exit_code == 2 and result.stdout == ""
    }
  })
}

// ## Restoring a backup

test "a crashed standby is refused once an older, a newer or another database's backup is over it" {
  (crash, backup, is_ours) = each((2, 1, true), (1, 3, true), (1, 1, false), (1, 2, false))
  with_tool(() => {
    if is_ours {
      make_spare(three_pages, backup)
    } else {
      make_spare(three_pages.replace("c1", "Z1"), backup, "other")
      _ = run_command("encode - log --page-size 512", input: three_pages)
    }

    crash_after(crash)
    copy_over_site("spare")
    for command in [
      "read site 1:0",
      "read site 1:0 --saved",
      "status site",
      "status site --saved",
      "backup site copy",
      "replay log site",
    ] {
      check_refused_untouched(command, foreign_journal)
    }
  })
}

test "a crashed standby goes on from a backup of either end of its checkpoint" {
  backup = each(2, 3)
  with_tool(() => {
    make_spare(three_pages, backup)
    crash_after(2)
    copy_over_site("spare")
    for option in ["", " --saved"] {
      expect run_command("read site 1:0 1:1 1:2{option}").stdout
        == "commit 3\n1:0 a2a1\n1:1 b3b1\n1:2 c1\n"
    }

    expect run_command("replay log site") == replayed_to(4)
    expect run_command("read site 1:0 1:1 1:2").stdout == all_three_pages
  })
}

test "the right backup doesn't vouch for a file that a wrong one left" {
  with_tool(() => {
    make_spare("write 1:0 0 a1\ncommit\nwrite 2:0 0 b2\ncommit\ninsert 2:0 0 b3\ncommit", 1)
    _ = run_command("replay log newer")
    crash_after(1)

    // Commit 1 has no file 2, so that stays as commit 3 has it.
    copy_over_site("newer")
    copy_over_site("spare")
    for command in [
      "read site 2:0",
      "read site 2:0 --saved",
      "backup site copy",
      "replay log site",
    ] {
      check_refused_untouched(command, foreign_journal)
    }
  })
}

// The last release left this journal, as it went from commit 2 of `three_pages` to commit 3.
fn journal_without_a_start() -> List<u8> {
  manifest =
    "58000000000000005354414e44425932823f74777e83c8a145dd65e962010383f9ac02c7b7e35820c14208c3"
      + "38c54c9965a4dfb2a7533adf2c392b6f91ff091d4dfa0b0ca582efe618ef03190002a1052f3e496138affcfa"
      + "a9fd410100030301be7fbb94"
  from_hex(manifest + "0002000000000000" + "62336231" + "00".repeat(508) + "7b8a5032")
}

test "a standby that crashed under the last release recovers" {
  with_tool(() => {
    make_spare(three_pages, each(2, 3))
    write_file("spare/journal", journal_without_a_start())
    expect run_command("read spare 1:1").stdout == "commit 3\n1:1 b3b1\n"
    expect run_command("replay log spare") == replayed_to(4)
    expect run_command("read spare 1:0 1:1 1:2").stdout == all_three_pages
  })
}

test "the last release's journal is refused where it plainly doesn't belong" {
  (script, commit) = each((copy three_pages, 4), (three_pages.replace("c1", "Z1"), 3))
  with_tool(() => {
    make_spare(script, commit)
    write_file("source/journal", journal_without_a_start())
    for command in ["status source", "replay log source"] {
      check_refused_untouched(command, foreign_journal)
    }
  })
}

// ## A small site, from its script to a trim

test "a session with each command's refusal, worked by hand" {
  with_tool(() => {
    expect run_command("encode - log --page-size 512 --segment-commits 2", input: """
      # Ward 7
      write 1:2 0 bed%201%00%FF
      commit
      commit # nothing changed

      write 1:0 508 wxyz
      insert 1:0 0 ab
      delete 1:0 2 508
      truncate 3 5
      commit

      """)
      == CommandResult {}

    expect run_command("replay log site --until 9") == refusal("the log ends before commit 9")
    expect run_command("read site 1:0 1:1 1:2 3:0") == CommandResult {
      stdout: "commit 3\n1:0 abwx\n1:1 (blank)\n1:2 bed%201%00%FF\n3:0 (past the end)\n",
    }

    check_refused_untouched("replay log site --until 1", "the standby is already past commit 1")
    write_file("lost/pages/1", "pages without a restart point")
    check_refused_untouched(
      "trim log site lost",
      "lost: the standby has pages, but its restart point is missing",
    )

    check_refused_untouched("backup site lost", "lost: it already exists")
    expect run_command("status site") == CommandResult {
      stdout: """
        commit 3
        restart point: commit 3, byte 238 of the log
        page size: 512
        file 1: 3 pages
        file 3: 0 pages

        """,
    }
  })
}
