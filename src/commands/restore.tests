// Tests the commands on a crashed standby that a backup has been copied over.
import server/scenarios { run_command }
import ../main { with_tool }
import ./machine { check_refused_untouched, replayed_to }
import ./small_site {
  all_three_pages, copy_over_site, crash_after, foreign_journal, make_spare, three_pages,
}

with scenarios

test "a crashed standby is refused once an older, a newer or another database's backup is over it" {
  (crash, backup, is_ours) = each((2, 1, true), (1, 3, true), (1, 1, false), (1, 2, false))
  with_tool(() => {
    if is_ours {
      make_spare(three_pages, backup)
    } else {
      make_spare(three_pages.replace("c1", "Z1"), backup, "other")
      _ = run_command("encode - log --page-size 512", input: three_pages)
    }

    crash_after(crash)
    copy_over_site("spare")
    for command in [
      "read site 1:0",
      "read site 1:0 --saved",
      "status site",
      "status site --saved",
      "backup site copy",
      "replay log site",
    ] {
      check_refused_untouched(command, foreign_journal)
    }
  })
}

test "a crashed standby goes on from a backup of either end of its checkpoint" {
  backup = each(2, 3)
  with_tool(() => {
    make_spare(three_pages, backup)
    crash_after(2)
    copy_over_site("spare")
    for option in ["", " --saved"] {
      expect run_command("read site 1:0 1:1 1:2{option}").stdout
        == "commit 3\n1:0 a2a1\n1:1 b3b1\n1:2 c1\n"
    }

    expect run_command("replay log site") == replayed_to(4)
    expect run_command("read site 1:0 1:1 1:2").stdout == all_three_pages
  })
}

test "the right backup doesn't vouch for a file that a wrong one left" {
  with_tool(() => {
    make_spare("write 1:0 0 a1\ncommit\nwrite 2:0 0 b2\ncommit\ninsert 2:0 0 b3\ncommit", 1)
    _ = run_command("replay log newer")
    crash_after(1)

    // Commit 1 has no file 2, so that stays as commit 3 has it.
    copy_over_site("newer")
    copy_over_site("spare")
    for command in [
      "read site 2:0",
      "read site 2:0 --saved",
      "backup site copy",
      "replay log site",
    ] {
      check_refused_untouched(command, foreign_journal)
    }
  })
}
