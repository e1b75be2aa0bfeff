// Tests the commands on what earlier releases wrote.
import server/scenarios { run_command, write_file }
import ../fixtures { sample }
import ../main { with_tool }
import ../serial { log_of }
import ./machine { check_refused_untouched, from_hex, replayed_to }
import ./small_site { all_three_pages, foreign_journal, make_spare, three_pages }

with scenarios

// A release that read STANDBY1 logs made these from the script "write 1:0 0 a", in 512-byte pages.
const older_log =
  "5354414e44425931000200001ee078550e0000002fa89bc10101000000000000000000010061567a54ea"

const older_restart_point =
  "1c0000000000000083c8a145dd65e96201018387ab02c7b7e31b567a54ea182a0119000218391373"

// A release whose journals didn't say where they started left this one, as it went from commit 2 of
// `three_pages` to commit 3.
fn journal_without_a_start() -> List<u8> {
  manifest =
    "58000000000000005354414e44425932823f74777e83c8a145dd65e962010383f9ac02c7b7e35820c14208c3"
      + "38c54c9965a4dfb2a7533adf2c392b6f91ff091d4dfa0b0ca582efe618ef03190002a1052f3e496138affcfa"
      + "a9fd410100030301be7fbb94"
  from_hex(manifest + "0002000000000000" + "62336231" + "00".repeat(508) + "7b8a5032")
}

test "a log in the older format is refused, even if it has no commits" {
  log = from_hex(older_log)[..each(16, 42)].list()
  with_tool(() => {
    write_file("log", log)
    check_refused_untouched("replay log standby", "the log is in an older format")
  })
}

test "every command refuses a standby in the older format" {
  command = each(
    "replay log standby",
    "read standby 1:0",
    "read standby 1:0 --saved",
    "status standby",
    "status standby --saved",
    "report standby",
    "backup standby copy",
  )
  with_tool(() => {
    write_file("log", log_of(sample(1, 2)))
    write_file("standby/restart", from_hex(older_restart_point))
    write_file("standby/report", "commits: 1 to 1\n")

    // A recovery would cut off the second page.
    write_file("standby/pages/1", "a".repeat(2 * 512))
    check_refused_untouched(command, "the standby is in an older format")
  })
}

test "a standby recovers from a journal without a start" {
  with_tool(() => {
    make_spare(three_pages, each(2, 3))
    write_file("spare/journal", journal_without_a_start())
    expect run_command("read spare 1:1").stdout == "commit 3\n1:1 b3b1\n"
    expect run_command("replay log spare") == replayed_to(4)
    expect run_command("read spare 1:0 1:1 1:2").stdout == all_three_pages
  })
}

test "a journal without a start is refused where it plainly doesn't belong" {
  (script, commit) = each((copy three_pages, 4), (three_pages.replace("c1", "Z1"), 3))
  with_tool(() => {
    make_spare(script, commit)
    write_file("source/journal", journal_without_a_start())
    for command in ["status source", "replay log source"] {
      check_refused_untouched(command, foreign_journal)
    }
  })
}
