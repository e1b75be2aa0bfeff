// Tests report.
import server/scenarios { run_command }
import ../main { with_tool }
import ./machine { refusal }

with scenarios

test "the report names the pages that the others had to wait for" {
  with_tool(() => {
    expect run_command("report standby") == refusal("no commit has been replayed into that folder")
    _ = run_command("encode - log", input: """
      commit
      write 1:0 0 a
      write 2:0 0 a
      write 2:1 0 a
      insert 1:0 0 b
      commit
      split 1:0 1 1:1
      write 1:1 0 c
      commit
      """)

    _ = run_command("replay log standby --until 1")
    expect run_command("report standby").stdout.contains("records: 0,")

    // Only syncs take simulated time, so this is how long a checkpoint of two files waits for them.
    _ = run_command("replay log standby --workers 3")
    expect run_command("report standby").stdout == """
      commits: 2 to 3
      workers: 3
      records: 6, of which 1 span pages
      meetings: 1
      time: 0 ms applying, 36 ms saving checkpoints
      records that had to go one after another: 4 (1 in 1.5), on these pages:
        1:0 3 (75%)
        1:1 1 (25%)

      """
  })
}
