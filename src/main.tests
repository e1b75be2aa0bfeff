// These tests run the real main on a simulated machine. src/commands/ has those of each command.
import server/scenarios { CommandResult, run_command, write_file }
import ./commands/machine { check_refused_untouched, refusal }

with scenarios

pub fn with_tool(scene: fn()) { scenarios.run(main, autostart: false, scene) }

test "only read and status take --saved" {
  with_tool(() => {
    for command in ["read", "status"] {
      expect run_command("{command} --help").stdout.contains("--saved")
    }

    for command in ["replay a b", "report a", "backup a b", "trim a b", "encode a b"] {
      result = run_command("{command} --saved")
      expect result.exit_code == 2 and result.stdout == ""
    }
  })
}

test "a session with each command's refusal, worked by hand" {
  with_tool(() => {
    expect run_command("encode - log --page-size 512 --segment-commits 2", input: """
      # Ward 7
      write 1:2 0 bed%201%00%FF
      commit
      commit # nothing changed

      write 1:0 508 wxyz
      insert 1:0 0 ab
      delete 1:0 2 508
      truncate 3 5
      commit

      """)
      == CommandResult {}

    expect run_command("replay log site --until 9") == refusal("the log ends before commit 9")
    expect run_command("read site 1:0 1:1 1:2 3:0") == CommandResult {
      stdout: "commit 3\n1:0 abwx\n1:1 (blank)\n1:2 bed%201%00%FF\n3:0 (past the end)\n",
    }

    check_refused_untouched("replay log site --until 1", "the standby is already past commit 1")
    write_file("lost/pages/1", "pages without a restart point")
    check_refused_untouched(
      "trim log site lost",
      "lost: the standby has pages, but its restart point is missing",
    )

    check_refused_untouched("backup site lost", "lost: it already exists")
    expect run_command("status site") == CommandResult {
      stdout: """
        commit 3
        restart point: commit 3, byte 238 of the log
        page size: 512
        file 1: 3 pages
        file 3: 0 pages

        """,
    }
  })
}
