// Tests replay from a log of one file.
import server/scenarios {
  power_loss, read_file_bytes, run_command, start_command, wait, write_file,
}
import ../fixtures { sample, standby_files }
import ../log_format { header_size }
import ../main { with_tool }
import ../serial { log_of }
import ./machine {
  FewPages, FewWorkers, checked_read, disk_files, refusal, replayed_to, restart_commit,
}

with scenarios

test "the files match serial replay's, however the log arrives" (
  seed: Int,
  workers: (FewWorkers, FewWorkers),
  buffer_pages: FewPages,
  cut: u16,
) {
  commits = sample(seed, 10)
  log = log_of(commits)
  arrived = header_size + Int(cut) * 37 % (log.size - header_size)
  whole = (List.filled_by(11, n => log_of(commits[..n]).size)).count(size => size <= arrived) - 1
  with_tool(() => {
    write_file("log", log[..arrived])
    command = "replay log standby --buffer-pages {buffer_pages} --workers"
    expect run_command("{command} {workers.0}") == replayed_to(whole)
    expect standby_files(disk_files()) == serial.replay(commits[..whole])

    write_file("log", log)
    for _ in 0..2 {
      expect run_command("{command} {workers.1}") == replayed_to(10)
      expect standby_files(disk_files()) == serial.replay(commits)
    }
  })
}

test "whatever fails, the next replay loses nothing and repeats nothing" {
  commits = sample(1, 4)
  with_tool(() => {
    write_file("log", log_of(commits))
    first = simulate(() => run_command("replay log standby --buffer-pages 3 --workers 2"))
    if first.exit_code != 0 { expect run_command("replay log standby") == replayed_to(4) }

    power_loss()
    expect standby_files(disk_files()) == serial.replay(commits)
    expect run_command("replay log standby") == replayed_to(4)
    expect standby_files(disk_files()) == serial.replay(commits)
  })
}

test "replay stops at damage, and goes on once the log is mended" {
  commits = sample(2, 4)
  offset = log_of(commits[..2]).size
  (at, reason) = each(
    (offset, "its size doesn't match its checksum"),
    (offset + 9, "its records don't match their checksum"),
  )

  var damaged = log_of(commits)
  damaged[at] ^= 1
  with_tool(() => {
    write_file("log", damaged)
    expect run_command("replay log standby")
      == refusal("commit 3, at byte {offset} of the log, is damaged: {reason}")
    expect standby_files(disk_files()) == serial.replay(commits[..2])
    expect run_command("replay log standby --until 2") == replayed_to(2)

    write_file("log", log_of(commits))
    expect run_command("replay log standby") == replayed_to(4)
    expect standby_files(disk_files()) == serial.replay(commits)
  })
}

test "another database's log is refused" {
  with_tool(() => {
    _ = run_command("encode - log", input: "write 0:0 0 a\ncommit\nwrite 0:1 0 b\ncommit")
    expect run_command("replay log standby") == replayed_to(2)
    before = standby_files(disk_files())

    // It differs only in its first commit.
    other = "write 0:0 0 z\ncommit\nwrite 0:1 0 b\ncommit\nwrite 0:0 0 c\ncommit"
    _ = run_command("encode - log", input: other)
    expect run_command("replay log standby")
      == refusal("this isn't the log that the standby replayed up to commit 2")

    _ = run_command("encode - log", input: "write 0:0 0 a\ncommit")
    expect run_command("replay log standby") == refusal("the log ends before commit 2")

    write_file("log", "this is some other kind of file")
    expect run_command("replay log standby")
      == refusal("the log doesn't begin with a page log's header")
    expect standby_files(disk_files()) == before
  })
}

test "another database's log is refused, even if its pages end with their own CRC-32" {
  with_tool(() => {
    _ = run_command("encode - a.log", input: """
      write 1:0 0 boiler%3Don.%8E%A5%B9%8B
      commit
      write 1:1 0 from-a
      commit
      """)
    _ = run_command("encode - b.log", input: """
      write 1:0 0 boiler%3Dno.%F8%FE%60%93
      commit
      write 1:1 0 from-b
      commit
      """)

    expect run_command("replay a.log site --until 1") == replayed_to(1)
    expect run_command("replay b.log site")
      == refusal("this isn't the log that the standby replayed up to commit 1")
    expect run_command("read site 1:0 1:1").stdout
      == "commit 1\n1:0 boiler%3Don.%8E%A5%B9%8B\n1:1 (past the end)\n"
  })
}

test "another database's log is refused, even if --until leaves nothing to apply" {
  with_tool(() => {
    _ = run_command("encode - a.log", input: "write 1:0 0 a\ncommit")
    _ = run_command("encode - b.log", input: "write 1:0 0 b\ncommit")
    expect run_command("replay a.log site") == replayed_to(1)
    expect run_command("replay b.log site --until 1")
      == refusal("this isn't the log that the standby replayed up to commit 1")
  })
}

test "another database's log is refused, even if one of its pages holds a copy of ours" {
  with_tool(() => {
    _ = run_command("encode - a.log", input: "write 1:0 0 a\ncommit\nwrite 1:1 0 stray\ncommit")
    expect run_command("replay a.log site --until 1") == replayed_to(1)

    // The copy begins where a first write's bytes do, so each byte is at its own offset.
    ours = read_file_bytes("a.log") else panic("it was encoded")
    copied = ours[header_size + 21..].percent_encode()
    _ = run_command("encode - b.log", input: "write 1:0 0 {copied}\ncommit")
    result = run_command("replay b.log site")
    expect run_command("read site 1:0 1:1").stdout == "commit 1\n1:0 a\n1:1 (past the end)\n"
    expect result == refusal("this isn't the log that the standby replayed up to commit 1")
  })
}

test "replay doesn't report success for a standby that has lost pages" {
  with_tool(() => {
    _ = run_command("encode - log", input: "write 0:3 0 a\ncommit\nwrite 1:0 0 b\ncommit")
    expect run_command("replay log standby --until 1") == replayed_to(1)
    write_file("standby/pages/0", "")
    expect run_command("replay log standby")
      == refusal("the standby's file standby/pages/0 is damaged")
  })
}

test "the report doesn't overwrite a log that has its name" {
  log = log_of(sample(1, 2))
  with_tool(() => {
    write_file("standby/report", log)
    expect run_command("replay standby/report standby")
      == refusal("the log is where the standby keeps its own files")
    expect read_file_bytes("standby/report") == log
  })
}

// ## Stopping and following

test "--until stops at exactly that commit" {
  commits = sample(7, 6)
  with_tool(() => {
    write_file("log", log_of(commits))
    for last in [0, 2, 2, 5] {
      expect run_command("replay log standby --until {last}") == replayed_to(last)
      expect checked_read(commits) == last
    }

    expect run_command("replay log standby --until 4")
      == refusal("the standby is already past commit 4")
    expect run_command("replay log standby --until 7") == refusal("the log ends before commit 7")
    expect checked_read(commits) == 6
  })
}

test "--follow applies each commit once its last byte has arrived" {
  commits = sample(8, 4)
  with_tool(() => {
    write_file("log", log_of([]))
    replay = start_command("replay log standby --follow --until 4")
    for commit in 1..=4 {
      log = log_of(commits[..commit])
      write_file("log", log[..log.size - 1])
      wait(1s)
      expect checked_read(commits) == commit - 1
      expect run_command("replay log standby")
        == refusal("another replay is running on this standby")

      write_file("log", log)
      wait(1s)
      expect checked_read(commits) == commit and restart_commit() == commit
    }

    expect replay.exit_code() == 0 and replay.stdout() == "replayed to commit 4\n"
  })
}
