// Tests encode, to one file and to segments.
import sha256
import server/scenarios { CommandResult, read_file_bytes, run_command, write_file }
import ../log_format { header_size }
import ../main { with_tool }
import ./machine { check_refused_untouched, five_commits, names_in, refusal }

with scenarios

fn log_bytes() -> List<u8> { read_file_bytes("log") else panic("there's a log") }

test "a longer script gives a log that continues the shorter one's" {
  with_tool(() => {
    expect run_command("encode - log", input: "write 1:0 0 a\ncommit") == CommandResult {}
    shorter = log_bytes()
    write_file("script", "write 1:0 0 a\ncommit\ntruncate 1 0\ncommit\n")
    expect run_command("encode script log") == CommandResult {}
    expect log_bytes().starts_with(shorter) and log_bytes().size == shorter.size + 49
  })
}

test "a script with a mistake leaves no log" {
  with_tool(() => {
    expect run_command("encode - log", input: "commit\nwrite 1 0 a")
      == refusal("line 2: expected a page, as FILE:PAGE")
    expect run_command("encode - log --page-size 1000").exit_code == 2
    expect read_file_bytes("log") is none

    write_file("script", "commit")
    expect run_command("encode script script") == refusal("the log would overwrite its script")
  })
}

test "a script's record can't pass the end of its page" {
  with_tool(() => {
    write_file("bad.txt", "commit\nwrite 1:0 509 wxyz\ncommit\n")
    check_refused_untouched(
      "encode bad.txt log --page-size 512",
      "line 2: the record passes the end of its page, or moves a page onto itself",
    )
  })
}

test "a log's segments have the same frames as its one file" {
  (most, firsts) = each((1, [1, 2, 3, 4, 5].list()), (2, [1, 3, 5].list()), (5, [1].list()))
  with_tool(() => {
    expect run_command("encode - log", input: five_commits) == CommandResult {}
    expect run_command("encode - folder --segment-commits {most}", input: five_commits)
      == CommandResult {}

    expect names_in("folder") == firsts.map(first => "000000000000000{first}.seg")
    var joined = copy log_bytes()[..header_size]
    for i, name in names_in("folder") {
      bytes = read_file_bytes("folder/{name}") else panic("it was listed")
      fields = concat([
        "STANDSEG",
        u32(8192).le_bytes(),
        u64(firsts[i]).le_bytes(),
        u64(joined.size).le_bytes(),
        joined.last_items(32),
      ])

      joined.extend(
        bytes.strip_prefix(concat([fields, sha256.sha256(fields)])) else panic("header")
      )
    }

    expect joined == log_bytes()
  })
}

test "a script without commits gives one empty segment" {
  with_tool(() => {
    expect run_command("encode - log --segment-commits 3", input: "# none") == CommandResult {}
    expect names_in("log") == ["0000000000000001.seg"]
    expect read_file_bytes("log/0000000000000001.seg")?.size == 92
  })
}

test "segments aren't written over anything, or from an invalid script" {
  with_tool(() => {
    write_file("script", "commit\ncommit\nwrite 1:0 0 a")
    check_refused_untouched(
      "encode script log --segment-commits 1",
      "line 3: the last records have no commit",
    )

    write_file("script", five_commits)
    expect run_command("encode script log --segment-commits 0").exit_code == 2
    write_file(each("log", "log/notes"), "mine")
    check_refused_untouched("encode script log --segment-commits 1", "log: it already exists")
  })
}
