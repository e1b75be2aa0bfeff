// These tests run the real main on a simulated machine.
import server/scenarios { CommandResult, read_file_bytes, run_command, write_file }

with scenarios

fn with_tool(scene: fn()) { scenarios.run(main, autostart: false, scene) }

fn refusal(message: Str) -> CommandResult {
  CommandResult { exit_code: 1, stderr: "standby: {message}\n" }
}

fn log_bytes() -> List<u8> { read_file_bytes("log") else panic("there's a log") }

test "a longer script gives a log that continues the shorter one's" {
  with_tool(() => {
    expect run_command("encode - log", input: "write 1:0 0 a\ncommit") == CommandResult {}
    shorter = log_bytes()
    write_file("script", "write 1:0 0 a\ncommit\ntruncate 1 0\ncommit\n")
    expect run_command("encode script log") == CommandResult {}
    expect log_bytes().starts_with(shorter) and log_bytes().size == shorter.size + 21
  })
}

test "a script with a mistake leaves no log" {
  with_tool(() => {
    expect run_command("encode - log", input: "commit\nwrite 1 0 a")
      == refusal("line 2: expected a page, as FILE:PAGE")
    expect run_command("encode - log --page-size 1000").exit_code == 2
    expect read_file_bytes("log") is none

    write_file("script", "commit")
    expect run_command("encode script script") == refusal("the log would overwrite its script")
  })
}
