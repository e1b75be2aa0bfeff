// Tests what's said of a folder that isn't a standby, or is only part of one.
import server/scenarios { CommandResult, read_file_bytes, run_command, write_file }
import ../main { with_tool }
import ./small_site { make_spare, three_pages }

with scenarios

// Returns what status and trim make of site, which is all or part of a standby at this commit.
fn verdicts_on(commit: Int, state: Str) -> (Text, Text) {
  var verdicts: (Text, Text) = ("", "")
  with_tool(() => {
    make_spare(three_pages, commit)
    restart = read_file_bytes("spare/restart") else panic("it was backed up")
    for part in state.words() {
      match part {
        "file" => write_file("site", "mine")
        "notes" => write_file("site/notes", "mine")
        "restart" => write_file("site/restart", restart)
        "bad-restart" => write_file("site/restart", "cut short")
        "pages" => write_file("site/pages/9", "")
        "pages-file" => write_file("site/pages", "")
        else => panic("there's no such part")
      }
    }

    status = run_command("status site")
    expect run_command("status site --saved") == status
    verdicts = (verdict_of(status), verdict_of(run_command("trim log site")))
  })

  verdicts
}

fn verdict_of(result: CommandResult) -> Text {
  if result.exit_code == 0 { return "ok" }
  message = result.stderr.trim().trim_prefix("standby: ").trim_prefix("site: ")
  message.trim_prefix("the standby's file ").replace("there's no standby in that folder", "none")
}

test verdicts_on {
  0, ""                   => ("none", "none")
  0, "file"               => ("\"site\": it isn't a folder", "none")
  0, "notes"              => ("none", "none")
  0, "pages"              => ("none", "the standby has pages, but its restart point is missing")
  0, "restart"            => ("none", "none")
  1, "restart"            => ("none", "site/pages/1 is damaged")
  0, "bad-restart"        => ("none", "site/restart is damaged")
  0, "bad-restart pages"  => ("site/restart is damaged", "site/restart is damaged")
  0, "restart pages-file" => ("\"site/pages\": it isn't a folder", "ok")
  0, "restart pages"      => ("ok", "ok")
  1, "restart pages"      => ("ok", "site/pages/1 is damaged")
}
