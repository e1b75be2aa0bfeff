// A site of three pages, which tests crash, back up and restore.
import server/scenarios { CommandResult, main_host, run_command, write_file }
import ../fixtures { crash_until }
import ./machine { backed_up, disk_files, files_under, replayed_to }

with scenarios

pub const three_pages = """
  write 1:0 0 a1
  write 1:1 0 b1
  write 1:2 0 c1
  commit
  insert 1:0 0 a2
  commit
  insert 1:1 0 b3
  commit
  insert 1:2 0 c4
  commit
  """

pub const all_three_pages = "commit 4\n1:0 a2a1\n1:1 b3b1\n1:2 c4c1\n"

// Encodes a script as the log, and leaves a backup of one of its commits in spare.
pub fn make_spare(script: Str, commit: Int, log: Str = "log") {
  expect run_command("encode - {log} --page-size 512 --segment-commits 1", input: script)
    == CommandResult {}
  expect run_command("replay {log} source --until {commit}") == replayed_to(commit)
  expect run_command("backup source spare") == backed_up(commit)
}

// Stops site's replay from this commit to the next, once it has saved its journal.
pub fn crash_after(commit: Int) {
  expect run_command("replay log site --until {commit}") == replayed_to(commit)
  crash_until(
    () => disk_files().has("site/journal"),
    changes => {
      main_host().edit_disk(disk => { disk.failing_changes = [changes] })
      expect run_command("replay log site --until {commit + 1}").exit_code == 1
    },
  )
}

// Does what `cp -r BACKUP/. site/` does.
pub fn copy_over_site(backup: Str) {
  for name, bytes in files_under(backup) { write_file("site/{name}", bytes) }
}

pub const foreign_journal =
  "the standby's journal doesn't belong with its pages, as when a backup is copied over a standby "
    + "that crashed: restore into a new folder"
