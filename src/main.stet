// The command line. README.md describes each command.
import cli
import cores
import io
import system
import ./backup
import ./checkpoint
import ./encoding { SegmentCommits }
import ./growth { MaxGrowth }
import ./output
import ./records { PageId, PageSize }
import ./replay { BufferPages, WorkerCount }
import ./snapshot { Snapshot }
import ./store
import ./trim

// Pages are written, and the restart point is saved, only where the store's claims cover it.
claim never uses io.File.write_at except [store.Store.append, store.Store.update_file, io.save_with]
claim never uses io.File.resize except [store.Store.update_file, store.Store.drop_pages_past]
claim never uses checkpoint.save_restart_point except [store.Store.install, store.Store.recover]

// Pages are changed only where replay's claims say that it has waited for the readers.
claim never uses store.Store.save except [replay.Replay.advance]
claim never uses store.Store.recover except [replay.Replay.open]

// Replays a page log into a standby, on several workers at once.
// To watch one without causing checkpoints, give read or status --saved.
data Options { command: Command }

type Command =
  | replay(log: cli.File, standby: cli.File, Replay)  // apply the log's new commits
  // print pages, each named as FILE:PAGE, from one commit
  | read(standby: cli.File, pages: Pages, Read)
  | status(standby: cli.File, Read)  // print the commit, the restart point and the files
  | report(standby: cli.File)  // print which pages limited the latest replay
  | backup(standby: cli.File, target: cli.File)  // copy a standby to a new folder
  | trim(log: cli.File, standbys: Standbys)  // remove the segments that they've all replayed
  | encode(script: cli.FileOrDash, log: cli.File, Encode)  // turn a script into a log

type Pages = List<PageId> where it.size > 0
type Standbys = List<cli.File> where it.size > 0

data Replay {
  follow: Bool,  // keep running, and apply commits as they arrive
  until: Size?,  // stop after this commit
  // the most pages that a record may add to a file
  max_growth: MaxGrowth = replay.default_max_growth,
  workers: WorkerCount?,  // how many workers share the pages (default: one for each core)
  buffer_pages: BufferPages = 32_768,  // save a checkpoint once changes fill this many pages
  checkpoint_every: Duration = 10s,  // save one at least this often
}

data Read {
  saved: Bool,  // show the last commit that replay has saved, without making it save another
}

data Encode {
  page_size: PageSize = 8192,        // in bytes: a power of two from 512 to 32768
  segment_commits: SegmentCommits?,  // write a new folder, with N commits in each segment
}

Options is cli.Cli { command as "COMMAND" }

Replay is cli.Cli {
  until as "--until COMMIT"
  max_growth as "--max-growth PAGES"
  workers as "--workers N"
  buffer_pages as "--buffer-pages N"
  checkpoint_every as "--checkpoint-every TIME"
}

Encode is cli.Cli {
  page_size as "--page-size BYTES", segment_commits as "--segment-commits N"
}

data LogIsScript {}

LogIsScript is Shown {
  fn text(self) -> Text { "the log would overwrite its script" }
}

fn open_script(source: Path?, log: Path) -> io.Reader {
  if source is some(path) {
    if io.is_same_file(path, log) { fail LogIsScript {} }
    return io.reader(path)
  }

  redirected = io.open_stdin() else return io.stdin()
  if io.stat(log) is some(found) and found.is_same_file(redirected.stat()) { fail LogIsScript {} }
  redirected.into_reader()
}

fn encode(source: Path?, log: Path, options: Encode) {
  var input = open_script(source, log)
  match options.segment_commits {
    none => encoding.save_file(edit input, log, options.page_size)
    some(most) => encoding.save_segments(edit input, log, options.page_size, most)
  }
}

fn replay_log(log: Path, standby: Path, options: Replay) {
  workers = options.workers else cores.count()
  cores.at_most(workers)
  commit = replay.run(log, standby, replay.Settings {
    workers,
    buffer_pages: options.buffer_pages,
    checkpoint_every: options.checkpoint_every,
    max_growth: options.max_growth,
    until: options.until,
    follow: options.follow,
  })

  Console.print("replayed to commit {commit}")
}

fn trim_log(log: Path, standbys: [Path]) {
  trimmed = trim.run(log, standbys)

  // `with_noun` would write 1,000 with a comma, and scripts read this number.
  noun = if trimmed.removed == 1 { "segment" } else { "segments" }
  Console.print("removed {trimmed.removed} {noun}")
  Console.print("the log starts at commit {trimmed.first_commit}")
}

// Replay goes on before anything is printed, so that a slow pipe can't hold it up.
fn print_from<E>(standby: Path, options: Read, describe: fn(Snapshot) -> Text fails E) {
  text = if options.saved {
    snapshot.read_saved(standby, describe)
  } else {
    describe(Snapshot.open(standby))
  }

  io.write_stdout(text)
}

data NoReport {}

NoReport is Shown {
  fn text(self) -> Text { "no commit has been replayed into that folder" }
}

fn print_report(standby: Path) {
  text = store.Store.open_to_read(standby).report() catch io.Error { reason: :missing, .. } { none }
  io.write_stdout(text else fail NoReport {})
}

fn run(command: Command) {
  match command {
    :replay(log, standby, options) => replay_log(log.path(), standby.path(), options)
    :read(standby, pages, how) => print_from(standby.path(), how, it => output.pages(it, pages))
    :status(standby, how) => print_from(standby.path(), how, output.status)
    :report(standby) => print_report(standby.path())
    :backup(standby, target) => {
      Console.print("backed up commit {backup.run(standby.path(), target.path())}")
    }
    :trim(log, standbys) => trim_log(log.path(), standbys.map(standby => standby.path()))
    :encode(source, log, options) => encode(source.path(), log.path(), options)
  }
}

fn main() -> u8 {
  options = cli.read<Options>("standby") catch e { return cli.report(e) }
  run(options.command) catch e {
    return io.report(1, "standby: {system.unquoted_line("{e}")}")
  }

  0
}
