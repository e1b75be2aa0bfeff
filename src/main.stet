// The command line. README.md describes each command.
import cli
import io
import system
import ./records { PageSize }
import ./script

// Replays a page log into a standby, on several workers at once.
data Options { command: Command }

type Command =
  | encode(script: cli.FileOrDash, log: cli.File, Encode)  // turn a script into a log

data Encode {
  page_size: PageSize = 8192,  // in bytes: a power of two from 512 to 32768
}

Options is cli.Cli { command as "COMMAND" }
Encode is cli.Cli { page_size as "--page-size BYTES" }

data LogIsScript {}

LogIsScript is Shown {
  fn text(self) -> Text { "the log would overwrite its script" }
}

fn encode(source: Path?, log: Path, page_size: PageSize) {
  if source is some(path) and io.is_same_file(path, log) { fail LogIsScript {} }

  var input = io.reader_or_stdin(source), out = List<u8>()
  var encoder = script.Encoder(edit out, page_size)
  io.save_with(log, add => {
    add(out)
    while input.read_line() is some(line) {
      out.clear()
      encoder.add_line(edit out, line)
      add(out)
    }

    encoder.finish()
  })
}

fn run(command: Command) {
  match command {
    :encode(source, log, options) => encode(source.path(), log.path(), options.page_size)
  }
}

fn main() -> u8 {
  options = cli.read<Options>("standby") catch e { return cli.report(e) }
  run(options.command) catch e {
    return io.report(1, "standby: {system.unquoted_line("{e}")}")
  }

  0
}
