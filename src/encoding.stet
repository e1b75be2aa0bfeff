// Saves a script as a log, in one file or in segments.
import io
import ./log_format
import ./new_folder
import ./records { PageSize }
import ./script { Encoder }
import ./segment

pub type SegmentCommits = Int where it >= 1

pub fn save_file(edit input: io.Reader, log: Path, page_size: PageSize) {
  var out = List<u8>()
  var encoder = Encoder(edit out, page_size)
  io.save_with(log, add => {
    add(out)
    while next_frame(edit out, edit input, edit encoder) { add(out) }
  })
}

pub fn save_segments(edit input: io.Reader, log: Path, page_size: PageSize, most: SegmentCommits) {
  var out = List<u8>()
  var encoder = Encoder(edit out, page_size), end = log_format.start_of(page_size)
  new_folder.save(log, (edit folder) => {
    // It reads one commit ahead, so that only a script without any gives an empty segment.
    var has_more = next_frame(edit out, edit input, edit encoder)
    loop {
      folder.add_file(segment.name_of(end.commit + 1), add => {
        add(segment.Header { page_size, start: end }.bytes())
        for _ in 0..most {
          if not has_more { break }
          add(out)
          end = end.after(out)
          has_more = next_frame(edit out, edit input, edit encoder)
        }
      })

      if not has_more { break }
    }
  })
}

// Replaces `out` with the script's next commit, or returns false at its end.
fn next_frame(edit out: List<u8>, edit input: io.Reader, edit encoder: Encoder) -> Bool {
  out.clear()
  while input.read_line() is some(line) {
    encoder.add_line(edit out, line)
    if not out.is_empty() { return true }
  }

  encoder.finish()
  false
}
