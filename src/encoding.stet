// Saves a script as a log, in one file or in segments.
import io
import ./log_format
import ./new_folder
import ./records { PageSize }
import ./script { Encoder }
import ./segment

pub type SegmentCommits = Int where it >= 1

pub fn save_file(edit input: io.Reader, log: Path, page_size: PageSize) {
  var header = List<u8>()
  var encoder = Encoder(edit header, page_size)
  io.save_with(log, add => {
    add(header)
    while next_frame(edit input, edit encoder) is some(frame) { add(frame) }
  })
}

pub fn save_segments(edit input: io.Reader, log: Path, page_size: PageSize, most: SegmentCommits) {
  var unused_header = List<u8>()
  var encoder = Encoder(edit unused_header, page_size), end = log_format.start_of(page_size)
  new_folder.save(log, (edit folder) => {
    // It reads one commit ahead, so that only a script without any gives an empty segment.
    var next = next_frame(edit input, edit encoder)
    loop {
      folder.add_file(segment.name_of(end.commit + 1), add => {
        add(segment.Header { page_size, start: end }.bytes())
        for _ in 0..most {
          frame = next else break
          add(frame)
          end = end.after(frame)
          next = next_frame(edit input, edit encoder)
        }
      })

      if next is none { break }
    }
  })
}

// Encodes the script's next commit, or returns none at its end.
fn next_frame(edit input: io.Reader, edit encoder: Encoder) -> List<u8>? {
  var frame = List<u8>()
  while input.read_line() is some(line) {
    encoder.add_line(edit frame, line)
    if not frame.is_empty() { return frame }
  }

  encoder.finish()
  none
}
