import ./serial

fn encoded(text: Str) -> List<u8> {
  var log = List<u8>()
  var encoder = Encoder(edit log, 512)
  for line in text.lines() { encoder.add_line(edit log, line) }
  encoder.finish()
  log
}

fn mistake_in(text: Str) -> Text {
  _ = encoded(text) catch e { return "{e}" }
  "no mistake"
}

test "each line becomes its record" {
  log = encoded("""
    # A comment.
    write 1:2 3 a%20b
    insert 1:2 4 %00  # Another.
    delete 1:2 5 6

    split 1:2 7 1:3
    merge 1:3 1:2 8
    truncate 1 3
    commit
    """)

  left = PageId { file: 1, number: 2 }
  right = PageId { file: 1, number: 3 }
  zero = [u8(0)]
  expected: List<Record> = [
    :change(left, :write(3, "a b")),
    :change(left, :insert(4, zero)),
    :change(left, :delete(5, 6)),
    :move(Move { from: left, from_at: 7, to: right, to_at: 0 }),
    :move(Move { from: right, from_at: 0, to: left, to_at: 8 }),
    :truncate(1, 3),
  ]

  frames = serial.frames_of(log)
  commit = log_format.read_commit(frames, 512, serial.start_of(log).digest)
  expect commit is some(found) and found.records == expected and found.size == frames.size
}

test mistake_in {
  "commit\nwrite 1:0 0 a"  => "line 2: the last records have no commit"
  "write 1 0 a"            => "line 1: expected a page, as FILE:PAGE"
  "write 1:4294967296 0 a" => "line 1: expected a page, as FILE:PAGE"
  "write 1:0 65536 a"      => "line 1: a number is invalid or too large"
  "truncate 1 -1"          => "line 1: a number is invalid or too large"
  "write 1:0 0 %g"         => "line 1: expected two hex digits after a %"
  "write 1:0 511 ab"       => "line 1: {Mistake.outside_page.message}"
  "split 1:0 8 1:0"        => "line 1: {Mistake.outside_page.message}"
  "commit now"             => "line 1: {Mistake.unknown_line.message}"
}
