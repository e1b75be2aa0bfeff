// Turns a script, which is a log written as text, into the log's bytes. This stands in for the
// source database, in a demo or a test.
import ./log_format { Digest }
import ./records { Move, PageId, PageSize, Record }

table Mistake      | message: Str {
  not_utf8         | "it isn't UTF-8"
  unknown_line     | "expected write, insert, delete, split, merge, truncate or commit, with its operands"
  bad_number       | "a number is invalid or too large"
  bad_page         | "expected a page, as FILE:PAGE"
  bad_escape       | "expected two hex digits after a %"
  outside_page     | "the record passes the end of its page, or moves a page onto itself"
  commit_too_large | "a commit has to be smaller than 4 GiB"
  missing_commit   | "the last records have no commit"
}

pub data Invalid { line_number: Int, mistake: Mistake }

pub Invalid is Shown {
  fn text(self) -> Text { "line {@line_number}: {@mistake.message}" }
}

pub type Encoder {
  page_size: PageSize,
  digest: Digest,
  open_commit: List<u8> = [],
  line_number: Int = 0,
}

// Starts a log, and appends its header to `out`.
pub fn Encoder.new(edit out: List<u8>, page_size: PageSize) -> Encoder {
  Encoder { page_size, digest: log_format.put_header(edit out, page_size) }
}

// Takes the script's next line. If that ends a commit, it appends the commit to `out`.
pub fn Encoder.add_line(edit self, edit out: List<u8>, line: [u8]) {
  @line_number += 1
  @encode_line(edit out, line) catch e {
    mistake = match e {
      Mistake(mistake) => mistake
      log_format.CommitTooLarge(_) => Mistake.commit_too_large
    }

    fail Invalid { line_number: @line_number, mistake }
  }
}

pub fn Encoder.finish(self) {
  if not @open_commit.is_empty() {
    fail Invalid { line_number: @line_number, mistake: :missing_commit }
  }
}

fn Encoder.encode_line(edit self, edit out: List<u8>, line: [u8]) {
  (text, _comment) = (line.utf8() else fail Mistake.not_utf8).cut('#')
  match text.words().list() {
    [] => {}
    ["commit"] => {
      @digest = log_format.put_commit(edit out, @open_commit, @digest)
      @open_commit.clear()
    }
    ["write", page, at, bytes] => {
      decoded = parse_bytes(bytes)
      @add(:change(parse_page(page), :write(parse_u16(at), decoded)))
    }
    ["insert", page, at, bytes] => {
      decoded = parse_bytes(bytes)
      @add(:change(parse_page(page), :insert(parse_u16(at), decoded)))
    }
    ["delete", page, at, count] => {
      @add(:change(parse_page(page), :delete(parse_u16(at), parse_u16(count))))
    }
    ["split", from, at, to] => {
      @add(:move(Move {
        from: parse_page(from),
        from_at: parse_u16(at),
        to: parse_page(to),
        to_at: 0,
      }))
    }
    ["merge", from, to, at] => {
      @add(:move(Move {
        from: parse_page(from),
        from_at: 0,
        to: parse_page(to),
        to_at: parse_u16(at),
      }))
    }
    ["truncate", file, keep] => @add(:truncate(parse_u32(file), parse_u32(keep)))
    else => fail Mistake.unknown_line
  }
}

fn Encoder.add(edit self, record: Record) {
  if not record.is_valid(@page_size) { fail Mistake.outside_page }
  log_format.put_record(edit @open_commit, record)
}

fn parse_page(word: Str) -> PageId { PageId.read(word) else fail Mistake.bad_page }
fn parse_bytes(word: Str) -> List<u8> { word.bytes.percent_decode() else fail Mistake.bad_escape }
fn parse_u16(word: Str) -> u16 { u16.of(parse_u32(word)) else fail Mistake.bad_number }
fn parse_u32(word: Str) -> u32 { records.parse_u32(word) else fail Mistake.bad_number }
