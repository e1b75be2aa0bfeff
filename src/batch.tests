import ./records { PageId, Record }
import ./serial { page_size }

const page = PageId { file: 1, number: 2 }

fn good_commit() -> List<Record> { [:change(page, :write(0, "a")), :truncate(1, 9)] }

test "nothing is kept from a commit whose last record is invalid" {
  log = serial.log_of([good_commit(), good_commit() + [:change(page, :write(511, "ab"))]])
  frames = serial.frames_of(log)
  decoded = decode(frames, serial.start_of(log), page_size, 99, none)
  expect decoded.end.commit == 1 and decoded.damage == :bad_record
  expect decoded.entries.map(entry => entry.record(frames)) == good_commit()
  expect decoded.spanning.size == 1
}

test "a batch ends at the last commit, or once enough records span pages" {
  log = serial.log_of(List.filled(5, good_commit()))
  frames = serial.frames_of(log)
  expect decode(frames, serial.start_of(log), page_size, 99, 3).end.commit == 3
  expect decode(frames, serial.start_of(log), page_size, 2, none).end.commit == 2
}
