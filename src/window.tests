import io
import system { FakeDisk }
import ./log_format { header_size }
import ./records { PageId, Record }
import ./serial { page_size }

with Fs, Disk, FileInfo, FileControl = FakeDisk.new()

const commit_size = 63

// Each of the 12 commits has a write and a truncation, and a batch has room for two of them.
fn sample_log() -> List<u8> {
  commit: List<Record> = [:change(PageId { file: 1, number: 2 }, :write(0, "a")), :truncate(1, 9)]
  serial.log_of(List.filled(12, commit))
}

const roomy = Limits { batches: 4, batch_size: 144, enough_spanning: 99, last_commit: none }

// No record of the sample is near the limit, whatever the lengths that it starts from.
fn Window.read_on(edit self) {
  var growth = Growth(99, Map())
  @read(PageLog.open("log"), @end, edit growth)
}

fn first_window(log: [u8], limits: Limits) -> Window {
  io.save("log", log)
  var window = Window(serial.start_of(log), page_size, 2, limits)
  window.read_on()
  expect window.tallies.sum(tally => tally.records) == 2 * window.end.commit
  window
}

test "a window ends at the first of its limits" {
  log = sample_log()
  expect first_window(log, roomy).end.commit == 8
  expect first_window(log, Limits { ..roomy, last_commit: 5 }).end.commit == 5
  expect first_window(log, Limits { ..roomy, enough_spanning: 1 }).end.commit == 1
  expect first_window(log, Limits { ..roomy, enough_spanning: 3 }).end.commit == 4
  expect first_window(log, Limits { ..roomy, batch_size: 18 }).end.commit == 2
  expect first_window(log[..header_size + 4 * commit_size - 1], roomy).end.commit == 3
}

test "whichever byte is damaged, the commits before it are read, and none after" {
  var log = sample_log()
  at = each(0..10 * commit_size)
  log[header_size + at] ^= 0x10

  var window = first_window(log, roomy)
  while window.fault is none and not window.batches().is_empty() { window.read_on() }
  expect window.end.commit == at / commit_size
  expect window.fault is some(:damaged(after, _)) and after == window.end
}
