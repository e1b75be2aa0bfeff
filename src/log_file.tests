import system { FakeDisk }
import ./serial

with Fs, Disk, FileInfo, FileControl = FakeDisk.new()

test "after a short read, the next goes on from where that stopped" {
  log = serial.log_of([[], [], []])
  io.save("log", log)

  // This answer fills in no bytes, so they're there already.
  var bytes = copy log[header_size..][..5]
  Disk.read_at.answer_next(:ok(5))
  file = LogFile { file: io.open("log") }
  file.read_part(edit bytes, 0, serial.start_of(log), log.size - header_size)
  expect bytes == log[header_size..]
}
