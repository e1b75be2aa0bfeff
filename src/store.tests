import codec
import system { FakeDisk }
import ./fixtures { crash_until, stop_after }
import ./log_format { header_size }

with Fs, Disk, FileInfo, FileControl = FakeDisk.new()

const page_size = 4096

fn filled(letter: u8) -> List<u8> { List.filled(page_size, letter) }

fn point_at(commit: Size, pages: u8) -> RestartPoint {
  position = Position { commit, offset: header_size + commit, digest: [0; 32] }
  RestartPoint { page_size, position, sizes: Map.of_pairs([(u32(7), PageCount(pages))]) }
}

// A checkpoint of file 7, and the letter that fills each of its pages afterward.
data Lettered { point: RestartPoint, change: FileChange, letters: List<u8> }

fn Store.save_letters(self, next: Lettered) {
  stored = @restart_point() else panic("the store has been recovered")
  saved = Checkpoint { start: stored.position, point: next.point, files: [next.change] }
  @save(stored.sizes, saved, (page, edit bytes) => bytes.fill(next.letters[page.number]))
}

fn first() -> Lettered {
  change = FileChange { file: 7, kept: 0, size: 3, pages: [0, 1, 2] }
  Lettered { point: point_at(1, 3), change, letters: ['a', 'a', 'a'] }
}

// The file is cut to two pages, and then grows again.
fn second() -> Lettered {
  change = FileChange { file: 7, kept: 2, size: 4, pages: [0, 3] }
  Lettered { point: point_at(2, 4), change, letters: ['b', 'a', 0, 'c'] }
}

// The second checkpoint's change, as it would be if the journal had all of its pages.
fn second_entry() -> FileEntry { FileEntry { file: 7, kept: 2, size: 4, pages: [0, 3] } }

fn store_after_first() -> Store {
  store = Store.create("standby")
  expect store.recover(point_at(0, 0)) == point_at(0, 0)
  store.save_letters(first())
  store
}

// A power cut closes the folder, and a failed sync spoils it. The next run opens it again.
fn reopened() -> Store { Store { folder: io.Folder.open_to_edit("standby") } }

fn expect_pages_at(point: RestartPoint) {
  expect point == first().point or point == second().point
  expect io.read("standby/pages/7")
    == if point == first().point {
      filled('a').repeat(3)
    } else {
      concat([filled('b'), filled('a'), filled(0), filled('c')])
    }
}

test "a checkpoint's pages can be loaded" {
  store = store_after_first()
  store.save_letters(second())
  wanted = [3, 1, 2].map(number => PageId { file: 7, number: u32(number) })
  expect store.load(wanted, page_size)
    == [(wanted[0], draft.pack(filled('c'))), (wanted[1], draft.pack(filled('a'))), (wanted[2], [])]
  expect io.list_names("standby") == ["pages", "restart"]
}

test "several pieces of several files are loaded at once" {
  store = Store.create("standby")
  piece = piece_size / page_size
  var expected = List<(PageId, Image)>()
  for file, count in [2 * piece + 1, 1, piece, piece + 1] {
    // Every page is different, and only every other one is wanted.
    stored = List.filled_by(2 * count, number => "{file}:{number}".pad_end(page_size))
    io.save("standby/pages/{file}", stored.join(""))
    for number in 1..stored.size by 2 {
      expected.push((PageId { file: u32(file), number: u32(number) }, draft.pack(stored[number])))
    }
  }

  expect store.load(expected.map(((page, _)) => page), page_size) == expected
}

test "wherever the power fails, the pages are those of the restart point" {
  store = store_after_first()
  Disk.power_loss_after = each(0..30)
  var is_saved = true
  store.save_letters(second()) catch _ { is_saved = false }
  Disk.restart(each(0..6))

  point = reopened().recover(point_at(0, 0))
  expect_pages_at(point)
  if is_saved { expect point == second().point }
}

test "pages whose sync failed are durable once the checkpoint has been finished" {
  store = store_after_first()
  Disk.syncs_before_failure = each(0..8)
  expect store.save_letters(second()) fails io.Error { .. }
  Disk.syncs_before_failure = none

  point = reopened().recover(point_at(0, 0))
  Disk.restart(each(0..4))
  expect reopened().recover(point_at(0, 0)) == point
  expect_pages_at(point)
}

test "so is a page that was written into a gap in its file" {
  store = store_after_first()
  store.save_letters(second())
  change = FileChange { file: 7, kept: 4, size: 4, pages: [2] }
  third = Lettered { point: point_at(3, 4), change, letters: ['b', 'a', 'd', 'c'] }
  Disk.syncs_before_failure = each(3..6)
  expect store.save_letters(third) fails io.Error { .. }
  Disk.syncs_before_failure = none

  expect reopened().recover(point_at(0, 0)) == point_at(3, 4)
  Disk.restart(each(0..4))
  expect io.read("standby/pages/7") == concat([filled('b'), filled('a'), filled('d'), filled('c')])
}

test "a damaged journal or restart point is refused" {
  store = store_after_first()
  name = each("journal", "restart")
  if name == "journal" {
    manifest = Manifest { point: second().point, files: [second_entry()] }
    _ = checkpoint.save_journal(
      store.folder,
      manifest,
      (_, numbers) => filled('b').repeat(numbers.size),
    )
  }

  var saved = io.read("standby/{name}")
  saved[each(0, 5, 7, 20, saved.size / 2, saved.size - 1)] ^= 0x40
  io.save("standby/{name}", saved)
  expect store.recover(point_at(0, 0)) fails Damaged { .. }
  expect_pages_at(first().point)
}

test "a file that has lost pages isn't taken to be blank" {
  store = store_after_first()
  io.save("standby/pages/7", filled('a'))
  expect store.load([PageId { file: 7, number: 1 }], page_size) fails Damaged { .. }
  expect store.save_letters(second()) fails Damaged { .. }

  change = FileChange { file: 7, kept: 3, size: 3, pages: [0] }
  same_size = Lettered { point: point_at(2, 3), change, letters: ['b', 'a', 'a'] }
  expect store.save_letters(same_size) fails Damaged { .. }
  expect io.read("standby/pages/7") == filled('a')
}

test "pages with no restart point aren't overwritten" {
  store = store_after_first()
  io.remove("standby/restart")
  expect store.recover(point_at(0, 0)) fails NoRestartPoint {}
}

test "a journal isn't installed if any page that its checkpoint appended has changed" {
  _ = store_after_first()
  size = 3 + 2 * piece_size / page_size + 1
  next = Lettered {
    point: point_at(2, u8(size)),
    change: FileChange { file: 7, kept: 3, size, pages: [] },
    letters: List.filled_by(size, number => u8(number)),
  }

  crash_until(
    () => Fs.files.has("standby/journal"),
    changes => {
      _ = reopened().recover(none)
      stop_after(changes, () => reopened().save_letters(next))
    },
  )

  whole = io.read("standby/pages/7")
  for number in [3, 66, 67, size - 1] {
    var changed = copy whole
    changed[number * page_size + 9] ^= 1
    io.save("standby/pages/7", changed)
    expect reopened().recover(none) fails ForeignJournal {}
  }

  io.save("standby/pages/7", whole)
  expect reopened().recover(none) == next.point
}

test "a journal isn't installed without a restart point to check it against" {
  store = store_after_first()
  manifest = Manifest {
    point: second().point,
    files: [second_entry()],
    start: first().point.position,
  }

  _ = store.save_journal(manifest, (page, edit bytes) => bytes.fill(second().letters[page.number]))

  io.save("standby/restart", "")
  expect store.recover(point_at(0, 0)) fails Damaged { file: "standby/restart" }
  io.remove("standby/restart")
  expect store.recover(point_at(0, 0)) fails NoRestartPoint {}
  expect_pages_at(first().point)
}

test "pages and files that were added before a journal was saved are removed again" {
  store = store_after_first()
  io.save("standby/pages/7", filled('a').repeat(5))
  for name in ["8", "09", "notes"] { io.save("standby/pages/{name}", filled('a')) }
  expect_pages_at(store.recover(point_at(0, 0)))
  expect io.list_names("standby/pages") == ["09", "7", "notes"]

  // A replay may finish without touching these files again, and they may then be copied.
  Disk.restart(each(0..6))
  expect_pages_at(first().point)
  expect io.list_names("standby/pages") == ["09", "7", "notes"]
}

test "wherever a checkpoint is stopped, and then its recovery too, the next recovery is durable" {
  store = store_after_first()
  Disk.failing_changes = [each(0..24), each(0..14)]
  store.save_letters(second()) catch _ {}
  _ = reopened().recover(point_at(0, 0)) catch _ {}
  Disk.failing_changes = []
  Disk.restart(each(0..3))

  point = reopened().recover(point_at(0, 0))
  Disk.restart(0)
  expect reopened().restart_point() == point
  expect_pages_at(point)
}

test "a checkpoint of many pieces, with gaps between its pages" {
  store = store_after_first()
  var letters = first().letters
  for commit, gap_every in [200, 90, 2] {
    kept = letters.size
    letters.grow_to(200, 0)
    pages = List.filled_by(200, i => u32(i)).filter(number => number % gap_every != 1)
    for number in pages { letters[number] = u8(number + commit + 1) }

    change = FileChange { file: 7, kept, size: 200, pages }
    store.save_letters(Lettered { point: point_at(commit + 2, 200), change, letters })
    expect io.read("standby/pages/7") == letters.flat_map(filled)
  }
}

test "a journal with more pieces than are prepared at once" {
  store = store_after_first()
  size = 33 * piece_size / page_size + 1
  pages = List.filled_by(size, i => u32(i))
  for commit, kept in [3, size] {
    point = RestartPoint {
      ..point_at(commit + 2, 0),
      sizes: Map.of_pairs([(u32(7), PageCount(size))]),
    }

    letters = pages.map(number => u8((number + commit) % 251))
    store.save_letters(Lettered {
      point,
      change: FileChange { file: 7, kept, size, pages },
      letters,
    })

    expect io.read("standby/pages/7") == letters.flat_map(filled)
  }
}

test "pages that a journal adds are durable, even if a sync of them failed at first" {
  store = store_after_first()
  manifest = Manifest { point: second().point, files: [second_entry()] }
  _ = store.save_journal(manifest, (page, edit bytes) => bytes.fill(second().letters[page.number]))
  Disk.syncs_before_failure = each(0..4)
  expect reopened().recover(point_at(0, 0)) fails io.Error { .. }
  Disk.syncs_before_failure = none

  expect reopened().recover(point_at(0, 0)) == second().point
  Disk.restart(each(0..4))
  expect_pages_at(second().point)
}

// The first release left this journal, which cuts file 7 to one page and writes "c" in page 3.
test "a journal in an older format isn't installed" {
  manifest =
    "3000000000000000823f74777e83c8a145dd65e96207048387ab02c7b7e31b2326feeb185b02190002a1042f3e"
      + "38affcfaa9fd4103010407c078fbd0"
  page = "0002000000000000" + "63" + "00".repeat(511) + "45a86526"
  store = Store.create("standby")
  io.save("standby/journal", codec.from_hex(manifest + page) else panic("it's hex"))
  io.save("standby/pages/7", "a".repeat(3 * 512))

  expect store.recover(point_at(0, 0)) fails checkpoint.OlderFormat {}
  expect io.read_text("standby/pages/7") == "a".repeat(3 * 512) and io.exists("standby/journal")
}
