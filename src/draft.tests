import ./serial { page_size }

// Gives some random changes to a draft, and makes each at once in a plain page.
fn add_changes(edit draft: Draft, edit page: [u8], seed: Int) {
  for record in serial.random_commits(seed, 1, records: 20, pages: 1).flatten() {
    if record is :change(_, change) {
      var encoded = List<u8>()
      log_format.put_record(edit encoded, record)
      draft.add_or_settle(encoded[0], encoded[9..], page_size)
      pages.apply(edit page, change)
    }
  }
}

fn random_draft(seed: Int) -> (Draft, List<u8>) {
  var draft = Draft.blank(), page = pages.blank(page_size)
  add_changes(edit draft, edit page, seed)
  (draft, page)
}

const stored_page = "stored: ".repeat(page_size / 8)

fn Draft.bytes(self) -> List<u8> {
  var page = copy stored_page.bytes
  @render(edit page)
  page
}

test "a draft has the bytes of a page that was changed at once" (first: Int, second: Int) {
  var draft = Draft.blank(), page = pages.blank(page_size)
  add_changes(edit draft, edit page, first)
  expect draft.bytes() == page

  draft.settle(page_size)
  expect draft.pending.is_empty()
  add_changes(edit draft, edit page, second)
  expect draft.bytes() == page
}

test "a stored page can be read after its changes have been added" (seed: Int) {
  var draft = Draft(:stored), page = copy stored_page.bytes
  add_changes(edit draft, edit page, seed)
  expect draft.bytes() == page

  draft.base = :image(pack(stored_page))
  expect draft.bytes() == page
}

test "a move leaves what its two halves do, from every position" (first: Int, second: Int) {
  (from, from_page) = random_draft(first)
  (to, to_page) = random_draft(second)
  to_at = each(0, 33, page_size)
  for from_at in 0..=page_size {
    var left = copy from_page, right = copy to_page
    pages.receive(edit right, to_at, pages.give(edit left, from_at))
    var kept = copy from, given = copy to
    page = records.PageId { file: 0, number: 0 }
    how = Move { from: page, from_at: u16(from_at), to: page, to_at: u16(to_at) }
    move(edit kept, edit given, how, page_size)
    expect kept.bytes() == left and given.bytes() == right
  }
}

test "the largest page is packed whole, and a blank one takes no room" {
  full = List.filled(32_768, u8(1))
  var page = pages.blank(32_768)
  expect pack(page).is_empty()
  Draft(:image(pack(full))).render(edit page)
  expect page == full
}
