// What a log can say. The database is a set of numbered files, each made of pages of one size.
//
// Whether a record is valid depends only on the page size, and never on what a page holds. So a
// commit that has been read can't fail halfway through being applied.

// Pages are whole disk sectors, and every position in one fits in the log's 16 bits.
pub type PageSize = Int where 512 <= it <= 32_768 and it.is_power_of_two()
pub const max_page_size: PageSize = 32_768

pub type FileId = u32
pub type PageNumber = u32

// A file's length in pages.
pub type PageCount = Int where 0 <= it <= 1 << 32

pub data PageId { file: FileId, number: PageNumber }

pub PageId is Shown, FromText {
  fn text(self) -> Text { "{@file}:{@number}" }

  fn read(text: Str) -> PageId? {
    (file, number) = text.cut(':')
    PageId { file: try parse_u32(file), number: try parse_u32(try number) }
  }
}

pub fn PageId.key(self) -> u64 {
  claim result == @file * (1 << 32) + @number

  (u64(@file) << 32) | u64(@number)
}

// Picks one of `count` places. Fibonacci hashing spreads both neighboring pages and evenly spaced
// ones.
pub fn PageId.spread(self, count: Size) -> Size {
  claim count == 0 or result < count

  Int((@key() *% 0x9e37_79b9_7f4a_7c15).mul_high(u64(count)))
}

pub fn parse_u32(digits: Str) -> u32? { u32.of(try digits.parse_digits(10)) }

// A change within one page.
pub type Change =
  | write(at: u16, bytes: [u8])   // overwrites
  | insert(at: u16, bytes: [u8])  // shifts the rest up, and drops what passes the page's end
  | delete(at: u16, count: u16)   // shifts the rest down, and fills the page's end with zeros

// The bytes from `from_at` on leave one page, and replace those from `to_at` on in another. A split
// is a move to the start of a page, and a merge is a move from the start of one.
pub data Move { from: PageId, from_at: u16, to: PageId, to_at: u16 }

pub type Record =
  | change(page: PageId, change: Change)
  | move(Move)
  | truncate(file: FileId, keep: PageNumber)  // cuts off the pages from number `keep` on

pub fn Change.fits(self, page_size: Int) -> Bool {
  match self {
    :write(at, bytes) | :insert(at, bytes) => Int(at) + bytes.size <= page_size
    :delete(at, count) => Int(at) + Int(count) <= page_size
  }
}

pub fn Record.is_valid(self, page_size: Int) -> Bool {
  match self {
    :change(_, change) => change.fits(page_size)
    :move(move) => move.from != move.to and move.from_at <= page_size and move.to_at <= page_size
    :truncate(_, _) => true
  }
}

test "a record has to stay inside its pages" {
  page = PageId { file: 1, number: 0 }
  other = PageId { file: 1, number: 1 }
  expect Record.change(page, :write(510, "ab")).is_valid(512)
  expect not Record.change(page, :insert(511, "ab")).is_valid(512)
  expect not Record.change(page, :delete(65_535, 65_535)).is_valid(512)
  expect Record.move(Move { from: page, from_at: 512, to: other, to_at: 512 }).is_valid(512)
  expect not Record.move(Move { from: page, from_at: 513, to: other, to_at: 0 }).is_valid(512)
  expect not Record.move(Move { from: page, from_at: 0, to: other, to_at: 513 }).is_valid(512)
  expect not Record.move(Move { from: page, from_at: 8, to: page, to_at: 0 }).is_valid(512)
}
