// A worker owns some of the pages, and is the only one to change them. It sees the others' work
// only as parcels, which are handed over between rounds.
import ./pages
import ./records { FileId, PageId, PageNumber, PageSize, Record }
import ./schedule { Round }

// A worker's part in the record at this index of the batch. A move takes two steps, and the second
// is its arrival.
pub data Step { round: Round, index: Size, is_arrival: Bool = false }

// The bytes that are on their way between two pages, by the index of their move.
pub type Parcels = Map<Size, List<u8>>

pub type Worker {
  page_size: PageSize,
  files: Map<FileId, HeldPages> = Map(),
  queue: List<Step> = [],
  steps_done: Size = 0,
  sent: Parcels = Map(),
}

// A worker's pages of one file, whose numbers are all below `end`.
type HeldPages { pages: Map<PageNumber, List<u8>> = Map(), end: Int = 0 }

pub fn Worker.new(page_size: PageSize) -> Worker { Worker { page_size } }

pub fn Worker.page_count(self) -> Int {
  var count = 0
  for _, held in @files { count += held.pages.size }
  count
}

// Takes its steps of a new batch, in log order. Returns the pages that they need and it lacks.
pub fn Worker.begin(edit self, batch: [Record], take steps: List<Step>) -> List<PageId> {
  require @steps_done == @queue.size

  // The sort is stable, so each round's steps stay in log order.
  steps.sort_by_int(step => step.round)

  var lacking = Set<PageId>()
  for step in steps {
    page = page_of(batch[step.index], step) else continue
    is_held = @files.get(page.file) is some(held) and held.pages.has(page.number)
    if not is_held { _ = lacking.add(page) }
  }

  (@queue, @steps_done) = (steps, 0)
  lacking.keys()
}

fn page_of(record: Record, step: Step) -> PageId? {
  match record {
    :change(page, _) => page
    :move(move) => if step.is_arrival { move.to } else { move.from }
    :truncate(_, _) => none
  }
}

// Takes a page that was read from the disk.
pub fn Worker.hold(edit self, page: PageId, take bytes: List<u8>) {
  edit held = @files.get_or_insert(page.file, HeldPages {})
  held.end = max(held.end, Int(page.number) + 1)
  held.pages[page.number] = bytes
}

// Takes the steps that are due in this round. `arrived` has what was sent in earlier ones.
pub fn Worker.run(edit self, round: Round, batch: [Record], arrived: Parcels) {
  while @queue.get(@steps_done) is some(step) and step.round == round {
    match batch[step.index] {
      :change(id, change) => pages.apply(edit @page(id), change)
      :move(move) if step.is_arrival => {
        given = arrived.get(step.index) else panic("a move leaves in an earlier round")
        pages.receive(edit @page(move.to), move.to_at, given)
      }
      :move(move) => {
        given = pages.give(edit @page(move.from), move.from_at)
        @sent[step.index] = given
      }
      :truncate(file, keep) => if edit @files.get(file) is some(held) { held.drop_from(keep) }
    }

    @steps_done += 1
  }
}

pub fn Worker.hand_over(edit self, edit arrived: Parcels) {
  if @sent.is_empty() { return }
  for index, bytes in replace(edit @sent, Map()) { arrived[index] = bytes }
}

// Returns its pages of a file, in no particular order.
pub fn Worker.pages_of(self, file: FileId) -> List<PageNumber> {
  @files.get(file)?.pages.keys() else []
}

pub fn Worker.update(self, page: PageId, edit bytes: [u8]) {
  match @files.get(page.file)?.pages.get(page.number) {
    some(held) => bytes.copy_from(held)
    none => bytes.fill(0)
  }
}

// Every page that the disk has was read before the batch began. So one that isn't held is new, or
// has been cut off since, and either way it's blank.
fn Worker.page(edit self, page: PageId) -> edit List<u8> {
  size = @page_size
  edit held = @files.get_or_insert(page.file, HeldPages {})
  held.end = max(held.end, Int(page.number) + 1)
  held.pages.get_or_insert_by(page.number, () => pages.blank(size))
}

fn HeldPages.drop_from(edit self, keep: PageNumber) {
  // Trimming a few pages off a large file shouldn't visit all of the rest.
  if @end - keep < @pages.size {
    for number in Int(keep)..@end { _ = @pages.swap_remove(u32(number)) }
  } else {
    @pages.retain((number, _) => number < keep)
  }

  @end = min(@end, keep)
}
