// The pages that have changed since the last checkpoint, spread over the workers that change them.
import parallel
import ./records { FileId, PageId, PageNumber, PageSize, Record }
import ./schedule
import ./worker { Parcels, Step, Worker }

pub type WorkerCount = Int where 1 <= it <= 256

// A file's length in pages.
pub type PageCount = Int where 0 <= it <= 1 << 32

// How to bring a file up to date: keep its first `kept` pages, blank the rest up to `size`, and
// write these pages, which are in order. Doing that twice is the same as doing it once.
pub data FileChange {
  file: FileId,
  kept: PageCount,
  size: PageCount,
  pages: List<PageNumber>,
  appended: PageCount = 0,  // This many pages at its end are durable already, and are left alone.
}

// Waking the other threads takes longer than a round with fewer steps than this.
const min_parallel_steps = 64

type Extent { kept: PageCount, size: PageCount }

pub type Buffer {
  workers: List<Worker>,
  pub readonly stored_sizes: Map<FileId, PageCount>,
  changed: Map<FileId, Extent> = Map(),
} where workers.size > 0

pub fn Buffer.new(
  workers: WorkerCount,
  page_size: PageSize,
  take stored_sizes: Map<FileId, PageCount>,
) -> Buffer {
  Buffer { workers: List.filled(workers, Worker(page_size)), stored_sizes }
}

pub fn Buffer.page_count(self) -> Int { @workers.sum(worker => worker.page_count()) }

// Applies a batch of records, and returns how many times the workers met. `load` returns the pages
// that it's asked for, as they were at the last checkpoint.
pub fn Buffer.apply<E>(
  edit self,
  batch: [Record],
  load: fn([PageId]) -> List<List<u8>> fails E,
) -> Int {
  var work = deal(batch, @workers.size)

  var lacking = List.filled(@workers.size, List<PageId>())
  edit workers = @workers[..]
  edit queues = work.queues[..]
  parallel.each_index(workers.size, k => {
    lacking[k] = workers[k].begin(batch, replace(edit queues[k], []))
  })

  var wanted = lacking.flatten().filter(page => page.number < @extent(page.file).kept)
  wanted.sort_by(page => (page.file, page.number))  // This is the order that suits the disk.
  for i, bytes in take load(wanted) {
    @workers[owner(wanted[i], @workers.size)].hold(wanted[i], bytes)
  }

  @run_rounds(batch, work.steps_in_round)
  for record in batch { @resize_for(record) }
  max(work.steps_in_round.size - 1, 0)
}

pub fn Buffer.changes(self) -> List<FileChange> {
  @changed.map((file, extent) => {
    var pages = @workers.flat_map(worker => worker.pages_of(file))
    pages.sort_by_int(number => number)
    FileChange { file, kept: extent.kept, size: extent.size, pages }
  })
}

// Returns how long each file is with those changes.
pub fn Buffer.sizes(self) -> Map<FileId, PageCount> {
  var sizes = @stored_sizes
  for file, extent in @changed { sizes[file] = extent.size }
  sizes
}

// Brings a page up to date, if it has changed or isn't among those that are kept.
pub fn Buffer.update(self, page: PageId, edit bytes: [u8]) {
  @workers[owner(page, @workers.size)].update(page, edit bytes)
}

// Fibonacci hashing spreads both neighboring pages and evenly spaced ones.
fn owner(page: PageId, workers: Size) -> Size {
  hash = ((u64(page.file) << 32) | u64(page.number)) *% 0x9e37_79b9_7f4a_7c15
  Int(hash.mul_high(u64(workers)))
}

type Work { queues: List<List<Step>>, steps_in_round: List<Int> = [] }

// Hands each step of a batch to the worker that owns its page.
fn deal(batch: [Record], workers: Size) -> Work {
  var work = Work { queues: List.filled(workers, List<Step>()) }
  for index, timing in schedule.plan(batch) {
    step = Step { round: timing.start, index }
    match batch[index] {
      :change(page, _) => work.add(owner(page, workers), step)
      :move(move) => {
        work.add(owner(move.from, workers), step)
        work.add(owner(move.to, workers), Step { round: timing.end, index, is_arrival: true })
      }
      // Any worker may hold some of the file's pages.
      :truncate(_, _) => for worker in 0..workers { work.add(worker, step) }
    }
  }

  work
}

fn Work.add(edit self, worker: Size, step: Step) {
  @queues[worker].push(step)
  @steps_in_round.grow_to(step.round + 1, 0)
  @steps_in_round[step.round] += 1
}

fn Buffer.run_rounds(edit self, batch: [Record], steps_in_round: [Int]) {
  var arrived = Parcels()
  for round, steps in steps_in_round {
    if steps < min_parallel_steps {
      for edit worker in @workers { worker.run(round, batch, arrived) }
    } else {
      @workers.parallel_each((_, edit worker) => worker.run(round, batch, arrived))
    }

    // This is where the workers meet.
    for edit worker in @workers { worker.hand_over(edit arrived) }
  }
}

fn Buffer.extent(self, file: FileId) -> Extent {
  if @changed.get(file) is some(extent) { return extent }
  size = @stored_sizes.get(file) else 0  // A file that no record has named yet is empty.
  Extent { kept: size, size }
}

fn Buffer.resize_for(edit self, record: Record) {
  match record {
    :change(page, _) => @extend_to(page)
    :move(move) => {
      @extend_to(move.from)
      @extend_to(move.to)
    }
    :truncate(file, keep) => {
      extent = @extent(file)
      @changed[file] = Extent { kept: min(extent.kept, keep), size: min(extent.size, keep) }
    }
  }
}

fn Buffer.extend_to(edit self, page: PageId) {
  extent = @extent(page.file)
  @changed[page.file] = Extent { ..extent, size: max(extent.size, Int(page.number) + 1) }
}
