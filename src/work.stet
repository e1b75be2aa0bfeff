// Deals a batch's records out to the shards.
import ./log_format { Entry, change_of, is_one_change }
import ./records { Move, Record, max_page_size }
import ./steps { Owner, Step, moves_in }

pub type ShardCount = Int where 1 <= it <= 256

// An end of a move, as the schedule numbers them. A split replaces all of the page that it fills.
pub data End { number: Size, is_replaced: Bool }

// A shard's part of a batch.
pub type Queue {
  pub readonly entries: List<Entry> = [],     // A move has one for each of its pages.
  pub readonly ends: List<End> = [],          // which end of the batch's moves each of those is
  pub readonly truncations: List<Size> = [],  // where the truncations are among the entries
}
  claim @ends.size == @entries.count(entry => entry.is_move())
  claim every j in 0..@truncations.size {
    every i in 0..j { @truncations[i] < @truncations[j] }
  }
  claim every at in @truncations { at < @entries.size and @entries[at].is_truncation() }
  claim every at, entry in @entries { entry.is_change() or entry.is_move() or @truncations.has(at) }

// A batch, dealt out to the shards.
pub data Work {
  log: List<u8> = [],
  queues: List<Queue> = [],
  moves: List<Move> = [],
  records: ProofOnly<List<Record>> = proof_only([]),
}

// Whether each shard's queue has the records of its pages, once and in log order, and no others.
pub spec fn Work.is_dealt(self) -> Bool {
  opaque
  @moves == moves_in(@records)
    and (every move in @moves { move.from != move.to })
    and every k, queue in @queues {
      queue.is_share(@log, @records, Owner { index: k, of: @queues.size })
    }
}

pub spec fn records_in(batches: [Work]) -> [Record] { batches.flat_map(batch => batch.records) }

pub spec fn Queue.is_share(self, log: [u8], records: [Record], owner: Owner) -> Bool {
  opaque
  @is_in(log) and every first_end: Size {
    steps_of(@entries, @ends, log, first_end) == owner.share(records, first_end)
  }
}

pub spec fn Queue.is_in(self, log: [u8]) -> Bool {
  every entry in @entries {
    if entry.is_change() { is_one_change(entry.tag, entry.operands_in(log)) }
  }
}

// Hands each record in `log` to the shards that own its pages.
pub fn Work.deal(edit self, entries: [Entry], shards: ShardCount) {
  require @queues.size <= shards
  proved require every entry in entries { entry.is_in(@log, max_page_size) }
  claim @records == entries.map(entry => entry.meaning(@log)) and @log == old @log
  claim @is_dealt() and @queues.size == shards

  @clear(shards)
  for entry in entries {
    if entry.is_change() {
      @deal_change(entry)
    } else if entry.record(@log) is :move(move) {
      @deal_move(entry, move)
    } else {
      @deal_truncation(entry)
    }
  }
}

fn Work.clear(edit self, shards: ShardCount) {
  claim @is_dealt() and @records.size == 0 and @queues.size == max(old @queues.size, shards)

  @moves.clear()
  @records = proof_only([])
  @queues.grow_to(shards, Queue {})
  for edit queue in @queues { queue.clear() }
}

inline fn Work.deal_change(edit self, entry: Entry) {
  proved require @is_dealt(), entry.is_in(@log, max_page_size), entry.is_change()
  claim @is_dealt() and @records == old @records + [entry.meaning(@log)]

  @queues[entry.page.spread(@queues.size)].add_change(entry)
  @records = proof_only(@records + [entry.meaning(@log)])
}

fn Work.deal_move(edit self, entry: Entry, move: Move) {
  proved require @is_dealt(), entry.is_move(), move.from != move.to
  claim @is_dealt() and @records == old @records + [:move(move)]

  from = End { number: 2 * @moves.size, is_replaced: false }
  to = End { number: 2 * @moves.size + 1, is_replaced: move.to_at == 0 }
  @queues[move.from.spread(@queues.size)].add_end(Entry { ..entry, page: move.from }, from)
  @queues[move.to.spread(@queues.size)].add_end(Entry { ..entry, page: move.to }, to)
  @moves.push(move)
  @records = proof_only(@records + [:move(move)])
}

// Any shard may hold some of a truncated file's pages.
fn Work.deal_truncation(edit self, entry: Entry) {
  proved require @is_dealt(), entry.is_truncation()
  claim @is_dealt() and @records == old @records + [entry.meaning(@log)]

  records: ProofOnly<List<Record>> = proof_only(@records + [entry.meaning(@log)])
  for done in 0..@queues.size {
    invariant every k in 0..done {
      @queues[k].is_share(@log, records, Owner { index: k, of: @queues.size })
    }

    invariant every k in done..@queues.size { @queues[k] == (old @queues)[k] }

    @queues[done].add_truncation(entry)
  }

  @records = records
}

fn Queue.clear(edit self) {
  claim @entries.size == 0

  @entries.clear()
  @ends.clear()
  @truncations.clear()
}

inline fn Queue.add_change(edit self, entry: Entry) {
  proved require entry.is_change()
  claim @entries == old @entries + [entry] and @ends == old @ends

  @entries.push(entry)
}

fn Queue.add_end(edit self, entry: Entry, end: End) {
  proved require entry.is_move()
  claim @entries == old @entries + [entry] and @ends == old @ends + [end]

  @entries.push(entry)
  @ends.push(end)
}

fn Queue.add_truncation(edit self, entry: Entry) {
  proved require entry.is_truncation()
  claim @entries == old @entries + [entry] and @ends == old @ends

  @truncations.push(@entries.size)
  @entries.push(entry)
}

// ## Terms for the claims

pub spec fn Queue.steps(self, log: [u8], first_end: Int) -> [Step] {
  opaque

  claim result.size == @entries.size
  claim every at in 0..@entries.size { result[at] == step_at(@entries, @ends, log, first_end, at) }

  steps_by_index(@entries, @ends, log, first_end)
  steps_of(@entries, @ends, log, first_end)
}

pub spec fn step_at(entries: [Entry], ends: [End], log: [u8], first_end: Int, at: Int) -> Step {
  require 0 <= at < entries.size

  if entries[at].is_move()
      and ends.get(entries[..at].count(entry => entry.is_move())) is some(end) {
    return :end(entries[at].page, first_end + end.number, end.is_replaced)
  }

  step_of(entries[at], log)
}

proof fn steps_by_index(entries: [Entry], ends: [End], log: [u8], first_end: Int) {
  require ends.size == entries.count(entry => entry.is_move())
  decreases entries.size
  claim steps_of(entries, ends, log, first_end).size == entries.size
  claim every at in 0..entries.size {
    steps_of(entries, ends, log, first_end)[at] == step_at(entries, ends, log, first_end, at)
  }

  if entries.last() is some(last) {
    earlier = entries[..entries.size - 1]
    earlier_ends = if last.is_move() { ends[..ends.size - 1] } else { ends }
    steps_by_index(earlier, earlier_ends, log, first_end)
  }
}

// The steps that a queue's entries and ends stand for.
pub spec fn steps_of(entries: [Entry], ends: [End], log: [u8], first_end: Int) -> [Step] {
  decreases entries.size

  last = entries.last() else return []
  earlier = entries[..entries.size - 1]
  if last.is_move() and ends.last() is some(end) {
    return steps_of(earlier, ends[..ends.size - 1], log, first_end)
      + [:end(last.page, first_end + end.number, end.is_replaced)]
  }

  steps_of(earlier, ends, log, first_end) + [step_of(last, log)]
}

pub spec fn step_of(entry: Entry, log: [u8]) -> Step {
  if entry.meaning(log) is :change(page, change) { return :change(page, change) }
  :truncate(entry.page.file, entry.page.number)
}
