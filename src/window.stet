// The next few batches of the log, which are read one after another and decoded side by side. Their
// memory is used again for each window.
import parallel
import ./batch
import ./database { Database }
import ./growth { Growth, grow_alike, leads_in_turn, meanings }
import ./page_log { PageLog }
import ./log_file { LogError }
import ./log_format { Entry, Position }
import ./records { PageSize, Record, max_page_size }
import ./report { Tally }
import ./work { ShardCount, Work, records_in }

pub data Limits {
  batches: Size,
  batch_size: Size,       // in bytes, unless it takes more to hold one commit
  enough_spanning: Size,  // the window ends once this many of its records span pages
  last_commit: Size?,
}

pub type Window {
  page_size: PageSize,
  shards: ShardCount,
  limits: Limits,
  work: List<Work>,
  pub readonly tallies: List<Tally> = [],  // one for each batch
  pub readonly end: Position,
  pub readonly fault: LogError? = none,  // what's wrong with the log at `end`
  bounds: ProofOnly<List<Position>>,     // where each batch starts, and then where the last ends
}
  claim @tallies.size <= @work.size and every k in 0..@tallies.size { @work[k].is_dealt() }

  // Its batches are whole commits, one after another, up to its end.
  claim @bounds.size == @tallies.size + 1 and @bounds[@tallies.size] == @end
  claim every k in 0..@tallies.size { has_commits(@work[k], @bounds[k], @bounds[k + 1]) }

spec fn has_commits(work: Work, start: Position, end: Position) -> Bool {
  opaque
  batch.are_whole_commits(work.log, start, end)
    and work.records
      == batch.entries_of(work.log, end.commit - start.commit).map(entry => entry.meaning(work.log))
}

pub spec fn Window.start(self) -> Position { @bounds[0] }
pub spec fn Window.records(self) -> [Record] { records_in(@work[..@tallies.size]) }

type Outcome {
  start: Position,
  end: Position,
  fault: LogError? = none,
  sifted: List<Entry> = [],  // the records that may change a file's length
  tally: Tally = Tally {},
}

spec fn Outcome.is_of(self, work: Work) -> Bool {
  work.is_dealt() and has_commits(work, @start, @end) and is_sifted_from(@sifted, work)
}

spec fn is_sifted_from(sifted: [Entry], work: Work) -> Bool {
  opaque
  (every entry in sifted { entry.is_in(work.log, max_page_size) })
    and grow_alike(meanings(sifted, work.log), work.records)
}

pub fn Window.new(
  start: Position,
  page_size: PageSize,
  shards: ShardCount,
  limits: Limits,
) -> Window {
  work = List.filled(limits.batches, Work {})
  Window { page_size, shards, limits, work, end: start, bounds: proof_only([start]) }
}

pub fn Window.batches(self) -> [Work] {
  claim every batch in result { batch.is_dealt() }

  @work[..@tallies.size]
}

// Fills the window with whole commits from `start` on. A fault in the log only ends it, so that the
// good commits before that get replayed. `growth` goes from the window's start to its end.
pub fn Window.read(edit self, log: PageLog, start: Position, edit growth: Growth) {
  claim @start() == start

  // None of its records grows a file too far.
  claim if succeeds { (old growth).leads_to(growth, @records()) }

  (@tallies, @end, @fault) = ([], start, none)
  @bounds = proof_only([start])
  var outcomes = List<Outcome>()
  @read_batches(log, edit outcomes) catch LogError(fault) {
    if outcomes.is_empty() { @fault = fault }  // Otherwise a later window comes to it.
  }

  @decode(edit outcomes)
  var spanning = 0
  for k, decoded in outcomes {
    invariant @tallies.size == k and @start() == start
    invariant (old growth).leads_to(growth, @records())
    invariant every j in k..outcomes.size { j < @work.size and outcomes[j].is_of(@work[j]) }

    // Nothing after a batch that ended early can be used.
    if decoded.start != @end or spanning >= @limits.enough_spanning { break }

    spec before = growth
    spec earlier = @records()
    outcome = @admit(decoded, edit growth)
    proof leads_in_turn(old growth, before, growth, earlier, @work[k].records)
    @fault = outcome.fault
    if outcome.end == @end { break }
    @end = outcome.end
    spanning += outcome.tally.spanning_records
    @tallies.push(outcome.tally)
    @bounds = proof_only(@bounds + [@end])
  }
}

// Each batch starts where the sizes in the last one say that it ends. They haven't been checked
// yet.
fn Window.read_batches(edit self, log: PageLog, edit outcomes: List<Outcome>) {
  proved require @tallies.size == 0

  var start = @end, room = @limits.batches * @limits.batch_size
  for edit work in @work {
    if room <= 0 { break }
    end = log.read_batch(edit work.log, start, @limits.batch_size, @limits.last_commit)
    if end == start { break }
    outcomes.push(Outcome { start, end })
    room -= end.offset - start.offset
    start = end
  }
}

fn Window.decode(edit self, edit outcomes: [Outcome]) {
  proved require @tallies.size == 0
  claim every k in 0..outcomes.size { k < @work.size and outcomes[k].is_of(@work[k]) }

  (page_size, shards, limits) = (@page_size, @shards, @limits)
  edit all_work = @work[..]
  parallel.each_index(outcomes.size, k => {
    edit work = all_work[k]
    log_format.unmask(edit work.log)
    outcomes[k] = prepare(edit work, outcomes[k].start, page_size, shards, limits)
  })
}

// Decodes a batch, and deals it out.
fn prepare(
  edit work: Work,
  start: Position,
  page_size: PageSize,
  shards: ShardCount,
  limits: Limits,
) -> Outcome {
  claim result.is_of(work) and result.start == start

  decoded = batch.decode(work.log, start, page_size, limits.enough_spanning, limits.last_commit)
  work.deal(decoded.entries, shards)
  Outcome {
    start,
    end: decoded.end,
    fault: decoded.damage.map(damage => LogError.damaged(decoded.end, damage)),
    sifted: growth.sift(decoded.entries, work.log),
    tally: Tally.of(decoded, work.log),
  }
}

// Checks the next batch's growth. If a record is refused, the batch is prepared again, to end
// before that record's commit.
fn Window.admit(edit self, take whole: Outcome, edit growth: Growth) -> Outcome {
  spec k = (old @tallies).size
  proved require k < @work.size and whole.is_of(@work[k])
  claim @work.size == old @work.size
    and every j in 0..@work.size { j == k or @work[j] == (old @work)[j] }
  claim result.is_of(@work[k]) and result.start == whole.start
  claim (old growth).leads_to(growth, @work[k].records)

  // A batch that's within the limit is left whole.
  claim every before: Database {
    if (old growth).has_sizes_of(before)
        and before.allows_all((old @work)[k].records, growth.limit) {
      result.end == whole.end and result.fault == whole.fault
    }
  }

  edit work = @work[@tallies.size]
  excess = growth.admit(whole.sifted, work.log) else return whole

  last = log_format.skim(work.log[..whole.sifted[excess.index].start], whole.start, none).commit
  limits = Limits { ..@limits, last_commit: last }
  shorter = prepare(edit work, whole.start, @page_size, @shards, limits)
  if growth.admit(shorter.sifted, work.log) is not none { panic("they were within the limit") }
  Outcome { ..shorter, fault: LogError.too_far(shorter.end, excess.page, growth.limit) }
}
