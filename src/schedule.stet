// Works out which records of a batch have to wait for which.
//
// A batch runs in rounds. Within a round each worker changes only its own pages, in log order, and
// between rounds the workers meet. So a record needs a later round only if it spans pages, or comes
// after one that does. All the others go in round 0, wherever they are in the batch.
import ./records { FileId, PageId, Record }

pub type Round = Int where it >= 0

// A move's bytes leave their page in round `start`, and reach the other in round `end`. For any
// other record the two are the same.
pub data Timing { start: Round, end: Round }

spec fn touches(record: Record, page: PageId) -> Bool {
  match record {
    :change(changed, _) => page == changed
    :move(move) => page == move.from or page == move.to
    :truncate(file, keep) => page.file == file and page.number >= keep
  }
}

spec fn round_on(record: Record, timing: Timing, page: PageId) -> Int {
  if record is :move(move) and page == move.from { timing.start } else { timing.end }
}

// Returns the timing of each record.
pub fn plan(batch: [Record]) -> List<Timing> {
  claim result.size == batch.size

  // No record reaches a page in an earlier round than one that came before it in the log.
  claim every later in 0..batch.size {
    every earlier in 0..later {
      every page: PageId {
        if touches(batch[earlier], page) and touches(batch[later], page) {
          round_on(batch[earlier], result[earlier], page)
            <= round_on(batch[later], result[later], page)
        }
      }
    }
  }

  // The workers meet between the two halves of a move.
  claim every i in 0..batch.size {
    if batch[i] is :move(_) { result[i].start < result[i].end }
  }

  // Changes within pages never make the workers meet.
  claim if batch.all(record => record is :change(_, _)) { result.all(timing => timing.end == 0) }

  var progress = Progress {}, timings = List<Timing>()
  for done, record in batch {
    invariant timings.size == done
    invariant every i in 0..done {
      every page: PageId {
        if touches(batch[i], page) { round_on(batch[i], timings[i], page) <= progress.ready(page) }
      }
    }

    timings.push(progress.place(record))
  }

  timings
}

// The rounds that have been handed out so far. What's in none of the maps is still in round 0.
type Progress {
  arrived: Map<PageId, Round> = Map(),    // when each page last received a move
  truncated: Map<FileId, Round> = Map(),  // when each file was last truncated
  latest: Map<FileId, Round> = Map(),     // the last round in which anything happens to each file
}
  claim every page, round in @arrived { round <= (@latest.get(page.file) else 0) }
  claim every file, round in @truncated { round <= (@latest.get(file) else 0) }

// Returns the first round in which another record may touch the page.
fn Progress.ready(self, page: PageId) -> Round {
  max(@arrived.get(page) else 0, @truncated.get(page.file) else 0)
}

fn Progress.place(edit self, record: Record) -> Timing {
  claim every page: PageId { (old self).ready(page) <= @ready(page) }
  claim every page: PageId {
    if touches(record, page) {
      (old self).ready(page) <= round_on(record, result, page) <= @ready(page)
    }
  }

  match record {
    :change(page, _) => {
      round = @ready(page)
      Timing { start: round, end: round }
    }
    :move(move) => {
      start = @ready(move.from)
      end = max(start + 1, @ready(move.to))
      @arrived[move.to] = end
      @latest[move.to.file] = max(end, @latest.get(move.to.file) else 0)
      Timing { start, end }
    }
    :truncate(file, _) => {
      round = (@latest.get(file) else 0) + 1
      @truncated[file] = round
      @latest[file] = round
      Timing { start: round, end: round }
    }
  }
}
