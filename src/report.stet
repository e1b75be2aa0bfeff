// What has limited the speed of one run of replay.
import ./batch { Batch }
import ./chains { Stretch }
import ./records { PageId }

const listed_pages = 10

// What one batch adds to the report.
pub data Tally { records: Int = 0, spanning_records: Int = 0, chain: List<Stretch> = [] }

pub fn Tally.of(batch: Batch, log: [u8]) -> Tally {
  chain = chains.longest(log, batch.entries, batch.spanning)
  Tally { records: batch.entries.size, spanning_records: batch.spanning.size, chain }
}

pub type Report {
  workers: Int,
  first_commit: Int,
  records: Int = 0,
  spanning_records: Int = 0,
  meetings: Int = 0,
  chained: Map<PageId, Int> = Map(),  // how many records each page has had on the longest chains
  applying: Duration = 0s,
  saving: Duration = 0s,
}

pub fn Report.new(workers: Int, first_commit: Int) -> Report { Report { workers, first_commit } }

pub fn Report.add_window(edit self, tallies: [Tally], meetings: Int, took: Duration) {
  @meetings += meetings
  @applying += took
  for tally in tallies {
    @records += tally.records
    @spanning_records += tally.spanning_records
    for stretch in tally.chain { @chained.get_or_insert(stretch.page, 0) += stretch.records }
  }
}

pub fn Report.add_checkpoint(edit self, took: Duration) { @saving += took }

pub fn Report.text(self, last_commit: Int) -> Text {
  var text = """
    commits: {@first_commit} to {last_commit}
    workers: {@workers}
    records: {@records}, of which {@spanning_records} span pages
    meetings: {@meetings}
    time: {@applying.ms()} ms applying, {@saving.ms()} ms saving checkpoints

    """

  total = @chained.values().sum()
  if total == 0 { return text }

  speedup = (F64(@records) / F64(total)).to_fixed(1)
  text.add("records that had to go one after another: {total} (1 in {speedup}), on these pages:\n")
  worst = @chained.entry_list().sorted_by(entry => (-entry.value, entry.key.file, entry.key.number))
  for entry in worst.first_items(listed_pages) {
    text.add("  {entry.key} {entry.value} ({entry.value * 100 / total}%)\n")
  }

  text
}
