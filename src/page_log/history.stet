// Decides whether a folder of segments has the history that leads to a position. Two segments can
// tell. The one *ahead* is where the next commit belongs, and the one *behind* has the commit
// before the position. They're the same segment unless the position is where one begins.
part of page_log

// What one segment shows about a position at its start or in it.
type Evidence =
  | same_history(LogFile)
  | other_history
  | no_header  // Its header hasn't all arrived.
  | ends_sooner
  | removed             // It has gone since the folder was listed.
  | unusable(LogError)  // It's damaged, or can't be opened.

// Whether the next commit can be read.
type Ahead =
  | ready(LogFile)
  | other_history
  | header_awaited     // It's to be the first of the newest segment, whose header hasn't arrived.
  | blocked(LogError)  // It can't, and the segment ahead doesn't show whose log this is.

// Opens the segment that the next commit belongs in, or returns none until its header arrives.
fn Segments.open_at(self, at: Position) -> LogFile? {
  match @look_ahead(at) {
    :ready(file) => file
    :other_history => fail LogError.other_history(at.commit)
    :blocked(fault) => fail fault
    :header_awaited => {
      // Resuming doesn't need the segment behind, so that only counts if it's another database's.
      if @fault_behind(at) is some(:other_history(commit)) { fail LogError.other_history(commit) }
      none
    }
  }
}

// Fails unless a standby at this restart point came from this log, and the log reaches that far
// back and forward. Either segment may show that, but the one ahead mustn't deny it.
pub fn Segments.check_fits_standby(self, point: Position) {
  match @look_ahead(point) {
    :ready(_) => {}
    :other_history => fail LogError.other_history(point.commit)
    :blocked(fault) => if @fault_behind(point) is not none { fail fault }

    // A lone segment without a header passes, as it does for replay.
    :header_awaited => if @firsts.size > 1 and @fault_behind(point) is some(fault) { fail fault }
  }
}

fn Segments.look_ahead(self, at: Position) -> Ahead {
  next = at.commit + 1
  index = @index_of(next) else return :blocked(:missing(next))
  is_finished = index + 1 < @firsts.size
  match @evidence(index, at) {
    :same_history(file) => :ready(file)
    :other_history => :other_history
    :no_header | :ends_sooner if is_finished => :blocked(:missing(next))
    :no_header if @firsts[index] == next => :header_awaited
    :no_header | :ends_sooner => :blocked(:too_short(at.commit))
    :removed => :blocked(:missing(next))
    :unusable(fault) => :blocked(fault)
  }
}

// Returns none if the segment behind a position shows that the log leads there.
fn Segments.fault_behind(self, end: Position) -> LogError? {
  index = @index_of(end.commit) else return LogError.missing(end.commit)
  match @evidence(index, end) {
    :same_history(_) => none
    :other_history => LogError.other_history(end.commit)
    :no_header | :ends_sooner => LogError.too_short(end.commit)
    :removed => LogError.missing(@firsts[index])
    :unusable(fault) => fault
  }
}

fn Segments.evidence(self, index: Size, at: Position) -> Evidence {
  {
    found = @open(index) else return :no_header
    match found.compare_history(at) {
      :same => Evidence.same_history(take found.contents)
      :other => :other_history
      :too_short => :ends_sooner
    }
  } catch LogError(fault) {
    if fault is :missing(_) { :removed } else { :unusable(fault) }
  }
}

// Returns which segment a commit belongs in, or none if they all start after it.
fn Segments.index_of(self, commit: Int) -> Size? {
  Size.of(@firsts.partition_point(first => first <= commit) - 1)
}
