// The engine's main loop: read some commits, apply them, and now and then save a checkpoint.
import io
import parallel
import tasks
import ./buffer { Buffer }
import ./checkpoint { Damaged, RestartPoint }
import ./database { Database }
import ./gate
import ./growth { Growth, MaxGrowth, leads_in_turn }
import ./page_log { PageLog }
import ./log_file { LogError }
import ./log_format { Position, typical_record_size }
import ./records { PageSize, Record }
import ./report { Report }
import ./store { Checkpoint, Store }
import ./window { Window }
import ./work { ShardCount }

pub type WorkerCount = Int where 1 <= it <= 256
pub type BufferPages = Int where 1 <= it <= 1 << 32

pub const default_max_growth: MaxGrowth = 131_072

pub data Settings {
  workers: WorkerCount,
  buffer_pages: BufferPages,
  checkpoint_every: Duration,
  max_growth: MaxGrowth = default_max_growth,
  until: Size? = none,
  follow: Bool = false,
}

// A batch of this many records is long enough to share out, and still fits in a processor's cache.
const max_batch_records = 16_384
const max_window_batches = 4

const poll_interval = 50ms
const lock_name = "replay.lock"

pub type Refusal = already_replaying | already_past(commit: Size) | standby_changed | log_in_standby

pub Refusal is Shown {
  fn text(self) -> Text {
    match self {
      :already_replaying => "another replay is running on this standby"
      :already_past(commit) => "the standby is already past commit {commit}"
      :standby_changed => "something else changed the standby while this replay was running"
      :log_in_standby => "the log is where the standby keeps its own files"
    }
  }
}

type Replay {
  log: Path,
  store: Store,
  settings: Settings,
  page_size: PageSize,
  buffer: Buffer,
  applied: Position,
  saved: Position,
  report: Report,
  _only_replay: io.File,
}
  claim @buffer.page_size == @page_size

// Replays what the standby lacks of the log, and returns the last commit that it then has.
pub fn run(log: Path, folder: Path, settings: Settings) -> Size {
  if store.may_replace(folder, log) { fail Refusal.log_in_standby }

  commit = replay_once_begun(log, folder, settings)
  if settings.until is some(last) and commit < last { fail LogError.too_short(last) }
  commit
}

// There can't be a standby until the log has given its page size.
fn replay_once_begun(log: Path, folder: Path, settings: Settings) -> Size {
  loop {
    return replay_commits(log, folder, settings) catch LogError(:not_begun) {
      if waits_for_more(settings, 0) { continue }
      0
    }
  }
}

fn replay_commits(log: Path, folder: Path, settings: Settings) -> Size {
  var replay = Replay.open(log, folder, settings)
  if settings.until is some(last) and replay.saved.commit > last { fail Refusal.already_past(last) }

  loop {
    replay.catch_up()
    if not waits_for_more(settings, replay.saved.commit) { return replay.saved.commit }
  }
}

// Gives the log some time to grow, or returns false if replay ends at this commit.
fn waits_for_more(settings: Settings, commit: Size) -> Bool {
  settings.follow and commit != settings.until and tasks.sleep(poll_interval) is :woke
}

fn Replay.open(log: Path, folder: Path, settings: Settings) -> Replay {
  claim before Store.recover(store, _) { has_entered(store) }

  // It goes on from the restart point that recovery found.
  claim if succeeds {
    any Store.recover(_, _) returned point {
      result.applied == point.position
        and result.saved == point.position
        and result.page_size == point.page_size
        and identical(result.buffer.stored_sizes, point.sizes)
    }
  }

  first = first_point(PageLog.open(log), folder)
  store = Store.create(folder)
  refuse_before_making_lock(store)
  only_replay = lock_out_others(store)
  _pages = gate.enter_to_replay(store.folder)
  point = store.recover(first)
  Replay {
    log,
    store,
    settings,
    page_size: point.page_size,
    buffer: Buffer(settings.shards(), point.page_size, point.sizes),
    applied: point.position,
    saved: point.position,
    report: Report(settings.workers, first_commit: point.position.commit + 1),
    _only_replay: only_replay,
  }
}

// A standby that's refused mustn't gain even the lock's file, so one that lacks it gets recovery's
// checks early. Recovery makes them again, since nothing keeps others out until the lock is held.
fn refuse_before_making_lock(store: Store) {
  if store.folder.exists(lock_name) { return }
  _ = store.read_sound_state() catch e {
    // Another replay may have made the file since, and be changing the standby.
    if store.folder.exists(lock_name) { return }
    fail e
  }
}

fn lock_out_others(store: Store) -> io.File {
  file = store.folder.open_to_write(lock_name, mode: 0o600, durable: false)
  file.lock(wait: 0s) catch io.Error { reason: :busy, .. } { fail Refusal.already_replaying }
  file
}

// Returns a new standby's restart point, or none if there's no need of one. A standby that's
// resumed doesn't look at the first segment, which may have been trimmed.
fn first_point(log: PageLog, folder: Path) -> RestartPoint? {
  if log is :folder(_) and store.has_restart_point(folder) { return none }
  (page_size, start) = log.read_start()
  RestartPoint { page_size, position: start, sizes: Map() }
}

spec fn has_entered(store: Store) -> Bool {
  any gate.enter_to_replay(folder) returned _ { folder.name == store.folder.name }
}

// A list of segments may leave out one that came while it was made, or have one that has been
// trimmed since. So a commit only counts as missing if it's still missing with a new list.
fn Replay.catch_up(edit self) {
  var doubted: Size? = none
  loop {
    has_more = @advance() catch LogError(:missing(commit)) {
      if commit == doubted { fail LogError.missing(commit) }
      doubted = commit
      true
    }

    if not has_more { return }
  }
}

// Applies batches until a checkpoint is due, and saves it. Returns false if there are no more
// commits to apply. Readers get their turn between calls.
fn Replay.advance(edit self) -> Bool {
  claim before Store.save(store, _, _, _) { has_entered(store) }

  _pages = gate.enter_to_replay(@store.folder)
  has_more = @apply_until_due() catch LogError(e) {
    @save()  // The commits before the fault are good.
    fail e
  }

  @save()
  has_more
}

// Each window is read and decoded while the one before it is applied.
fn Replay.apply_until_due(edit self) -> Bool {
  // The stored lengths are then the ones to go on from.
  require @applied == @saved

  var now = Clock.monotonic()
  deadline = now + @settings.checkpoint_every
  var current = Window(@applied, @page_size, @settings.shards(), @settings.window_limits())
  var ahead = copy current
  var growth = Growth(@settings.max_growth, @buffer.stored_sizes)
  spec stored = growth
  spec var taken: [Record] = []

  // The invariant below is about the user's limit, and the lengths at the last checkpoint.
  prove stored.limit == @settings.max_growth and every saved: Database {
    if saved.has_sizes(@buffer.stored_sizes) { stored.has_sizes_of(saved) }
  }

  log = PageLog.open(@log)
  current.read(log, @applied, edit growth)

  while not current.batches().is_empty() {
    // Each window starts where the last one ended.
    invariant current.start() == @applied

    // Going by the stored lengths and the windows since, none of its records is over the limit.
    invariant stored.leads_to(growth, taken + current.records())

    spec before = growth
    meetings = @apply(log, current, edit ahead, edit growth)
    spec taken += current.records()
    proof leads_in_turn(stored, before, growth, taken, ahead.records())
    started = replace(edit now, Clock.monotonic())
    @report.add_window(current.tallies, meetings, now - started)

    is_full = @buffer.fills(@settings.buffer_pages)
    if is_full or now >= deadline or gate.is_anyone_waiting(@store.folder) { return true }
    swap(edit current, edit ahead)
  }

  if current.fault is some(fault) { fail fault }
  false
}

// With many shards, a worker that's free can take another, and each one's busy pages fit in a
// cache.
fn Settings.shards(self) -> ShardCount { (8 * @workers).clamp(32, 256) }

fn Settings.window_limits(self) -> window.Limits {
  // A record touches at most two pages, so this is about as much as the buffer may overflow by.
  enough_records = min(@buffer_pages.ceil_div(2), max_batch_records)
  window.Limits {
    batches: (enough_records * max_window_batches).ceil_div(max_batch_records),
    batch_size: enough_records * typical_record_size,
    enough_spanning: enough_records,
    last_commit: @until,
  }
}

// Returns how many times the workers met. It mustn't fail with a LogError, since a checkpoint
// follows that, and would save half a window.
fn Replay.apply(
  edit self,
  log: PageLog,
  current: Window,
  edit ahead: Window,
  edit growth: Growth,
) -> Int fails io.Error | Damaged {
  // No commit is skipped or applied twice.
  proved require current.start() == @applied
  claim if succeeds { @applied == current.end and ahead.start() == @applied }

  // No record of the next window grows a file too far.
  claim if succeeds { (old growth).leads_to(growth, ahead.records()) }

  // The buffer then has what serial replay makes of the window's records, if the disk gave back
  // what was stored.
  claim every shown: Database {
    every stored: Database {
      if succeeds and (old @buffer).shows(shown, stored) and have_loaded_from(stored) {
        @buffer.shows(shown.after_all(current.records()), stored)
      }
    }
  }

  edit held = @buffer
  (_, (wanted, early_meetings)) = parallel.both_complete(
    () => ahead.read(log, current.end, edit growth),
    () => {
      // allow(slow-guard): a window has at most four batches.
      lacking = held.begin(current.batches())
      meetings = if lacking.is_empty() { held.finish([]) } else { 0 }
      (lacking, meetings)
    },
  )

  // The workers can't read files, so they've stopped short if they need stored pages.
  meetings = if wanted.is_empty() {
    early_meetings
  } else {
    @buffer.finish(@store.load(wanted, @page_size))
  }

  @applied = current.end
  meetings
}

spec fn have_loaded_from(stored: Database) -> Bool {
  every Store.load returned loaded { buffer.are_stored(loaded, stored) }
}

fn Replay.save(edit self) {
  // A checkpoint has all that has changed up to its restart point, which is the end of a window.
  claim before Store.save(_, _, next, _) {
    next.point.position == old @applied and every shown: Database {
      every stored: Database {
        if (old @buffer).shows(shown, stored) {
          buffer.are_all_changes(next.files, stored, shown) and shown.has_sizes(next.point.sizes)
        }
      }
    }
  }

  // It only goes on top of the checkpoint that the buffer started from, with no other half done.
  claim before Store.save(_, _, _, _) {
    last Store.restart_point returned some(found)
      and found.position == old @saved
      and Store.interrupted_checkpoint returned none
  }

  claim before Store.save(_, _, next, _) { next.start == old @saved }
  claim before Store.save(_, _, _, _) { gate.wait_for_holds returned _ }
  claim @saved == old @saved or Store.save returned _
  claim if succeeds { @saved == @applied }

  // The new buffer goes on from there.
  claim every shown: Database {
    every stored: Database {
      if succeeds and (old @buffer).shows(shown, stored) {
        @buffer.shows(shown, if @saved == old @saved { stored } else { shown })
      }
    }
  }

  if @applied == @saved { return }
  gate.wait_for_holds(@store.folder)

  // The lock doesn't stop anyone from removing its file, or from restoring a copy of the standby.
  if @store.restart_point()?.position != @saved or @store.interrupted_checkpoint() is not none {
    fail Refusal.standby_changed
  }

  started = Clock.monotonic()
  files = @buffer.changes()
  sizes = buffer.sizes_after(files, @buffer.stored_sizes)
  point = RestartPoint { page_size: @page_size, position: @applied, sizes }
  next = Checkpoint { start: @saved, point, files }
  @store.save(@buffer.stored_sizes, next, (page, edit bytes) => @buffer.update(page, edit bytes))
  @buffer = Buffer(@settings.shards(), @page_size, point.sizes)
  @saved = @applied

  @report.add_checkpoint(Clock.monotonic() - started)
  @store.save_report(@report.text(last_commit: @saved.commit))
}
