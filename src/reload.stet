// Takes up changes to a set of files that are loaded together.
//
// `settings.on_reload` waits for the files to be left alone, which on a busy day they never are.
// Here the files are opened first, and those open files are watched and then loaded, whatever has
// been renamed over them since. Only a write to one of them puts the load off.
//
// A renamed file waits for at most the load that's under way, two checks and its own load. So
// README.md's limit needs those two checks, with all of their waits, to take less than 3 s. While
// updates keep coming, the files settle as they load, which leaves room for a load that's slower
// than usual.
import error
import file_details
import io
import settings
import system { FileTime, Stat }
import tasks

const check_interval = 100ms
const settle_time = 1s  // A writer that pauses for this long is taken to have finished.

// Files that are replaced sooner than this may be half of an update. Large ones need longer, since
// a rename can wait for the disk to take the new file, or to free the old one.
const min_stay = 50ms
const max_stay = 300ms
const bytes_per_ms_of_stay = 480_000
const stay_check_interval = 10ms

// While a file is open, no new file can get its inode and so be mistaken for it.
type HeldFile { path: Path, file: io.File, stat: Stat, changed: FileTime }

fn HeldFile.is_replaced(self) -> Bool {
  not (io.stat(@path) is some(now) and now.is_same_file(@stat))
}

fn HeldFile.is_stream(self) -> Bool { @stat.kind is :pipe | :char_device }

// A writer can keep a file's size and put back its `modified` time, but not its `changed` one.
fn HeldFile.is_current(self) -> Bool {
  // A pipe's times change as it's written, which doesn't mean that there's more to read.
  if @is_stream() { return not @is_replaced() }
  io.stat(@path) == @stat and file_details.metadata_of(@file).changed == @changed
}

// The files that were at some paths at one time.
pub type Snapshot { files: List<HeldFile>, opened_at: MonotonicTime }

fn open(paths: [Path]) -> Snapshot {
  claim if succeeds { were_opened_last(result) }

  var files = List<HeldFile>()
  for path in paths {
    file = io.open(path)
    stat = file.stat()
    changed = file_details.metadata_of(file).changed
    files.push(HeldFile { path, file, stat, changed })
  }

  opened = Snapshot { files, opened_at: Clock.monotonic() }
  note_opened(opened.stats())
  opened
}

// Lets a claim say which files were opened last.
fn note_opened(_stats: List<Stat>) {}

fn Snapshot.stats(self) -> List<Stat> { @files.map(held => held.stat) }

pub spec fn were_opened_last(files: Snapshot) -> Bool {
  last note_opened(stats) returned _ and stats == files.stats()
}

// Returns the text of the file that was at `paths[index]`.
pub fn Snapshot.read_text(self, index: Size) -> Text {
  file = @files[index].file
  file.read_all().into_text() else fail file.error(:not_utf8)
}

// Like `open`, but tries again if it may have fallen between the renames of one update.
//
// Updates may keep coming, so the files only have to stay for half of the time that's left. The
// wait shrinks by at most half from one try to the next, so it fits the pause between two updates
// before it fits the shorter one between their renames. That only holds while the files are being
// watched, so the tries start again if this was held up for long enough to miss that pause.
fn open_between_updates(paths: [Path]) -> Snapshot {
  claim if succeeds { were_opened_last(result) }

  var next = open(paths)
  var deadline = next.opened_at + next.stay_for_size() * 2
  while next.opened_at < deadline + min_stay * 2 {
    :changed(last_seen) = next.watch_for(max((deadline - next.opened_at) / 2, min_stay)) else break
    next = open(paths)
    if next.opened_at - last_seen > next.stay_for_size() / 2 {
      deadline = next.opened_at + next.stay_for_size() * 2
    }
  }

  next
}

fn Snapshot.stay_for_size(self) -> Duration {
  extra_ms = @files.sum(held => held.stat.size / bytes_per_ms_of_stay)
  min(min_stay + Duration.from_ms(extra_ms), max_stay)
}

// `changed` has the last time at which the files were seen to be in place.
type Stay = stayed | changed(MonotonicTime)

// Waits until the files have been open for `time`, or one changes. SIGHUP cancels a check, and
// mustn't cut this wait short.
fn Snapshot.watch_for(self, time: Duration) -> Stay {
  tasks.uncanceled(forever, () => {
    var last_seen = @opened_at
    while tasks.sleep(stay_check_interval) is :woke {
      now = Clock.monotonic()
      if not @is_current() { break }
      if now - @opened_at >= time { return :stayed }
      last_seen = now
    }

    :changed(last_seen)
  })
}

// If these are still the files, no update is under way, so there's nothing to wait for.
fn Snapshot.reopen(self) -> Snapshot {
  claim if succeeds { were_opened_last(result) }

  next = open(@paths())
  if next.files.all(held => @holds(held)) { next } else { open_between_updates(@paths()) }
}

fn Snapshot.paths(self) -> List<Path> { @files.map(held => copy held.path) }

fn Snapshot.is_replaced(self) -> Bool { @files.any(held => held.is_replaced()) }

fn Snapshot.is_current(self) -> Bool { @files.all(held => held.is_current()) }

// A pipe or a terminal can only be read once, and a second read might wait for ever.
fn Snapshot.fail_if_stream(self) {
  for held in @files {
    if held.is_stream() { fail held.file.error(:not_file) }
  }
}

fn Snapshot.fail_if_written(self) {
  for held in @files {
    if held.file.stat() != held.stat { fail held.file.error(:changed) }
  }
}

fn Snapshot.holds(self, other: HeldFile) -> Bool {
  @files.any(held => held.stat.is_same_file(other.stat))
}

pub type Watcher {
  pub readonly latest: Snapshot,
  loaded_sizes: List<Int>,
  needs_load: Bool = false,           // whether `latest` has yet to be used or refused
  is_behind: Bool = false,            // whether `latest` was replaced while it settled
  settles_at: MonotonicTime? = none,  // none once `latest` has settled
  last_error: io.Error? = none,
}

// Opens the files, for the caller to load from `latest` before it calls `run`.
pub fn Watcher.new(paths: [Path]) -> Watcher {
  latest = open_between_updates(paths)
  loaded_sizes = latest.files.map(held => held.stat.size)
  Watcher { latest, loaded_sizes }
}

// Waits until `latest` has been left alone for `settle_time`, and fails if it's written to first.
// Returns false if it was canceled.
fn Watcher.settle(edit self) -> Bool {
  claim identical(@latest, old @latest)

  while @settles_at is some(time) {
    if tasks.sleep(check_interval) is not :woke { return false }
    @is_behind = @latest.is_replaced()
    @latest.fail_if_written()
    if Clock.monotonic() >= time { @settles_at = none }
  }

  true
}

// Returns true if the files have changed, and it's time to load `latest`. If it's canceled, that
// may not have settled yet.
fn Watcher.check(edit self) -> Bool {
  claim if succeeds and result { were_opened_last(@latest) }

  was_behind = replace(edit @is_behind, false)
  if not @needs_load and @latest.is_current() {
    @last_error = none
    return false
  }

  previous = replace(edit @latest, @latest.reopen())
  @needs_load = true
  @settles_at = @latest.opened_at + settle_time
  if was_behind { return true }
  _ = @settle()

  // If a file that was already there has just been replaced, this may be half of an update to both
  // files, or a write in place that was given up. Passing over two in a row could go on for ever.
  not @latest.files.any(held => @may_have_been_there(held, previous) and held.is_replaced())
}

// While one file can't be opened, `previous` isn't kept up to date with the others.
fn Watcher.may_have_been_there(self, held: HeldFile, previous: Snapshot) -> Bool {
  previous.holds(held) or (@last_error is some(error) and error.path != held.file.name)
}

// Returns true if there's a change to load, even if it was canceled.
fn Watcher.wait_for_change(edit self) -> Bool {
  claim if result { were_opened_last(@latest) }

  while tasks.sleep(check_interval) is :woke {
    is_ready = @check() catch e {
      @report(e)
      false
    }

    if is_ready { return true }
  }

  false
}

// Makes `latest` the files as they are, with no time to settle.
fn Watcher.reopen_now(edit self) {
  claim if succeeds { were_opened_last(@latest) }

  @needs_load = true
  @is_behind = false
  @settles_at = none
  @latest = @latest.reopen()
}

// A file that can't be read is tried at every check, so its error is logged just once.
fn Watcher.report(edit self, error: io.Error) {
  if @last_error != error { log_failure("{error}") }
  @last_error = error
}

fn log_failure(reason: LogLine) {
  Log.line("reload: failed, so the last good value is kept: {reason}")
}

fn Watcher.record_success(edit self) {
  @needs_load = false
  @last_error = none
  Log.line("reload: done")
  for index, held in @latest.files {
    was = replace(edit @loaded_sizes[index], held.stat.size)
    if held.stat.size * 2 < was {
      sizes: LogLine = "had {was} bytes and now has {held.stat.size}"
      Log.line("reload: WARNING: {held.file.name} {sizes}. Was it truncated?")
    }
  }
}

// Loads `latest`, and puts its value to use unless it's bad or has been written to.
fn Watcher.take_up<T: Owned>(
  edit self,
  load: fn(Snapshot) -> T fails io.Error | settings.Invalid | error.Error,
  put: fn(take T),
) {
  {
    @latest.fail_if_stream()
    value = load(@latest) catch e {
      _ = @settle()  // A file that's still being written isn't a bad one.
      fail e
    }

    if not @settle() { return }
    @latest.fail_if_written()
    put(value)
    @record_success()
  } catch failure {
    match failure {
      io.Error(e) if e.reason is not (:not_utf8 | :not_file) => @report(e)
      else => if not tasks.is_canceled() {
        @needs_load = false  // The same bytes would only be refused again.
        log_failure("{failure}")
      }
    }
  }
}

// A SIGHUP that came during a load, and the files as they were then.
data Hangup { total: Int, stats: List<Stat?> }

fn stats_of(paths: [Path]) -> List<Stat?> {
  paths.map(path => io.stat(path) catch _ { none })
}

// Returns the last SIGHUP after the first `seen`, once it's canceled.
fn last_hangup(seen: Int, paths: [Path]) -> Hangup? {
  var last: Hangup? = none
  while Reload.wait(last?.total else seen) is :again(total) {
    last = Hangup { total, stats: stats_of(paths) }
  }

  last
}

// Loads the files whenever they change, and at once on SIGHUP, until it's canceled. Loads run one
// at a time, each on later files than the last, so `put` never gets an older value.
pub fn Watcher.run<T: Owned>(
  edit self,
  load: fn(Snapshot) -> T fails io.Error | settings.Invalid | error.Error,
  put: fn(take T),
) {
  paths = @latest.paths()
  var hangups = 0
  loop {
    (has_change, signal) = tasks.race(() => @wait_for_change(), () => Reload.wait(hangups))
    if tasks.is_canceled() { return }

    {
      // A change that has since been replaced goes before SIGHUP, as what replaced it may be bad.
      if signal is :again(total) and not (has_change and @latest.is_replaced()) {
        hangups = total
        @reopen_now()
      } else if not has_change {
        continue
      }
    } catch e {
      @report(e)
      continue
    }

    (_, waiting) = tasks.race(() => @take_up(load, put), () => last_hangup(hangups, paths))

    // SIGHUP only vouches for the files as they were. A later change has to settle like any other.
    if waiting is some(hangup) and hangup.stats != stats_of(paths) {
      hangups = hangup.total
      @needs_load = true
    }
  }
}
