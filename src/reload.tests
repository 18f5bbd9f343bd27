// A load takes no time in src/scenes/, so these tests give the watcher a slow one.
import file_details
import system { FakeDisk }

with Fs, Disk, FileInfo, FileControl = FakeDisk.new(), Reload = Hangups {}

// SIGHUP comes at each of these times, which are in order.
type Hangups { times: List<MonotonicTime> = [] }

Hangups is Reload {
  fn wait(self, seen: Int) -> Reload.wait {
    loop {
      now = Clock.monotonic()
      total = @times.count(time => time <= now)
      if total > seen { return :again(total) }
      pause = if @times.get(total) is some(next) { next - now } else { forever }
      if tasks.sleep(pause) is not :woke { return :canceled }
    }
  }
}

const paths: List<Path> = ["a", "b"]

// Each file holds the time at which it was renamed into place, in milliseconds since `began`.
fn rename_into_place(path: Path, began: MonotonicTime) {
  io.save(path, "{(Clock.monotonic() - began).ms()}", durable: false) catch _ {
    if not tasks.is_canceled() { panic("the disk works") }
  }
}

fn load_slowly(files: Snapshot, load_time: Duration) -> Duration {
  times = [0, 1].map(index => files.read_text(index).to_int() else panic("it's a number"))
  _ = tasks.sleep(load_time)
  Duration.from_ms(max(times[0], times[1]))
}

data Rename { is_first_file: Bool, pause: u8 }
type Pattern = List<Rename> where 1 <= it.size <= 6

// The pauses run from 10 ms to 2.6 s, and most are short.
fn Rename.pause_time(self) -> Duration { 10ms + 1ms * (Int(@pause) * @pause / 25) }

fn expect_used_within(limit: Duration, pattern: Pattern, load_time: Duration) {
  began = Clock.monotonic()
  for path in paths { io.save(path, "0") }

  var watcher = Watcher.new(paths), uses = List<(Duration, Duration)>()
  (_, renames) = tasks.race(
    () => watcher.run(
      files => load_slowly(files, load_time),
      renamed => uses.push((renamed, Clock.monotonic() - began)),
    ),
    () => {
      var times = List<Duration>()
      while Clock.monotonic() - began < limit * 2 {
        rename = pattern[times.size % pattern.size]
        _ = tasks.sleep(rename.pause_time())
        times.push(Duration.from_ms((Clock.monotonic() - began).ms()))
        rename_into_place(if rename.is_first_file { "a" } else { "b" }, began)
      }

      _ = tasks.sleep(limit)
      times
    },
  )
  expect uses.map(((renamed, _)) => renamed).is_sorted()
  for time in renames {
    expect uses.any(((renamed, used)) => renamed >= time and used <= time + limit)
  }
}

test "whatever the pace of renames and loads, none waits more than 3 s and two loads" (
  pattern: Pattern,
  load_tenths: u8,
) {
  load_time = 100ms * (load_tenths % 50)
  expect_used_within(3s + load_time * 2, pattern, load_time)
}

test "the limit for a 2 s load still holds if a busy machine takes a quarter longer" (
  pattern: Pattern,
) {
  expect_used_within(3s + 2s * 2, pattern, load_time: 2500ms)
}

test "a load isn't used if its file is written to meanwhile" {
  for path in paths { io.save(path, "0") }

  var watcher = Watcher.new(paths), used = List<Duration>()
  _ = tasks.race(
    () => watcher.run(files => load_slowly(files, 5s), value => used.push(value)),
    () => {
      for text in ["10", "100"] {
        Fs.write_file("b", text)
        _ = tasks.sleep(3s)
      }

      _ = tasks.sleep(20s)
    },
  )
  expect used == [100ms]
}

test "a watcher that starts between the renames of one update doesn't begin with half of it" {
  for path in paths { io.save(path, "0") }

  io.save("a", "1")
  (watcher, _) = tasks.all(
    () => Watcher.new(paths),
    () => {
      _ = tasks.sleep(20ms)
      io.save("b", "1", durable: false)
    },
  )
  expect [0, 1].all(index => watcher.latest.read_text(index) == "1")
}

// What both files held when a load read them, and when its value was put to use.
data Use { first: Text, second: Text, at: Duration }

// Runs a watcher beside `updates`, on files that begin with "0". All times count from its start.
// The `megabytes` are in a third file, to save writing them for every update.
fn uses_during<R: Owned>(
  load_time: Duration,
  hangups: [Duration],
  megabytes: u8 = 0,
  updates: concurrent fn() -> R,
) -> (List<Use>, R) {
  for path in paths { io.save(path, "0") }

  Fs.files["bulk"] = List.filled(1_000_000 * Int(megabytes), u8(0))
  var watcher = Watcher.new(paths + ["bulk"]), uses = List<Use>()
  began = Clock.monotonic()
  with Reload = Hangups { times: hangups.map(time => began + time) } {
    (_, result) = tasks.race(
      () => watcher.run(
        files => {
          texts = (files.read_text(0), files.read_text(1))
          _ = tasks.sleep(load_time)
          texts
        },
        ((first, second)) => uses.push(Use { first, second, at: Clock.monotonic() - began }),
      ),
      updates,
    )
    (uses, result)
  }
}

fn pause(time: Duration) { _ = tasks.sleep(time) }

fn rename(path: Path, text: Str) {
  io.save(path, text, durable: false) catch _ { panic("the disk works") }
}

test "a SIGHUP during a load is acted on as soon as that ends" {
  (uses, _) = uses_during(2s, [0s, 1500ms], () => {
    pause(1s)
    rename("b", "1")
    pause(20s)
  })

  expect uses.map(use => use.second) == ["0", "1"] and uses[1].at < 4100ms
}

test "a SIGHUP that had to wait doesn't use half of a write that began after it" {
  (uses, _) = uses_during(500ms, [0s, 200ms], () => {
    pause(400ms)
    Fs.write_file("b", "10")
    pause(900ms)
    Fs.write_file("b", "100")
    pause(20s)
  })

  expect uses.all(use => use.second != "10") and uses.last()?.second == "100"
}

test "a SIGHUP that had to wait doesn't use half of an update that began after it" {
  (uses, _) = uses_during(2s, [0s, 1s], () => {
    pause(1900ms)
    rename("a", "1")
    pause(500ms)
    rename("b", "1")
    pause(20s)
  })

  expect uses.map(use => (use.first, use.second)) == [("0", "0"), ("1", "1")]
}

type Change = first | second | both

// An update, and the time until the next, which is at least what NOTES.md asks for.
data Step { change: Change, pause: u8 }
type Steps = List<Step> where 1 <= it.size <= 6

// From this time the files held these numbers, which count the updates.
data Edition { first: Int, second: Int, since: Duration }

fn Edition.is_used_in(self, use: Use) -> Bool {
  use.first == "{@first}" and use.second == "{@second}"
}

// How large the files are, and how long the second rename of an update takes.
data Scale { megabytes: u8 = 0, rename_time: Duration = 10ms }

// Goes round the steps until `time` has passed, and returns what each update left.
fn make_updates(steps: Steps, rename_time: Duration, time: Duration) -> List<Edition> {
  var history: List<Edition> = [Edition { first: 0, second: 0, since: 0s }]
  began = Clock.monotonic()
  while Clock.monotonic() - began < time {
    number = history.size
    step = steps[number % steps.size]
    pause(max(100ms, rename_time * 3) + 1ms * (Int(step.pause) * step.pause / 25))
    var next = copy history[number - 1]
    if step.change is :first | :both {
      rename("a", "{number}")
      next.first = number
    }

    if step.change is :both { pause(rename_time) }
    if step.change is :second | :both {
      rename("b", "{number}")
      next.second = number
    }

    history.push(Edition { ..next, since: Clock.monotonic() - began })
  }

  history
}

fn check_day(steps: Steps, hangups: [Duration], load_time: Duration, scale: Scale = Scale {}) {
  limit = 3s + load_time * 2
  (uses, history) = uses_during(load_time, hangups, scale.megabytes, () => {
    made = make_updates(steps, scale.rename_time, limit * 2)
    pause(limit)
    made
  })

  editions = uses.map(use => {
    history.find_where(edition => edition.is_used_in(use)) else panic("{use} mixes two editions")
  })

  expect editions.is_sorted()
  for number in 1..history.size {
    first_use = editions.find_where(used => used >= number) else panic("an update was never used")
    expect uses[first_use].at <= history[number].since + limit
  }
}

type HangupGaps = List<u8> where it.size <= 4

// The gaps repeat, and run from 7 ms to 3.3 s.
fn hangups_of(gaps: HangupGaps) -> List<Duration> {
  var hangups = List<Duration>()
  while not gaps.is_empty() and (hangups.last() else 0s) < 30s {
    gap = Int(gaps[hangups.size % gaps.size])
    hangups.push((hangups.last() else 0s) + 7ms + 1ms * (gap * gap / 20))
  }

  hangups
}

test "however SIGHUPs fall among renames and loads, each value is whole, recent and in order" (
  steps: Steps,
  gaps: HangupGaps,
  load_tenths: u8,
) {
  set_time_limit(120s)
  check_day(steps, hangups_of(gaps), 100ms * (load_tenths % 50))
}

test "one SIGHUP at any point in a run of updates to both files does no harm" {
  steps: Steps = [Step { change: :both, pause: 70 }]
  load_time = each(0s, 300ms, 2s)
  for at in 0..400 { check_day(steps, [9ms * at], load_time) }
}

test "a year's timetable isn't mixed with the next, though its renames take 80 ms" {
  steps: Steps = [Step { change: :both, pause: each(0, 20, 40) }]
  check_day(steps, [], 2s, Scale { megabytes: 120, rename_time: 80ms })
}

// The sizes run up to 140 MB, and the times that go with them are as on a real disk: a load takes
// a second for 60 MB, and a rename up to a millisecond for each.
test "whatever the size of the files and the time that a rename takes, each value is whole" (
  steps: Steps,
  gaps: HangupGaps,
  size: u8,
  is_quick: Bool,
) {
  set_time_limit(180s)
  megabytes = 140 - size % 141
  rename_time = max(40ms, 1ms * megabytes) / (if is_quick { 2 } else { 1 })
  check_day(steps, hangups_of(gaps), 1s * megabytes / 60, Scale { megabytes, rename_time })
}

// Changes both files half a second apart, once all that came before is long over.
fn update_on_quiet_day() {
  pause(8s)
  rename("a", "new")
  pause(500ms)
  rename("b", "new")
  pause(5s)
}

fn expect_taken_up_together(uses: [Use]) {
  expect uses.all(use => (use.first == "new") == (use.second == "new"))
  expect uses.last()?.first == "new"
}

fn move(from: Path, to: Path) {
  io.rename(from, to) catch _ { panic("the disk works") }
}

test "after a file is moved away and back during a reload, two files are still taken up together" {
  (uses, _) = uses_during(2s, [], () => {
    rename("b", "1")
    pause(600ms)
    move("b", "aside")
    pause(1200ms)
    move("aside", "b")
    update_on_quiet_day()
  })

  expect_taken_up_together(uses)
}

type Event = new_copy | write_in_place | move_aside | put_back | link_to_one | link_to_two

// Leaves "b" as it is if there's nothing to move.
fn make_happen(event: Event) {
  {
    match event {
      :new_copy => rename("b", "copy")
      :write_in_place => file_details.append("b", "more", mode: 0o644)
      :move_aside => if io.stat("b") is not none { io.rename("b", "aside") }
      :put_back => if io.stat("aside") is not none { io.rename("aside", "b") }
      :link_to_one | :link_to_two => {
        file_details.make_symlink(if event is :link_to_one { "one" } else { "two" }, "link")
        io.rename("link", "b")
      }
    }
  } catch _ {
    panic("the disk works")
  }
}

test "whatever happened during an earlier reload, two files are taken up together on a quiet day" {
  set_time_limit(120s)
  for path in ["one", "two"] { Fs.write_file(path, path) }

  events = [each(Event.all), each(Event.all), each(Event.all)]
  last_pause = each(300ms, 1200ms)  // The first event is still settling, or it's being loaded.
  (uses, _) = uses_during(2s, if each(false, true) { [800ms] } else { [] }, () => {
    make_happen(events[0])
    pause(600ms)
    make_happen(events[1])
    pause(last_pause)
    make_happen(events[2])
    update_on_quiet_day()
  })

  expect_taken_up_together(uses)
}
