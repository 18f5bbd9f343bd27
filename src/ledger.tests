import system { FakeDisk }
import ./booking { Booking, Tag }
import ./sample_logs { log_without_fallbacks, unused_log }
import ./samples { a, b, booking_on, c, fallback_on, flight }

with Fs, Disk, FileInfo, FileControl = FakeDisk.new()

const folder: Path = "kept"

fn sample(tag: Tag, departs: Minute = 100) -> Booking {
  flights = [flight(a, b, departs, departs + 100), flight(b, c, departs + 200, departs + 300)]
  fallback = fallback_on([flight(a, c, departs + 50, departs + 400)], owner_leaves: departs + 401)
  Booking { ..booking_on(tag, flights, owner_leaves: departs + 301), weight: 21.125, fallback }
}

fn Ledger.all(self) -> List<Booking> { @saved.slots.filter_map(slot => slot) }

fn save_all(changes: [Change]) {
  var ledger = open(folder)
  for change in changes { ledger.save(change) }
}

fn book_all(tags: [Tag]) { save_all(tags.map(tag => Change.book(sample(tag)))) }

test "without a folder there are no bookings, and nothing is written" {
  var ledger = open(none)
  ledger.tend(0)
  expect not ledger.is_kept() and ledger.all().is_empty() and Fs.files.is_empty()
}

test "bookings come back whole and in order after a power cut, and released ones don't" {
  book_all(["T1", "T2", "T3"])
  save_all([:book(sample("T1", 900)), :release("T2")])
  Disk.restart(each(0..10))
  expect open(folder).all() == [sample("T3"), sample("T1", 900)]
}

test "bookings from before fallbacks were kept stay, and have none" {
  Fs.files["kept/bookings.0"] = log_without_fallbacks()
  Fs.files["kept/bookings.1"] = copy unused_log.bytes
  book_all(["T2"])
  [kept, added] = open(folder).all() else panic("there are two bookings")
  expect kept.tag == "T1" and kept.journey.legs.map(leg => copy leg.flight.number) == ["BA1", "AA5"]
  expect kept.fallback is none and added == sample("T2")
}

test "a change that the disk has no room for isn't made" {
  var ledger = open(folder)
  Fs.free_bytes = 0
  expect ledger.save(:book(sample("T1"))) fails e and e.had_no_effect()
  expect ledger.all().is_empty()
}

test "bookings that are damaged are refused, and left as they are" {
  book_all(["T1", "T2", "T3"])
  is_overwritten = each(false, true)
  for _, edit contents in Fs.files {
    if is_overwritten { contents = copy "not bookings".bytes }
    if contents.find_bytes("T2") is some(at) { contents[at] = 'X' }
  }

  before = copy Fs.files
  expect open(folder) fails
  expect Fs.files == before
}

test "a record that isn't a change is refused, and not skipped" {
  {
    var log = wal.open_blocking(folder, "bookings", _ => true)
    log.append("something else")
  }

  expect open(folder) fails
}

// Books five bags over and over, and keeps the log short. Returns how many of them were confirmed.
fn keep_rebooking(count: Int) -> Int {
  var ledger = open(folder) catch _ { return 0 }
  if edit ledger.log is some(log) { log.set_checkpoint_size(1) }
  for turn in 0..count {
    ledger.save(:book(nth_booking(turn))) catch _ { return turn }
    ledger.tend(0)
  }

  count
}

fn nth_booking(turn: Int) -> Booking { sample("T{turn % 5}", 100 + turn) }

fn after_turns(count: Int) -> List<Booking> {
  List.filled_by(min(count, 5), i => nth_booking(max(count - 5, 0) + i))
}

test "the log doesn't grow with bookings that have been replaced" {
  expect keep_rebooking(500) == 500
  expect open(folder).all() == after_turns(500)
  expect Fs.files.values().sum(contents => contents.count(byte => byte != 0)) < 5_000
}

test "wherever the power fails, the ledger opens with every change that it confirmed" {
  Disk.power_loss_after = each(0..90)
  confirmed = keep_rebooking(12)
  Disk.restart(each(0..10))
  found = open(folder).all()
  expect found == after_turns(confirmed) or found == after_turns(confirmed + 1)
}

test "bookings that have ended are dropped" {
  save_all([:book(sample("T1")), :book(sample("T2")), :book(sample("T3", 101))])
  var ledger = open(folder)
  ledger.tend(sample("T1").journey.last_landing + 48 * 60 + 1)
  expect ledger.all() == [sample("T3", 101)]
}
