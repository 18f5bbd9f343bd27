// Keeps the bookings on disk, as a log of their changes.
//
// No other request runs while a change is saved, so none can take a place between a search and its
// booking.
import bytes
import error
import io
import server/wal
import ./booking { Change }
import ./bookings { Bookings }
import ./minute { Minute }
import ./saved_change { SavedChange }

// `log` is none if the server keeps no bookings. `saved` never has a change that isn't on disk.
pub type Ledger { log: wal.BlockingLog?, saved: Frozen<Bookings> }

pub data Unopened { folder: Path, reason: LogLine }

// Makes the folder if it's missing. If what's there can't be read, this fails and changes nothing.
pub fn open(folder: Path?) -> Ledger {
  var saved = Bookings.new()
  path = folder else return Ledger { log: none, saved: Frozen.of(saved) }
  log = wal.open_blocking(path, "bookings", record => {
    found = bytes.try_decode<SavedChange>(record) else return false
    saved.apply(found.into_change())
    true
  }) catch e {
    fail Unopened { folder: path, reason: reason_for(path, e) }
  }

  Ledger { log, saved: Frozen.of(saved) }
}

// This leaves out the file that the error names, which may be just the log's name.
fn reason_for(folder: Path, e: error.Error) -> LogLine {
  found = io.stat(folder) catch _ { none }
  if found is some(stat) and stat.kind is not :folder {
    "isn't a folder"
  } else {
    "can't be used: {e.reason}"
  }
}

// Drop the result before the next change, or that will have to copy all the bookings.
pub fn Ledger.bookings(self) -> Frozen<Bookings> { @saved }

pub fn Ledger.is_kept(self) -> Bool { @log is not none }

// If this fails, the change isn't made. But a restart may still find it, unless the error's
// `had_no_effect` is true.
pub fn Ledger.save(edit self, change: Change) fails error.Error {
  claim if succeeds { wal.BlockingLog.append returned _ }
  claim before wal.BlockingLog.append(_, record) { record == bytes.encode(SavedChange.of(change)) }
  claim before Bookings.apply(_, applied) {
    applied == change and wal.BlockingLog.append returned _
  }

  claim if succeeds { Bookings.apply called }

  edit log = @log else panic("only a server that keeps bookings changes them")
  log.append(bytes.encode(SavedChange.of(change)))
  @saved.edit_value(bookings => bookings.apply(change))
}

// Recovers from a disk fault that has passed, and frees the memory and the disk that old bookings
// take. Call it about once a second.
pub fn Ledger.tend(edit self, now: Minute) {
  edit log = @log else return
  _ = log.repair()
  if @saved.is_mostly_unused(now) { @saved.edit_value(bookings => bookings.forget_ended(now)) }

  log.checkpoint_if_due(
    put => for slot in @saved.slots {
      if slot is some(booking) { put(bytes.encode(SavedChange.of(:book(booking)))) }
    }
  )
}
