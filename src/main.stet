// stray-bags --listen HOST:PORT --airports FILE --flights FILE [--bookings FOLDER]
//
// A UDP server that tells a baggage scanner how to get a stray bag to its owner. A scanner that
// gets no reply asks again. Requests take effect in the order that they arrive, so a copy that
// comes late can undo a later request, as when a BOOK books a released bag again.
import cli
import cores
import io
import net
import serving
import tasks
import ./desk
import ./ledger { Ledger }
import ./loader { Loader }
import ./minute { Minute }
import ./reload
import ./reply
import ./request { Request }
import ./timetable { Timetable }
import ./wording { is_one_whole_datagram, is_refusal }

const max_request_size = 65_535  // No datagram is larger, so none is dropped for its size.

// Nothing but `handle_datagram` sends anything, so its claims cover every reply.
claim never uses Udp except [Udp.listen, Udp.receive, Udp.close, handle_datagram]

// Nor does anything else book, move or release a bag.
claim never uses Books.save except [handle_datagram]

// The timetable in use never goes back, since each load reads the files that were opened last.
claim before Loader.load(_, files) inside load_first, keep_reloading {
  reload.were_opened_last(files)
}

// Only what has just been loaded is put to use, and only if its files weren't written to meanwhile.
claim before Current.set(next) inside reload.Watcher.take_up {
  last Loader.load(_, _) returned loaded and identical(loaded, next)
}

claim before Current.set(_) inside reload.Watcher.take_up {
  after Loader.load(_, _) returned _ { reload.Snapshot.fail_if_written returned _ }
}

data Options is cli.Cli {
  listen: net.Address,  // where scanners send their datagrams
  airports: cli.File,   // a CSV file of airports and their handling times
  flights: cli.File,    // a CSV file of flights
  bookings: cli.File?,  // a folder to keep bookings in, which is made if it's missing
}

data Datagram { sender: net.Peer, bytes: List<u8> }

// The timetable in use. A reload replaces all of it, and a request reads it just once, so a route
// and its fallback never come from different timetables.
locked port Current = Latest { get, set }

type Latest { timetable: Frozen<Timetable> }

fn Latest.get(self) -> Frozen<Timetable> { @timetable }

fn Latest.set(edit self, take timetable: Frozen<Timetable>) { @timetable = timetable }

shared port Books = Ledger { bookings, is_kept, save, tend }

fn current_minute() -> Minute {
  minute.at_or_after(Clock.now()) else panic("the clock is between the years 0 and 9999")
}

fn handle_datagram(socket: net.Socket, datagram: Datagram) {
  claim Udp.reply.calls.size <= 1 and Current.get.calls.size <= 1
  claim desk.answer.calls.size <= 1 and Books.save.calls.size <= 1
  claim if request.parse(datagram.bytes) is not none {
    Udp.reply called or any Books.save(_) failed e { not e.had_no_effect() }
  }

  claim before desk.answer(timetable, bookings, are_kept, asked, now) {
    request.parse(datagram.bytes) == asked
      and last Clock.now returned moment
      and minute.at_or_after(moment) == now
      and any Current.get returned current { identical(current.value, timetable) }
      and any Books.bookings returned saved { identical(saved.value, bookings) }
      and any Books.is_kept returned is_kept { is_kept == are_kept }
  }

  claim before Books.save(change) {
    any desk.answer(_, _, _, _, _) returned answer { answer.change == change }
  }

  // An answer is sent only once its change is saved. Otherwise it's refused, if nothing was saved.
  claim before Udp.reply(_, scanner, text) {
    scanner == datagram.sender
      and is_one_whole_datagram(text)
      and any desk.answer(_, _, _, asked, _) returned answer {
        if answer.change is none or Books.save returned _ {
          text == answer.text.bytes
        } else {
          is_refusal(text, asked.id) and any Books.save(_) failed e { e.had_no_effect() }
        }
      }
  }

  // Only a request is answered. Two servers that answered each other's refusals would never stop.
  asked = request.parse(datagram.bytes) else return
  text = without_waiting(() => carry_out(asked)) else return

  // A reply that can't be sent is no different from one that's lost on the way.
  _ = Udp.reply(socket, datagram.sender, text)
}

// During a wait, another bag could take the places that this one has just been offered.
inline fn without_waiting(work: nonblocking fn() -> Text?) -> Text? { work() }

// Returns none if it's unknown whether the change was saved, since an ERROR means that it wasn't.
fn carry_out(asked: Request) -> Text? {
  now = current_minute()
  answer = desk.answer(Current.get().value, Books.bookings().value, Books.is_kept(), asked, now)
  change = answer.change else return answer.text
  Books.save(change) catch e {
    Log.line("a change to the bookings wasn't saved: {e}")
    return if e.had_no_effect() { reply.of_refusal(asked.id, :not_saved) } else { none }
  }

  answer.text
}

fn next_datagram(socket: net.Socket) -> tasks.Next<Datagram> {
  var bytes = List<u8>()
  match Udp.receive(socket, edit bytes, max_request_size) {
    :ok(_, sender) => :ok(Datagram { sender, bytes })
    :refused | :timed_out => :not_yet
    :closed | :canceled | :malformed => :done
  }
}

// Each datagram has a task of its own, so a panic costs just one reply. Returns true if it was
// canceled, and false if the socket failed.
fn serve(socket: net.Socket) -> Bool {
  tasks.workers<Datagram>(
    limits: tasks.request_limits,
    () => next_datagram(socket),
    datagram => handle_datagram(socket, datagram),
  )
  tasks.is_canceled()
}

fn load_first(loader: Loader) -> (reload.Watcher, Frozen<Timetable>) {
  watcher = reload.Watcher.new(loader.paths())
  timetable = loader.load(watcher.latest)
  (watcher, timetable)
}

// Takes the watcher to its own thread.
locked port Handover = Handed { collect }

type Handed { watcher: reload.Watcher? }

fn Handed.collect(edit self) -> reload.Watcher? { @watcher.take() }

fn keep_reloading(loader: Loader) {
  var watcher = Handover.collect() else panic("only one thread reloads")
  watcher.run(files => loader.load(files), next => Current.set(next))
}

// The watcher tells one update from the next by their timing. So it has a thread of its own, where
// no save or search can hold it up. Core 0 is main's own thread, which is left to answer scanners.
fn reload_on_second_core(loader: Loader) {
  cores.each(2, core => if core == 1 { keep_reloading(loader) })
}

// The exit code is 2 for a bad option, timetable or folder of bookings, and 1 for any other
// failure.
fn main() -> u8 {
  options = cli.read<Options>("stray-bags") catch e { return cli.report(e) }
  _ = Reload.wait(-1)  // Until this is first called, SIGHUP ends the program.
  loader = Loader {
    airports: options.airports.path(),
    flights: options.flights.path(),
    expects_places: options.bookings is not none,
  }

  (watcher, timetable) = load_first(loader) catch e { return io.report(2, "stray-bags: {e}") }

  books = ledger.open(options.bookings?.path()) catch e {
    return io.report(2, "stray-bags: --bookings: {e.folder} {e.reason}")
  }

  _serving = serving.begin()
  socket = net.listen_udp(options.listen.host, options.listen.port)
  port = LocalPort.of_socket(socket) else return io.report(1, "stray-bags: the socket failed")
  Console.line("listening on {options.listen.line_with_port(port)}")
  with Current = Latest { timetable }, Books = take books, Handover = Handed { watcher } {
    (_, _, was_told_to_stop) = tasks.race(
      () => reload_on_second_core(loader),  // Only a race's first task can start cores.
      () => while tasks.sleep(1s) is :woke { Books.tend(current_minute()) },
      () => tasks.cancel_when(() => serve(socket), () => { _ = Signal.wait_for_term() }),
    )
    if was_told_to_stop { 0 } else { io.report(1, "stray-bags: the socket failed") }
  }
}
