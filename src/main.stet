// stray-bags --listen HOST:PORT --airports FILE --flights FILE
//
// A UDP server that tells a baggage scanner how to get a stray bag to its owner. It keeps nothing
// between datagrams, so a scanner that gets no reply just asks again.
import cli
import cores
import error
import io
import net
import serving
import tasks
import ./bookings { Bookings }
import ./minute { Minute }
import ./reload
import ./reply
import ./request
import ./routing
import ./timetable { Timetable }
import ./timetable_csv
import ./wording { is_one_whole_datagram, is_right_reply }

const max_request_size = 65_535  // No datagram is larger, so none is dropped for its size.

// Nothing but `handle_datagram` sends anything, so its claims cover every reply.
claim never uses Udp except [Udp.listen, Udp.receive, Udp.close, handle_datagram]

// The timetable in use never goes back, since each load reads the files that were opened last.
claim before load(files) { reload.were_opened_last(files) }

// Only what has just been loaded is put to use, and only if its files weren't written to meanwhile.
claim before Current.set(next) inside reload.Watcher.take_up {
  last load(_) returned loaded and identical(loaded, next)
}

claim before Current.set(_) inside reload.Watcher.take_up {
  after load(_) returned _ { reload.Snapshot.fail_if_written returned _ }
}

data Options is cli.Cli {
  listen: net.Address,  // where scanners send their datagrams
  airports: cli.File,   // a CSV file of airports and their handling times
  flights: cli.File,    // a CSV file of flights
}

data Datagram { sender: net.Peer, bytes: List<u8> }

// The timetable in use. A reload replaces all of it, and a request reads it just once, so a route
// and its fallback never come from different timetables.
shared port Current = Latest { get, set }

type Latest { timetable: Frozen<Timetable> }

fn Latest.get(self) -> Frozen<Timetable> { @timetable }

fn Latest.set(edit self, take timetable: Frozen<Timetable>) { @timetable = timetable }

// Returns none for anything but a request. Two servers that answered each other's refusals would
// never stop.
fn answer(timetable: Timetable, datagram: [u8], now: Minute) -> Text? {
  claim never panics
  claim terminates
  claim (result is none) == (request.parse(datagram) is none)
  claim if result is some(text) { is_right_reply(timetable, datagram, now, text) }
  claim if result is some(text) { is_one_whole_datagram(text) }

  asked = try request.parse(datagram)
  bag = asked.bag(timetable.airports) catch refusal { return reply.of_refusal(asked.id, refusal) }
  reply.of_advice(asked.id, timetable, bag, routing.advise(timetable, Bookings.new(), bag, now))
}

fn handle_datagram(socket: net.Socket, datagram: Datagram) {
  claim Udp.reply.calls.size <= 1 and Current.get.calls.size <= 1
  claim if request.parse(datagram.bytes) is not none { Udp.reply called }
  claim before Udp.reply(_, scanner, text) {
    scanner == datagram.sender
      and is_one_whole_datagram(text)
      and last Clock.now returned moment
      and minute.at_or_after(moment) is some(now)
      and any Current.get returned timetable {
        is_right_reply(timetable.value, datagram.bytes, now, text)
      }
  }

  now = minute.at_or_after(Clock.now()) else panic("the clock is between the years 0 and 9999")
  text = answer(Current.get().value, datagram.bytes, now) else return

  // A reply that can't be sent is no different from one that's lost on the way.
  _ = Udp.reply(socket, datagram.sender, text)
}

fn next_datagram(socket: net.Socket) -> tasks.Next<Datagram> {
  var bytes = List<u8>()
  match Udp.receive(socket, edit bytes, max_request_size) {
    :ok(_, sender) => :ok(Datagram { sender, bytes })
    :refused | :timed_out => :not_yet
    :closed | :canceled | :malformed => :done
  }
}

// Each datagram has a task of its own, so a panic costs just one reply. Returns true if it was
// canceled, and false if the socket failed.
fn serve(socket: net.Socket) -> Bool {
  tasks.workers<Datagram>(
    limits: tasks.request_limits,
    () => next_datagram(socket),
    datagram => handle_datagram(socket, datagram),
  )
  tasks.is_canceled()
}

// A long timetable is parsed on another thread, so that scanners are answered meanwhile.
fn load(files: reload.Snapshot) -> Frozen<Timetable> {
  claim never uses files except [reload.Snapshot.read_text]

  airports = files.read_text(0)
  flights = files.read_text(1)
  cores.compute(() => Frozen.of(timetable_csv.parse(airports, flights)))
    else fail error.new(503, "the server is stopping")
}

// The exit code is 2 for a bad option or timetable, and 1 for any other failure.
fn main() -> u8 {
  options = cli.read<Options>("stray-bags") catch e { return cli.report(e) }
  _ = Reload.wait(-1)  // Until this is first called, SIGHUP ends the program.
  paths = [options.airports.path(), options.flights.path()]
  var watcher = reload.Watcher.new(paths) catch e { return io.report(2, "stray-bags: {e}") }
  timetable = load(watcher.latest) catch e { return io.report(2, "stray-bags: {e}") }
  _serving = serving.begin()
  socket = net.listen_udp(options.listen.host, options.listen.port)
  port = LocalPort.of_socket(socket) else return io.report(1, "stray-bags: the socket failed")
  Console.line("listening on {options.listen.line_with_port(port)}")
  with Current = Latest { timetable } {
    (_, was_told_to_stop) = tasks.race(
      () => watcher.run(load, next => Current.set(next)),
      () => tasks.cancel_when(() => serve(socket), () => { _ = Signal.wait_for_term() }),
    )
    if was_told_to_stop { 0 } else { io.report(1, "stray-bags: the socket failed") }
  }
}
