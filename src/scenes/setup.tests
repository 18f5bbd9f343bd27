// What the tests in this folder share. Each of them runs the real main, on a simulated network,
// clock and disk.
import server/scenarios {
  kill, move_clock, power_loss, reload_config, send_sigterm, start, udp_connect_to, wait,
  write_bytes,
}
import ../main
import ../minute { Minute }
import ../sample_logs { unused_log }
import ./timetables { airports }

pub const without_bookings = "--listen 127.0.0.1:8090 --airports airports.csv --flights flights.csv"
pub const with_bookings: Text = "{without_bookings} --bookings kept"

// Starts the server and connects a scanner. `files` are on the disk too, beside the timetable.
pub fn with_server(
  flights: Str,
  options: Str = with_bookings,
  files: [(Str, [u8])] = [],
  scene: fn(),
) {
  on_disk = timetable_files(flights) + files
  scenarios.run(main.main, settings: options.words().list(), files: on_disk, () => {
    connect("scanner")
    scene()
  })
}

pub fn without_starting(flights: Str, files: [(Str, [u8])] = [], scene: fn()) {
  scenarios.run(main.main, autostart: false, files: timetable_files(flights) + files, scene)
}

fn timetable_files(flights: Str) -> List<(Str, [u8])> {
  [("airports.csv", airports), ("flights.csv", flights)]
}

// The files of a folder of bookings that has this log.
pub fn bookings_in(log: [u8]) -> List<(Str, [u8])> {
  [("kept/bookings.0", log), ("kept/bookings.1", unused_log)]
}

pub fn connect(scanner: Str) { udp_connect_to(scanner, 8090) }

pub type Shutdown = kill | power_cut | sigterm

pub fn restart_after(shutdown: Shutdown) {
  match shutdown {
    :kill => kill()
    :power_cut => power_loss()
    :sigterm => send_sigterm()
  }

  start([])
}

// Returns the reply, which is empty if there's none within a second.
pub fn ask(datagram: Str, scanner: Str = "scanner") -> Text {
  write_bytes(scanner, datagram, 1s).bytes().utf8_lossy()
}

// Returns what's between the reply's first line and its last.
pub fn told(datagram: Str, scanner: Str = "scanner") -> Text {
  text = ask(datagram, scanner)
  id = datagram.words().get(1) else panic("a request has an id")
  text.strip_prefix("REPLY {id}\n")?.strip_suffix("END\n") else panic("the reply is {text}")
}

// Returns once the server has had time to take up the new timetable.
pub fn use_flights(flights: Str, with_airports: Str = airports) {
  reload_config([("airports.csv", with_airports), ("flights.csv", flights)])
  wait(3s)
}

pub fn minute_of(time: Str) -> Minute { minute.parse(time) else panic("that's a time") }

// The server rounds its clock up, so it takes any offset from -59s to 0s for `time` itself.
pub fn set_clock(time: Str, offset: Duration) {
  move_clock(Moment.from_seconds(minute_of(time) * 60) + offset - Clock.now())
}
