// Starts the built server, asks it and stops it, for the scripts in this folder.
import exec
import net
import settings
import tasks

pub const max_request_size = 65_507
const max_reply_size = 8_192

// `folder` has airports.csv and flights.csv. If `port` is none, the system chooses one. The server
// is given as the last arguments to the command in `run_under`, if there is one.
pub data Setup {
  folder: Path = ".",
  port: net.Port? = none,
  keeps_bookings: Bool = false,
  run_under: List<Text> = [],
}

pub type Server { child: exec.Child, port: net.Port? }

// The port that's set aside for this script.
pub fn own_port() -> net.Port { settings.port("PORT") else panic("PORT isn't set") }

pub fn start(setup: Setup) -> Server {
  var server = launch(setup)
  server.wait_until_listening()
  server
}

// Returns at once, while the server may still be loading its timetable.
pub fn launch(setup: Setup) -> Server {
  program = Env.get("PROGRAM") else panic("PROGRAM isn't set")
  var words = copy setup.run_under
  words.push(Str(program))
  words.append(["--listen", "127.0.0.1:{setup.port else 0}"])
  words.append(["--airports", "{setup.folder}/airports.csv"])
  words.append(["--flights", "{setup.folder}/flights.csv"])
  if setup.keeps_bookings { words.append(["--bookings", "{setup.folder}/bookings"]) }

  command = exec.any_program(words[0], words[1..])
  :started(child) = exec.start(command, exec.Start { output: :pipe, error: :inherit })
    else panic("the server didn't start")
  Server { child, port: setup.port }
}

pub fn Server.wait_until_listening(edit self) {
  line = Exec.stream(@child, :output)?.next() else panic("the server ended before it listened")
  announced = line.trim().cut_last(':').1?.to_int() else panic("the server gave no port")
  if @port is none { @port = net.Port(announced) }
}

// Each request has a socket of its own, so that several tasks can ask at once.
pub fn Server.ask(self, request: Str) -> Text {
  port = @port else panic("the server isn't listening yet")
  :ok(scanner) = Udp.connect("127.0.0.1", port) else panic("there's no socket")
  :sent = Udp.write(scanner, request) else panic("the request wasn't sent")
  var bytes = List<u8>()
  :ok(_, _) = tasks.limit_waits(20s, () => Udp.receive(scanner, edit bytes, max_reply_size))
    else panic("there was no reply")
  bytes.utf8_lossy()
}

// Keeps asking until the reply has `wanted` in it, as it will once a reload has ended.
pub fn Server.ask_until(self, request: Str, wanted: Str) {
  for _ in 0..400 {
    if @ask(request).contains(wanted) { return }
    _ = tasks.sleep(100ms)
  }

  panic("the new timetable wasn't taken up")
}

pub fn Server.hang_up(self) {
  :done = Exec.signal(@child, :hup, false) else panic("SIGHUP wasn't sent")
}

pub fn Server.kill(take self) { _ = exec.stop(@child, :kill, 10s) }

pub fn Server.stop(take self) {
  if exec.stop(@child, :term, 10s) is not :exited(0) { panic("the server didn't stop cleanly") }
}
