// Runs the built server while its timetable keeps being replaced, on a real disk and with loads
// that take real time.
import exec
import file_changes
import file_details
import io
import net
import settings
import tasks

const airports = "code,handling_minutes\nLHR,45\nJFK,60\nSFO,30\n"
const year_of_flights = 1_800_000

fn flights(first_status: Str, extra_count: Int) -> Text {
  var text = """
    flight,from,to,departs,arrives,max_bag_kg,status
    BA1,LHR,JFK,2040-05-01T08:00Z,2040-05-01T15:00Z,32,{first_status}
    BA3,LHR,JFK,2040-05-01T10:00Z,2040-05-01T17:00Z,32,scheduled

    """
  for i in 0..extra_count {
    day = "2040-06-{(1 + i % 30).zero_pad(2)}"
    text.add("X{i},SFO,JFK,{day}T08:00Z,{day}T14:00Z,32,scheduled\n")
  }

  text
}

fn is_on_first_flight(scanner: net.Socket) -> Bool {
  :sent = Udp.write(scanner, "ROUTE a 20 LHR JFK") else panic("the request wasn't sent")
  var bytes = List<u8>()
  :ok(_, _) = tasks.limit_waits(20s, () => Udp.receive(scanner, edit bytes, 8_192))
    else panic("there was no reply")
  if not bytes.contains("\nFLIGHT BA3 ") { panic("the reply is from neither timetable") }
  bytes.contains("\nFLIGHT BA1 ")
}

// Checks that the cancellation shows within `limit` from now, and then stays.
fn check_cancellation(scanner: net.Socket, limit: Duration) {
  began = Clock.monotonic()
  var has_shown = false
  while Clock.monotonic() - began < limit + 2s {
    is_due = Clock.monotonic() - began >= limit
    if not is_on_first_flight(scanner) {
      has_shown = true
    } else if has_shown {
      panic("the server went back to an older timetable")
    } else if is_due {
      panic("the cancellation didn't show within {limit}")
    }

    _ = tasks.sleep(50ms)
  }
}

// Nothing ever writes to the pipe, so a server that read it would take up no more updates.
fn replace_flights_with_pipe() {
  file_details.make_pipe("pipe", mode: 0x180)  // Its owner may read and write.
  io.rename("pipe", "flights.csv")
  _ = tasks.sleep(3s)
  io.remove("flights.csv")
}

fn start_server(port: net.Port) -> exec.Child {
  program = Env.get("PROGRAM") else panic("PROGRAM isn't set")
  command = exec.any_program(program, [
    "--listen",
    "127.0.0.1:{port}",
    "--airports",
    "airports.csv",
    "--flights",
    "flights.csv",
  ])
  :started(server) = exec.start(command, exec.Start { output: :pipe, error: :inherit })
    else panic("the server didn't start")
  server
}

// The flights come through a pipe, so that the first load lasts until after the signal.
fn hang_up_during_first_load(port: net.Port) {
  io.save("airports.csv", airports)
  file_details.make_pipe("flights.csv", mode: 0x180)
  server = start_server(port)
  {
    pipe = file_changes.create("flights.csv")  // This waits for the server to open it.
    :done = Exec.signal(server, :hup, false) else panic("SIGHUP wasn't sent")
    file_changes.write_from(pipe, 0, writer => writer.add(flights("scheduled", 0)))
  }

  if Exec.stream(server, :output)?.next() is none { panic("SIGHUP ended the server") }
  if exec.stop(server, :term, 10s) is not :exited(0) { panic("the server didn't stop cleanly") }
  io.remove("flights.csv")
}

fn run_busy_day(port: net.Port, extra_count: Int, every: Duration, begins_with_pipe: Bool = false) {
  io.save("airports.csv", airports)
  io.save("flights.csv", flights("scheduled", extra_count), durable: false)
  cancelled = flights("cancelled", extra_count)
  began = Clock.monotonic()
  server = start_server(port)
  if Exec.stream(server, :output)?.next() is none { panic("the server didn't start") }

  // Before it loads a large timetable, the server waits to see whether a second rename is coming.
  wait_before_load = if extra_count == year_of_flights { 250ms } else { 0ms }
  load_time = Clock.monotonic() - began - wait_before_load

  :ok(scanner) = Udp.connect("127.0.0.1", port) else panic("there's no socket")
  if not is_on_first_flight(scanner) { panic("the first flight wasn't offered") }
  if begins_with_pipe { replace_flights_with_pipe() }
  io.save("flights.csv", cancelled, durable: false)
  tasks.cancel_when(
    () => check_cancellation(scanner, 3s + load_time * 2),
    () => while tasks.sleep(every) is :woke {
      io.save("flights.csv", cancelled, durable: false) catch _ {
        if not tasks.is_canceled() { panic("a copy wasn't saved") }
      }
    },
  )
  if exec.stop(server, :term, 10s) is not :exited(0) { panic("the server didn't stop cleanly") }
}

fn main() {
  port = settings.port("PORT") else panic("PORT isn't set")
  hang_up_during_first_load(port)
  run_busy_day(port, 0, every: 100ms)
  run_busy_day(port, 0, every: 1s, begins_with_pipe: true)
  run_busy_day(port, year_of_flights, every: 2s)
}
