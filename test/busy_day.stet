// Runs the built server while its timetable keeps being replaced, on a real disk and with loads
// that take real time.
import file_changes
import file_details
import io
import tasks
import ./server { Server, Setup, launch, own_port, start }

const airports = "code,handling_minutes\nLHR,45\nJFK,60\nSFO,30\n"
const year_of_flights = 1_800_000

fn flights(first_status: Str, extra_count: Int) -> Text {
  var text = """
    flight,from,to,departs,arrives,max_bag_kg,status
    BA1,LHR,JFK,2040-05-01T08:00Z,2040-05-01T15:00Z,32,{first_status}
    BA3,LHR,JFK,2040-05-01T10:00Z,2040-05-01T17:00Z,32,scheduled

    """
  for i in 0..extra_count {
    day = "2040-06-{(1 + i % 30).zero_pad(2)}"
    text.add("X{i},SFO,JFK,{day}T08:00Z,{day}T14:00Z,32,scheduled\n")
  }

  text
}

fn is_on_first_flight(server: Server) -> Bool {
  reply = server.ask("ROUTE a 20 LHR JFK")
  if not reply.contains("\nFLIGHT BA3 ") { panic("the reply is from neither timetable") }
  reply.contains("\nFLIGHT BA1 ")
}

// Checks that the cancellation shows within `limit` from now, and then stays.
fn check_cancellation(server: Server, limit: Duration) {
  began = Clock.monotonic()
  var has_shown = false
  while Clock.monotonic() - began < limit + 2s {
    is_due = Clock.monotonic() - began >= limit
    if not is_on_first_flight(server) {
      has_shown = true
    } else if has_shown {
      panic("the server went back to an older timetable")
    } else if is_due {
      panic("the cancellation didn't show within {limit}")
    }

    _ = tasks.sleep(50ms)
  }
}

// Nothing ever writes to the pipe, so a server that read it would take up no more updates.
fn replace_flights_with_pipe() {
  file_details.make_pipe("pipe", mode: 0x180)  // Its owner may read and write.
  io.rename("pipe", "flights.csv")
  _ = tasks.sleep(3s)
  io.remove("flights.csv")
}

// The flights come through a pipe, so that the first load lasts until after the signal.
fn hang_up_during_first_load() {
  io.save("airports.csv", airports)
  file_details.make_pipe("flights.csv", mode: 0x180)
  var server = launch(Setup { port: own_port() })
  {
    pipe = file_changes.create("flights.csv")  // This waits for the server to open it.
    server.hang_up()
    file_changes.write_from(pipe, 0, writer => writer.add(flights("scheduled", 0)))
  }

  server.wait_until_listening()
  server.stop()
  io.remove("flights.csv")
}

fn run_busy_day(extra_count: Int, every: Duration, begins_with_pipe: Bool = false) {
  io.save("airports.csv", airports)
  io.save("flights.csv", flights("scheduled", extra_count), durable: false)
  cancelled = flights("cancelled", extra_count)
  began = Clock.monotonic()
  server = start(Setup { port: own_port() })

  // Before it loads a large timetable, the server waits to see whether a second rename is coming.
  wait_before_load = if extra_count == year_of_flights { 250ms } else { 0ms }
  load_time = Clock.monotonic() - began - wait_before_load

  if not is_on_first_flight(server) { panic("the first flight wasn't offered") }
  if begins_with_pipe { replace_flights_with_pipe() }
  io.save("flights.csv", cancelled, durable: false)
  tasks.cancel_when(
    () => check_cancellation(server, 3s + load_time * 2),
    () => while tasks.sleep(every) is :woke {
      io.save("flights.csv", cancelled, durable: false) catch _ {
        if not tasks.is_canceled() { panic("a copy wasn't saved") }
      }
    },
  )
  server.stop()
}

fn main() {
  hang_up_during_first_load()
  run_busy_day(0, every: 100ms)
  run_busy_day(0, every: 1s, begins_with_pipe: true)
  run_busy_day(year_of_flights, every: 2s)
}
