// Runs the built server while strace slows each sync of its bookings. A scene can't show this,
// since its slow disk holds up the timetable's feed too.
import exec
import io
import settings
import tasks
import time
import ./server { Server, Setup, start }

const header = "flight,from,to,departs,arrives,max_bag_kg,status,bag_places\n"

// The command that runs a program with each of its syncs slowed.
fn strace(sync_time: Duration) -> List<Text> {
  command = "strace -D -f -qq -o /dev/null --seccomp-bpf -e trace=fdatasync"
  delay = "inject=fdatasync:delay_exit={sync_time.micros()}"
  "{command} -e {delay}".words().map(word => Text(word))
}

fn can_trace() -> Bool {
  words = strace(1ms) + ["true"]
  :started(child) = exec.start(exec.any_program(words[0], words[1..])) else return false
  exec.wait_for_end(child) is :exited(0)
}

fn with_slow_server(
  folder: Path,
  sync_time: Duration,
  airports: Str,
  flights: Str,
  scenario: fn(Server) fails io.Error,
) {
  io.make_folders(folder)
  io.save("{folder}/airports.csv", airports)
  io.save("{folder}/flights.csv", flights)
  server = start(Setup { folder, keeps_bookings: true, run_under: strace(sync_time) })
  scenario(server)
  server.stop()
}

fn pause(time: Duration) { _ = tasks.sleep(time) }

// Renames both files into place, `gap` apart. Returns false if a busy machine took them further
// apart than the 40 ms that NOTES.md allows, so that the server can't be blamed for mixing them.
fn update(folder: Path, airports: Str, flights: Str, gap: Duration) -> Bool {
  io.save("{folder}/airports.new", airports, durable: false)
  io.save("{folder}/flights.new", flights, durable: false)
  began = Clock.monotonic()
  io.rename("{folder}/airports.new", "{folder}/airports.csv", durable: false)
  pause(gap)
  io.rename("{folder}/flights.new", "{folder}/flights.csv", durable: false)
  Clock.monotonic() - began <= 40ms
}

fn airports_with(handling: Int) -> Text {
  "code,handling_minutes\nLHR,45\nJFK,{handling}\nSFO,30\n"
}

fn flights_with(number: Str, departs: Str, arrives: Str) -> Text {
  first = "BA1,LHR,JFK,2040-05-01T08:00Z,2040-05-01T15:00Z,32,scheduled,\n"
  "{header}{first}{number},JFK,SFO,2040-05-01T{departs}Z,2040-05-01T{arrives}Z,32,scheduled,\n"
}

// Each timetable has a route to SFO, but no later airports leave time for its connection. It's the
// `offset` from the server's own checks that decides whether a sync comes at a bad time.
fn book_between_two_updates(folder: Path, offset: Duration) {
  (airports, flights) = (airports_with(60), flights_with("AA1", "16:00", "22:00"))
  with_slow_server(folder, 250ms, airports, flights, server => {
    pause(500ms + offset)
    (was_in_time, _, replies) = tasks.all(
      () => {
        _ = update(folder, airports_with(90), flights_with("AA2", "16:30", "22:30"), 0ms)
        pause(315ms)
        update(folder, airports_with(120), flights_with("AA3", "17:00", "23:00"), 30ms)
      },
      () => {
        pause(80ms)
        if not server.ask("BOOK a T1 20 LHR JFK").contains(" BA1 ") { panic("T1 wasn't booked") }
      },
      () => List.filled_by(70, _ => {
        pause(50ms)
        server.ask("ROUTE b 20 LHR SFO")
      }),
    )

    if was_in_time and not replies.all(text => text.contains(" BA1 ") and text.contains(" AA")) {
      panic("a bag got no route, though every timetable has one")
    }

    if not replies[replies.size - 1].contains(" AA3 ") { panic("the last update wasn't used") }
  })
}

// A reply gives away both files' numbers, in its deadline and its flight.
fn numbered_files(number: Int) -> (Text, Text) {
  flight = "F{number},JFK,SFO,2040-05-01T23:59Z,2040-05-02T06:00Z,32,scheduled,\n"
  (airports_with(number), header + flight)
}

fn numbers_in(reply: Str) -> (Int, Int) {
  [_, _, "SEND", _, _, deadline, "FLIGHT", flight, ..] =
    reply.words().list() else panic("a bag got no route")
  handling = (time.parse("2040-05-01T23:59:00Z") else panic("that's a time"))
    - (time.parse(deadline.replace("Z", ":00Z")) else panic("a deadline isn't a time"))
  (handling.seconds() / 60, flight.trim_prefix("F").to_int() else panic("a flight has no number"))
}

data Update { made_at: MonotonicTime, was_in_time: Bool }

// A desk books without a pause, while updates come about five times a second. Every reply has to be
// from one timetable, which is recent.
fn book_through_a_busy_day(folder: Path, sync_time: Duration) {
  (airports, flights) = numbered_files(0)
  with_slow_server(folder, sync_time, airports, flights, server => {
    ends = Clock.monotonic() + 15s
    var updates: List<Update> = [Update { made_at: Clock.monotonic(), was_in_time: true }]
    (_, replies) = tasks.all(
      () => while Clock.monotonic() < ends {
        pause(130ms + 1ms * Random.below(100))
        (next_airports, next_flights) = numbered_files(updates.size)
        was_in_time = update(folder, next_airports, next_flights, 30ms)
        updates.push(Update { made_at: Clock.monotonic(), was_in_time })
      },
      () => {
        var heard = List<(MonotonicTime, Text)>()
        while Clock.monotonic() < ends {
          heard.push((Clock.monotonic(), server.ask("BOOK {heard.size} T1 20 JFK SFO")))
        }

        heard
      },
    )

    for (asked_at, reply) in replies {
      (of_airports, of_flights) = numbers_in(reply)
      if of_airports != of_flights and updates[of_airports].was_in_time {
        panic("airports {of_airports} were used with flights {of_flights}")
      }

      if updates.get(of_flights + 1) is some(next) and asked_at - next.made_at > 3s {
        panic("with syncs of {sync_time}, an update wasn't used within 3 s")
      }
    }
  })
}

fn main() {
  if not can_trace() {
    skip_file = settings.path("SKIP_FILE") else panic("SKIP_FILE isn't set")
    return io.save(skip_file, "strace can't be run here")
  }

  tasks.each_index(10, i => book_between_two_updates("case-{i}", 10ms * i))
  _ = tasks.map([100, 125, 250, 400, 1500], ms => book_through_a_busy_day("day-{ms}", 1ms * ms))
}
