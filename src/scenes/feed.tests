// Updates the timetable's files as an operator's feed would, and listens to the replies meanwhile.
import io
import tasks
import server/scenarios { main_host, reload_config, wait, write_file }
import ./setup { ask }
import ./timetables { plain_flights }

pub const reload_limit = 3s  // A load takes no time in a scene.
pub const flights_header: Text = plain_flights.cut('\n').0

pub fn june_flight(number: Int) -> Text {
  "\nX{number},SFO,JFK,2040-06-01T08:00Z,2040-06-01T14:00Z,32,scheduled"
}

pub fn rename_into_place(path: Path, contents: Str) {
  main_host().run_function(() => io.save(path, contents, durable: false))
}

// This takes 50 ms.
pub fn send_sighup() { reload_config([]) }

pub fn repeat_for(time: Duration, every: Duration, action: fn(Int)) {
  for turn in 0..time.ms() / every.ms() {
    action(turn)
    wait(every)
  }
}

// Writes the header, and then five rows a second.
pub fn write_june_flights_in_place(time: Duration) {
  var written = copy flights_header
  repeat_for(time, 200ms, turn => {
    write_file("flights.csv", written)
    written.add(june_flight(turn))
  })
}

pub data Heard { asked_at: MonotonicTime, text: Text }

shared port Progress = Updates { finish, are_finished }

type Updates { is_finished: Bool = false }

fn Updates.finish(edit self) { @is_finished = true }

fn Updates.are_finished(self) -> Bool { @is_finished }

// Asks about a bag for JFK ten times a second, for as long as `updates` runs.
pub fn replies_during(updates: concurrent fn()) -> List<Heard> {
  var replies = List<Heard>()
  with Progress = Updates {} {
    _ = tasks.all(
      () => while not Progress.are_finished() {
        replies.push(Heard { asked_at: Clock.monotonic(), text: ask("ROUTE a 20 LHR JFK") })
      },
      () => {
        updates()
        Progress.finish()
      },
    )
  }

  replies
}
