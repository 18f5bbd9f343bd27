// What keeps the server from starting, and how it stops.
import server/scenarios {
  DiskFault, checkpoint, read_file, run_command, send_sigterm, set_disk_fault, start_command, wait,
  write_file,
}
import ./setup { with_bookings, with_server, without_bookings, without_starting }
import ./timetables { airports, four_flights, plain_flights }

with scenarios

test "the server doesn't start on a bad timetable" {
  without_starting(plain_flights, () => {
    write_file("airports.csv", "{airports}LHR,5\n")
    ended = run_command(without_bookings)
    expect ended.exit_code == 2
    expect ended.stderr == "stray-bags: --airports: line 5: airport LHR is listed twice\n"
  })
}

test "the server doesn't start on bookings that it can't read, and leaves them alone" {
  paths = each("kept", "kept/bookings.0 kept/bookings.1").words().list()
  without_starting(four_flights, paths.map(path => (path, "something else".bytes)), () => {
    ended = run_command(with_bookings)
    expect ended.exit_code == 2 and ended.stderr.starts_with("stray-bags: --bookings: ")
    for path in paths { expect read_file(path) == "something else" }
  })
}

test "if --bookings names a file, the server says so and leaves it alone" {
  without_starting(four_flights, [("keep/held.txt", "held")], () => {
    ended = run_command("{without_bookings} --bookings keep/held.txt")
    expect ended.exit_code == 2 and read_file("keep/held.txt") == "held"
    expect ended.stderr == "stray-bags: --bookings: keep/held.txt isn't a folder\n"
  })
}

fn expect_blamed(path: Str) {
  ended = run_command("{without_bookings} --bookings {path}")
  message = ended.stderr.lines().last() else ""
  expect ended.exit_code == 2 and message.starts_with("stray-bags: --bookings: {path} ")
  expect not message.contains("\"bookings\"")
}

test "whatever keeps the bookings from being opened, the message blames the path that was given" {
  (path, obstacles) = each<(Str, Str)>(
    ("keep/it", "keep/it"),
    ("keep/it/", "keep/it"),
    ("keep/it/below", "keep/it"),
    ("keep/it", "keep/it/bookings.0 keep/it/bookings.1"),
    ("keep/it", "keep/it/bookings.0/other"),
    ("keep/it", "keep/it/bookings.1/other"),
  )
  files = obstacles.words().map(name => (name, "something else".bytes))
  without_starting(four_flights, files, () => expect_blamed(path))
}

test "the path is blamed too if the disk fails, or another server has the bookings" {
  without_starting(four_flights, () => {
    if each<DiskFault?>(:full, :error, none) is some(fault) {
      set_disk_fault(fault, checks_next_run: false)
    } else {
      _ = start_command("{without_bookings.replace("8090", "8091")} --bookings keep/it")
      wait(1s)
    }

    expect_blamed("keep/it")
  })
}

test "SIGTERM stops the server" {
  with_server(plain_flights, without_bookings, () => {
    since = checkpoint()
    send_sigterm()
    expect since.exit_codes() == [0]
  })
}
