// The server takes up a new timetable while it runs. The tests go from good updates to bad ones,
// writes in place, updates to both files and SIGHUP.
import file_details
import io
import tasks
import server/scenarios {
  checkpoint, main_host, read_file, reload_config, remove_file, set_disk_fault, wait, write_file,
}
import ./feed {
  flights_header, june_flight, reload_limit, rename_into_place, repeat_for, replies_during,
  send_sighup, write_june_flights_in_place,
}
import ./setup { ask, connect, told, with_server, without_bookings }
import ./timetables { airports, fallback_no_route, four_flights, late_to_jfk, plain_flights }

with scenarios

const first_flight_cancelled: Text =
  plain_flights.replace("15:00Z,32,scheduled", "15:00Z,32,cancelled")

const on_first_flight = """
  REPLY a
  SEND JFK LOAD-BY 2040-05-01T07:15Z
  FLIGHT BA1 LHR 2040-05-01T08:00Z JFK 2040-05-01T15:00Z
  FALLBACK SEND JFK LOAD-BY 2040-05-01T09:15Z
  FLIGHT BA3 LHR 2040-05-01T10:00Z JFK 2040-05-01T17:00Z
  END

  """

const on_second_flight = """
  REPLY a
  SEND JFK LOAD-BY 2040-05-01T09:15Z
  FLIGHT BA3 LHR 2040-05-01T10:00Z JFK 2040-05-01T17:00Z
  FALLBACK NO-ROUTE
  END

  """

// The reply has to change just once, and within the limit of when `updates` begins.
fn expect_change(before: Str, after: Str, updates: concurrent fn()) {
  began = Clock.monotonic()
  replies = replies_during(updates)
  changed = replies.find_where(heard => heard.text != before) else panic("the reply never changed")
  expect replies[changed].asked_at - began <= reload_limit
  for heard in replies[changed..] { expect heard.text == after }
}

fn expect_no_change(text: Str, updates: concurrent fn()) {
  replies = replies_during(updates)
  expect not replies.is_empty()
  for heard in replies { expect heard.text == text }
}

fn keep_renaming(path: Path, contents: Str, every: Duration) {
  repeat_for(10s, every, _ => rename_into_place(path, contents))
}

// Good updates.

test "a cancellation is taken up while the server runs" {
  with_server(plain_flights, without_bookings, () => {
    expect ask("ROUTE a 20 LHR JFK").contains("FLIGHT BA1 ")
    write_file("flights.csv", first_flight_cancelled)
    wait(3s)
    text = ask("ROUTE b 20 LHR JFK")
    expect text.contains("FLIGHT BA3 ") and not text.contains("FLIGHT BA1 ")
  })
}

test "scanners that ask during a reload get the old answer or the new one, and never a mix" {
  with_server(plain_flights, without_bookings, () => {
    question = "ROUTE a 20 LHR SFO"
    for i in 0..3 { connect("scanner-{i}") }

    before = ask(question)
    (replies, _) = simulate(
      only: [],
      () => tasks.all(
        () => tasks.map_index(3, i => ask(question, scanner: "scanner-{i}")),
        () => reload_config([("flights.csv", first_flight_cancelled)]),
      ),
    )
    wait(3s)
    after = ask(question)
    expect after != before and replies.all(text => text == before or text == after)
  })
}

test "a cancellation shows while copies of the flights keep coming" {
  with_server(plain_flights, without_bookings, () => {
    expect_change(on_first_flight, on_second_flight, () => {
      keep_renaming("flights.csv", first_flight_cancelled, 1s)
    })
  })
}

test "a cancellation shows while different flights come five times a second" {
  with_server(plain_flights, without_bookings, () => {
    expect_change(on_first_flight, on_second_flight, () => {
      repeat_for(10s, 200ms, turn => {
        rename_into_place("flights.csv", first_flight_cancelled + june_flight(turn))
      })
    })
  })
}

test "a new handling time shows while copies of the airports keep coming" {
  with_server(plain_flights, without_bookings, () => {
    expect_change(on_first_flight, on_first_flight.replace(":15Z", ":10Z"), () => {
      keep_renaming("airports.csv", airports.replace("LHR,45", "LHR,50"), 500ms)
    })
  })
}

test "a cancellation still shows within 3 seconds while desks keep a slow disk busy" {
  with_server(four_flights, () => {
    for i in 0..8 { connect("desk-{i}") }

    set_disk_fault(:slow(each(30ms, 100ms)))
    began = Clock.monotonic()
    write_file("flights.csv", four_flights.replace("15:00Z,32,scheduled", "15:00Z,32,cancelled"))
    _ = tasks.map_index(
      8,
      i => while Clock.monotonic() - began < 6s {
        is_due = Clock.monotonic() - began >= 3s
        id = (Clock.monotonic() - began).micros()
        text = told("BOOK {id} T{i} 20 LHR JFK", scanner: "desk-{i}")
        if is_due { expect text == late_to_jfk + fallback_no_route }
      },
    )

    expect told("STRANDED b") == ""
  })
}

// Bad and missing files.

test "a bad edit leaves the last good timetable in use, until it's mended" {
  with_server(plain_flights, without_bookings, () => {
    before = ask("ROUTE a 20 LHR SFO")
    reload_config([("flights.csv", "{first_flight_cancelled}\nBA9,LHR")])
    wait(3s)
    expect ask("ROUTE a 20 LHR SFO") == before
    reload_config([("flights.csv", first_flight_cancelled)])
    expect not ask("ROUTE a 20 LHR SFO").contains("FLIGHT BA1 ")
  })
}

test "a run of bad copies is logged, and doesn't delay the good ones after it" {
  with_server(plain_flights, without_bookings, () => {
    expect_change(on_first_flight, on_second_flight, () => {
      keep_renaming("flights.csv", first_flight_cancelled, 1s)
    })

    since = checkpoint()
    expect_no_change(
      on_second_flight,
      () => keep_renaming("flights.csv", "{plain_flights}\nBA9,LHR", 1s),
    )
    expect since.was_logged("line 6")
    expect_change(
      on_second_flight,
      on_first_flight,
      () => keep_renaming("flights.csv", plain_flights, 1s),
    )
  })
}

test "a cancellation that was seen isn't lost to a bad copy just after it" {
  with_server(plain_flights, without_bookings, () => {
    if each(false, true) {
      remove_file("flights.csv")
      wait(2s)
    }

    expect_change(on_first_flight, on_second_flight, () => {
      rename_into_place("flights.csv", first_flight_cancelled)
      wait(300ms)
      rename_into_place("flights.csv", "{plain_flights}\nBA9,LHR")
      wait(4s)
    })
  })
}

test "a file that's missing or isn't text is logged once, and taken up when it's mended" {
  with_server(plain_flights, without_bookings, () => {
    since = checkpoint()
    expect_no_change(on_first_flight, () => {
      if each(true, false) { remove_file("flights.csv") } else { write_file("flights.csv", [0xff]) }
      wait(5s)
    })

    expect since.log_lines().count(line => line.contains("reload: failed")) == 1
    expect_change(on_first_flight, on_second_flight, () => {
      rename_into_place("flights.csv", first_flight_cancelled)
      wait(4s)
    })
  })
}

test "a file that shrinks by more than half is used, with a warning" {
  with_server(plain_flights, without_bookings, () => {
    since = checkpoint()
    reload_config([("flights.csv", flights_header)])
    expect ask("ROUTE a 20 LHR JFK") == "REPLY a\nNO-ROUTE\nEND\n"
    expect since.was_logged("Was it truncated?")
  })
}

// Writes in place.

test "flights that are written in place aren't used until the writing stops" {
  with_server(plain_flights, without_bookings, () => {
    expect_no_change(on_first_flight, () => write_june_flights_in_place(10s))
    written = read_file("flights.csv") else panic("it was just written")
    expect_change(on_first_flight, on_second_flight, () => {
      write_file("flights.csv", written + first_flight_cancelled.trim_prefix(flights_header))
      wait(6s)
    })
  })
}

// "cancelled" is as long as "scheduled", and `cp -p` sets the time after it has written.
test "a cancellation that's written in place shows, though the file keeps its size and its time" {
  with_server(plain_flights, without_bookings, () => {
    expect_change(on_first_flight, on_second_flight, () => {
      main_host().run_function(() => {
        before = io.stat("flights.csv") else panic("it's there")
        io.open_to_write("flights.csv").write_at(0, first_flight_cancelled)
        file_details.set_times("flights.csv", before.modified, before.modified)
        expect io.stat("flights.csv") == before
      })

      wait(4s)
    })
  })
}

test "a new file that's still being written isn't taken for a renamed one" {
  with_server(plain_flights, without_bookings, () => {
    expect_no_change(on_first_flight, () => {
      remove_file("flights.csv")
      write_june_flights_in_place(5s)
    })
  })
}

test "a write in place just after a run of renames isn't used, or logged as a bad timetable" {
  with_server(plain_flights, without_bookings, () => {
    since = checkpoint()
    expect_no_change(on_first_flight, () => {
      repeat_for(
        2s + 200ms * each(0..6),
        200ms,
        _ => rename_into_place("flights.csv", plain_flights),
      )
      cut_row = each("", "\nBA9,LHR")
      var written = copy flights_header
      repeat_for(4s, 800ms, turn => {
        written.add(june_flight(turn))
        write_file("flights.csv", written + cut_row)
      })
    })

    expect not since.was_logged("--flights: line")
  })
}

test "a write in place that's given up for a rename is never used" {
  with_server(plain_flights, without_bookings, () => {
    expect_no_change(on_first_flight, () => {
      write_june_flights_in_place(2s + 200ms * each(0..6))
      rename_into_place("flights.csv", plain_flights)
      wait(4s)
    })
  })
}

// Updates to both files.

// Changes both files, and leaves time for that to show. A reply from half of the change would be
// neither `on_first_flight` nor `after_both_change`.
fn change_both_files(between_renames: fn()) {
  rename_into_place("airports.csv", airports.replace("LHR,45", "LHR,50"))
  between_renames()
  rename_into_place("flights.csv", first_flight_cancelled)
  wait(4s)
}

const after_both_change: Text = on_second_flight.replace(":15Z", ":10Z")

test "on a quiet day, two files that are renamed within a second are taken up together" {
  with_server(plain_flights, without_bookings, () => {
    expect_change(on_first_flight, on_second_flight.replace(":15Z", ":10Z"), () => {
      rename_into_place("airports.csv", airports.replace("LHR,45", "LHR,50"))
      wait(each(100ms, 500ms, 950ms))
      rename_into_place("flights.csv", first_flight_cancelled)
      wait(4s)
    })
  })
}

test "after a run of renames ends with a file missing, two files are still taken up together" {
  with_server(plain_flights, without_bookings, () => {
    repeat_for(2s + 200ms * each(0..6), 200ms, _ => rename_into_place("flights.csv", plain_flights))
    remove_file("airports.csv")
    wait(5s)
    expect_change(on_first_flight, after_both_change, () => change_both_files(() => wait(500ms)))
  })
}

// SIGHUP.

test "a cancellation that was seen isn't lost if SIGHUP finds a bad copy, or none" {
  with_server(plain_flights, without_bookings, () => {
    expect_change(on_first_flight, on_second_flight, () => {
      rename_into_place("flights.csv", first_flight_cancelled)
      wait(300ms)
      if each(true, false) {
        rename_into_place("flights.csv", "{plain_flights}\nBA9,LHR")
      } else {
        // `remove_file` would also empty the file that the server has open.
        main_host().run_function(() => io.remove("flights.csv"))
      }

      send_sighup()
      wait(4s)
    })
  })
}

test "after a run of renames ends with SIGHUP, two files are still taken up together" {
  with_server(plain_flights, without_bookings, () => {
    repeat_for(2s + 200ms * each(0..6), 200ms, _ => rename_into_place("flights.csv", plain_flights))
    send_sighup()
    wait(5s)
    expect_change(on_first_flight, after_both_change, () => change_both_files(() => wait(500ms)))
  })
}

test "a SIGHUP between the renames of one update doesn't use half of it" {
  with_server(plain_flights, without_bookings, () => {
    wait(20ms * each(0..5))
    expect_change(on_first_flight, after_both_change, () => {
      _ = tasks.all(
        () => change_both_files(() => wait(20ms)),
        () => {
          wait(10ms)
          send_sighup()
        },
      )
    })
  })
}

test "SIGHUP takes up an update that's still settling at once, and all of it" {
  with_server(plain_flights, without_bookings, () => {
    rename_into_place("airports.csv", airports.replace("LHR,45", "LHR,50"))
    wait(each(0ms, 300ms))
    rename_into_place("flights.csv", first_flight_cancelled)
    wait(each(0ms, 300ms))
    send_sighup()
    wait(100ms)
    expect ask("ROUTE a 20 LHR JFK") == after_both_change
  })
}

test "SIGHUP takes up a write in place at once, whenever the last of it came" {
  with_server(plain_flights, without_bookings, () => {
    write_file("flights.csv", flights_header)
    wait(300ms + 20ms * each(0..5))
    reload_config([("flights.csv", first_flight_cancelled)])
    expect ask("ROUTE a 20 LHR JFK") == on_second_flight
  })
}
