// These tests run the real main on a simulated network and clock.
import file_details
import random
import server/scenarios {
  checkpoint, main_host, move_clock, read_file, reload_config, remove_file, wait, write_file,
  run_command, send_sigterm,
}
import ./bookings { Bookings }
import ./scenes/setup {
  ask, connect, minute_of, set_clock, with_server, without_bookings, without_starting,
}
import ./scenes/timetables { airports, plain_flights }

with scenarios

test "a scanner is told the flights, the loading deadline and a fallback" {
  with_server(plain_flights, without_bookings, () => {
    expect ask("ROUTE a 23 LHR SFO") == """
      REPLY a
      SEND SFO LOAD-BY 2040-05-01T07:15Z
      FLIGHT BA1 LHR 2040-05-01T08:00Z JFK 2040-05-01T15:00Z
      FLIGHT AA5 JFK 2040-05-01T16:00Z SFO 2040-05-01T22:00Z
      FALLBACK SEND SFO LOAD-BY 2040-05-01T09:15Z
      FLIGHT BA3 LHR 2040-05-01T10:00Z JFK 2040-05-01T17:00Z
      FLIGHT AA7 JFK 2040-05-01T18:00Z SFO 2040-05-02T00:00Z
      END

      """
  })
}

test "if the next flight is too late, the fallback is a later stop, a hold or nothing" {
  with_server(plain_flights, without_bookings, () => {
    visit = "ROUTE a 20 LHR JFK@2040-05-01T16:00Z"
    expect ask("{visit} SFO").starts_with("REPLY a\nSEND JFK ")
    expect ask("{visit} SFO").contains("\nFALLBACK SEND SFO ")
    expect ask("{visit} LHR").ends_with("\nFALLBACK HOLD LHR\nEND\n")
    expect ask(visit).ends_with("\nFALLBACK NO-ROUTE\nEND\n")
  })
}

test "a heavy bag waits for an aircraft that can take it" {
  with_server(plain_flights, without_bookings, () => {
    expect ask("ROUTE a 23.1 LHR SFO").contains("FLIGHT AA7 ")
    expect ask("ROUTE b 32.1 LHR SFO") == "REPLY b\nNO-ROUTE\nEND\n"
  })
}

test "a bag isn't sent part of the way to an owner whom it can't catch" {
  with_server(plain_flights, without_bookings, () => {
    expect ask("ROUTE a 20 LHR SFO@2040-05-01T21:00Z") == "REPLY a\nNO-ROUTE\nEND\n"
  })
}

test "a flight isn't offered once its deadline has passed, even by seconds" {
  with_server(plain_flights, without_bookings, () => {
    set_clock("2040-05-01T07:15Z", -30s)
    expect ask("ROUTE a 20 LHR JFK").contains("FLIGHT BA1 ")
    move_clock(31s)
    expect not ask("ROUTE b 20 LHR JFK").contains("FLIGHT BA1 ")
  })
}

test "scanners that ask at once each get their own reply" {
  with_server(plain_flights, without_bookings, () => {
    stops = ["LHR", "JFK", "SFO"]
    for stop in stops { connect(stop) }

    expected = stops.map(stop => ask("ROUTE {stop} 20 LHR {stop}"))
    replies = simulate(only: [], () => {
      tasks.map(stops, stop => ask("ROUTE {stop} 20 LHR {stop}", scanner: stop))
    })

    expect replies == expected
  })
}

test "a bag is held where its owner is, until they leave" {
  with_server(plain_flights, without_bookings, () => {
    set_clock("2040-05-01T06:00Z", -30s)
    expect ask("ROUTE a 20 LHR LHR@2040-05-01T06:01Z") == "REPLY a\nHOLD LHR\nEND\n"
    set_clock("2040-05-01T06:01Z", -30s)
    expect ask("ROUTE b 20 LHR LHR@2040-05-01T06:01Z") == "REPLY b\nNO-ROUTE\nEND\n"
  })
}

test "a bad request is told what's wrong with it" {
  with_server(plain_flights, without_bookings, () => {
    for (fields, reason) in [
      ("20 LHR", "bad-request"),
      ("heavy LHR JFK", "bad-weight"),
      ("20 LHR J.K", "bad-airport"),
      ("20 LHR CDG", "unknown-airport CDG"),
      ("20 LHR JFK@noon", "bad-time"),
      ("20 LHR JFK SFO", "stops-out-of-order"),
    ] {
      expect ask("ROUTE a {fields}") == "REPLY a\nERROR {reason}\nEND\n"
    }
  })
}

test "a datagram that isn't a request gets no reply" {
  with_server(plain_flights, without_bookings, () => {
    expect ask("REPLY a\nERROR bad-request\nEND\n") == ""
    expect ask("\0") == ""
    expect ask("ROUTE a 20 LHR LHR") == "REPLY a\nHOLD LHR\nEND\n"
  })
}

test "whatever bytes replace part of a request, the reply is whole" (
  at: u8,
  size: u8,
  noise: [u8],
  now: Minute,
) {
  good = "ROUTE a 23.5 LHR JFK@2040-05-01T16:00Z LHR@2040-05-01T20:00+01:00 SFO".bytes
  start = "ROUTE a ".size + at % (good.size - "ROUTE a".size)
  end = min(start + size % 8, good.size)
  datagram = concat([good[..start], noise, good[end..]])
  asked = request.parse(datagram) else panic("it's a request")
  text =
    desk.answer(timetable_csv.parse(airports, plain_flights), Bookings.new(), true, asked, now).text
  expect text.starts_with("REPLY a\n") and text.ends_with("\nEND\n")
}

const first_flight_cancelled: Text =
  plain_flights.replace("15:00Z,32,scheduled", "15:00Z,32,cancelled")

test "a cancellation is taken up while the server runs" {
  with_server(plain_flights, without_bookings, () => {
    expect ask("ROUTE a 20 LHR JFK").contains("FLIGHT BA1 ")
    write_file("flights.csv", first_flight_cancelled)
    wait(3s)
    text = ask("ROUTE b 20 LHR JFK")
    expect text.contains("FLIGHT BA3 ") and not text.contains("FLIGHT BA1 ")
  })
}

test "a bad edit leaves the last good timetable in use, until it's mended" {
  with_server(plain_flights, without_bookings, () => {
    before = ask("ROUTE a 20 LHR SFO")
    reload_config([("flights.csv", "{first_flight_cancelled}\nBA9,LHR")])
    wait(3s)
    expect ask("ROUTE a 20 LHR SFO") == before
    reload_config([("flights.csv", first_flight_cancelled)])
    expect not ask("ROUTE a 20 LHR SFO").contains("FLIGHT BA1 ")
  })
}

test "scanners that ask during a reload get the old answer or the new one, and never a mix" {
  with_server(plain_flights, without_bookings, () => {
    question = "ROUTE a 20 LHR SFO"
    for i in 0..3 { connect("scanner-{i}") }

    before = ask(question)
    (replies, _) = simulate(
      only: [],
      () => tasks.all(
        () => tasks.map_index(3, i => ask(question, scanner: "scanner-{i}")),
        () => reload_config([("flights.csv", first_flight_cancelled)]),
      ),
    )
    wait(3s)
    after = ask(question)
    expect after != before and replies.all(text => text == before or text == after)
  })
}

const on_first_flight = """
  REPLY a
  SEND JFK LOAD-BY 2040-05-01T07:15Z
  FLIGHT BA1 LHR 2040-05-01T08:00Z JFK 2040-05-01T15:00Z
  FALLBACK SEND JFK LOAD-BY 2040-05-01T09:15Z
  FLIGHT BA3 LHR 2040-05-01T10:00Z JFK 2040-05-01T17:00Z
  END

  """

const on_second_flight = """
  REPLY a
  SEND JFK LOAD-BY 2040-05-01T09:15Z
  FLIGHT BA3 LHR 2040-05-01T10:00Z JFK 2040-05-01T17:00Z
  FALLBACK NO-ROUTE
  END

  """

const reload_limit = 3s  // A load takes no time in a scene.
const flights_header: Text = plain_flights.cut('\n').0

fn june_flight(number: Int) -> Text {
  "\nX{number},SFO,JFK,2040-06-01T08:00Z,2040-06-01T14:00Z,32,scheduled"
}

fn rename_into_place(path: Path, contents: Str) {
  main_host().run_function(() => io.save(path, contents, durable: false))
}

fn repeat_for(time: Duration, every: Duration, action: fn(Int)) {
  for turn in 0..time.ms() / every.ms() {
    action(turn)
    wait(every)
  }
}

data Heard { asked_at: MonotonicTime, text: Text }

shared port Progress = Updates { finish, are_finished }

type Updates { is_finished: Bool = false }

fn Updates.finish(edit self) { @is_finished = true }

fn Updates.are_finished(self) -> Bool { @is_finished }

// Asks about a bag for JFK ten times a second, for as long as `updates` runs.
fn replies_during(updates: concurrent fn()) -> List<Heard> {
  var replies = List<Heard>()
  with Progress = Updates {} {
    _ = tasks.all(
      () => while not Progress.are_finished() {
        replies.push(Heard { asked_at: Clock.monotonic(), text: ask("ROUTE a 20 LHR JFK") })
      },
      () => {
        updates()
        Progress.finish()
      },
    )
  }

  replies
}

// The reply has to change just once, and within the limit of when `updates` begins.
fn expect_change(before: Str, after: Str, updates: concurrent fn()) {
  began = Clock.monotonic()
  replies = replies_during(updates)
  changed = replies.find_where(heard => heard.text != before) else panic("the reply never changed")
  expect replies[changed].asked_at - began <= reload_limit
  for heard in replies[changed..] { expect heard.text == after }
}

fn expect_no_change(text: Str, updates: concurrent fn()) {
  replies = replies_during(updates)
  expect not replies.is_empty()
  for heard in replies { expect heard.text == text }
}

fn keep_renaming(path: Path, contents: Str, every: Duration) {
  repeat_for(10s, every, _ => rename_into_place(path, contents))
}

test "a cancellation shows while copies of the flights keep coming" {
  with_server(plain_flights, without_bookings, () => {
    expect_change(on_first_flight, on_second_flight, () => {
      keep_renaming("flights.csv", first_flight_cancelled, 1s)
    })
  })
}

test "a cancellation shows while different flights come five times a second" {
  with_server(plain_flights, without_bookings, () => {
    expect_change(on_first_flight, on_second_flight, () => {
      repeat_for(10s, 200ms, turn => {
        rename_into_place("flights.csv", first_flight_cancelled + june_flight(turn))
      })
    })
  })
}

test "a new handling time shows while copies of the airports keep coming" {
  with_server(plain_flights, without_bookings, () => {
    expect_change(on_first_flight, on_first_flight.replace(":15Z", ":10Z"), () => {
      keep_renaming("airports.csv", airports.replace("LHR,45", "LHR,50"), 500ms)
    })
  })
}

test "a run of bad copies is logged, and doesn't delay the good ones after it" {
  with_server(plain_flights, without_bookings, () => {
    expect_change(on_first_flight, on_second_flight, () => {
      keep_renaming("flights.csv", first_flight_cancelled, 1s)
    })

    since = checkpoint()
    expect_no_change(
      on_second_flight,
      () => keep_renaming("flights.csv", "{plain_flights}\nBA9,LHR", 1s),
    )
    expect since.was_logged("line 6")
    expect_change(
      on_second_flight,
      on_first_flight,
      () => keep_renaming("flights.csv", plain_flights, 1s),
    )
  })
}

// Writes the header, and then five rows a second.
fn write_june_flights_in_place(time: Duration) {
  var written = copy flights_header
  repeat_for(time, 200ms, turn => {
    write_file("flights.csv", written)
    written.add(june_flight(turn))
  })
}

test "flights that are written in place aren't used until the writing stops" {
  with_server(plain_flights, without_bookings, () => {
    expect_no_change(on_first_flight, () => write_june_flights_in_place(10s))
    written = read_file("flights.csv") else panic("it was just written")
    expect_change(on_first_flight, on_second_flight, () => {
      write_file("flights.csv", written + first_flight_cancelled.trim_prefix(flights_header))
      wait(6s)
    })
  })
}

// "cancelled" is as long as "scheduled", and `cp -p` sets the time after it has written.
test "a cancellation that's written in place shows, though the file keeps its size and its time" {
  with_server(plain_flights, without_bookings, () => {
    expect_change(on_first_flight, on_second_flight, () => {
      main_host().run_function(() => {
        before = io.stat("flights.csv") else panic("it's there")
        io.open_to_write("flights.csv").write_at(0, first_flight_cancelled)
        file_details.set_times("flights.csv", before.modified, before.modified)
        expect io.stat("flights.csv") == before
      })

      wait(4s)
    })
  })
}

test "a new file that's still being written isn't taken for a renamed one" {
  with_server(plain_flights, without_bookings, () => {
    expect_no_change(on_first_flight, () => {
      remove_file("flights.csv")
      write_june_flights_in_place(5s)
    })
  })
}

test "a write in place just after a run of renames isn't used, or logged as a bad timetable" {
  with_server(plain_flights, without_bookings, () => {
    since = checkpoint()
    expect_no_change(on_first_flight, () => {
      repeat_for(
        2s + 200ms * each(0..6),
        200ms,
        _ => rename_into_place("flights.csv", plain_flights),
      )
      cut_row = each("", "\nBA9,LHR")
      var written = copy flights_header
      repeat_for(4s, 800ms, turn => {
        written.add(june_flight(turn))
        write_file("flights.csv", written + cut_row)
      })
    })

    expect not since.was_logged("--flights: line")
  })
}

test "a write in place that's given up for a rename is never used" {
  with_server(plain_flights, without_bookings, () => {
    expect_no_change(on_first_flight, () => {
      write_june_flights_in_place(2s + 200ms * each(0..6))
      rename_into_place("flights.csv", plain_flights)
      wait(4s)
    })
  })
}

test "on a quiet day, two files that are renamed within a second are taken up together" {
  with_server(plain_flights, without_bookings, () => {
    expect_change(on_first_flight, on_second_flight.replace(":15Z", ":10Z"), () => {
      rename_into_place("airports.csv", airports.replace("LHR,45", "LHR,50"))
      wait(each(100ms, 500ms, 950ms))
      rename_into_place("flights.csv", first_flight_cancelled)
      wait(4s)
    })
  })
}

test "a cancellation that was seen isn't lost to a bad copy just after it" {
  with_server(plain_flights, without_bookings, () => {
    if each(false, true) {
      remove_file("flights.csv")
      wait(2s)
    }

    expect_change(on_first_flight, on_second_flight, () => {
      rename_into_place("flights.csv", first_flight_cancelled)
      wait(300ms)
      rename_into_place("flights.csv", "{plain_flights}\nBA9,LHR")
      wait(4s)
    })
  })
}

test "a cancellation that was seen isn't lost if SIGHUP finds a bad copy, or none" {
  with_server(plain_flights, without_bookings, () => {
    expect_change(on_first_flight, on_second_flight, () => {
      rename_into_place("flights.csv", first_flight_cancelled)
      wait(300ms)
      if each(true, false) {
        rename_into_place("flights.csv", "{plain_flights}\nBA9,LHR")
      } else {
        // `remove_file` would also empty the file that the server has open.
        main_host().run_function(() => io.remove("flights.csv"))
      }

      send_sighup()
      wait(4s)
    })
  })
}

test "a file that's missing or isn't text is logged once, and taken up when it's mended" {
  with_server(plain_flights, without_bookings, () => {
    since = checkpoint()
    expect_no_change(on_first_flight, () => {
      if each(true, false) { remove_file("flights.csv") } else { write_file("flights.csv", [0xff]) }
      wait(5s)
    })

    expect since.log_lines().count(line => line.contains("reload: failed")) == 1
    expect_change(on_first_flight, on_second_flight, () => {
      rename_into_place("flights.csv", first_flight_cancelled)
      wait(4s)
    })
  })
}

test "a file that shrinks by more than half is used, with a warning" {
  with_server(plain_flights, without_bookings, () => {
    since = checkpoint()
    reload_config([("flights.csv", flights_header)])
    expect ask("ROUTE a 20 LHR JFK") == "REPLY a\nNO-ROUTE\nEND\n"
    expect since.was_logged("Was it truncated?")
  })
}

// This takes 50 ms.
fn send_sighup() { reload_config([]) }

// Changes both files, and leaves time for that to show. A reply from half of the change would be
// neither `on_first_flight` nor `after_both_change`.
fn change_both_files(between_renames: fn()) {
  rename_into_place("airports.csv", airports.replace("LHR,45", "LHR,50"))
  between_renames()
  rename_into_place("flights.csv", first_flight_cancelled)
  wait(4s)
}

const after_both_change: Text = on_second_flight.replace(":15Z", ":10Z")

test "after a run of renames ends with SIGHUP, two files are still taken up together" {
  with_server(plain_flights, without_bookings, () => {
    repeat_for(2s + 200ms * each(0..6), 200ms, _ => rename_into_place("flights.csv", plain_flights))
    send_sighup()
    wait(5s)
    expect_change(on_first_flight, after_both_change, () => change_both_files(() => wait(500ms)))
  })
}

test "after a run of renames ends with a file missing, two files are still taken up together" {
  with_server(plain_flights, without_bookings, () => {
    repeat_for(2s + 200ms * each(0..6), 200ms, _ => rename_into_place("flights.csv", plain_flights))
    remove_file("airports.csv")
    wait(5s)
    expect_change(on_first_flight, after_both_change, () => change_both_files(() => wait(500ms)))
  })
}

test "a SIGHUP between the renames of one update doesn't use half of it" {
  with_server(plain_flights, without_bookings, () => {
    wait(20ms * each(0..5))
    expect_change(on_first_flight, after_both_change, () => {
      _ = tasks.all(
        () => change_both_files(() => wait(20ms)),
        () => {
          wait(10ms)
          send_sighup()
        },
      )
    })
  })
}

test "SIGHUP takes up an update that's still settling at once, and all of it" {
  with_server(plain_flights, without_bookings, () => {
    rename_into_place("airports.csv", airports.replace("LHR,45", "LHR,50"))
    wait(each(0ms, 300ms))
    rename_into_place("flights.csv", first_flight_cancelled)
    wait(each(0ms, 300ms))
    send_sighup()
    wait(100ms)
    expect ask("ROUTE a 20 LHR JFK") == after_both_change
  })
}

test "SIGHUP takes up a write in place at once, whenever the last of it came" {
  with_server(plain_flights, without_bookings, () => {
    write_file("flights.csv", flights_header)
    wait(300ms + 20ms * each(0..5))
    reload_config([("flights.csv", first_flight_cancelled)])
    expect ask("ROUTE a 20 LHR JFK") == on_second_flight
  })
}

type Update =
  | rename_flights
  | rename_airports
  | rename_both
  | rename_bad_flights
  | rewrite_flights_in_place

// One kind of update, made over and over for some seconds. SIGHUP may follow each one.
data Burst { update: Update, pause_tenths: u8, seconds: u8, sends_sighup: Bool = false }
type Day = List<Burst> where it.size <= 4

// What the files held from some moment. Each copy has a number, which a reply gives away: the
// flights' is in the flight number, and the airports' is the handling time.
data Edition { since: MonotonicTime, airports: Int = 0, flights: Int = 0, is_good: Bool = true }

fn numbered_airports(number: Int) -> Text { airports.replace("LHR,45", "LHR,{number}") }

fn numbered_flights(number: Int) -> Text {
  "{flights_header}\nF{number},LHR,JFK,2040-05-09T08:00Z,2040-05-09T15:00Z,32,scheduled"
}

fn Edition.gives(self, text: Str) -> Bool {
  departs = minute_of("2040-05-09T08:00Z")
  deadline = minute.format(departs - @airports)
  @is_good and text.contains("LOAD-BY {deadline}\nFLIGHT F{@flights} ")
}

shared port Editions = History { add, all }

type History { editions: List<Edition> }

fn History.add(edit self, edition: Edition) { @editions.push(edition) }

fn History.all(self) -> List<Edition> { copy @editions }

fn make_update(update: Update) {
  history = Editions.all()
  number = history.size
  var next = copy history[number - 1]
  match update {
    :rename_flights => {
      rename_into_place("flights.csv", numbered_flights(number))
      next = Edition { ..next, flights: number, is_good: true }
    }
    :rename_airports => {
      rename_into_place("airports.csv", numbered_airports(number))
      next.airports = number
    }
    :rename_both => {
      rename_into_place("airports.csv", numbered_airports(number))
      wait(10ms)
      rename_into_place("flights.csv", numbered_flights(number))
      next = Edition { ..next, airports: number, flights: number, is_good: true }
    }
    :rename_bad_flights => {
      rename_into_place("flights.csv", "{numbered_flights(number)}\nBA9,LHR")
      next = Edition { ..next, flights: number, is_good: false }
    }
    :rewrite_flights_in_place => {
      Editions.add(Edition { ..next, since: Clock.monotonic(), is_good: false })
      write_june_flights_in_place(1400ms)
      write_file("flights.csv", numbered_flights(number))
      next = Edition { ..next, flights: number, is_good: true }
    }
  }

  Editions.add(Edition { ..next, since: Clock.monotonic() })
}

// Returns the latest edition that's been out for the limit, with only good ones during that time.
fn oldest_allowed(history: [Edition], now: MonotonicTime) -> Size {
  var oldest: Size = 0
  for index, edition in history {
    due = edition.since + reload_limit
    if due <= now and history[index..].all(later => later.is_good or later.since > due) {
      oldest = index
    }
  }

  oldest
}

fn check_day(bursts: [Burst]) {
  with_server(plain_flights, without_bookings, () => {
    reload_config([("airports.csv", numbered_airports(0)), ("flights.csv", numbered_flights(0))])
    with Editions = History { editions: [Edition { since: Clock.monotonic() }] } {
      replies = replies_during(() => {
        for burst in bursts {
          ends = Clock.monotonic() + 1s * (5 - Int(burst.seconds % 5))
          while Clock.monotonic() < ends {
            make_update(burst.update)
            if burst.sends_sighup { send_sighup() }
            wait(100ms * (1 + burst.pause_tenths % 25))
          }
        }

        wait(reload_limit + 1s)
      })

      history = Editions.all()
      var newest_used: Size = 0
      for heard in replies {
        used = history.find_where(edition => edition.gives(heard.text))
          else panic("no good timetable gives {heard.text}")
        expect used >= newest_used
        expect used >= oldest_allowed(history, heard.asked_at)
        newest_used = used
      }
    }
  })
}

test "on any day, each reply is from one good timetable, which is recent and never an older one" (
  bursts: Day,
) {
  set_time_limit(180s)
  check_day(bursts)
}

test "a write in place that has ended isn't held up by renames after it" {
  check_day([
    Burst { update: :rewrite_flights_in_place, pause_tenths: 10, seconds: 0 },
    Burst { update: :rename_flights, pause_tenths: 0, seconds: 0 },
  ])
}

// Makes updates about as fast as NOTES.md allows, while the machine keeps being frozen.
fn update_while_frozen(count: Int, seed: Int, longest_freeze: Duration) {
  var rng = random.new(seed), thaws_at = Clock.monotonic()
  for number in 1..=count {
    for step in 0..4 {
      if Clock.monotonic() > thaws_at and rng.below(3) == 0 {
        freeze = 1ms * (1 + rng.below(longest_freeze.ms()))
        main_host().pause(freeze)
        thaws_at = Clock.monotonic() + freeze
      }

      if step == 3 { rename_into_place("airports.csv", numbered_airports(number)) }
      wait(if step == 3 { 33ms } else { 40ms + 1ms * rng.below(10) })
    }

    rename_into_place("flights.csv", numbered_flights(number))
  }
}

test "however the server is held up, no reply mixes two timetables" {
  set_time_limit(120s)
  (seed, longest_freeze) = (each(0..8), each(40ms, 100ms, 250ms, 800ms))
  with_server(plain_flights, without_bookings, () => {
    reload_config([("airports.csv", numbered_airports(0)), ("flights.csv", numbered_flights(0))])
    editions =
      List.filled_by(101, n => Edition { since: Clock.monotonic(), airports: n, flights: n })
    for heard in replies_during(() => update_while_frozen(100, seed, longest_freeze)) {
      expect editions.any(edition => edition.gives(heard.text))
    }
  })
}

test "the server doesn't start on a bad timetable" {
  without_starting(plain_flights, () => {
    write_file("airports.csv", "{airports}LHR,5\n")
    ended = run_command(without_bookings)
    expect ended.exit_code == 2
    expect ended.stderr == "stray-bags: --airports: line 5: airport LHR is listed twice\n"
  })
}

test "SIGTERM stops the server" {
  with_server(plain_flights, without_bookings, () => {
    since = checkpoint()
    send_sigterm()
    expect since.exit_codes() == [0]
  })
}
