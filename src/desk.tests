// These tests run the real main, with its bookings on a simulated disk.
import server/scenarios {
  DiskFault, checkpoint, move_clock, read_file, run_command, set_disk_fault, start, start_command,
  wait, write_file,
}
import tasks
import ./minute
import ./samples { log_without_fallbacks, log_without_receipts }
import ./scenes/setup {
  Shutdown, ask, bookings_in, connect, minute_of, restart_after, set_clock, told, use_flights,
  with_bookings, with_server, without_bookings, without_starting,
}
import ./scenes/timetables {
  aa5, aa7, airports, ba1, ba3, ba3_or_ba5, ba5, early_to_jfk, early_to_sfo, error_no_fallback,
  error_scan_again, fallback_no_route, five_flights, four_flights, jfk_flights,
  jfk_flights_with_ba1_at, last_to_jfk, late_to_jfk, late_to_sfo, on_aa5, on_aa7, on_ba1, on_ba3,
  plain_flights,
}

with scenarios

// Leaves T1 on BA1 and AA5, T2 on BA1, and T3 on BA3 and AA7.
fn book_three_bags() {
  for _ in 0..2 {
    expect told("BOOK a T1 20 LHR SFO") == "{early_to_sfo}FALLBACK {late_to_sfo}"
  }

  expect told("ROUTE b 20 LHR SFO") == late_to_sfo + fallback_no_route
  expect told("ROUTE c 20 LHR JFK") == "{early_to_jfk}FALLBACK {late_to_jfk}"
  expect told("BOOK d T2 25 LHR JFK@2040-05-01T16:00Z") == early_to_jfk + fallback_no_route
  expect told("BOOK e T3 20 LHR JFK@2040-05-01T16:00Z") == "NO-ROUTE\n"
  expect told("BOOK f T3 20 LHR SFO") == late_to_sfo + fallback_no_route
  expect told("BOOK g T3 20 LHR XXX") == "ERROR unknown-airport XXX\n"
  expect told("BOOK h T_4 20 LHR SFO") == "ERROR bad-tag\n"
}

fn release_first_and_third_bags() {
  for _ in 0..2 { expect told("RELEASE o T1") == "RELEASED T1\n" }

  expect told("ROUTE p 20 LHR SFO") == early_to_sfo + fallback_no_route
  expect told("BOOK q T3 20 SFO SFO") == "HOLD SFO\n"
  expect told("ROUTE r 20 LHR SFO") == "{early_to_sfo}FALLBACK {late_to_sfo}"
}

test "booked bags take their places, and give them back, however the server is restarted" {
  with_server(four_flights, () => {
    shutdown = each(Shutdown.all)
    book_three_bags()
    restart_after(shutdown)
    expect told("ROUTE i 20 LHR SFO") == "NO-ROUTE\n"
    expect told("ROUTE j 20 LHR JFK") == late_to_jfk + fallback_no_route
    expect ask("STRANDED k") == "REPLY k\nEND\n"
    release_first_and_third_bags()
    restart_after(shutdown)
    expect told("ROUTE r 20 LHR SFO") == "{early_to_sfo}FALLBACK {late_to_sfo}"
  })
}

test "bags are stranded by a cancellation or a lost place, until the timetable is put right" {
  with_server(four_flights, () => {
    book_three_bags()
    restart_after(each(Shutdown.all))
    use_flights(
      four_flights
        .replace("22:00Z,32,scheduled", "22:00Z,32,cancelled")
        .replace("scheduled,2", "scheduled,1")
    )
    expect ask("STRANDED l") == """
      REPLY l
      BAG T1 AA5 JFK 2040-05-01T16:00Z cancelled
      BAG T2 BA1 LHR 2040-05-01T08:00Z no-room
      END

      """
    expect told("STRANDED m T1") == "BAG T2 {on_ba1} no-room\n"
    use_flights(four_flights)
    expect told("STRANDED n") == ""
  })
}

test "bags are stranded by a delay, a lower limit, a new time or slower handling" {
  with_server(four_flights, () => {
    book_three_bags()
    restart_after(:kill)
    for (before, after, lines) in [
      ("15:00Z", "16:00Z", "BAG T1 {on_aa5} too-late\nBAG T2 {on_ba1} too-late\n"),
      ("15:00Z,32", "15:00Z,23", "BAG T2 {on_ba1} too-heavy\n"),
      ("10:00Z", "10:05Z", "BAG T3 {on_ba3} gone\n"),
      ("JFK,60", "JFK,61", "BAG T1 {on_aa5} too-late\nBAG T3 {on_aa7} too-late\n"),
    ] {
      use_flights(four_flights.replace(before, after), airports.replace(before, after))
      expect told("STRANDED a") == lines
      use_flights(four_flights)
      expect told("STRANDED b") == ""
    }
  })
}

test "bookings keep their flights when the airports and the flights are listed in another order" {
  with_server(four_flights, () => {
    book_three_bags()
    earlier = "bag_places\nX1,CDG,SFO,2040-05-01T01:00Z,2040-05-01T02:00Z,32,scheduled,1"
    reordered = "code,handling_minutes\nCDG,5\nSFO,30\nLHR,45\nJFK,60\n"
    use_flights(four_flights.replace("bag_places", earlier), reordered)
    expect told("ROUTE a 20 CDG SFO").contains("FLIGHT X1 ")
    expect told("ROUTE b 20 LHR SFO") == "NO-ROUTE\n"
    expect told("STRANDED c") == ""
  })
}

test "a long list of stranded bags is read 30 at a time" {
  with_server(four_flights, () => {
    book_three_bags()
    release_first_and_third_bags()
    var lines: List<Text> = ["BAG T2 {on_ba1} cancelled\n"]
    for number in 1..=31 {
      tag = "U{number.zero_pad(2)}"
      route = if number == 1 { early_to_jfk } else { late_to_jfk }
      expect told("BOOK a {tag} 20 LHR JFK").starts_with(route)
      lines.push("BAG {tag} {if number == 1 { on_ba1 } else { on_ba3 }} cancelled\n")
    }

    use_flights(
      four_flights
        .replace("15:00Z,32,scheduled", "15:00Z,32,cancelled")
        .replace("17:00Z,32,scheduled", "17:00Z,32,cancelled")
    )
    expect told("STRANDED s") == lines[..30].join("") + "MORE\n"
    expect told("STRANDED t U29") == lines[30..].join("")
  })
}

test "a booking outlasts its flights by 48 hours, to the second, and a restart doesn't bring it back" {
  with_server(four_flights, () => {
    expect told("BOOK a T1 20 LHR SFO").starts_with(early_to_sfo)
    use_flights(four_flights.replace("BA1,", "BA2,"))
    set_clock("2040-05-01T22:00Z", 48h - 2s)
    expect told("STRANDED b") == "BAG T1 {on_ba1} gone\n"
    move_clock(2s)
    expect told("STRANDED c") == ""
    restart_after(:kill)
    expect told("STRANDED d") == ""
  })
}

test "a bag that's told NO-ROUTE loses its earlier booking" {
  with_server(four_flights, () => {
    expect told("BOOK a T1 20 LHR SFO").starts_with(early_to_sfo)
    expect told("BOOK b T1 33 LHR SFO") == "NO-ROUTE\n"
    expect told("ROUTE c 20 LHR SFO").starts_with(early_to_sfo)
  })
}

test "a route that's too long for a reply isn't booked, and the earlier booking stays" {
  with_server(four_flights, () => {
    var more_airports = copy airports, more_flights = copy four_flights
    first = minute_of("2040-05-01T08:00Z")
    for i in 0..200 {
      times = "{minute.format(first + i)},{minute.format(first + i + 1)}"
      more_airports.add("A{i},0\n")
      if i > 0 {
        more_flights.add("\nF{i},A{i - 1},A{i},{times},32,scheduled,1")
      }
    }

    use_flights(more_flights, more_airports)
    expect told("BOOK a T1 20 LHR SFO").starts_with(early_to_sfo)
    expect told("BOOK b T1 20 A0 A199") == "ERROR route-too-long\n"
    expect told("ROUTE c 20 LHR SFO").starts_with(late_to_sfo)
    expect told("ROUTE d 20 A0 A1").contains("FLIGHT F1 ")
  })
}

test "a request about bookings is told what's wrong with it" {
  with_server(four_flights, () => {
    for (datagram, reason) in [
      ("BOOK a", "bad-request"),
      ("BOOK a 20 LHR SFO", "bad-request"),
      ("BOOK a T_1 20 LHR", "bad-request"),
      ("BOOK a T_1 heavy LHR SFO", "bad-tag"),
      ("BOOK a T1 heavy LHR SFO", "bad-weight"),
      ("MISSED u", "bad-request"),
      ("MISSED u T5 T6", "bad-request"),
      ("MISSED u T_5", "bad-tag"),
      ("RELEASE a", "bad-request"),
      ("RELEASE a T1 T2", "bad-request"),
      ("RELEASE a é", "bad-tag"),
      ("STRANDED a T1 T2", "bad-request"),
      ("STRANDED a T_1", "bad-tag"),
    ] {
      expect told(datagram) == "ERROR {reason}\n"
    }

    longest = "x".repeat(64)
    expect told("RELEASE a {longest}") == "RELEASED {longest}\n"
    expect told("RELEASE a {longest}x") == "ERROR bad-tag\n"
    for datagram in ["BOOK", "MISSED", "RELEASE a_ T1", "RELEASED T1", "STRANDED"] {
      expect ask(datagram) == ""
    }
  })
}

test "without --bookings nothing is booked, but a flight with no places is still passed over" {
  with_server(four_flights, without_bookings, () => {
    for datagram in ["BOOK u T1 20 LHR SFO", "RELEASE v T1", "RELEASE v", "STRANDED w"] {
      expect told(datagram) == "ERROR no-bookings\n"
    }

    for datagram in ["MISSED u T5", "MISSED u"] { expect told(datagram) == "ERROR no-bookings\n" }

    use_flights(four_flights.replace("scheduled,2", "scheduled,0"))
    expect told("ROUTE x 20 LHR JFK") == late_to_jfk + fallback_no_route
    use_flights(four_flights.replace("scheduled,2", "scheduled,{each("-1", "1.5")}"))
    expect told("ROUTE y 20 LHR JFK") == late_to_jfk + fallback_no_route
  })
}

test "desks that book at once never share a place, even on a slow disk" {
  with_server(four_flights, () => {
    for i in 0..4 { connect("desk-{i}") }

    set_disk_fault(:slow(100ms))
    replies = simulate(only: [], () => {
      tasks.map_index(4, i => told("BOOK a T{i} 20 LHR SFO", scanner: "desk-{i}"))
    })

    expect replies.count(text => text.starts_with(early_to_sfo)) == 1
    expect replies.count(text => text.starts_with(late_to_sfo)) == 1
    expect replies.count(text => text == "NO-ROUTE\n") == 2
  })
}

test "a cancellation still shows within 3 seconds while desks keep a slow disk busy" {
  with_server(four_flights, () => {
    for i in 0..8 { connect("desk-{i}") }

    set_disk_fault(:slow(each(30ms, 100ms)))
    began = Clock.monotonic()
    write_file("flights.csv", four_flights.replace("15:00Z,32,scheduled", "15:00Z,32,cancelled"))
    _ = tasks.map_index(
      8,
      i => while Clock.monotonic() - began < 6s {
        is_due = Clock.monotonic() - began >= 3s
        id = (Clock.monotonic() - began).micros()
        text = told("BOOK {id} T{i} 20 LHR JFK", scanner: "desk-{i}")
        if is_due { expect text == late_to_jfk + fallback_no_route }
      },
    )

    expect told("STRANDED b") == ""
  })
}

test "a change that can't be saved isn't confirmed, and works once the disk does" {
  with_server(four_flights, () => {
    expect told("BOOK a T1 20 LHR SFO").starts_with(early_to_sfo)
    since = checkpoint()
    is_full = each(true, false)
    set_disk_fault(if is_full { :full } else { :error })

    // After a failed sync, a restart might still find the booking, so that gets no ERROR.
    refused = "REPLY b\nERROR not-saved\nEND\n"
    expect ask("BOOK b T2 20 LHR SFO") == if is_full { refused } else { "" }
    expect ask("RELEASE b T1") == refused
    expect since.was_logged("wasn't saved")
    expect told("ROUTE c 20 LHR SFO") == late_to_sfo + fallback_no_route
    set_disk_fault(:ok)
    wait(2s)
    expect told("BOOK b T2 20 LHR SFO") == late_to_sfo + fallback_no_route
    restart_after(:power_cut)
    expect told("ROUTE d 20 LHR SFO") == "NO-ROUTE\n"
  })
}

test "whatever fails, what was answered is kept, and what was refused isn't done" {
  with_server(four_flights, () => {
    expect told("BOOK a T1 20 LHR JFK").starts_with(early_to_jfk)
    expect told("BOOK a T2 20 JFK SFO").contains(aa5)

    // A datagram may come late, so these have their own sockets, and may be done in either order.
    for scanner in ["booker", "releaser"] { connect(scanner) }

    (booked, released) = simulate(() => {
      (ask("BOOK b T3 20 LHR JFK", "booker"), ask("RELEASE c T2", "releaser"))
    })

    wait(2s)
    expect told("RELEASE d T9") == "RELEASED T9\n"
    restart_after(:power_cut)
    is_booked = not told("ROUTE e 20 LHR JFK").contains(ba1)
    is_released = told("ROUTE f 20 JFK SFO").contains(aa5)
    if not booked.is_empty() { expect is_booked == booked.contains(ba1) }
    if not released.is_empty() { expect is_released == released.contains("RELEASED T2") }
  })
}

test "the server doesn't start on bookings that it can't read, and leaves them alone" {
  paths = each("kept", "kept/bookings.0 kept/bookings.1").words().list()
  without_starting(four_flights, paths.map(path => (path, "something else".bytes)), () => {
    ended = run_command(with_bookings)
    expect ended.exit_code == 2 and ended.stderr.starts_with("stray-bags: --bookings: ")
    for path in paths { expect read_file(path) == "something else" }
  })
}

// Leaves T1 on BA3 and AA7, and then T3 and T2 on BA3.
fn move_two_bags(shutdown: Shutdown) {
  expect told("BOOK a T1 20 LHR SFO") == "{early_to_sfo}FALLBACK {late_to_sfo}"
  for _ in 0..2 {
    expect ask("MISSED b T1") == """
      REPLY b
      SEND SFO LOAD-BY 2040-05-01T09:15Z
      FLIGHT BA3 LHR 2040-05-01T10:00Z JFK 2040-05-01T17:00Z
      FLIGHT AA7 JFK 2040-05-01T18:00Z SFO 2040-05-01T23:30Z
      END

      """
  }

  expect told("ROUTE c 20 LHR SFO") == "{early_to_sfo}FALLBACK {late_to_sfo}"
  expect told("BOOK d T2 20 LHR JFK@2040-05-01T18:00Z") == "{early_to_jfk}FALLBACK {late_to_jfk}"
  expect told("BOOK e T3 20 LHR JFK") == "{late_to_jfk}FALLBACK {last_to_jfk}"
  restart_after(shutdown)
  expect told("MISSED f T2") == late_to_jfk
  restart_after(shutdown)
  expect told("ROUTE g 20 LHR JFK") == "{early_to_jfk}FALLBACK {last_to_jfk}"
}

test "a moved bag gives up its route for its fallback, which is then its label" {
  with_server(five_flights, () => {
    move_two_bags(each(Shutdown.all))
    for (changed, lines) in [
      (five_flights.replace("scheduled,1", "cancelled,1"), ""),
      (five_flights.replace("scheduled,3", "scheduled,2"), "BAG T2 {on_ba3} no-room\n"),
      (
        five_flights.replace("17:00Z", "18:00Z"),
        "BAG T1 {on_aa7} too-late\nBAG T2 {on_ba3} too-late\n",
      ),
    ] {
      use_flights(changed)
      expect told("STRANDED h") == lines
      use_flights(five_flights)
    }
  })
}

test "a bag is moved onto the printed fallback of its latest BOOK, if that has flights" {
  with_server(five_flights, () => {
    move_two_bags(:kill)
    for tag in ["T1", "T2", "T3"] { expect told("RELEASE h {tag}") == "RELEASED {tag}\n" }

    leaving_jfk = "20 LHR JFK@2040-05-01T16:00Z"
    expect told("BOOK i T4 {leaving_jfk} SFO") == "{early_to_jfk}FALLBACK {late_to_sfo}"
    use_flights("{five_flights}\nUA9,LHR,SFO,2040-05-01T09:00Z,2040-05-01T20:00Z,32,scheduled,")
    expect told("MISSED j T4") == late_to_sfo
    expect told("STRANDED k") == ""
    use_flights(five_flights)

    expect told("BOOK l T4 20 LHR JFK") == "{early_to_jfk}FALLBACK {late_to_jfk}"
    expect told("MISSED m T4") == late_to_jfk
    expect told("RELEASE n T4") == "RELEASED T4\n"
    expect told("MISSED o T4") == error_no_fallback

    expect told("BOOK p T5 {leaving_jfk}") == early_to_jfk + fallback_no_route
    expect told("MISSED q T5") == error_no_fallback
    expect told("BOOK r T5 {leaving_jfk} LHR") == "{early_to_jfk}FALLBACK HOLD LHR\n"
    expect told("MISSED s T5") == error_no_fallback
    expect told("ROUTE t 20 LHR JFK").starts_with(late_to_jfk)
  })
}

test "a booking from before fallbacks were kept stays, and can't be moved" {
  with_server(five_flights, files: bookings_in(log_without_fallbacks()), () => {
    expect told("MISSED w T1") == error_no_fallback
    expect told("ROUTE x 20 LHR SFO").starts_with(late_to_sfo)
  })
}

test "a bag whose fallback has filled up or been cancelled keeps its route, until it works again" {
  with_server(five_flights, () => {
    expect told("BOOK a T1 20 LHR SFO").starts_with(early_to_sfo)
    for tag in ["T2", "T3"] {
      expect told("BOOK b {tag} 20 LHR SFO").starts_with(late_to_sfo)
    }

    expect told("MISSED c T1") == error_no_fallback
    expect told("RELEASE d T3") == "RELEASED T3\n"
    use_flights(five_flights.replace("scheduled,2", "cancelled,2"))
    expect told("MISSED e T1") == error_no_fallback
    use_flights(five_flights)
    expect told("ROUTE f 20 LHR SFO") == late_to_sfo + fallback_no_route

    // The reply has the times that were printed.
    use_flights(five_flights.replace("23:30Z", "23:45Z"))
    expect told("MISSED g T1") == late_to_sfo
  })
}

test "sending MISSED again doesn't cost a bag its turn for a place" {
  with_server(five_flights, () => {
    move_two_bags(:kill)
    use_flights(five_flights.replace("scheduled,3", "scheduled,2"))
    expect told("MISSED h T1") == late_to_sfo
    expect told("MISSED i T2") == error_no_fallback
    expect told("STRANDED j") == "BAG T2 {on_ba3} no-room\n"
  })
}

test "a move is confirmed until its deadline, and lasts until 48 hours after its own landing" {
  with_server(five_flights, () => {
    expect told("BOOK a T1 20 LHR SFO").starts_with(early_to_sfo)
    set_clock("2040-05-01T09:15Z", -1s)
    expect told("MISSED b T1") == late_to_sfo
    move_clock(2s)
    expect told("MISSED c T1") == error_no_fallback
    use_flights(five_flights.replace("BA3,", "BA4,"))
    set_clock("2040-05-01T23:30Z", 48h - 1s)
    expect told("STRANDED d") == "BAG T1 {on_ba3} gone\n"
    move_clock(2s)
    expect told("STRANDED e") == ""
  })
}

test "bags that are moved at once never share a place, even on a slow disk" {
  with_server(five_flights.replace("scheduled,1", "scheduled,4"), () => {
    for i in 0..4 {
      connect("desk-{i}")
      expect told("BOOK a T{i} 20 LHR SFO") == "{early_to_sfo}FALLBACK {late_to_sfo}"
    }

    set_disk_fault(:slow(100ms))
    replies = simulate(only: [], () => {
      tasks.map_index(4, i => told("MISSED b T{i}", scanner: "desk-{i}"))
    })

    expect replies.count(text => text == late_to_sfo) == 2
    expect replies.count(text => text == error_no_fallback) == 2
    expect told("STRANDED c") == ""
  })
}

test "a move that can't be saved isn't confirmed, and works once the disk does" {
  with_server(five_flights, () => {
    expect told("BOOK a T1 20 LHR SFO").starts_with(early_to_sfo)
    is_full = each(true, false)
    set_disk_fault(if is_full { :full } else { :error })
    expect ask("MISSED b T1") == if is_full { "REPLY b\nERROR not-saved\nEND\n" } else { "" }
    expect told("MISSED b T1") == "ERROR not-saved\n"
    expect told("ROUTE c 20 LHR SFO").starts_with(late_to_sfo)
    set_disk_fault(:ok)
    wait(2s)
    expect told("MISSED b T1") == late_to_sfo
    restart_after(:power_cut)
    set_disk_fault(:full, optional: true)  // Sending it again has nothing to save.
    expect told("MISSED b T1") == late_to_sfo
    expect told("ROUTE d 20 LHR SFO").starts_with(early_to_sfo)
  })
}

test "whatever fails, a bag is on its route or its fallback, and a move that was answered is kept" {
  with_server(four_flights, () => {
    expect told("BOOK a T1 20 LHR SFO").starts_with(early_to_sfo)
    connect("handler")
    reply = simulate(() => ask("MISSED b T1", "handler"))
    wait(2s)
    expect told("RELEASE c T9") == "RELEASED T9\n"
    restart_after(:power_cut)
    free = told("ROUTE d 20 LHR SFO")
    is_moved = free == early_to_sfo + fallback_no_route
    expect is_moved or free == late_to_sfo + fallback_no_route
    if not reply.is_empty() {
      expect reply == "REPLY b\n{if is_moved { late_to_sfo } else { "ERROR not-saved\n" }}END\n"
    }
  })
}

fn ba1_to_jfk(load_by: Str, departs: Str) -> Text {
  early_to_jfk.replace("07:15Z", "{load_by}Z").replace("08:00Z", "{departs}Z")
}

// Leaves T2 on BA3, and T1 on BA1, which now leaves at 08:05.
fn book_around_a_delay() {
  expect told("BOOK a T1 20 LHR JFK").starts_with(early_to_jfk)
  use_flights(jfk_flights_with_ba1_at("08:05"))
  expect told("BOOK b T2 20 LHR JFK") == ba3_or_ba5
  expect told("STRANDED c") == "BAG T1 {on_ba1} gone\n"
  expect told("BOOK d T1 20 LHR JFK").starts_with(ba1_to_jfk("07:20", "08:05"))
  expect told("STRANDED e") == ""
}

test "a bag keeps its place on a flight that's retimed by up to six hours" {
  with_server(jfk_flights, () => {
    book_around_a_delay()
    restart_after(:kill)
    for (time, route) in [
      ("02:05", late_to_jfk),
      ("14:05", late_to_jfk),
      ("02:04", ba1_to_jfk("01:19", "02:04")),
      ("14:06", ba1_to_jfk("13:21", "14:06")),
    ] {
      use_flights(jfk_flights_with_ba1_at(time))
      expect told("ROUTE f 20 LHR JFK").starts_with(route)
    }

    second_ba1 = "BA1,LHR,JFK,2040-05-01T09:00Z,2040-05-01T16:00Z,32,scheduled,1"
    use_flights("{jfk_flights_with_ba1_at("08:05")}\n{second_ba1}")
    expect told("ROUTE f 20 LHR JFK")
      .starts_with(ba1_to_jfk("08:15", "09:00").replace("15:00Z", "16:00Z"))
  })
}

test "a bag keeps its turn for a place on a retimed flight" {
  with_server(jfk_flights, () => {
    book_around_a_delay()
    use_flights(jfk_flights_with_ba1_at("08:10", places: 2))
    expect told("BOOK g T3 20 LHR JFK").starts_with(ba1_to_jfk("07:25", "08:10"))
    use_flights(jfk_flights_with_ba1_at("08:10"))
    expect told("STRANDED h") == """
      BAG T1 BA1 LHR 2040-05-01T08:05Z gone
      BAG T3 BA1 LHR 2040-05-01T08:10Z no-room

      """
    expect told("RELEASE i T1") == "RELEASED T1\n"
    expect told("STRANDED j") == ""
  })
}

const book_t1 = "BOOK k T1 20 LHR JFK"

// Leaves T1 on BA3, and BA1 with a free place.
fn book_behind_a_released_bag() {
  expect told("BOOK j T0 20 LHR JFK").starts_with(early_to_jfk)
  expect told(book_t1) == ba3_or_ba5
  expect told("RELEASE l T0") == "RELEASED T0\n"
}

test "a BOOK that's sent again gets its first reply, however the server is restarted" {
  with_server(jfk_flights, () => {
    book_behind_a_released_bag()
    expect told(book_t1) == ba3_or_ba5
    restart_after(each(Shutdown.all))
    set_disk_fault(:full, optional: true)  // Sending it again has nothing to save.
    expect told(book_t1) == ba3_or_ba5
    expect told(" BOOK  k\tT1 20 LHR JFK\n") == ba3_or_ba5
    use_flights(jfk_flights.replace("19:00Z,32,scheduled", "19:00Z,32,cancelled"))
    expect told(book_t1) == ba3_or_ba5
    expect told("ROUTE m 20 LHR JFK").starts_with(early_to_jfk)
  })
}

test "a BOOK that's sent again is refused while the bag is stranded, and once it has been moved" {
  with_server(jfk_flights, () => {
    book_behind_a_released_bag()
    use_flights(jfk_flights.replace("scheduled,3", "cancelled,3"))
    expect told(book_t1) == error_scan_again
    expect told("STRANDED n") == "BAG T1 {on_ba3} cancelled\n"
    use_flights(jfk_flights)
    expect told(book_t1) == ba3_or_ba5
    expect told("MISSED o T1") == last_to_jfk
    restart_after(each(Shutdown.all))
    expect told(book_t1) == error_scan_again
    expect told("MISSED p T1") == last_to_jfk
    expect told("BOOK k T1 21 LHR JFK").starts_with(early_to_jfk)
  })
}

test "a BOOK that's sent again keeps its turn for a place, and doesn't need its other stops" {
  with_server(jfk_flights_with_ba1_at("08:00", places: 2), () => {
    requests = ["T1", "T2"].map(tag => "BOOK a {tag} 20 LHR JFK@2040-05-02T00:00Z SFO")
    labels = requests.map(request => told(request))
    use_flights(jfk_flights, airports.replace("SFO,30\n", ""))
    expect told(requests[0]) == labels[0] and labels[0].starts_with(early_to_jfk)
    expect told(requests[1]) == error_scan_again
    expect told("STRANDED b") == "BAG T2 {on_ba1} no-room\n"
  })
}

test "a BOOK that's sent again is confirmed until its deadline, and is new once its booking ends" {
  with_server(jfk_flights, () => {
    book_behind_a_released_bag()
    set_clock("2040-05-01T09:15Z", -1s)
    expect told(book_t1) == ba3_or_ba5
    move_clock(2s)
    expect told(book_t1) == error_scan_again
    set_clock("2040-05-01T17:00Z", 48h - 1s)
    expect told(book_t1) == error_scan_again
    move_clock(2s)
    expect told(book_t1) == "NO-ROUTE\n"
  })
}

test "a BOOK is new if its id or any word differs, or it didn't make the tag's present booking" {
  with_server(jfk_flights, () => {
    book_behind_a_released_bag()
    other = each("BOOK K T1 20 LHR JFK", "BOOK k T1 20.0 LHR JFK", "RELEASE k T1")
    expect told(other)
      .starts_with(if other.starts_with("BOOK") { early_to_jfk } else { "RELEASED" })
    expect told(book_t1).starts_with(early_to_jfk)
  })
}

test "a booking from before receipts were kept stays, and any BOOK for it is new" {
  with_server(jfk_flights, files: bookings_in(log_without_receipts()), () => {
    expect told("ROUTE a 20 LHR JFK") == ba3_or_ba5
    expect told("MISSED b T1") == late_to_jfk
    expect told(book_t1) == "{early_to_jfk}FALLBACK {late_to_jfk}"
  })
}

test "copies of one BOOK that are sent at once all get one label, while a place is freed" {
  with_server(jfk_flights, () => {
    expect told("BOOK j T0 20 LHR JFK").starts_with(early_to_jfk)
    for i in 0..4 { connect("desk-{i}") }

    set_disk_fault(:slow(100ms))
    (labels, _) = simulate(only: [], () => {
      tasks.all(
        () => tasks.map_index(4, i => told(book_t1, scanner: "desk-{i}")),
        () => told("RELEASE l T0"),
      )
    })

    expect labels.all(label => label == labels[0])
    expect told("ROUTE m 20 LHR JFK").starts_with(early_to_jfk) == (labels[0] == ba3_or_ba5)
  })
}

const misspelt_names: List<Text> = [
  "Bag_Places", "bag-places", "bagplaces", " bag_places", "bag_places ",
]

test "the server doesn't start on a misspelt bag_places, and names the column" {
  name = each(misspelt_names)
  without_starting(jfk_flights.replace("bag_places", name), () => {
    run = start_command(each(without_bookings, with_bookings))
    wait(1s)
    expect run.exit_code() == 2 and run.stderr().contains("\"{name}\"")
  })
}

test "a reload with a misspelt bag_places is refused, so the limits stay" {
  with_server(jfk_flights, () => {
    (name, since) = (each(misspelt_names), checkpoint())
    use_flights(jfk_flights.replace("bag_places", name))
    expect told("BOOK a T1 20 LHR JFK").starts_with(early_to_jfk)
    expect told("BOOK b T2 20 LHR JFK") == ba3_or_ba5
    expect since.log_lines().any(line => line.contains("failed") and line.contains("\"{name}\""))
  })
}

test "each load of flights with no bag_places logs a warning, if bookings are kept" {
  are_kept = each(true, false)
  unlimited = jfk_flights.replace("bag_places", "places")
  without_starting(unlimited, () => {
    since = checkpoint()
    start((if are_kept { with_bookings } else { without_bookings }).words().map(word => Text(word)))
    wait(1s)
    connect("scanner")
    if are_kept {
      for tag in ["T1", "T2"] {
        expect told("BOOK a {tag} 20 LHR JFK").starts_with(early_to_jfk)
      }
    }

    for (text, loads) in [(unlimited, 2), (jfk_flights, 2), (Text(unlimited.cut('\n').0), 3)] {
      use_flights(text)
      warnings = since.log_lines().count(line => line.contains("no column bag_places"))
      expect warnings == if are_kept { loads } else { 0 }
    }
  })
}

test "if --bookings names a file, the server says so and leaves it alone" {
  without_starting(four_flights, [("keep/held.txt", "held")], () => {
    ended = run_command("{without_bookings} --bookings keep/held.txt")
    expect ended.exit_code == 2 and read_file("keep/held.txt") == "held"
    expect ended.stderr == "stray-bags: --bookings: keep/held.txt isn't a folder\n"
  })
}

test "whatever keeps the bookings from being opened, the message blames the path that was given" {
  (path, obstacles) = each<(Str, Str)>(
    ("keep/it", "keep/it"),
    ("keep/it/", "keep/it"),
    ("keep/it/below", "keep/it"),
    ("keep/it", "keep/it/bookings.0 keep/it/bookings.1"),
    ("keep/it", "keep/it/bookings.0/other"),
    ("keep/it", "keep/it/bookings.1/other"),
  )
  files = obstacles.words().map(name => (name, "something else".bytes))
  without_starting(four_flights, files, () => expect_blamed(path))
}

test "the path is blamed too if the disk fails, or another server has the bookings" {
  without_starting(four_flights, () => {
    if each<DiskFault?>(:full, :error, none) is some(fault) {
      set_disk_fault(fault, checks_next_run: false)
    } else {
      _ = start_command("{without_bookings.replace("8090", "8091")} --bookings keep/it")
      wait(1s)
    }

    expect_blamed("keep/it")
  })
}

fn expect_blamed(path: Str) {
  ended = run_command("{without_bookings} --bookings {path}")
  message = ended.stderr.lines().last() else ""
  expect ended.exit_code == 2 and message.starts_with("stray-bags: --bookings: {path} ")
  expect not message.contains("\"bookings\"")
}
