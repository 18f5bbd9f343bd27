// BOOK takes places on flights, and RELEASE gives them back.
import tasks
import server/scenarios { set_disk_fault }
import ../minute
import ./setup { Shutdown, ask, connect, minute_of, restart_after, told, use_flights, with_server }
import ./timetables {
  airports, early_to_jfk, early_to_sfo, fallback_no_route, four_flights, late_to_jfk, late_to_sfo,
}

with scenarios

// Leaves T1 on BA1 and AA5, T2 on BA1, and T3 on BA3 and AA7.
pub fn book_three_bags() {
  for _ in 0..2 {
    expect told("BOOK a T1 20 LHR SFO") == "{early_to_sfo}FALLBACK {late_to_sfo}"
  }

  expect told("ROUTE b 20 LHR SFO") == late_to_sfo + fallback_no_route
  expect told("ROUTE c 20 LHR JFK") == "{early_to_jfk}FALLBACK {late_to_jfk}"
  expect told("BOOK d T2 25 LHR JFK@2040-05-01T16:00Z") == early_to_jfk + fallback_no_route
  expect told("BOOK e T3 20 LHR JFK@2040-05-01T16:00Z") == "NO-ROUTE\n"
  expect told("BOOK f T3 20 LHR SFO") == late_to_sfo + fallback_no_route
  expect told("BOOK g T3 20 LHR XXX") == "ERROR unknown-airport XXX\n"
  expect told("BOOK h T_4 20 LHR SFO") == "ERROR bad-tag\n"
}

pub fn release_first_and_third_bags() {
  for _ in 0..2 { expect told("RELEASE o T1") == "RELEASED T1\n" }

  expect told("ROUTE p 20 LHR SFO") == early_to_sfo + fallback_no_route
  expect told("BOOK q T3 20 SFO SFO") == "HOLD SFO\n"
  expect told("ROUTE r 20 LHR SFO") == "{early_to_sfo}FALLBACK {late_to_sfo}"
}

test "booked bags take their places, and give them back, however the server is restarted" {
  with_server(four_flights, () => {
    shutdown = each(Shutdown.all)
    book_three_bags()
    restart_after(shutdown)
    expect told("ROUTE i 20 LHR SFO") == "NO-ROUTE\n"
    expect told("ROUTE j 20 LHR JFK") == late_to_jfk + fallback_no_route
    expect ask("STRANDED k") == "REPLY k\nEND\n"
    release_first_and_third_bags()
    restart_after(shutdown)
    expect told("ROUTE r 20 LHR SFO") == "{early_to_sfo}FALLBACK {late_to_sfo}"
  })
}

test "bookings keep their flights when the airports and the flights are listed in another order" {
  with_server(four_flights, () => {
    book_three_bags()
    earlier = "bag_places\nX1,CDG,SFO,2040-05-01T01:00Z,2040-05-01T02:00Z,32,scheduled,1"
    reordered = "code,handling_minutes\nCDG,5\nSFO,30\nLHR,45\nJFK,60\n"
    use_flights(four_flights.replace("bag_places", earlier), reordered)
    expect told("ROUTE a 20 CDG SFO").contains("FLIGHT X1 ")
    expect told("ROUTE b 20 LHR SFO") == "NO-ROUTE\n"
    expect told("STRANDED c") == ""
  })
}

test "a bag that's told NO-ROUTE loses its earlier booking" {
  with_server(four_flights, () => {
    expect told("BOOK a T1 20 LHR SFO").starts_with(early_to_sfo)
    expect told("BOOK b T1 33 LHR SFO") == "NO-ROUTE\n"
    expect told("ROUTE c 20 LHR SFO").starts_with(early_to_sfo)
  })
}

test "a route that's too long for a reply isn't booked, and the earlier booking stays" {
  with_server(four_flights, () => {
    var more_airports = copy airports, more_flights = copy four_flights
    first = minute_of("2040-05-01T08:00Z")
    for i in 0..200 {
      times = "{minute.format(first + i)},{minute.format(first + i + 1)}"
      more_airports.add("A{i},0\n")
      if i > 0 {
        more_flights.add("\nF{i},A{i - 1},A{i},{times},32,scheduled,1")
      }
    }

    use_flights(more_flights, more_airports)
    expect told("BOOK a T1 20 LHR SFO").starts_with(early_to_sfo)
    expect told("BOOK b T1 20 A0 A199") == "ERROR route-too-long\n"
    expect told("ROUTE c 20 LHR SFO").starts_with(late_to_sfo)
    expect told("ROUTE d 20 A0 A1").contains("FLIGHT F1 ")
  })
}

test "desks that book at once never share a place, even on a slow disk" {
  with_server(four_flights, () => {
    for i in 0..4 { connect("desk-{i}") }

    set_disk_fault(:slow(100ms))
    replies = simulate(only: [], () => {
      tasks.map_index(4, i => told("BOOK a T{i} 20 LHR SFO", scanner: "desk-{i}"))
    })

    expect replies.count(text => text.starts_with(early_to_sfo)) == 1
    expect replies.count(text => text.starts_with(late_to_sfo)) == 1
    expect replies.count(text => text == "NO-ROUTE\n") == 2
  })
}
