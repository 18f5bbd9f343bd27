// Requests that are refused or ignored.
import server/scenarios
import ./setup { ask, told, use_flights, with_server, without_bookings }
import ./timetables { fallback_no_route, four_flights, late_to_jfk, plain_flights }

with scenarios

test "a bad request is told what's wrong with it" {
  with_server(plain_flights, without_bookings, () => {
    for (fields, reason) in [
      ("20 LHR", "bad-request"),
      ("heavy LHR JFK", "bad-weight"),
      ("20 LHR J.K", "bad-airport"),
      ("20 LHR CDG", "unknown-airport CDG"),
      ("20 LHR JFK@noon", "bad-time"),
      ("20 LHR JFK SFO", "stops-out-of-order"),
    ] {
      expect ask("ROUTE a {fields}") == "REPLY a\nERROR {reason}\nEND\n"
    }
  })
}

test "a datagram that isn't a request gets no reply" {
  with_server(plain_flights, without_bookings, () => {
    expect ask("REPLY a\nERROR bad-request\nEND\n") == ""
    expect ask("\0") == ""
    expect ask("ROUTE a 20 LHR LHR") == "REPLY a\nHOLD LHR\nEND\n"
  })
}

test "a request about bookings is told what's wrong with it" {
  with_server(four_flights, () => {
    for (datagram, reason) in [
      ("BOOK a", "bad-request"),
      ("BOOK a 20 LHR SFO", "bad-request"),
      ("BOOK a T_1 20 LHR", "bad-request"),
      ("BOOK a T_1 heavy LHR SFO", "bad-tag"),
      ("BOOK a T1 heavy LHR SFO", "bad-weight"),
      ("MISSED u", "bad-request"),
      ("MISSED u T5 T6", "bad-request"),
      ("MISSED u T_5", "bad-tag"),
      ("RELEASE a", "bad-request"),
      ("RELEASE a T1 T2", "bad-request"),
      ("RELEASE a é", "bad-tag"),
      ("STRANDED a T1 T2", "bad-request"),
      ("STRANDED a T_1", "bad-tag"),
    ] {
      expect told(datagram) == "ERROR {reason}\n"
    }

    longest = "x".repeat(64)
    expect told("RELEASE a {longest}") == "RELEASED {longest}\n"
    expect told("RELEASE a {longest}x") == "ERROR bad-tag\n"
    for datagram in ["BOOK", "MISSED", "RELEASE a_ T1", "RELEASED T1", "STRANDED"] {
      expect ask(datagram) == ""
    }
  })
}

test "without --bookings nothing is booked, but a flight with no places is still passed over" {
  with_server(four_flights, without_bookings, () => {
    for datagram in ["BOOK u T1 20 LHR SFO", "RELEASE v T1", "RELEASE v", "STRANDED w"] {
      expect told(datagram) == "ERROR no-bookings\n"
    }

    for datagram in ["MISSED u T5", "MISSED u"] { expect told(datagram) == "ERROR no-bookings\n" }

    use_flights(four_flights.replace("scheduled,2", "scheduled,0"))
    expect told("ROUTE x 20 LHR JFK") == late_to_jfk + fallback_no_route
    use_flights(four_flights.replace("scheduled,2", "scheduled,{each("-1", "1.5")}"))
    expect told("ROUTE y 20 LHR JFK") == late_to_jfk + fallback_no_route
  })
}
