// What ROUTE tells a scanner.
import tasks
import server/scenarios { move_clock }
import ./setup { ask, connect, set_clock, told, use_flights, with_server, without_bookings }
import ./timetables {
  airports, early_to_jfk, early_to_sfo, fallback_no_route, late_to_sfo, plain_flights,
}

with scenarios

test "a scanner is told the flights, the loading deadline and a fallback" {
  with_server(plain_flights, without_bookings, () => {
    expect ask("ROUTE a 23 LHR SFO") == """
      REPLY a
      SEND SFO LOAD-BY 2040-05-01T07:15Z
      FLIGHT BA1 LHR 2040-05-01T08:00Z JFK 2040-05-01T15:00Z
      FLIGHT AA5 JFK 2040-05-01T16:00Z SFO 2040-05-01T22:00Z
      FALLBACK SEND SFO LOAD-BY 2040-05-01T09:15Z
      FLIGHT BA3 LHR 2040-05-01T10:00Z JFK 2040-05-01T17:00Z
      FLIGHT AA7 JFK 2040-05-01T18:00Z SFO 2040-05-02T00:00Z
      END

      """
  })
}

test "if the next flight is too late, the fallback is a later stop, a hold or nothing" {
  with_server(plain_flights, without_bookings, () => {
    visit = "ROUTE a 20 LHR JFK@2040-05-01T16:00Z"
    expect ask("{visit} SFO").starts_with("REPLY a\nSEND JFK ")
    expect ask("{visit} SFO").contains("\nFALLBACK SEND SFO ")
    expect ask("{visit} LHR").ends_with("\nFALLBACK HOLD LHR\nEND\n")
    expect ask(visit).ends_with("\nFALLBACK NO-ROUTE\nEND\n")
  })
}

test "a heavy bag waits for an aircraft that can take it" {
  with_server(plain_flights, without_bookings, () => {
    expect ask("ROUTE a 23.1 LHR SFO").contains("FLIGHT AA7 ")
    expect ask("ROUTE b 32.1 LHR SFO") == "REPLY b\nNO-ROUTE\nEND\n"
  })
}

test "a bag isn't sent part of the way to an owner whom it can't catch" {
  with_server(plain_flights, without_bookings, () => {
    expect ask("ROUTE a 20 LHR SFO@2040-05-01T21:00Z") == "REPLY a\nNO-ROUTE\nEND\n"
  })
}

test "a flight isn't offered once its deadline has passed, even by seconds" {
  with_server(plain_flights, without_bookings, () => {
    set_clock("2040-05-01T07:15Z", -30s)
    expect ask("ROUTE a 20 LHR JFK").contains("FLIGHT BA1 ")
    move_clock(31s)
    expect not ask("ROUTE b 20 LHR JFK").contains("FLIGHT BA1 ")
  })
}

test "scanners that ask at once each get their own reply" {
  with_server(plain_flights, without_bookings, () => {
    stops = ["LHR", "JFK", "SFO"]
    for stop in stops { connect(stop) }

    expected = stops.map(stop => ask("ROUTE {stop} 20 LHR {stop}"))
    replies = simulate(only: [], () => {
      tasks.map(stops, stop => ask("ROUTE {stop} 20 LHR {stop}", scanner: stop))
    })

    expect replies == expected
  })
}

test "a bag is held where its owner is, until they leave" {
  with_server(plain_flights, without_bookings, () => {
    set_clock("2040-05-01T06:00Z", -30s)
    expect ask("ROUTE a 20 LHR LHR@2040-05-01T06:01Z") == "REPLY a\nHOLD LHR\nEND\n"
    set_clock("2040-05-01T06:01Z", -30s)
    expect ask("ROUTE b 20 LHR LHR@2040-05-01T06:01Z") == "REPLY b\nNO-ROUTE\nEND\n"
  })
}

const example_airports: [u8] = embed "../../example/airports.csv"
const example_flights: [u8] = embed "../../example/flights.csv"

test "with the example's files, a minute or a gram changes the route" {
  with_server(plain_flights, () => {
    use_flights(example_flights.utf8_lossy(), example_airports.utf8_lossy())
    by_aa7 = late_to_sfo.replace("05-01T23:30Z", "05-02T00:00Z")
    expect told("ROUTE a 23 LHR JFK@2040-05-01T11:01-04:00 SFO")
      == "{early_to_jfk}FALLBACK {by_aa7}"
    expect told("ROUTE a 23 LHR JFK@2040-05-01T11:00-04:00 SFO")
      == "{early_to_sfo}FALLBACK {by_aa7}"
    expect told("ROUTE b 23.001 LHR SFO") == by_aa7 + fallback_no_route
  })
}
