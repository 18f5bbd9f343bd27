// Writes the datagram that answers a scanner.
import ./bag { Bag }
import ./minute
import ./request { Refusal }
import ./routing { Advice, Route }
import ./rules { can_be_written }
import ./timetable { Flight, Timetable }

// This is room for over a hundred flights, and any system can send it as one datagram.
pub const max_size = 8192

// A route that doesn't fit is refused, and never cut short.
pub fn of_advice(id: Str, timetable: Timetable, bag: Bag, advice: Advice) -> Text {
  proved require can_be_written(timetable, bag, advice.route)
  proved require can_be_written(timetable, bag, advice.fallback)

  whole = framed(id, advice_lines(timetable, bag, advice))
  if whole.size <= max_size { whole } else { framed(id, "ERROR route-too-long\n") }
}

pub fn of_refusal(id: Str, refusal: Refusal) -> Text {
  reason = match refusal {
    :bad_request => "bad-request"
    :bad_weight => "bad-weight"
    :bad_airport => "bad-airport"
    :unknown_airport(code) => "unknown-airport {code}"
    :bad_time => "bad-time"
    :stops_out_of_order => "stops-out-of-order"
  }

  framed(id, "ERROR {reason}\n")
}

// The last line lets a scanner notice that its own buffer cut the reply short.
fn framed(id: Str, lines: Str) -> Text { "REPLY {id}\n{lines}END\n" }

fn advice_lines(timetable: Timetable, bag: Bag, advice: Advice) -> Text {
  proved require can_be_written(timetable, bag, advice.route)
  proved require can_be_written(timetable, bag, advice.fallback)

  lines = route_lines(timetable, bag, advice.route)
  if advice.route?.deadline(timetable) is none { return lines }
  "{lines}FALLBACK {route_lines(timetable, bag, advice.fallback)}"
}

fn route_lines(timetable: Timetable, bag: Bag, found: Route?) -> Text {
  proved require can_be_written(timetable, bag, found)

  route = found else return "NO-ROUTE\n"
  destination = timetable.airports.list[bag.stops[route.stop].airport].code
  deadline = route.deadline(timetable) else return "HOLD {destination}\n"
  var lines = "SEND {destination} LOAD-BY {minute.format(deadline)}\n"
  for id in route.flights { lines.add(flight_line(timetable, timetable.flights[id])) }

  lines
}

fn flight_line(timetable: Timetable, flight: Flight) -> Text {
  departure = "{timetable.airports.list[flight.from].code} {minute.format(flight.departs)}"
  arrival = "{timetable.airports.list[flight.to].code} {minute.format(flight.arrives)}"
  "FLIGHT {flight.number} {departure} {arrival}\n"
}
