// Writes the datagram that answers a scanner.
import ./bag { Bag }
import ./booking { Lines, Tag }
import ./minute
import ./request { Refusal }
import ./routing { Advice, Route }
import ./routing_rules { can_be_written }
import ./stranded { Page, Stranded }
import ./timetable { Code, FlightId, Timetable, max_code_size }
import ./wording {
  advice_text, bag_text, bags_text, fits, flight_text, flights_text, gives_reason,
  is_one_whole_datagram, is_refusal, page_text, reply_text, route_text, tells,
}

// This is room for over a hundred flights, and any system can send it as one datagram.
pub const max_size = 8192

// What's left for the lines between a reply's first and its last, with the longest id.
pub const max_lines_size = max_size - "REPLY \nEND\n".size - max_code_size

// Returns none if the route doesn't fit, since it's never cut short.
pub fn of_advice(id: Code, timetable: Timetable, bag: Bag, advice: Advice) -> Text? {
  proved require can_be_written(timetable, bag, advice.route)
  proved require can_be_written(timetable, bag, advice.fallback)
  claim (result is not none) == fits(id, timetable, bag, advice)
  claim if result is some(text) {
    tells(text, id, timetable, bag, advice) and is_one_whole_datagram(text)
  }

  whole = framed(id, advice_lines(timetable, bag, advice))
  if whole.size <= max_size { whole } else { none }
}

// These fit with any id, since the route that they came with took more room than an id can.
pub fn fallback_lines(id: Code, timetable: Timetable, bag: Bag, advice: Advice) -> Lines {
  proved require can_be_written(timetable, bag, advice.route)
  proved require can_be_written(timetable, bag, advice.fallback)
  proved require fits(id, timetable, bag, advice)
  claim result.bytes == route_text(timetable, bag, advice.fallback)

  route_lines(timetable, bag, advice.fallback)
}

pub fn of_move(id: Code, lines: Lines) -> Text { framed(id, lines) }

pub fn of_release(id: Code, tag: Tag) -> Text { framed(id, "RELEASED {tag}\n") }

pub fn of_page(id: Code, page: Page) -> Text {
  proved require page.bags.size <= 30
  claim result.bytes == page_text(id, page)
  claim is_one_whole_datagram(result)

  var lines = ""
  for at, bag in page.bags {
    invariant lines.bytes == bags_text(page.bags[..at])
    invariant lines.size <= 256 * at and (lines.is_empty() or lines.ends_with("\n"))

    lines.add(bag_line(bag))
  }

  if page.has_more { lines.add("MORE\n") }
  framed(id, lines)
}

fn bag_line(bag: Stranded) -> Text {
  claim result.bytes == bag_text(bag)
  claim result.size <= 256 and result.ends_with("\n")

  flight = "{bag.flight.number} {bag.flight.from} {minute.format(bag.flight.departs)}"
  "BAG {bag.tag} {flight} {bag.reason.word}\n"
}

pub fn of_refusal(id: Code, refusal: Refusal) -> Text {
  claim is_refusal(result, id)
  claim if refusal is :route_too_long { gives_reason(result, id, "route-too-long") }
  claim if refusal is :no_fallback { gives_reason(result, id, "no-fallback") }
  claim if refusal is :scan_again { gives_reason(result, id, "scan-again") }
  claim is_one_whole_datagram(result)

  reason = match refusal {
    :bad_request => "bad-request"
    :bad_tag => "bad-tag"
    :bad_weight => "bad-weight"
    :bad_airport => "bad-airport"
    :unknown_airport(code) => "unknown-airport {code}"
    :bad_time => "bad-time"
    :stops_out_of_order => "stops-out-of-order"
    :route_too_long => "route-too-long"
    :no_bookings => "no-bookings"
    :no_fallback => "no-fallback"
    :scan_again => "scan-again"
    :not_saved => "not-saved"
  }

  text = framed(id, "ERROR {reason}\n")
  prove gives_reason(text, id, reason)
  text
}

// The last line lets a scanner notice that its own buffer cut the reply short.
fn framed(id: Str, lines: Str) -> Text {
  claim result.bytes == reply_text(id, lines)
  claim if lines.is_empty() or lines.ends_with("\n") { result.ends_with("\nEND\n") }

  "REPLY {id}\n{lines}END\n"
}

fn advice_lines(timetable: Timetable, bag: Bag, advice: Advice) -> Text {
  proved require can_be_written(timetable, bag, advice.route)
  proved require can_be_written(timetable, bag, advice.fallback)
  claim result.bytes == advice_text(timetable, bag, advice)
  claim result.ends_with("\n")

  lines = route_lines(timetable, bag, advice.route)
  if advice.route?.deadline(timetable) is none { return lines }
  "{lines}FALLBACK {route_lines(timetable, bag, advice.fallback)}"
}

fn route_lines(timetable: Timetable, bag: Bag, found: Route?) -> Text {
  proved require can_be_written(timetable, bag, found)
  claim result.bytes == route_text(timetable, bag, found)
  claim result.ends_with("\n")

  route = found else return "NO-ROUTE\n"
  destination = timetable.airports.list[bag.stops[route.stop].airport].code
  deadline = route.deadline(timetable) else return "HOLD {destination}\n"
  var lines = "SEND {destination} LOAD-BY {minute.format(deadline)}\n"
  spec heading = lines.bytes
  for at, id in route.flights {
    invariant lines.bytes == heading + flights_text(timetable, route.flights[..at])

    lines.add(flight_line(timetable, id))
  }

  lines
}

fn flight_line(timetable: Timetable, id: FlightId) -> Text {
  proved require id < timetable.flights.size
  claim result.bytes == flight_text(timetable, id)
  claim result.ends_with("\n")

  flight = timetable.flights[id]
  departure = "{timetable.airports.list[flight.from].code} {minute.format(flight.departs)}"
  arrival = "{timetable.airports.list[flight.to].code} {minute.format(flight.arrives)}"
  "FLIGHT {flight.number} {departure} {arrival}\n"
}
