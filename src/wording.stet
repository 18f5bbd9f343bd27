// The text of requests and replies, as README.md's protocol gives it. Only claims use these.
import time
import ./bag { Bag, Stop }
import ./minute
import ./request { Verb }
import ./routing { Advice, Route }
import ./routing_rules { load_by }
import ./stranded { Page, Reason, Stranded }
import ./timetable { Airports, FlightId, Kilograms, Timetable }

pub spec fn verb_text(verb: Verb) -> [u8] {
  match verb {
    :route => "ROUTE"
    :book => "BOOK"
    :missed => "MISSED"
    :release => "RELEASE"
    :stranded => "STRANDED"
  }
}

// Whether the bag has the weight, the location and all the stops that the words after the id give.
pub spec fn describes_bag(words: [[u8]], airports: Airports, bag: Bag) -> Bool {
  words.size == 2 + bag.stops.size
    and words[0].utf8() is some(weight)
    and Kilograms.read(weight) == bag.weight
    and names_airport(words[1], airports, bag.location)
    and every i, stop in bag.stops { describes_stop(words[2 + i], airports, stop) }
}

pub spec fn describes_stop(word: [u8], airports: Airports, stop: Stop) -> Bool {
  (code, when) = word.cut('@')
  names_airport(code, airports, stop.airport)
    and if when is some(text) {
      stop.leaves is not none and minute.parse(text) == stop.leaves
    } else {
      stop.leaves is none
    }
}

pub spec fn names_airport(word: [u8], airports: Airports, id: Int) -> Bool {
  airports.list.get(id) is some(airport) and airport.code.bytes == word
}

pub spec fn is_refusal(text: [u8], id: [u8]) -> Bool {
  any reason: Text { gives_reason(text, id, reason) }
}

pub spec fn gives_reason(text: [u8], id: [u8], reason: [u8]) -> Bool {
  not reason.has('\n') and text == reply_text(id, "ERROR " + reason + "\n")
}

// Whether the text has all of the advice, or else none of it because it wouldn't fit.
pub spec fn tells(text: [u8], id: [u8], timetable: Timetable, bag: Bag, advice: Advice) -> Bool {
  if fits(id, timetable, bag, advice) {
    text == reply_text(id, advice_text(timetable, bag, advice))
  } else {
    gives_reason(text, id, "route-too-long")
  }
}

pub spec fn fits(id: [u8], timetable: Timetable, bag: Bag, advice: Advice) -> Bool {
  reply_text(id, advice_text(timetable, bag, advice)).size <= 8192
}

pub spec fn is_one_whole_datagram(text: [u8]) -> Bool {
  text.size <= 8192 and text.ends_with("\nEND\n")
}

pub spec fn reply_text(id: [u8], lines: [u8]) -> [u8] { "REPLY " + id + "\n" + lines + "END\n" }

pub spec fn advice_text(timetable: Timetable, bag: Bag, advice: Advice) -> [u8] {
  first = route_text(timetable, bag, advice.route)
  if advice.route is some(route) and route.flights.size > 0 {
    first + "FALLBACK " + route_text(timetable, bag, advice.fallback)
  } else {
    first
  }
}

pub spec fn route_text(timetable: Timetable, bag: Bag, found: Route?) -> [u8] {
  route = found else return "NO-ROUTE\n"
  stop = bag.stops.get(route.stop) else return []
  destination = code_text(timetable, stop.airport)
  if route.flights.size == 0 { return "HOLD " + destination + "\n" }
  "SEND "
    + destination
    + " LOAD-BY "
    + time_text(load_by(timetable, route.flights))
    + "\n"
    + flights_text(timetable, route.flights)
}

pub spec fn flights_text(timetable: Timetable, chain: [FlightId]) -> [u8] {
  chain.flat_map(id => flight_text(timetable, id))
}

pub spec fn flight_text(timetable: Timetable, id: FlightId) -> [u8] {
  flight = timetable.flights.get(id) else return []
  "FLIGHT "
    + flight.number.bytes
    + " "
    + code_text(timetable, flight.from)
    + " "
    + time_text(flight.departs)
    + " "
    + code_text(timetable, flight.to)
    + " "
    + time_text(flight.arrives)
    + "\n"
}

pub spec fn page_text(id: [u8], page: Page) -> [u8] {
  reply_text(id, bags_text(page.bags) + if page.has_more { "MORE\n".bytes } else { [] })
}

pub spec fn bags_text(bags: [Stranded]) -> [u8] { bags.flat_map(bag => bag_text(bag)) }

pub spec fn bag_text(bag: Stranded) -> [u8] {
  "BAG "
    + bag.tag.bytes
    + " "
    + bag.flight.number.bytes
    + " "
    + bag.flight.from.bytes
    + " "
    + time_text(bag.flight.departs)
    + " "
    + reason_text(bag.reason)
    + "\n"
}

spec fn reason_text(reason: Reason) -> [u8] {
  match reason {
    :gone => "gone"
    :cancelled => "cancelled"
    :too_heavy => "too-heavy"
    :no_room => "no-room"
    :too_late => "too-late"
  }
}

spec fn code_text(timetable: Timetable, id: Int) -> [u8] {
  airport = timetable.airports.list.get(id) else return []
  airport.code.bytes
}

// The time in UTC, for a count of minutes since 1970.
pub spec fn time_text(minutes: Int) -> [u8] {
  date = time.date_of_epoch_day(minutes.floor_div(24 * 60))
  of_day = minutes.floor_mod(24 * 60)
  time.date_text(date) + "T" + zero_padded(of_day / 60, 2) + ":" + zero_padded(of_day % 60, 2) + "Z"
}
