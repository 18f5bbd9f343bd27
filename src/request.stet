// Reads a scanner's datagram, which is one of these:
//
//     ROUTE ID KILOGRAMS LOCATION STOP...
//     BOOK ID TAG KILOGRAMS LOCATION STOP...
//     MISSED ID TAG
//     RELEASE ID TAG
//     STRANDED ID [TAG]
import ./bag { Bag, Stop }
import ./booking { Tag }
import ./minute
import ./routing_rules { names_listed_airports }
import ./timetable { AirportId, Airports, Code, Kilograms, is_code }
import ./wording { describes_bag, describes_stop, names_airport, verb_text }

pub type Refusal =
  | bad_request
  | bad_tag
  | bad_weight
  | bad_airport
  | unknown_airport(Code)
  | bad_time
  | stops_out_of_order
  | route_too_long
  | no_bookings
  | no_fallback
  | scan_again
  | not_saved

pub table Verb | word: Str {
  route        | "ROUTE"
  book         | "BOOK"
  missed       | "MISSED"
  release      | "RELEASE"
  stranded     | "STRANDED"
}

// `fields` are the words after the id.
pub data Request { verb: Verb, id: Code, fields: List<[u8]> }

// Returns none if the datagram doesn't begin with a verb and an id.
pub fn parse(datagram: [u8]) -> Request? {
  claim never panics
  claim terminates
  claim (result is not none)
    == (datagram.word_list() is ["ROUTE" | "BOOK" | "MISSED" | "RELEASE" | "STRANDED", id, ..]
      and id.utf8() is some(text)
      and is_code(text))
  claim if result is some(asked) {
    datagram.word_list()[0] == verb_text(asked.verb)
      and datagram.word_list()[1] == asked.id.bytes
      and datagram.word_list()[2..] == asked.fields
  }

  words = datagram.words().list()
  [first, id, ..] = words else return none
  verb = try Verb.all.first_where(verb => verb.word.bytes == first)
  Request { verb, id: try parse_code(id), fields: copy words[2..] }
}

// The bag of a ROUTE or a BOOK.
pub fn Request.bag(self, airports: Airports) -> Bag fails Refusal {
  claim if succeeds { names_listed_airports(airports, result) }
  claim if succeeds {
    if @verb is :book {
      result.tag is some(tag)
        and @fields.first() == tag.bytes
        and describes_bag(@fields[1..], airports, result)
    } else {
      result.tag is none and describes_bag(@fields, airports, result)
    }
  }

  has_tag = @verb is :book
  words = if has_tag and not @fields.is_empty() { @fields[1..] } else { @fields[..] }
  [weight, location, _, ..] = words else fail :bad_request
  Bag {
    tag: if has_tag { parse_tag(@fields[0]) } else { none },
    weight: parse_weight(weight) else fail :bad_weight,
    location: parse_airport(location, airports),
    stops: parse_stops(words[2..], airports),
  }
}

// The tag of a request that has nothing else after its id.
pub fn Request.only_tag(self) -> Tag fails Refusal {
  claim if succeeds { @fields == [result.bytes] }

  [word] = @fields else fail :bad_request
  parse_tag(word)
}

fn parse_tag(word: [u8]) -> Tag fails Refusal { parse_code(word) else fail :bad_tag }

fn parse_code(word: [u8]) -> Code? {
  text = try word.utf8()
  if is_code(text) { text } else { none }
}

fn parse_weight(word: [u8]) -> Kilograms? {
  weight = try Kilograms.read(try word.utf8())
  if weight > 0 { weight } else { none }
}

fn parse_airport(word: [u8], airports: Airports) -> AirportId fails Refusal {
  claim if succeeds { names_airport(word, airports, result) }

  code = parse_code(word) else fail :bad_airport
  airports.find(code) else fail :unknown_airport(code)
}

// A stop is `AIRPORT@TIME` if the owner leaves it at that time, or just `AIRPORT` if they stay.
fn parse_stop(word: [u8], airports: Airports) -> Stop fails Refusal {
  claim if succeeds { describes_stop(word, airports, result) }

  (code, time) = word.cut('@')
  airport = parse_airport(code, airports)
  text = time else return Stop { airport, leaves: none }
  Stop { airport, leaves: minute.parse(text) else fail :bad_time }
}

fn parse_stops(words: [[u8]], airports: Airports) -> List<Stop> fails Refusal {
  claim if succeeds {
    result.size == words.size
      and every i, stop in result { describes_stop(words[i], airports, stop) }
  }

  stops = words.map(word => parse_stop(word, airports))
  for i in 1..stops.size {
    previous_left = stops[i - 1].leaves else fail :stops_out_of_order
    if not stops[i].is_in_time(previous_left) { fail :stops_out_of_order }
  }

  stops
}
