// Reads a timetable from the operator's CSV. One bad row refuses all of it, since a row that was
// skipped or guessed at could send a bag astray.
import csv
import settings
import ./minute { Minute }
import ./timetable { Airport, AirportId, Airports, Code, Flight, Kilograms, Timetable }

data AirportRow { code: Code, handling_minutes: u32 }
AirportRow is csv.Csv

type Status = scheduled | cancelled
type WeightLimit = Kilograms where it >= 0

data FlightRow {
  flight: Code,
  from: Code,
  to: Code,
  departs: Text,
  arrives: Text,
  max_bag_kg: WeightLimit,
  status: Status,
}

FlightRow is csv.Csv

data BadRow { line: Size, reason: LogLine }

BadRow is Shown {
  fn text(self) -> LogLine { "line {@line}: {@reason}" }
}

pub data Parsed { timetable: Timetable, has_places_column: Bool }

pub fn parse(airports_csv: Str, flights_csv: Str) -> Parsed fails settings.Invalid {
  airports = parse_airports(airports_csv) catch e { fail settings.invalid("--airports", "{e}") }
  (flights, has_places_column) = parse_flights(flights_csv, airports) catch e {
    fail settings.invalid("--flights", "{e}")
  }

  Parsed { timetable: Timetable.new(airports, flights), has_places_column }
}

// Whether the name differs from `bag_places` only in case, spaces, dashes or underscores.
fn is_misspelt_places(name: Str) -> Bool {
  var letters = ""
  for c in name.chars {
    is_dash = c is '-' | '\u{2010}'..='\u{2015}'
    if not (c.is_space() or is_dash or c == '_') { letters.push_char(c.lower_ascii()) }
  }

  letters == "bagplaces" and name != "bag_places"
}

// Checks the header, which decoding wouldn't do for a file with no rows.
fn reader_of<Row: csv.Csv>(text: Str) -> csv.Reader {
  rows = csv.named_reader(text, ',')
  for name in csv.column_names<Row>() {
    if not rows.names.has(name) { fail BadRow { line: 1, reason: "there's no column {name}" } }
  }

  rows
}

fn parse_airports(text: Str) -> Airports {
  var airports = Airports.new(), rows = reader_of<AirportRow>(text)
  while rows.next() {
    AirportRow { code, handling_minutes } = rows.decode<AirportRow>()
    if not airports.add(Airport { code, handling_minutes }) {
      fail BadRow { line: rows.line, reason: "airport {code} is listed twice" }
    }
  }

  airports
}

// Returns the flights, and whether they have the column bag_places.
fn parse_flights(text: Str, airports: Airports) -> (List<Flight>, Bool) {
  var flights = List<Flight>(), rows = reader_of<FlightRow>(text)
  var listed = Set<(Text, AirportId, Minute)>()

  // If it were ignored like other columns, no flight would have a limit.
  if rows.names.first_where(name => is_misspelt_places(name)) is some(name) {
    fail BadRow { line: 1, reason: "column {quoted_line(name)} has to be spelt bag_places" }
  }

  // This column is optional, and decoding is slower for a field whose column is missing.
  places_column = rows.names.find("bag_places")
  while rows.next() {
    var flight = rows.decode<FlightRow>().to_flight(airports, rows.line)
    if places_column is some(column) {
      flight.bag_places = parse_places(rows.row[column], rows.line)
    }

    // If a second row cancelled a flight, its first row would still take bags.
    if not listed.add((flight.number, flight.from, flight.departs)) {
      fail BadRow { line: rows.line, reason: "flight {flight.number} is listed twice" }
    }

    flights.push(flight)
  }

  (flights, places_column is not none)
}

fn FlightRow.to_flight(self, airports: Airports, line: Size) -> Flight fails BadRow {
  from = airports.find(@from) else fail BadRow { line, reason: "airport {@from} isn't listed" }
  to = airports.find(@to) else fail BadRow { line, reason: "airport {@to} isn't listed" }
  if from == to {
    fail BadRow { line, reason: "the flight lands where it started" }
  }

  departs = parse_time(@departs, line)
  arrives = parse_time(@arrives, line)
  if arrives <= departs {
    fail BadRow { line, reason: "the flight has to arrive after it departs" }
  }

  is_cancelled = @status is :cancelled
  Flight { number: @flight, from, to, departs, arrives, max_bag_weight: @max_bag_kg, is_cancelled }
}

fn parse_places(text: Str, line: Size) -> u32? fails BadRow {
  if text.is_empty() { return none }
  if not text.bytes.all(c => c.is_digit()) {
    fail BadRow { line, reason: "bag_places has to be a whole number or empty, not {text}" }
  }

  // A number that's too large for a u32 is more than could ever be booked, so it's no limit.
  u32.of(try text.to_int())
}

fn parse_time(text: Str, line: Size) -> Minute fails BadRow {
  minute.parse(text)
    else fail BadRow { line, reason: "expected a time like 2040-05-01T09:30Z, not {text}" }
}
