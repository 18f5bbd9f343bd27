import random

const two_airports = "name,code,handling_minutes\nHeathrow,LHR,45\nKennedy,JFK,60\n"
const header = "flight,from,to,departs,arrives,max_bag_kg,status\n"
const good_row = "BA1,LHR,JFK,1970-01-01T02:00Z,1970-01-01T04:00Z,32,scheduled\n"

fn complaint(airports: Str, rows: Str = "") -> Text {
  _ = parse(airports, "{header}{rows}") catch e { return "{e}" }
  "accepted"
}

test "an airport is found by its code" {
  airports = parse(two_airports, header).timetable.airports
  expect airports.find("JFK") == 1
  expect airports.list[1] == Airport { code: "JFK", handling_minutes: 60 }
  expect airports.find("SFO") is none
}

test "an airport can't be listed twice" {
  expect complaint("code,handling_minutes\nLHR,45\nLHR,30\n")
    == "--airports: line 3: airport LHR is listed twice"
}

test "a handling time is a whole number of minutes" {
  minutes = each("-1", "4.5", "", "soon")
  expect complaint("code,handling_minutes\nLHR,{minutes}\n").contains("handling_minutes")
}

test "a code can't hold what would break a reply" {
  code = each("", "L R", "\"LHR\nEND\"")
  expect complaint("code,handling_minutes\n{code},45\n").contains("letters, digits or dashes")
}

test "flights may be in any order and any time zone" {
  earlier = "BA2,JFK,LHR,1969-12-31T20:00-05:00,1970-01-01T04:00+01:00,23.5,cancelled\n"
  [first, second] =
    parse(two_airports, "{header}{good_row}{earlier}").timetable.flights else panic("two flights")
  expect first == Flight {
    number: "BA2",
    from: 1,
    to: 0,
    departs: 60,
    arrives: 180,
    max_bag_weight: 23.5,
    is_cancelled: true,
  }

  expect second.number == "BA1" and not second.is_cancelled
}

test "a bad flight is refused with its line" {
  for (good, bad, reason) in [
    ("LHR", "CDG", "airport CDG isn't listed"),
    ("JFK", "CDG", "airport CDG isn't listed"),
    ("JFK", "LHR", "lands where it started"),
    ("04:00Z", "02:00Z", "has to arrive after it departs"),
    ("02:00Z", "02:00", "expected a time"),
    ("04:00Z", "04:00:30Z", "expected a time"),
    (",32,", ",,", "max_bag_kg"),
    (",32,", ",-1,", "max_bag_kg"),
    (",32,", ",22.9999,", "max_bag_kg"),
    ("scheduled", "canceled", "status"),
    ("scheduled", "", "status"),
  ] {
    text = complaint(two_airports, good_row.replace(good, bad))
    expect text.starts_with("--flights: ") and text.contains("line 2") and text.contains(reason)
  }
}

fn places_of(cell: Str) -> u32? {
  parse(two_airports, "bag_places,{header}{cell},{good_row}").timetable.flights[0].bag_places
}

test "a flight has no limit on its bags, unless bag_places gives one" {
  expect places_of("0") == 0 and places_of("12") == 12 and places_of("012") == 12
  expect places_of(each("", "\"\"", "9".repeat(30))) is none
  expect parse(two_airports, header + good_row).timetable.flights[0].bag_places is none
}

test "bag_places that aren't a whole number from 0 make a bad row" {
  cell = each("-1", "1.5", "2.0", "+2", "-0", " 2", " ", "1e3", "many")
  expect places_of(cell) fails e and "{e}".starts_with("--flights: line 2: bag_places ")
}

test "a flight can't be both scheduled and cancelled, but its number may fly again" {
  expect complaint(two_airports, good_row + good_row.replace("scheduled", "cancelled"))
    == "--flights: line 3: flight BA1 is listed twice"
  expect complaint(two_airports, good_row + good_row.replace("01T", "02T")) == "accepted"
}

test "an empty file isn't taken for a day with no flights" {
  expect parse(two_airports, "") fails
  expect complaint("") == "--airports: line 1: there's no column code"
}

test "the columns that are ignored still have to be valid CSV, with names that differ" {
  expect complaint("code,handling_minutes,note,note\nLHR,45,a,b\n").contains("the same name")
  expect complaint("code,handling_minutes,note\nLHR,45,28\" bags\n").contains("contains a quote")
}

data Row { is_outbound: Bool, departs: u16, minutes: u16, kilograms: u8, is_cancelled: Bool }

test "every flight is read as it's written, however a spreadsheet lays it out" (
  rows: List<Row>,
  seed: u32,
  is_from_windows: Bool,
) {
  var flights = List<Flight>()
  var lines: List<List<Text>> = [
    ["flight", "from", "to", "departs", "arrives", "max_bag_kg", "status", "remarks"],
  ]
  for number, row in rows {
    flight = Flight {
      number: "BA{number}",
      from: if row.is_outbound { 0 } else { 1 },
      to: if row.is_outbound { 1 } else { 0 },
      departs: row.departs,
      arrives: 1 + Int(row.departs) + row.minutes,
      max_bag_weight: Kilograms.read("{row.kilograms}.5") else panic("that's a weight"),
      is_cancelled: row.is_cancelled,
    }

    lines.push([
      flight.number,
      ["LHR", "JFK"][flight.from],
      ["LHR", "JFK"][flight.to],
      minute.format(flight.departs),
      minute.format(flight.arrives),
      "{row.kilograms}.5",
      if row.is_cancelled { "cancelled" } else { "scheduled" },
      "\"was \"\"cancelled\"\",\nvia Zürich\"",
    ])
    flights.push(flight)
  }

  var columns = List.filled_by(lines[0].size, i => i), rng = random.new(seed)
  rng.shuffle(edit columns)
  (mark, ending) = if is_from_windows { ("\u{feff}", "\r\n") } else { ("", "\n") }
  text = lines.map(cells => columns.map(column => copy cells[column]).join(",")).join(ending)
  expect parse(two_airports, mark + text).timetable.flights
    == flights.sorted_by(flight => flight.departs)
}

const separators: List<Text> = ["", "", "", "", " ", "-", "_", "\t", "\u{a0}", "\u{2013}"]

// Writes the letters in either case, with spaces, dashes and underscores around them.
fn spelling_of(letters: Str, edit rng: random.Rng) -> Text {
  var name = copy separators[rng.below(separators.size)]
  for letter in letters.chars {
    name.add(if rng.below(3) == 0 { "{letter}".upper_ascii() } else { "{letter}" })
    name.add(separators[rng.below(separators.size)])
  }

  name
}

test "a column that's meant to be bag_places is never ignored, wherever it is" (
  seed: u32,
  is_first: Bool,
  has_right_one_too: Bool,
  has_rows: Bool,
) {
  var rng = random.new(seed)
  name = spelling_of("bagplaces", edit rng)
  if name == "bag_places" { return }
  other = if has_right_one_too { "bag_places" } else { "remarks" }
  (first, last) = if is_first { (name[..], other) } else { (other, name[..]) }
  rows = if has_rows { "1,{good_row.trim()},1" } else { "" }
  expect parse(two_airports, "{first},{header.trim()},{last}\n{rows}") fails e
    and "{e}".starts_with("--flights: line 1: ")
    and "{e}".contains("{quoted_line(name)}")
}

test "any other column is still ignored, in either file" (seed: u32) {
  var rng = random.new(seed)
  name =
    spelling_of(each("places", "bagplace", "bagplaces2", "maxbagplaces", "bag.places"), edit rng)
  airports = "Bag_Places,code,handling_minutes\n1,LHR,45\n1,JFK,60\n"
  expect parse(airports, "{name},{header}1,{good_row}").timetable.flights[0].bag_places is none
}
