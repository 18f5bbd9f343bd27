import ./timetable_csv

fn bag_of(fields: Str) -> Bag {
  airports = timetable_csv.parse(
    "code,handling_minutes\nLHR,45\nJFK,60\nSFO,30\n",
    "flight,from,to,departs,arrives,max_bag_kg,status",
  ).timetable.airports
  datagram = "ROUTE 1 {fields}"
  (parse(datagram) else panic("that's a request")).bag(airports)
}

test "a request gives the bag's weight, its location and its owner's stops" {
  expect bag_of("23.5 LHR  JFK@1970-01-01T02:00Z SFO\r\n") == Bag {
    weight: 23.5,
    location: 0,
    stops: [Stop { airport: 1, leaves: 120 }, Stop { airport: 2, leaves: none }],
  }
}

test "a request begins with ROUTE and an id" {
  expect parse(each("", "ROUTE", "REPLY 1", "route 1 20 LHR JFK", "ROUTE é 20 LHR JFK")) is none
}

test "a request needs a stop" {
  expect bag_of(each("", "20", "20 LHR")) fails Refusal.bad_request
}

test "a weight is more than zero, and is never rounded" {
  expect bag_of("{each("0", "-5", "20kg", "23.0001", "1e99")} LHR JFK") fails Refusal.bad_weight
}

test "every airport has to be in the timetable" {
  expect bag_of(
    each("20 XXX JFK", "20 LHR JFK@2040-05-01T09:00Z XXX")
  ) fails Refusal.unknown_airport("XXX")
  expect bag_of(each("20 L?R JFK", "20 LHR @2040-05-01T09:00Z")) fails Refusal.bad_airport
}

test "a stop whose time can't be read isn't taken for one where the owner stays" {
  expect bag_of("20 LHR JFK@{each("", "noon", "2040-05-01T09:00")}") fails Refusal.bad_time
}

test "the owner leaves each stop later than the one before" {
  first = each("JFK", "JFK@2040-05-01T09:00Z", "JFK@2040-05-01T09:01Z")
  expect bag_of("20 LHR {first} SFO@2040-05-01T09:00Z") fails Refusal.stops_out_of_order
}

data Visit { airport: u8, minutes: u16 }

test "a request that follows the protocol is never refused" (
  grams: u16,
  visits: List<Visit>,
  goes_home: Bool,
) {
  codes = ["LHR", "JFK", "SFO"]
  weight = 1 + Int(grams)
  var fields = "{weight / 1000}.{(weight % 1000).zero_pad(3)} LHR"
  var stops = List<Stop>(), leaves = 0
  for visit in visits {
    leaves += 1 + Int(visit.minutes)
    fields.add(" {codes[visit.airport % 3]}@{minute.format(leaves)}")
    stops.push(Stop { airport: visit.airport % 3, leaves })
  }

  if goes_home or visits.is_empty() {
    fields.add(" SFO")
    stops.push(Stop { airport: 2, leaves: none })
  }

  found = bag_of(fields)
  expect found.weight * 1000 == Kilograms.read("{weight}") and found.stops == stops
}
