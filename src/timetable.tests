import ./samples { flight, timetable_of }

// There are few values of each, so that flights often differ in just one.
data Listed { number: u8, from: u8, departs: u8 }

fn Listed.flight(self) -> Flight {
  Flight { ..flight(@from % 3, 3, @departs % 3, 9), number: "F{@number % 3 * 5}" }
}

test "a flight is found by its number, origin and departure time, and by nothing less" (
  rows: List<Listed>,
  wanted: Listed,
) {
  schedule = timetable_of(rows.map(row => row.flight()))
  found = schedule.find(schedule.key_of(wanted.flight()))
  if schedule.flights.has(wanted.flight()) {
    expect found is some(id) and schedule.flights[id] == wanted.flight()
  } else {
    expect found is none
  }
}

test "no flight is found from an airport that isn't listed" {
  schedule = timetable_of([flight(0, 1, 100, 200)])
  expect schedule.find(FlightKey { ..schedule.key_of(schedule.flights[0]), from: "Z" }) is none
}
