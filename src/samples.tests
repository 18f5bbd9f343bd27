// Small timetables and bags for tests. The airports are A, B, C and D, and times count from 0.
import ./bag { Bag, Stop }
import ./booking { Booking, Fallback, Journey, Leg, Tag }
import ./bookings { Bookings }
import ./minute { Minute }
import ./timetable { Airport, AirportId, Airports, Flight, Timetable }

pub const a: AirportId = 0
pub const b: AirportId = 1
pub const c: AirportId = 2
pub const d: AirportId = 3

pub fn flight(from: AirportId, to: AirportId, departs: Minute, arrives: Minute) -> Flight {
  number = "F{from}{to}-{departs}"
  Flight { number, from, to, departs, arrives, max_bag_weight: 23, is_cancelled: false }
}

pub fn timetable_of(flights: [Flight], handling: [u32] = [10, 20, 30, 40]) -> Timetable {
  var airports = Airports.new()
  for id, code in ["A", "B", "C", "D"] {
    _ = airports.add(Airport { code, handling_minutes: handling[id] })
  }

  Timetable.new(airports, copy flights)
}

pub fn until(airport: AirportId, leaves: Minute) -> Stop { Stop { airport, leaves } }

pub fn home(airport: AirportId) -> Stop { Stop { airport, leaves: none } }

// A bag that's at A, and is exactly as heavy as a sample flight allows.
pub fn bag_for(stops: [Stop]) -> Bag { Bag { weight: 23, location: a, stops: copy stops } }

// A journey with the default handling times.
fn journey_on(flights: [Flight], owner_leaves: Minute?) -> Journey {
  schedule = timetable_of(flights)
  legs = flights.map(leg => Leg {
    flight: schedule.key_of(leg),
    to: schedule.airports.list[leg.to].code,
  })

  deadline = schedule.loading_deadline(flights[0])
  Journey { deadline, legs, last_landing: flights[flights.size - 1].arrives, owner_leaves }
}

pub fn booking_on(tag: Tag, flights: [Flight], owner_leaves: Minute? = none) -> Booking {
  Booking { tag, weight: 23, journey: journey_on(flights, owner_leaves) }
}

// The bags are booked in that order.
pub fn bookings_of(labels: [Booking]) -> Bookings {
  var bookings = Bookings.new()
  for label in labels { bookings.apply(:book(label)) }

  bookings
}

pub fn fallback_on(flights: [Flight], owner_leaves: Minute? = none) -> Fallback {
  lines = flights.map(leg => "FLIGHT {leg.number}\n").join("")
  Fallback { journey: journey_on(flights, owner_leaves), lines }
}
