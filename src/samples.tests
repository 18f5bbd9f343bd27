// Small timetables and bags for tests. The airports are A, B, C and D, and times count from 0.
import codec
import ./bag { Bag, Stop }
import ./booking { Booking, Fallback, Journey, Leg, Tag }
import ./minute { Minute }
import ./timetable { Airport, AirportId, Airports, Flight, Timetable }

pub const a: AirportId = 0
pub const b: AirportId = 1
pub const c: AirportId = 2
pub const d: AirportId = 3

pub fn flight(from: AirportId, to: AirportId, departs: Minute, arrives: Minute) -> Flight {
  number = "F{from}{to}-{departs}"
  Flight { number, from, to, departs, arrives, max_bag_weight: 23, is_cancelled: false }
}

pub fn timetable_of(flights: [Flight], handling: [u32] = [10, 20, 30, 40]) -> Timetable {
  var airports = Airports.new()
  for id, code in ["A", "B", "C", "D"] {
    _ = airports.add(Airport { code, handling_minutes: handling[id] })
  }

  Timetable.new(airports, copy flights)
}

pub fn until(airport: AirportId, leaves: Minute) -> Stop { Stop { airport, leaves } }

pub fn home(airport: AirportId) -> Stop { Stop { airport, leaves: none } }

// A bag that's at A, and is exactly as heavy as a sample flight allows.
pub fn bag_for(stops: [Stop]) -> Bag { Bag { weight: 23, location: a, stops: copy stops } }

// A booking for that bag, with the default handling times and an owner who stays.
pub fn booking_on(tag: Tag, flights: [Flight]) -> Booking {
  schedule = timetable_of(flights)
  legs = flights.map(leg => Leg {
    flight: schedule.key_of(leg),
    to: schedule.airports.list[leg.to].code,
  })

  deadline = schedule.loading_deadline(flights[0])
  last_landing = flights[flights.size - 1].arrives
  Booking { tag, weight: 23, deadline, legs, last_landing, owner_leaves: none }
}

pub fn fallback_on(flights: [Flight], owner_leaves: Minute? = none) -> Fallback {
  Booking { deadline, legs, last_landing, .. } = booking_on("T", flights)
  lines = flights.map(leg => "FLIGHT {leg.number}\n").join("")
  Fallback { journey: Journey { deadline, legs, last_landing, owner_leaves }, lines }
}

// The log that the last version without fallbacks wrote for `BOOK v T1 20 LHR SFO`, less the zeros
// at its end. The bag is on BA1 and AA5.
pub fn log_without_fallbacks() -> List<u8> {
  rows = [
    "0a323138343231333439362031200a0a3332353339383238373720313520c1ac4b86412f894b64bc22bd19ce3d",
    "f1a202890261fb4a83b8155b28766b434c48521be070340243424131434a464b83b8155b28766b434a464b1bc0",
    "723402434141354353464f1bb37034024254311b2874340219204ee00a0a313533303333333937203d3131390a",
  ]
  codec.from_hex(rows.join("")) else panic("that's hex")
}

// The same from the last version without receipts, for `BOOK k T1 20 LHR JFK`. The bag is on BA1,
// with a fallback of BA3.
pub fn log_without_receipts() -> List<u8> {
  rows = [
    "0a323138343231333439362031200a0a3234313630373633333720313520c1ac4b87412f894b64bc22bd19ce3d",
    "f1c7f5a102890261fb4a83b8155b28766b434c48521be070340243424131434a464b1bb37034024254311b8472",
    "340219204ee082ef28d8c784412f894b22bd3df1a102890261fb4a83b8155b28766b434c48521b587134024342",
    "4133434a464b1b2b7134021bfc723402e0585a53454e44204a464b204c4f41442d425920323034302d30352d30",
    "315430393a31355afb4a464c4947485420424133204c485220323034302d30352d30315431303a30305a204a46",
    "4b20323034302d30352d30315431373a30305afb4a0a0a333038333836383930203d3234370a",
  ]
  codec.from_hex(rows.join("")) else panic("that's hex")
}

pub const unused_log: Text = "\n{"-".repeat(62)}\n"
