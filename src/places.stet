// Counts bags by the flight that they were booked on, even if it has since been retimed.
import ./minute { Minute }
import ./timetable { Code, FlightKey, Timetable }

const max_retiming = 6 * 60
const minutes_per_day = 24 * 60

// The flights that leave an airport with one number on one day.
data Service { number: Code, from: Code, day: Int }

// `nearby` has the booked times from which a flight could be retimed to one of the service's.
pub type Places { counts: Map<FlightKey, Int> = Map(), nearby: Map<Service, List<Minute>> = Map() }

pub fn Places.new() -> Places { Places {} }

pub fn Places.booked_on(self, flight: FlightKey) -> Int { @counts.get(flight) else 0 }

pub fn Places.add(edit self, flight: FlightKey) {
  if not @counts.has(flight) {
    for shift in [-max_retiming, max_retiming] {
      @nearby.get_or_insert(service_of(flight, shift), []).push_unique(flight.departs)
    }
  }

  @counts.increment(flight)
}

pub fn Places.remove(edit self, flight: FlightKey) { @counts[flight] -= 1 }

fn service_of(flight: FlightKey, shift: Int) -> Service {
  day = (flight.departs + shift).floor_div(minutes_per_day)
  Service { number: flight.number, from: flight.from, day }
}

// Whether at least `wanted` bags take a place on the flight because theirs has been retimed.
pub fn Places.has_retimed(self, timetable: Timetable, flight: FlightKey, wanted: Int) -> Bool {
  var missing = wanted
  if missing <= 0 { return true }
  if @nearby.is_empty() { return false }
  times = @nearby.get(service_of(flight, 0)) else return false
  for departs in times {
    if departs == flight.departs { continue }
    booked = FlightKey { ..flight, departs }
    if is_retimed(timetable, booked, flight) { missing -= @booked_on(booked) }
    if missing <= 0 { return true }
  }

  false
}

// Whether a bag that's booked on one flight takes a place on the other instead.
pub fn is_retimed(timetable: Timetable, booked: FlightKey, flight: FlightKey) -> Bool {
  (booked.departs - flight.departs).abs() <= max_retiming
    and booked.number == flight.number
    and booked.from == flight.from
    and timetable.find(booked) is none
}
