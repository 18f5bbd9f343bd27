// Counts bags by the flight that they were booked on, even if it has since been retimed.
part proofs/places

import ./booking { Booking, Leg }
import ./minute { Minute }
import ./places_rules { legs_booked_on, legs_retimed_to, may_be_retimed }
import ./timetable { Code, FlightKey, Timetable }

const max_retiming = 6 * 60
const minutes_per_day = 24 * 60

// The flights that leave an airport with one number on one day.
data Service { number: Code, from: Code, day: Int }

// `nearby` has the booked times from which a flight could be retimed to one of the service's.
pub type Places { counts: Map<FlightKey, Size> = Map(), nearby: Map<Service, List<Minute>> = Map() }
  claim every _, times in @nearby { are_distinct(times) }
  claim every booked: FlightKey, service: Service {
    if @counts.has(booked) and is_near(booked, service) {
      @nearby.get(service) is some(times) and times.has(booked.departs)
    }
  }

pub fn Places.new() -> Places { Places {} }

pub fn Places.booked_on(self, flight: FlightKey) -> Size { @counts.get(flight) else 0 }

pub fn Places.add(edit self, flight: FlightKey) {
  claim every key: FlightKey {
    @booked_on(key) == (old self).booked_on(key) + Int(key == flight)
  }

  if not @counts.has(flight) {
    @nearby.get_or_insert(service_of(flight, -max_retiming), []).push_unique(flight.departs)
    @nearby.get_or_insert(service_of(flight, max_retiming), []).push_unique(flight.departs)
  }

  @counts.get_or_insert(flight, 0) += 1
}

pub fn Places.remove(edit self, flight: FlightKey) {
  proved require @booked_on(flight) > 0
  claim never panics
  claim every key: FlightKey {
    @booked_on(key) == (old self).booked_on(key) - Int(key == flight)
  }

  @counts[flight] -= 1
}

fn service_of(flight: FlightKey, shift: i32) -> Service {
  day = (flight.departs + shift).floor_div(minutes_per_day)
  Service { number: flight.number, from: flight.from, day }
}

// Whether at least `wanted` bags take a place on the flight because theirs has been retimed.
pub fn Places.has_retimed(self, timetable: Timetable, flight: FlightKey, wanted: Int) -> Bool {
  claim never panics
  claim every slots: [Booking?] {
    if @counts_unlisted(timetable, slots) {
      result == (slots.sum(slot => legs_retimed_to(timetable, slot, flight)) >= wanted)
    }
  } by {
    all_times_count(self, timetable, slots, flight)
  }

  if wanted <= 0 { return true }
  if @nearby.is_empty() { return false }  // This is usual for STRANDED, and saves copying a key.
  times = @nearby.get(service_of(flight, 0)) else return false
  var missing = wanted
  for at, departs in times {
    invariant missing > 0
    invariant missing == wanted - times[..at].sum(time => @retimed_from(timetable, flight, time))

    if departs == flight.departs { continue }
    booked = FlightKey { ..flight, departs }
    if is_retimed(timetable, booked, flight) { missing -= @booked_on(booked) }
    proof later_times_only_add(self, timetable, flight, times, at + 1)
    if missing <= 0 { return true }
  }

  false
}

// Whether a bag that's booked on one flight takes a place on the other instead.
pub fn is_retimed(timetable: Timetable, booked: FlightKey, flight: FlightKey) -> Bool {
  claim never panics
  claim result == may_be_retimed(timetable, booked, flight)

  0 < (booked.departs - flight.departs).abs() <= max_retiming
    and booked.number == flight.number
    and booked.from == flight.from
    and timetable.find(booked) is none
}
