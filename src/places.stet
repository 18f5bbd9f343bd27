// Works out whether a flight's places are all taken. A bag takes one on the flight that it's booked
// on, or if that's no longer listed, on each flight that it may have been retimed to.
part proofs/places

import ./booking { Booking, Leg }
import ./minute { Minute }
import ./places_rules { legs_booked_on, legs_retimed_to, may_be_retimed }
import ./timetable { Code, FlightKey, Timetable }

const max_retiming = 6 * 60
const minutes_per_day = 24 * 60

// The flights that leave an airport with one number on one day.
data Service { number: Code, from: Code, day: Int }

// `counts` has the bags on each flight, as it was booked. `nearby` has the booked times from which
// a flight could be retimed to one of the service's, so that finding those takes just one lookup.
pub type BagCounts {
  counts: Map<FlightKey, Size> = Map(),
  nearby: Map<Service, List<Minute>> = Map(),
}
  claim every _, times in @nearby { are_distinct(times) }
  claim every booked: FlightKey, service: Service {
    if @counts.has(booked) and is_near(booked, service) {
      @nearby.get(service) is some(times) and times.has(booked.departs)
    }
  }

pub fn BagCounts.new() -> BagCounts { BagCounts {} }

pub fn BagCounts.booked_on(self, flight: FlightKey) -> Size { @counts.get(flight) else 0 }

pub fn BagCounts.add(edit self, flight: FlightKey) {
  claim every key: FlightKey {
    @booked_on(key) == (old self).booked_on(key) + Int(key == flight)
  }

  // A retimed flight may leave on the day before or the day after. So the time is filed under the
  // day of its earliest retiming and the day of its latest, which may be the same.
  if not @counts.has(flight) {
    @nearby.get_or_insert(service_of(flight, -max_retiming), []).push_unique(flight.departs)
    @nearby.get_or_insert(service_of(flight, max_retiming), []).push_unique(flight.departs)
  }

  @counts.get_or_insert(flight, 0) += 1
}

pub fn BagCounts.remove(edit self, flight: FlightKey) {
  proved require @booked_on(flight) > 0
  claim never panics
  claim every key: FlightKey {
    @booked_on(key) == (old self).booked_on(key) - Int(key == flight)
  }

  @counts[flight] -= 1
}

fn service_of(flight: FlightKey, shift: i32) -> Service {
  day = (flight.departs + shift).floor_div(minutes_per_day)
  Service { number: flight.number, from: flight.from, day }
}

// Whether bags take at least `limit` places on a listed flight. `booked` of them are booked on the
// flight itself, and the rest are those of `others` whose flights may have been retimed to it.
pub fn are_all_taken(
  timetable: Timetable,
  flight: FlightKey,
  limit: Int,
  booked: Size,
  others: BagCounts,
) -> Bool {
  claim never panics
  claim every slots: [Booking?] {
    if others.counts_unlisted(timetable, slots) {
      result == (booked + slots.sum(slot => legs_retimed_to(timetable, slot, flight)) >= limit)
    }
  } by {
    all_times_count(others, timetable, slots, flight)
  }

  if booked >= limit { return true }
  if others.nearby.is_empty() { return false }  // This is usual for STRANDED, and saves a copy.
  times = others.nearby.get(service_of(flight, 0)) else return false
  var free = limit - booked
  for at, departs in times {
    invariant free > 0
    invariant free
      == limit - booked - times[..at].sum(time => others.retimed_from(timetable, flight, time))

    if departs == flight.departs { continue }
    original = FlightKey { ..flight, departs }
    if is_retimed(timetable, original, flight) { free -= others.booked_on(original) }
    if free <= 0 { return true }
  }

  false
}

// Whether a bag that's booked on one flight takes a place on the other instead.
pub fn is_retimed(timetable: Timetable, booked: FlightKey, flight: FlightKey) -> Bool {
  claim never panics
  claim result == may_be_retimed(timetable, booked, flight)

  0 < (booked.departs - flight.departs).abs() <= max_retiming
    and booked.number == flight.number
    and booked.from == flight.from
    and timetable.find(booked) is none
}
