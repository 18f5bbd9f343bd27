// Why adding up the nearby times counts every bag whose flight has been retimed, just once.
part of places

spec fn are_distinct(times: [Minute]) -> Bool {
  every j in 0..times.size {
    every i in 0..j { times[i] != times[j] }
  }
}

spec fn is_near(booked: FlightKey, service: Service) -> Bool {
  booked.number == service.number
    and booked.from == service.from
    and (booked.departs - max_retiming).floor_div(minutes_per_day) <= service.day
    and service.day <= (booked.departs + max_retiming).floor_div(minutes_per_day)
}

// Whether these have the bags of those bookings, on every flight that isn't listed.
pub spec fn BagCounts.counts_unlisted(self, timetable: Timetable, slots: [Booking?]) -> Bool {
  every key: FlightKey {
    if timetable.find(key) is none {
      @booked_on(key) == slots.sum(slot => legs_booked_on(slot, key))
    }
  }
}

spec fn BagCounts.retimed_from(
  self,
  timetable: Timetable,
  flight: FlightKey,
  departs: Minute,
) -> Int {
  booked = FlightKey { ..flight, departs }
  if may_be_retimed(timetable, booked, flight) { @booked_on(booked) } else { 0 }
}

spec fn is_from(timetable: Timetable, leg: Leg, flight: FlightKey, times: [Minute]) -> Bool {
  may_be_retimed(timetable, leg.flight, flight) and times.has(leg.flight.departs)
}

spec fn legs_from(timetable: Timetable, slot: Booking?, flight: FlightKey, times: [Minute]) -> Int {
  booking = slot else return 0
  booking.journey.legs.count(leg => is_from(timetable, leg, flight, times))
}

proof fn all_times_count(
  bags: BagCounts,
  timetable: Timetable,
  slots: [Booking?],
  flight: FlightKey,
) {
  require bags.counts_unlisted(timetable, slots)

  spec times = bags.times_near(flight)
  claim slots.sum(slot => legs_retimed_to(timetable, slot, flight))
    == times.sum(time => bags.retimed_from(timetable, flight, time))

  times_add_up(bags, timetable, slots, flight, times)
  prove every slot in slots {
    legs_retimed_to(timetable, slot, flight) == legs_from(timetable, slot, flight, times)
  } by {
    if slot is some(booking) {
      prove every leg in booking.journey.legs {
        may_be_retimed(timetable, leg.flight, flight) == is_from(timetable, leg, flight, times)
      } by {
        prove slots.sum(other => legs_booked_on(other, leg.flight)) > 0
      }
    }
  }
}

proof fn times_add_up(
  bags: BagCounts,
  timetable: Timetable,
  slots: [Booking?],
  flight: FlightKey,
  times: [Minute],
) {
  require bags.counts_unlisted(timetable, slots) and are_distinct(times)
  claim slots.sum(slot => legs_from(timetable, slot, flight, times))
    == times.sum(time => bags.retimed_from(timetable, flight, time))

  if times.size > 0 {
    times_add_up(bags, timetable, slots, flight, times[..times.size - 1])
    last_time_adds(timetable, slots, flight, times)
  }
}

proof fn last_time_adds(
  timetable: Timetable,
  slots: [Booking?],
  flight: FlightKey,
  times: [Minute],
) {
  require times.size > 0 and are_distinct(times)

  spec booked = FlightKey { ..flight, departs: times[times.size - 1] }
  claim slots.sum(slot => legs_from(timetable, slot, flight, times))
    == slots.sum(slot => legs_from(timetable, slot, flight, times[..times.size - 1]))
      + if may_be_retimed(timetable, booked, flight) {
        slots.sum(slot => legs_booked_on(slot, booked))
      } else {
        0
      }

  if slots.size > 0 {
    last_time_adds(timetable, slots[1..], flight, times)
    if slots[0] is some(booking) {
      last_time_adds_legs(timetable, booking.journey.legs, flight, times)
    }
  }
}

proof fn last_time_adds_legs(
  timetable: Timetable,
  legs: [Leg],
  flight: FlightKey,
  times: [Minute],
) {
  require times.size > 0 and are_distinct(times)

  spec booked = FlightKey { ..flight, departs: times[times.size - 1] }
  claim legs.count(leg => is_from(timetable, leg, flight, times))
    == legs.count(leg => is_from(timetable, leg, flight, times[..times.size - 1]))
      + if may_be_retimed(timetable, booked, flight) {
        legs.count(leg => leg.flight == booked)
      } else {
        0
      }

  if legs.size > 0 { last_time_adds_legs(timetable, legs[1..], flight, times) }
}

spec fn BagCounts.times_near(self, flight: FlightKey) -> [Minute] {
  times = @nearby.get(service_of(flight, 0)) else return []
  times
}
