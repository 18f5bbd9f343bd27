// Facts about the counts of places that src/stranded.stet relies on.
part of stranded

// No count can overflow, since `bookings` holds the count of all the bags on each flight.
proof fn count_has_room(bookings: Bookings, now: Int, at: Int, booking: Booking, done: Int) {
  require 0 <= at < bookings.slots.size and bookings.slots[at] == booking
  require 0 <= done < booking.journey.legs.size

  spec key = booking.journey.legs[done].flight
  claim bookings.slots[..at].sum(slot => if is_current(slot, now) {
    legs_booked_on(slot, key)
  } else {
    0
  }) + booking.journey.legs[..done].count(leg => leg.flight == key) < 1 << 56

  sum_le(
    bookings.slots[..at],
    slot => if is_current(slot, now) { legs_booked_on(slot, key) } else { 0 },
    slot => legs_booked_on(slot, key),
  )
  prove booking.journey.legs[..done].count(leg => leg.flight == key) < legs_booked_on(booking, key)
}

// Earlier bookings can only strand a bag by filling one of its flights.
proof fn others_only_take_room(
  timetable: Timetable,
  bookings: Bookings,
  now: Int,
  at: Int,
  booking: Booking,
) {
  require 0 <= at < bookings.slots.size and bookings.slots[at] == booking
  claim every i in 0..booking.journey.legs.size {
    if reason_for(timetable, bookings.slots[..at], now, booking, i) is none {
      reason_for(timetable, [], now, booking, i) is none
    }
  }

  claim every i, leg in booking.journey.legs {
    if reason_for(timetable, [], now, booking, i) is none
        and stranded_rules.listed(timetable, leg.flight) is some(flight)
        and not is_full_for(timetable, bookings, booking.tag, flight) {
      reason_for(timetable, bookings.slots[..at], now, booking, i) is none
    }
  } by {
    earlier_bags_are_others(timetable, bookings, now, at, booking, leg.flight)
  }
}

proof fn earlier_bags_are_others(
  timetable: Timetable,
  bookings: Bookings,
  now: Int,
  at: Int,
  booking: Booking,
  key: FlightKey,
) {
  require 0 <= at < bookings.slots.size and bookings.slots[at] == booking
  claim places_of_current_bags(timetable, bookings.slots[..at], now, key)
    <= bookings.slots.sum(slot => if slot?.tag == booking.tag {
      0
    } else {
      places_of_bag(timetable, slot, key)
    })

  sum_le(
    bookings.slots[..at],
    slot => if is_current(slot, now) { places_of_bag(timetable, slot, key) } else { 0 },
    slot => if slot?.tag == booking.tag { 0 } else { places_of_bag(timetable, slot, key) },
  )
}
