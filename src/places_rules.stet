// Which bags take a place on a flight, and when it's full. Only claims use these.
import ./booking { Booking, Tag }
import ./booking_rules { is_current }
import ./bookings { Bookings }
import ./timetable { Flight, FlightKey, Timetable }

// Whether the bookings of bags with other tags take all of the flight's places.
pub spec fn is_full_for(
  timetable: Timetable,
  bookings: Bookings,
  tag: Tag?,
  flight: Flight,
) -> Bool {
  places = flight.bag_places else return false
  origin = timetable.airports.list.get(flight.from) else return false
  key = FlightKey { number: flight.number, from: origin.code, departs: flight.departs }
  bookings.slots.sum(slot => if slot?.tag == tag { 0 } else { places_of_bag(timetable, slot, key) })
    >= places
}

// The places that all the bookings that haven't ended take on a listed flight.
pub spec fn places_of_current_bags(
  timetable: Timetable,
  slots: [Booking?],
  now: Int,
  flight: FlightKey,
) -> Int {
  slots.sum(slot => if is_current(slot, now) { places_of_bag(timetable, slot, flight) } else { 0 })
}

// The places that the slot's bag takes on a listed flight, even if its booking has ended.
pub spec fn places_of_bag(timetable: Timetable, slot: Booking?, flight: FlightKey) -> Int {
  legs_booked_on(slot, flight) + legs_retimed_to(timetable, slot, flight)
}

// The legs of the slot's booking that name this very flight.
pub spec fn legs_booked_on(slot: Booking?, flight: FlightKey) -> Int {
  booking = slot else return 0
  booking.journey.legs.count(leg => leg.flight == flight)
}

// The legs that name another flight, which may have been retimed to this one.
pub spec fn legs_retimed_to(timetable: Timetable, slot: Booking?, flight: FlightKey) -> Int {
  booking = slot else return 0
  booking.journey.legs.count(leg => may_be_retimed(timetable, leg.flight, flight))
}

// Whether `booked` isn't listed, and `flight` has its number and origin and leaves up to six hours
// earlier or later. `find` has claims of its own, which say that it finds a flight if there's one.
pub spec fn may_be_retimed(timetable: Timetable, booked: FlightKey, flight: FlightKey) -> Bool {
  timetable.find(booked) is none
    and flight.number == booked.number
    and flight.from == booked.from
    and flight.departs != booked.departs
    and -6 * 60 <= flight.departs - booked.departs <= 6 * 60
}
