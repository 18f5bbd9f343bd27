// What a booking has to hold, and how long it lasts. Only claims use these.
import ./bag { Bag }
import ./booking { Booking, Change, Journey, Leg, Tag }
import ./routing { Advice, Route }
import ./routing_rules { load_by }
import ./timetable { FlightId, Timetable }
import ./wording { names_airport, route_text }

// Whether the slot has a booking, whose last landing was at most 48 hours ago.
pub spec fn is_current(slot: Booking?, now: Int) -> Bool {
  slot is some(booking) and now - booking.journey.last_landing <= 48 * 60
}

// Whether the change books the bag on every flight of the route and no other, and keeps its
// fallback, as its label has them. If the route has no flights, it leaves the bag with no booking.
pub spec fn books(
  change: Change,
  tag: Tag,
  timetable: Timetable,
  bag: Bag,
  advice: Advice,
) -> Bool {
  if not has_flights(advice.route) { return change == :release(tag) }
  change is :book(booking)
    and booking.tag == tag
    and booking.weight == bag.weight
    and is_journey_for(timetable, bag, advice.route, booking.journey)
    and if has_flights(advice.fallback) {
      booking.fallback is some(fallback)
        and is_journey_for(timetable, bag, advice.fallback, fallback.journey)
        and fallback.lines.bytes == route_text(timetable, bag, advice.fallback)
    } else {
      booking.fallback is none
    }
}

pub spec fn has_flights(found: Route?) -> Bool { found is some(route) and route.flights.size > 0 }

pub spec fn is_journey_for(
  timetable: Timetable,
  bag: Bag,
  found: Route?,
  journey: Journey,
) -> Bool {
  route = found else return false
  last = route.flights.last() else return false
  journey.deadline == load_by(timetable, route.flights)
    and timetable.flights.get(last)?.arrives == journey.last_landing
    and bag.stops.get(route.stop) is some(stop)
    and journey.owner_leaves == stop.leaves
    and journey.legs.size == route.flights.size
    and every i, leg in journey.legs { is_leg_for(timetable, route.flights[i], leg) }
}

spec fn is_leg_for(timetable: Timetable, id: FlightId, leg: Leg) -> Bool {
  flight = timetable.flights.get(id) else return false
  leg.flight.number == flight.number
    and leg.flight.departs == flight.departs
    and names_airport(leg.flight.from, timetable.airports, flight.from)
    and names_airport(leg.to, timetable.airports, flight.to)
}
