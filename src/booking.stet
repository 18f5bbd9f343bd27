// What a bag's label says. It names flights and airports by their codes, so that it means the same
// in any timetable.
import bytes { Bytes }
import ./bag { Bag }
import ./minute { Minute }
import ./routing { Route }
import ./rules { can_be_written }
import ./timetable { Code, FlightKey, Kilograms, Timetable }
import ./wording { books }

const minutes_kept_after_landing = 48 * 60

pub type Tag = Code

pub data Leg { flight: FlightKey, to: Code }

pub data Booking {
  tag: Tag,
  weight: Kilograms,
  deadline: Minute,
  legs: List<Leg>,
  last_landing: Minute,
  owner_leaves: Minute?,  // none if the owner stays at the last airport
}

// Either kind ends the tag's earlier booking.
pub type Change = book(Booking) | release(Tag)
pub Change is Bytes { is_saved = true }

// A bag that's held, or has no route, is left with no booking.
pub fn for_route(tag: Tag, timetable: Timetable, bag: Bag, found: Route?) -> Change {
  proved require can_be_written(timetable, bag, found)
  claim never panics
  claim books(result, tag, timetable, bag, found)

  route = found else return :release(tag)
  deadline = route.deadline(timetable) else return :release(tag)
  legs = route.flights.map(id => {
    flight = timetable.flights[id]
    Leg { flight: timetable.key_of(flight), to: timetable.airports.list[flight.to].code }
  })

  last_landing = timetable.flights[route.flights[route.flights.size - 1]].arrives
  owner_leaves = bag.stops[route.stop].leaves
  :book(Booking { tag, weight: bag.weight, deadline, legs, last_landing, owner_leaves })
}

// `now` is rounded up, so this is true as soon as the 48 hours are over, and no sooner.
pub fn Booking.has_ended(self, now: Minute) -> Bool {
  now > @last_landing + minutes_kept_after_landing
}

pub fn Booking.places_on(self, flight: FlightKey) -> Size {
  @legs.count(leg => leg.flight == flight)
}
