// What a bag's label says. It names flights and airports by their codes, so that it means the same
// in any timetable.
import bytes { Bytes }
import ./minute { Minute }
import ./timetable { Code, FlightKey, Kilograms }

const minutes_kept_after_landing = 48 * 60

pub type Tag = Code

pub data Leg { flight: FlightKey, to: Code }

pub data Booking {
  tag: Tag,
  weight: Kilograms,
  deadline: Minute,
  legs: List<Leg>,
  last_landing: Minute,
  owner_leaves: Minute?,  // none if the owner stays at the last airport
}

// Either kind ends the tag's earlier booking.
pub type Change = book(Booking) | release(Tag)
pub Change is Bytes { is_saved = true }

// `now` is rounded up, so this is true as soon as the 48 hours are over, and no sooner.
pub fn Booking.has_ended(self, now: Minute) -> Bool {
  now > @last_landing + minutes_kept_after_landing
}

pub fn Booking.places_on(self, flight: FlightKey) -> Size {
  @legs.count(leg => leg.flight == flight)
}
