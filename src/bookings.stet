// All the bookings, and the places that they take on each flight.
import ./booking { Booking, Change, Tag }
import ./minute { Minute }
import ./timetable { Flight, FlightKey, Timetable }

// `slots` are in the order of each bag's latest BOOK, which decides who has a place on an
// overbooked flight. A booking that's replaced or released leaves its slot empty.
pub type Bookings {
  pub readonly slots: List<Booking?> = [],
  positions: Map<Text, Size> = Map(),
  taken: Map<FlightKey, Int> = Map(),
}

pub fn Bookings.new() -> Bookings { Bookings {} }

pub fn Bookings.apply(edit self, take change: Change) {
  match take change {
    :book(booking) => {
      @remove(booking.tag)
      @add(booking)
    }
    :release(tag) => @remove(tag)
  }
}

fn Bookings.add(edit self, take booking: Booking) {
  for leg in booking.legs { @taken.increment(leg.flight) }

  @positions[booking.tag] = @slots.size
  @slots.push(booking)
}

fn Bookings.remove(edit self, tag: Str) {
  position = @positions.swap_remove(tag) else return
  booking = @slots[position].take() else panic("a tag's slot holds its booking")
  for leg in booking.legs { @taken[leg.flight] -= 1 }
}

// Whether enough slots are empty or have ended to be worth the time that `forget_ended` takes.
pub fn Bookings.is_mostly_unused(self, now: Minute) -> Bool {
  @slots.count(slot => slot is some(booking) and not booking.has_ended(now)) * 2 < @slots.size
}

// Frees the memory of empty slots, and of bookings that have ended.
pub fn Bookings.forget_ended(edit self, now: Minute) {
  Bookings { slots, .. } = replace(edit self, Bookings.new())
  for slot in take slots {
    if take slot is some(booking) and not booking.has_ended(now) { @add(booking) }
  }
}

// Whether other bags' bookings take all of the flight's places. A booking that has ended may still
// be counted, which does no harm, since all of its flights have left.
pub fn Bookings.is_full(self, timetable: Timetable, flight: Flight, tag: Tag?) -> Bool {
  places = flight.bag_places else return false
  key = timetable.key_of(flight)
  (@taken.get(key) else 0) - @own_places(key, tag) >= places
}

fn Bookings.own_places(self, flight: FlightKey, tag: Tag?) -> Size {
  name = tag else return 0
  position = @positions.get(name) else return 0
  booking = @slots[position] else panic("a tag's slot holds its booking")
  booking.places_on(flight)
}
