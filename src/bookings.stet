// All the bookings, and the places that they take on each flight.
import ./booking { Booking, Change, Tag }
import ./booking_rules { is_current }
import ./minute { Minute }
import ./places { BagCounts, is_retimed }
import ./places_rules { is_full_for, legs_booked_on, places_of_bag }
import ./timetable { Flight, FlightKey, Timetable }

// `slots` are in the order of each bag's latest BOOK, which decides who has a place on an
// overbooked flight. A booking that's replaced or released leaves its slot empty.
pub type Bookings {
  pub readonly slots: List<Booking?> = [],
  positions: Map<Text, Size> = Map(),
  bag_counts: BagCounts = BagCounts.new(),
}
  claim every tag, position in @positions {
    position < @slots.size and @slots[position] is some(booking) and booking.tag == tag
  }
  claim every position, slot in @slots {
    if slot is some(booking) { @positions.get(booking.tag) == position }
  }
  claim every flight: FlightKey {
    @bag_counts.booked_on(flight) == @slots.sum(slot => legs_booked_on(slot, flight))
  }

pub fn Bookings.new() -> Bookings { Bookings {} }

// The booking may have ended, since those are only cleared now and then.
pub fn Bookings.find(self, tag: Str) -> read Booking? {
  position = try @positions.get(tag)
  @slots[position] else panic("a tag's slot holds its booking")
}

pub spec fn Bookings.position_of(self, tag: Str) -> Int { @positions.get(tag) else -1 }

pub fn Bookings.apply(edit self, take change: Change) {
  claim @slots == match old change {
    :book(booking) => without(old @slots, booking.tag) + [some(booking)]
    :release(tag) => without(old @slots, tag)
  }

  match take change {
    :book(booking) => {
      @remove(booking.tag)
      @add(booking)
    }
    :release(tag) => @remove(tag)
  }
}

fn Bookings.add(edit self, take booking: Booking) {
  proved require not @positions.has(booking.tag)
  claim @slots == old @slots + [some(old booking)]

  for at, leg in booking.journey.legs {
    invariant every flight: FlightKey {
      @bag_counts.booked_on(flight)
        == (old @bag_counts).booked_on(flight)
          + booking.journey.legs[..at].count(done => done.flight == flight)
    }

    @bag_counts.add(leg.flight)
  }

  @positions[booking.tag] = @slots.size
  @slots.push(booking)
}

fn Bookings.remove(edit self, tag: Str) {
  claim never panics
  claim @slots == without(old @slots, tag) and not @positions.has(tag)

  position = @positions.swap_remove(tag) else return
  booking = @slots[position].take() else panic("a tag's slot holds its booking")
  for at, leg in booking.journey.legs {
    invariant every flight: FlightKey {
      @bag_counts.booked_on(flight)
        == (old @bag_counts).booked_on(flight)
          - booking.journey.legs[..at].count(done => done.flight == flight)
    }

    @bag_counts.remove(leg.flight)
  }
}

spec fn without(slots: [Booking?], tag: [u8]) -> [Booking?] {
  slots.map(slot => if slot is some(booking) and booking.tag.bytes == tag { none } else { slot })
}

// Whether enough slots are empty or have ended to be worth the time that `forget_ended` takes.
pub fn Bookings.is_mostly_unused(self, now: Minute) -> Bool {
  @slots.count(slot => slot is some(booking) and not booking.has_ended(now)) * 2 < @slots.size
}

// Frees the memory of empty slots, and of bookings that have ended.
pub fn Bookings.forget_ended(edit self, now: Minute) {
  claim @slots == (old @slots).filter(slot => is_current(slot, now))

  Bookings { slots, .. } = replace(edit self, Bookings.new())
  for at, slot in take slots {
    invariant @slots == (old @slots)[..at].filter(done => is_current(done, now))

    if take slot is some(booking) and not booking.has_ended(now) { @add(booking) }
  }
}

// Whether other bags' bookings take all of the flight's places. A booking that has ended may still
// be counted, which does no harm, since all of its flights have left.
pub fn Bookings.is_full(self, timetable: Timetable, flight: Flight, tag: Tag?) -> Bool {
  proved require flight.from < timetable.airports.list.size
  claim never panics
  claim result == is_full_for(timetable, self, tag, flight)

  limit = flight.bag_places else return false
  key = timetable.key_of(flight)

  // The counts include the bag's own places, which it may take again.
  own = @own_places(timetable, key, tag)
  places.are_all_taken(timetable, key, limit + own, @bag_counts.booked_on(key), @bag_counts)
}

fn Bookings.own_places(self, timetable: Timetable, flight: FlightKey, tag: Tag?) -> Size {
  claim never panics
  claim result
    == @slots.sum(slot => if slot?.tag == tag { places_of_bag(timetable, slot, flight) } else { 0 })

  name = tag else return 0
  booking = @find(name) else return 0
  booking.journey.legs.count(leg => leg.flight == flight)
    + booking.journey.legs.count(leg => is_retimed(timetable, leg.flight, flight))
}
