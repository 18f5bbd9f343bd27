// When a bag is moved onto its fallback, and what that does. Only claims use these.
import ./booking { Booking, Leg, Tag }
import ./bookings { Bookings }
import ./missed { Move }
import ./rules { is_current, is_full_for }
import ./stranded_rules { is_stranded, listed, works_up_to }
import ./timetable { Timetable }
import ./wording { journey_of }

// Whether there's a move just when the tag's booking can be moved, and it's the right one.
pub spec fn is_right_move(
  timetable: Timetable,
  bookings: Bookings,
  tag: Tag,
  now: Int,
  found: Move?,
) -> Bool {
  move = found else return every at in 0..bookings.slots.size {
    not can_move(timetable, bookings, tag, now, at)
  }

  any at in 0..bookings.slots.size {
    can_move(timetable, bookings, tag, now, at)
      and bookings.slots[at] is some(booking)
      and booking.fallback?.lines == move.lines
      and if is_on_fallback(booking) {
        move.change is none
      } else {
        move.change == :book(on_fallback(booking))
      }
  }
}

// Whether that position has the tag's booking, with a fallback that's still to be loaded, works
// with the timetable, and has places for the bag.
spec fn can_move(timetable: Timetable, bookings: Bookings, tag: Tag, now: Int, at: Int) -> Bool {
  if not 0 <= at < bookings.slots.size { return false }
  booking = bookings.slots[at] else return false
  journey = booking.fallback?.journey else return false
  keeps_its_places = is_on_fallback(booking) and not is_stranded(timetable, bookings.slots, now, at)
  booking.tag == tag
    and is_current(booking, now)
    and now <= journey.deadline
    and works_up_to(timetable, [], now, on_fallback(booking), journey.legs.size)
    and (keeps_its_places
      or every leg in journey.legs { has_room_on(timetable, bookings, tag, leg) })
}

pub spec fn has_room_on(timetable: Timetable, bookings: Bookings, tag: Tag, leg: Leg) -> Bool {
  listed(timetable, leg.flight) is some(flight)
    and not is_full_for(timetable, bookings, tag, flight)
}

spec fn is_on_fallback(booking: Booking) -> Bool {
  booking.fallback?.journey == journey_of(booking)
}

spec fn on_fallback(booking: Booking) -> Booking {
  fallback = booking.fallback else return booking
  Booking {
    ..booking,
    deadline: fallback.journey.deadline,
    legs: fallback.journey.legs,
    last_landing: fallback.journey.last_landing,
    owner_leaves: fallback.journey.owner_leaves,
  }
}
