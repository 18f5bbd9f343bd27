// When a bag is moved onto its fallback, and what that does. Only claims use these.
import ./booking { Booking, Journey, Leg, Tag }
import ./booking_rules { is_current }
import ./bookings { Bookings }
import ./missed { Move }
import ./places_rules { is_full_for }
import ./stranded_rules { is_stranded, listed, works_up_to }
import ./timetable { Kilograms, Timetable }

// Whether there's a move just when the tag's booking can be moved, and it's the right one.
pub spec fn is_right_move(
  timetable: Timetable,
  bookings: Bookings,
  tag: Tag,
  now: Int,
  found: Move?,
) -> Bool {
  move = found else return every at in 0..bookings.slots.size {
    not can_move(timetable, bookings, tag, now, at)
  }

  any at in 0..bookings.slots.size {
    can_move(timetable, bookings, tag, now, at)
      and bookings.slots[at] is some(booking)
      and booking.fallback?.lines == move.lines
      and if is_on_fallback(booking) {
        move.change is none
      } else {
        move.change == :book(on_fallback(booking))
      }
  }
}

// Whether that position has the tag's booking, with a fallback that's still to be loaded, works
// with the timetable, and has places for the bag.
spec fn can_move(timetable: Timetable, bookings: Bookings, tag: Tag, now: Int, at: Int) -> Bool {
  if not 0 <= at < bookings.slots.size { return false }
  booking = bookings.slots[at] else return false
  journey = booking.fallback?.journey else return false
  keeps_its_places = is_on_fallback(booking) and not is_stranded(timetable, bookings.slots, now, at)
  booking.tag == tag
    and is_current(booking, now)
    and now <= journey.deadline
    and works_up_to(timetable, [], now, on_fallback(booking), journey.legs.size)
    and (keeps_its_places
      or every leg in journey.legs { has_room_on(timetable, bookings, tag, leg) })
}

pub spec fn has_room_on(timetable: Timetable, bookings: Bookings, tag: Tag, leg: Leg) -> Bool {
  listed(timetable, leg.flight) is some(flight)
    and not is_full_for(timetable, bookings, tag, flight)
}

pub spec fn is_on_fallback(booking: Booking) -> Bool {
  booking.fallback?.journey == booking.journey
}

spec fn on_fallback(booking: Booking) -> Booking {
  fallback = booking.fallback else return booking
  Booking { ..booking, journey: fallback.journey }
}

// The rest says what must never happen to a bag that's sent on its fallback, without those rules.

// Whether a bag that's handed in `now` is left behind by one of its fallback's flights, or lands
// after its owner has gone.
pub spec fn is_lost_on_fallback(timetable: Timetable, booking: Booking, now: Int) -> Bool {
  journey = booking.fallback?.journey else return true
  any i in 0..journey.legs.size { is_lost_at(timetable, journey, booking.weight, now, i) }
}

spec fn is_lost_at(
  timetable: Timetable,
  journey: Journey,
  weight: Kilograms,
  now: Int,
  i: Int,
) -> Bool {
  leg = journey.legs.get(i) else return true
  flight = listed(timetable, leg.flight) else return true
  origin = timetable.airports.list.get(flight.from) else return true
  landed = if journey.legs.get(i - 1) is some(before) {
    listed(timetable, before.flight)
  } else {
    none
  }

  flight.is_cancelled
    or weight > flight.max_bag_weight
    or (landed?.arrives else now) + origin.handling_minutes > flight.departs
    or timetable.airports.list.get(flight.to)?.code != leg.to
    or (i == journey.legs.size - 1
      and journey.owner_leaves is some(leaves)
      and flight.arrives >= leaves)
}
