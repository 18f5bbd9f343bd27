// When a bag is moved onto its fallback, and what that does. Only claims use these.
import ./booking { Booking, Tag }
import ./bookings { without }
import ./missed { Move }
import ./rules { is_current }
import ./stranded_rules { works_up_to }
import ./timetable { Timetable }
import ./wording { journey_of }

// Whether there's a move just when the tag's booking can be moved, and it's the right one.
pub spec fn is_right_move(
  timetable: Timetable,
  slots: [Booking?],
  tag: Tag,
  now: Int,
  found: Move?,
) -> Bool {
  move = found
    else return every at in 0..slots.size { not can_move(timetable, slots, tag, now, at) }
  any at in 0..slots.size {
    can_move(timetable, slots, tag, now, at)
      and slots[at] is some(booking)
      and booking.fallback?.lines == move.lines
      and if is_on_fallback(booking) {
        move.change is none
      } else {
        move.change == :book(on_fallback(booking))
      }
  }
}

// Whether that position has the tag's booking, with a fallback that's still to be loaded and that
// wouldn't strand the bag. A move counts as the latest BOOK, but sending it again doesn't.
pub spec fn can_move(timetable: Timetable, slots: [Booking?], tag: Tag, now: Int, at: Int) -> Bool {
  if not 0 <= at < slots.size { return false }
  booking = slots[at] else return false
  fallback = booking.fallback else return false
  earlier = if is_on_fallback(booking) { slots[..at] } else { slots }
  booking.tag == tag
    and is_current(booking, now)
    and now <= fallback.journey.deadline
    and works_up_to(
      timetable,
      without(earlier, tag),
      now,
      on_fallback(booking),
      fallback.journey.legs.size,
    )
}

spec fn is_on_fallback(booking: Booking) -> Bool {
  booking.fallback?.journey == journey_of(booking)
}

spec fn on_fallback(booking: Booking) -> Booking {
  fallback = booking.fallback else return booking
  Booking {
    ..booking,
    deadline: fallback.journey.deadline,
    legs: fallback.journey.legs,
    last_landing: fallback.journey.last_landing,
    owner_leaves: fallback.journey.owner_leaves,
  }
}
