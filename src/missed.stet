// Moves a bag that missed its deadline onto its fallback.
import ./booking { Booking, Change, Lines, Tag }
import ./bookings { Bookings }
import ./minute { Minute }
import ./missed_rules { is_right_move }
import ./stranded
import ./timetable { Timetable }

// `change` is none if the bag has already been moved, so that it keeps its turn for a place.
pub data Move { lines: Lines, change: Change? }

// Returns none if there's no fallback to put the bag on. One that was printed may since have filled
// up, left, or been broken by a new timetable, so it's checked each time that it's asked for.
pub fn to_fallback(timetable: Timetable, bookings: Bookings, tag: Tag, now: Minute) -> Move? {
  claim never panics
  claim is_right_move(timetable, bookings.slots, tag, now, result)

  position = try bookings.position_of(tag)
  booking = bookings.slots[position] else panic("a tag's slot holds its booking")
  fallback = try booking.fallback
  if booking.has_ended(now) or fallback.journey.deadline < now { return none }

  moved = booking.on(fallback.journey)
  was_moved = moved == booking
  ahead = if was_moved { bookings.slots[..position] } else { bookings.slots[..] }
  if not stranded.works_behind(timetable, ahead, moved, now) { return none }
  Move { lines: fallback.lines, change: if was_moved { none } else { :book(moved) } }
}
