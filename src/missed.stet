// Moves a bag that missed its deadline onto its fallback.
import ./booking { Booking, Change, Lines, Tag }
import ./bookings { Bookings }
import ./minute { Minute }
import ./missed_rules { has_room_on, is_lost_on_fallback, is_right_move }
import ./stranded
import ./timetable { Timetable }

// `change` is none if the bag has already been moved, so that it keeps its turn for a place.
pub data Move { lines: Lines, change: Change? }

// Returns none if there's no fallback to put the bag on. One that was printed may since have filled
// up, left, or been broken by a new timetable, so it's checked each time that it's asked for.
pub fn to_fallback(timetable: Timetable, bookings: Bookings, tag: Tag, now: Minute) -> Move? {
  claim never panics
  claim is_right_move(timetable, bookings, tag, now, result)
  claim every slot in bookings.slots {
    if result is not none and slot is some(label) and label.tag == tag {
      not is_lost_on_fallback(timetable, label, now)
    }
  }

  // No flight is given more bags than it has places.
  claim if result?.change is some(:book(label)) {
    every leg in label.journey.legs { has_room_on(timetable, bookings, label.tag, leg) }
  }

  booking = try bookings.find(tag)
  fallback = try booking.fallback
  if booking.has_ended(now) or fallback.journey.deadline < now { return none }

  moved = Booking { ..booking, journey: fallback.journey }
  if not stranded.works_alone(timetable, moved) { return none }

  // On an overbooked flight, a bag that has already been moved may be one of those with a place.
  was_moved = booking.is_moved()
  has_places = stranded.has_room(timetable, bookings, moved)
    or (was_moved and not stranded.is_bag_stranded(timetable, bookings, tag, now))
  if not has_places { return none }
  Move { lines: fallback.lines, change: if was_moved { none } else { :book(moved) } }
}
