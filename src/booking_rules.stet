// How long a booking lasts. Only claims use this.
import ./booking { Booking }

// Whether the slot has a booking, whose last landing was at most 48 hours ago.
pub spec fn is_current(slot: Booking?, now: Int) -> Bool {
  slot is some(booking) and now - booking.last_landing <= 48 * 60
}
