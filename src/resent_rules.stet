// How a BOOK that's sent again is known, and what it's told. Only claims use these.
import ./booking { Booking, Change }
import ./booking_rules { is_current }
import ./bookings { Bookings }
import ./desk { Answer }
import ./missed_rules { is_on_fallback }
import ./request { Request }
import ./stranded_rules { is_stranded }
import ./timetable { Timetable }
import ./wording { gives_reason }

pub spec fn is_made_by(booking: Booking, asked: Request) -> Bool {
  asked.verb is :book
    and asked.fields.first() == booking.tag.bytes
    and booking.receipt is some(receipt)
    and receipt.id == asked.id
    and receipt.words.size == asked.fields.size
    and every i, word in receipt.words { word == asked.fields[i] }
}

// Whether a booking that the change makes keeps the request and its reply.
pub spec fn keeps_receipt(change: Change, asked: Request, reply: Text) -> Bool {
  if change is :book(made) { is_made_by(made, asked) and made.receipt?.reply == reply }
}

// Whether the booking at that position hasn't ended, and was made by the same request.
pub spec fn is_resent(bookings: Bookings, asked: Request, now: Int, at: Int) -> Bool {
  0 <= at < bookings.slots.size
    and bookings.slots[at] is some(booking)
    and is_current(booking, now)
    and is_made_by(booking, asked)
}

// Whether the bag at that position can still go as its first label says.
pub spec fn label_holds(timetable: Timetable, bookings: Bookings, now: Int, at: Int) -> Bool {
  0 <= at < bookings.slots.size
    and bookings.slots[at] is some(booking)
    and not is_on_fallback(booking)
    and not is_stranded(timetable, bookings.slots, now, at)
    and now <= booking.journey.deadline
}

pub spec fn is_right_repeat(
  timetable: Timetable,
  bookings: Bookings,
  asked: Request,
  now: Int,
  answer: Answer,
) -> Bool {
  answer.change is none and every at, slot in bookings.slots {
    if is_resent(bookings, asked, now, at) {
      if label_holds(timetable, bookings, now, at) {
        slot?.receipt?.reply == answer.text
      } else {
        gives_reason(answer.text, asked.id, "scan-again")
      }
    }
  }
}
