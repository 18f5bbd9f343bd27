// Answers a BOOK that's sent again. Its first reply may already be on the bag, so it never gets
// another route.
import ./booking { Receipt, Reply }
import ./bookings { Bookings }
import ./minute { Minute }
import ./request { Refusal, Request }
import ./resent_rules { is_resent, label_holds }
import ./stranded
import ./timetable { Timetable }

pub fn receipt_for(asked: Request, reply: Reply) -> Receipt {
  Receipt { id: asked.id, words: asked.fields.map(word => copy word), reply }
}

// Returns none unless this request made its tag's booking. Fails if that reply no longer holds.
pub fn first_reply(timetable: Timetable, bookings: Bookings, asked: Request, now: Minute) -> Reply?
    fails Refusal {
  claim never panics
  claim (succeeds and result is none)
    == not any at in 0..bookings.slots.size { is_resent(bookings, asked, now, at) }
  claim every at, slot in bookings.slots {
    if is_resent(bookings, asked, now, at) {
      if label_holds(timetable, bookings, now, at) {
        succeeds and result == slot?.receipt?.reply
      } else {
        fails :scan_again
      }
    }
  }

  if asked.verb is not :book { return none }
  tag = try asked.fields.first()?.utf8()
  booking = try bookings.find(tag)
  receipt = try booking.receipt
  if booking.has_ended(now) or not is_for(receipt, asked) { return none }

  if booking.is_moved()
      or booking.journey.deadline < now
      or stranded.is_bag_stranded(timetable, bookings, booking.tag, now) {
    fail :scan_again
  }

  receipt.reply
}

fn is_for(receipt: Receipt, asked: Request) -> Bool {
  receipt.id == asked.id
    and receipt.words.size == asked.fields.size
    and every i in 0..receipt.words.size { receipt.words[i] == asked.fields[i] }
}
