// What each request is told, and what it does to the bookings. Only claims use these.
import ./booking { Tag }
import ./booking_rules { books }
import ./bookings { Bookings }
import ./desk { Answer }
import ./missed { Move }
import ./missed_rules { is_right_move }
import ./request { Request }
import ./resent_rules { is_resent, is_right_repeat, keeps_receipt }
import ./routing { Advice }
import ./routing_rules { is_right_advice }
import ./stranded { Page }
import ./stranded_rules { is_right_page }
import ./timetable { Timetable }
import ./wording { fits, gives_reason, is_refusal, page_text, reply_text, tells }

pub spec fn is_right_answer(
  timetable: Timetable,
  bookings: Bookings,
  are_kept: Bool,
  asked: Request,
  now: Int,
  answer: Answer,
) -> Bool {
  if asked.verb is not :route and not are_kept { return refuses(asked, answer) }
  match asked.verb {
    :route => answers_scan(timetable, bookings, asked, now, answer)
    :book => if any at in 0..bookings.slots.size { is_resent(bookings, asked, now, at) } {
      is_right_repeat(timetable, bookings, asked, now, answer)
    } else {
      answers_scan(timetable, bookings, asked, now, answer)
    }
    :missed => answers_missed(timetable, bookings, asked, now, answer)
    :release => answers_release(asked, answer)
    :stranded => answers_stranded(timetable, bookings, asked, now, answer)
  }
}

// A refusal changes nothing.
spec fn refuses(asked: Request, answer: Answer) -> Bool {
  is_refusal(answer.text, asked.id) and answer.change is none
}

// A ROUTE or a new BOOK. Only a BOOK has a tag, and it's booked only if the desk is told its route.
spec fn answers_scan(
  timetable: Timetable,
  bookings: Bookings,
  asked: Request,
  now: Int,
  answer: Answer,
) -> Bool {
  if asked.bag(timetable.airports) returns bag {
    any advice: Advice {
      is_right_advice(timetable, bookings, bag, now, advice)
        and tells(answer.text, asked.id, timetable, bag, advice)
        and if bag.tag is some(tag) and fits(asked.id, timetable, bag, advice) {
          answer.change is some(change)
            and books(change, tag, timetable, bag, advice)
            and keeps_receipt(change, asked, answer.text)
        } else {
          answer.change is none
        }
    }
  } else {
    refuses(asked, answer)
  }
}

spec fn answers_missed(
  timetable: Timetable,
  bookings: Bookings,
  asked: Request,
  now: Int,
  answer: Answer,
) -> Bool {
  if asked.only_tag() returns tag {
    any found: Move? {
      is_right_move(timetable, bookings, tag, now, found)
        and if found is some(move) {
          answer.text.bytes == reply_text(asked.id, move.lines) and answer.change == move.change
        } else {
          gives_reason(answer.text, asked.id, "no-fallback") and answer.change is none
        }
    }
  } else {
    refuses(asked, answer)
  }
}

spec fn answers_release(asked: Request, answer: Answer) -> Bool {
  if asked.only_tag() returns tag {
    answer.text.bytes == reply_text(asked.id, "RELEASED " + tag.bytes + "\n")
      and answer.change == :release(tag)
  } else {
    refuses(asked, answer)
  }
}

spec fn answers_stranded(
  timetable: Timetable,
  bookings: Bookings,
  asked: Request,
  now: Int,
  answer: Answer,
) -> Bool {
  if asked.fields.size == 0 {
    is_right_list(timetable, bookings, none, now, asked.id, answer)
  } else if asked.only_tag() returns tag {
    is_right_list(timetable, bookings, tag, now, asked.id, answer)
  } else {
    refuses(asked, answer)
  }
}

spec fn is_right_list(
  timetable: Timetable,
  bookings: Bookings,
  after: Tag?,
  now: Int,
  id: [u8],
  answer: Answer,
) -> Bool {
  answer.change is none and any page: Page {
    is_right_page(timetable, bookings.slots, after, now, page)
      and answer.text.bytes == page_text(id, page)
  }
}
