// Works out what a scanner is told, and how the bookings have to change before it is.
import ./bag { Bag }
import ./booking { Booking, Change, Journey, Tag }
import ./booking_rules { is_current }
import ./bookings { Bookings }
import ./desk_rules { is_right_answer }
import ./minute { Minute }
import ./missed
import ./reply
import ./request { Refusal, Request }
import ./resent
import ./routing
import ./routing_rules { names_listed_airports }
import ./stranded
import ./timetable { Timetable }
import ./wording { gives_reason, is_one_whole_datagram }

pub data Answer { text: Text, change: Change? = none }

// `are_kept` is false if the server has nowhere to keep bookings.
pub fn answer(
  timetable: Timetable,
  bookings: Bookings,
  are_kept: Bool,
  asked: Request,
  now: Minute,
) -> Answer {
  claim never panics
  claim terminates
  claim is_right_answer(timetable, bookings, are_kept, asked, now, result)
  claim is_one_whole_datagram(result.text)

  {
    if asked.verb is not :route and not are_kept { fail Refusal.no_bookings }
    match asked.verb {
      :route | :book => {
        if resent.first_reply(timetable, bookings, asked, now) is some(text) {
          return Answer { text }
        }

        advise(asked, timetable, bookings, asked.bag(timetable.airports), now)
      }
      :missed => {
        move = missed.to_fallback(timetable, bookings, asked.only_tag(), now)
          else fail Refusal.no_fallback
        Answer { text: reply.of_move(asked.id, move.lines), change: move.change }
      }
      :release => {
        tag = asked.only_tag()
        Answer { text: reply.of_release(asked.id, tag), change: :release(tag) }
      }
      :stranded => {
        after: Tag? = if asked.fields.is_empty() { none } else { asked.only_tag() }
        Answer { text: reply.of_page(asked.id, stranded.page(timetable, bookings, after, now)) }
      }
    }
  } catch refusal {
    Answer { text: reply.of_refusal(asked.id, refusal) }
  }
}

// A bag with a tag is booked, but only if the desk can be told its route.
fn advise(
  asked: Request,
  timetable: Timetable,
  bookings: Bookings,
  bag: Bag,
  now: Minute,
) -> Answer {
  proved require names_listed_airports(timetable.airports, bag)

  advice = routing.advise(timetable, bookings, bag, now)
  text = reply.of_advice(asked.id, timetable, bag, advice) else fail Refusal.route_too_long
  tag = bag.tag else return Answer { text }
  fallback_lines = reply.fallback_lines(asked.id, timetable, bag, advice)
  receipt = resent.receipt_for(asked, text)
  Answer { text, change: booking.for_advice(tag, timetable, bag, advice, fallback_lines, receipt) }
}

// Whatever has happened to the timetable and the other bags, and even if this one has been moved, a
// BOOK that's sent again leaves its booking alone, and never gets a second label.
pub proof fn resending_changes_nothing(
  asked: Request,
  timetable: Timetable,
  bookings: Bookings,
  now: Minute,
  later_timetable: Timetable,
  later_bookings: Bookings,
  later: Minute,
  moved_to: Journey,
) {
  claim {
    first = answer(timetable, bookings, true, asked, now)
    again = answer(later_timetable, later_bookings, true, asked, later)
    every slot in later_bookings.slots {
      if asked.verb is :book
          and first.change is some(:book(made))
          and (slot == made or slot == Booking { ..made, journey: moved_to })
          and is_current(slot, later) {
        again.change is none
          and (again.text == first.text or gives_reason(again.text, asked.id, "scan-again"))
      }
    }
  }
}
