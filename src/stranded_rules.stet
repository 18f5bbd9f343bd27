// Which bags are stranded, and how STRANDED has to list them. Only claims use these.
import ./booking { Booking, Tag }
import ./booking_rules { is_current }
import ./places_rules { places_of_current_bags }
import ./stranded { Page, Reason, Stranded }
import ./timetable { Flight, FlightKey, Timetable }

// Whether the page has the first 30 stranded bags after that tag, or all if there are fewer, and
// says so if any are left out.
pub spec fn is_right_page(
  timetable: Timetable,
  slots: [Booking?],
  after: Tag?,
  now: Int,
  page: Page,
) -> Bool {
  any all: [Stranded] {
    lists_in_order(timetable, slots, after, now, all)
      and page.bags == all[..min(all.size, 30)]
      and page.has_more == (all.size > 30)
  }
}

// Whether these are all the stranded bags after that tag and no others, once each in byte order.
pub spec fn lists_in_order(
  timetable: Timetable,
  slots: [Booking?],
  after: Tag?,
  now: Int,
  bags: [Stranded],
) -> Bool {
  (every j in 0..bags.size {
    every i in 0..j { bags[i].tag < bags[j].tag }
  })
    and (every bag in bags {
      is_after(bag.tag, after)
        and any at in 0..slots.size { is_stranded_as(timetable, slots, now, at, bag) }
    })
    and every at, slot in slots {
      if slot is some(booking)
          and is_after(booking.tag, after)
          and is_stranded(timetable, slots, now, at) {
        any bag in bags { bag.tag == booking.tag }
      }
    }
}

pub spec fn is_after(tag: Tag, after: Tag?) -> Bool {
  if after is some(last) { last < tag }
}

// Whether the booking at that position hasn't ended, and has a flight that fails.
pub spec fn is_stranded(timetable: Timetable, slots: [Booking?], now: Int, at: Int) -> Bool {
  0 <= at < slots.size
    and is_current(slots[at], now)
    and slots[at] is some(booking)
    and not works_up_to(timetable, slots[..at], now, booking, booking.journey.legs.size)
}

pub spec fn is_stranded_as(
  timetable: Timetable,
  slots: [Booking?],
  now: Int,
  at: Int,
  bag: Stranded,
) -> Bool {
  0 <= at < slots.size
    and is_current(slots[at], now)
    and slots[at] is some(booking)
    and is_first_failure(timetable, slots[..at], now, booking, bag)
}

// `earlier` has the bookings whose latest BOOK came before this one's.
pub spec fn is_first_failure(
  timetable: Timetable,
  earlier: [Booking?],
  now: Int,
  booking: Booking,
  bag: Stranded,
) -> Bool {
  bag.tag == booking.tag and any i in 0..booking.journey.legs.size {
    bag.flight == booking.journey.legs[i].flight
      and reason_for(timetable, earlier, now, booking, i) == bag.reason
      and works_up_to(timetable, earlier, now, booking, i)
  }
}

pub spec fn works_up_to(
  timetable: Timetable,
  earlier: [Booking?],
  now: Int,
  booking: Booking,
  count: Int,
) -> Bool {
  every i in 0..count { reason_for(timetable, earlier, now, booking, i) is none }
}

// Why the booking's flight at that position fails, if it does.
pub spec fn reason_for(
  timetable: Timetable,
  earlier: [Booking?],
  now: Int,
  booking: Booking,
  i: Int,
) -> Reason? {
  leg = booking.journey.legs.get(i) else return none
  flight = listed(timetable, leg.flight) else return :gone
  origin = timetable.airports.list.get(flight.from) else return :gone
  if timetable.airports.list.get(flight.to)?.code != leg.to { return :gone }
  if flight.is_cancelled { return :cancelled }
  if booking.weight > flight.max_bag_weight { return :too_heavy }
  if flight.bag_places is some(places)
      and places <= places_of_current_bags(timetable, earlier, now, leg.flight) {
    return :no_room
  }

  if flight.departs - ready_for(timetable, booking, i) < origin.handling_minutes {
    return :too_late
  }

  if i + 1 == booking.journey.legs.size
      and booking.journey.owner_leaves is some(leaves)
      and not flight.arrives < leaves {
    return :too_late
  }

  none
}

// When the flight before that one lands, or for the first, the label's deadline.
pub spec fn ready_for(timetable: Timetable, booking: Booking, i: Int) -> Int {
  before = booking.journey.legs.get(i - 1) else return booking.journey.deadline
  flight = listed(timetable, before.flight) else return 0
  flight.arrives
}

// `find` has claims of its own, which say that it finds a flight with that key if there's one.
pub spec fn listed(timetable: Timetable, key: FlightKey) -> Flight? {
  id = timetable.find(key) else return none
  timetable.flights.get(id)
}
