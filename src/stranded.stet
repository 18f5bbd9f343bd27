// Finds the bookings that don't work with a timetable.
part proofs/stranded

import ./booking { Booking, Leg, Tag }
import ./booking_rules { is_current }
import ./bookings { Bookings }
import ./minute { Minute }
import ./places { BagCounts }
import ./places_rules { is_full_for, legs_booked_on, places_of_bag, places_of_current_bags }
import ./stranded_rules {
  is_first_failure, is_right_page, is_stranded, is_stranded_as, lists_in_order, ready_for,
  reason_for, works_up_to,
}
import ./timetable { FlightId, FlightKey, Timetable }

const page_size = 30

pub table Reason | word: Str {
  gone           | "gone"
  cancelled      | "cancelled"
  too_heavy      | "too-heavy"
  no_room        | "no-room"
  too_late       | "too-late"
}

// `flight` is the first one on the label that fails.
pub data Stranded { tag: Tag, flight: FlightKey, reason: Reason }

pub data Page { bags: List<Stranded>, has_more: Bool }

// The bags whose turn for a place comes before that of the one in hand, by the flight that they're
// booked on. Most flights are listed, and those are quicker to count by their ids.
data EarlierBags {
  on_listed: Map<FlightId, Size> = Map(),
  on_unlisted: BagCounts = BagCounts.new(),
}

fn EarlierBags.fill(self, timetable: Timetable, id: FlightId, key: FlightKey, limit: u32) -> Bool {
  proved require timetable.find(key) == id
  claim never panics
  claim every earlier: [Booking?], now: Int {
    if counts_bags_of(timetable, earlier, now, self) {
      result == (limit <= places_of_current_bags(timetable, earlier, now, key))
    }
  } by {
    prove @on_unlisted.counts_unlisted(timetable, earlier.filter(slot => is_current(slot, now)))
  }

  places.are_all_taken(timetable, key, limit, @on_listed.get(id) else 0, @on_unlisted)
}

spec fn EarlierBags.booked_on(self, timetable: Timetable, key: FlightKey) -> Int {
  id = timetable.find(key) else return @on_unlisted.booked_on(key)
  @on_listed.get(id) else 0
}

// Returns the first stranded bags in order of tag, leaving out `after` and the tags before it.
pub fn page(timetable: Timetable, bookings: Bookings, after: Tag?, now: Minute) -> Page {
  claim never panics
  claim is_right_page(timetable, bookings.slots, after, now, result)
  claim result.bags.size <= 30

  var bags = find_all(timetable, bookings, now)
  if after is some(tag) { bags.retain(bag => bag.tag > tag) }
  bags.sort_with((a, b) => a.tag < b.tag)
  prove lists_in_order(timetable, bookings.slots, after, now, bags)
  has_more = bags.size > page_size
  bags.truncate(page_size)
  Page { bags, has_more }
}

fn find_all(timetable: Timetable, bookings: Bookings, now: Minute) -> List<Stranded> {
  claim never panics
  claim has_all_stranded(timetable, bookings.slots, now, bookings.slots.size, result)

  var found = List<Stranded>(), earlier_bags = EarlierBags {}
  for at, slot in bookings.slots {
    invariant found.size <= at and has_all_stranded(timetable, bookings.slots, now, at, found)
    invariant counts_bags_of(timetable, bookings.slots[..at], now, earlier_bags)

    booking = slot else continue
    if booking.has_ended(now) { continue }
    ids = booking.journey.legs.map(leg => timetable.find(leg.flight))
    failure = first_failure(timetable, booking, ids, earlier_bags)
    if failure is some(bag) { found.push(bag) }

    // A bag that's stranded keeps its places too.
    spec before = earlier_bags
    for done, listed in ids {
      invariant every key: FlightKey {
        earlier_bags.booked_on(timetable, key)
          == before.booked_on(timetable, key)
            + booking.journey.legs[..done].count(leg => leg.flight == key)
      }

      proof count_has_room(bookings, now, at, booking, done)
      if listed is some(id) {
        earlier_bags.on_listed.get_or_insert(id, 0) += 1
      } else {
        earlier_bags.on_unlisted.add(booking.journey.legs[done].flight)
      }
    }
  }

  found
}

// If the bag is on an overbooked flight, this takes as long as a page does.
pub fn is_bag_stranded(timetable: Timetable, bookings: Bookings, tag: Tag, now: Minute) -> Bool {
  claim never panics
  claim every at, slot in bookings.slots {
    if slot?.tag == tag { result == is_stranded(timetable, bookings.slots, now, at) }
  }

  booking = bookings.find(tag) else return false
  if booking.has_ended(now) { return false }
  proof others_only_take_room(timetable, bookings, now, bookings.position_of(tag), booking)
  if not works_alone(timetable, booking) { return true }
  if has_room(timetable, bookings, booking) { return false }
  find_all(timetable, bookings, now).any(bag => bag.tag == tag)
}

// Whether all of the booking's flights are listed, and none is full for its bag.
pub fn has_room(timetable: Timetable, bookings: Bookings, booking: Booking) -> Bool {
  booking.journey.legs.all(leg => {
    timetable.find(leg.flight) is some(id)
      and not bookings.is_full(timetable, timetable.flights[id], booking.tag)
  })
}

// Whether all of the booking's flights would work, if no other bag took a place on them.
pub fn works_alone(timetable: Timetable, booking: Booking) -> Bool {
  claim never panics
  claim every now: Int {
    result == works_up_to(timetable, [], now, booking, booking.journey.legs.size)
  }

  ids = booking.journey.legs.map(leg => timetable.find(leg.flight))
  first_failure(timetable, booking, ids, EarlierBags {}) is none
}

// `ids` has the flight for each of the booking's legs, if it's listed.
fn first_failure(
  timetable: Timetable,
  booking: Booking,
  ids: [FlightId?],
  earlier_bags: EarlierBags,
) -> Stranded? {
  proved require ids.size == booking.journey.legs.size
    and every i, leg in booking.journey.legs { ids[i] == timetable.find(leg.flight) }
  claim never panics
  claim every earlier: [Booking?], now: Int {
    if counts_bags_of(timetable, earlier, now, earlier_bags) {
      if result is some(bag) {
        is_first_failure(timetable, earlier, now, booking, bag)
      } else {
        works_up_to(timetable, earlier, now, booking, booking.journey.legs.size)
      }
    }
  }

  var ready = booking.journey.deadline  // when the bag is at the next flight's airport
  for at, leg in booking.journey.legs {
    invariant ready == ready_for(timetable, booking, at)
    invariant every earlier: [Booking?], now: Int {
      if counts_bags_of(timetable, earlier, now, earlier_bags) {
        works_up_to(timetable, earlier, now, booking, at)
      }
    }

    id = ids[at] else return stranded_on(booking, leg, :gone)
    flight = timetable.flights[id]
    if timetable.airports.list[flight.to].code != leg.to { return stranded_on(booking, leg, :gone) }
    if flight.is_cancelled { return stranded_on(booking, leg, :cancelled) }
    if flight.max_bag_weight < booking.weight { return stranded_on(booking, leg, :too_heavy) }
    if flight.bag_places is some(limit) and earlier_bags.fill(timetable, id, leg.flight, limit) {
      return stranded_on(booking, leg, :no_room)
    }

    is_last = at == booking.journey.legs.size - 1
    misses_owner =
      is_last and booking.journey.owner_leaves is some(leaves) and flight.arrives >= leaves
    if ready > timetable.loading_deadline(flight) or misses_owner {
      return stranded_on(booking, leg, :too_late)
    }

    ready = flight.arrives
  }

  none
}

fn stranded_on(booking: Booking, leg: Leg, reason: Reason) -> Stranded {
  Stranded { tag: booking.tag, flight: leg.flight, reason }
}

// Whether `bags` are those of the first `count` slots that are stranded, once each.
spec fn has_all_stranded(
  timetable: Timetable,
  slots: [Booking?],
  now: Int,
  count: Int,
  bags: [Stranded],
) -> Bool {
  (every j in 0..bags.size {
    every i in 0..j { bags[i].tag != bags[j].tag }
  })
    and (every bag in bags {
      any at in 0..count { is_stranded_as(timetable, slots, now, at, bag) }
    })
    and every at, slot in slots {
      if at < count and slot is some(booking) and is_stranded(timetable, slots, now, at) {
        any bag in bags { bag.tag == booking.tag }
      }
    }
}

// Whether `bags` are those that those bookings have on each flight.
spec fn counts_bags_of(
  timetable: Timetable,
  slots: [Booking?],
  now: Int,
  bags: EarlierBags,
) -> Bool {
  every key: FlightKey {
    bags.booked_on(timetable, key)
      == slots.sum(slot => if is_current(slot, now) { legs_booked_on(slot, key) } else { 0 })
  }
}
