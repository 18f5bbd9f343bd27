// Finds the bookings that don't work with a timetable.
import ./booking { Booking, Leg, Tag }
import ./bookings { Bookings }
import ./minute { Minute }
import ./timetable { Flight, FlightId, FlightKey, Timetable }

const page_size = 30

pub table Reason | word: Str {
  gone           | "gone"
  cancelled      | "cancelled"
  too_heavy      | "too-heavy"
  no_room        | "no-room"
  too_late       | "too-late"
}

// `flight` is the first one on the label that fails.
pub data Stranded { tag: Tag, flight: FlightKey, reason: Reason }

pub data Page { bags: List<Stranded>, has_more: Bool }

// Returns the first stranded bags in order of tag, leaving out `after` and the tags before it.
pub fn page(timetable: Timetable, bookings: Bookings, after: Tag?, now: Minute) -> Page {
  var bags = find_all(timetable, bookings, now)
  if after is some(tag) { bags.retain(bag => bag.tag > tag) }
  bags.sort_with((a, b) => a.tag < b.tag)
  has_more = bags.size > page_size
  bags.truncate(page_size)
  Page { bags, has_more }
}

fn find_all(timetable: Timetable, bookings: Bookings, now: Minute) -> List<Stranded> {
  var found = List<Stranded>(), taken_earlier = Map<FlightId, Int>()
  for slot in bookings.slots {
    booking = slot else continue
    if booking.has_ended(now) { continue }
    ids = booking.legs.map(leg => timetable.find(leg.flight))
    if first_failure(timetable, booking, ids, taken_earlier) is some(bag) { found.push(bag) }

    // A bag that's stranded keeps its places too.
    for listed in ids {
      if listed is some(id) { taken_earlier.increment(id) }
    }
  }

  found
}

// `ids` has the flight for each of the booking's legs, if it's listed.
fn first_failure(
  timetable: Timetable,
  booking: Booking,
  ids: [FlightId?],
  taken_earlier: Map<FlightId, Int>,
) -> Stranded? {
  var ready = booking.deadline  // when the bag is at the next flight's airport
  for at, leg in booking.legs {
    id = ids[at] else return stranded_on(booking, leg, :gone)
    flight = timetable.flights[id]
    if timetable.airports.list[flight.to].code != leg.to { return stranded_on(booking, leg, :gone) }
    if flight.is_cancelled { return stranded_on(booking, leg, :cancelled) }
    if flight.max_bag_weight < booking.weight { return stranded_on(booking, leg, :too_heavy) }
    if flight.bag_places is some(places) and (taken_earlier.get(id) else 0) >= places {
      return stranded_on(booking, leg, :no_room)
    }

    is_last = at == booking.legs.size - 1
    misses_owner = is_last and booking.owner_leaves is some(leaves) and flight.arrives >= leaves
    if ready > timetable.loading_deadline(flight) or misses_owner {
      return stranded_on(booking, leg, :too_late)
    }

    ready = flight.arrives
  }

  none
}

fn stranded_on(booking: Booking, leg: Leg, reason: Reason) -> Stranded {
  Stranded { tag: booking.tag, flight: leg.flight, reason }
}
