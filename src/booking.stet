// What a bag's label says. It names flights and airports by their codes, so that it means the same
// in any timetable.
import ./bag { Bag }
import ./booking_rules { books, has_flights, is_journey_for }
import ./minute { Minute }
import ./reply
import ./routing { Advice, Route }
import ./routing_rules { can_be_written }
import ./timetable { Code, FlightKey, Kilograms, Timetable }
import ./wording { route_text }

const minutes_kept_after_landing = 48 * 60

pub type Tag = Code

pub data Leg { flight: FlightKey, to: Code }

// The flights on a label, with the deadline for the first and the owner's stop after the last.
pub data Journey {
  deadline: Minute,
  legs: List<Leg>,
  last_landing: Minute,
  owner_leaves: Minute?,  // none if the owner stays at the last airport
}

// A move to the fallback replaces just the journey, so that a MISSED or a BOOK that's sent again is
// still known.
pub data Booking {
  tag: Tag,
  weight: Kilograms,
  journey: Journey,
  fallback: Fallback? = none,  // none if it has no flights, or was booked before these were kept
  receipt: Receipt? = none,    // none if it was booked before these were kept
}

// The BOOK that made a booking, with the words after its id, and the whole reply that it got.
pub data Receipt { id: Code, words: List<List<u8>>, reply: Reply }

pub type Reply = Text where it.ends_with("\nEND\n") and it.size <= reply.max_size

// Whole lines that fit in a reply, along with the longest id.
pub type Lines = Text where it.ends_with("\n") and it.size <= reply.max_lines_size

// A fallback takes no places. `lines` are its SEND and FLIGHT lines, as BOOK gave them.
pub data Fallback { journey: Journey, lines: Lines }

// Either kind ends the tag's earlier booking.
pub type Change = book(Booking) | release(Tag)

// A bag that's held, or has no route, is left with no booking. `fallback_lines` are what the desk
// is told of the fallback.
pub fn for_advice(
  tag: Tag,
  timetable: Timetable,
  bag: Bag,
  advice: Advice,
  fallback_lines: Lines,
  take receipt: Receipt,
) -> Change {
  proved require can_be_written(timetable, bag, advice.route)
  proved require can_be_written(timetable, bag, advice.fallback)
  proved require fallback_lines.bytes == route_text(timetable, bag, advice.fallback)
  claim never panics
  claim books(result, tag, timetable, bag, advice)
  claim if result is :book(made) { made.receipt == old receipt }

  journey = journey_for(timetable, bag, advice.route) else return :release(tag)
  fallback = journey_for(timetable, bag, advice.fallback)
    .map(later => Fallback { journey: later, lines: fallback_lines })
  :book(Booking { tag, weight: bag.weight, journey, fallback, receipt })
}

// Returns none if there are no flights.
fn journey_for(timetable: Timetable, bag: Bag, found: Route?) -> Journey? {
  proved require can_be_written(timetable, bag, found)
  claim never panics
  claim (result is not none) == has_flights(found)
  claim if result is some(journey) { is_journey_for(timetable, bag, found, journey) }

  route = try found
  deadline = try route.deadline(timetable)
  legs = route.flights.map(id => {
    flight = timetable.flights[id]
    Leg { flight: timetable.key_of(flight), to: timetable.airports.list[flight.to].code }
  })

  last_landing = timetable.flights[route.flights[route.flights.size - 1]].arrives
  Journey { deadline, legs, last_landing, owner_leaves: bag.stops[route.stop].leaves }
}

// A fallback is for a bag that has missed its route's deadline, so its own deadline is later.
// That's why the two journeys can't match until the bag is moved.
pub fn Booking.is_moved(self) -> Bool {
  @fallback is some(fallback) and fallback.journey == @journey
}

// `now` is rounded up, so this is true as soon as the 48 hours are over, and no sooner.
pub fn Booking.has_ended(self, now: Minute) -> Bool {
  now > @journey.last_landing + minutes_kept_after_landing
}
