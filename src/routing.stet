// Chooses the flights for a bag.
part proofs/routing

import ./bag { Bag }
import ./bookings { Bookings }
import ./minute { Minute }
import ./reunion { Reunion }
import ./routing_rules {
  Whereabouts, can_be_written, can_take, chain_is_safe, gets_to, has_listed_flights, is_no_worse,
  is_right_advice, is_right_route, landing, load_by, names_listed_airports,
}
import ./timetable { AirportId, FlightId, Timetable }

// `stop` is a position in the bag's stops. If there are no flights, the bag is already there.
pub data Route { stop: Size, flights: List<FlightId> }

// A way to finish the journey from some airport, for a bag that's there by `deadline`.
data Onward { deadline: Int, flights: List<FlightId> }

// `fallback` is for a bag that misses the route's deadline, so a route with no deadline has none.
pub data Advice { route: Route?, fallback: Route? }

pub fn advise(timetable: Timetable, bookings: Bookings, bag: Bag, now: Minute) -> Advice {
  proved require names_listed_airports(timetable.airports, bag)
  claim never panics
  claim terminates
  claim is_right_advice(timetable, bookings, bag, now, result)
  claim can_be_written(timetable, bag, result.route)
    and can_be_written(timetable, bag, result.fallback)

  route = best_route(timetable, bookings, bag, now)
  deadline = route?.deadline(timetable) else return Advice { route, fallback: none }
  Advice { route, fallback: best_route(timetable, bookings, bag, deadline + 1) }
}

// Returns the route that gets the bag back soonest. Where several do, it's the one with the fewest
// flights, since each transfer can lose the bag again, and then the one with the latest deadline.
pub fn best_route(timetable: Timetable, bookings: Bookings, bag: Bag, now: Minute) -> Route? {
  proved require names_listed_airports(timetable.airports, bag)
  claim never panics
  claim is_right_route(timetable, bookings, bag, now, result)
  claim can_be_written(timetable, bag, result)

  Reunion { stop, arrival } = try reunion.earliest(timetable, bookings, bag, now)
  destination = bag.stops[stop].airport
  spec start = Whereabouts { airport: bag.location, time: now }
  spec goal = Whereabouts { airport: destination, time: arrival }

  // The scan has shown that there's a chain, and `fewest_flights` finds one whenever there is.
  prove any chain: [FlightId] { gets_to(timetable, bookings, bag, start, chain, goal) }
  flights = fewest_flights(timetable, bookings, bag, now, destination, arrival)
    else panic("some chain gives the earliest arrival")
  proof chain_is_safe(timetable, bookings, bag, start, flights, goal)
  Route { stop, flights }
}

// When the bag has to be handed in for its first flight, if it has one.
pub fn Route.deadline(self, timetable: Timetable) -> Minute? {
  proved require has_listed_flights(timetable, self)
  claim never panics
  claim (result is none) == @flights.is_empty()
  claim if result is some(time) { load_by(timetable, @flights) == time }

  first = timetable.flights[try @flights.first()]
  timetable.loading_deadline(first)
}

// Works back from the destination, through the flights in reverse order of departure.
fn fewest_flights(
  timetable: Timetable,
  bookings: Bookings,
  bag: Bag,
  now: Minute,
  destination: AirportId,
  arrival: Minute,
) -> List<FlightId>? {
  require now <= arrival
  proved require max(bag.location, destination) < timetable.airports.list.size
  claim never panics
  spec start = Whereabouts { airport: bag.location, time: now }
  spec goal = Whereabouts { airport: destination, time: arrival }
  claim if result is some(chain) { gets_to(timetable, bookings, bag, start, chain, goal) }
  claim every other: [FlightId] {
    if gets_to(timetable, bookings, bag, start, other, goal) {
      result is some(chain) and is_no_worse(timetable, chain, other)
    }
  }

  // Each airport's ways get shorter as their deadlines get earlier, so the last one that a bag is
  // in time for is its best.
  var ways = List.filled(timetable.airports.list.size, List<Onward>())
  ways[destination].push(Onward { deadline: arrival, flights: [] })
  first = timetable.first_departure_from(now)
  for id in reverse first..timetable.first_departure_from(arrival) {
    invariant every airport, options in ways {
      every way in options {
        now <= way.deadline
          and leads_to(timetable, bookings, bag, airport, way, goal)
          and is_timed(timetable, way, id, arrival)
      }
    }

    invariant every options in ways { get_shorter(options) }
    invariant has_way(ways, goal, 0)
    invariant is_searched(timetable, bookings, bag, now, ways, id)

    flight = timetable.flights[id]
    deadline = timetable.loading_deadline(flight)
    if deadline < now or not flight.can_carry(bag.weight) { continue }

    rest = ways[flight.to].last_where(way => flight.arrives <= way.deadline) else continue
    prove every other in ways[flight.to] {
      if flight.arrives <= other.deadline { rest.flights.size <= other.flights.size }
    }

    if not is_shortcut(ways[flight.from], rest) {
      prove ways[flight.from].last() is some(later) and deadline <= later.deadline
      continue
    }

    // Looking for room costs the most, so it's left until last.
    if bookings.is_full(timetable, flight, bag.tag) { continue }

    way = Onward { deadline, flights: [id] + rest.flights }
    proof one_more_flight(timetable, bookings, bag, id, rest, way, goal)
    spec before = ways
    ways[flight.from].push(way)
    prove every point: Whereabouts, count: Int {
      if has_way(before, point, count) { has_way(ways, point, count) }
    }
  }

  prove every other: [FlightId] {
    if gets_to(timetable, bookings, bag, start, other, goal) and other.size > 0 {
      has_way(
        ways,
        Whereabouts { airport: bag.location, time: load_by(timetable, other) },
        other.size,
      )
    }
  } by {
    search_keeps_up(
      timetable,
      bookings,
      bag,
      now,
      ways,
      first,
      Whereabouts { airport: bag.location, time: load_by(timetable, other) },
      other,
      goal,
    )
  }

  (try ways[bag.location].last()).flights
}

// Whether a flight that connects with `rest` is a shorter way than any that its airport has.
fn is_shortcut(options: [Onward], rest: Onward) -> Bool {
  claim never panics
  claim result
    == not (options.last() is some(later) and later.flights.size <= 1 + rest.flights.size)

  later = options.last() else return true
  1 + rest.flights.size < later.flights.size
}
