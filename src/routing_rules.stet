// What a route has to do, in the spec's terms. Only claims use these, and they call none of the
// code that they judge.
import ./bag { Bag, Stop }
import ./bookings { Bookings }
import ./minute { first_minute }
import ./places_rules { is_full_for }
import ./routing { Advice, Route }
import ./timetable { Airports, Flight, FlightId, Timetable }

pub spec fn names_listed_airports(airports: Airports, bag: Bag) -> Bool {
  bag.location < airports.list.size
    and every stop in bag.stops { stop.airport < airports.list.size }
}

// Whether the route's flights are in the timetable, and its deadline is in the calendar.
pub spec fn has_listed_flights(timetable: Timetable, route: Route) -> Bool {
  (every id in route.flights { id < timetable.flights.size })
    and first_minute <= load_by(timetable, route.flights)
}

pub spec fn can_be_written(timetable: Timetable, bag: Bag, found: Route?) -> Bool {
  route = found else return true
  route.stop < bag.stops.size
    and bag.stops[route.stop].airport < timetable.airports.list.size
    and has_listed_flights(timetable, route)
}

// The fallback is for a bag that's a minute late, so only a route with flights has one.
pub spec fn is_right_advice(
  timetable: Timetable,
  bookings: Bookings,
  bag: Bag,
  now: Int,
  advice: Advice,
) -> Bool {
  is_right_route(timetable, bookings, bag, now, advice.route)
    and if advice.route is some(route) and route.flights.size > 0 {
      is_right_route(
        timetable,
        bookings,
        bag,
        load_by(timetable, route.flights) + 1,
        advice.fallback,
      )
    } else {
      advice.fallback is none
    }
}

pub spec fn is_right_route(
  timetable: Timetable,
  bookings: Bookings,
  bag: Bag,
  now: Int,
  found: Route?,
) -> Bool {
  is_earliest(timetable, bookings, bag, now, found)
    and if found is some(route) {
      not goes_astray(timetable, bookings, bag, now, route)
        and has_exact_deadline(timetable, bookings, bag, now, route)
        and wins_ties(timetable, bookings, bag, now, route)
    }
}

// The time that a scanner is given for a route with flights.
pub spec fn load_by(timetable: Timetable, chain: [FlightId]) -> Int {
  id = chain.first() else return 0
  first = timetable.flights.get(id) else return 0
  airport = timetable.airports.list.get(first.from) else return 0
  first.departs - airport.handling_minutes
}

// Whether the deadline is still to come, and is the very last minute at which the route works.
spec fn has_exact_deadline(
  timetable: Timetable,
  bookings: Bookings,
  bag: Bag,
  now: Int,
  route: Route,
) -> Bool {
  deadline = load_by(timetable, route.flights)
  if route.flights.size > 0 {
    now <= deadline
      and not goes_astray(timetable, bookings, bag, deadline, route)
      and goes_astray(timetable, bookings, bag, deadline + 1, route)
  }
}

// Whether a bag that has been at the flight's airport `since` a time can be put on it.
pub spec fn can_take(
  timetable: Timetable,
  bookings: Bookings,
  bag: Bag,
  since: Int,
  flight: Flight,
) -> Bool {
  not flight.is_cancelled
    and bag.weight <= flight.max_bag_weight
    and flight.from < timetable.airports.list.size
    and flight.departs - since >= timetable.airports.list[flight.from].handling_minutes
    and not is_full_for(timetable, bookings, bag.tag, flight)
}

// A bag that's at `airport` at `time`.
pub spec data Whereabouts { airport: Int, time: Int }

pub spec fn landing(flight: Flight) -> Whereabouts {
  Whereabouts { airport: flight.to, time: flight.arrives }
}

// Whether these flights take the bag from `start` to the goal's airport, by the goal's time.
pub spec fn gets_to(
  timetable: Timetable,
  bookings: Bookings,
  bag: Bag,
  start: Whereabouts,
  chain: [FlightId],
  goal: Whereabouts,
) -> Bool {
  claim if result { start.time <= goal.time }

  if chain.size == 0 {
    return start.airport == goal.airport and start.time <= goal.time
  }

  flight = timetable.flights.get(chain[0]) else return false
  flight.from == start.airport
    and can_take(timetable, bookings, bag, start.time, flight)
    and gets_to(timetable, bookings, bag, landing(flight), chain[1..], goal)
}

pub spec fn has_left(stop: Stop, time: Int) -> Bool {
  stop.leaves is some(leaves) and leaves <= time
}

// Whether these flights take a bag that's handed in `now` to the stop at that position by `time`,
// when its owner has yet to leave.
pub spec fn delivers(
  timetable: Timetable,
  bookings: Bookings,
  bag: Bag,
  now: Int,
  chain: [FlightId],
  position: Int,
  time: Int,
) -> Bool {
  stop = bag.stops.get(position) else return false
  start = Whereabouts { airport: bag.location, time: now }
  gets_to(timetable, bookings, bag, start, chain, Whereabouts { airport: stop.airport, time })
    and not has_left(stop, time)
}

// Where these flights leave a bag, whether or not it could really take them.
pub spec fn end_of(timetable: Timetable, start: Whereabouts, chain: [FlightId]) -> Whereabouts {
  id = chain.last() else return start
  last = timetable.flights.get(id) else return start
  Whereabouts { airport: last.to, time: last.arrives }
}

// Whether the route delivers a bag that's handed in `now`, and no other chain delivers it to an
// earlier stop, or to the same stop sooner. There may be no route only if no chain delivers it.
pub spec fn is_earliest(
  timetable: Timetable,
  bookings: Bookings,
  bag: Bag,
  now: Int,
  found: Route?,
) -> Bool {
  route = found else return every chain: [FlightId], position: Int, time: Int {
    not delivers(timetable, bookings, bag, now, chain, position, time)
  }

  arrival = end_of(timetable, Whereabouts { airport: bag.location, time: now }, route.flights).time
  delivers(timetable, bookings, bag, now, route.flights, route.stop, arrival)
    and every chain: [FlightId], position: Int, time: Int {
      if delivers(timetable, bookings, bag, now, chain, position, time) {
        route.stop < position or (route.stop == position and arrival <= time)
      }
    }
}

// Of the chains that reach its stop as soon, whether the route has the fewest flights, and then the
// latest deadline.
spec fn wins_ties(
  timetable: Timetable,
  bookings: Bookings,
  bag: Bag,
  now: Int,
  route: Route,
) -> Bool {
  arrival = end_of(timetable, Whereabouts { airport: bag.location, time: now }, route.flights).time
  every chain: [FlightId] {
    if delivers(timetable, bookings, bag, now, chain, route.stop, arrival) {
      is_no_worse(timetable, route.flights, chain)
    }
  }
}

pub spec fn is_no_worse(timetable: Timetable, chain: [FlightId], other: [FlightId]) -> Bool {
  chain.size < other.size
    or (chain.size == other.size and load_by(timetable, chain) >= load_by(timetable, other))
}

// The rest says what must never happen to a bag, a flight at a time and without the rules above.

pub spec fn is_left_behind(
  timetable: Timetable,
  bookings: Bookings,
  bag: Bag,
  chain: [FlightId],
) -> Bool {
  any id in chain {
    id >= timetable.flights.size
      or timetable.flights[id].is_cancelled
      or bag.weight > timetable.flights[id].max_bag_weight
      or is_full_for(timetable, bookings, bag.tag, timetable.flights[id])
  }
}

pub spec fn misses_a_flight(timetable: Timetable, start: Whereabouts, chain: [FlightId]) -> Bool {
  any i in 0..chain.size {
    misses(timetable, end_of(timetable, start, chain[..i]), chain[i])
  }
}

spec fn misses(timetable: Timetable, point: Whereabouts, id: FlightId) -> Bool {
  flight = timetable.flights.get(id) else return true
  airport = timetable.airports.list.get(point.airport) else return true
  flight.from != point.airport or point.time + airport.handling_minutes > flight.departs
}

// Whether the bag is left behind, misses a flight, stops short or arrives after its owner has gone.
pub spec fn goes_astray(
  timetable: Timetable,
  bookings: Bookings,
  bag: Bag,
  handed_in: Int,
  route: Route,
) -> Bool {
  start = Whereabouts { airport: bag.location, time: handed_in }
  end = end_of(timetable, start, route.flights)
  stop = bag.stops.get(route.stop) else return true
  is_left_behind(timetable, bookings, bag, route.flights)
    or misses_a_flight(timetable, start, route.flights)
    or end.airport != stop.airport
    or (stop.leaves is some(leaves) and end.time >= leaves)
}

pub proof fn chain_is_safe(
  timetable: Timetable,
  bookings: Bookings,
  bag: Bag,
  start: Whereabouts,
  chain: [FlightId],
  goal: Whereabouts,
) {
  require gets_to(timetable, bookings, bag, start, chain, goal)
  claim not is_left_behind(timetable, bookings, bag, chain)
  claim not misses_a_flight(timetable, start, chain)
  claim end_of(timetable, start, chain).airport == goal.airport
    and end_of(timetable, start, chain).time <= goal.time
  claim gets_to(timetable, bookings, bag, start, chain, end_of(timetable, start, chain))

  if chain.size > 0 {
    chain_is_safe(timetable, bookings, bag, landing(timetable.flights[chain[0]]), chain[1..], goal)
  }
}
