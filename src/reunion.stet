// Works out where and when a bag can first get back to its owner.
import ./bag { Bag }
import ./bookings { Bookings }
import ./minute { Minute }
import ./routing_rules {
  Whereabouts, can_take, delivers, gets_to, has_left, landing, names_listed_airports,
}
import ./timetable { FlightId, Timetable }

// `stop` is a position in the bag's stops, and `arrival` is when the bag gets there.
pub data Reunion { stop: Size, arrival: Minute }

// Returns the first stop that the bag can reach before its owner leaves, with its earliest arrival.
//
// This is a connection scan. Every flight lands after it departs, so taking them in order of
// departure settles where the bag can be before each flight is looked at. All the stops share the
// one pass, which only goes as far as the stop in hand needs.
pub fn earliest(timetable: Timetable, bookings: Bookings, bag: Bag, now: Minute) -> Reunion? {
  proved require names_listed_airports(timetable.airports, bag)
  claim never panics
  claim if result is some(found) {
    found.stop < bag.stops.size and not has_left(bag.stops[found.stop], found.arrival)
  }

  claim if result is some(found) {
    any chain: [FlightId] {
      delivers(timetable, bookings, bag, now, chain, found.stop, found.arrival)
    }
  }

  // No chain reaches an earlier stop, or the same stop sooner.
  claim every chain: [FlightId], position: Int, time: Int {
    if delivers(timetable, bookings, bag, now, chain, position, time) {
      result is some(found)
        and (found.stop < position or (found.stop == position and found.arrival <= time))
    }
  }

  var arrivals: List<Minute?> = List.filled(timetable.airports.list.size, none)
  arrivals[bag.location] = now
  spec start = Whereabouts { airport: bag.location, time: now }
  spec var chains: [[FlightId]] = arrivals.map(_ => [])  // how the bag gets to each airport
  var next = timetable.first_departure_from(now)
  for position, stop in bag.stops {
    invariant are_reachable(timetable, bookings, bag, now, arrivals, chains, next)
    invariant every chain: [FlightId], earlier: Int, time: Int {
      if earlier < position {
        not delivers(timetable, bookings, bag, now, chain, earlier, time)
      }
    }

    while next < timetable.flights.size {
      // A flight lands after all the earlier ones have left, so it can't put the bag on one of
      // them.
      invariant is_scanned(timetable, bookings, bag, now, arrivals, next)
      invariant are_reachable(timetable, bookings, bag, now, arrivals, chains, next)

      flight = timetable.flights[next]
      if not stop.is_in_time(flight.departs) or is_by(arrivals[stop.airport], flight.departs) {
        break
      }

      can_board = flight.can_carry(bag.weight)
        and is_by(arrivals[flight.from], timetable.loading_deadline(flight))
      is_sooner = can_board and not is_by(arrivals[flight.to], flight.arrives)

      // Looking for room costs the most, so it's left until last.
      if is_sooner and not bookings.is_full(timetable, flight, bag.tag) {
        spec since = arrivals[flight.from] else now
        proof one_flight_further(timetable, bookings, bag, start, chains[flight.from], since, next)
        spec chains = chains.with_item_at(flight.to, chains[flight.from] + [next])
        arrivals[flight.to] = flight.arrives
      }

      next += 1
    }

    prove every chain: [FlightId], time: Int {
      if delivers(timetable, bookings, bag, now, chain, position, time) {
        is_reached(arrivals, Whereabouts { airport: stop.airport, time })
      }
    } by {
      scan_keeps_up(timetable, bookings, bag, now, arrivals, next, start, chain, Whereabouts {
        airport: stop.airport,
        time,
      })
    }

    if arrivals[stop.airport] is some(arrival) and stop.is_in_time(arrival) {
      prove delivers(timetable, bookings, bag, now, chains[stop.airport], position, arrival)
      return Reunion { stop: position, arrival }
    }
  }

  none
}

fn is_by(arrival: Minute?, limit: Int) -> Bool { arrival is some(time) and time <= limit }

spec fn is_reached(arrivals: [Minute?], point: Whereabouts) -> Bool {
  0 <= point.airport < arrivals.size
    and arrivals[point.airport] is some(time)
    and time <= point.time
}

// Whether `arrivals` allows for every flight before `next`.
spec fn is_scanned(
  timetable: Timetable,
  bookings: Bookings,
  bag: Bag,
  now: Int,
  arrivals: [Minute?],
  next: Int,
) -> Bool {
  arrivals.size == timetable.airports.list.size
    and 0 <= next <= timetable.flights.size
    and is_reached(arrivals, Whereabouts { airport: bag.location, time: now })
    and every id in 0..next {
      flight = timetable.flights[id]
      if arrivals[flight.from] is some(since)
          and can_take(timetable, bookings, bag, since, flight) {
        is_reached(arrivals, Whereabouts { airport: flight.to, time: flight.arrives })
      }
    }
}

// A chain can't beat the scan, if it ends before the next flight departs.
proof fn scan_keeps_up(
  timetable: Timetable,
  bookings: Bookings,
  bag: Bag,
  now: Int,
  arrivals: [Minute?],
  next: Int,
  start: Whereabouts,
  chain: [FlightId],
  goal: Whereabouts,
) {
  require is_scanned(timetable, bookings, bag, now, arrivals, next)
  claim if is_reached(arrivals, start) and gets_to(timetable, bookings, bag, start, chain, goal) {
    is_reached(arrivals, goal)
      or (next < timetable.flights.size and timetable.flights[next].departs < goal.time)
  }

  if chain.size > 0 and timetable.flights.get(chain[0]) is some(flight) {
    scan_keeps_up(timetable, bookings, bag, now, arrivals, next, landing(flight), chain[1..], goal)
  }
}

// Whether each airport's chain gives its arrival. The limit on their sizes shows that a list could
// hold them.
spec fn are_reachable(
  timetable: Timetable,
  bookings: Bookings,
  bag: Bag,
  now: Int,
  arrivals: [Minute?],
  chains: [[FlightId]],
  next: Int,
) -> Bool {
  start = Whereabouts { airport: bag.location, time: now }
  chains.size == arrivals.size and every airport, chain in chains {
    chain.size <= next
      and if arrivals[airport] is some(time) {
        gets_to(timetable, bookings, bag, start, chain, Whereabouts { airport, time })
      }
  }
}

proof fn one_flight_further(
  timetable: Timetable,
  bookings: Bookings,
  bag: Bag,
  start: Whereabouts,
  chain: [FlightId],
  time: Int,
  id: FlightId,
) {
  require id < timetable.flights.size
    and can_take(timetable, bookings, bag, time, timetable.flights[id])
  require gets_to(timetable, bookings, bag, start, chain, Whereabouts {
    airport: timetable.flights[id].from,
    time,
  })

  claim gets_to(timetable, bookings, bag, start, chain + [id], landing(timetable.flights[id]))

  if chain.size > 0 {
    one_flight_further(
      timetable,
      bookings,
      bag,
      landing(timetable.flights[chain[0]]),
      chain[1..],
      time,
      id,
    )
  }
}
