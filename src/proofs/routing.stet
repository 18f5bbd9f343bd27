// Why `fewest_flights` finds a chain whenever there is one, and the best of those that tie.
part of routing

spec fn leads_to(
  timetable: Timetable,
  bookings: Bookings,
  bag: Bag,
  airport: Int,
  way: Onward,
  goal: Whereabouts,
) -> Bool {
  gets_to(timetable, bookings, bag, Whereabouts { airport, time: way.deadline }, way.flights, goal)
}

// Whether the way has the deadline of its first flight, which is `first` or a later one.
spec fn is_timed(timetable: Timetable, way: Onward, first: Int, arrival: Int) -> Bool {
  id = way.flights.first() else return way.deadline == arrival
  id >= first and way.deadline == load_by(timetable, way.flights)
}

spec fn get_shorter(options: [Onward]) -> Bool {
  every j in 0..options.size {
    every i in 0..j { options[i].flights.size > options[j].flights.size }
  }
}

proof fn one_more_flight(
  timetable: Timetable,
  bookings: Bookings,
  bag: Bag,
  id: FlightId,
  rest: Onward,
  way: Onward,
  goal: Whereabouts,
) {
  require id < timetable.flights.size and way.flights == [id] + rest.flights
  require can_take(timetable, bookings, bag, way.deadline, timetable.flights[id])
  require timetable.flights[id].arrives <= rest.deadline
  require leads_to(timetable, bookings, bag, timetable.flights[id].to, rest, goal)
  claim leads_to(timetable, bookings, bag, timetable.flights[id].from, way, goal)
}

// Whether a bag at that point is in time for a way with at most `count` flights.
spec fn has_way(ways: [List<Onward>], point: Whereabouts, count: Int) -> Bool {
  0 <= point.airport < ways.size
    and any way in ways[point.airport] { point.time <= way.deadline and way.flights.size <= count }
}

// Whether `ways` allows for every flight from `first` on.
spec fn is_searched(
  timetable: Timetable,
  bookings: Bookings,
  bag: Bag,
  now: Int,
  ways: [List<Onward>],
  first: Int,
) -> Bool {
  ways.size == timetable.airports.list.size and every id, flight in timetable.flights {
    if id >= first and can_take(timetable, bookings, bag, now, flight) {
      deadline = flight.departs - timetable.airports.list[flight.from].handling_minutes
      every rest in ways[flight.to] {
        if flight.arrives <= rest.deadline {
          has_way(ways, Whereabouts { airport: flight.from, time: deadline }, 1 + rest.flights.size)
        }
      }
    }
  }
}

// No chain is shorter than the ways that the search has found.
proof fn search_keeps_up(
  timetable: Timetable,
  bookings: Bookings,
  bag: Bag,
  now: Int,
  ways: [List<Onward>],
  first: Int,
  start: Whereabouts,
  chain: [FlightId],
  goal: Whereabouts,
) {
  require is_searched(timetable, bookings, bag, now, ways, first) and has_way(ways, goal, 0)
  require every id, flight in timetable.flights {
    if id < first { flight.departs < now }
  }

  claim if now <= start.time and gets_to(timetable, bookings, bag, start, chain, goal) {
    has_way(ways, start, chain.size)
  }

  if chain.size > 0 and timetable.flights.get(chain[0]) is some(flight) {
    search_keeps_up(timetable, bookings, bag, now, ways, first, landing(flight), chain[1..], goal)
  }
}
