// What a route has to do, in the spec's terms. Only claims use these, and they call none of the
// code that they judge.
import ./bag { Bag, Stop }
import ./timetable { Flight, FlightId, Timetable }

// Whether a bag that has been at the flight's airport `since` a time can be put on it.
pub spec fn can_take(timetable: Timetable, bag: Bag, since: Int, flight: Flight) -> Bool {
  not flight.is_cancelled
    and bag.weight <= flight.max_bag_weight
    and flight.from < timetable.airports.list.size
    and flight.departs - since >= timetable.airports.list[flight.from].handling_minutes
}

// A bag that's at `airport` at `time`.
pub spec data Place { airport: Int, time: Int }

// Whether these flights take the bag from `start` to the goal's airport, by the goal's time.
pub spec fn gets_to(
  timetable: Timetable,
  bag: Bag,
  start: Place,
  chain: [FlightId],
  goal: Place,
) -> Bool {
  claim if result { start.time <= goal.time }

  if chain.size == 0 {
    return start.airport == goal.airport and start.time <= goal.time
  }

  flight = timetable.flights.get(chain[0]) else return false
  flight.from == start.airport
    and can_take(timetable, bag, start.time, flight)
    and gets_to(
      timetable,
      bag,
      Place { airport: flight.to, time: flight.arrives },
      chain[1..],
      goal,
    )
}

pub spec fn has_left(stop: Stop, time: Int) -> Bool {
  stop.leaves is some(leaves) and leaves <= time
}

// Whether these flights take a bag that's handed in `now` to the stop at that position by `time`,
// when its owner has yet to leave.
pub spec fn delivers(
  timetable: Timetable,
  bag: Bag,
  now: Int,
  chain: [FlightId],
  position: Int,
  time: Int,
) -> Bool {
  stop = bag.stops.get(position) else return false
  start = Place { airport: bag.location, time: now }
  gets_to(timetable, bag, start, chain, Place { airport: stop.airport, time })
    and not has_left(stop, time)
}
