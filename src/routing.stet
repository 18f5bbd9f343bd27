// Chooses the flights for a bag.
import ./bag { Bag }
import ./minute { Minute }
import ./reunion { Reunion }
import ./rules { Place, can_take, chain_is_safe, gets_to, is_right_advice, is_right_route, load_by }
import ./timetable { AirportId, FlightId, Timetable }

// `stop` is a position in the bag's stops. If there are no flights, the bag is already there.
pub data Route { stop: Size, flights: List<FlightId> }

// A way to finish the journey from some airport, for a bag that's there by `deadline`.
data Onward { deadline: Int, flights: List<FlightId> }

// `fallback` is for a bag that misses the route's deadline, so a route with no deadline has none.
pub data Advice { route: Route?, fallback: Route? }

pub fn advise(timetable: Timetable, bag: Bag, now: Minute) -> Advice {
  claim is_right_advice(timetable, bag, now, result)

  route = best_route(timetable, bag, now)
  deadline = route?.deadline(timetable) else return Advice { route, fallback: none }
  Advice { route, fallback: best_route(timetable, bag, deadline + 1) }
}

// Returns the route that gets the bag back soonest. Where several do, it's the one with the fewest
// flights, since each transfer can lose the bag again, and then the one with the latest deadline.
pub fn best_route(timetable: Timetable, bag: Bag, now: Minute) -> Route? {
  claim is_right_route(timetable, bag, now, result)

  Reunion { stop, arrival } = try reunion.earliest(timetable, bag, now)
  destination = bag.stops[stop].airport
  flights = fewest_flights(timetable, bag, now, destination, arrival)
    else panic("some chain gives the earliest arrival")
  spec start = Place { airport: bag.location, time: now }
  proof chain_is_safe(timetable, bag, start, flights, Place { airport: destination, time: arrival })
  Route { stop, flights }
}

// When the bag has to be handed in for its first flight, if it has one.
pub fn Route.deadline(self, timetable: Timetable) -> Minute? {
  claim (result is none) == @flights.is_empty()
  claim if result is some(time) { load_by(timetable, self) == time }

  first = timetable.flights[try @flights.first()]
  timetable.loading_deadline(first)
}

// Works back from the destination, through the flights in reverse order of departure.
fn fewest_flights(
  timetable: Timetable,
  bag: Bag,
  now: Minute,
  destination: AirportId,
  arrival: Minute,
) -> List<FlightId>? {
  require now <= arrival
  claim if result is some(chain) {
    gets_to(timetable, bag, Place { airport: bag.location, time: now }, chain, Place {
      airport: destination,
      time: arrival,
    })
  }

  // Each airport's ways get shorter as their deadlines get earlier, so the last one that a bag is
  // in time for is its best.
  var ways = List.filled(timetable.airports.list.size, List<Onward>())
  ways[destination].push(Onward { deadline: arrival, flights: [] })
  spec goal = Place { airport: destination, time: arrival }
  first = timetable.first_departure_from(now)
  for id in reverse first..timetable.first_departure_from(arrival) {
    invariant every airport, options in ways {
      every way in options {
        now <= way.deadline and leads_to(timetable, bag, airport, way, goal)
      }
    }

    flight = timetable.flights[id]
    deadline = timetable.loading_deadline(flight)
    if deadline < now or not flight.can_carry(bag.weight) { continue }

    rest = ways[flight.to].last_where(way => flight.arrives <= way.deadline) else continue
    if ways[flight.from].last() is some(later) and later.flights.size <= 1 + rest.flights.size {
      continue
    }

    way = Onward { deadline, flights: [id] + rest.flights }
    proof one_more_flight(timetable, bag, id, rest, way, goal)
    ways[flight.from].push(way)
  }

  (try ways[bag.location].last()).flights
}

spec fn leads_to(timetable: Timetable, bag: Bag, airport: Int, way: Onward, goal: Place) -> Bool {
  gets_to(timetable, bag, Place { airport, time: way.deadline }, way.flights, goal)
}

proof fn one_more_flight(
  timetable: Timetable,
  bag: Bag,
  id: FlightId,
  rest: Onward,
  way: Onward,
  goal: Place,
) {
  require id < timetable.flights.size and way.flights == [id] + rest.flights
  require can_take(timetable, bag, way.deadline, timetable.flights[id])
  require timetable.flights[id].arrives <= rest.deadline
  require leads_to(timetable, bag, timetable.flights[id].to, rest, goal)
  claim leads_to(timetable, bag, timetable.flights[id].from, way, goal)
}
