// Chooses the flights for a bag.
import ./bag { Bag }
import ./minute { Minute }
import ./reunion { Reunion }
import ./timetable { FlightId, Timetable }

// `stop` is a position in the bag's stops. If there are no flights, the bag is already there.
pub data Route { stop: Size, flights: List<FlightId> }

// A way to finish the journey from some airport, for a bag that's there by `deadline`.
data Onward { deadline: Int, flights: List<FlightId> }

// `fallback` is for a bag that misses the route's deadline, so a route with no deadline has none.
pub data Advice { route: Route?, fallback: Route? }

pub fn advise(timetable: Timetable, bag: Bag, now: Minute) -> Advice {
  route = best_route(timetable, bag, now)
  deadline = route?.deadline(timetable) else return Advice { route, fallback: none }
  Advice { route, fallback: best_route(timetable, bag, deadline + 1) }
}

// Returns the route that gets the bag back soonest. Where several do, it's the one with the fewest
// flights, since each transfer can lose the bag again, and then the one with the latest deadline.
pub fn best_route(timetable: Timetable, bag: Bag, now: Minute) -> Route? {
  goal = try reunion.earliest(timetable, bag, now)
  flights =
    fewest_flights(timetable, bag, now, goal) else panic("some chain gives the earliest arrival")
  Route { stop: goal.stop, flights }
}

// When the bag has to be handed in for its first flight, if it has one.
pub fn Route.deadline(self, timetable: Timetable) -> Minute? {
  first = timetable.flights[try @flights.first()]
  timetable.loading_deadline(first)
}

// Works back from the goal, through the flights in reverse order of departure.
fn fewest_flights(timetable: Timetable, bag: Bag, now: Minute, goal: Reunion) -> List<FlightId>? {
  // Each airport's ways get shorter as their deadlines get earlier, so the last one that a bag is
  // in time for is its best.
  var ways = List.filled(timetable.airports.list.size, List<Onward>())
  ways[bag.stops[goal.stop].airport].push(Onward { deadline: goal.arrival, flights: [] })
  for id in reverse timetable.first_departure_from(now)..timetable.first_departure_from(
    goal.arrival
  ) {
    flight = timetable.flights[id]
    deadline = timetable.loading_deadline(flight)
    if deadline < now or not flight.can_carry(bag.weight) { continue }

    rest = ways[flight.to].last_where(way => flight.arrives <= way.deadline) else continue
    if ways[flight.from].last() is some(later) and later.flights.size <= 1 + rest.flights.size {
      continue
    }

    way = Onward { deadline, flights: [id] + rest.flights }
    ways[flight.from].push(way)
  }

  (try ways[bag.location].last()).flights
}
