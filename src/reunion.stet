// Works out where and when a bag can first get back to its owner.
import ./bag { Bag }
import ./minute { Minute }
import ./timetable { Timetable }

// `stop` is a position in the bag's stops, and `arrival` is when the bag gets there.
pub data Reunion { stop: Size, arrival: Minute }

// Returns the first stop that the bag can reach before its owner leaves, with its earliest arrival.
//
// This is a connection scan. Every flight lands after it departs, so taking them in order of
// departure settles where the bag can be before each flight is looked at. All the stops share the
// one pass, which only goes as far as the stop in hand needs.
pub fn earliest(timetable: Timetable, bag: Bag, now: Minute) -> Reunion? {
  var arrivals: List<Minute?> = List.filled(timetable.airports.list.size, none)
  arrivals[bag.location] = now
  var next = timetable.first_departure_from(now)
  for position, stop in bag.stops {
    while next < timetable.flights.size {
      flight = timetable.flights[next]
      if not stop.is_in_time(flight.departs) or is_by(arrivals[stop.airport], flight.departs) {
        break
      }

      can_board = flight.can_carry(bag.weight)
        and is_by(arrivals[flight.from], timetable.loading_deadline(flight))
      if can_board and not is_by(arrivals[flight.to], flight.arrives) {
        arrivals[flight.to] = flight.arrives
      }

      next += 1
    }

    if arrivals[stop.airport] is some(arrival) and stop.is_in_time(arrival) {
      return Reunion { stop: position, arrival }
    }
  }

  none
}

fn is_by(arrival: Minute?, limit: Int) -> Bool { arrival is some(time) and time <= limit }
