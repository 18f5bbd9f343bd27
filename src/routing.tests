import random
import ./bag { Stop }
import ./booking { Tag }
import ./minute
import ./samples { a, b, bag_for, booking_on, c, d, flight, home, timetable_of, until }
import ./timetable { Flight }

// Returns the departure times of the best route to D.
fn departures(flights: [Flight]) -> List<Int> {
  schedule = timetable_of(flights)
  route = best_route(schedule, Bookings.new(), bag_for([home(d)]), 0) else panic("there's a route")
  route.flights.map(id => Int(schedule.flights[id].departs))
}

test "more flights win if they arrive sooner" {
  expect departures([flight(a, d, 100, 401), flight(a, b, 110, 200), flight(b, d, 300, 400)])
    == [110, 300]
}

test "a bag isn't rushed through an extra airport just to wait for the same flight" {
  detour = [flight(a, b, 100, 150), flight(b, c, 170, 200)]
  expect departures(detour + [flight(a, c, 50, 400), flight(c, d, 500, 600)]) == [50, 500]
}

test "of two routes that are as good, the one with the later deadline wins" {
  expect departures([flight(a, c, 50, 100), flight(a, c, 300, 400), flight(c, d, 500, 600)])
    == [300, 500]
}

test "a bag that's already at the stop needs no flights, and has no deadline" {
  schedule = timetable_of([flight(a, b, 100, 200), flight(b, a, 300, 400)])
  route = best_route(schedule, Bookings.new(), bag_for([until(a, 500), home(b)]), 0)
    else panic("there's a route")
  expect route == Route { stop: 0, flights: [] }
  expect route.deadline(schedule) is none
}

test "times at the ends of the calendar, and a huge handling time, don't overflow" {
  first = minute.parse("0000-01-01T00:00Z") else panic("that's a time")
  last = minute.parse("9999-12-31T23:59Z") else panic("that's a time")
  flights = [flight(a, d, first, last), flight(a, d, last - 1, last)]
  advice = advise(timetable_of(flights, [0, 0, 0, 0]), Bookings.new(), bag_for([home(d)]), first)
  expect advice == Advice { route: Route { stop: 0, flights: [1] }, fallback: none }

  slow = timetable_of(flights[..1], [u32.max_value(), 0, 0, 0])
  expect advise(slow, Bookings.new(), bag_for([home(d)]), first).route is none
}

// The model lists every route that the rules allow. It's written from the spec, and calls none of
// the code that it checks.
data Allowed { route: Route, arrival: Int, deadline: Int? }

// A flight that a bag with that tag is booked on.
data Held { tag: Tag, id: FlightId }

fn allowed_routes(schedule: Timetable, held: [Held], stray: Bag, now: Int) -> List<Allowed> {
  var allowed = List<Allowed>(), chains: List<List<FlightId>> = [[]]
  while chains.pop() is some(chain) {
    legs = chain.map(id => schedule.flights[id])
    airport = legs.last()?.to else stray.location
    arrival: Int = if legs.last() is some(leg) { leg.arrives } else { now }
    handling_at_desk = schedule.airports.list[stray.location].handling_minutes
    deadline = legs.first().map(leg => Int(leg.departs) - handling_at_desk)
    for position, stop in stray.stops {
      has_left = stop.leaves is some(leaves) and leaves <= arrival
      if stop.airport == airport and not has_left {
        allowed.push(Allowed { route: Route { stop: position, flights: chain }, arrival, deadline })
      }
    }

    for id, next in schedule.flights {
      if next.from != airport or next.is_cancelled or stray.weight > next.max_bag_weight {
        continue
      }

      others = held.count(other => other.id == id and stray.tag != other.tag)
      if next.bag_places is some(places) and others >= places { continue }

      if next.departs - arrival >= schedule.airports.list[airport].handling_minutes {
        chains.push(chain + [id])
      }
    }
  }

  allowed
}

// Lower is better.
fn Allowed.rank(self) -> (Int, Int, Int, Int) {
  (@route.stop, @arrival, @route.flights.size, -(@deadline else 0))
}

// The times are close together, so that ties and exact connections are common.
fn random_timetable(edit rng: random.Rng) -> Timetable {
  var flights = List<Flight>()
  for _ in 0..rng.below(30) {
    from = rng.below(4)
    departs = rng.below(24)
    flights.push(Flight {
      ..flight(from, (from + 1 + rng.below(3)) % 4, departs, departs + 1 + rng.below(5)),
      max_bag_weight: if rng.below(3) == 0 { 23 } else { 32 },
      is_cancelled: rng.below(6) == 0,
    })
  }

  timetable_of(flights, List.filled_by(4, _ => u32(rng.below(4))))
}

fn random_bag(edit rng: random.Rng) -> Bag {
  var stops = List<Stop>(), leaves = 0
  for _ in 0..rng.below(4) {
    leaves += 1 + rng.below(14)
    stops.push(until(rng.below(4), leaves))
  }

  if stops.is_empty() or rng.below(2) == 0 { stops.push(home(rng.below(4))) }
  Bag { weight: if rng.below(2) == 0 { 23 } else { 23.001 }, location: rng.below(4), stops }
}

fn expect_best(route: Route?, schedule: Timetable, held: [Held], stray: Bag, now: Int) {
  allowed = allowed_routes(schedule, held, stray, now)
  expect (route is none) == allowed.is_empty()
  chosen = route else return
  found = allowed.first_where(other => other.route == chosen) else panic("the route breaks a rule")
  expect allowed.all(other => found.rank() <= other.rank())
  expect chosen.deadline(schedule).map(time => Int(time)) == found.deadline
}

// Returns how many flights the route has.
fn expect_best_advice(schedule: Timetable, held: [Held], stray: Bag, now: Minute) -> Int? {
  var bookings = Bookings.new()
  for tag, places in held.group_by(place => copy place.tag) {
    bookings.apply(:book(booking_on(tag, places.map(place => schedule.flights[place.id]))))
  }

  Advice { route, fallback } = advise(schedule, bookings, stray, now)
  expect_best(route, schedule, held, stray, now)
  if route?.deadline(schedule) is some(deadline) {
    expect_best(fallback, schedule, held, stray, deadline + 1)
  } else {
    expect fallback is none
  }

  route?.flights.size
}

test "the route and its fallback are the best of all that the rules allow" {
  var rng = random.new(1), sizes_seen = Set<Int?>()
  for _ in 0..5_000 {
    schedule = random_timetable(edit rng)
    stray = random_bag(edit rng)
    sizes_seen.add(expect_best_advice(schedule, [], stray, rng.below(8)))
  }

  expect sizes_seen == Set.of<Int?>([none, 0, 1, 2, 3])
}

test "when some flights are full, the route and its fallback are the best of the rest" {
  tags: List<Tag> = ["T1", "T2", "T3"]
  var rng = random.new(2), sizes_seen = Set<Int?>()
  for _ in 0..5_000 {
    var flights = copy random_timetable(edit rng).flights, held = List<Held>()
    for id, edit limited in flights {
      limited.number = "F{id}"
      if rng.below(4) > 0 { limited.bag_places = u32(rng.below(4)) }
      for tag in tags {
        if rng.below(3) == 0 { held.push(Held { tag, id }) }
      }
    }

    stray = Bag { ..random_bag(edit rng), tag: tags.get(rng.below(4)) }
    schedule = timetable_of(flights, [1, 0, 2, 1])
    sizes_seen.add(expect_best_advice(schedule, held, stray, rng.below(8)))
  }

  expect sizes_seen.has_all(Set.of<Int?>([none, 0, 1, 2, 3]))
}
