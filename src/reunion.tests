import ./bag { Stop }
import ./samples { a, b, bag_for, c, flight, home, timetable_of, until }
import ./timetable { Flight }

fn reunion_of(flights: [Flight], stops: [Stop], now: Minute = 0) -> Reunion? {
  earliest(timetable_of(flights), Bookings.new(), bag_for(stops), now)
}

test "the first flight leaves the handling time of the bag's own airport" {
  expect reunion_of([flight(a, b, 100, 200)], [home(b)], now: 90)?.arrival == 200
  expect reunion_of([flight(a, b, 100, 200)], [home(b)], now: 91) is none
}

test "a connection leaves the handling time of the airport where it's made" {
  expect reunion_of([flight(a, b, 100, 200), flight(b, c, 220, 300)], [home(c)])?.arrival == 300
  expect reunion_of([flight(a, b, 100, 200), flight(b, c, 219, 300)], [home(c)]) is none
}

test "a flight that leaves later may arrive sooner" {
  expect reunion_of([flight(a, b, 100, 500), flight(a, b, 300, 400)], [home(b)])?.arrival == 400
}

test "a flight that's cancelled, or can't take the weight, is passed over" {
  first = flight(a, b, 100, 200)
  unfit = each(Flight { ..first, is_cancelled: true }, Flight { ..first, max_bag_weight: 22.999 })
  expect reunion_of([unfit, flight(a, b, 300, 400)], [home(b)])?.arrival == 400
}

test "the bag has to land before the minute that its owner leaves" {
  flights = [flight(a, b, 100, 200), flight(a, c, 300, 400)]
  expect reunion_of(flights, [until(b, 201), home(c)]) == Reunion { stop: 0, arrival: 200 }
  expect reunion_of(flights, [until(b, 200), home(c)]) == Reunion { stop: 1, arrival: 400 }
}

test "the owner's first stop wins, even if the bag could land sooner at a later one" {
  flights = [flight(a, c, 100, 200), flight(a, b, 300, 400)]
  expect reunion_of(flights, [until(b, 500), home(c)]) == Reunion { stop: 0, arrival: 400 }
}

test "a bag may wait where it is, for an owner who's coming back" {
  expect reunion_of([], [until(a, 5), until(b, 500), home(a)], now: 7)
    == Reunion { stop: 2, arrival: 7 }
}
