import ./samples { a, b, booking_on, bookings_of, c, d, fallback_on, flight, timetable_of }
import ./timetable { Flight }

// Handling takes 10 minutes at A and 20 at B, so the fallback has no time to spare.
const route: Flight = flight(a, b, 50, 150)
const first: Flight = flight(a, b, 100, 200)
const second: Flight = flight(b, c, 220, 300)
const second_for_one: Flight = Flight { ..second, bag_places: 1 }

fn with_fallback(flights: [Flight] = [route]) -> Booking {
  Booking { ..booking_on("T1", flights), fallback: fallback_on([first, second], owner_leaves: 301) }
}

fn moved() -> Booking {
  fallback = with_fallback().fallback
  Booking { ..booking_on("T1", [first, second], owner_leaves: 301), fallback }
}

fn missed(
  labels: [Booking],
  flights: [Flight] = [first, second],
  handling: [u32] = [10, 20, 30, 40],
  now: Minute = 0,
) -> Move? {
  to_fallback(timetable_of(flights, handling), bookings_of(labels), "T1", now)
}

test "a bag takes its fallback's flights, deadline and stop, and is moved only once" {
  lines = "FLIGHT F01-100\nFLIGHT F12-220\n"
  expect missed([with_fallback()]) == Move { lines, change: :book(moved()) }
  expect missed([moved()]) == Move { lines, change: none }
}

test "a bag with no booking, or a booking with no fallback, isn't moved" {
  expect missed([Booking { ..with_fallback(), tag: "T2" }]) is none
  expect missed([with_fallback(), booking_on("T1", [route])]) is none
}

test "a fallback can be used up to its deadline, and no later" {
  label = each(with_fallback(), moved())
  expect missed([label], now: each(0, 41, 90)) is not none
  expect missed([label], now: 91) is none
}

test "a fallback ends with its booking, even before that's been tidied away" {
  next_week = flight(a, b, 10_000, 10_100)
  label = Booking { ..booking_on("T1", [route]), fallback: fallback_on([next_week]) }
  expect missed([label], [next_week], now: route.arrives + 48 * 60) is not none
  expect missed([label], [next_week], now: route.arrives + 48 * 60 + 1) is none
}

test "a bag isn't put on a fallback that the timetable has broken" {
  label = each(with_fallback(), moved())
  for changed in [
    Flight { ..second, departs: 221 },
    Flight { ..second, to: d },
    Flight { ..second, is_cancelled: true },
    Flight { ..second, max_bag_weight: 22.999 },
    Flight { ..second, bag_places: 0 },
    Flight { ..second, arrives: 301 },
  ] {
    expect missed([label], [first, changed]) is none
  }

  expect missed([label], [Flight { ..first, arrives: 201 }, second]) is none
  expect missed([label], handling: [11, 20, 30, 40]) is none
  expect missed([label], handling: [10, 21, 30, 40]) is none
  expect missed([label], [Flight { ..first, arrives: 199 }, second_for_one]) is not none
}

test "a bag isn't put on a flight that other bags have filled, whenever they were booked" {
  other = booking_on("T2", [second])
  labels = each([other, with_fallback()], [with_fallback(), other])
  expect missed(labels, [first, second_for_one]) is none
  expect missed(labels, [first, Flight { ..second, bag_places: 2 }]) is not none
}

test "a bag's own place doesn't keep it off a flight that's in its route and its fallback" {
  expect missed([with_fallback([route, second])], [first, second_for_one])?.change == :book(moved())
}

test "on an overbooked flight, a move is confirmed again only if the bag still has its place" {
  other = booking_on("T2", [second])
  expect missed([moved(), other], [first, second_for_one]) is some(Move { change: none, .. })
  expect missed([other, moved()], [first, second_for_one]) is none
}

test "a bag that moves goes behind the others, even on a flight that's in its route too" {
  labels = [with_fallback([route, second]), booking_on("T2", [second])]
  expect missed(labels, [route, first, second_for_one]) is none
}
