import ./samples { a, b, booking_on, bookings_of, c, flight, timetable_of }

fn with_places(places: u32?, departs: Minute = 100) -> Flight {
  Flight { ..flight(a, b, departs, departs + 100), bag_places: places }
}

fn booked_on(flight: Flight, tags: [Tag]) -> Bookings {
  bookings_of(tags.map(tag => booking_on(tag, [flight])))
}

// The timetable has that flight and the `others`.
fn Bookings.has_room(self, flight: Flight, tag: Tag? = none, others: [Flight] = []) -> Bool {
  not @is_full(timetable_of([flight] + others), flight, tag)
}

fn Bookings.tags(self) -> List<Tag> { @slots.filter_map(slot => slot?.tag) }

test "a flight is full once other bags take all its places" {
  two = with_places(2)
  expect booked_on(two, ["T1"]).has_room(two)
  expect not booked_on(two, ["T1", "T2"]).has_room(two, each<Tag?>(none, "T3", "t1"))
  expect booked_on(two, ["T1", "T2"]).has_room(two, each<Tag?>("T1", "T2"))
  expect not booked_on(two, ["T1", "T2", "T3"]).has_room(two, "T1")
}

test "a flight with no places is always full, and one with no limit never is" {
  expect not Bookings.new().has_room(with_places(0))
  expect booked_on(with_places(none), ["T1", "T2"]).has_room(with_places(none))
}

test "a flight is known by its number, its origin and its departure time" {
  one = with_places(1)
  bookings = booked_on(one, ["T1"])
  expect not bookings.has_room(Flight { ..one, to: c, arrives: 500 })
  expect bookings.has_room(Flight { ..one, number: "X1" })
  expect bookings.has_room(Flight { ..one, from: c })
  expect bookings.has_room(Flight { ..one, departs: 101 }, others: [one])
}

test "a bag takes a place up to six hours either side of a flight that's unlisted, across midnight too" {
  booked = with_places(1, departs: each(-361, -360, -1, 0, 359, 360, 720, 1079, 1080))
  bookings = booked_on(booked, ["T1"])
  for shift in -400..=400 {
    retimed = Flight { ..booked, departs: booked.departs + shift, arrives: 2_000 }
    expect bookings.has_room(retimed) == (shift.abs() > 360)
    expect bookings.has_room(retimed, "T1")
    expect bookings.has_room(Flight { ..retimed, number: "X1" })
    expect bookings.has_room(Flight { ..retimed, from: c })
  }
}

test "bags from several earlier times add up, on every flight that theirs may have become" {
  at = [100, 110, 120, 130].map(departs => Flight { ..with_places(3, departs), number: "F1" })
  var bookings = bookings_of(List.filled_by(3, i => booking_on("T{i + 1}", [at[i]])))
  expect not bookings.has_room(at[2], others: [at[3]])
  expect bookings.has_room(at[3], others: [at[2]]) and not bookings.has_room(at[3])
  expect bookings.has_room(at[2], others: [Flight { ..at[0], is_cancelled: true }])
  bookings.apply(:release("T1"))
  expect bookings.has_room(at[2])
}

test "booking again takes no more room, and counts as the latest booking" {
  three = with_places(3)
  bookings = booked_on(three, ["T1", "T2", "T1", "T1"])
  expect bookings.has_room(three) and bookings.tags() == ["T2", "T1"]
}

test "a release or a new booking gives back every place of the old one" {
  legs = [with_places(1), Flight { ..flight(b, c, 300, 400), bag_places: 1 }]
  var bookings = bookings_of([booking_on("T1", legs)])
  bookings.apply(:release("T2"))
  expect legs.all(leg => not bookings.has_room(leg))
  bookings.apply(each<Change>(:release("T1"), :book(booking_on("T1", [with_places(1, 500)]))))
  expect legs.all(leg => bookings.has_room(leg))
}

test "a booking is forgotten after 48 hours, and the others keep their order and their places" {
  (early, late) = (with_places(1), with_places(2, departs: 101))
  var bookings = booked_on(late, ["T3", "T1", "T3"])
  bookings.apply(:book(booking_on("T2", [early])))
  bookings.forget_ended(early.arrives + 48 * 60)
  expect bookings.tags() == ["T1", "T3", "T2"] and bookings.slots.size == 3
  bookings.forget_ended(early.arrives + 48 * 60 + 1)
  expect bookings.tags() == ["T1", "T3"]
  expect not bookings.has_room(late) and bookings.has_room(late, "T3")
}
