import ./samples { a, b, booking_on, bookings_of, c, d, flight, timetable_of }
import ./timetable { Flight }

// Handling takes 10 minutes at A and 20 at B, so there's no time to spare.
const first: Flight = flight(a, b, 100, 200)
const second: Flight = flight(b, c, 220, 300)

fn stranded_lines(schedule: Timetable, labels: [Booking], now: Minute = 0) -> List<Text> {
  bags = page(schedule, bookings_of(labels), none, now).bags
  bags.map(bag => "{bag.tag} {bag.flight.number} {bag.reason.word}")
}

// Says what fails for a bag on the two flights above, whose owner leaves a minute after they land.
fn failure_with(flights: [Flight], handling: [u32] = [10, 20, 30, 40]) -> Text {
  label = booking_on("T1", [first, second], owner_leaves: 301)
  stranded_lines(timetable_of(flights, handling), [label]).join("")
}

test "a label that only just works isn't listed, whatever else has changed" {
  expect failure_with([first, second]) == ""
  expect failure_with([Flight { ..first, arrives: 150, bag_places: 1 }, second], [10, 70, 99, 99])
    == ""
}

test "a flight is gone if it isn't listed, leaves at another time or goes elsewhere" {
  expect failure_with([first]) == "T1 F12-220 gone"
  changed =
    each(Flight { ..first, departs: 101 }, Flight { ..first, to: d }, Flight { ..first, from: d })
  expect failure_with([changed, second]) == "T1 F01-100 gone"
}

test "the first flight that fails is listed, with the first reason that applies" {
  var changed = copy first
  expect failure_with([changed], [11, 20, 30, 40]) == "T1 F01-100 too-late"
  changed.bag_places = 0
  expect failure_with([changed], [11, 20, 30, 40]) == "T1 F01-100 no-room"
  changed.max_bag_weight = 22.999
  expect failure_with([changed], [11, 20, 30, 40]) == "T1 F01-100 too-heavy"
  changed.is_cancelled = true
  expect failure_with([changed], [11, 20, 30, 40]) == "T1 F01-100 cancelled"
  changed.to = d
  expect failure_with([changed], [11, 20, 30, 40]) == "T1 F01-100 gone"
}

test "a minute too few, for a connection or for the owner, is too late" {
  expect failure_with([Flight { ..first, arrives: 201 }, second]) == "T1 F12-220 too-late"
  expect failure_with([first, second], [10, 21, 30, 40]) == "T1 F12-220 too-late"
  expect failure_with([first, Flight { ..second, arrives: 301 }]) == "T1 F12-220 too-late"
  expect failure_with([Flight { ..first, arrives: 400 }, second]) == "T1 F12-220 too-late"
}

test "places go to the bags that were booked earliest, even if those are stranded" {
  schedule = timetable_of([Flight { ..second, bag_places: 2 }])
  labels = [booking_on("Z", [first, second]), booking_on("Y", [second]), booking_on("X", [second])]
  expect stranded_lines(schedule, labels) == ["X F12-220 no-room", "Z F01-100 gone"]
  expect stranded_lines(schedule, labels + [labels[1]]) == ["Y F12-220 no-room", "Z F01-100 gone"]
}

test "48 hours after its last landing, a booking isn't listed and takes no place" {
  schedule = timetable_of([Flight { ..first, bag_places: 1 }, second])
  labels = [booking_on("T1", [first]), booking_on("T2", [first, second])]
  expect stranded_lines(schedule, labels, now: 200 + 48 * 60) == ["T2 F01-100 no-room"]
  expect stranded_lines(schedule, labels, now: 201 + 48 * 60).is_empty()
  expect stranded_lines(timetable_of([]), labels, now: 300 + 48 * 60) == ["T2 F01-100 gone"]
  expect stranded_lines(timetable_of([]), labels, now: 301 + 48 * 60).is_empty()
}

test "tags are listed in byte order" {
  tags: List<Tag> = ["a", "T2", "T10", "9", "-", "T1"]
  bags = page(timetable_of([]), bookings_of(tags.map(tag => booking_on(tag, [first]))), "0", 0).bags
  expect bags.map(bag => copy bag.tag) == ["9", "T1", "T10", "T2", "a"]
}

test "each page has up to 30 bags, and says whether there are more" {
  count = each(0, 29, 30, 31, 60, 61)
  tags: List<Tag> = List.filled_by(count, i => "T{i * 37 % 100}")
  bookings = bookings_of(tags.map(tag => booking_on(tag, [first])))
  var seen = List<Tag>()
  loop {
    Page { bags, has_more } = page(timetable_of([]), bookings, seen.last(), 0)
    expect bags.size == min(count - seen.size, 30)
    for bag in bags { seen.push(bag.tag) }

    expect has_more == (seen.size < count)
    if not has_more { break }
  }

  expect seen == tags.sorted()
}
