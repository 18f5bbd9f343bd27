import ./bookings { Bookings }
import ./desk
import ./samples { bag_for, flight, home }
import ./timetable { Airport, Airports, Flight, FlightKey }

// Returns the reply for a bag that needs `count` flights, one after another.
fn reply_for_chain(count: Size, id: Str) -> Text {
  var airports = Airports.new()
  for i in 0..=count {
    _ = airports.add(Airport { code: "A{i}", handling_minutes: 0 })
  }

  schedule = Timetable.new(airports, List.filled_by(count, i => flight(i, i + 1, i, i + 1)))
  stray = bag_for([home(count)])
  of_advice(id, schedule, stray, routing.advise(schedule, Bookings.new(), stray, 0))
    else of_refusal(id, :route_too_long)
}

test "a reply has every flight of its route, or none" {
  var largest = 0, refusals = 0
  for count in 115..140 {
    // The id moves the size a byte at a time across the limit.
    for id_size in 1..=64 {
      id = "x".repeat(id_size)
      text = reply_for_chain(count, id)
      largest = max(largest, text.size)
      if text == "REPLY {id}\nERROR route-too-long\nEND\n" {
        refusals += 1
      } else {
        expect text.count("\nFLIGHT ") == count and text.ends_with("\nEND\n")
      }
    }
  }

  expect largest == 8192 and refusals > 0
}

test "the longest fallback that BOOK can give fits in the reply to MISSED, with the longest id" {
  count = 132
  var airports = Airports.new()
  for i in 0..=count {
    code = if i == 0 { "A" } else if i == count { "B" } else { "A{i}" }
    _ = airports.add(Airport { code, handling_minutes: 0 })
  }

  // The route is as short as can be, and a flight's number moves the fallback's size to the limit.
  var flights = List.filled_by(count, i => flight(i, i + 1, i + 1, i + 2))
  flights.push(Flight { ..flight(0, count, 0, 1), number: "F" })
  var largest = 0
  for size in 1..=64 {
    flights[0].number = "x".repeat(size)
    schedule = Timetable.new(airports, flights)
    booked = answer_to("BOOK a T1 20 A B", schedule, Bookings.new())
    var bookings = Bookings.new()
    bookings.apply(booked.change else break)
    largest = booked.text.size
    id = "x".repeat(64)
    moved = answer_to("MISSED {id} T1", schedule, bookings).text
    expect moved.size <= 8192
      and moved.strip_prefix("REPLY {id}\n") == booked.text.cut_text("FALLBACK ").1
  }

  expect largest == 8192
}

fn answer_to(datagram: Str, schedule: Timetable, bookings: Bookings) -> desk.Answer {
  desk.answer(schedule, bookings, true, request.parse(datagram) else panic("that's a request"), 0)
}

test "the longest list of stranded bags fits in a reply" {
  code = "x".repeat(64)
  longest = FlightKey { number: code, from: code, departs: 0 }
  bags = List.filled(30, Stranded { tag: code, flight: longest, reason: :cancelled })
  expect of_page(code, Page { bags, has_more: true }).size <= 8192
}
