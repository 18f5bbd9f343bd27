// The tests of what each request is told are in src/scenes/.
import ./scenes/timetables { airports, plain_flights }
import ./timetable_csv

test "whatever bytes replace part of a request, the reply is whole" (
  at: u8,
  size: u8,
  noise: [u8],
  now: Minute,
) {
  good = "ROUTE a 23.5 LHR JFK@2040-05-01T16:00Z LHR@2040-05-01T20:00+01:00 SFO".bytes
  start = "ROUTE a ".size + at % (good.size - "ROUTE a".size)
  end = min(start + size % 8, good.size)
  datagram = concat([good[..start], noise, good[end..]])
  asked = request.parse(datagram) else panic("it's a request")
  schedule = timetable_csv.parse(airports, plain_flights).timetable
  text = answer(schedule, Bookings.new(), true, asked, now).text
  expect text.starts_with("REPLY a\n") and text.ends_with("\nEND\n")
}
