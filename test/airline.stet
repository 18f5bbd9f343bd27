// A large airline's timetable, for the scripts in this folder. Its airports are A0, A1 and so on.
import time

pub const airport_count = 300
const flights_per_day = 5_000

// Flights begin in two days, so that no script depends on the date or the time.
pub fn first_day() -> Moment { time.date(Clock.now()).start_of_day() + 48h }

// No flight goes to ISLE, so a bag that's bound there has the server look at every one.
pub fn airports() -> Text {
  var text = "code,handling_minutes\nISLE,30\n"
  for i in 0..airport_count { text.add("A{i},{30 + i % 60}\n") }

  text
}

// Every flight has that many `places`. If that's none, there's no column for them.
pub fn flights(from_day: Moment, days: Int, places: Int? = none) -> Text {
  times = List.filled_by((days + 1) * 1440, minutes => time.format(from_day + 1m * minutes))
  (column, cell) = if places is some(count) { (",bag_places", ",{count}") } else { ("", "") }
  var text = "flight,from,to,departs,arrives,max_bag_kg,status{column}\n"
  for day in 0..days {
    for i in 0..flights_per_day {
      from = i % airport_count
      to = (from + 1 + i * i % 293) % airport_count
      departs = day * 1440 + i * 37 % 1440
      arrives = departs + 60 + i % 500
      max_kg = if i % 7 == 0 { 23 } else { 32 }
      text.add("F{i},A{from},A{to},{times[departs]},{times[arrives]},{max_kg},scheduled{cell}\n")
    }
  }

  text
}
