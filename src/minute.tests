test "a time may have an offset, and seconds that are zero" {
  expect parse(each("1970-01-01T01:05Z", "1970-01-01T03:05+02:00", "1970-01-01T01:05:00.000Z"))
    == 65
}

test "a time needs a zone, a real date and a whole minute" {
  text = each("", "2040-05-01", "2040-05-01T09:30", "2040-02-30T09:30Z", "2040-05-01T09:30:01Z")
  expect parse(text) is none
}

test "a minute that has begun is rounded up" {
  expect at_or_after(Moment.from_ms(60_000)) == 1
  expect at_or_after(Moment.from_ms(60_001)) == 2
}

test "a time reads back as it's written" (minute: Minute) { expect parse(format(minute)) == minute }

expect format(65) == "1970-01-01T01:05Z"

// The calendar is counted out here a year and a month at a time, without the time library.
test "a written time stands for the right minute, in any zone" (
  years: u8,
  day_of_year: u16,
  minute_of_day: u16,
  zone: u16,
) {
  year = 1970 + Int(years)
  var days = 0
  for earlier in 1970..year { days += month_sizes(earlier).sum() }

  sizes = month_sizes(year)
  var day = Int(day_of_year) % sizes.sum(), month = 0
  days += day
  while day >= sizes[month] {
    day -= sizes[month]
    month += 1
  }

  clock = Int(minute_of_day) % 1440
  offset = Int(zone) % (26 * 60 + 1) - 12 * 60
  date = "{year}-{(month + 1).zero_pad(2)}-{(day + 1).zero_pad(2)}"
  text = "{date}T{clock_text(clock)}{if offset < 0 { "-" } else { "+" }}{clock_text(offset.abs())}"
  expect parse(text) == days * 1440 + clock - offset
}

fn month_sizes(year: Int) -> List<Int> {
  is_leap = year % 4 == 0 and (year % 100 != 0 or year % 400 == 0)
  [31, if is_leap { 29 } else { 28 }, 31, 30, 31, 30, 31, 31, 30, 31, 30, 31]
}

fn clock_text(minutes: Int) -> Text { "{(minutes / 60).zero_pad(2)}:{(minutes % 60).zero_pad(2)}" }
