test "a time may have an offset, and seconds that are zero" {
  expect parse(each("1970-01-01T01:05Z", "1970-01-01T03:05+02:00", "1970-01-01T01:05:00.000Z"))
    == 65
}

test "a time needs a zone, a real date and a whole minute" {
  text = each("", "2040-05-01", "2040-05-01T09:30", "2040-02-30T09:30Z", "2040-05-01T09:30:01Z")
  expect parse(text) is none
}

test "a minute that has begun is rounded up" {
  expect at_or_after(Moment.from_ms(60_000)) == 1
  expect at_or_after(Moment.from_ms(60_001)) == 2
}

test "a time reads back as it's written" (minute: Minute) { expect parse(format(minute)) == minute }

expect format(65) == "1970-01-01T01:05Z"
