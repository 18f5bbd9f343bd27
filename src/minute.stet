// Every time in this program is a whole minute, counted from the start of 1970 in UTC.
import time
import ./wording { time_text }

const micros_per_minute = 60_000_000

// The years 0 to 9999, which are those that RFC 3339 can write.
pub const first_minute = -1_036_120_320
const last_minute = 4_223_371_679
pub type Minute = Int where first_minute <= it <= last_minute

// Rounds up, since a minute that has begun is no longer all there for handling a bag.
pub fn at_or_after(moment: Moment) -> Minute? {
  claim if result is some(minute) { 0 <= minute * 60_000_000 - moment.micros() < 60_000_000 }

  Minute.of(moment.micros().ceil_div(micros_per_minute))
}

// Reads a time such as 2040-05-01T09:30Z or 2040-05-01T11:30+02:00. It may have seconds, as in
// RFC 3339, if they're zero.
pub fn parse(text: [u8]) -> Minute? {
  seconds_at = "2040-05-01T09:30".size
  has_seconds = (try text.get(seconds_at)) == ':'
  full = if has_seconds {
    copy text
  } else {
    concat([text[..seconds_at], ":00", text[seconds_at..]])
  }

  micros = (try time.parse(full)).micros()
  if micros % micros_per_minute != 0 { return none }
  Minute.of(micros / micros_per_minute)
}

pub fn format(minute: Minute) -> Text {
  claim result.bytes == time_text(minute)
  claim result.size == 17

  moment = Moment.from_seconds(minute * 60)
  clock = time.time_of_day(moment)
  "{time.date(moment)}T{clock.hour.zero_pad(2)}:{clock.minute.zero_pad(2)}Z"
}
