// Reads a timetable from the operator's CSV. One bad row refuses all of it, since a row that was
// skipped or guessed at could send a bag astray.
import csv
import settings
import ./timetable { Airport, Airports, Code, Timetable }

data AirportRow { code: Code, handling_minutes: u32 }
AirportRow is csv.Csv

data BadRow { line: Size, reason: LogLine }

BadRow is Shown {
  fn text(self) -> LogLine { "line {@line}: {@reason}" }
}

pub fn parse(airports_csv: Str) -> Timetable fails settings.Invalid {
  airports = parse_airports(airports_csv) catch e { fail settings.invalid("--airports", "{e}") }
  Timetable { airports }
}

fn parse_airports(text: Str) -> Airports {
  var airports = Airports.new(), rows = csv.named_reader(text, ',')
  while rows.next() {
    AirportRow { code, handling_minutes } = rows.decode<AirportRow>()
    if not airports.add(Airport { code, handling_minutes }) {
      fail BadRow { line: rows.line, reason: "airport {code} is listed twice" }
    }
  }

  airports
}
