// Loads the timetable from its two files, at the start and at each reload.
import cores
import error
import ./reload
import ./timetable { Timetable }
import ./timetable_csv { Parsed }

// If `expects_places` is true, flights with no column bag_places are warned of.
pub data Loader { airports: Path, flights: Path, expects_places: Bool }

// A snapshot has the files in this order.
type Source = airports | flights

pub fn Loader.paths(self) -> List<Path> {
  Source.all.map(source => match source {
    :airports => copy @airports
    :flights => copy @flights
  })
}

// `files` were opened at `paths()`. A long timetable is parsed on another thread, so that signals
// are noticed meanwhile.
pub fn Loader.load(self, files: reload.Snapshot) -> Frozen<Timetable> {
  claim never uses files except [reload.Snapshot.read_text]

  airports = files.read_text(Int(Source.airports))
  flights = files.read_text(Int(Source.flights))
  Parsed { timetable, has_places_column } = cores.compute(
    () => timetable_csv.parse(airports, flights)
  ) else fail error.new(503, "the server is stopping")
  if @expects_places and not has_places_column {
    Log.line("WARNING: --flights: there's no column bag_places, and so no limit on bags")
  }

  Frozen.of(timetable)
}
