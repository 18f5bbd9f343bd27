// The airports that a bag can be routed through.

const code_characters = ascii_set_where(c => c is 'A'..='Z' | 'a'..='z' | '0'..='9' | '-')

// A code goes into a reply as it is, so it can't hold a space or a line break.
pub type Code = Text where is_code(it), "must be 1 to 64 letters, digits or dashes"

pub fn is_code(text: Str) -> Bool {
  1 <= text.size <= 64 and text.bytes.all(c => code_characters.has(c))
}

pub data Airport { code: Code, handling_minutes: u32 }

// An airport's position in `Airports.list`.
pub type AirportId = Size

pub type Airports { pub readonly list: List<Airport> = [], ids: Map<Text, AirportId> = Map() }

pub fn Airports.new() -> Airports { Airports {} }

pub fn Airports.find(self, code: Str) -> AirportId? { @ids.get(code) }

// Returns false if there's already an airport with that code.
pub fn Airports.add(edit self, take airport: Airport) -> Bool {
  if @ids.has(airport.code) { return false }
  @ids[airport.code] = @list.size
  @list.push(airport)
  true
}

pub data Timetable { airports: Airports }
