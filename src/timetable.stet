// The airports and flights that a bag can be routed through.
import fnv
import ./minute { Minute }

pub type Kilograms = Decimal(3)

pub const max_code_size = 64
const code_characters = ascii_set_where(c => c is 'A'..='Z' | 'a'..='z' | '0'..='9' | '-')

// A code goes into a reply as it is, so it can't hold a space or a line break.
pub type Code = Text where is_code(it), "must be 1 to 64 letters, digits or dashes"

pub fn is_code(text: Str) -> Bool {
  1 <= text.size <= max_code_size and text.bytes.all(c => code_characters.has(c))
}

pub data Airport { code: Code, handling_minutes: u32 }

// An airport's position in `Airports.list`.
pub type AirportId = Size

pub type Airports { pub readonly list: List<Airport> = [], ids: Map<Text, AirportId> = Map() }
  claim every code, id in @ids { id < @list.size and @list[id].code == code }
  claim every id, airport in @list { @ids.get(airport.code) == id }

pub fn Airports.new() -> Airports { Airports {} }

pub fn Airports.find(self, code: Str) -> AirportId? { @ids.get(code) }

// Returns false if there's already an airport with that code.
pub fn Airports.add(edit self, take airport: Airport) -> Bool {
  if @ids.has(airport.code) { return false }
  @ids[airport.code] = @list.size
  @list.push(airport)
  true
}

pub data Flight {
  number: Code,
  from: AirportId,
  to: AirportId,
  departs: Minute,
  arrives: Minute,
  max_bag_weight: Kilograms,
  is_cancelled: Bool,
  bag_places: u32? = none,  // how many stray bags it takes, or none if there's no limit
} where departs < arrives

pub fn Flight.can_carry(self, weight: Kilograms) -> Bool {
  not @is_cancelled and weight <= @max_bag_weight
}

// What a flight is known by, from one timetable to the next.
pub data FlightKey { number: Code, from: Code, departs: Minute }

// A flight's position in `Timetable.flights`.
pub type FlightId = Size

const flights_per_bucket = 4
const bucket_spread = 4096  // how many buckets the flights of one minute and airport can be in

// `buckets` is a hash table for `find`. It holds only ids, since a Map of the keys would double the
// memory that a timetable takes.
pub type Timetable {
  pub readonly airports: Airports,
  pub readonly flights: List<Flight>,
  buckets: List<List<FlightId>>,
}
  claim every flight in @flights {
    flight.from < @airports.list.size and flight.to < @airports.list.size
  }
  claim every j in 0..@flights.size {
    every i in 0..j { @flights[i].departs <= @flights[j].departs }
  }
  claim @buckets.size > 0
  claim every bucket in @buckets {
    every id in bucket { id < @flights.size }
  }
  claim every id, flight in @flights {
    @buckets[bucket_of(flight.number, flight.from, flight.departs, @buckets.size)].has(id)
  }

pub fn Timetable.new(take airports: Airports, take flights: List<Flight>) -> Timetable {
  require flights.all(flight => flight.from < airports.list.size and flight.to < airports.list.size)
  claim is_permutation(result.flights, old flights) and result.airports.list == (old airports).list

  flights.sort_by_int(flight => flight.departs)
  var buckets = List.filled(1 + flights.size / flights_per_bucket, List<FlightId>())
  for id, flight in flights {
    buckets[bucket_of(flight.number, flight.from, flight.departs, buckets.size)].push(id)
  }

  Timetable { airports, flights, buckets }
}

// Flights that are close in time get nearby buckets, which keeps a load and a search in the cache.
fn bucket_of(number: Str, from: AirportId, departs: Minute, count: Size) -> Size {
  proved require count > 0
  claim never panics
  claim result < count

  (departs + from + Int(fnv.hash_32(number) % bucket_spread)).floor_mod(count)
}

pub fn Timetable.find(self, key: FlightKey) -> FlightId? {
  claim never panics
  claim if result is some(id) {
    id < @flights.size and is_known_as(self, @flights[id], key)
  } else {
    every flight in @flights { not is_known_as(self, flight, key) }
  }

  from = try @airports.find(key.from)
  @buckets[bucket_of(key.number, from, key.departs, @buckets.size)].first_where(id => {
    flight = @flights[id]
    flight.departs == key.departs and flight.from == from and flight.number == key.number
  })
}

spec fn is_known_as(timetable: Timetable, flight: Flight, key: FlightKey) -> Bool {
  flight.number == key.number
    and flight.departs == key.departs
    and timetable.airports.list.get(flight.from)?.code == key.from
}

pub fn Timetable.key_of(self, flight: Flight) -> FlightKey {
  from = @airports.list[flight.from].code
  FlightKey { number: flight.number, from, departs: flight.departs }
}

// Returns the first flight that departs at `time` or later, or else the number of flights.
pub fn Timetable.first_departure_from(self, time: Int) -> FlightId {
  claim result <= @flights.size
  claim every id, flight in @flights { (id < result) == (flight.departs < time) }

  @flights.partition_point(flight => flight.departs < time)
}

// The last minute at which a bag can reach the flight's airport and still be loaded. It's the same
// for a bag that's handed in at the desk and one that lands there.
pub fn Timetable.loading_deadline(self, flight: Flight) -> Int {
  flight.departs - @airports.list[flight.from].handling_minutes
}
