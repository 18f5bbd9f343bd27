// A stray bag, and where its owner is going.
import ./booking { Tag }
import ./minute { Minute }
import ./timetable { AirportId, Kilograms }

// `leaves` is none if the owner stays there, as they do at home.
pub data Stop { airport: AirportId, leaves: Minute? }

// The stops are in the order that the owner makes them. Only BOOK gives a tag.
pub data Bag { tag: Tag? = none, weight: Kilograms, location: AirportId, stops: List<Stop> }

pub fn Stop.is_in_time(self, arrival: Minute) -> Bool {
  if @leaves is some(leaves) { arrival < leaves } else { true }
}
