// The timetables that the tests in this folder use, and the lines that replies have for their
// flights.
pub const airports = "code,handling_minutes\nLHR,45\nJFK,60\nSFO,30\n"

// These have no column bag_places.
pub const plain_flights = """
  flight,from,to,departs,arrives,max_bag_kg,status
  BA1,LHR,JFK,2040-05-01T08:00Z,2040-05-01T15:00Z,32,scheduled
  BA3,LHR,JFK,2040-05-01T10:00Z,2040-05-01T17:00Z,32,scheduled
  AA5,JFK,SFO,2040-05-01T16:00Z,2040-05-01T22:00Z,23,scheduled
  AA7,JFK,SFO,2040-05-01T18:00Z,2040-05-02T00:00Z,32,scheduled
  """

pub const four_flights = """
  flight,from,to,departs,arrives,max_bag_kg,status,bag_places
  BA1,LHR,JFK,2040-05-01T08:00Z,2040-05-01T15:00Z,32,scheduled,2
  BA3,LHR,JFK,2040-05-01T10:00Z,2040-05-01T17:00Z,32,scheduled,
  AA5,JFK,SFO,2040-05-01T16:00Z,2040-05-01T22:00Z,32,scheduled,1
  AA7,JFK,SFO,2040-05-01T18:00Z,2040-05-01T23:30Z,32,scheduled,1
  """

// With a third flight to JFK, a bag on BA3 has a fallback too.
pub const five_flights = """
  flight,from,to,departs,arrives,max_bag_kg,status,bag_places
  BA1,LHR,JFK,2040-05-01T08:00Z,2040-05-01T15:00Z,32,scheduled,1
  BA3,LHR,JFK,2040-05-01T10:00Z,2040-05-01T17:00Z,32,scheduled,3
  BA5,LHR,JFK,2040-05-01T12:00Z,2040-05-01T19:00Z,32,scheduled,
  AA5,JFK,SFO,2040-05-01T16:00Z,2040-05-01T22:00Z,32,scheduled,1
  AA7,JFK,SFO,2040-05-01T18:00Z,2040-05-01T23:30Z,32,scheduled,2
  """

// It takes only a bag or two to fill most of these.
pub const scarce_flights = """
  flight,from,to,departs,arrives,max_bag_kg,status,bag_places
  BA1,LHR,JFK,2040-05-01T08:00Z,2040-05-01T15:00Z,32,scheduled,1
  BA3,LHR,JFK,2040-05-01T10:00Z,2040-05-01T17:00Z,32,scheduled,2
  AA5,JFK,SFO,2040-05-01T16:00Z,2040-05-01T22:00Z,32,scheduled,1
  AA7,JFK,SFO,2040-05-01T18:00Z,2040-05-01T23:30Z,32,scheduled,
  """

pub const jfk_flights: Text = five_flights.lines()[..4].join("\n")

pub fn jfk_flights_with_ba1_at(time: Str, places: Int = 1) -> Text {
  jfk_flights.replace("08:00Z", "{time}Z").replace("scheduled,1", "scheduled,{places}")
}

// Each flight as a route gives it.
pub const ba1 = "FLIGHT BA1 LHR 2040-05-01T08:00Z JFK 2040-05-01T15:00Z\n"
pub const ba3 = "FLIGHT BA3 LHR 2040-05-01T10:00Z JFK 2040-05-01T17:00Z\n"
pub const ba5 = "FLIGHT BA5 LHR 2040-05-01T12:00Z JFK 2040-05-01T19:00Z\n"
pub const aa5 = "FLIGHT AA5 JFK 2040-05-01T16:00Z SFO 2040-05-01T22:00Z\n"
pub const aa7 = "FLIGHT AA7 JFK 2040-05-01T18:00Z SFO 2040-05-01T23:30Z\n"

// Each flight as STRANDED gives it.
pub const on_ba1 = "BA1 LHR 2040-05-01T08:00Z"
pub const on_ba3 = "BA3 LHR 2040-05-01T10:00Z"
pub const on_aa5 = "AA5 JFK 2040-05-01T16:00Z"
pub const on_aa7 = "AA7 JFK 2040-05-01T18:00Z"

// The routes from LHR.
pub const early_to_jfk: Text = "SEND JFK LOAD-BY 2040-05-01T07:15Z\n{ba1}"
pub const late_to_jfk: Text = "SEND JFK LOAD-BY 2040-05-01T09:15Z\n{ba3}"
pub const last_to_jfk: Text = "SEND JFK LOAD-BY 2040-05-01T11:15Z\n{ba5}"
pub const early_to_sfo: Text = "SEND SFO LOAD-BY 2040-05-01T07:15Z\n{ba1}{aa5}"
pub const late_to_sfo: Text = "SEND SFO LOAD-BY 2040-05-01T09:15Z\n{ba3}{aa7}"
pub const ba3_or_ba5: Text = "{late_to_jfk}FALLBACK {last_to_jfk}"

pub const fallback_no_route = "FALLBACK NO-ROUTE\n"
pub const error_no_fallback = "ERROR no-fallback\n"
pub const error_scan_again = "ERROR scan-again\n"
