// A timetable whose column bag_places is misspelt or missing.
import server/scenarios { checkpoint, start, start_command, wait }
import ./setup {
  connect, told, use_flights, with_bookings, with_server, without_bookings, without_starting,
}
import ./timetables { ba3_or_ba5, early_to_jfk, jfk_flights }

with scenarios

const misspelt_names: List<Text> = [
  "Bag_Places", "bag-places", "bagplaces", " bag_places", "bag_places ",
]

test "the server doesn't start on a misspelt bag_places, and names the column" {
  name = each(misspelt_names)
  without_starting(jfk_flights.replace("bag_places", name), () => {
    run = start_command(each(without_bookings, with_bookings))
    wait(1s)
    expect run.exit_code() == 2 and run.stderr().contains("\"{name}\"")
  })
}

test "a reload with a misspelt bag_places is refused, so the limits stay" {
  with_server(jfk_flights, () => {
    (name, since) = (each(misspelt_names), checkpoint())
    use_flights(jfk_flights.replace("bag_places", name))
    expect told("BOOK a T1 20 LHR JFK").starts_with(early_to_jfk)
    expect told("BOOK b T2 20 LHR JFK") == ba3_or_ba5
    expect since.log_lines().any(line => line.contains("failed") and line.contains("\"{name}\""))
  })
}

test "each load of flights with no bag_places logs a warning, if bookings are kept" {
  are_kept = each(true, false)
  unlimited = jfk_flights.replace("bag_places", "places")
  without_starting(unlimited, () => {
    since = checkpoint()
    start((if are_kept { with_bookings } else { without_bookings }).words().map(word => Text(word)))
    wait(1s)
    connect("scanner")
    if are_kept {
      for tag in ["T1", "T2"] {
        expect told("BOOK a {tag} 20 LHR JFK").starts_with(early_to_jfk)
      }
    }

    for (text, loads) in [(unlimited, 2), (jfk_flights, 2), (Text(unlimited.cut('\n').0), 3)] {
      use_flights(text)
      warnings = since.log_lines().count(line => line.contains("no column bag_places"))
      expect warnings == if are_kept { loads } else { 0 }
    }
  })
}
