// A bag keeps its place on a flight that's retimed.
import server/scenarios
import ./setup { restart_after, told, use_flights, with_server }
import ./timetables {
  aa5, aa7, ba3_or_ba5, early_to_jfk, early_to_sfo, error_no_fallback, error_scan_again,
  jfk_flights, jfk_flights_with_ba1_at, late_to_jfk, late_to_sfo, on_aa5, on_ba1, scarce_flights,
}

with scenarios

fn ba1_to_jfk(load_by: Str, departs: Str) -> Text {
  early_to_jfk.replace("07:15Z", "{load_by}Z").replace("08:00Z", "{departs}Z")
}

// Leaves T2 on BA3, and T1 on BA1, which now leaves at 08:05.
fn book_around_a_delay() {
  expect told("BOOK a T1 20 LHR JFK").starts_with(early_to_jfk)
  use_flights(jfk_flights_with_ba1_at("08:05"))
  expect told("BOOK b T2 20 LHR JFK") == ba3_or_ba5
  expect told("STRANDED c") == "BAG T1 {on_ba1} gone\n"
  expect told("BOOK d T1 20 LHR JFK").starts_with(ba1_to_jfk("07:20", "08:05"))
  expect told("STRANDED e") == ""
}

test "a bag keeps its place on a flight that's retimed by up to six hours" {
  with_server(jfk_flights, () => {
    book_around_a_delay()
    restart_after(:kill)
    for (time, route) in [
      ("02:05", late_to_jfk),
      ("14:05", late_to_jfk),
      ("02:04", ba1_to_jfk("01:19", "02:04")),
      ("14:06", ba1_to_jfk("13:21", "14:06")),
    ] {
      use_flights(jfk_flights_with_ba1_at(time))
      expect told("ROUTE f 20 LHR JFK").starts_with(route)
    }

    second_ba1 = "BA1,LHR,JFK,2040-05-01T09:00Z,2040-05-01T16:00Z,32,scheduled,1"
    use_flights("{jfk_flights_with_ba1_at("08:05")}\n{second_ba1}")
    expect told("ROUTE f 20 LHR JFK")
      .starts_with(ba1_to_jfk("08:15", "09:00").replace("15:00Z", "16:00Z"))
  })
}

test "a bag keeps its turn for a place on a retimed flight" {
  with_server(jfk_flights, () => {
    book_around_a_delay()
    use_flights(jfk_flights_with_ba1_at("08:10", places: 2))
    expect told("BOOK g T3 20 LHR JFK").starts_with(ba1_to_jfk("07:25", "08:10"))
    use_flights(jfk_flights_with_ba1_at("08:10"))
    expect told("STRANDED h") == """
      BAG T1 BA1 LHR 2040-05-01T08:05Z gone
      BAG T3 BA1 LHR 2040-05-01T08:10Z no-room

      """
    expect told("RELEASE i T1") == "RELEASED T1\n"
    expect told("STRANDED j") == ""
  })
}

test "a bag keeps its place on a retimed connection, until it's moved to its fallback" {
  with_server(scarce_flights, () => {
    expect told("BOOK a T1 20 LHR SFO").starts_with(early_to_sfo)
    use_flights(scarce_flights.replace("16:00Z", "16:20Z"))
    expect told("ROUTE b 20 JFK SFO").starts_with("SEND SFO LOAD-BY 2040-05-01T17:00Z\n{aa7}")
    expect told("STRANDED c") == "BAG T1 {on_aa5} gone\n"
    expect told("BOOK a T1 20 LHR SFO") == error_scan_again
    expect told("MISSED d T1") == late_to_sfo
    expect told("STRANDED e") == ""
    delayed = aa5.replace("16:00Z", "16:20Z")
    expect told("ROUTE b 20 JFK SFO").starts_with("SEND SFO LOAD-BY 2040-05-01T15:20Z\n{delayed}")
  })
}

test "a bag from a retimed flight can fill another bag's fallback" {
  with_server(scarce_flights, () => {
    expect told("BOOK a T0 20 LHR JFK").starts_with(early_to_jfk)
    expect told("BOOK b T2 20 LHR JFK").starts_with(late_to_jfk)
    expect told("RELEASE c T0") == "RELEASED T0\n"
    use_flights(scarce_flights.replace("10:00Z", "10:30Z"))
    delayed = late_to_jfk.replace("09:15Z", "09:45Z").replace("10:00Z", "10:30Z")
    expect told("BOOK d T1 20 LHR JFK") == "{early_to_jfk}FALLBACK {delayed}"
    expect told("BOOK e T3 20 LHR JFK").starts_with(delayed)
    expect told("MISSED f T1") == error_no_fallback
    expect told("RELEASE g T2") == "RELEASED T2\n"
    expect told("MISSED h T1") == delayed
  })
}

test "a cancelled flight counts as retimed only once it's taken out of the timetable" {
  with_server(scarce_flights, () => {
    expect told("BOOK a T1 20 LHR JFK").starts_with(early_to_jfk)
    retimed = scarce_flights.replace("08:00Z,2040-05-01T15:00Z", "09:00Z,2040-05-01T16:00Z")
    use_flights("{retimed}\nBA1,LHR,JFK,2040-05-01T08:00Z,2040-05-01T15:00Z,32,cancelled,1")
    expect told("ROUTE b 20 LHR JFK")
      .starts_with(ba1_to_jfk("08:15", "09:00").replace("15:00Z", "16:00Z"))
    expect told("STRANDED c") == "BAG T1 {on_ba1} cancelled\n"
    use_flights(retimed)
    expect told("ROUTE b 20 LHR JFK").starts_with(late_to_jfk)
    expect told("STRANDED c") == "BAG T1 {on_ba1} gone\n"
  })
}
