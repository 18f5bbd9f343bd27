// A BOOK that's sent again never changes the booking that it made.
import tasks
import server/scenarios { move_clock, set_disk_fault }
import ./setup { Shutdown, connect, restart_after, set_clock, told, use_flights, with_server }
import ./timetables {
  airports, ba3_or_ba5, early_to_jfk, error_scan_again, fallback_no_route, jfk_flights,
  jfk_flights_with_ba1_at, last_to_jfk, late_to_jfk, on_ba1, on_ba3, scarce_flights,
}

with scenarios

const book_t1 = "BOOK k T1 20 LHR JFK"

// Leaves T1 on BA3, and BA1 with a free place.
fn book_behind_a_released_bag() {
  expect told("BOOK j T0 20 LHR JFK").starts_with(early_to_jfk)
  expect told(book_t1) == ba3_or_ba5
  expect told("RELEASE l T0") == "RELEASED T0\n"
}

test "a BOOK that's sent again gets its first reply, however the server is restarted" {
  with_server(jfk_flights, () => {
    book_behind_a_released_bag()
    expect told(book_t1) == ba3_or_ba5
    restart_after(each(Shutdown.all))
    set_disk_fault(:full, optional: true)  // Sending it again has nothing to save.
    expect told(book_t1) == ba3_or_ba5
    expect told(" BOOK  k\tT1 20 LHR JFK\n") == ba3_or_ba5
    use_flights(jfk_flights.replace("19:00Z,32,scheduled", "19:00Z,32,cancelled"))
    expect told(book_t1) == ba3_or_ba5
    expect told("ROUTE m 20 LHR JFK").starts_with(early_to_jfk)
  })
}

test "a BOOK that's sent again is refused while the bag is stranded, and once it has been moved" {
  with_server(jfk_flights, () => {
    book_behind_a_released_bag()
    use_flights(jfk_flights.replace("scheduled,3", "cancelled,3"))
    expect told(book_t1) == error_scan_again
    expect told("STRANDED n") == "BAG T1 {on_ba3} cancelled\n"
    use_flights(jfk_flights)
    expect told(book_t1) == ba3_or_ba5
    expect told("MISSED o T1") == last_to_jfk
    restart_after(each(Shutdown.all))
    expect told(book_t1) == error_scan_again
    expect told("MISSED p T1") == last_to_jfk
    expect told("BOOK k T1 21 LHR JFK").starts_with(early_to_jfk)
  })
}

test "a BOOK that's sent again keeps its turn for a place, and doesn't need its other stops" {
  with_server(jfk_flights_with_ba1_at("08:00", places: 2), () => {
    requests = ["T1", "T2"].map(tag => "BOOK a {tag} 20 LHR JFK@2040-05-02T00:00Z SFO")
    labels = requests.map(request => told(request))
    use_flights(jfk_flights, airports.replace("SFO,30\n", ""))
    expect told(requests[0]) == labels[0] and labels[0].starts_with(early_to_jfk)
    expect told(requests[1]) == error_scan_again
    expect told("STRANDED b") == "BAG T2 {on_ba1} no-room\n"
  })
}

test "a BOOK that's sent again is confirmed until its deadline, and is new once its booking ends" {
  with_server(jfk_flights, () => {
    book_behind_a_released_bag()
    set_clock("2040-05-01T09:15Z", -1s)
    expect told(book_t1) == ba3_or_ba5
    move_clock(2s)
    expect told(book_t1) == error_scan_again
    set_clock("2040-05-01T17:00Z", 48h - 1s)
    expect told(book_t1) == error_scan_again
    move_clock(2s)
    expect told(book_t1) == "NO-ROUTE\n"
  })
}

test "a BOOK is new if its id or any word differs, or it didn't make the tag's present booking" {
  with_server(jfk_flights, () => {
    book_behind_a_released_bag()
    other = each("BOOK K T1 20 LHR JFK", "BOOK k T1 20.0 LHR JFK", "RELEASE k T1")
    expect told(other)
      .starts_with(if other.starts_with("BOOK") { early_to_jfk } else { "RELEASED" })
    expect told(book_t1).starts_with(early_to_jfk)
  })
}

test "copies of one BOOK that are sent at once all get one label, while a place is freed" {
  with_server(jfk_flights, () => {
    expect told("BOOK j T0 20 LHR JFK").starts_with(early_to_jfk)
    for i in 0..4 { connect("desk-{i}") }

    set_disk_fault(:slow(100ms))
    (labels, _) = simulate(only: [], () => {
      tasks.all(
        () => tasks.map_index(4, i => told(book_t1, scanner: "desk-{i}")),
        () => told("RELEASE l T0"),
      )
    })

    expect labels.all(label => label == labels[0])
    expect told("ROUTE m 20 LHR JFK").starts_with(early_to_jfk) == (labels[0] == ba3_or_ba5)
  })
}

test "a BOOK that got NO-ROUTE is new when it's sent again" {
  with_server(scarce_flights, () => {
    expect told("BOOK a T1 20 LHR JFK").starts_with(early_to_jfk)
    book_t2 = "BOOK b T2 20 LHR JFK@2040-05-01T16:00Z"
    expect told(book_t2) == "NO-ROUTE\n"
    expect told("RELEASE c T1") == "RELEASED T1\n"
    expect told(book_t2) == early_to_jfk + fallback_no_route
  })
}

test "a refused BOOK and a quicker flight don't change what an earlier BOOK is told again" {
  with_server(scarce_flights, () => {
    label = "{early_to_jfk}FALLBACK {late_to_jfk}"
    expect told("BOOK a T1 20 LHR JFK") == label
    use_flights("{scarce_flights}\nBA9,LHR,JFK,2040-05-01T07:00Z,2040-05-01T14:00Z,32,scheduled,")
    expect told("BOOK b T1 20 LHR XXX") == "ERROR unknown-airport XXX\n"
    expect told("BOOK a T1 20 LHR JFK") == label
    ba9 = "FLIGHT BA9 LHR 2040-05-01T07:00Z JFK 2040-05-01T14:00Z\n"
    expect told("BOOK c T1 20 LHR JFK")
      == "SEND JFK LOAD-BY 2040-05-01T06:15Z\n{ba9}FALLBACK {early_to_jfk}"
  })
}
