// MISSED moves a bag onto its fallback.
import tasks
import server/scenarios { move_clock, set_disk_fault }
import ./setup { Shutdown, ask, connect, restart_after, set_clock, told, use_flights, with_server }
import ./timetables {
  early_to_jfk, early_to_sfo, error_no_fallback, fallback_no_route, five_flights, last_to_jfk,
  late_to_jfk, late_to_sfo, on_aa7, on_ba3,
}

with scenarios

// Leaves T1 on BA3 and AA7, and then T3 and T2 on BA3.
fn move_two_bags(shutdown: Shutdown) {
  expect told("BOOK a T1 20 LHR SFO") == "{early_to_sfo}FALLBACK {late_to_sfo}"
  for _ in 0..2 {
    expect ask("MISSED b T1") == """
      REPLY b
      SEND SFO LOAD-BY 2040-05-01T09:15Z
      FLIGHT BA3 LHR 2040-05-01T10:00Z JFK 2040-05-01T17:00Z
      FLIGHT AA7 JFK 2040-05-01T18:00Z SFO 2040-05-01T23:30Z
      END

      """
  }

  expect told("ROUTE c 20 LHR SFO") == "{early_to_sfo}FALLBACK {late_to_sfo}"
  expect told("BOOK d T2 20 LHR JFK@2040-05-01T18:00Z") == "{early_to_jfk}FALLBACK {late_to_jfk}"
  expect told("BOOK e T3 20 LHR JFK") == "{late_to_jfk}FALLBACK {last_to_jfk}"
  restart_after(shutdown)
  expect told("MISSED f T2") == late_to_jfk
  restart_after(shutdown)
  expect told("ROUTE g 20 LHR JFK") == "{early_to_jfk}FALLBACK {last_to_jfk}"
}

test "a moved bag gives up its route for its fallback, which is then its label" {
  with_server(five_flights, () => {
    move_two_bags(each(Shutdown.all))
    for (changed, lines) in [
      (five_flights.replace("scheduled,1", "cancelled,1"), ""),
      (five_flights.replace("scheduled,3", "scheduled,2"), "BAG T2 {on_ba3} no-room\n"),
      (
        five_flights.replace("17:00Z", "18:00Z"),
        "BAG T1 {on_aa7} too-late\nBAG T2 {on_ba3} too-late\n",
      ),
    ] {
      use_flights(changed)
      expect told("STRANDED h") == lines
      use_flights(five_flights)
    }
  })
}

test "a bag is moved onto the printed fallback of its latest BOOK, if that has flights" {
  with_server(five_flights, () => {
    move_two_bags(:kill)
    for tag in ["T1", "T2", "T3"] { expect told("RELEASE h {tag}") == "RELEASED {tag}\n" }

    leaving_jfk = "20 LHR JFK@2040-05-01T16:00Z"
    expect told("BOOK i T4 {leaving_jfk} SFO") == "{early_to_jfk}FALLBACK {late_to_sfo}"
    use_flights("{five_flights}\nUA9,LHR,SFO,2040-05-01T09:00Z,2040-05-01T20:00Z,32,scheduled,")
    expect told("MISSED j T4") == late_to_sfo
    expect told("STRANDED k") == ""
    use_flights(five_flights)

    expect told("BOOK l T4 20 LHR JFK") == "{early_to_jfk}FALLBACK {late_to_jfk}"
    expect told("MISSED m T4") == late_to_jfk
    expect told("RELEASE n T4") == "RELEASED T4\n"
    expect told("MISSED o T4") == error_no_fallback

    expect told("BOOK p T5 {leaving_jfk}") == early_to_jfk + fallback_no_route
    expect told("MISSED q T5") == error_no_fallback
    expect told("BOOK r T5 {leaving_jfk} LHR") == "{early_to_jfk}FALLBACK HOLD LHR\n"
    expect told("MISSED s T5") == error_no_fallback
    expect told("ROUTE t 20 LHR JFK").starts_with(late_to_jfk)
  })
}

test "a bag whose fallback has filled up or been cancelled keeps its route, until it works again" {
  with_server(five_flights, () => {
    expect told("BOOK a T1 20 LHR SFO").starts_with(early_to_sfo)
    for tag in ["T2", "T3"] {
      expect told("BOOK b {tag} 20 LHR SFO").starts_with(late_to_sfo)
    }

    expect told("MISSED c T1") == error_no_fallback
    expect told("RELEASE d T3") == "RELEASED T3\n"
    use_flights(five_flights.replace("scheduled,2", "cancelled,2"))
    expect told("MISSED e T1") == error_no_fallback
    use_flights(five_flights)
    expect told("ROUTE f 20 LHR SFO") == late_to_sfo + fallback_no_route

    // The reply has the times that were printed.
    use_flights(five_flights.replace("23:30Z", "23:45Z"))
    expect told("MISSED g T1") == late_to_sfo
  })
}

test "sending MISSED again doesn't cost a bag its turn for a place" {
  with_server(five_flights, () => {
    move_two_bags(:kill)
    use_flights(five_flights.replace("scheduled,3", "scheduled,2"))
    expect told("MISSED h T1") == late_to_sfo
    expect told("MISSED i T2") == error_no_fallback
    expect told("STRANDED j") == "BAG T2 {on_ba3} no-room\n"
  })
}

test "a move is confirmed until its deadline, and lasts until 48 hours after its own landing" {
  with_server(five_flights, () => {
    expect told("BOOK a T1 20 LHR SFO").starts_with(early_to_sfo)
    set_clock("2040-05-01T09:15Z", -1s)
    expect told("MISSED b T1") == late_to_sfo
    move_clock(2s)
    expect told("MISSED c T1") == error_no_fallback
    use_flights(five_flights.replace("BA3,", "BA4,"))
    set_clock("2040-05-01T23:30Z", 48h - 1s)
    expect told("STRANDED d") == "BAG T1 {on_ba3} gone\n"
    move_clock(2s)
    expect told("STRANDED e") == ""
  })
}

test "bags that are moved at once never share a place, even on a slow disk" {
  with_server(five_flights.replace("scheduled,1", "scheduled,4"), () => {
    for i in 0..4 {
      connect("desk-{i}")
      expect told("BOOK a T{i} 20 LHR SFO") == "{early_to_sfo}FALLBACK {late_to_sfo}"
    }

    set_disk_fault(:slow(100ms))
    replies = simulate(only: [], () => {
      tasks.map_index(4, i => told("MISSED b T{i}", scanner: "desk-{i}"))
    })

    expect replies.count(text => text == late_to_sfo) == 2
    expect replies.count(text => text == error_no_fallback) == 2
    expect told("STRANDED c") == ""
  })
}
