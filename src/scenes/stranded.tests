// STRANDED lists the bags whose labels no longer work.
import server/scenarios { move_clock }
import ./booking { book_three_bags, release_first_and_third_bags }
import ./setup { Shutdown, ask, restart_after, set_clock, told, use_flights, with_server }
import ./timetables {
  airports, early_to_jfk, early_to_sfo, four_flights, late_to_jfk, on_aa5, on_aa7, on_ba1, on_ba3,
}

with scenarios

test "bags are stranded by a cancellation or a lost place, until the timetable is put right" {
  with_server(four_flights, () => {
    book_three_bags()
    restart_after(each(Shutdown.all))
    use_flights(
      four_flights
        .replace("22:00Z,32,scheduled", "22:00Z,32,cancelled")
        .replace("scheduled,2", "scheduled,1")
    )
    expect ask("STRANDED l") == """
      REPLY l
      BAG T1 AA5 JFK 2040-05-01T16:00Z cancelled
      BAG T2 BA1 LHR 2040-05-01T08:00Z no-room
      END

      """
    expect told("STRANDED m T1") == "BAG T2 {on_ba1} no-room\n"
    use_flights(four_flights)
    expect told("STRANDED n") == ""
  })
}

test "bags are stranded by a delay, a lower limit, a new time or slower handling" {
  with_server(four_flights, () => {
    book_three_bags()
    restart_after(:kill)
    for (before, after, lines) in [
      ("15:00Z", "16:00Z", "BAG T1 {on_aa5} too-late\nBAG T2 {on_ba1} too-late\n"),
      ("15:00Z,32", "15:00Z,23", "BAG T2 {on_ba1} too-heavy\n"),
      ("10:00Z", "10:05Z", "BAG T3 {on_ba3} gone\n"),
      ("JFK,60", "JFK,61", "BAG T1 {on_aa5} too-late\nBAG T3 {on_aa7} too-late\n"),
    ] {
      use_flights(four_flights.replace(before, after), airports.replace(before, after))
      expect told("STRANDED a") == lines
      use_flights(four_flights)
      expect told("STRANDED b") == ""
    }
  })
}

test "a long list of stranded bags is read 30 at a time" {
  with_server(four_flights, () => {
    book_three_bags()
    release_first_and_third_bags()
    var lines: List<Text> = ["BAG T2 {on_ba1} cancelled\n"]
    for number in 1..=31 {
      tag = "U{number.zero_pad(2)}"
      route = if number == 1 { early_to_jfk } else { late_to_jfk }
      expect told("BOOK a {tag} 20 LHR JFK").starts_with(route)
      lines.push("BAG {tag} {if number == 1 { on_ba1 } else { on_ba3 }} cancelled\n")
    }

    use_flights(
      four_flights
        .replace("15:00Z,32,scheduled", "15:00Z,32,cancelled")
        .replace("17:00Z,32,scheduled", "17:00Z,32,cancelled")
    )
    expect told("STRANDED s") == lines[..30].join("") + "MORE\n"
    expect told("STRANDED t U29") == lines[30..].join("")
  })
}

test "a booking outlasts its flights by 48 hours, to the second, and a restart doesn't bring it back" {
  with_server(four_flights, () => {
    expect told("BOOK a T1 20 LHR SFO").starts_with(early_to_sfo)
    use_flights(four_flights.replace("BA1,", "BA2,"))
    set_clock("2040-05-01T22:00Z", 48h - 2s)
    expect told("STRANDED b") == "BAG T1 {on_ba1} gone\n"
    move_clock(2s)
    expect told("STRANDED c") == ""
    restart_after(:kill)
    expect told("STRANDED d") == ""
  })
}
