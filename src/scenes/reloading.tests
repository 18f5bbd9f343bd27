// The server takes up a new timetable while it runs.
import tasks
import server/scenarios { set_disk_fault, write_file }
import ./setup { connect, told, with_server }
import ./timetables { fallback_no_route, four_flights, late_to_jfk }

with scenarios

test "a cancellation still shows within 3 seconds while desks keep a slow disk busy" {
  with_server(four_flights, () => {
    for i in 0..8 { connect("desk-{i}") }

    set_disk_fault(:slow(each(30ms, 100ms)))
    began = Clock.monotonic()
    write_file("flights.csv", four_flights.replace("15:00Z,32,scheduled", "15:00Z,32,cancelled"))
    _ = tasks.map_index(
      8,
      i => while Clock.monotonic() - began < 6s {
        is_due = Clock.monotonic() - began >= 3s
        id = (Clock.monotonic() - began).micros()
        text = told("BOOK {id} T{i} 20 LHR JFK", scanner: "desk-{i}")
        if is_due { expect text == late_to_jfk + fallback_no_route }
      },
    )

    expect told("STRANDED b") == ""
  })
}
