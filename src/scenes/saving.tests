// The bookings on a disk that fails, and those that older versions saved.
import server/scenarios { checkpoint, read_file_bytes, set_disk_fault, wait }
import ../sample_logs { log_with_receipts, log_without_fallbacks, log_without_receipts }
import ./setup { ask, bookings_in, connect, restart_after, told, use_flights, with_server }
import ./timetables {
  aa5, ba1, ba3_or_ba5, early_to_jfk, early_to_sfo, error_no_fallback, error_scan_again,
  fallback_no_route, five_flights, four_flights, jfk_flights, late_to_jfk, late_to_sfo, on_ba3,
  scarce_flights,
}

with scenarios

test "a change that can't be saved isn't confirmed, and works once the disk does" {
  with_server(four_flights, () => {
    expect told("BOOK a T1 20 LHR SFO").starts_with(early_to_sfo)
    since = checkpoint()
    is_full = each(true, false)
    set_disk_fault(if is_full { :full } else { :error })

    // After a failed sync, a restart might still find the booking, so that gets no ERROR.
    refused = "REPLY b\nERROR not-saved\nEND\n"
    expect ask("BOOK b T2 20 LHR SFO") == if is_full { refused } else { "" }
    expect ask("RELEASE b T1") == refused
    expect since.was_logged("wasn't saved")
    expect told("ROUTE c 20 LHR SFO") == late_to_sfo + fallback_no_route
    set_disk_fault(:ok)
    wait(2s)
    expect told("BOOK b T2 20 LHR SFO") == late_to_sfo + fallback_no_route
    restart_after(:power_cut)
    expect told("ROUTE d 20 LHR SFO") == "NO-ROUTE\n"
  })
}

test "a move that can't be saved isn't confirmed, and works once the disk does" {
  with_server(five_flights, () => {
    expect told("BOOK a T1 20 LHR SFO").starts_with(early_to_sfo)
    is_full = each(true, false)
    set_disk_fault(if is_full { :full } else { :error })
    expect ask("MISSED b T1") == if is_full { "REPLY b\nERROR not-saved\nEND\n" } else { "" }
    expect told("MISSED b T1") == "ERROR not-saved\n"
    expect told("ROUTE c 20 LHR SFO").starts_with(late_to_sfo)
    set_disk_fault(:ok)
    wait(2s)
    expect told("MISSED b T1") == late_to_sfo
    restart_after(:power_cut)
    set_disk_fault(:full, optional: true)  // Sending it again has nothing to save.
    expect told("MISSED b T1") == late_to_sfo
    expect told("ROUTE d 20 LHR SFO").starts_with(early_to_sfo)
  })
}

test "whatever fails, what was answered is kept, and what was refused isn't done" {
  with_server(four_flights, () => {
    expect told("BOOK a T1 20 LHR JFK").starts_with(early_to_jfk)
    expect told("BOOK a T2 20 JFK SFO").contains(aa5)

    // A datagram may come late, so these have their own sockets, and may be done in either order.
    for scanner in ["booker", "releaser"] { connect(scanner) }

    (booked, released) = simulate(() => {
      (ask("BOOK b T3 20 LHR JFK", "booker"), ask("RELEASE c T2", "releaser"))
    })

    wait(2s)
    expect told("RELEASE d T9") == "RELEASED T9\n"
    restart_after(:power_cut)
    is_booked = not told("ROUTE e 20 LHR JFK").contains(ba1)
    is_released = told("ROUTE f 20 JFK SFO").contains(aa5)
    if not booked.is_empty() { expect is_booked == booked.contains(ba1) }
    if not released.is_empty() { expect is_released == released.contains("RELEASED T2") }
  })
}

test "whatever fails, a bag is on its route or its fallback, and a move that was answered is kept" {
  with_server(four_flights, () => {
    expect told("BOOK a T1 20 LHR SFO").starts_with(early_to_sfo)
    connect("handler")
    reply = simulate(() => ask("MISSED b T1", "handler"))
    wait(2s)
    expect told("RELEASE c T9") == "RELEASED T9\n"
    restart_after(:power_cut)
    free = told("ROUTE d 20 LHR SFO")
    is_moved = free == early_to_sfo + fallback_no_route
    expect is_moved or free == late_to_sfo + fallback_no_route
    if not reply.is_empty() {
      expect reply == "REPLY b\n{if is_moved { late_to_sfo } else { "ERROR not-saved\n" }}END\n"
    }
  })
}

test "a booking from before fallbacks were kept stays, and can't be moved" {
  with_server(five_flights, files: bookings_in(log_without_fallbacks()), () => {
    expect told("MISSED w T1") == error_no_fallback
    expect told("ROUTE x 20 LHR SFO").starts_with(late_to_sfo)
  })
}

test "a booking from before receipts were kept stays, and any BOOK for it is new" {
  with_server(jfk_flights, files: bookings_in(log_without_receipts()), () => {
    expect told("ROUTE a 20 LHR JFK") == ba3_or_ba5
    expect told("MISSED b T1") == late_to_jfk
    expect told("BOOK k T1 20 LHR JFK") == "{early_to_jfk}FALLBACK {late_to_jfk}"
  })
}

test "bookings that an earlier build saved keep their first replies, their moves and their turns" {
  with_server(scarce_flights, files: bookings_in(log_with_receipts()), () => {
    expect told("BOOK b T2 20 LHR JFK") == late_to_jfk + fallback_no_route
    expect told("BOOK a T1 20 LHR JFK") == error_scan_again
    expect told("MISSED d T1") == late_to_jfk
    use_flights(scarce_flights.replace("scheduled,2", "scheduled,1"))
    expect told("STRANDED e") == "BAG T1 {on_ba3} no-room\n"
  })
}

test "bookings are saved in the very bytes that the earlier build wrote" {
  with_server(scarce_flights, () => {
    for request in ["BOOK a T1 20 LHR JFK", "BOOK b T2 20 LHR JFK", "MISSED c T1"] {
      expect told(request).starts_with("SEND ")
    }

    log = read_file_bytes("kept/bookings.0") else panic("the bags were saved")
    expect log.strip_prefix(log_with_receipts()) is some(rest) and rest.all(byte => byte == 0)
  })
}
