import ./bookings { Bookings }
import ./desk
import ./request
import ./samples { a, b, booking_on, c, fallback_on, flight, timetable_of }
import ./timetable { Flight }

const first: Flight = flight(a, b, 100, 200)
const later: List<Flight> = [flight(a, b, 150, 250), flight(b, c, 300, 400)]

// The owner leaves B too soon for any flight but the first. The receipt is checked, and left out.
fn booking_for(other_stops: Str) -> Booking {
  datagram = "BOOK a T1 23 A B@1970-01-01T04:00Z {other_stops}"
  asked = request.parse(datagram) else panic("that's a request")
  answer = desk.answer(timetable_of([first] + later), Bookings.new(), true, asked, 0)
  some(:book(booking)) = answer.change else panic("the bag is booked")
  words = datagram.words().list()[2..].map(word => copy word.bytes)
  expect booking.receipt == Receipt { id: "a", words, reply: answer.text }
  Booking { ..booking, receipt: none }
}

test "a booking keeps its fallback as it was printed, with its own deadline and stop" {
  lines = """
    SEND C LOAD-BY 1970-01-01T02:20Z
    FLIGHT F01-150 A 1970-01-01T02:30Z B 1970-01-01T04:10Z
    FLIGHT F12-300 B 1970-01-01T05:00Z C 1970-01-01T06:40Z

    """
  fallback = Fallback { ..fallback_on(later, owner_leaves: 480), lines }
  expect booking_for("C@1970-01-01T08:00Z")
    == Booking { ..booking_on("T1", [first], owner_leaves: 240), fallback }
}

test "a fallback of NO-ROUTE or HOLD isn't kept" {
  expect booking_for(each("", "A")) == booking_on("T1", [first], owner_leaves: 240)
}
