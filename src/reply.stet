// Writes the datagram that answers a scanner.
import ./request { Refusal }

pub fn of_hold(id: Str, airport: Str) -> Text { framed(id, "HOLD {airport}\n") }

pub fn of_no_route(id: Str) -> Text { framed(id, "NO-ROUTE\n") }

pub fn of_refusal(id: Str, refusal: Refusal) -> Text {
  reason = match refusal {
    :bad_request => "bad-request"
    :bad_weight => "bad-weight"
    :bad_airport => "bad-airport"
    :unknown_airport(code) => "unknown-airport {code}"
    :bad_time => "bad-time"
    :stops_out_of_order => "stops-out-of-order"
  }

  framed(id, "ERROR {reason}\n")
}

// The last line lets a scanner notice that its own buffer cut the reply short.
fn framed(id: Str, lines: Str) -> Text { "REPLY {id}\n{lines}END\n" }
