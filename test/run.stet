// Runs the built server on real sockets, with a large airline's timetable and the largest request.
// Tests of behavior are in src/.
import io
import time
import ./airline { airport_count }
import ./server { Server, Setup, max_request_size, own_port, start }

fn check_routes(server: Server) {
  for i in 1..airport_count {
    reply = server.ask("ROUTE {i} 30 A0 A{i}")
    is_whole = reply.starts_with("REPLY {i}\nSEND A{i} ") and reply.ends_with("\nEND\n")
    if not is_whole or not reply.contains("\nFALLBACK SEND A{i} ") { panic("a route is wrong") }
  }
}

fn check_largest_request(server: Server, first_day: Moment) {
  var request = "ROUTE big 20 A0"
  for i in 0..2_100 { request.add(" ISLE@{time.format(first_day + 1h * i)}") }

  reply = server.ask(request.pad_end(max_request_size))
  if reply != "REPLY big\nNO-ROUTE\nEND\n" { panic("the largest request wasn't answered") }
}

fn check_reload(server: Server, timetable: Str) {
  io.save("flights.csv", timetable.replace("scheduled", "cancelled"))
  server.ask_until("ROUTE 1 20 A0 A1", "REPLY 1\nNO-ROUTE\nEND\n")
}

fn main() {
  first_day = airline.first_day()
  timetable = airline.flights(first_day, days: 60)
  io.save("airports.csv", airline.airports())
  io.save("flights.csv", timetable)
  server = start(Setup { port: own_port() })
  check_routes(server)
  check_largest_request(server, first_day)
  check_reload(server, timetable)
  server.stop()
}
