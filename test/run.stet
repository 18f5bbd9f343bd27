// Runs the built server on real sockets, with a large airline's timetable and the largest request.
// Tests of behavior are in src/.
import io
import time
import ./server { Server, Setup, max_request_size, own_port, start }

const airport_count = 300
const flights_per_day = 5_000
const days = 60

// The flights begin tomorrow, so this doesn't depend on the date.
fn time_of(minutes: Int) -> Text {
  time.format(time.date(Clock.now()).start_of_day() + 24h + 1m * minutes)
}

// No flight goes to ISLE, so a bag that's bound there has the server look at every one.
fn airports() -> Text {
  var text = "code,handling_minutes\nISLE,30\n"
  for i in 0..airport_count { text.add("A{i},{30 + i % 60}\n") }

  text
}

fn flights() -> Text {
  var text = "flight,from,to,departs,arrives,max_bag_kg,status\n"
  for day in 0..days {
    for i in 0..flights_per_day {
      from = i % airport_count
      to = (from + 1 + i * i % 293) % airport_count
      departs = day * 1440 + i * 37 % 1440
      times = "{time_of(departs)},{time_of(departs + 60 + i % 500)}"
      text.add("F{i},A{from},A{to},{times},{if i % 7 == 0 { 23 } else { 32 }},scheduled\n")
    }
  }

  text
}

fn check_routes(server: Server) {
  for i in 1..airport_count {
    reply = server.ask("ROUTE {i} 30 A0 A{i}")
    is_whole = reply.starts_with("REPLY {i}\nSEND A{i} ") and reply.ends_with("\nEND\n")
    if not is_whole or not reply.contains("\nFALLBACK SEND A{i} ") { panic("a route is wrong") }
  }
}

fn check_largest_request(server: Server) {
  var request = "ROUTE big 20 A0"
  for i in 0..2_100 { request.add(" ISLE@{time_of(i * 60)}") }

  reply = server.ask(request.pad_end(max_request_size))
  if reply != "REPLY big\nNO-ROUTE\nEND\n" { panic("the largest request wasn't answered") }
}

fn check_reload(server: Server, timetable: Str) {
  io.save("flights.csv", timetable.replace("scheduled", "cancelled"))
  server.ask_until("ROUTE 1 20 A0 A1", "REPLY 1\nNO-ROUTE\nEND\n")
}

fn main() {
  timetable = flights()
  io.save("airports.csv", airports())
  io.save("flights.csv", timetable)
  server = start(Setup { port: own_port() })
  check_routes(server)
  check_largest_request(server)
  check_reload(server, timetable)
  server.stop()
}
