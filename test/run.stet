// Runs the built server on real sockets, with a large airline's timetable and the largest request.
// Tests of behavior are in src/.
import exec
import io
import net
import settings
import tasks
import time

const airport_count = 300
const flights_per_day = 5_000
const days = 60
const max_datagram_size = 65_507

// The flights begin tomorrow, so this doesn't depend on the date.
fn time_of(minutes: Int) -> Text {
  time.format(time.date(Clock.now()).start_of_day() + 24h + 1m * minutes)
}

// No flight goes to ISLE, so a bag that's bound there has the server look at every one.
fn airports() -> Text {
  var text = "code,handling_minutes\nISLE,30\n"
  for i in 0..airport_count { text.add("A{i},{30 + i % 60}\n") }

  text
}

fn flights() -> Text {
  var text = "flight,from,to,departs,arrives,max_bag_kg,status\n"
  for day in 0..days {
    for i in 0..flights_per_day {
      from = i % airport_count
      to = (from + 1 + i * i % 293) % airport_count
      departs = day * 1440 + i * 37 % 1440
      times = "{time_of(departs)},{time_of(departs + 60 + i % 500)}"
      text.add("F{i},A{from},A{to},{times},{if i % 7 == 0 { 23 } else { 32 }},scheduled\n")
    }
  }

  text
}

fn ask(scanner: net.Socket, request: Str) -> Text {
  :sent = Udp.write(scanner, request) else panic("the request wasn't sent")
  var bytes = List<u8>()
  :ok(_, _) = tasks.limit_waits(20s, () => Udp.receive(scanner, edit bytes, max_datagram_size))
    else panic("there was no reply")
  bytes.utf8_lossy()
}

fn check_routes(scanner: net.Socket) {
  for i in 1..airport_count {
    reply = ask(scanner, "ROUTE {i} 30 A0 A{i}")
    is_whole = reply.starts_with("REPLY {i}\nSEND A{i} ") and reply.ends_with("\nEND\n")
    if not is_whole or not reply.contains("\nFALLBACK SEND A{i} ") { panic("a route is wrong") }
  }
}

fn check_largest_request(scanner: net.Socket) {
  var request = "ROUTE big 20 A0"
  for i in 0..2_100 { request.add(" ISLE@{time_of(i * 60)}") }

  reply = ask(scanner, request.pad_end(max_datagram_size))
  if reply != "REPLY big\nNO-ROUTE\nEND\n" { panic("the largest request wasn't answered") }
}

fn check_reload(scanner: net.Socket, timetable: Str) {
  io.save("flights.csv", timetable.replace("scheduled", "cancelled"))
  for _ in 0..400 {
    if ask(scanner, "ROUTE 1 20 A0 A1") == "REPLY 1\nNO-ROUTE\nEND\n" { return }
    _ = tasks.sleep(100ms)
  }

  panic("the cancellations weren't taken up")
}

fn main() {
  program = Env.get("PROGRAM") else panic("PROGRAM isn't set")
  port = settings.port("PORT") else panic("PORT isn't set")
  timetable = flights()
  io.save("airports.csv", airports())
  io.save("flights.csv", timetable)
  command = exec.any_program(program, [
    "--listen",
    "127.0.0.1:{port}",
    "--airports",
    "airports.csv",
    "--flights",
    "flights.csv",
  ])
  :started(server) = exec.start(command, exec.Start { output: :pipe, error: :inherit })
    else panic("the server didn't start")
  if Exec.stream(server, :output)?.next() is none { panic("the server didn't start") }

  :ok(scanner) = Udp.connect("127.0.0.1", port) else panic("there's no socket")
  check_routes(scanner)
  check_largest_request(scanner)
  check_reload(scanner, timetable)
  if exec.stop(server, :term, 10s) is not :exited(0) { panic("the server didn't stop cleanly") }
}
