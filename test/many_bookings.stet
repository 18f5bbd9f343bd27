// Runs the built server with 20,000 bookings, some moves and a year of flights, on a real disk.
import io
import time
import ./airline { airport_count }
import ./server { Server, Setup, max_request_size, own_port, start }

const booking_count = 20_000
const typical_limit = 50ms

fn flights(first_day: Moment) -> Text { airline.flights(first_day, days: 365, places: 5) }

// Returns the replies, and checks that half of them came within the limit.
fn ask_all(server: Server, requests: [Text]) -> List<Text> {
  var times = List<Duration>(), replies = List<Text>()
  for request in requests {
    began = Clock.monotonic()
    replies.push(server.ask(request))
    times.push(Clock.monotonic() - began)
  }

  typical = times.sorted()[times.size / 2]
  if typical >= typical_limit { panic("requests like {requests[0]} took {typical}") }
  replies
}

fn tag_of(bag: Int) -> Text { "T{bag.zero_pad(5)}" }

fn journey_of(bag: Int) -> Text {
  from = bag % airport_count
  "20 A{from} A{(from + 1 + bag * 7 % 293) % airport_count}"
}

fn booking_of(bag: Int) -> Text { "BOOK a {tag_of(bag)} {journey_of(bag)}" }

// Each flight is written as STRANDED names it.
fn flights_in(lines: Str) -> List<Text> {
  lines.lines().filter_map(line => {
    ["FLIGHT", number, from, departs, ..] = line.words().list() else return none
    "{number} {from} {departs}"
  })
}

// Returns the bags on each flight, in their turn for a place, and the reply for each bag.
fn book_every_bag(server: Server) -> (Map<Text, List<Int>>, List<Text>) {
  var bags_on = Map<Text, List<Int>>()
  labels = ask_all(server, List.filled_by(booking_count, bag => booking_of(bag)))
  for bag, reply in labels {
    if not reply.starts_with("REPLY a\nSEND ") { panic("a bag got no route") }
    for flight in flights_in(reply.cut_text("FALLBACK").0) {
      bags_on.get_or_insert(flight, []).push(bag)
    }
  }

  if bags_on.values().map(bags => bags.size).max() != 5 {
    panic("the fullest flight doesn't have 5 bags")
  }

  (bags_on, labels)
}

// Every tenth bag misses its deadline, and is moved unless other bags have filled its fallback.
fn move_some_bags(server: Server, labels: [Text], edit bags_on: Map<Text, List<Int>>) {
  bags = List.filled_by(booking_count / 10, i => i * 10)
  var refusals = 0
  for i, reply in ask_all(server, bags.map(bag => "MISSED a {tag_of(bag)}")) {
    bag = bags[i]
    (route, some(fallback)) = labels[bag].cut_text("FALLBACK ") else panic("there's no fallback")
    is_full = flights_in(fallback).any(
      flight => bags_on.get(flight) is some(booked) and booked.count(other => other != bag) >= 5
    )
    if is_full {
      if reply != "REPLY a\nERROR no-fallback\nEND\n" { panic("a flight is overbooked") }
      refusals += 1
      continue
    }

    if reply != "REPLY a\n{fallback}" { panic("a bag didn't get its fallback") }
    for flight in flights_in(route) { bags_on[flight].retain(other => other != bag) }
    for flight in flights_in(fallback) { bags_on.get_or_insert(flight, []).push(bag) }
  }

  if refusals == 0 or refusals == bags.size { panic("every bag got the same answer") }
}

// Takes a place from each flight, which strands the last bag to be booked on each full one.
fn check_stranded_bags(server: Server, timetable: Str, bags_on: Map<Text, List<Int>>) {
  io.save("flights.csv", timetable.replace("scheduled,5", "scheduled,4"), durable: false)
  server.ask_until("STRANDED a", " no-room\n")
  stranded = Set.of(bags_on.filter_map((_, bags) => bags.get(4))).keys().sorted()
  starts = List.filled_by(20, page => page * (stranded.size - 31) / 20)
  replies = ask_all(server, starts.map(at => "STRANDED a {tag_of(stranded[at])}"))
  for page, reply in replies {
    lines = reply.lines()
    if lines.size != 33 or lines[31] != "MORE" { panic("a page doesn't have 30 bags") }
    for i in 1..=30 {
      bag = stranded[starts[page] + i]
      flight = lines[i].strip_prefix("BAG {tag_of(bag)} ")?.strip_suffix(" no-room")
      if not (flight is some(name) and bags_on.get(name)?.get(4) == bag) {
        panic("{lines[i]} is wrong")
      }
    }
  }
}

// A bag that's no longer on its label's flights has been moved.
fn resend_every_booking(server: Server, labels: [Text], bags_on: Map<Text, List<Int>>) {
  for bag, reply in ask_all(server, List.filled_by(booking_count, bag => booking_of(bag))) {
    is_moved = not bags_on[flights_in(labels[bag])[0]].has(bag)
    if reply != if is_moved { "REPLY a\nERROR scan-again\nEND\n" } else { labels[bag][..] } {
      panic("a BOOK that was sent again got the wrong reply")
    }
  }
}

// The bag is booked to its first stop, and the rest fill the datagram.
fn largest_booking(first_day: Moment) -> Text {
  var request = "BOOK a LARGE 20 A0", leaves = first_day + 240h
  while request.size < max_request_size - 40 {
    request.add(" A1@{time.format(leaves)}")
    leaves += 1m
  }

  request.pad_end(max_request_size)
}

// Delays every flight, which frees none of their places, so the routes keep their flight numbers.
fn check_delay(server: Server, first_day: Moment, routes: [Text], before: [Text]) {
  io.save("flights.csv", flights(first_day + 5m), durable: false)
  server.ask_until("STRANDED a", " gone\n")
  lists = ask_all(server, List.filled(20, "STRANDED a"))
  if lists.any(reply => reply.count(" gone\n") != 30) { panic("the delay didn't strand the bags") }
  for i, reply in ask_all(server, routes) {
    if numbers_in(reply) != numbers_in(before[i]) {
      panic("the delay changed which flights are full")
    }
  }
}

fn numbers_in(reply: Str) -> List<Text> { flights_in(reply).map(name => Text(name.cut(' ').0)) }

fn main() {
  first_day = airline.first_day()
  timetable = flights(first_day)
  io.save("airports.csv", airline.airports())
  io.save("flights.csv", timetable, durable: false)
  setup = Setup { port: own_port(), keeps_bookings: true }
  var server = start(setup)
  var (bags_on, labels) = book_every_bag(server)
  move_some_bags(server, labels, edit bags_on)
  large_label = server.ask(largest_booking(first_day))
  routes = List.filled_by(200, bag => "ROUTE a {journey_of(bag)}")
  before_crash = ask_all(server, routes)
  server.kill()

  server = start(setup)
  if ask_all(server, routes) != before_crash { panic("the crash changed which flights are full") }
  lists = ask_all(server, List.filled(20, "STRANDED a"))
  if lists.any(reply => reply != "REPLY a\nEND\n") { panic("a good booking is listed") }
  resend_every_booking(server, labels, bags_on)
  if not large_label.contains("\nFLIGHT ")
      or server.ask(largest_booking(first_day)) != large_label {
    panic("the largest BOOK didn't keep its label")
  }

  check_delay(server, first_day, routes, before_crash)
  _ = server.ask("RELEASE a LARGE")
  check_stranded_bags(server, timetable, bags_on)
  server.stop()
}
