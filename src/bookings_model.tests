// Plays random days of bookings, repeats, moves and timetable changes against a plain model, which
// is written from README.md's rules and knows a booking only by the reply that confirmed it.
import random
import ./bookings { Bookings }
import ./desk
import ./minute { Minute }
import ./request
import ./samples { flight, timetable_of }
import ./timetable { Flight, Kilograms, Timetable }

const codes = ["A", "B", "C", "D"]

// `name` is a flight's number, origin and departure time, as replies write them.
data Hop { name: Text, to: Text, lands: Minute }
data Stay { airport: Text, owner_leaves: Minute }
data Scan { id: Int, tag: Text, weight: Kilograms, from: Text, stays: List<Stay> }

// `request` is the BOOK that made it, and `reply` the lines that it got. `fallback` is those for
// the fallback, without the word FALLBACK.
data Label {
  request: Text,
  reply: List<Text>,
  tag: Text,
  weight: Kilograms,
  stays: List<Stay>,
  fallback: List<Text>,
  is_moved: Bool = false,
  deadline: Minute = 0,
  hops: List<Hop> = [],
  owner_leaves: Minute = 0,
}

type Day {
  flights: List<Flight>,
  handling: List<u32> = [1, 1, 1, 1],
  now: Minute = 0,
  labels: List<Label> = [],  // in the order of their latest BOOK or move
  bookings: Bookings = Bookings.new(),
  scans: List<Scan> = [],       // every BOOK that has been sent
  outcomes: Set<Text> = Set(),  // of MISSED, and of a BOOK that's sent again
}

fn name_of(listed: Flight) -> Text {
  "{listed.number} {codes[listed.from]} {minute.format(listed.departs)}"
}

fn time_in(word: Str) -> Minute { minute.parse(word) else panic("that's a time") }

fn Day.is_listed(self, name: Str) -> Bool { @flights.any(listed => name_of(listed) == name) }

fn Day.takes_place(self, hop: Hop, listed: Flight) -> Bool {
  if @is_listed(hop.name) { return hop.name == name_of(listed) }
  [number, origin, departs] = hop.name.words().list() else panic("that's a flight's name")
  number == listed.number
    and origin == codes[listed.from]
    and (listed.departs - time_in(departs)).abs() <= 360
}

fn Day.bags_on(self, labels: [Label], listed: Flight) -> Int {
  labels.count(label => label.hops.any(hop => @takes_place(hop, listed)))
}

// Returns the lines between the reply's first and its last.
fn Day.ask(edit self, datagram: Str) -> List<Text> {
  asked = request.parse(datagram) else panic("that's a request")
  answer = desk.answer(timetable_of(@flights, @handling), @bookings, true, asked, @now)
  if answer.change is some(change) { @bookings.apply(change) }
  lines = answer.text.lines()
  lines[1..lines.size - 1].map(line => Text(line))
}

// Returns the label with the flights that the lines begin with, if they begin with SEND.
fn Label.sent_by(self, lines: [Text]) -> Label? {
  ["SEND", stop, "LOAD-BY", deadline] = (try lines.first()).words().list() else return none
  var hops = List<Hop>()
  for line in lines[1..] {
    ["FLIGHT", number, origin, departs, next, lands] = line.words().list() else break
    hops.push(Hop { name: "{number} {origin} {departs}", to: next, lands: time_in(lands) })
  }

  stay = @stays.first_where(other => other.airport == stop) else panic("that's one of the stops")
  Label { ..self, deadline: time_in(deadline), hops, owner_leaves: stay.owner_leaves }
}

fn Day.book(edit self, take scan: Scan) {
  @scans.push(scan)
  Scan { id, tag, weight, from, stays } = take scan
  stops = stays.map(stay => "{stay.airport}@{minute.format(stay.owner_leaves)}").join(" ")
  datagram = "BOOK {id} {tag} {weight} {from} {stops}"
  if @labels.find_where(label => label.request == datagram) is some(position) {
    return @send_again(position)
  }

  lines = @ask(datagram)
  expect lines != ["ERROR scan-again"]
  @labels.retain(label => label.tag != tag)
  at = lines.find_where(line => line.starts_with("FALLBACK ")) else return
  fallback = lines[at..].map(line => Text(line.trim_prefix("FALLBACK ")))
  label = Label { request: datagram, reply: lines, tag, weight, stays, fallback }
  @labels.push(label.sent_by(lines) else panic("only a SEND has a fallback"))

  // No label is wrong when it's printed, and so no flight has been given more bags than places.
  expect @failure_of(@labels.size - 1) is none
}

fn Day.send_again(edit self, position: Size) {
  label = copy @labels[position]
  outcome = if label.is_moved {
    "again-moved"
  } else if @failure_of(position) is not none {
    "again-stranded"
  } else if @now > label.deadline {
    "again-late"
  } else {
    "again"
  }

  before = copy @bookings.slots
  expect @ask(label.request) == if outcome == "again" { label.reply } else { ["ERROR scan-again"] }
  expect @bookings.slots == before
  @outcomes.add(outcome)
}

// Moves the bag, and then takes that back if its new label doesn't work.
fn Day.miss(edit self, tag: Str) {
  lines = @ask("MISSED a {tag}")
  before = copy @labels
  outcome = @move(tag)
  if outcome is "moved" | "moved-before" {
    expect lines == @labels.first_where(label => label.tag == tag)?.fallback
  } else {
    expect lines == ["ERROR no-fallback"]
    @labels = before
  }

  @outcomes.add(outcome)
}

fn Day.move(edit self, tag: Str) -> Text {
  var position = @labels.find_where(label => label.tag == tag) else return "not-booked"
  label = copy @labels[position]
  moved = label.sent_by(label.fallback) else return "no-flights"
  if not label.is_moved {
    _ = @labels.remove(position)
    position = @labels.size
    @labels.push(Label { ..moved, is_moved: true })
  }

  if @now > moved.deadline { return "left" }
  if @failure_of(position) is some(line) { return reason_in(line) }
  if label.is_moved { "moved-before" } else { "moved" }
}

fn reason_in(line: Str) -> Text { line.cut_last(' ').1 else "" }

fn Day.failure_of(self, position: Size) -> Text? {
  label = @labels[position]
  var ready = label.deadline
  for i, hop in label.hops {
    line = "BAG {label.tag} {hop.name}"
    listed = @flights.first_where(other => name_of(other) == hop.name and codes[other.to] == hop.to)
      else return "{line} gone"
    if listed.is_cancelled { return "{line} cancelled" }
    if listed.max_bag_weight < label.weight { return "{line} too-heavy" }
    if listed.bag_places is some(places) and @bags_on(@labels[..position], listed) >= places {
      return "{line} no-room"
    }

    if listed.departs < ready + @handling[listed.from] { return "{line} too-late" }
    if i == label.hops.size - 1 and listed.arrives >= label.owner_leaves {
      return "{line} too-late"
    }

    ready = listed.arrives
  }

  none
}

fn random_flight(edit rng: random.Rng, number: Int, from: Int, departs: Minute) -> Flight {
  Flight {
    ..flight(from, (from + 1 + rng.below(2)) % 4, departs, departs + 1 + rng.below(4)),
    number: "F{number}",
    max_bag_weight: if rng.below(5) == 0 { 23 } else { 32 },
    is_cancelled: rng.below(10) == 0,
    bag_places: if rng.below(4) == 0 { none } else { u32(rng.below(4)) },
  }
}

// Gives a flight a new time, which is close to its old one or about six hours from it. It may take
// the number of another flight from its airport too.
fn Day.retime(edit self, edit rng: random.Rng, at: Size) {
  was = copy @flights[at]
  shift = rng.below(5) - 2 + (if was.departs > 300 { -360 } else { 360 }) * (rng.below(3) / 2)
  number = if rng.below(4) == 0 { "F{at % 4 + 4 * rng.below(6)}" } else { copy was.number }
  retimed = Flight { ..was, number, departs: was.departs + shift, arrives: was.arrives + shift }
  if not @is_listed(name_of(retimed)) { @flights[at] = retimed }
}

fn Day.take_step(edit self, edit rng: random.Rng) {
  tag = "T{rng.below(12)}"
  at = rng.below(@flights.size)
  was = copy @flights[at]
  match rng.below(32) {
    0 => {
      expect @ask("RELEASE a {tag}") == ["RELEASED {tag}"]
      @labels.retain(label => label.tag != tag)
    }
    1 => {
      other = random_flight(edit rng, at, was.from, was.departs + rng.below(2))
      if name_of(other) == name_of(was) or not @is_listed(name_of(other)) { @flights[at] = other }
    }
    2 => @flights[at].arrives += rng.below(4)
    3 => @flights[at].bag_places = u32(rng.below(2))
    4 => @handling[rng.below(4)] = u32(rng.below(3))
    5 => @bookings.forget_ended(@now)
    6 => @now += rng.below(3)
    7..=12 => @miss(tag)
    13..=16 => @retime(edit rng, at)
    17 => @flights[at].max_bag_weight = if rng.below(2) == 0 { 23 } else { 32 }
    18 => @flights[at].is_cancelled = rng.below(2) == 0
    19..=22 => if rng.choice(@scans.last_items(8)) is some(scan) {
      @book(Scan { ..scan, id: scan.id + rng.below(4) / 3 })
    }
    else => {
      weight: Kilograms = if rng.below(2) == 0 { 23 } else { 23.001 }
      (to, leaves) = (rng.below(4), rng.below(40) + 360 * (rng.below(3) / 2))
      stays = [
        Stay { airport: codes[to], owner_leaves: leaves },
        Stay { airport: codes[(to + 1) % 4], owner_leaves: leaves + 1 + rng.below(20) },
      ]
      @book(Scan {
        id: 0,
        tag,
        weight,
        from: codes[rng.below(4)],
        stays: copy stays[..1 + rng.below(2)],
      })
    }
  }
}

// Returns the lines that STRANDED gives.
fn Day.expect_right_list(edit self) -> List<Text> {
  @labels.retain(label => label.hops.any(hop => @now <= hop.lands + 48 * 60))
  expected = List.filled_by(@labels.size, position => @failure_of(position))
  lines = @ask("STRANDED a")
  expect lines == expected.filter_map(line => line).sorted()
  lines
}

test "on any day, no flight is overbooked, and just the bags whose labels fail are stranded" {
  var rng = random.new(1), reasons_seen = Set<Text>(), outcomes_seen = Set<Text>()
  for _ in 0..300 {
    flights =
      List.filled_by(24, number => random_flight(edit rng, number, number % 4, rng.below(24)))
    var day = Day { flights }
    for step in 0..140 {
      // In the last steps, the bookings end one after another.
      if step < 130 { day.take_step(edit rng) } else { day.now = 48 * 60 + (step - 129) * 3 }
      for line in day.expect_right_list() { reasons_seen.add(reason_in(line)) }
    }

    outcomes_seen.add_all(day.outcomes)
  }

  expect reasons_seen == Set.of<Text>(["gone", "cancelled", "too-heavy", "no-room", "too-late"])
  expect outcomes_seen == reasons_seen.union(Set.of<Text>([
    "moved", "moved-before", "not-booked", "no-flights", "left", "again", "again-moved",
    "again-stranded", "again-late",
  ]))
}
