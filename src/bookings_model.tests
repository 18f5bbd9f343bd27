// Plays random days of bookings and timetable changes against a plain model, which is written from
// the ticket and knows a booking only by the reply that confirmed it.
import random
import ./bookings { Bookings }
import ./desk
import ./minute { Minute }
import ./request
import ./samples { flight, timetable_of }
import ./timetable { Flight, Kilograms, Timetable }

const codes = ["A", "B", "C", "D"]

// `name` is a flight's number, origin and departure time, as replies write them.
data Hop { name: Text, to: Text, lands: Minute }
data Label { tag: Text, weight: Kilograms, deadline: Minute, hops: List<Hop>, owner_leaves: Minute }

type Day {
  flights: List<Flight>,
  handling: List<u32> = [1, 1, 1, 1],
  now: Minute = 0,
  labels: List<Label> = [],  // in the order of their latest BOOK
  bookings: Bookings = Bookings.new(),
}

fn name_of(listed: Flight) -> Text {
  "{listed.number} {codes[listed.from]} {minute.format(listed.departs)}"
}

fn time_in(word: Str) -> Minute { minute.parse(word) else panic("that's a time") }

fn bags_on(labels: [Label], name: Str) -> Int {
  labels.count(label => label.hops.any(hop => hop.name == name))
}

// Returns the lines between the reply's first and its last.
fn Day.ask(edit self, datagram: Str) -> List<Text> {
  asked = request.parse(datagram) else panic("that's a request")
  answer = desk.answer(timetable_of(@flights, @handling), @bookings, true, asked, @now)
  if answer.change is some(change) { @bookings.apply(change) }
  lines = answer.text.lines()
  lines[1..lines.size - 1].map(line => Text(line))
}

fn Day.book(edit self, tag: Str, weight: Kilograms, from: Str, to: Str, owner_leaves: Minute) {
  lines = @ask("BOOK a {tag} {weight} {from} {to}@{minute.format(owner_leaves)}")
  @labels.retain(label => label.tag != tag)
  ["SEND", _, "LOAD-BY", deadline] = lines[0].words().list() else return
  var hops = List<Hop>()
  for line in lines[1..] {
    ["FLIGHT", number, origin, departs, next, lands] = line.words().list() else break
    hops.push(Hop { name: "{number} {origin} {departs}", to: next, lands: time_in(lands) })
  }

  @labels.push(Label { tag, weight, deadline: time_in(deadline), hops, owner_leaves })

  // No label is wrong when it's printed, and so no flight has been given more bags than places.
  expect @failure_of(@labels.size - 1) is none
}

fn Day.failure_of(self, position: Size) -> Text? {
  label = @labels[position]
  var ready = label.deadline
  for i, hop in label.hops {
    line = "BAG {label.tag} {hop.name}"
    listed = @flights.first_where(other => name_of(other) == hop.name and codes[other.to] == hop.to)
      else return "{line} gone"
    if listed.is_cancelled { return "{line} cancelled" }
    if listed.max_bag_weight < label.weight { return "{line} too-heavy" }
    if listed.bag_places is some(places) and bags_on(@labels[..position], hop.name) >= places {
      return "{line} no-room"
    }

    if listed.departs < ready + @handling[listed.from] { return "{line} too-late" }
    if i == label.hops.size - 1 and listed.arrives >= label.owner_leaves {
      return "{line} too-late"
    }

    ready = listed.arrives
  }

  none
}

fn random_flight(edit rng: random.Rng, number: Int, from: Int, departs: Minute) -> Flight {
  Flight {
    ..flight(from, (from + 1 + rng.below(2)) % 4, departs, departs + 1 + rng.below(4)),
    number: "F{number}",
    max_bag_weight: if rng.below(5) == 0 { 23 } else { 32 },
    is_cancelled: rng.below(10) == 0,
    bag_places: if rng.below(4) == 0 { none } else { u32(rng.below(4)) },
  }
}

fn Day.take_step(edit self, edit rng: random.Rng) {
  tag = "T{rng.below(12)}"
  at = rng.below(@flights.size)
  was = copy @flights[at]
  match rng.below(16) {
    0 => {
      expect @ask("RELEASE a {tag}") == ["RELEASED {tag}"]
      @labels.retain(label => label.tag != tag)
    }
    1 => @flights[at] = random_flight(edit rng, at, was.from, was.departs + rng.below(2))
    2 => @flights[at].arrives += rng.below(4)
    3 => @flights[at].bag_places = u32(rng.below(2))
    4 => @handling[rng.below(4)] = u32(rng.below(3))
    5 => @bookings.forget_ended(@now)
    6 => @now += rng.below(2)
    else => {
      weight: Kilograms = if rng.below(2) == 0 { 23 } else { 23.001 }
      @book(tag, weight, codes[rng.below(4)], codes[rng.below(4)], rng.below(40))
    }
  }
}

// Returns the lines that STRANDED gives.
fn Day.expect_right_list(edit self) -> List<Text> {
  @labels.retain(label => label.hops.any(hop => @now <= hop.lands + 48 * 60))
  expected = List.filled_by(@labels.size, position => @failure_of(position))
  lines = @ask("STRANDED a")
  expect lines == expected.filter_map(line => line).sorted()
  lines
}

test "on any day, no flight is overbooked, and just the bags whose labels fail are stranded" {
  var rng = random.new(1), reasons_seen = Set<Text>()
  for _ in 0..150 {
    flights =
      List.filled_by(24, number => random_flight(edit rng, number, number % 4, rng.below(24)))
    var day = Day { flights }
    for step in 0..100 {
      // In the last steps, the bookings end one after another.
      if step < 90 { day.take_step(edit rng) } else { day.now = 48 * 60 + (step - 89) * 3 }
      for line in day.expect_right_list() { reasons_seen.add(line.cut_last(' ').1 else "") }
    }
  }

  expect reasons_seen == Set.of<Text>(["gone", "cancelled", "too-heavy", "no-room", "too-late"])
}
