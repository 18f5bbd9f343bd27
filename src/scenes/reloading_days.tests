// Plays generated days of updates. Each reply has to come from one good timetable, which is recent.
import random
import server/scenarios { main_host, reload_config, wait, write_file }
import ../minute
import ./feed {
  flights_header, reload_limit, rename_into_place, replies_during, send_sighup,
  write_june_flights_in_place,
}
import ./setup { minute_of, with_server, without_bookings }
import ./timetables { airports, plain_flights }

with scenarios

type Update =
  | rename_flights
  | rename_airports
  | rename_both
  | rename_bad_flights
  | rewrite_flights_in_place

// One kind of update, made over and over for some seconds. SIGHUP may follow each one.
data Burst { update: Update, pause_tenths: u8, seconds: u8, sends_sighup: Bool = false }
type Day = List<Burst> where it.size <= 4

// What the files held from some moment. Each copy has a number, which a reply gives away: the
// flights' is in the flight number, and the airports' is the handling time.
data Edition { since: MonotonicTime, airports: Int = 0, flights: Int = 0, is_good: Bool = true }

fn numbered_airports(number: Int) -> Text { airports.replace("LHR,45", "LHR,{number}") }

fn numbered_flights(number: Int) -> Text {
  "{flights_header}\nF{number},LHR,JFK,2040-05-09T08:00Z,2040-05-09T15:00Z,32,scheduled"
}

fn Edition.gives(self, text: Str) -> Bool {
  departs = minute_of("2040-05-09T08:00Z")
  deadline = minute.format(departs - @airports)
  @is_good and text.contains("LOAD-BY {deadline}\nFLIGHT F{@flights} ")
}

shared port Editions = History { add, all }

type History { editions: List<Edition> }

fn History.add(edit self, edition: Edition) { @editions.push(edition) }

fn History.all(self) -> List<Edition> { copy @editions }

fn make_update(update: Update) {
  history = Editions.all()
  number = history.size
  var next = copy history[number - 1]
  match update {
    :rename_flights => {
      rename_into_place("flights.csv", numbered_flights(number))
      next = Edition { ..next, flights: number, is_good: true }
    }
    :rename_airports => {
      rename_into_place("airports.csv", numbered_airports(number))
      next.airports = number
    }
    :rename_both => {
      rename_into_place("airports.csv", numbered_airports(number))
      wait(10ms)
      rename_into_place("flights.csv", numbered_flights(number))
      next = Edition { ..next, airports: number, flights: number, is_good: true }
    }
    :rename_bad_flights => {
      rename_into_place("flights.csv", "{numbered_flights(number)}\nBA9,LHR")
      next = Edition { ..next, flights: number, is_good: false }
    }
    :rewrite_flights_in_place => {
      Editions.add(Edition { ..next, since: Clock.monotonic(), is_good: false })
      write_june_flights_in_place(1400ms)
      write_file("flights.csv", numbered_flights(number))
      next = Edition { ..next, flights: number, is_good: true }
    }
  }

  Editions.add(Edition { ..next, since: Clock.monotonic() })
}

// Returns the latest edition that's been out for the limit, with only good ones during that time.
fn oldest_allowed(history: [Edition], now: MonotonicTime) -> Size {
  var oldest: Size = 0
  for index, edition in history {
    due = edition.since + reload_limit
    if due <= now and history[index..].all(later => later.is_good or later.since > due) {
      oldest = index
    }
  }

  oldest
}

fn check_day(bursts: [Burst]) {
  with_server(plain_flights, without_bookings, () => {
    reload_config([("airports.csv", numbered_airports(0)), ("flights.csv", numbered_flights(0))])
    with Editions = History { editions: [Edition { since: Clock.monotonic() }] } {
      replies = replies_during(() => {
        for burst in bursts {
          ends = Clock.monotonic() + 1s * (5 - Int(burst.seconds % 5))
          while Clock.monotonic() < ends {
            make_update(burst.update)
            if burst.sends_sighup { send_sighup() }
            wait(100ms * (1 + burst.pause_tenths % 25))
          }
        }

        wait(reload_limit + 1s)
      })

      history = Editions.all()
      var newest_used: Size = 0
      for heard in replies {
        used = history.find_where(edition => edition.gives(heard.text))
          else panic("no good timetable gives {heard.text}")
        expect used >= newest_used
        expect used >= oldest_allowed(history, heard.asked_at)
        newest_used = used
      }
    }
  })
}

test "on any day, each reply is from one good timetable, which is recent and never an older one" (
  bursts: Day,
) {
  set_time_limit(180s)
  check_day(bursts)
}

test "a write in place that has ended isn't held up by renames after it" {
  check_day([
    Burst { update: :rewrite_flights_in_place, pause_tenths: 10, seconds: 0 },
    Burst { update: :rename_flights, pause_tenths: 0, seconds: 0 },
  ])
}

// Makes updates about as fast as NOTES.md allows, while the machine keeps being frozen.
fn update_while_frozen(count: Int, seed: Int, longest_freeze: Duration) {
  var rng = random.new(seed), thaws_at = Clock.monotonic()
  for number in 1..=count {
    for step in 0..4 {
      if Clock.monotonic() > thaws_at and rng.below(3) == 0 {
        freeze = 1ms * (1 + rng.below(longest_freeze.ms()))
        main_host().pause(freeze)
        thaws_at = Clock.monotonic() + freeze
      }

      if step == 3 { rename_into_place("airports.csv", numbered_airports(number)) }
      wait(if step == 3 { 33ms } else { 40ms + 1ms * rng.below(10) })
    }

    rename_into_place("flights.csv", numbered_flights(number))
  }
}

test "however the server is held up, no reply mixes two timetables" {
  set_time_limit(120s)
  (seed, longest_freeze) = (each(0..8), each(40ms, 100ms, 250ms, 800ms))
  with_server(plain_flights, without_bookings, () => {
    reload_config([("airports.csv", numbered_airports(0)), ("flights.csv", numbered_flights(0))])
    editions =
      List.filled_by(101, n => Edition { since: Clock.monotonic(), airports: n, flights: n })
    for heard in replies_during(() => update_while_frozen(100, seed, longest_freeze)) {
      expect editions.any(edition => edition.gives(heard.text))
    }
  })
}
