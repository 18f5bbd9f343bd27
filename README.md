# Stray bag routing

A UDP server that answers a baggage scanner with the earliest chain of flights that can get a stray suitcase to its owner. It can book room for the bag on those flights, move it onto its fallback if it misses the deadline, and list the booked bags that a change to the timetable has stranded.

## Running it

    stet build
    tmp/main --listen 127.0.0.1:9000 --airports example/airports.csv --flights example/flights.csv --bookings data

Then, in bash, ask about a 21.5 kg bag at LHR, whose owner leaves JFK at 14:00 UTC and goes home to SFO:

    exec 3<>/dev/udp/127.0.0.1/9000
    echo 'ROUTE scan-17 21.5 LHR JFK@2040-05-01T14:00Z SFO' >&3
    timeout 1 cat <&3

The bag can't reach JFK in time, so it's sent on to SFO:

    REPLY scan-17
    SEND SFO LOAD-BY 2040-05-01T07:15Z
    FLIGHT BA1 LHR 2040-05-01T08:00Z JFK 2040-05-01T15:00Z
    FLIGHT AA5 JFK 2040-05-01T16:00Z SFO 2040-05-01T22:00Z
    FALLBACK SEND SFO LOAD-BY 2040-05-01T09:15Z
    FLIGHT BA3 LHR 2040-05-01T10:00Z JFK 2040-05-01T17:00Z
    FLIGHT AA7 JFK 2040-05-01T18:00Z SFO 2040-05-02T00:00Z
    END

There's no sign-in, so listen only on a network that you trust. SIGTERM stops the server. It exits with 2 for a bad option or timetable, or bookings that it can't read.

## The protocol

A request is one datagram of words. Anything that doesn't begin with one of these five words and an id gets no reply.

    ROUTE ID KILOGRAMS LOCATION STOP...
    BOOK ID TAG KILOGRAMS LOCATION STOP...
    MISSED ID TAG
    RELEASE ID TAG
    STRANDED ID [TAG]

- `ID` comes back in the reply. Use a new one for each scan, and send the request again if no reply comes. Ids, tags, airport codes and flight numbers are 1 to 64 letters, digits or dashes, and case matters.
- `KILOGRAMS` is more than zero, with at most three decimal places.
- Each `STOP` is `AIRPORT@TIME`, with the time that the owner leaves it, in the order of their trip. The last may be just `AIRPORT`, if they stay there.
- A time is a whole minute with a zone, such as `2040-05-01T09:30Z` or `2040-05-01T11:30+02:00`. Replies use UTC. The time of the scan is the server's clock, rounded up to a minute.

A reply is one datagram of at most 8,192 bytes. Its first line is `REPLY ID`, and its last is `END`. Don't print a label from one that lacks the `END`. Between them, `ROUTE` and `BOOK` get one of these, and any request may get an `ERROR`:

| Line | Meaning |
|-|-|
| `SEND AIRPORT LOAD-BY TIME` | Hand the bag in by that time, which is the first departure less the handling time of the bag's airport. A `FLIGHT NUMBER FROM DEPARTS TO ARRIVES` line follows for each flight. Then comes `FALLBACK` and a `SEND`, `HOLD` or `NO-ROUTE`, for a bag that's a minute late. |
| `HOLD AIRPORT` | Keep the bag where it is, since its owner is there or is coming. |
| `NO-ROUTE` | No chain of flights reaches any stop in time. |
| `ERROR REASON` | The reason is `bad-request`, `bad-tag`, `bad-weight`, `bad-airport`, `unknown-airport CODE`, `bad-time`, `stops-out-of-order`, or `route-too-long` if the route and its fallback don't fit in a reply (over a hundred flights, with ordinary codes). `no-fallback`, `scan-again`, `no-bookings` and `not-saved` are explained below. An `ERROR` changes nothing. |

The bag goes to the first stop that it can reach before its owner leaves, and lands there as early as it can. Of routes that tie, it takes the one with the fewest flights, and then the one with the latest deadline. No route or fallback uses a flight that's full for the bag, which it is once other bags' bookings take all its places.

## Bookings

`ROUTE` books nothing. A new `BOOK` gets the same reply, and books the bag with that tag on every flight of the route, but not of the fallback. That replaces the tag's earlier booking. `HOLD` and `NO-ROUTE` leave the tag with no booking.

**A `BOOK` with the same id and words as the one that made the tag's booking changes nothing,** even after a restart. It gets the first reply again, even if a quicker route has opened or the fallback has failed since. But if the bag has been moved, is stranded or is past its deadline, it gets `ERROR scan-again`, and the desk uses a new id. Any other `BOOK` is a new one. That includes a repeat of one that got `HOLD` or `NO-ROUTE`, and any for a booking that was made by a version that had no `scan-again`.

`MISSED` books the bag on the fallback that its latest `BOOK` was given, in place of its route. That's the printed fallback, even if a quicker route has opened since. It may be sent before the route's deadline has passed. The reply has the fallback's lines as `BOOK` gave them, and no further fallback:

    REPLY belt-2
    SEND SFO LOAD-BY 2040-05-01T09:15Z
    FLIGHT BA3 LHR 2040-05-01T10:00Z JFK 2040-05-01T17:00Z
    FLIGHT AA7 JFK 2040-05-01T18:00Z SFO 2040-05-02T00:00Z
    END

Those flights, with their deadline and their stop, are then the bag's label, and the move counts as its latest `BOOK`. Sending `MISSED` again changes nothing more.

If there's no fallback to put the bag on, the reply is `ERROR no-fallback`. Nothing changes, and the bag goes back to the desk for a new `BOOK`. That's so in these cases:

- The tag has no booking, its fallback is `HOLD` or `NO-ROUTE`, or it was booked by a version that had no `MISSED`.
- The fallback's own deadline has passed, even if the bag made it, or the bag would be stranded on it, for any of the reasons below. **A fallback holds no places,** so other bags may have filled it. This is checked even when `MISSED` is sent again, and the bag then stays booked on the fallback.

`RELEASE` ends a booking, and is answered `RELEASED TAG`, even if there was none. Otherwise a booking lasts until 48 hours after the last landing on its label.

`STRANDED` lists the bookings that don't work with the timetable in use, in byte order of tag:

    REPLY desk-4
    BAG T1 AA5 JFK 2040-05-01T16:00Z cancelled
    BAG T2 BA1 LHR 2040-05-01T08:00Z no-room
    END

Each line gives the first flight that fails, as it was booked, and the first of these reasons that applies:

| Reason | Meaning |
|-|-|
| `gone` | The flight is no longer listed, or now goes elsewhere. A flight is known by its number, origin and departure time, so one that leaves at a new time is gone. |
| `cancelled` | It's cancelled. |
| `too-heavy` | Its limit is now below the bag's weight. |
| `no-room` | Bags whose latest `BOOK` came earlier take all its places. |
| `too-late` | It leaves less than the handling time after the flight before it lands, or for the first flight, after the label's deadline. Or it's the last, and doesn't land before the owner leaves. |

A reply lists at most 30 bags, and then `MORE` if others remain. Send the last tag to get those after it. A stranded bag keeps its places, and leaves the list if the timetable is put right, or it's booked again or released.

**A bag keeps its place on a flight that's retimed by up to six hours.** While a booked flight isn't listed at its booked time, the bag takes a place on every flight with that number and origin that leaves up to six hours earlier or later. That counts for routes, fallbacks, `MISSED` and `no-room`. The bag is still listed as `gone`, and a new `BOOK` can give it the retimed flight. If a flight is retimed by more than six hours, its places are free for other bags.

**`STRANDED` can list a bag that has already flown,** since the server doesn't know where a bag is. So desks should release each bag on delivery.

**Keep each flight in the timetable until 48 hours after the last landing of any bag that's booked on it,** or that bag is listed as `gone`. So after a flight departs, keep it for 48 hours plus the longest journey that a bag makes, counting its waits. If no journey takes over five days, a week is enough.

**Requests take effect in the order that they arrive,** which may not be the order that they were sent in. That's a limit, since the server only knows the `BOOK` that made a bag's present booking. A `BOOK` that the network holds up until after the bag's `RELEASE` or next `BOOK` books it again. A `MISSED` that's held up until after the next `BOOK` moves the bag onto that one's fallback.

### Where they're kept

`--bookings PATH` names a folder, which is made if it's missing. If it can't be used, the server exits with 2, and gives that path and the reason. Without it, `BOOK`, `MISSED`, `RELEASE` and `STRANDED` get `ERROR no-bookings`. Only one server can use a folder at a time. Stop the server before you move or restore it.

- A change is on disk before it's answered, and other requests wait while it's saved.
- A change that can't be saved, as on a full disk, gets `ERROR not-saved`. If the disk fails so that a restart might still find the change, there's no reply, so send it again.
- If what's there can't be read, the server exits with 2 and leaves it alone. A change that a crash cut short is dropped. Damage to just the last change, or a file that has lost its end, looks the same and isn't refused.
- A version that had no `scan-again` can't read the folder once this one has booked a bag. So copy it before you upgrade, if you may need to go back.

With 20,000 bookings and a year of 5,000 flights a day, a typical `ROUTE` or `BOOK` took 1 to 5 ms, on a disk that syncs in 0.1 ms, and `STRANDED` took 15 to 30 ms. `MISSED` took under 1 ms, and so did a `BOOK` that was sent again. But either one that's sent again for an overbooked flight does the work of a `STRANDED`.

## The timetable

It's two CSV files in UTF-8, with the columns of those in example/. Other columns are ignored, and rows may be in any order. Each flight has its dates, the heaviest bag that its aircraft takes, and a status of `scheduled` or `cancelled`. The column `bag_places` may be left out. It's how many stray bags the flight takes, as a whole number from 0, or empty for no limit. With `--bookings`, each load of flights without that column logs a warning. Flights with a column whose name differs from `bag_places` only in case, spaces, dashes or underscores are refused like any bad timetable, and the message names it.

To cancel a flight, change its status in a copy of the file and rename that over the old one. The same goes for the airports. Make each copy a new file, since writing to an old one can stop a reload that's still reading it.

**Once a good timetable has been renamed into place, replies come from it or a later one within 3 seconds plus twice the time that a load takes,** however often more good ones follow. The server never goes back to an older one, and goes on answering while it reloads. Slow saves of the bookings don't hold up a reload. NOTES.md names the exceptions, under rules 7 and 8.

- If any row is bad, the server logs the line and keeps the timetable that it's using. A good one that the bad one replaced within a few seconds may never have been read.
- A file that's written in place is used once it has been left alone for a second. A writer that pauses for longer can have half a file used, so prefer a rename.
- To change both files, write both copies first, and then rename one straight after the other. The server tells one update from the next by their timing, and NOTES.md gives the limits.
- SIGHUP loads the files as they are, as soon as any reload that's under way has ended. It doesn't wait for a write in place to end, or for a second rename, unless that comes straight after the first. But if the files change again before its turn comes, they're taken up in the usual way.

With a year of 5,000 flights a day, it loads in about 2 s, so the limit is about 7 s, or more on a machine that's too busy to load that fast. It takes up to 750 MB while it reloads, or 830 MB with 20,000 bookings. A typical reply then took 1 ms, and one that had to search the whole year took 0.1 s.

## What's proved, and what's tested

The proofs are about the timetable and the bookings that the server has in memory. That those match your files is only tested: see the last list.

### Routes

These are proved of every route that `ROUTE` or a new `BOOK` gives, for any timetable, bookings and bag (src/routing.stet and src/routing_rules.stet):

- Each flight leaves from where the bag is, at least that airport's handling time after it got there.
- The flights go all the way to one of the owner's stops, and the bag is there before the owner leaves.
- No flight is cancelled, has a limit below the bag's weight, or is full for it.
- No other chain of flights that can take the bag reaches an earlier stop in time, or the same stop sooner. There's no route only if no chain reaches any stop in time.
- Of the chains that reach that stop as soon, none has fewer flights, or as many and a later deadline.
- The deadline hasn't passed, and is the last minute at which those flights work.
- When it's printed, the fallback meets all of the above for a bag that's handed in a minute after the route's deadline.

### Requests and replies

These are proved (src/main.stet, src/desk.stet, src/request.stet and src/wording.stet):

- Working out a reply always ends and never panics, whatever the datagram holds.
- A bag is read with the tag, the weight, the location and all the stops that its request gives, in order. A stop with a time is never taken for one where the owner stays. The time of the scan is the server's clock, rounded up.
- A reply to `ROUTE` or a new `BOOK` has the whole route and the whole fallback, written as the protocol says. If they don't fit, it's `ERROR route-too-long`, with no flights at all.
- `MISSED` repeats the lines that `BOOK` gave for the fallback, or is refused. The replies to `RELEASE` and `STRANDED` are written as the protocol says.
- A request gets one `ERROR` line if its bag or tag can't be read (unless it's a `BOOK` that's sent again), it needs bookings where none are kept, or the disk refuses its change.
- Every reply has at most 8,192 bytes, ends with the `END` line, and is worked out from just one load of the timetable.
- Each request that the server takes in gets one reply, sent to the scanner that asked, unless it's unknown whether its change was saved. Nothing else is ever sent.

### Booking, moving and listing bags

These are proved (src/desk.stet, src/bookings.stet, src/missed.stet, src/stranded.stet and src/ledger.stet, and the rules in src/routing_rules.stet, src/desk_rules.stet, src/booking_rules.stet, src/places_rules.stet, src/resent_rules.stet, src/missed_rules.stet and src/stranded_rules.stet):

- A new `BOOK` books the bag on all of its route's flights and no others, in one change. `HOLD`, `NO-ROUTE` and `RELEASE` leave it with no booking.
- A `BOOK` that's sent again never changes the booking that it made, whatever has happened to the timetable or the other bags. It gets exactly its first reply, or `scan-again` just when the bag has been moved, is stranded or is past its deadline.
- `MISSED` books the bag on just the flights of its printed fallback, and frees its other places, in one change. The fallback's deadline and stop become the bag's. If it has already been moved, nothing changes.
- `MISSED` gets `no-fallback` in just the cases that are listed under "Bookings" above.
- `MISSED` never sends a bag on a flight that's gone, cancelled or can't take its weight, that it has too little time to catch, or that lands after its owner leaves. It never moves one onto a flight that's full for it.
- No other reply changes anything, and no other bag's booking is touched.
- The places that count against a bag are exactly those of other bags' bookings, including those on a flight that's been retimed by up to six hours. No other request can take one between a bag's search and its booking.
- A change is confirmed only after it has been reported saved to disk.
- `STRANDED` lists every booking that hasn't ended and has a flight that fails, and no other, with the first such flight and its first reason. They're in order, up to 30 after the given tag, with `MORE` just when some are left out.
- Clearing old bookings from memory drops only those that have ended, and the rest keep their turn for a place.

### Reloading

These are proved, whenever SIGHUP comes (the top of src/main.stet):

- A reload reads the pair of files that was opened last, and puts only what it has just read to use. So it never goes back to files that were opened earlier.
- What it read is used only after a check for writes to those files has passed.

### Only tested

- That bookings, with their fallbacks, moves and first replies, come back after a restart or a crash. The tests use kills, power cuts, full and failing disks, and bookings from the versions before `MISSED` and `scan-again`.
- That the CSV files are read correctly, and a misspelt or missing `bag_places` is reported.
- That the message for bookings that can't be opened gives the right path.
- That a reload comes within its time limit, notices a write, and doesn't pair the airports of one update with the flights of another. The tests try generated days of renames, file sizes, slow loads, SIGHUPs and a frozen server, and the built server on a real disk. Where strace can be run, they also slow its saves by up to 1.5 s each.
- That a good request isn't refused, that a bad one gets the right reason, and which minute a written time stands for.

The tests also compare routes with a model that tries every chain, and play random days of bookings, repeats, moves and timetable changes against a plain model.
