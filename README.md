# Stray bag routing

This is a UDP server for an airline's lost luggage desk. An agent scans a stray bag, and the server answers with the earliest chain of flights that can get it to its owner, the deadline for loading it, and a fallback in case that's missed. The server can also book places for the bag, move it onto its fallback, and list the booked bags that a change to the timetable has stranded.

## Try it

Run this in bash, from the project's folder. It starts the server in the background, books a bag, releases it and stops the server. The bag has the tag T1, weighs 21.5 kg and is at LHR. Its owner leaves JFK at 14:00 UTC and goes home to SFO.

    stet build
    tmp/main --listen 127.0.0.1:9000 --airports example/airports.csv --flights example/flights.csv --bookings data &
    sleep 1
    exec 3<>/dev/udp/127.0.0.1/9000
    ask() { echo "$1" >&3; timeout 1 cat <&3; }
    ask 'BOOK scan-17 T1 21.5 LHR JFK@2040-05-01T14:00Z SFO'
    ask 'RELEASE scan-18 T1'
    kill $!

The bag can't reach JFK in time, so it's sent on to SFO. These are the two replies:

    REPLY scan-17
    SEND SFO LOAD-BY 2040-05-01T07:15Z
    FLIGHT BA1 LHR 2040-05-01T08:00Z JFK 2040-05-01T15:00Z
    FLIGHT AA5 JFK 2040-05-01T16:00Z SFO 2040-05-01T22:00Z
    FALLBACK SEND SFO LOAD-BY 2040-05-01T09:15Z
    FLIGHT BA3 LHR 2040-05-01T10:00Z JFK 2040-05-01T17:00Z
    FLIGHT AA7 JFK 2040-05-01T18:00Z SFO 2040-05-02T00:00Z
    END
    REPLY scan-18
    RELEASED T1
    END

## Writing a scanner

A request is one datagram of words. Anything that doesn't begin with one of these five words and an id gets no reply.

    ROUTE ID KILOGRAMS LOCATION STOP...
    BOOK ID TAG KILOGRAMS LOCATION STOP...
    MISSED ID TAG
    RELEASE ID TAG
    STRANDED ID [TAG]

- Use a new `ID` for each scan, and send the request again if no reply comes. Ids, tags, airport codes and flight numbers are 1 to 64 letters, digits or dashes, and case matters.
- `KILOGRAMS` is more than zero, with at most three decimal places.
- Each `STOP` is `AIRPORT@TIME`, with the time that the owner leaves it, in the order of their trip. The last may be just `AIRPORT`, if they stay there.
- A time is a whole minute with a zone, such as `2040-05-01T09:30Z` or `2040-05-01T11:30+02:00`. Replies use UTC. The time of a scan is the server's clock, rounded up to a minute.

A reply is one datagram of at most 8,192 bytes. Its first line is `REPLY ID` and its last is `END`, so don't print a label from one that lacks the `END`. Any request may get the line `ERROR REASON`, and then it has changed nothing.

| Reason | Meaning |
|-|-|
| `bad-request`, `bad-tag`, `bad-weight`, `bad-airport`, `bad-time`, `stops-out-of-order` | The request doesn't have the form above. |
| `unknown-airport CODE` | The timetable doesn't list that airport. |
| `route-too-long` | The route and its fallback don't fit in a reply, which holds over a hundred flights with ordinary codes. |
| `scan-again`, `no-fallback` | See `BOOK` and `MISSED` below. |
| `no-bookings` | The server has no `--bookings`, so it only answers `ROUTE`. |
| `not-saved` | The change couldn't be saved, as on a full disk. |

### ROUTE

The bag goes to the first stop that it can reach before its owner leaves, and lands there as early as it can. Of routes that tie, it takes the one with the fewest flights, and then the one with the latest deadline. It never takes a flight that's full, which means that other bags' bookings take all its places. `ROUTE` books nothing.

| Reply | Meaning |
|-|-|
| `SEND AIRPORT LOAD-BY TIME` | Hand the bag in by that time, which is the first departure less the airport's handling time. A `FLIGHT NUMBER FROM DEPARTS TO ARRIVES` line follows for each flight. Then comes `FALLBACK` and a `SEND`, `HOLD` or `NO-ROUTE`, for a bag that's a minute late. |
| `HOLD AIRPORT` | Keep the bag where it is, since its owner is there or is coming. |
| `NO-ROUTE` | No chain of flights reaches any stop in time. |

### BOOK and RELEASE

`BOOK` gets the same reply as `ROUTE`, and books the bag on every flight of the route, in place of the tag's earlier booking. The fallback holds no places. `HOLD` and `NO-ROUTE` leave the tag with no booking.

A `BOOK` with the same id and words as the one that made the tag's booking changes nothing, and gets the first reply again, even after a restart or a change to the timetable. But if the bag has been moved, is stranded or is past its deadline, it gets `ERROR scan-again`, and the desk should use a new id. Any other `BOOK` is a new one, including a repeat of one that got `HOLD` or `NO-ROUTE`.

`RELEASE` ends a booking, and is answered `RELEASED TAG` even if there was none. Otherwise a booking lasts until 48 hours after the last landing on its label.

A bag keeps its place on a flight that's retimed by up to six hours. While its flight isn't listed at the booked time, it takes a place on every flight with that number and origin that leaves up to six hours earlier or later. It's stranded meanwhile, and a new `BOOK` can give it the retimed flight.

### MISSED

`MISSED` moves the bag onto the fallback that its latest `BOOK` printed, even if a quicker route has opened since. It may be sent before the route's deadline. The reply has the fallback's `SEND` and `FLIGHT` lines, and no further fallback. Those lines are then the bag's label, and the move counts as its latest `BOOK`. Sending `MISSED` again changes nothing more.

In these cases the reply is `ERROR no-fallback`, and the bag goes back to the desk for a new `BOOK`:

- The tag has no booking, or its fallback is `HOLD` or `NO-ROUTE`.
- The fallback's deadline has passed, or the bag would be stranded on it, as when other bags have filled it. This is checked even for a bag that has already been moved, which then stays booked on the fallback.

### STRANDED

`STRANDED` lists the bookings that don't work with the timetable in use, in byte order of tag. A reply has at most 30 bags, and then `MORE` if others remain. Send the last tag to get those after it.

    REPLY desk-4
    BAG T1 AA5 JFK 2040-05-01T16:00Z cancelled
    BAG T2 BA1 LHR 2040-05-01T08:00Z no-room
    END

Each line gives the first flight that fails, as it was booked, and the first of these reasons that applies:

| Reason | Meaning |
|-|-|
| `gone` | No flight is listed with that number, origin and departure time, or it now goes elsewhere. |
| `cancelled` | It's cancelled. |
| `too-heavy` | Its limit is now below the bag's weight. |
| `no-room` | Bags whose latest `BOOK` came earlier take all its places. |
| `too-late` | It leaves less than the handling time after the flight before it lands, or for the first flight, after the label's deadline. Or it's the last, and doesn't land before the owner leaves. |

A stranded bag keeps its places, and leaves the list if the timetable is put right, or it's booked again or released. The server doesn't know where a bag is, so it can list one that has already flown. Desks should release each bag on delivery.

## Running a server

There's no sign-in, so listen only on a network that you trust. SIGTERM stops the server. It exits with 2, and says why, if an option or the timetable is bad, or the bookings can't be used.

### The timetable

The timetable is two CSV files in UTF-8, with the columns of those in example/. Other columns are ignored, and rows may be in any order. A flight's status is `scheduled` or `cancelled`. Its `bag_places` is how many stray bags it takes, as a whole number from 0, or empty for no limit. That column may be left out, which logs a warning at each load if bookings are kept. If a column's name differs from `bag_places` only in case, spaces, dashes or underscores, the timetable is refused.

Keep each flight in the timetable until 48 hours after the last landing of any bag that's booked on it, or that bag is listed as `gone`. If no journey takes over five days, a week after departure is enough.

To change a file, write a new copy and rename it over the old one. To change both, write both copies first, and then rename one straight after the other. **Replies come from the new timetable, or a later one, within 3 seconds plus twice the time that a load takes.** The server goes on answering meanwhile, and never goes back to an older timetable. If any row is bad, it logs the line and keeps the timetable that it has. SIGHUP loads the files as soon as any reload that's under way has ended, unless they change again first.

### The bookings

`--bookings PATH` names a folder, which is made if it's missing. Only one server can use it at a time. Stop the server before you move or restore it.

A change is on disk before it's answered, and other requests wait while it's saved. If the disk fails so that a restart might still find the change, there's no reply, and the scanner should send it again. A change that a crash cut short is dropped. The server doesn't start on bookings that it can't read, and leaves them alone.

### Upgrading

Bookings from older versions stay readable. One that was made before there was `MISSED` gets `no-fallback`, and for one from before `scan-again`, every `BOOK` is a new one. Those versions can't read the folder once this one has booked a bag, so copy it first if you may need to go back.

### Speed and memory

These were measured with a year of 5,000 flights a day and 20,000 bookings, on a disk that syncs in 0.1 ms.

| Job | Typical cost |
|-|-|
| `ROUTE` or a new `BOOK` | 1 to 5 ms, or 0.1 s if it has to search the whole year |
| `STRANDED` | 15 to 35 ms |
| `MISSED`, or a `BOOK` that's sent again | Under 1 ms, but a repeat of either for an overbooked flight takes as long as `STRANDED` |
| Loading the timetable | 2 s, so an update shows within about 7 s on a machine that isn't overloaded |
| Memory, while it reloads | Up to 830 MB |

## Limits

- **Requests take effect in the order that they arrive.** A `BOOK` that the network holds up until after the bag's `RELEASE` or next `BOOK` books it again. A `MISSED` that's held up until after the next `BOOK` moves the bag onto that one's fallback.
- **Lost changes can look like a crash.** Damage to just the last change, or a file of bookings that has lost its end, isn't refused.

The rest are exceptions to the promises about updates, which are rules 7 and 8 in NOTES.md.

- **A. A timetable is both files.** While one is bad or being written in place, changes to the other are held up, and the log says why.
- **B. A good timetable that's replaced before the server picks it up is never read.** If only bad ones follow, its cancellations don't show until the next good one. Picking it up can take a second plus a load.
- **C. SIGHUP and the start take the files as they are.** During a write in place, or between two renames that aren't back to back, half of an update may be used until the rest is taken up.
- **D. Only the times of the renames say which two files belong together.** A writer or a disk that stalls between them can have two timetables mixed. NOTES.md gives the times, under "Reloading".
- **E. A feed can't reuse its old files.** Flipping a link between two files and rewriting the idle one looks like a write in place. That can hold up every update until the feed pauses, and is logged just once.
- **F. A file that's written in place is used once it has been left alone for a second.** So a write that pauses or is abandoned can have half a file used, and desks may be told `NO-ROUTE` meanwhile. If the server hadn't seen the file before the write, that's so even when a good copy has replaced it by then.
- **G. One core answers the scans in turn,** so it can be sent more than it can answer. With a year of flights, 100 scans a second for an airport that can't be reached left other scanners with no reply, and 20 did no harm.

## What's proved, and what's only tested

`stet prove` checks the proofs, and `stet test --scripts` runs the tests. The proofs hold for any request, and for any timetable and bookings that the server has in memory. That those match your files is only tested. The claims' terms are defined in src/wording.stet and the files named src/*_rules.stet.

These are proved:

- **The routes of `ROUTE` and a new `BOOK` are safe.** Each flight leaves from where the bag is, at least the handling time after it got there. None is cancelled, is full, or has a limit below the bag's weight. The bag gets all the way to a stop before its owner leaves. The deadline hasn't passed, and is the last minute that works.
- **Those routes are the best there are,** in the order that's given under `ROUTE`, and there's no route only if no chain reaches any stop in time. When it's first printed, a fallback is just as safe and as good, for a bag that's a minute late.
- **A bag is read as its request gives it,** and working out a reply always ends and never panics.
- **Replies are whole,** are written as described above, and each comes from one load of the timetable. Each request that the server takes in gets one reply, unless it's unknown whether its change was saved. Nothing else is ever sent.
- **`BOOK`, `MISSED` and `RELEASE` do what's described above,** each in one change that touches no other bag's booking. That includes just when `scan-again` and `no-fallback` are given. A change is confirmed only after it has been reported saved, and a `BOOK` that's sent again never changes the booking that it made.
- **Places are counted exactly,** on retimed flights too, and no other request can take one between a bag's search and its booking. `MISSED` never moves a bag onto a flight that's full, that can't take it, or that it can't catch.
- **`STRANDED` lists just the bags whose labels fail,** in order and with the right flight and reason. Clearing old bookings from memory drops only those that have ended, and the rest keep their turn for a place.
- **A reload never goes back to files that were opened earlier,** and what it read is used only after a check for writes to those files has passed.

These are only tested:

- Bookings come back after a restart, a kill, a power cut or a failing disk, and those from older versions are read. If they can't be opened, the message gives the right path.
- The CSV files are read correctly, and a misspelt or missing `bag_places` is reported.
- A reload comes within its time limit, notices a write, and doesn't pair the airports of one update with the flights of another. The test of this under slow saves is skipped where strace can't be run.
- A good request isn't refused, a bad one gets the right reason, and a written time is read as the right minute.

The tests also compare routes with a model that tries every chain, and play random days of bookings against a plain model.
