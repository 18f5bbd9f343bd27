# Notes

## Open questions about the spec

None.

## Rules that must always hold

1. The bag never misses a connection: each flight leaves from where the bag is, at least that
   airport's handling time after the bag got there, in whole minutes.
2. The bag is never sent to a stop that its owner will have left before it arrives.
3. The bag is never put on a cancelled flight, on an aircraft that can't take its weight, or on a
   flight that's full for it.
4. No other chain of flights with room gets the bag back sooner, and the desk is told that there's
   no route only when there is none. The exceptions are `MISSED` and a `BOOK` that's sent again,
   which keep to what was printed.
5. A bag that's handed in by the deadline makes its first flight. The fallback is the best plan for
   a bag that misses the deadline by a minute, when it's first printed.
6. A reply never contains a partial route.
7. Once a good timetable has been renamed into place, replies come from it or a later one within 3
   seconds plus twice the time that a load takes, however busy the day is. The exceptions are when
   the other file is bad or being written (limit A), a bad copy replaces it before it's picked up
   (B), the feed rewrites its old files (E), or there are more scans than the server can answer (G).
8. The server never goes back to an older timetable than one that it has answered from, and no reply
   mixes two, however long a save takes. The exceptions are that half of an update may be used if
   SIGHUP or the start comes in the middle of it (limit C), its renames are too far apart (D), or
   it's a write in place that pauses or is abandoned (F).
9. A bag is never booked on a flight that's full for it, and it's booked on all of its route's
   flights or on none.
10. A booking, a move or a release that has been answered survives a crash.
11. Every booked bag whose label no longer works is listed as stranded, and no other is.
12. A moved bag is booked on just the flights of its printed fallback, and its other places are free
    again.
13. A bag keeps its place on a flight that's retimed by up to six hours.
14. Sending a `BOOK` again never changes the booking that it made.

## Other rules

- The bag has to land before the minute that its owner leaves, with no handling time added there.
  A desk that wants a margin sends an earlier time for the stop.
- A stop that the owner has already left is passed over. A stop at an airport that the timetable
  doesn't list refuses the request, since passing over a mistyped one would send the bag too far.
- A bag that weighs exactly a flight's limit may go on it.
- Handling time applies between any two flights, even two legs with the same flight number.
- A timetable is refused if it lists an airport twice, or the same flight number from the same
  airport at the same time. So is one with a flight that uses an unlisted airport, lands where it
  started, or doesn't arrive after it departs.
- A file has to be valid CSV in UTF-8, with no column name twice, even in columns that are ignored.
- Renames of the two files count as one update if they're within a second of each other. While
  updates keep coming (the next begins before the last is in use), they have to be back to back.
  That's within 40 ms, or for large files 1 ms a megabyte, up to 140 ms. The pause between updates
  has to be three times as long as their renames take, and at least 100 ms. Or else the pair that
  was in place between the renames may be used as a timetable of its own.
- If the whole server is frozen while updates keep coming, it waits to see a pause between two of
  them, even if that makes the reload late.
- If a timetable that the server has picked up is replaced while it settles, SIGHUP lets that reload
  end first, since the files that replaced it may be bad.
- A bad timetable is logged once, and isn't read again until it changes or SIGHUP comes. A file that
  can't be read is tried until it can be.
- A change to a file's mode, owner or links has it loaded again, as a write does.
- A pipe is read only at the start. A reload that finds one is refused, and logged.
- A file that has shrunk to less than half its size is used, with a warning in the log.
- `bag_places` is written in digits alone, with no sign or spaces.
- A misspelt `bag_places` is refused even beside a right one, and even without `--bookings`. Tabs,
  no-break spaces and long dashes count as spaces and dashes there.
- A request with several faults gets the first of these: `no-bookings`, `bad-request`, `bad-tag`,
  and then what `ROUTE` would say.
- `ROUTE` has no tag, so every booking counts against it, even that of the bag being scanned.
- A new `BOOK` counts as the bag's latest. So if its flight has since been given fewer places than
  it has bags, the bag loses its place there and gets another route.
- A `BOOK` that's sent again keeps its turn for a place, and saves nothing, so it never gets
  `not-saved`. Its words have to match byte for byte (`20.0` isn't `20`), but the spaces between
  them needn't. It gets its first reply even if one of its other stops is no longer listed.
- A `MISSED` for a bag that has already been moved keeps its turn for a place. It saves nothing, so
  it never gets `not-saved`.
- `MISSED` gives the times that were printed, even if a flight now lands at another that still works.
- A fallback ends with its booking, even if its own flights have yet to leave.
- A stranded bag keeps its place even on a flight that now goes elsewhere.
- A flight that's cancelled or goes elsewhere is still listed at its booked time, so its bags take no
  place on another flight with its number.
- A booking's 48 hours run from the landing that its label gives, however the flight is retimed.

### Stated limits

The owner has settled each of these as it's built.

- **A. A timetable is both files.** New flights aren't used while the airports are bad or being
  written in place. A cancellation is held up meanwhile, and the log says why. The same goes the
  other way around.
- **B. A good timetable that's replaced before the server has picked it up is never read.** So if
  only bad ones follow, its cancellations don't show until the next good one. While an earlier one
  is being reloaded, picking it up can take a second plus a load.
- **C. SIGHUP loads the files as they are.** One that comes during a write in place, or between two
  renames that aren't back to back, can have half an update used until the rest is taken up. The
  same goes for starting the server.
- **D. Only the times of the renames say which two files belong together** (see above). A writer or
  a disk that stalls between them can have two timetables mixed.
- **E. A feed can't reuse its old files.** One that flips a link between two files, and rewrites the
  idle one, looks like a write in place. If each is rewritten before its reload ends, no update is
  used until the feed pauses, and that's logged just once.
- **F. A write in place that's abandoned is used after a second,** like one that has ended. That's
  so even if a good copy has replaced it by then, when the server hadn't seen the file before the
  write. Desks can be told `NO-ROUTE` until the good copy is taken up.
- **G. One core answers the scans in turn.** With a year of flights, 100 a second for an airport
  that can't be reached left other scanners with no reply, and 20 did no harm.
- **H. Requests take effect in the order that they arrive.** So a `BOOK` that the network holds up
  until after the bag's `RELEASE` or next `BOOK` books it again. A `MISSED` that's held up until
  after the next `BOOK` moves the bag onto that one's fallback.
