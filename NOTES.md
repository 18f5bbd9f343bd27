# Notes

## Rules that must always hold

1. The bag never misses a flight. If it's handed in by the deadline, each flight leaves from where
   it is, at least that airport's handling time after it got there, in whole minutes.
2. The bag is never sent to a stop that its owner will have left before it arrives.
3. The bag is never put on a cancelled flight, on an aircraft that can't take its weight, or on a
   flight that's full for it. That goes for a route, a booking and a move alike.
4. No other chain of flights with room gets the bag back sooner, and the desk is told that there's
   no route only when there is none. The exceptions are `MISSED` and a `BOOK` that's sent again,
   which keep to what was printed.
5. When it's first printed, the fallback is the best plan for a bag that's a minute late.
6. A reply never contains a partial route.
7. Once a good timetable has been renamed into place, replies come from it or a later one within 3
   seconds plus twice the time that a load takes, however busy the day is and however long a save
   takes. The exceptions are limits A, B, E and G in README.md, and a server that's frozen while
   updates keep coming. That one waits to see a pause between two of them, even if it's then late.
8. The server never goes back to an older timetable than one that it has answered from, and no reply
   mixes two, however long a save takes. The exceptions are limits C, D and F in README.md.
9. A booked bag is on all the flights of its route, or once it's moved, of its printed fallback, and
   on no others.
10. A booking, a move or a release that has been answered survives a crash.
11. Every booked bag whose label no longer works is listed as stranded, and no other is.
12. A bag keeps its place on a flight that's retimed by up to six hours.
13. Sending a `BOOK` again never changes the booking that it made.

## Other rules

### Routes and requests

- The bag has to land before the minute that its owner leaves, with no handling time added there.
  A desk that wants a margin sends an earlier time for the stop.
- A stop that the owner has already left is passed over.
- A bag that weighs exactly a flight's limit may go on it.
- Handling time applies between any two flights, even two legs with the same flight number.
- A request with several faults gets the first of these: `no-bookings`, `bad-request`, `bad-tag`,
  and then what `ROUTE` would say.

### Bookings

- `ROUTE` has no tag, so every booking counts against it, even that of the bag being scanned.
- A new `BOOK` counts as the bag's latest. So if its flight has since been given fewer places than
  it has bags, the bag loses its place there and gets another route.
- A `BOOK` or a `MISSED` that's sent again keeps the bag's turn for a place. It saves nothing, so it
  never gets `not-saved`.
- The words of a `BOOK` that's sent again have to match byte for byte (`20.0` isn't `20`), but the
  spaces between them needn't. It gets its first reply even if its fallback has failed, or one of
  its other stops is no longer listed.
- `MISSED` gives the times that were printed, even if a flight now lands at another that still works.
- A booking's 48 hours run from the landing that its label gives, however the flight is retimed. Its
  fallback ends with it, even if those flights have yet to leave.
- A flight that's cancelled or goes elsewhere is still listed at its booked time. So its bags keep
  their places on it, and take none on another flight with its number.

### The timetable's files

- A timetable is refused if it lists an airport twice, or the same flight number from the same
  airport at the same time. So is one with a flight that uses an unlisted airport, lands where it
  started, or doesn't arrive after it departs.
- A file has to be valid CSV, with no column name twice, even in columns that are ignored.
- `bag_places` is written in digits alone, with no sign or spaces.
- A misspelt `bag_places` is named in the message, and is refused even beside a right one, or
  without `--bookings`. Tabs, no-break spaces and long dashes count as spaces and dashes there.

### Reloading

- Renames of the two files count as one update if they're within a second of each other. While
  updates keep coming (the next begins before the last is in use), they have to be back to back.
  That's within 40 ms, or for large files 1 ms a megabyte, up to 140 ms. The pause between updates
  has to be three times as long as their renames take, and at least 100 ms.
- If a timetable that the server has picked up is replaced while it settles, SIGHUP lets that reload
  end first, since the files that replaced it may be bad.
- A bad timetable is logged once, and isn't read again until it changes or SIGHUP comes. A file that
  can't be read is tried until it can be.
- A change to a file's mode, owner or links has it loaded again, as a write does.
- A pipe is read only at the start. A reload that finds one is refused, and logged.
- A file that has shrunk to less than half its size is used, with a warning in the log.
