# Notes

## Open questions about the spec

- **Should new flights be used while the airports are bad or being written in place?** We take the
  timetable to be both files, so that would mix two, and we wait until both are good. A cancellation
  is held up meanwhile, and the log says why. The same goes the other way around.
- **What if a bad timetable follows a good one at once?** The limit is given for good ones that
  follow. A good one that's replaced before the server has picked it up is never read, so if only
  bad ones follow, its cancellations don't show until the next good one. While an earlier one is
  being reloaded, picking it up can take a second plus a load. The alternative is to keep every copy
  open and work back through them, at the cost of a load for each bad one.
- **Should SIGHUP wait for an update that's half made?** It loads the files as they are, so one
  that comes during a write in place, or between two renames that aren't back to back, can have half
  an update used until the rest is taken up. We take it that whoever sends SIGHUP has finished. The
  same goes for starting the server.
- **Should an update say which two files belong together?** Rule 8 rests on the times of the renames
  (see below), so a writer or a disk that stalls between them can still have two timetables mixed.
  A version in both files, or one file for both, would rule that out, but changes the format.
- **Must a feed be able to reuse its old files?** One that flips a link between two files, and
  rewrites the idle one, looks like a write in place. If each is rewritten before its reload ends,
  no update is used until the feed pauses, and that's logged just once. Allowing it would mean using
  a file that was written to after we opened it, which may have been half of one.
- **Must a write in place that's abandoned never be used?** It's used after a second, like one that
  has ended. That's so even if a good copy has replaced it by then, when the server hadn't seen the
  file before the write. Desks can be told `NO-ROUTE` until the good copy is taken up. Only a last
  row that marks the end would tell a short file from a whole one.
- **How many scans a second must it answer?** One core answers them in turn. With a year of flights,
  100 a second for an airport that can't be reached left other scanners with no reply, and 20 did no
  harm. The alternatives are more cores, or a limit on how many days ahead it looks.

## Rules that must always hold

1. The bag never misses a connection: each flight leaves from where the bag is, at least that
   airport's handling time after the bag got there, in whole minutes.
2. The bag is never sent to a stop that its owner will have left before it arrives.
3. The bag is never put on a cancelled flight, or on an aircraft that can't take its weight.
4. No other chain of flights gets the bag back sooner, and the desk is told that there's no route
   only when there is none.
5. A bag that's handed in by the deadline makes its first flight. The fallback is the best plan for
   a bag that misses the deadline by a minute.
6. A reply never contains a partial route.
7. Once a good timetable has been renamed into place, replies come from it or a later one within 3
   seconds plus twice the time that a load takes, however busy the day is.
8. The server never goes back to an older timetable than one that it has answered from, and no reply
   mixes two.

## Other rules

- The bag has to land before the minute that its owner leaves, with no handling time added there.
  A desk that wants a margin sends an earlier time for the stop.
- A stop that the owner has already left is passed over. A stop at an airport that the timetable
  doesn't list refuses the request, since passing over a mistyped one would send the bag too far.
- A bag that weighs exactly a flight's limit may go on it.
- Handling time applies between any two flights, even two legs with the same flight number.
- A timetable is refused if it lists an airport twice, or the same flight number from the same
  airport at the same time. So is one with a flight that uses an unlisted airport, lands where it
  started, or doesn't arrive after it departs.
- A file has to be valid CSV in UTF-8, with no column name twice, even in columns that are ignored.
- Renames of the two files count as one update if they're within a second of each other. While
  updates keep coming (the next begins before the last is in use), they have to be back to back.
  That's within 40 ms, or for large files 1 ms a megabyte, up to 140 ms. The pause between updates
  has to be three times as long as their renames take, and at least 100 ms. Or else the pair that
  was in place between the renames may be used as a timetable of its own.
- If a timetable that the server has picked up is replaced while it settles, SIGHUP lets that reload
  end first, since the files that replaced it may be bad.
- A bad timetable is logged once, and isn't read again until it changes or SIGHUP comes. A file that
  can't be read is tried until it can be.
- A change to a file's mode, owner or links has it loaded again, as a write does.
- A pipe is read only at the start. A reload that finds one is refused, and logged.
- A file that has shrunk to less than half its size is used, with a warning in the log.
- A reply books no room on a flight, and a later cancellation doesn't recall it. Scan the bag again.
