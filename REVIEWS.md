# Reviews

## 2027-01-07, of ac832e6 (where the review below didn't look)

**One bug found.** Everything below was tried on the built server, over UDP.

### Bug: a slow save of a booking can have two timetables mixed

Make each sync of the bookings take 250 ms, by running the server under `strace -f --seccomp-bpf -e trace=fdatasync -e inject=fdatasync:delay_exit=250000`. In all three timetables, BA1 leaves LHR at 08:00 and lands at JFK at 15:00, so each has a route to SFO:

| Timetable | Handling at JFK | Flight from JFK to SFO |
|-|-|-|
| 0, at the start | 60 minutes | AA1 at 16:00 |
| 1 | 90 minutes | AA2 at 16:30 |
| 2 | 120 minutes | AA3 at 17:00 |

1. At 0 ms, rename both files of timetable 1 into place, back to back.
2. At 80 ms, send `BOOK a T1 20 LHR JFK`.
3. Rename the airports of timetable 2 into place at 315 ms, and its flights at 345 ms.
4. Keep sending `ROUTE b 20 LHR SFO`.

**The right answer** is always BA1 and then AA1, AA2 or AA3. Rule 8 in NOTES.md says that no reply mixes two timetables, and none of its exceptions applies. There's no SIGHUP or write in place, the renames are within 40 ms of each other, and the pause between the updates is ten times as long as they take.

**The server answered `NO-ROUTE` for 1.2 s,** as timetable 2's airports with timetable 1's flights would, and logged no failure. That happened in 26 of 40 runs, and in none of 40 without the `BOOK`. A `BOOK` that's told `NO-ROUTE` also ends the bag's booking.

It needs no careful timing on a busy day. With one desk booking without a pause, renames 25 ms apart and 150 to 250 ms between updates, 5 of 129 loads were mixed when a sync took 100 ms, and 16 of 119 at 125 ms. None was at 75 ms or less.

### What else was tried

- 900 runs in which writes, syncs or truncations of the bookings failed, or the server was killed at one of them, and 144 more around a checkpoint. No answered change was lost, and none that got `not-saved` came back. Power cuts weren't tried.
- The end of the 48 hours on the real clock, for 3,000 bookings and a moved bag, with a restart in between.
- 100 reloads of a year's timetable, which levelled off at 780 MB with no files left open. With up to 40 scanners keeping the server busy, a change showed within 4 s. Reloads whose reads failed were tried again.
- Both files in one folder that's flipped by a link. They were mixed only in runs with flips a few milliseconds apart, which is far faster than NOTES.md allows.
- 4,000 times with odd zones and leap days, against another calendar. Paging through 22,000 stranded bags. A shuttle every minute for a year, a million flights with one number, and a route of 2,000 flights. IPv6, and a second server on the same port.

### More for the owner to decide

README.md allows each of these. The flights are those of the ticket on `MISSED`.

1. **A `BOOK` that's sent again with the same id can book other flights than the label shows.** With BA1 full, `BOOK a T1 20 LHR JFK` got BA3. BA1's bag was released, and the same datagram then got BA1. If the first reply was only slow and gets printed, the bag goes on BA3 with no place, and cancelling BA3 doesn't list it. Should a repeated id get its first reply?
2. **A short delay frees all of a flight's places.** After T1 took BA1's one place, BA1 was put back by five minutes, and T2 was booked on it too. T1 is listed as `gone`, but its label still leads to that aircraft.
3. **`STRANDED` lists bags that have already flown.** Raising LHR's handling by a minute listed a bag that had landed 18 hours before as `too-late`. Such bags can bury the ones that need help, unless each is released on delivery.

## 2027-01-07, of 4b22f85 (after MISSED was added)

**No bug found.** Everything below was tried on the built server, over UDP.

- 30,000 random steps (`BOOK`, `MISSED`, `RELEASE`, timetable changes and SIGKILLs) on small, crowded timetables with many ties. Every route, fallback and move, and `STRANDED` after each step, matched a separate model that tries every chain.
- Odd weights, times, tags and CSV, a request with nearly 3,000 stops, and `MISSED` half a second either side of its deadline.
- Bursts of up to 150 requests, which were answered in order, and 40 scanners moving bags onto 10 places at once.
- Each file of bookings removed, cut short and damaged, before and after a checkpoint. The folder removed or replaced while in use, shared with a second server, and reached through a link. Writes refused by a file size limit. An upgrade with 30,000 bookings from the version before `MISSED`.
- Timetables renamed, written in place, linked, removed, and replaced by a folder, a pipe or a bad file.
- A year of 5,000 flights a day, with 20,000 bags. A typical `BOOK` took 1.4 ms, `STRANDED` 22 ms and a search of the whole year 55 ms. A cancellation showed in 4 s.

### For the owner to decide

README.md or NOTES.md allows each of these, but each could hurt a user. The worst come first. The flights are those of the ticket on `MISSED`: BA1 (1 place) and AA5 (1), then BA3 (3) and AA7 (2).

1. **The next bags to be booked fill a printed fallback.** Send `BOOK a T1 20 LHR SFO`, and the same for T2 and T3. They get T1's fallback as their route, so `MISSED d T1` gets `ERROR no-fallback`. T1 keeps BA1 and AA5, which it won't take, and `STRANDED` lists none. On a busy day that's the usual outcome: with 5 places a flight, 92% of 20,000 moves were refused. Should a fallback hold places?
2. **A repeat of a confirmed `MISSED` can be refused.** One sent half a second before the fallback's deadline got `SEND`, and the same a second later got `ERROR no-fallback`. The bag stays booked on the fallback, but the handler is told to take it back to the desk. The ticket's first case has a repeat get the same reply. Should it always?
3. **A misspelt `bag_places` header turns off every limit, with nothing in the log.** With a space before the name, T1 and T2 were both booked on BA1's one place, and `STRANDED` listed none. `Bag_Places` is ignored too. Should a near miss be refused, or a missing column be logged?
4. **A refused `MISSED` doesn't say why.** Raise LHR's handling from 45 to 46 minutes after T1 is booked, and `MISSED b T1` gets `ERROR no-fallback`, years before BA3 leaves. A mistyped tag gets the same.
5. **`MISSED` confirms a landing time that's no longer true.** After `BOOK a T1 20 LHR JFK`, delay BA3's landing by three days. `MISSED b T1` still gives 17:00 on the first day, and `STRANDED` lists none. By the 48-hour rule, that booking ends before the bag lands.
6. **A file of bookings that has lost its end is accepted.** Cut in half, as by a bad copy, it started with 15 of 20 bookings and none of 10 moves, all of which had been answered. The log only said that 6 bytes were removed.
7. **Anyone who can reach the port can move or release any bag.** A second socket released T1 with just its tag.

The limits in NOTES.md, which the owner has already settled, behave as they're stated:

- A, B and E left a cancelled flight in use, and C and D answered from half of an update.
- F can also lose a booking. While the flights were just a header, a repeat of T1's `BOOK` got `NO-ROUTE`, which ended its booking. A file that's cut just before a row's `bag_places` gives that flight no limit.
- Under G, another scanner got no reply. Under H, a late copy of a `BOOK` put a moved bag back on the flight that it had missed.
