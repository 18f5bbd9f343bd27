# Reviews

## 2027-01-07, of 4b22f85 (after MISSED was added)

**No bug found.** Everything below was tried on the built server, over UDP.

- 30,000 random steps (`BOOK`, `MISSED`, `RELEASE`, timetable changes and SIGKILLs) on small, crowded timetables with many ties. Every route, fallback and move, and `STRANDED` after each step, matched a separate model that tries every chain.
- Odd weights, times, tags and CSV, a request with nearly 3,000 stops, and `MISSED` half a second either side of its deadline.
- Bursts of up to 150 requests, which were answered in order, and 40 scanners moving bags onto 10 places at once.
- Each file of bookings removed, cut short and damaged, before and after a checkpoint. The folder removed or replaced while in use, shared with a second server, and reached through a link. Writes refused by a file size limit. An upgrade with 30,000 bookings from the version before `MISSED`.
- Timetables renamed, written in place, linked, removed, and replaced by a folder, a pipe or a bad file.
- A year of 5,000 flights a day, with 20,000 bags. A typical `BOOK` took 1.4 ms, `STRANDED` 22 ms and a search of the whole year 55 ms. A cancellation showed in 4 s.

### For the owner to decide

README.md or NOTES.md allows each of these, but each could hurt a user. The worst come first. The flights are those of the ticket on `MISSED`: BA1 (1 place) and AA5 (1), then BA3 (3) and AA7 (2).

1. **The next bags to be booked fill a printed fallback.** Send `BOOK a T1 20 LHR SFO`, and the same for T2 and T3. They get T1's fallback as their route, so `MISSED d T1` gets `ERROR no-fallback`. T1 keeps BA1 and AA5, which it won't take, and `STRANDED` lists none. On a busy day that's the usual outcome: with 5 places a flight, 92% of 20,000 moves were refused. Should a fallback hold places?
2. **A repeat of a confirmed `MISSED` can be refused.** One sent half a second before the fallback's deadline got `SEND`, and the same a second later got `ERROR no-fallback`. The bag stays booked on the fallback, but the handler is told to take it back to the desk. The ticket's first case has a repeat get the same reply. Should it always?
3. **A misspelt `bag_places` header turns off every limit, with nothing in the log.** With a space before the name, T1 and T2 were both booked on BA1's one place, and `STRANDED` listed none. `Bag_Places` is ignored too. Should a near miss be refused, or a missing column be logged?
4. **A refused `MISSED` doesn't say why.** Raise LHR's handling from 45 to 46 minutes after T1 is booked, and `MISSED b T1` gets `ERROR no-fallback`, years before BA3 leaves. A mistyped tag gets the same.
5. **`MISSED` confirms a landing time that's no longer true.** After `BOOK a T1 20 LHR JFK`, delay BA3's landing by three days. `MISSED b T1` still gives 17:00 on the first day, and `STRANDED` lists none. By the 48-hour rule, that booking ends before the bag lands.
6. **A file of bookings that has lost its end is accepted.** Cut in half, as by a bad copy, it started with 15 of 20 bookings and none of 10 moves, all of which had been answered. The log only said that 6 bytes were removed.
7. **Anyone who can reach the port can move or release any bag.** A second socket released T1 with just its tag.

The limits in NOTES.md, which the owner has already settled, behave as they're stated:

- A, B and E left a cancelled flight in use, and C and D answered from half of an update.
- F can also lose a booking. While the flights were just a header, a repeat of T1's `BOOK` got `NO-ROUTE`, which ended its booking. A file that's cut just before a row's `bag_places` gives that flight no limit.
- Under G, another scanner got no reply. Under H, a late copy of a `BOOK` put a moved bag back on the flight that it had missed.
