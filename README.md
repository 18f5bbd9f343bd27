# Stray bag routing

A UDP server that answers a baggage scanner with the earliest chain of flights that can get a stray suitcase to its owner.

## Running it

    stet build
    tmp/main --listen 127.0.0.1:9000 --airports example/airports.csv --flights example/flights.csv

Then, in bash, ask about a 21.5 kg bag at LHR, whose owner leaves JFK at 14:00 UTC and goes home to SFO:

    exec 3<>/dev/udp/127.0.0.1/9000
    echo 'ROUTE scan-17 21.5 LHR JFK@2040-05-01T14:00Z SFO' >&3
    timeout 1 cat <&3

The bag can't reach JFK in time, so it's sent on to SFO:

    REPLY scan-17
    SEND SFO LOAD-BY 2040-05-01T07:15Z
    FLIGHT BA1 LHR 2040-05-01T08:00Z JFK 2040-05-01T15:00Z
    FLIGHT AA5 JFK 2040-05-01T16:00Z SFO 2040-05-01T22:00Z
    FALLBACK SEND SFO LOAD-BY 2040-05-01T09:15Z
    FLIGHT BA3 LHR 2040-05-01T10:00Z JFK 2040-05-01T17:00Z
    FLIGHT AA7 JFK 2040-05-01T18:00Z SFO 2040-05-02T00:00Z
    END

There's no sign-in, so listen only on a network that you trust. SIGTERM stops the server. It exits with 2 for a bad option or timetable.

## The protocol

A request is one datagram of words. Anything that doesn't begin with `ROUTE` and an id gets no reply.

    ROUTE ID KILOGRAMS LOCATION STOP...

- `ID` comes back in the reply. Use a new one for each scan, and send the request again if no reply comes. Ids, airport codes and flight numbers are 1 to 64 letters, digits or dashes, and case matters.
- `KILOGRAMS` is more than zero, with at most three decimal places.
- Each `STOP` is `AIRPORT@TIME`, with the time that the owner leaves it, in the order of their trip. The last may be just `AIRPORT`, if they stay there.
- A time is a whole minute with a zone, such as `2040-05-01T09:30Z` or `2040-05-01T11:30+02:00`. Replies use UTC. The time of the scan is the server's clock, rounded up to a minute.

A reply is one datagram of at most 8,192 bytes. Its first line is `REPLY ID`, and its last is `END`. Don't print a label from one that lacks the `END`. Between them is one of these:

| Line | Meaning |
|-|-|
| `SEND AIRPORT LOAD-BY TIME` | Hand the bag in by that time, which is the first departure less the handling time of the bag's airport. A `FLIGHT NUMBER FROM DEPARTS TO ARRIVES` line follows for each flight. Then comes `FALLBACK` and a `SEND`, `HOLD` or `NO-ROUTE`, for a bag that's a minute late. |
| `HOLD AIRPORT` | Keep the bag where it is, since its owner is there or is coming. |
| `NO-ROUTE` | No chain of flights reaches any stop in time. |
| `ERROR REASON` | The reason is `bad-request`, `bad-weight`, `bad-airport`, `unknown-airport CODE`, `bad-time`, `stops-out-of-order`, or `route-too-long` if the route and its fallback don't fit in a reply (over a hundred flights, with ordinary codes). |

The bag goes to the first stop that it can reach before its owner leaves, and lands there as early as it can. Of routes that tie, it takes the one with the fewest flights, and then the one with the latest deadline.

## The timetable

It's two CSV files in UTF-8, with the columns of those in example/. Other columns are ignored, and rows may be in any order. Each flight has its dates, the heaviest bag that its aircraft takes, and a status of `scheduled` or `cancelled`.

To cancel a flight, change its status in a copy of the file and rename that over the old one. The same goes for the airports. Make each copy a new file, since writing to an old one can stop a reload that's still reading it.

**Once a good timetable has been renamed into place, replies come from it or a later one within 3 seconds plus twice the time that a load takes,** however often more good ones follow. The server never goes back to an older one, and goes on answering while it reloads.

- If any row is bad, the server logs the line and keeps the timetable that it's using. A good one that the bad one replaced within a few seconds may never have been read.
- A file that's written in place is used once it has been left alone for a second. A writer that pauses for longer can have half a file used, so prefer a rename.
- To change both files, write both copies first, and then rename one straight after the other. The server tells one update from the next by their timing, and NOTES.md gives the limits.
- SIGHUP loads the files as they are, as soon as any reload that's under way has ended. It doesn't wait for a write in place to end, or for a second rename, unless that comes straight after the first. But if the files change again before its turn comes, they're taken up in the usual way.

With a year of 5,000 flights a day, it loads in about 2 s, so the limit is about 7 s, or more on a machine that's too busy to load that fast. It takes up to 700 MB while it reloads. A typical reply then took 1 ms, and one that had to search the whole year took 0.1 s.

## What's proved, and what's tested

These are proved of every route and fallback that the search returns, for any timetable and bag (`advise` in src/routing.stet, in the terms of src/rules.stet):

- Each flight leaves from where the bag is, at least that airport's handling time after it got there.
- The flights go all the way to one of the owner's stops, and the bag is there before the owner leaves.
- No flight is cancelled, or has a limit below the bag's weight.
- No other chain reaches an earlier stop in time, or the same stop sooner. There's no route only if no chain reaches any stop in time.
- Of the chains that reach that stop as soon, none has fewer flights, or as many and a later deadline.
- The deadline hasn't passed, and is the last minute at which those flights work.
- The fallback meets all of the above for a bag that's handed in a minute after the route's deadline.

These are proved of every reply that's handed to the socket (`handle_datagram` in src/main.stet, in the terms of src/wording.stet):

- Its text is exactly the protocol's for that advice: the destination, the deadline and every flight of the route in order, and then the same for the fallback, with each time in UTC. If that's over 8,192 bytes, it's `ERROR route-too-long`, with no flights at all.
- A request whose bag can't be read gets one `ERROR` line. Which reason it gives is only tested.
- It has at most 8,192 bytes, and ends with the `END` line.
- It's worked out from one timetable and the server's clock, and goes to the scanner that asked. A request that's handled gets one reply, and nothing else is ever sent.

It's also proved that working out a reply always ends and never panics, whatever the datagram holds (`answer` in src/main.stet). So the search always finds the flights for its earliest arrival. The routes are tested too, against a model that tries every chain.

A bag that's read from a request is proved to have the weight, the location and all the stops that its words give, in order, and a stop with a time is never taken for one where the owner stays. The clock is proved to be rounded up. That a good request isn't refused, and which minute a written time stands for, are only tested.

These are proved of reloading, wherever SIGHUP falls (the top of src/main.stet):

- Each load reads only the pair of files that was opened last, and only what has just been loaded is put to use. So the server never goes back to files that it opened earlier.
- Between a reload and putting it to use, the check for a write to its files is always made, and has passed.

The rest is only tested. That's reading the CSV (though sorting its flights is proved to lose none), the time limit on a reload, how a write is noticed, and that the two files aren't opened in the middle of an update, so that no reply mixes two timetables. The tests try generated days of renames, file sizes, slow loads and SIGHUPs, and the built server on a real disk.
