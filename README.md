# Rail Connection Scan Router

Finds the earliest arrival between two stations, with a minimum transfer time at each station. It
answers every query twice, by a connection scan and by a time-dependent Dijkstra, and prints the
journey's legs. It also times the two methods on networks of growing size.

    stet build -o tmp/rail

## Asking for a journey

    $ tmp/rail route demo Ashby 07:50 Fenwick
    Ashby at 07:50 to Fenwick: arrives 09:22 by both methods
      08:00 Ashby -> 08:20 Brook Junction on Local 1
            34 min to change (minimum 5 min)
      08:54 Brook Junction -> 09:22 Fenwick on Branch 13

    $ tmp/rail batch demo demo/queries.csv
    Ashby at 07:50 to Dunmore: arrives 08:55 by both methods
      08:15 Ashby -> 08:55 Dunmore on Express 3
    Brook Junction at 08:00 to Dunmore: arrives 09:10 by both methods
      08:21 Brook Junction -> 09:10 Dunmore on Local 1
    Fenwick at 08:00 to Ashby: unreachable by both methods

A timetable is a folder with two CSV files, as in demo/. Each file begins with a header.

| File | Columns |
|-|-|
| stations.csv | `station`, `transfer_minutes` (such as `4` or `1.5`) |
| connections.csv | `from`, `departs`, `to`, `arrives`, `trip` |
| a batch of queries | `from`, `time`, `to` |

Times are `HH:MM` or `HH:MM:SS`. After midnight they count on, as in `24:10`. The exit code is 0
for an answer, even "unreachable", and 2 for a mistake in the command or a file.

## Timing the methods

    $ tmp/rail bench
    network    stations  connections  reachable       scan    Dijkstra    setup  faster
    generated        25        1,692  1000/1000    0.36 us     1.08 us   0.1 ms  scan, 3.0x
    generated       100        5,940  1000/1000    2.90 us     8.15 us   0.3 ms  scan, 2.8x
    generated       400       24,840  1000/1000   16.71 us    31.32 us   1.4 ms  scan, 1.9x
    generated     1,600      112,644  1000/1000   78.17 us   126.81 us   6.5 ms  scan, 1.6x
    generated     6,400      457,344  1000/1000  599.17 us  1253.10 us  45.1 ms  scan, 2.1x

    scan and Dijkstra are the mean time for a query. Only Dijkstra needs the setup, once.

That takes about 20 seconds. The generated networks are grids with local and express trains, on
which Dijkstra caught up at about 100,000 stations. A network's shape matters as much as its size,
so time your own timetables too:

    tmp/rail bench demo --stations 25000 --queries 50

## What's proved, and what isn't

These are about the timetable and the query as they were loaded.

**Proved**
- No journey that follows the rules arrives sooner than the answer, and the answer is only
  "unreachable" if there's no such journey.
- The scan, which skips early connections and stops once it can't do better, gives the same arrival
  as a scan of every connection.
- The scan for an arrival always ends, can't panic, and never allocates or frees memory. Listing
  the legs afterward does allocate.

**Checked on every query.** If a check fails, the program stops with 101 and doesn't print that
answer. The check of a journey is proved to match the rules in src/journey.stet.
- Both methods give the same arrival, or both find none.
- Each method's journey goes from the origin, no earlier than asked, to the destination.
- Each leg stays on one trip, and doesn't arrive before it departs.
- Each later leg starts where the last one ended, at least that station's transfer time after it.

**Only tested**
- That those checks always pass. Both methods are compared with a slow model on random timetables
  that have ties, loops, overtaking and connections that take no time.
- Reading the files, keeping each trip's connections in order, refusing broken trips, printing the
  answers, and the timings.
