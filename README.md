# Rail Connection Scan Router

`rail` is a command for timetable planners at a regional rail operator. Before they publish a new
timetable, they use it to check how fast riders can get between stations. Given the day's trains and
each station's minimum transfer time, it finds the earliest arrival and prints the journey's legs.

It answers every query by two methods, a connection scan and a time-dependent Dijkstra search, and
only prints an answer if they agree. It's proved that no journey arrives sooner than the one that it
prints. That there will always be an answer is only tested. [What's proved, and what
isn't](#whats-proved-and-what-isnt) has the details.

## Asking for a journey

Build the program in this folder, and ask how to get from Ashby at 07:50 to Fenwick on the sample
timetable in demo/:

    stet build -o tmp/rail

    $ tmp/rail route demo Ashby 07:50 Fenwick
    Ashby at 07:50 to Fenwick: arrives 09:22 by both methods
      08:00 Ashby -> 08:20 Brook Junction on Local 1
            34 min to change (minimum 5 min)
      08:54 Brook Junction -> 09:22 Fenwick on Branch 13

A train leaves Brook Junction for Fenwick at 08:24, but the rider misses it, because a change there
takes five minutes. Exactly the transfer time is enough. None is needed to stay on a train, or at
the origin or the destination.

To ask many queries at once, give `batch` a CSV file of them, such as demo/queries.csv. It prints
exactly what the queries would one by one.

    $ cat demo/queries.csv
    from,time,to
    Ashby,07:50,Dunmore
    Brook Junction,08:00,Dunmore
    Fenwick,08:00,Ashby

    $ tmp/rail batch demo demo/queries.csv
    Ashby at 07:50 to Dunmore: arrives 08:55 by both methods
      08:15 Ashby -> 08:55 Dunmore on Express 3
    Brook Junction at 08:00 to Dunmore: arrives 09:10 by both methods
      08:21 Brook Junction -> 09:10 Dunmore on Local 1
    Fenwick at 08:00 to Ashby: unreachable by both methods

The exit code is 0 for an answer, even "unreachable", and 2 for a mistake in the command or a file.
It's 101 if the output couldn't be written or a check failed.

## Writing a timetable

A timetable is a folder with two CSV files. Each is UTF-8 text, and begins with a header.
stations.csv lists every station, with the minutes that a change of trains takes there.

    $ cat demo/stations.csv
    station,transfer_minutes
    Ashby,2
    Brook Junction,5
    Carlow,3
    Dunmore,2
    Elmstead,1.5
    Fenwick,2

connections.csv has a row for each run of a train from one stop to its next. The rows of one train
have the same `trip`, which is how the program knows that a rider can stay aboard.

    $ head -n 6 demo/connections.csv
    from,departs,to,arrives,trip
    Ashby,08:00,Brook Junction,08:20,Local 1
    Brook Junction,08:21,Carlow,08:45,Local 1
    Carlow,08:46,Dunmore,09:10,Local 1
    Ashby,08:15,Carlow,08:40,Express 3
    Carlow,08:41,Dunmore,08:55,Express 3

Times are `HH:MM` or `HH:MM:SS`. After midnight they count on, as in `24:10`. [NOTES.md](NOTES.md)
has the finer rules.

**`00:05` always means the start of the day.** If writing it for `24:05` breaks a trip, the refusal
gives both rows' lines. But a trip that still joins up is accepted with no warning:
`A,23:40,B,23:50,x` and `B,00:05,A,00:20,x` are read as a train that leaves B early in the morning,
and comes back that night.

Spaces around a cell or a heading don't count, but they're refused outside a cell's quotes. That
goes for all of Unicode's space separators (Zs), such as the no-break space that pasting can leave.
Inside a name, and on the command line, matching is exact, so `Local 1` with a no-break space in the
middle is another trip. A control character in a name is printed as U+FFFD.

## The service over a period

`period` lists the worthwhile journeys that leave from one time to another, both included.

    $ tmp/rail period demo Ashby 07:00 09:00 Dunmore
    Ashby to Dunmore, leaving 07:00 to 09:00: 2 journeys by both methods
    08:15 to 08:55, 40 min, 0 changes
      08:15 Ashby -> 08:55 Dunmore on Express 3
    09:00 to 10:10, 1 h 10 min, 0 changes
      09:00 Ashby -> 10:10 Dunmore on Local 5
    fastest 40 min, slowest 1 h 10 min, longest gap 1 h 15 min

A journey is worthwhile unless another leaves later and arrives no later, or leaves with it and
arrives sooner. The other counts even if it leaves after the period. Of those that leave and arrive
together, one with the fewest changes is listed. The gaps run from the period's start to the first
departure, between departures, and from the last to the period's end.

`periods` gives the same figures for each row of a file, as CSV. With no journeys, the last four
cells are empty.

    $ cat demo/periods.csv
    from,start,end,to
    Ashby,07:00,09:00,Dunmore
    Ashby,07:00,09:00,Fenwick
    Fenwick,07:00,09:00,Ashby

    $ tmp/rail periods demo demo/periods.csv
    from,start,end,to,journeys,fastest,slowest,longest_gap,most_changes
    Ashby,07:00,09:00,Dunmore,2,00:40,01:10,01:15,0
    Ashby,07:00,09:00,Fenwick,1,01:22,01:22,01:00,1
    Fenwick,07:00,09:00,Ashby,0,,,,

## Riders who can't hurry

`route`, `batch`, `period` and `periods` take `--change-time MINUTES`, for a rider who needs longer
to change trains, such as one with a wheelchair, a pram or heavy luggage.

    $ tmp/rail route demo Ashby 07:50 Fenwick --change-time 10
    Ashby at 07:50 to Fenwick: arrives 09:22 by both methods
      08:00 Ashby -> 08:20 Brook Junction on Local 1
            34 min to change (minimum 10 min)
      08:54 Brook Junction -> 09:22 Fenwick on Branch 13

- Each change needs MINUTES, or the station's own transfer time if that's longer, so the option
  never shortens one. A change's line gives the longer of the two as its minimum.
- Exactly that long is enough. None is needed to stay on a train, or at the origin or destination.
- MINUTES is written like a transfer time, such as `10` or `7.5`, and is rounded up to a second.
- It applies to every row of a file. A period's journeys and figures are this rider's, so a journey
  with too short a change beats nothing.

## Timing the methods

`bench` times both methods on networks of growing size, so that you can see which suits yours.

    $ tmp/rail bench
    network    stations  connections  reachable       scan    Dijkstra    setup  faster
    generated        25        1,692  1000/1000    0.36 us     1.08 us   0.1 ms  scan, 3.0x
    generated       100        5,940  1000/1000    2.90 us     8.15 us   0.3 ms  scan, 2.8x
    generated       400       24,840  1000/1000   16.71 us    31.32 us   1.4 ms  scan, 1.9x
    generated     1,600      112,644  1000/1000   78.17 us   126.81 us   6.5 ms  scan, 1.6x
    generated     6,400      457,344  1000/1000  599.17 us  1253.10 us  45.1 ms  scan, 2.1x

    scan and Dijkstra are the mean time for a query. Only Dijkstra needs the setup, once.

That takes about 20 seconds, and your times will differ. It times the plain methods, one query at a
time on one core, and not the faster forms that a long batch uses. The generated networks are grids
with local and express trains, on which Dijkstra caught up at about 100,000 stations. A network's
shape matters as much as its size, so time your own timetables too:

    tmp/rail bench demo --stations 25000 --queries 50

## Speed and limits

These times are for four cores. The files in test/loads/ write the timetables that are named.

**A long batch,** of 256 queries or more, is answered by faster forms of the two methods. On the
regional timetable, which has 1,000 stations, 70 junctions and 110,000 connections, 100,000 queries
take about 0.08 s and 21 MB, reading and printing included. A junction is a station where a change
can be useful. Where nearly every stop is one, as on a shuttle, these forms can take up to about
three times as long as the plain ones. The legs of all the answers are held until they're printed,
at 8 bytes each.

Some timetables are left to the plain methods, even in a long batch:
- Dijkstra is, if there are more than 1,024 junctions, or 65,534 arrivals after which a change can
  be useful, or if its tables would be too large or take too long to build.
- Both are, if a connection that takes no time reaches a station with no transfer time.

The time then depends on the timetable's shape. 100,000 queries often take 3 to 8 s, but can take
much longer. On a day of a trunk whose trains vary their stops (`lines=20 arm=24 every=20 skip=10`),
which is no larger than the regional timetable, random ones have taken 18 to 26 s.

**With a change time,** a long batch is about as fast as without. On the grid of 400,000
connections, that holds for any change time up to an hour. A change time of hours slows a busy
timetable: with 480,000 connections, four hours took twice as long, and a whole day five times. A
change time also moves the places where a change is useful, so it can take a timetable that's near
one of the limits above over it.

**A period's time** depends on the trains, and not on how many hours it has. 2,000 three-hour rows
on the regional timetable take about 0.8 s and 20 MB. On busy trunks whose trains vary their stops,
they take about 1 s on a day of 120,000 connections, and 3 s on a week of 780,000. One period over
four such weeks takes about 3 s.

## What's proved, and what isn't

A journey has to follow these rules (src/journey.stet):
- It goes from the origin, no earlier than asked, to the destination.
- Each leg stays on one trip, and doesn't arrive before it departs.
- Each later leg starts where the last one ended, at least that station's transfer time after it.

All the proofs below have two limits:
- They don't say that there will be an answer. Unless it says otherwise below, only tests show that
  the program doesn't panic or run forever.
- Reading rows is proved, and so is answering from a timetable, but the steps between are only
  tested: opening the files, cutting a large one into blocks and collecting them all, and passing
  the connections and queries on to each command.

**Proved,** for reading a timetable and queries:
- If a header is accepted, each column that's needed is found under its own heading, and no other
  column has that heading.
- If rows are accepted, each gives one connection, query or period, in order, with the stations,
  times and trip that its cells name. That holds of the quicker reader for large files too, given
  valid UTF-8, and joining two blocks' connections loses none.
- A cell is read without the spaces around it, so with one more at either end, it names the same
  station, time or trip. That the file is still accepted is only tested, and so is which characters
  count as spaces.
- Each row of stations.csv gives one station, no two have the same name, and no transfer time is
  rounded down.
- Sorting the connections loses, repeats and changes none. They're in order of departure and then of
  arrival, with ties in the order that they were listed.
- A timetable's trips are unbroken, so a leg is a ride that a train really makes, with no jump to
  another station and no going back in time.

**Proved,** for `route` and for a batch of any length:
- No journey arrives sooner than the answer, and the answer is only "unreachable" if there's no
  journey. This is proved of both scans. The legs are Dijkstra's, and are only printed if they
  arrive when the scan said.
- An answer's text shows the stations, times and trips of that journey.
- Answers are printed in groups. Each query is in just one group, and each group's text answers its
  queries in order. That all the groups are printed, in order, is only tested.

The plain scan answers `route` and a batch of fewer than 256 queries. Of it, this is proved too:
- It skips early connections and stops once it can't do better, but gives the same arrival as a scan
  of every connection.
- The scan for an arrival always ends, can't panic, and never allocates or frees memory. Listing
  the legs afterward does allocate.

**Proved,** for `period` and `periods`:
- No journey beats one that's listed, even if it leaves after the period, and none with the same two
  times has fewer changes. Those listed leave in the period, in order, and no two leave together.
- Nothing is missed. For any journey that leaves in the period, one that's listed, or one that
  leaves after the period, leaves no earlier and arrives no later.
- The fastest, the slowest, the longest gap and the most changes are those of that list. Printing
  the list and these figures, with a row for each query, is only tested.

**Proved,** for `--change-time`:
- In all four commands, each station's transfer time is its own or the rider's, whichever is longer.
  Without the option, it's the station's own.
- This rules out the journeys that have a change shorter than the rider's time, and no others. So
  all that's said here of journeys holds for those that this rider can make.
- MINUTES is read as a transfer time is, and is never rounded down. Finding it on the command line
  is only tested.

**Checked on every query.** If a check fails, the program stops with 101.
- Both methods give the same arrival, or both find none. For a period, they give the same departures
  and arrivals.
- Each journey follows the rules above. It's proved that this check matches the rules, and that no
  journey that breaks them is printed. The plain scan's own legs are checked too, while a long
  batch's scan only finds arrivals.

**These are only tested:**
- That those checks always pass: that no scan's arrival is too early, and that Dijkstra finds a
  journey for it. A mistake in a long batch's shortcuts could stop the program, but not print a late
  answer. The methods are compared with a slow model on random timetables that have ties, loops,
  overtaking and connections that take no time.
- That a long batch gets the same legs as its queries would one by one. They're compared on random
  timetables, and on two regional ones with 100,000 queries each. On shuttles, circles and hubs,
  their speed is compared too.
- That a period's checks always pass. Both methods and both commands are compared with a slow model
  that tries every journey of the day. On a regional timetable, 2,000 rows are timed, and compared
  with a batch that asks for every minute of each. On trunks whose trains vary their stops, the time
  is compared with that for regular stops.
- That those checks pass with a change time too. `batch`, `period` and `periods` are compared with
  the slow models, for random change times. On the regional timetables, long batches are timed with
  and without one, and compared with the answers for a stations.csv that's edited by hand. They're
  timed on grids of long lines too.
- That each heading is given its right meaning, so that `from` and `to` aren't swapped, for example.
- That good files are accepted, the messages for bad ones with their lines, and the timings.

## How it works

This part is for programmers. Each kind of question has its own form of the two methods.

| Question | Where they're compared | The scan | Dijkstra |
|-|-|-|-|
| A query or a short batch | src/planner.stet | src/scan.stet | src/dijkstra.stet |
| A long batch | src/batch.stet | src/wide_scan.stet | src/junction_search.stet |
| A period | src/period_planner.stet | src/period_scan.stet | src/period_dijkstra.stet |

- For a long batch, the scan runs 512 searches at once, with a bit for each. Dijkstra only stops at
  junctions, and passes over those from which it's too late to match the scan's arrival. So it leans
  on the scan, which is proved never to be too late. Its journey shows that the scan wasn't too
  early.
- For a period, the plain scan first finds the earliest arrival from just after its end, which is
  the one for both methods to beat. The period's scan then goes backward, once for the whole period,
  and counts legs. Dijkstra searches from each of the origin's trains, latest first, and keeps its
  labels from one to the next. At a busy station, it only tries the trains that have newly come
  within reach.
- src/loading.stet opens the files. src/inputs.stet reads their rows, and src/quick_rows.stet reads
  the usual ones in a large file more quickly.

To check a change, run `stet prove --thorough` and then `stet test --thorough --scripts`. A module's
tests are beside it, and those that run whole commands are in src/commands/. The scripts in test/
run the built program on large loads. To write one of those yourself, run this in bash:

    . test/helpers.bash
    write_load trunk tmp/trunk lines=20 arm=24 every=20 skip=10 days=1
