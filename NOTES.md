# Notes

## Open questions
- **Must a trip be unbroken?** SPEC.md doesn't say. A timetable is refused if one of a trip's
  connections doesn't leave from where the last one ended, or leaves before that one arrived, since
  nobody could stay aboard. A train that leaves the region and comes back needs two trip names.
- **Does the transfer time apply at the origin or the destination?** No: a rider doesn't change
  trips there.
- **Which journey is wanted when several arrive equally early?** Any of them. It need not have the
  fewest changes or the latest start. A rider may be shown three changes and a three-hour wait,
  where a later train with one change arrives at the same time.
- **Should a trip's order be worked out when its times can't tell?** If a train calls at three
  stations in one minute, those rows have to be listed as it runs them. If they aren't, the trip is
  refused as broken, or if they make a circle, it may be read as starting somewhere else. The order
  could be found from the stations, except in a circle, which would take a column for the sequence.
- **Should a circle that takes no time be refused?** It isn't. If a train goes A, B, C, A, all at
  08:00, and A has no transfer time, a rider from C to B is told to change at A to the start of that
  same trip. That keeps SPEC.md's rules, but the train has gone.
- **Should a link be able to lead out of a timetable's folder?** It can't, so drafts can't share one
  stations.csv by a symbolic link. Allowing it takes `may read anything` in package.stet.
- **Is one instant change worth a slow batch?** A single connection that takes no time, to a station
  with no transfer time, leaves a whole long batch to the plain methods. The regional load then
  takes about 4 s. The faster forms would have to learn to settle an instant.

## Rules that must always hold
1. Both methods give me the same earliest arrival, or both say that I can't get there.
2. No journey gets me there sooner than the one that I'm shown, and I'm only told "unreachable" if
   there's no journey at all.
3. Wherever I change trips, I have at least that station's minimum transfer time.
4. Staying on the same trip needs no transfer time.
5. My journey starts at my origin, no earlier than I asked, and ends at my destination. Each leg
   starts where the last one ended, and never departs before that one arrived.
6. No leg arrives before it departs.
7. Each leg that I'm shown is a ride that a train in connections.csv makes, with its stations, times
   and trip. No row of a file is lost, repeated or misread.

## Other rules
- A change that takes exactly the transfer time is allowed. A connection or a transfer may take no
  time at all.
- The legs that are printed are Dijkstra's, and a query gets the same ones alone or in any batch.
- A rider who is already at the destination arrives at the query's time, with no legs.
- The timetable doesn't repeat: nobody waits for the next day's trains.
- Times go up to 99999:59:59. A transfer time has at most three decimals, and is rounded up to a
  whole second.
- Rows may be in any order, except that if a trip has several connections that depart and arrive at
  one and the same instant, they have to be listed in the order that the train runs them.
- Every station has to be in stations.csv, once. There's no default transfer time.
- Names are matched exactly, apart from spaces around a cell. Columns may be in any order and
  case. Extra ones are ignored, whatever their names, but one that's needed can't be there twice.
- Empty lines are skipped, but a row of only commas or spaces is a mistake, and so is a space
  outside a cell's quotes.
- A batch with a mistake in any row prints no answers.
- `bench` asks for journeys between random stations, starting with the first half of the day's
  departures. The same `--seed` gives the same networks and queries.
