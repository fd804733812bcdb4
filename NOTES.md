# Notes

## Open questions
1. Should a space outside a cell's quotes be allowed, as in `"Elm, North" ,2`? Rule 13 could be read
   that way. But an ordinary space there has always been refused, and the other kinds are to count
   just as it does. So they're all refused there, with the line.

## Rules that must always hold
1. Both methods give me the same earliest arrival, or both say that I can't get there.
2. No journey gets me there sooner than the one that I'm shown, and I'm only told "unreachable" if
   there's no journey at all.
3. Wherever I change trips, I have at least that station's minimum transfer time.
4. Staying on the same trip needs no transfer time.
5. My journey starts at my origin, no earlier than I asked, and ends at my destination. Each leg
   starts where the last one ended, and never departs before that one arrived.
6. No leg arrives before it departs.
7. Each leg that I'm shown is a ride that a train in connections.csv makes, with its stations, times
   and trip. No row of a file is lost, repeated or misread.
8. Every journey that's listed for a period is one that I can ride, by the rules above. No journey
   beats it, even one that leaves after the period, and none with the same two times has fewer
   changes.
9. Nothing is missed. For any journey that leaves in the period, one that's listed, or one that
   leaves after the period, leaves no earlier and arrives no later.
10. Both methods agree on a period's list, and a row's figures are those of the journeys that
    `period` lists for it.
11. With `--change-time`, every change that I'm shown gives me the time that I asked for, as well as
    the station's. The rules above then hold of the journeys that I could make: both methods agree,
    none of those beats one that I'm shown, and one with too short a change beats nothing.
12. Without `--change-time`, only the stations' transfer times apply, and the option costs no time.
13. Spaces of any kind around a cell never change my answer.
14. A line that a refusal names is where that row begins, or that byte is, counting empty lines and
    line breaks inside quotes.

## Other rules
- A change that takes exactly the transfer time is allowed. A connection or a transfer may take no
  time at all.
- The transfer time doesn't apply at the origin or the destination, and nor does `--change-time`.
- `--change-time` is written and rounded like a transfer time, but with no spaces around it. If it's
  given twice, both have to be valid, and the last one counts.
- `route` and `batch` print Dijkstra's legs, and a query gets the same ones alone or in any batch.
  Among equally early journeys, theirs need not have the fewest changes or the latest start.
- If several of a period's journeys tie on both times and on changes, any one is listed, but the
  same on every run.
- A period whose END is before its START is refused, and so is one from a station to itself.
- A rider who is already at the destination arrives at the query's time, with no legs.
- The timetable doesn't repeat: nobody waits for the next day's trains.
- Times go up to 99999:59:59. A transfer time has at most three decimals, and is rounded up to a
  whole second.
- Rows may be in any order, except that if a trip has several connections that depart and arrive at
  one and the same instant, they have to be listed in the order that the train runs them. If they
  aren't, the trip is refused as broken, or if they make a circle, it's read as starting elsewhere.
- A timetable is refused if one of a trip's connections doesn't leave from where the last one ended,
  or leaves before that one arrived. A train that leaves the region and comes back, or that splits,
  needs two trip names.
- A broken trip's refusal gives the lines of both connections, for the first break in order of time.
  It only adds how to write times after midnight if the departure is more than 12 hours after the
  arrival.
- A circle that takes no time is accepted. If a train goes A, B, C, A, all at 08:00, and A has no
  transfer time, a rider from C to B is told to change at A to the start of that same trip. That
  counts as a journey for a period too.
- A symbolic link can't lead out of a timetable's folder.
- Every station has to be in stations.csv, once. There's no default transfer time.
- Tabs, form feeds and line breaks around a cell count as spaces. A zero-width space (U+200B) isn't
  one of Unicode's space separators, so it's part of a name.
- Columns may be in any order and case. Extra ones are ignored, whatever their names, but one that's
  needed can't be there twice.
- Empty lines are skipped, but a row of only commas or spaces is a mistake, and so is a space of
  any kind outside a cell's quotes.
- A file that isn't UTF-8 is refused with the line of its first such byte, even if that's in a
  column that's ignored, or after another mistake.
- A batch or a file of periods with a mistake in any row prints no answers, and no header.
- `bench` asks for journeys between random stations, starting with the first half of the day's
  departures. The same `--seed` gives the same networks and queries.
