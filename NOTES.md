# Notes

## Rules that must always hold
1. Both methods give me the same earliest arrival, or both say that I can't get there. For a period,
   they agree on when each listed journey leaves and arrives.
2. I can ride every journey that I'm shown. It starts at my origin, no earlier than I asked, and
   ends at my destination. Each leg starts where the last one ended, never departs before that one
   arrived, and doesn't arrive before it departs.
3. Wherever I change trips, I have at least that station's minimum transfer time, and at least the
   time that I asked for with `--change-time`. Staying on the same trip needs neither. In all of
   these rules, a journey with too short a change doesn't count, so it beats nothing.
4. No journey gets me there sooner than the one that I'm shown, and I'm only told "unreachable" if
   there's no journey at all.
5. No journey beats one that's listed for a period, even one that leaves after the period, and none
   with the same two times has fewer changes.
6. A period misses nothing. For any journey that leaves in it, one that's listed, or one that leaves
   after the period, leaves no earlier and arrives no later.
7. The figures in a row of `periods` are those of the journeys that `period` lists for it.
8. Each leg that I'm shown is a ride that a train in connections.csv makes, with its stations, times
   and trip. No row of a file is lost, repeated or misread.
9. Spaces of any kind at either end of a cell's text never change my answer. If the cell has quotes,
   its text is what's inside them. A space of any kind outside the quotes, as in `"Elm, North" ,2`,
   is refused, with its line.
10. A line that a refusal names is where that row begins, or that byte is, counting empty lines and
    line breaks inside quotes.

## Other rules
- `--change-time` can't have spaces around its MINUTES. If it's given twice, both have to be valid,
  and the last one counts.
- `route` and `batch` print Dijkstra's legs. Among equally early journeys, theirs need not have the
  fewest changes or the latest start.
- `period` prints the scan's legs. If several journeys tie on both times and on changes, any one is
  listed, but the same on every run.
- A period whose END is before its START is refused, and so is one from a station to itself.
- A rider who is already at the destination arrives at the query's time, with no legs.
- The timetable doesn't repeat: nobody waits for the next day's trains.
- Times go up to 99999:59:59. A transfer time has at most three decimals, and is rounded up to a
  whole second. A connection or a transfer may take no time at all.
- Rows may be in any order, except that if a trip has several connections that depart and arrive at
  one and the same instant, they have to be listed in the order that the train runs them. If they
  aren't, the trip is refused as broken, or if they make a circle, it's read as starting elsewhere.
- A timetable is refused if one of a trip's connections doesn't leave from where the last one ended,
  or leaves before that one arrived. A train that leaves the region and comes back, or that splits,
  needs two trip names.
- A broken trip's refusal gives the lines of both connections, for the first break in order of time.
  It only adds how to write times after midnight if the departure is more than 12 hours after the
  arrival.
- A circle that takes no time is accepted. If a train goes A, B, C, A, all at 08:00, and A has no
  transfer time, a rider from C to B is told to change at A to the start of that same trip. That
  counts as a journey for a period too.
- A symbolic link can't lead out of a timetable's folder.
- Every station has to be in stations.csv, once. There's no default transfer time.
- Tabs, form feeds and line breaks around a cell count as spaces. A zero-width space (U+200B) isn't
  one of Unicode's space separators, so it's part of a name.
- Columns may be in any order and case. Extra ones are ignored, whatever their names, but one that's
  needed can't be there twice.
- Empty lines are skipped, but a row of only commas or spaces is a mistake.
- A file that isn't UTF-8 is refused with the line of its first such byte, even if that's in a
  column that's ignored, or after another mistake.
- A batch or a file of periods with a mistake in any row prints no answers, and no header.
- `bench` asks for journeys between random stations, starting with the first half of the day's
  departures. The same `--seed` gives the same networks and queries.
