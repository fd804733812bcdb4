# Reviews

## 2027-01-07, at 670898d

One bug, in speed. No wrong answer or panic turned up, apart from the known gaps below.

### Bug: `--change-time 10` can make a long batch 30 times as slow

**Input.** A grid of 1,900 stations and 402,336 connections. On each of its 20 lines, a full-length
and a short-turning service run every 20 minutes, 9 minutes apart, and each hop's running time varies
by up to a minute. Save this as grid.awk, in a scratch folder:

```awk
function r(n) { x = x * 48271 % 2147483647; return x % n }
function T(t) { return sprintf("%02d:%02d:%02d", t / 3600, t / 60 % 60, t % 60) }
BEGIN {
  x = 1; S = "g/stations.csv"; C = "g/connections.csv"; Q = "g/queries.csv"
  print "station,transfer_minutes" > S; print "from,departs,to,arrives,trip" > C
  for (n = 0; n < 100; n++) print "S" n ",3" > S
  for (l = 0; l < 20; l++) {
    for (i = 0; i < 100; i++) {
      if (i % 11) print "S" (p[i] = n++) ",2" > S
      else p[i] = l < 10 ? l * 10 + i / 11 : i / 11 * 10 + l - 10
      run[i] = 120 + 60 * r(4)
    }
    for (back = 0; back < 2; back++) for (short = 0; short < 2; short++)
      for (t0 = 18000 + l * 60 + short * 540; t0 < 82800; t0 += 1200) {
        trip++; t = t0
        for (i = 0; i < 99 - 11 * short; i++) {
          a = back ? 99 - i : i; b = back ? a - 1 : a + 1; u = t + run[back ? b : a] + r(61)
          print "S" p[a] "," T(t) ",S" p[b] "," T(u) ",T" trip > C; t = u + 60
        }
      }
  }
  print "from,time,to" > Q
  for (i = 0; i < 100000; i++) print "S" r(n) "," T(21600 + 60 * r(840)) ",S" r(n) > Q
}
```

    mkdir g && awk -f grid.awk
    time rail batch g g/queries.csv > /dev/null
    time rail batch g g/queries.csv --change-time 10 > /dev/null

**Right.** The two take about as long. The ticket says "A long batch should be about as fast with it
as without". README.md says so too, and that "Only a change time of hours slows a busy timetable".

**Seen,** for those 100,000 queries on four cores:

| `--change-time` | none | 5 | 8 | 10 | 15 | 20 | 30 |
|-|-|-|-|-|-|-|-|
| seconds | 0.27 | 0.30 | 0.34 | **8.6** | **8.4** | 0.30 | **7.7** |

With 10, the CPU time goes from 0.8 s to 34 s. The output is the same as for a stations.csv that's
edited by hand, which is as slow. A similar grid of 2,784 stations went from 0.27 s to 12 s. Smaller
ones, of up to 390,000 connections, took at most 2.4 times as long, and the regional timetables in
test/ weren't slowed.

### For the owner to decide

NOTES.md or README.md already names the first five.

1. `--change-time` never shortens a change, though the ticket says "at every station". In demo/,
   Ashby at 07:50 to Fenwick with `--change-time 3` still misses the 4-minute change at Brook
   Junction, and arrives at 09:22, not 08:52. SPEC.md supports that.
2. If trip x runs A, B, C, A, all at 08:00, and A has no transfer time, `route` and `period` send a
   rider from C to B by changing at A to x's earlier hop. Nobody could ride that.
3. If that circle is listed from B, and the stations have transfer times, it's read without warning
   as starting at B, and A to C is "unreachable". An ordinary trip A, B, C with both hops at 08:00 is
   refused if its rows are swapped, as sorting a spreadsheet could do.
4. A train at `00:05` runs at the start of the day, so a rider who gets in at 23:50 is told
   "unreachable". There's no warning even within one trip, if it ends where it began:
   `A,23:40,B,23:50,x` and `B,00:05,A,00:20,x`.
5. Two timetables can't share a stations.csv by a symbolic link out of the folder. It's refused with
   exit 2, and advice to edit package.stet, which a planner can't act on.
6. A file that's cut short in its last cell can still be read. With `Local 1` cut to `Local`, the
   last hop is another trip, and a through journey became "unreachable".
7. Output replaces a name's control characters and direction marks with U+FFFD, so `periods` refuses
   its own CSV for such a station. A name such as `=1+1` is written as it is, for a spreadsheet to run.
8. Some shapes are slower than README.md's figures suggest. On a metro of 150 stations and 131,000
   connections, where each train keeps one trip name all day and no two make the same stops, 100,000
   queries took 15 s and 2,000 periods 11 s.

### What was tried

- About 25,000 random timetables against an independent model, half with a change time: short and
  long batches, `period` and `periods`, with their legs, changes and figures. They had ties, loops,
  shuttles, shared track, overtaking, hops that take no time, and times up to 99999:59:59. Long
  batches printed the same legs as short ones.
- About 1,200 sets of files large enough to be read by blocks, each against a tidy copy: byte-order
  marks, CRLF, blank lines, reordered columns, odd names, 70 KB cells, and quoted cells that hold
  text like rows.
- Odd, missing, repeated and largest MINUTES. Empty files, repeated rows, pipes, links, `periods`
  piped into itself, and a full disk. The cases in examples.jsonl and ticket.jsonl.
- Timings with and without a change time on regional timetables, grids, a hub and metros. A chain of
  20,000 hops at one instant. `bench` from 2 to 25,000 stations, and from 1 to 100,000 queries.
