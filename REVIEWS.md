# Reviews

## 2027-01-07, at 670898d

One bug, in speed. No wrong answer or panic turned up, apart from the known gaps below.

### Bug: `--change-time 10` can make a long batch 30 times as slow

**Input.** A grid of 1,900 stations and 402,336 connections. On each of its 20 lines, a full-length
and a short-turning service run every 20 minutes, 9 minutes apart, and each hop's running time varies
by up to a minute. Save this as grid.awk, in a scratch folder:

```awk
function r(n) { x = x * 48271 % 2147483647; return x % n }
function T(t) { return sprintf("%02d:%02d:%02d", t / 3600, t / 60 % 60, t % 60) }
BEGIN {
  x = 1; S = "g/stations.csv"; C = "g/connections.csv"; Q = "g/queries.csv"
  print "station,transfer_minutes" > S; print "from,departs,to,arrives,trip" > C
  for (n = 0; n < 100; n++) print "S" n ",3" > S
  for (l = 0; l < 20; l++) {
    for (i = 0; i < 100; i++) {
      if (i % 11) print "S" (p[i] = n++) ",2" > S
      else p[i] = l < 10 ? l * 10 + i / 11 : i / 11 * 10 + l - 10
      run[i] = 120 + 60 * r(4)
    }
    for (back = 0; back < 2; back++) for (short = 0; short < 2; short++)
      for (t0 = 18000 + l * 60 + short * 540; t0 < 82800; t0 += 1200) {
        trip++; t = t0
        for (i = 0; i < 99 - 11 * short; i++) {
          a = back ? 99 - i : i; b = back ? a - 1 : a + 1; u = t + run[back ? b : a] + r(61)
          print "S" p[a] "," T(t) ",S" p[b] "," T(u) ",T" trip > C; t = u + 60
        }
      }
  }
  print "from,time,to" > Q
  for (i = 0; i < 100000; i++) print "S" r(n) "," T(21600 + 60 * r(840)) ",S" r(n) > Q
}
```

    mkdir g && awk -f grid.awk
    time rail batch g g/queries.csv > /dev/null
    time rail batch g g/queries.csv --change-time 10 > /dev/null

**Right.** The two take about as long. The ticket says "A long batch should be about as fast with it
as without". README.md says so too, and that "Only a change time of hours slows a busy timetable".

**Seen,** for those 100,000 queries on four cores:

| `--change-time` | none | 5 | 8 | 10 | 15 | 20 | 30 |
|-|-|-|-|-|-|-|-|
| seconds | 0.27 | 0.30 | 0.34 | **8.6** | **8.4** | 0.30 | **7.7** |

With 10, the CPU time goes from 0.8 s to 34 s. The output is the same as for a stations.csv that's
edited by hand, which is as slow. A similar grid of 2,784 stations went from 0.27 s to 12 s. Smaller
ones, of up to 390,000 connections, took at most 2.4 times as long, and the regional timetables in
test/ weren't slowed.

### For the owner to decide

NOTES.md or README.md already names the first five.

1. `--change-time` never shortens a change, though the ticket says "at every station". In demo/,
   Ashby at 07:50 to Fenwick with `--change-time 3` still misses the 4-minute change at Brook
   Junction, and arrives at 09:22, not 08:52. SPEC.md supports that.
2. If trip x runs A, B, C, A, all at 08:00, and A has no transfer time, `route` and `period` send a
   rider from C to B by changing at A to x's earlier hop. Nobody could ride that.
3. If that circle is listed from B, and the stations have transfer times, it's read without warning
   as starting at B, and A to C is "unreachable". An ordinary trip A, B, C with both hops at 08:00 is
   refused if its rows are swapped, as sorting a spreadsheet could do.
4. A train at `00:05` runs at the start of the day, so a rider who gets in at 23:50 is told
   "unreachable". There's no warning even within one trip, if it ends where it began:
   `A,23:40,B,23:50,x` and `B,00:05,A,00:20,x`.
5. Two timetables can't share a stations.csv by a symbolic link out of the folder. It's refused with
   exit 2, and advice to edit package.stet, which a planner can't act on.
6. A file that's cut short in its last cell can still be read. With `Local 1` cut to `Local`, the
   last hop is another trip, and a through journey became "unreachable".
7. Output replaces a name's control characters and direction marks with U+FFFD, so `periods` refuses
   its own CSV for such a station. A name such as `=1+1` is written as it is, for a spreadsheet to run.
8. Some shapes are slower than README.md's figures suggest. On a metro of 150 stations and 131,000
   connections, where each train keeps one trip name all day and no two make the same stops, 100,000
   queries took 15 s and 2,000 periods 11 s.

### What was tried

- About 25,000 random timetables against an independent model, half with a change time: short and
  long batches, `period` and `periods`, with their legs, changes and figures. They had ties, loops,
  shuttles, shared track, overtaking, hops that take no time, and times up to 99999:59:59. Long
  batches printed the same legs as short ones.
- About 1,200 sets of files large enough to be read by blocks, each against a tidy copy: byte-order
  marks, CRLF, blank lines, reordered columns, odd names, 70 KB cells, and quoted cells that hold
  text like rows.
- Odd, missing, repeated and largest MINUTES. Empty files, repeated rows, pipes, links, `periods`
  piped into itself, and a full disk. The cases in examples.jsonl and ticket.jsonl.
- Timings with and without a change time on regional timetables, grids, a hub and metros. A chain of
  20,000 hops at one instant. `bench` from 2 to 25,000 stations, and from 1 to 100,000 queries.

## 2027-01-07, at f149c54

A second review of the same code. One more bug, in speed, and no wrong answer or panic. The bug above
is still there: 0.13 s without `--change-time 10`, and 4.4 s with it.

### Bug: periods can take over a minute if trains vary their stops

**Input.** Lines that share a trunk of eight stations, with trains that each pass `skip` percent of
the other stops, and 2,000 three-hour rows from the trunk, all on the first day. Save this as
trunk.awk, in a scratch folder:

```awk
function r(n) { x = x * 48271 % 2147483647; return x % n }
function T(t) { return sprintf("%02d:%02d", t / 60, t % 60) }
BEGIN {
  x = 1; S = "t/stations.csv"; C = "t/connections.csv"; Q = "t/periods.csv"
  n = 8 + lines * 2 * arm
  print "station,transfer_minutes" > S; print "from,departs,to,arrives,trip" > C
  for (s = 0; s < n; s++) { print "S" s ",3" > S; run[s] = 1 + r(4) }
  last = 2 * arm + 7
  for (l = 0; l < lines; l++) {
    for (i = 0; i <= last; i++)
      p[i] = i < arm ? 8 + 2 * arm * l + i : i < arm + 8 ? i - arm : 2 * arm * l + i
    for (day = 0; day < days; day++) for (back = 0; back < 2; back++)
      for (t0 = 300 + l % every; t0 < 1400; t0 += every) {
        trip++; t = left = day * 1440 + t0; from = p[back * last]
        for (i = 1; i <= last; i++) {
          to = p[back ? last - i : i]; t += run[to]
          if (i < last && to >= 8 && r(100) < skip) continue
          print "S" from "," T(left) ",S" to "," T(t) ",T" trip > C; from = to; left = ++t
        }
      }
  }
  print "from,start,end,to" > Q
  for (i = 0; i < 2000; i++) {
    t = 360 + r(720); print "S0," T(t) "," T(t + 180) ",S" 8 + r(n - 8) > Q
  }
}
```

    mkdir t
    awk -v lines=20 -v arm=24 -v every=20 -v skip=10 -v days=7 -f trunk.awk     # case 1
    time rail periods t t/periods.csv > /dev/null
    awk -v lines=20 -v arm=24 -v every=20 -v skip=10 -v days=28 -f trunk.awk    # case 2
    time rail period t S0 0:00 672:00 S500 > /dev/null
    awk -v lines=55 -v arm=9 -v every=22 -v skip=20 -v days=1 -f trunk.awk      # case 3
    time rail periods t t/periods.csv > /dev/null

**Right.** Each takes seconds. In case 1, deleting the last six days' trains changes no byte of the
output, and it then takes 4.5 s. For case 3's size, the period ticket (b9a7546) asks for "under ten
seconds", and README.md says "up to about 5 s".

**Seen,** on four cores:

| Case | Timetable | Connections | Time | With `skip=0` |
|-|-|-|-|-|
| 1 | a week, 968 stations | 776,379 | **83 s** | 0.5 s |
| 2 | four weeks, 968 stations | 3,105,022 | **66 to 76 s** | 1.1 s |
| 3 | a day, 998 stations | 119,972 | **11 to 12 s** | 0.5 s |

Case 1 takes 26 s even with `skip=2`. Case 2 is a single period, which takes 0.06 s over a day, 2.9 s
over a week and 14 s over two. With whole-day rows, case 3 takes 42 s.

How much this matters is for the owner to say. SPEC.md speaks of one day's connections, though times
may run to 99999:59:59. Case 3 is one day, but has a very busy trunk, of 5,500 trains. With 2,200, it
meets the ticket.

### For the owner to decide

The eight above still stand, as the code hasn't changed.

9. A trip's name with a no-break space at its end, as pasting can leave, is another trip that prints
   alike. With `A,08:00,B,08:20,Local 1` and such a `B,08:21,C,08:40,Local 1`, and 5 minutes to change
   at B, A to C is "unreachable", with no warning.
10. Batches that are left to the plain methods can be slower than README.md's "3 to 8 s" at the
    regional size too. On 968 stations and 111,000 connections, with one stop in ten passed as
    above, 100,000 queries took 11 to 12 s. With none passed, they took 0.03 s.
11. A file that isn't UTF-8, as when Excel saves `Zürich`, is refused with no line number, even if
    the byte is in a column that's ignored.
12. If connections.csv is overwritten in place during a run, the answers can match neither version,
    with exit 0. That happened in 6 of 3,000 runs. Replacing it by a rename was always safe.
13. `bench` accepts 10,000,000 stations, but 1,000,000 already took 3.3 GB, and none of its ten
    queries was reachable. The largest size wasn't run, as it wouldn't fit in memory here.

### What was tried

- About 8,800 random timetables of 12 to 400 stations, with long stretches of shared track, shuttles,
  circles, hops that take no time, and trips that last for days. Each had a long batch, which printed
  the same as the plain methods, and 100 periods. No check failed.
- Both sides of the long batch's limits: 65,534 useful arrivals, 65,535 trips on a line, 32, 64 and
  1,024 junctions, and 64 ways out of a station.
- Timings on trunks, stars, grids and rings, to and from a hub, with timetables of up to a year.
- 9,000 runs while connections.csv was being replaced, truncated or overwritten. Output appended to
  its own input, a file joined to itself, the wrong kind of file, and a closed standard output.
- Odd folders (`.`, `..`, links, names that aren't UTF-8), and names in other scripts or that look
  like options, times or headings. Lone CRs, UTF-16, and line numbers after blank and multi-line rows.
- That `bench` times whole passes over its queries, so its figures are means, as it says.
