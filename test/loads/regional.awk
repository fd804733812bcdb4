# Writes a regional timetable and a batch of queries into the folder `dir`:
#
#     write_load regional day
#
# It has 70 junctions, about 1,000 stations and about 120,000 connections. With `tangled=1`,
# local lines share tracks, expresses also call between junctions, trains run to the second and not
# quite regularly, and the rows are shuffled.

function add_station(least, most,  base) {
  do base = heads[between(1, 16)] tails[between(1, 12)] sides[between(1, 10)]; while (base in taken)
  taken[base] = 1
  name[stations] = base
  print base "," between(least, most) > (dir "/stations.csv")
  return stations++
}

function add_track(a, b,  n, i) {
  n = between(5, 11)
  for (i = 1; i <= n; i++) stop[a, b, i] = stop[b, a, n + 1 - i] = add_station(1, 4)
  stop[a, b, n + 1] = b
  stop[b, a, n + 1] = a
  for (i = 1; i <= n + 1; i++) run[a, b, i] = run[b, a, n + 2 - i] = between(2, 5) * 60
  hops[a, b] = hops[b, a] = n + 1
  neighbor[a, degree[a]++] = b
  neighbor[b, degree[b]++] = a
}

# Follows up to `most` tracks from junction a, and runs trains both ways along them.
function add_line(a, most, is_express, is_shared,  n, tracks, seen, turn, first, b, i, t, headway) {
  calls[n = 0] = a
  for (tracks = 0; tracks < most; tracks++) {
    seen[a] = 1
    first = below(degree[a])
    for (turn = 0; turn < degree[a]; turn++) {
      b = neighbor[a, (first + turn) % degree[a]]
      if (!(b in seen) && (is_shared || !((a, b) in served))) break
    }
    if (turn == degree[a]) break
    served[a, b] = served[b, a] = 1
    for (i = 1; i <= hops[a, b]; i++) {
      t += run[a, b, i]
      if (is_express && i < hops[a, b] && !(tangled && i == 4)) continue
      calls[++n] = stop[a, b, i]
      runs[n] = is_express ? int(t / 80) * 60 : t
      t = 0
    }
    a = b
  }
  if (n == 0) return 0
  headway = headways[between(1, 4)] * 60
  if (tangled && !is_express && headway < 1800) headway *= 2
  lines++
  add_trips((is_express ? "RE" : "RB") lines, n, headway, 0)
  add_trips((is_express ? "RE" : "RB") lines, n, headway, 1)
  return 1
}

function add_trips(line, n, headway, is_back,  start, t, i, from, to, took, trip) {
  for (start = 5 * 3600 + below(headway / 60) * 60; start < 24 * 3600; start += headway) {
    trip = line "-" (1000 + trips++)
    t = start
    for (i = 1; i <= n; i++) {
      from = calls[is_back ? n + 1 - i : i - 1]
      to = calls[is_back ? n - i : i]
      took = runs[is_back ? n + 1 - i : i] + (tangled ? below(30) : 0)
      rows[row_count++] = name[from] "," hh_mm_or_ss(t) "," \
        name[to] "," hh_mm_or_ss(t + took) "," trip
      t += took + 60
    }
  }
}

BEGIN {
  if (!seed) seed = 1
  if (queries == "") queries = 100000
  split("Ash Brook Carl Dun Elm Fen Glen Hart Ives Kings Lang Mill Nor Oak Pen Red", heads, " ")
  split("by ford ton wick stead ham bridge field bury worth gate combe", tails, " ")
  split(", North, South, East, West, Road, Cross, Park, Central, Halt", sides, ",")
  split("15 20 30 60", headways, " ")

  print "station,transfer_minutes" > (dir "/stations.csv")
  stations = 0
  for (j = 0; j < 70; j++) add_station(3, 7)
  for (j = 0; j < 70; j++) {
    if (j % 10 < 9) add_track(j, j + 1)
    if (j < 60 && (j % 10 == 0 || below(8))) add_track(j, j + 10)
  }

  for (j = 0; j < 70; j++) while (add_line(j, between(2, 4), 0, 0)) {}
  if (tangled) for (i = 0; i < 12; i++) add_line(below(70), 3, 0, 1)
  for (i = 0; i < 24; i++) add_line(below(70), between(5, 9), 1, 1)

  print "from,departs,to,arrives,trip" > (dir "/connections.csv")
  for (i = 0; i < row_count; i++) {
    j = tangled ? between(i, row_count - 1) : i
    print rows[j] > (dir "/connections.csv")
    rows[j] = rows[i]
  }

  print "from,time,to" > (dir "/queries.csv")
  for (i = 0; i < queries; i++) {
    start = hh_mm_or_ss(between(6 * 60, 20 * 60) * 60)
    print name[below(stations)] "," start "," name[below(stations)] > (dir "/queries.csv")
  }
}
