# Writes a grid of 20 lines that cross at 100 junctions, and 100,000 queries, into the folder `dir`:
#
#     write_load grid day seed=1 stride=11 every=20 behind=9 vary=60
#
# A line has a junction every `stride` stops. A full-length service runs each way every `every`
# minutes, and one that ends a junction sooner follows it `behind` minutes later. Each hop's running
# time varies by up to `vary` seconds.

function add_trip(t, is_back, hops,  i, from, to, arrives) {
  trip++
  for (i = 0; i < hops; i++) {
    from = is_back ? last - i : i
    to = is_back ? from - 1 : from + 1
    arrives = t + run[is_back ? to : from] + below(vary + 1)
    print "S" path[from] "," hh_mm_ss(t) ",S" path[to] "," hh_mm_ss(arrives) ",T" trip \
      > (dir "/connections.csv")
    t = arrives + 60
  }
}

BEGIN {
  print "station,transfer_minutes" > (dir "/stations.csv")
  for (stations = 0; stations < 100; stations++) print "S" stations ",3" > (dir "/stations.csv")

  print "from,departs,to,arrives,trip" > (dir "/connections.csv")
  last = 9 * stride
  for (line = 0; line < 20; line++) {
    for (i = 0; i <= last; i++) {
      if (i % stride) print "S" (path[i] = stations++) ",2" > (dir "/stations.csv")
      else path[i] = line < 10 ? line * 10 + i / stride : i / stride * 10 + line - 10
      run[i] = 120 + 60 * below(4)
    }
    for (is_back = 0; is_back < 2; is_back++) for (is_short = 0; is_short < 2; is_short++) {
      for (t = (300 + line + is_short * behind) * 60; t < 23 * 3600; t += every * 60) {
        add_trip(t, is_back, last - is_short * stride)
      }
    }
  }

  print "from,time,to" > (dir "/queries.csv")
  for (i = 0; i < 100000; i++) {
    origin = below(stations)
    start = hh_mm_ss((360 + below(840)) * 60)
    print "S" origin "," start ",S" below(stations) > (dir "/queries.csv")
  }
}
