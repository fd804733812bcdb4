# Writes lines that share a trunk of eight stations into the folder `dir`, with 2,000 three-hour
# periods that start on the trunk on the first day:
#
#     write_load trunk day lines=20 arm=24 every=20 skip=10 days=7
#
# Each line has `arm` stations at either end, and a train each way every `every` minutes. A train
# passes `skip` percent of the stops that aren't on the trunk.

function add_trip(t, is_back,  left, from, to, i) {
  trip++
  left = t
  from = path[is_back * last]
  for (i = 1; i <= last; i++) {
    to = path[is_back ? last - i : i]
    t += run[to]
    if (i < last && to >= 8 && below(100) < skip) continue
    print "S" from "," hh_mm(left * 60) ",S" to "," hh_mm(t * 60) ",T" trip \
      > (dir "/connections.csv")
    from = to
    left = ++t
  }
}

BEGIN {
  seed = 1
  stations = 8 + lines * 2 * arm
  print "station,transfer_minutes" > (dir "/stations.csv")
  for (s = 0; s < stations; s++) {
    print "S" s ",3" > (dir "/stations.csv")
    run[s] = 1 + below(4)
  }

  print "from,departs,to,arrives,trip" > (dir "/connections.csv")
  last = 2 * arm + 7
  for (line = 0; line < lines; line++) {
    for (i = 0; i <= last; i++) {
      path[i] = i < arm ? 8 + 2 * arm * line + i : i < arm + 8 ? i - arm : 2 * arm * line + i
    }
    for (day = 0; day < days; day++) for (is_back = 0; is_back < 2; is_back++) {
      for (t = 300 + line % every; t < 1400; t += every) add_trip(day * 1440 + t, is_back)
    }
  }

  print "from,start,end,to" > (dir "/periods.csv")
  for (i = 0; i < 2000; i++) {
    t = 360 + below(720)
    print "S0," hh_mm(t * 60) "," hh_mm((t + 180) * 60) ",S" 8 + below(stations - 8) \
      > (dir "/periods.csv")
  }
}
