# Writes lines that share a trunk of eight stations into the folder `dir`, with 2,000 three-hour
# periods that start on the trunk on the first day:
#
#     awk -v dir=day -v lines=20 -v arm=24 -v every=20 -v skip=10 -v days=7 -f test/trunk.awk
#
# Each line has `arm` stations at either end, and a train each way every `every` minutes. A train
# passes `skip` percent of the stops that aren't on the trunk.
function below(n) { seed = seed * 48271 % 2147483647; return seed % n }
function time(m) { return sprintf("%02d:%02d", m / 60, m % 60) }

function add_trip(t, is_back,  left, from, to, i) {
  trip++
  left = t
  from = path[is_back * last]
  for (i = 1; i <= last; i++) {
    to = path[is_back ? last - i : i]
    t += run[to]
    if (i < last && to >= 8 && below(100) < skip) continue
    print "S" from "," time(left) ",S" to "," time(t) ",T" trip > (dir "/connections.csv")
    from = to
    left = ++t
  }
}

BEGIN {
  seed = 1
  stations = 8 + lines * 2 * arm
  print "station,transfer_minutes" > (dir "/stations.csv")
  for (s = 0; s < stations; s++) {
    print "S" s ",3" > (dir "/stations.csv")
    run[s] = 1 + below(4)
  }

  print "from,departs,to,arrives,trip" > (dir "/connections.csv")
  last = 2 * arm + 7
  for (line = 0; line < lines; line++) {
    for (i = 0; i <= last; i++) {
      path[i] = i < arm ? 8 + 2 * arm * line + i : i < arm + 8 ? i - arm : 2 * arm * line + i
    }
    for (day = 0; day < days; day++) for (is_back = 0; is_back < 2; is_back++) {
      for (t = 300 + line % every; t < 1400; t += every) add_trip(day * 1440 + t, is_back)
    }
  }

  print "from,start,end,to" > (dir "/periods.csv")
  for (i = 0; i < 2000; i++) {
    t = 360 + below(720)
    print "S0," time(t) "," time(t + 180) ",S" 8 + below(stations - 8) > (dir "/periods.csv")
  }
}
