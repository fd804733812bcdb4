# Writes a small timetable of an unusual shape, and 50,000 queries, into the folder `dir`:
#
#     write_load shapes day seed=1
#
# One service has most of the hops, and a few feeders meet it. Its trains go back and forth, round a
# circle, anywhere, or in and out of a hub, and may each keep one trip name all day.

function add_hop(from, at, to, trip) {
  print "S" from "," hh_mm_ss(at) ",S" to "," hh_mm_ss(at + 40) "," trip \
    > (dir "/connections.csv")
}

# Where the service makes its call number i.
function stop(i,  lap) {
  lap = 2 * (size - 1)
  if (shape == "shuttle") return i % lap < size ? i % lap : lap - i % lap
  if (shape == "circle") return i % size
  if (shape == "hub") return i % 2 ? between(1, size - 1) : 0
  return below(size)
}

BEGIN {
  split("shuttle circle hub anywhere", shapes, " ")
  shape = shapes[1 + seed % 4]
  seed = seed * 7919 + 1
  size = between(2, 4)
  hops = between(300, 600)
  trains = between(2, 3)
  hops_per_trip = below(4) ? hops : between(1, 20)
  feeders = between(0, 2)
  depot = size + feeders

  print "station,transfer_minutes" > (dir "/stations.csv")
  for (s = 0; s <= depot; s++) print "S" s "," between(1, 2) > (dir "/stations.csv")

  print "from,departs,to,arrives,trip" > (dir "/connections.csv")
  for (train = 0; train < trains; train++) {
    from = stop(train)
    for (i = 1; i <= hops; i++) {
      to = i == hops && below(2) ? depot : stop(train + i)
      add_hop(from, i * 60 + train * 7, to, "T" train "-" int((i - 1) / hops_per_trip))
      from = to
    }
  }

  for (s = size; s < depot; s++) for (t = 0; t < hops * 60; t += 900) {
    add_hop(s, t, s % size, "in" s "-" t)
    add_hop(s % size, t, s, "out" s "-" t)
  }

  print "from,time,to" > (dir "/queries.csv")
  for (i = 0; i < 50000; i++) {
    print "S" below(depot) "," hh_mm_ss(below(hops * 60)) ",S" below(depot + 1) \
      > (dir "/queries.csv")
  }
}
