# Writes a chain of 2,000 lines, with two million connections, into the folder `dir`:
#
#     write_load chain day
#
# Each line has 10 hops of 2 minutes and a train every 10 minutes, and starts 30 minutes after the
# one before it. A change takes 5 minutes, so a rider just misses one train at every junction, and
# takes 30 minutes for each line.
BEGIN {
  print "station,transfer_minutes" > (dir "/stations.csv")
  for (s = 0; s <= 20000; s++) print "S" s ",5" > (dir "/stations.csv")

  print "from,departs,to,arrives,trip" > (dir "/connections.csv")
  for (line = 0; line < 2000; line++) for (train = 0; train < 100; train++) {
    for (hop = 9; hop >= 0; hop--) {
      s = line * 10 + hop
      t = (line * 30 + train * 10 + hop * 2) * 60
      print "S" s "," h_mm(t) ",S" s + 1 "," h_mm(t + 120) ",L" line "-" train \
        > (dir "/connections.csv")
    }
  }
}
