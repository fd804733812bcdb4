# Writes two shuttles that each keep one trip name all day, and 100,000 queries, into the folder
# `dir`:
#
#     write_load shuttles day
#
# A train leaves each of the two stations every minute, and takes 40 seconds.
BEGIN {
  print "station,transfer_minutes\nS0,1\nS1,1" > (dir "/stations.csv")

  print "from,departs,to,arrives,trip" > (dir "/connections.csv")
  for (train = 0; train < 2; train++) for (minute = 0; minute < 800; minute++) {
    from = (train + minute) % 2
    departs = h_mm(minute * 60)
    print "S" from "," departs ",S" 1 - from "," departs ":40,T" train > (dir "/connections.csv")
  }

  print "from,time,to" > (dir "/queries.csv")
  for (i = 0; i < 100000; i++) print "S0," h_mm(i % 800 * 60) ",S1" > (dir "/queries.csv")
}
