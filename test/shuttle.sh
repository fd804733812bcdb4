#!/bin/sh
# Runs a long batch through the built program, $PROGRAM, on two shuttles that each keep one trip
# name all day. It needs under a second of CPU time.
set -eu

mkdir day
printf 'station,transfer_minutes\nS0,1\nS1,1\n' > day/stations.csv
awk 'function time(m) { return sprintf("%d:%02d", m / 60, m % 60) }
BEGIN {
  print "from,departs,to,arrives,trip" > "day/connections.csv"
  for (train = 0; train < 2; train++) for (m = 0; m < 800; m++) {
    from = (train + m) % 2
    print "S" from "," time(m) ",S" 1 - from "," time(m) ":40,T" train > "day/connections.csv"
  }

  print "from,time,to" > "queries.csv"
  for (i = 0; i < 100000; i++) print "S0," time(i % 800) ",S1" > "queries.csv"
}'

(ulimit -t 5; "$PROGRAM" batch day queries.csv > out)
[ "$(grep -c '^S0 at \(..:..\) to S1: arrives \1:40 by both methods$' out)" = 100000 ]
