#!/bin/bash
# Runs each command of the built program, $PROGRAM, on two million connections.
set -eu
. "$(dirname "$0")/helpers.bash"

write_load chain chain

# The second train, 1,999 lines of 30 minutes and one of 20 make exactly 1,000 hours.
"$PROGRAM" route chain S0 0:01 S20000 > out
[ "$(head -n 1 out)" = 'S0 at 00:01 to S20000: arrives 1000:00 by both methods' ]
[ "$(grep -c '10 min to change (minimum 5 min)' out)" = 1999 ]

awk 'BEGIN {
  print "from,time,to"
  for (i = 1; i <= 100; i++) print "S0,0:00,S" i * 200 "\nS" i * 200 ",0:00,S0"
}' > queries.csv
"$PROGRAM" batch chain queries.csv > out
[ "$(grep -c arrives out)" = 100 ]
[ "$(grep -c unreachable out)" = 100 ]

# A batch this long is scanned all together, and must give the same answers.
{ cat queries.csv; tail -n +2 queries.csv; } > twice.csv
"$PROGRAM" batch chain twice.csv > together
cat out out | cmp - together

# Each of the first line's 100 trains starts a journey along the whole chain.
"$PROGRAM" period chain S0 0:00 99999:59:59 S20000 > out
[ "$(grep -c ', 999 h 50 min, 1999 changes$' out)" = 100 ]
[ "$(grep -c ' -> ' out)" = 200000 ]

printf 'from,start,end,to\nS0,0:00,16:30,S20000\nS20000,0:00,99999:00,S0\n' > periods.csv
"$PROGRAM" periods chain periods.csv | tail -n +2 > out
printf 'S0,00:00,16:30,S20000,100,999:50,999:50,00:10,1999\nS20000,00:00,99999:00,S0,0,,,,\n' \
  | cmp - out

# A rider who needs just over 10 minutes misses two trains at every junction, and so falls a train
# behind on each line. Only the first 100 lines are in reach.
"$PROGRAM" route chain S0 0:00 S1000 --change-time 10.001 > out
[ "$(head -n 1 out)" = 'S0 at 00:00 to S1000: arrives 66:20 by both methods' ]
[ "$(grep -c '20 min to change (minimum 10 min 1 s)' out)" = 99 ]
"$PROGRAM" batch chain twice.csv --change-time 10.001 > out
[ "$(grep -c arrives out)" = 10 ]

# With the longest change time, nobody changes. With exactly 10 minutes, nobody is held up.
"$PROGRAM" batch chain twice.csv --change-time 5999999.983 > out
[ "$(grep -c unreachable out)" = 400 ]
"$PROGRAM" period chain S0 0:00 99999:59:59 S20000 --change-time 10 > out
[ "$(grep -c ', 999 h 50 min, 1999 changes$' out)" = 100 ]
"$PROGRAM" periods chain periods.csv --change-time 10.001 | tail -n +2 > out
printf 'S0,00:00,16:30,S20000,0,,,,\nS20000,00:00,99999:00,S0,0,,,,\n' | cmp - out

"$PROGRAM" bench chain --stations 25000 --queries 20 > out
grep -Eq '^chain +20,001 +2,000,000 +[0-9]+/20 +[0-9.]+ us +[0-9.]+ us' out
grep -Eq '^generated +25,000 +[0-9,]+ +[0-9]+/20 +[0-9.]+ us +[0-9.]+ us' out

# A broken trip is traced to its rows, even in a pipe, which can't be read twice.
echo 'S1,99:00,S2,99:02,L0-0' >> chain/connections.csv
mkdir piped
cp chain/stations.csv piped
mkfifo piped/connections.csv
timeout 120 dd if=chain/connections.csv of=piped/connections.csv bs=64k 2> /dev/null &
for folder in chain piped; do
  code=0
  "$PROGRAM" route $folder S0 0:00 S1 2> err || code=$?
  [ "$code" = 2 ]
  echo "rail: $folder/connections.csv: line 2000002: trip \"L0-0\" leaves S1 at 99:00, but its" \
    "previous connection, on line 2, reaches S10 at 00:20 (after midnight, write 24:10)" | cmp - err
done
