#!/bin/sh
# Tests the output and exit codes of the built program, $PROGRAM. It runs in an empty folder.
set -eu

mkdir day
printf 'station,transfer_minutes\nWest End,0\nMid,2\nEast,0\n' > day/stations.csv
cat > day/connections.csv <<END
from,departs,to,arrives,trip
West End,08:00,Mid,08:10,A
Mid,08:11:59,East,08:20,B
Mid,08:12,East,08:25,C
END

cat > expected <<END
West End at 08:00 to East: arrives 08:25 by both methods
  08:00 West End -> 08:10 Mid on A
        2 min to change (minimum 2 min)
  08:12 Mid -> 08:25 East on C
END
"$PROGRAM" route day 'West End' 08:00 East > out
diff expected out

code=0
"$PROGRAM" route day Nowhere 08:00 East 2> err || code=$?
[ "$code" = 2 ]
grep -q 'unknown station "Nowhere"' err

"$PROGRAM" --help | grep -q usage
