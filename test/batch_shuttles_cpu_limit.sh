#!/bin/bash
# Runs a long batch through the built program, $PROGRAM, on two shuttles that each keep one trip
# name all day. It needs under a second of CPU time.
set -eu
. "$(dirname "$0")/helpers.bash"

write_load shuttles day
(ulimit -t 5; "$PROGRAM" batch day day/queries.csv > out)
[ "$(grep -c '^S0 at \(..:..\) to S1: arrives \1:40 by both methods$' out)" = 100000 ]
