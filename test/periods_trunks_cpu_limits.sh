#!/bin/bash
# Runs periods through the built program, $PROGRAM, on busy trunks whose trains vary their stops.
# Scripts run side by side, so the limits are of CPU time: 10 and 20 seconds on four cores.
set -eu
. "$(dirname "$0")/helpers.bash"

# 998 stations and 120,000 connections.
write_load trunk day lines=55 arm=9 every=22 skip=20 days=1
(ulimit -t 40; "$PROGRAM" periods day day/periods.csv > out)
[ "$(cksum < out)" = '2342881111 83874' ]

write_load trunk week lines=20 arm=24 every=20 skip=10 days=7
(ulimit -t 80; "$PROGRAM" periods week week/periods.csv > out)
[ "$(cksum < out)" = '3584740906 83958' ]
