#!/bin/sh
# Runs periods through the built program, $PROGRAM, on busy trunks whose trains vary their stops.
# Scripts run side by side, so the limits are of CPU time: 10 and 20 seconds on four cores.
set -eu

write() {
  mkdir "$1"
  awk -v dir="$1" -v lines="$2" -v arm="$3" -v every="$4" -v skip="$5" -v days="$6" \
    -f "$(dirname "$0")/trunk.awk"
}

# 998 stations and 120,000 connections.
write day 55 9 22 20 1
(ulimit -t 40; "$PROGRAM" periods day day/periods.csv > out)
[ "$(cksum < out)" = '2342881111 83874' ]

write week 20 24 20 10 7
(ulimit -t 80; "$PROGRAM" periods week week/periods.csv > out)
[ "$(cksum < out)" = '3584740906 83958' ]
