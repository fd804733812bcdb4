#!/bin/bash
# Runs 100,000 queries on each of two regional timetables through the built program, $PROGRAM.
# The checksums are of what the plain methods print, one query at a time, so they pin every leg.
set -eu
. "$(dirname "$0")/helpers.bash"

check() {
  write_load regional "$1" tangled="$2"
  "$PROGRAM" batch "$1" "$1/queries.csv" > out
  [ "$(cksum < out)" = "$3" ]
}

check regular 0 '2631775059 42176217'
check tangled 1 '4251373564 47343954'
