#!/bin/bash
# With a change time, 100,000 queries through the built program, $PROGRAM, take about as long as
# without. The checksums are of what the plain methods print if stations.csv is edited by hand.
set -eu
. "$(dirname "$0")/helpers.bash"

check() {
  without=$(cpu_ms batch "$1" "$1/queries.csv")
  with=$(cpu_ms batch "$1" "$1/queries.csv" --change-time "$2")
  [ "$(cksum < out)" = "$3" ]
  expect_within "$with" 3 "$without" "$1 with --change-time $2"
}

write_load regional regular
write_load regional tangled tangled=1
check regular 10 '2428981049 40766628'
check tangled 10 '1082948598 44625822'

# With these, the scan has to remember most of the day's connections at once.
check regular 1200 '3041479495 7039416'
check tangled 600 '865163413 9148024'

# Here the train behind comes within reach at almost any stop, for these change times.
write_load grid grid seed=1 stride=11 every=20 behind=9 vary=60
check grid 10 '839272844 22086184'
check grid 15 '3233922169 21764855'
check grid 30 '1779751920 21406744'
