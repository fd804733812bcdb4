#!/bin/bash
# Whatever a timetable's shape, a long batch through the built program, $PROGRAM, prints what the
# plain methods would, and doesn't take much longer than they do.
set -eu

# Answers the queries into the file $1, and prints the CPU time that it took, in milliseconds.
cpu_ms() {
  local TIMEFORMAT='%3U %3S' user system
  { time "$PROGRAM" batch day day/queries.csv > "$1"; } 2> took || { cat took >&2; return 1; }
  read -r user system < took
  echo $((10#${user//[.,]/} + 10#${system//[.,]/}))
}

mkdir day
failed=0
for seed in {1..16}; do
  awk -v dir=day -v seed="$seed" -f "$(dirname "$0")/shapes.awk"
  long=$(cpu_ms long.out)

  # An instant change, even one that nobody can reach, leaves a batch to the plain methods.
  printf 'Y,0\nZ,0\n' >> day/stations.csv
  echo 'Y,0:00,Z,0:00,instant' >> day/connections.csv
  plain=$(cpu_ms plain.out)

  cmp long.out plain.out
  if ((long > 3 * plain + 500)); then
    echo "seed $seed: $long ms, where the plain methods take $plain ms"
    failed=1
  fi
done

exit $failed
