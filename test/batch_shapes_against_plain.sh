#!/bin/bash
# Whatever a timetable's shape, a long batch through the built program, $PROGRAM, prints what the
# plain methods would, and doesn't take much longer than they do.
set -eu
. "$(dirname "$0")/helpers.bash"

failed=0
for seed in {1..16}; do
  write_load shapes day seed="$seed"
  long=$(cpu_ms batch day day/queries.csv)
  mv out long.out

  # An instant change, even one that nobody can reach, leaves a batch to the plain methods.
  printf 'Y,0\nZ,0\n' >> day/stations.csv
  echo 'Y,0:00,Z,0:00,instant' >> day/connections.csv
  plain=$(cpu_ms batch day day/queries.csv)

  cmp long.out out
  expect_within "$long" 3 "$plain" "seed=$seed as a long batch" || failed=1
done

exit $failed
