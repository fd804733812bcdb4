#!/bin/bash
# Where two services share long lines, a long batch through the built program, $PROGRAM, takes about
# as long with any change time up to an hour as with none.
set -eu
. "$(dirname "$0")/helpers.bash"

failed=0
for seed in {1..4}; do
  draw stride 10 16
  draw every 20 40
  draw behind 6 $((every - 6))
  draw vary 30 70
  settings=(seed="$seed" stride="$stride" every="$every" behind="$behind" vary="$vary")
  write_load grid day "${settings[@]}"
  without=$(cpu_ms batch day day/queries.csv)

  # The hardest are those that just miss a train, or just make it. The last may be any.
  draw any 0 59
  for minutes in "$behind" $((every - behind)) "$any.5"; do
    with=$(cpu_ms batch day day/queries.csv --change-time "$minutes")
    expect_within "$with" 3 "$without" "${settings[*]} with --change-time $minutes" || failed=1
  done
done

exit $failed
