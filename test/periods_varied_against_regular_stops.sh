#!/bin/bash
# However its trains vary their stops, and however many days it has, a timetable's periods take the
# built program, $PROGRAM, at most a few times as long as with regular stops.
set -eu
. "$(dirname "$0")/helpers.bash"

# Times periods.csv on the timetable whose trains pass $1 percent of their stops.
periods_ms() {
  write_load trunk day "${settings[@]}" skip="$1"
  cpu_ms periods day periods.csv --change-time "$minutes"
}

failed=0
for _ in {1..6}; do
  draw lines 10 50
  draw arm 5 16
  draw every 15 30
  draw skip 2 50
  draw days 1 4
  draw minutes 0 15
  settings=(lines="$lines" arm="$arm" every="$every" days="$days")

  # A row goes from the trunk or a branch to a branch, for up to twelve hours of any day.
  branches=$((2 * lines * arm))
  echo from,start,end,to > periods.csv
  for row in {1..200}; do
    if ((row % 2)); then draw from 0 7; else draw from 8 $((7 + branches / 2)); fi
    draw to $((8 + branches / 2)) $((7 + branches))
    draw start 0 $((24 * days - 1))
    draw hours 0 12
    echo "S$from,$start:00,$((start + hours)):30,S$to" >> periods.csv
  done

  regular=$(periods_ms 0)
  varied=$(periods_ms "$skip")
  expect_within "$varied" 5 "$regular" "${settings[*]} skip=$skip" || failed=1
done

exit $failed
