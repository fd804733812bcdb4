#!/bin/sh
# Runs 2,000 three-hour periods on two regional timetables through the built program, $PROGRAM.
set -eu

answer() {
  mkdir "$1"
  awk -v dir="$1" -v tangled="$2" -v queries=2100 -f "$(dirname "$0")/regional.awk"
  awk -F, 'NR == 1 { print "from,start,end,to" }
    NR > 1 && $1 != $3 && rows++ < 2000 {
      split($2, start, ":")
      print $1 "," $2 "," sprintf("%02d:%s", start[1] + 3, start[2]) "," $3
    }' "$1/queries.csv" > "$1/periods.csv"
  timeout 10 "$PROGRAM" periods "$1" "$1/periods.csv" > "$1/out"
  [ "$(wc -l < "$1/out")" -eq 2001 ]
}

answer regular 0
answer tangled 1

# The regular trains run to the minute, so a batch can ask for every minute of each period. A
# worthwhile journey leaves whenever starting a minute later would arrive later, or not at all.
functions='
  function minutes(text,  parts) { split(text, parts, ":"); return parts[1] * 60 + parts[2] }
  function time(m) { return sprintf("%02d:%02d", m / 60, m % 60) }'
awk -F, "$functions"'
  NR == 1 { print "from,time,to"; next }
  { for (i = 0; i <= 181; i++) print $1 "," time(minutes($2) + i) "," $4 }
' regular/periods.csv > minutes.csv
"$PROGRAM" batch regular minutes.csv | awk '/^[^ ]/ { print $(NF - 3) }' > arrivals
awk -F, "$functions"'
  NR > 1 {
    for (i = 0; i <= 181; i++) getline arrival[i] < "arrivals"
    count = slowest = gap = previous = 0
    for (i = 0; i <= 180; i++) {
      if (arrival[i] == arrival[i + 1]) continue
      took = minutes(arrival[i]) - minutes($2) - i
      if (!count++ || took < fastest) fastest = took
      if (took > slowest) slowest = took
      if (i - previous > gap) gap = i - previous
      previous = i
    }
    if (180 - previous > gap) gap = 180 - previous
    print $0 "," count "," (count ? time(fastest) "," time(slowest) "," time(gap) : ",,")
  }' regular/periods.csv > expected
tail -n +2 regular/out | cut -d, -f1-8 | cmp - expected

# Empty hours cost nothing: these periods run on for eleven years after the last train.
awk -F, -v OFS=, 'NR > 1 { $2 = "21:00"; $3 = "99999:59:59" } 1' regular/periods.csv > long.csv
timeout 10 "$PROGRAM" periods regular long.csv > out
[ "$(wc -l < out)" -eq 2001 ]
