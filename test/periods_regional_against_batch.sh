#!/bin/bash
# Runs 2,000 three-hour periods on two regional timetables through the built program, $PROGRAM.
set -eu
. "$(dirname "$0")/helpers.bash"

answer() {
  write_load regional "$1" tangled="$2" queries=2100
  awk -F, 'NR == 1 { print "from,start,end,to" }
    NR > 1 && $1 != $3 && rows++ < 2000 {
      split($2, start, ":")
      print $1 "," $2 "," sprintf("%02d:%s", start[1] + 3, start[2]) "," $3
    }' "$1/queries.csv" > "$1/periods.csv"
  timeout 10 "$PROGRAM" periods "$1" "$1/periods.csv" > "$1/out"
  [ "$(wc -l < "$1/out")" -eq 2001 ]
}

answer regular 0
answer tangled 1

# The regular trains run to the minute, so a batch can ask for every minute of each period. A
# worthwhile journey leaves whenever starting a minute later would arrive later, or not at all.
functions="$(< "$loads/common.awk")"'
  function seconds(text,  part) { split(text, part, ":"); return part[1] * 3600 + part[2] * 60 }'
awk -F, "$functions"'
  NR == 1 { print "from,time,to"; next }
  { for (i = 0; i <= 181; i++) print $1 "," hh_mm(seconds($2) + i * 60) "," $4 }
' regular/periods.csv > minutes.csv
"$PROGRAM" batch regular minutes.csv | awk '/^[^ ]/ { print $(NF - 3) }' > arrivals
awk -F, "$functions"'
  NR > 1 {
    for (i = 0; i <= 181; i++) getline arrival[i] < "arrivals"
    count = slowest = gap = previous = 0
    for (i = 0; i <= 180; i++) {
      if (arrival[i] == arrival[i + 1]) continue
      departs = i * 60
      took = seconds(arrival[i]) - seconds($2) - departs
      if (!count++ || took < fastest) fastest = took
      if (took > slowest) slowest = took
      if (departs - previous > gap) gap = departs - previous
      previous = departs
    }
    if (180 * 60 - previous > gap) gap = 180 * 60 - previous
    print $0 "," count "," (count ? hh_mm(fastest) "," hh_mm(slowest) "," hh_mm(gap) : ",,")
  }' regular/periods.csv > expected
tail -n +2 regular/out | cut -d, -f1-8 | cmp - expected

# Empty hours cost nothing: these periods run on for eleven years after the last train.
awk -F, -v OFS=, 'NR > 1 { $2 = "21:00"; $3 = "99999:59:59" } 1' regular/periods.csv > long.csv
timeout 10 "$PROGRAM" periods regular long.csv > out
[ "$(wc -l < out)" -eq 2001 ]
