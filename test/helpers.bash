# What the scripts that compare times have in common.

# Runs $PROGRAM with these arguments into `out`, and prints its CPU time, in milliseconds.
cpu_ms() {
  local TIMEFORMAT='%3U %3S' user system
  { time "$PROGRAM" "$@" > out; } 2> took || { cat took >&2; return 1; }
  read -r user system < took
  echo $((10#${user//[.,]/} + 10#${system//[.,]/}))
}

# Sets the variable $1 to a number from $2 to $3. Every run draws the same ones.
drawn=1
draw() {
  drawn=$((drawn * 48271 % 2147483647))
  printf -v "$1" %d $(($2 + drawn % ($3 - $2 + 1)))
}
