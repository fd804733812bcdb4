# What the scripts have in common.

loads=$(dirname "${BASH_SOURCE[0]}")/loads

# Writes the files of loads/$1.awk into the folder $2. The rest are its settings, as NAME=VALUE.
write_load() {
  local settings=(-v "dir=$2") setting
  for setting in "${@:3}"; do settings+=(-v "$setting"); done
  mkdir -p "$2"
  awk "${settings[@]}" -f "$loads/common.awk" -f "$loads/$1.awk"
}

# Runs $PROGRAM with these arguments into `out`, and prints its CPU time, in milliseconds.
cpu_ms() {
  local TIMEFORMAT='%3U %3S' user system
  { time "$PROGRAM" "$@" > out; } 2> took || { cat took >&2; return 1; }
  read -r user system < took
  echo $((10#${user//[.,]/} + 10#${system//[.,]/}))
}

# A run of a few milliseconds can take many times as long on a busy machine, so every comparison
# allows this much more. The slowdowns that the scripts look for cost whole seconds.
noise_ms=500

# Fails, and says so, if $1 ms is more than $2 times the baseline of $3 ms. $4 says what was timed.
expect_within() {
  if (($1 > $2 * $3 + noise_ms)); then
    echo "$4: $1 ms, which is more than $2 times the baseline's $3 ms"
    return 1
  fi
}

# Sets the variable $1 to a number from $2 to $3. Every run draws the same ones.
drawn=1
draw() {
  drawn=$((drawn * 48271 % 2147483647))
  printf -v "$1" %d $(($2 + drawn % ($3 - $2 + 1)))
}
