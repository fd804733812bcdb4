# What the other awk programs share. write_load, in ../helpers.bash, runs each of them with this.

# Random numbers that the variable `seed` repeats. `between` includes both ends.
function below(n) { seed = seed * 48271 % 2147483647; return seed % n }
function between(low, high) { return low + below(high - low + 1) }

# The ways to write a time, which is always given in seconds.
function hh_mm_ss(t) { return sprintf("%02d:%02d:%02d", t / 3600, t / 60 % 60, t % 60) }
function hh_mm(t) { return sprintf("%02d:%02d", t / 3600, t / 60 % 60) }
function h_mm(t) { return sprintf("%d:%02d", t / 3600, t / 60 % 60) }
function hh_mm_or_ss(t) { return t % 60 ? hh_mm_ss(t) : hh_mm(t) }
