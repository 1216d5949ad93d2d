#!/bin/sh
# Writes a day's step tests into a folder, as the load to time the program on:
#
#   sh bench/day.sh tmp/day
#   stet profile OLD NEW --command 'for file in tmp/day/*.csv; do $PROGRAM $file; done'
#
# A second argument is the seed, for another day.
set -eu

mkdir -p "$1"
awk -v folder="$1" -v seed="${2:-1}" '
  # The same numbers in every awk.
  function draw() { seed = seed * 48271 % 2147483647; return seed / 2147483647 }
  function between(low, high) { return low + (high - low) * draw() }
  function normal() { return sqrt(-2 * log(draw())) * cos(6.283185307 * draw()) }

  function record(name, i, rows, interval, lag, delay,    file, gain, nudge, at, k, t, rise) {
    file = sprintf("%s/%s-%02d.csv", folder, name, i)
    gain = between(0.5, 3) * (i % 7 == 3 ? -1 : 1)
    nudge = i % 2 ? 10 : 5
    at = rows / 12
    print "time,valve,temperature" > file
    for (k = 0; k < rows; k++) {
      t = (k - at) * interval - delay
      rise = t > 0 ? gain * nudge * (1 - exp(-t / lag)) : 0
      printf "%g,%d,%.2f\n", k * interval, 40 + (k < at ? 0 : nudge), 80 + rise + 0.05 * normal() > file
    }

    close(file)
  }

  BEGIN {
    for (i = 0; i < 20; i++) record("hour", i, 3600, 1, between(200, 600), between(20, 120))
    for (i = 0; i < 4; i++) record("shift", i, 28800, 1, between(3700, 4300), between(360, 440))
    for (i = 0; i < 2; i++) record("tenths", i, 72000, 0.1, between(850, 950), between(110, 130))
  }
'
