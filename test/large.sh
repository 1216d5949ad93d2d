#!/bin/sh
# Runs the built program, $PROGRAM, on 28 hours of samples, and checks each row of its report against
# a plain simulation in awk.
set -eu

awk 'BEGIN {
  print "time,valve,temperature"
  for (k = 0; k < 100000; k++) {
    rise = k > 11000 ? 15 * (1 - exp(-(k - 11000) / 8000)) : 0
    printf "%d,%d,%.6f\n", k, (k < 10000 ? 40 : 50), 60 + rise
  }
}' > recording.csv

"$PROGRAM" --noise 0 recording.csv > report
cat report
grep -qF 'Model     gain 1.5 degrees/%, lag 8000 s, delay 1000 s' report

awk '
  # Sets `overshoot`, `settling` and `wear`, for a step of 18.8 degrees and the current style.
  function simulate(gain, lag, delay,    k, y, reading, last, slope, sum, error, wanted, output, push, position) {
    overshoot = settling = wear = 0
    position = 40
    for (k = 0; k < samples; k++) {
      error = 18.8 - y
      if (-error / 0.188 > overshoot) overshoot = -error / 0.188
      if (error > 0.94 || error < -0.94) settling = k + 1
      reading += (y - reading) / (tf[style] + 1)
      error = 18.8 - reading
      slope = (td[style] / 10 * slope + reading - last) / (td[style] / 10 + 1)
      last = reading
      wanted = 40 + kc[style] * (error + (sum + error) / ti[style] - td[style] * slope)
      output = wanted < 0 ? 0 : wanted > 100 ? 100 : wanted
      if (output == wanted) sum += error
      push = output > position ? output - position : position - output
      if (push > 0.5) position = output
      if (push > 0.5 && k >= samples / 2) wear += push * 3600 / (samples / 2)
      history[k] = position - 40
      y += (1 - exp(-1 / lag)) * (gain * (k < delay ? 0 : history[k - delay]) - y)
    }

    if (overshoot > 10) complain("overshoots by " overshoot)
    if (wear > 100) complain("wears the valve by " wear)
  }

  function complain(what) { print style " " what; failed = 1 }

  function expect_settling(expected,    shown) {
    shown = $(NF - 3)
    gsub(/[(,]/, "", shown)
    if (shown + 0 != expected) complain("settles in " expected " samples, not " shown)
    rows++
  }

  function expect_wear(expected) {
    if ($NF != sprintf("%.1f%%/h", expected)) complain("wears the valve by " expected ", not " $NF)
  }

  /^Trial/ { samples = $9 }
  /^(gentle|balanced|fast) +[0-9]/ { kc[$1] = $2; ti[$1] = $3; td[$1] = $4; tf[$1] = $5 }
  /^(gentle|balanced|fast) +on the model/ {
    style = $1
    simulate(1.5, 8000, 1000)
    expect_settling(settling)
    expect_wear(wear)
  }

  /at worst/ {
    longest = most = 0
    for (i = 0; i < 8; i++) {
      simulate(i % 2 ? 1.8 : 1.5, i % 4 >= 2 ? 9600 : 8000, i >= 4 ? 1200 : 1000)
      if (settling > longest) longest = settling
      if (wear > most) most = wear
    }

    expect_settling(longest)
    expect_wear(most)
  }

  END { exit failed || rows != 6 }
' report
