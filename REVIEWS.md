# Reviews

## 2027-01-07, at f9e65fc
Four bugs, none in the sweep or in `--decimals`.

**Tried:** 2,500 random processes with random options, checked against the known process and a
separately written simulation with the same noise. No panic or bad fit. All 6,210 recommendations
kept their limits, and the figures agreed, but for the last digits of two runs that one rounding
error changes by as much. Also the edges of the options, odd CSV, a file cut short or given twice,
glitches, valves near their limits, long quiet stretches, responses that don't fit the model, other
and longer noise, and a million samples.

The inputs below come from this shell function, which takes the start and end times, the valve and
the rise in temperature:

```sh
rec() { awk -v from=$1 -v to=$2 "BEGIN { print \"time,valve,temperature\"
  for (t = from; t < to; t++) printf \"%d,%g,%.2f\\n\", t, $3, 80 + ($4) + 0.07 * sin(t * t) }"; }
```

### Bugs
**1. A long quiet stretch gets settings for a response that's otherwise refused.**

```sh
rec -3600 300 't < 0 ? 40 : 50' 't < 0 ? 0 : 10 - 10 * exp(-t / 5) + t / 60' | ./looptune -
rec -3600 300 't < 0 ? 40 : 50' 't < 0 ? 0 : 10 * sin(t / 120)' | ./looptune -
rec -100 1900 't < 0 ? 40 : 50' 't < 10 ? 0 : 15 - 15 * exp((10 - t) / 100) * cos((t - 10) / 25)' | ./looptune -
```

- Input: the logger ran for an hour before the nudge. In the first, the temperature is still climbing
  a degree a minute at the end. In the second, it rises by 10 degrees, and has fallen back to 6 and is
  still falling. In the third, it swings about 45% past its final value, and is then recorded at rest.
- Right: exit 1, no clear response (SPEC.md, and rule 3). The first two never level off. All three are
  refused as wandering with less of the quiet part (from -600, or to 900), which says nothing about
  the response.
- Got: exit 0 and three settings, with no warning. The lags are 12.76 s, 47.17 s and 9.003 s.

**2. After an earlier trim of 0.1%, a test that has barely begun gets settings.**

```sh
trim='(t < -3500 ? 0 : 1 - exp(-(t + 3500) / 340))'
rise='(t < 0 ? 0 : 1 - (300 * exp(-t / 300) - 40 * exp(-t / 40)) / 260)'
rec -3600 30 't < -3500 ? 40 : t < 0 ? 40.1 : 50' "0.15 * $trim + 14.85 * $rise" | ./looptune -
```

- Input: a process with lags of 300 s and 40 s. The valve goes from 40% to 40.1%, and an hour later
  to 50%. The recording stops 30 s after that, with 3% of the rise done.
- Right: exit 1, as it is without the trim ("hadn't leveled off"). By README.md's rule the trim is
  the nudge, but neither move has a clear response: the trim's is 0.15 degrees, only 3 times the
  noise, and the other hasn't leveled off.
- Got: exit 0 with no warning, a lag of 404 s and a delay of 15 s. Recorded to 2000, they're 308.6 s
  and 35 s, and fast has half the gain. The fast setting shows an overshoot of 4.1% at worst, and
  overshoots the real process by 15%.

**3. The default setpoint change can be one that no setting could pass.**

```sh
rec -50 600 't < 0 ? 81 : 92' 't < 10 ? 0 : 22 - 22 * exp((10 - t) / 100)' | ./looptune --stiction 0.8 -
```

- Right: settings for the nudge's own 22 degrees, of which 5,698 pass. README.md says that a move of
  25 stictions is only used if it's within reach, and this one needs the valve at 101%.
- Got: a change of 40 degrees, and exit 1 with "no setting passed. A larger --step ...". But
  `--step 41` is refused as out of reach. A stiction of 0.79 or 0.81 gets settings, so the range is
  narrow, but round numbers hit it. So does a start of 88% with `--band 4`.

**4. Two ignored columns with the same name stop the file from being read.**

```sh
sed '1s/$/,unit,unit/; 2,$s/$/,%,C/' examples/oven.csv | ./looptune -
```

- Right: the oven's usual report, since NOTES.md says that other columns are ignored. A logger may
  well write a unit or a status beside each value.
- Got: exit 2, "two columns have the same name, on line 1". So do two different names in Latin-1
  that only differ in an accented letter, such as `é` and `è`.

### For the owner to decide
README.md names the first four as gaps. Each could hurt a user.
- **A sensor that tops out.** Cap examples/oven.csv at 190 degrees, and it gets settings with no
  warning, for a gain of 0.99 in place of 1.81. They overshoot the oven's true model by 21% to 26%.
  So even the example's sensor is too quiet for the check. Should this be refused, or get a warning?
- **A sensor that drops out behind a filter.** If the oven's reading decays to 0 over a few samples,
  20 s after the nudge, it gets settings for a gain of -18, which is the wrong direction.
- **A warm-up with a dead valve** gets settings with 5 or 8 samples before the nudge, and is refused
  with 12 (60 degrees, a lag of 150 samples, noise of 0.2). Should more than 5 be required?
- **Other noise.** Of 600 recommendations rerun in fresh noise of the same level, 3 broke the wear
  limit, at up to 166%/h. None broke the overshoot limit, even in a run 16 times as long.
- **Slow noise is measured too low,** which README.md didn't say. Noise of 0.2 degrees behind a filter
  of 5 samples is reported as 0.084. The fast setting then shows a wear of 10.7%/h, and has 96%/h in
  that noise.
- **A short delay makes a long recording slow.** A million samples with a lag of 150,000 took 110 s
  with a delay of 20, and 47 s with one of 20,000, where README.md says about 35 s.

## 2027-01-07, at 26019eb
Three more bugs. The code is the same as in the review above, so its four are still open.

**Tried:** what that review doesn't list.
- 3,000 recordings with other valve moves: square waves, doublets, stairs, random pulses, slow ramps
  and noisy position readings. No accepted fit was worse than the true process's, but for rounding.
- 10,700 runs with extreme options together, and gains from 0.00001 to 3,000. No panic, and the least
  wear that a refusal named always got settings.
- 3,543 recommendations, rerun in a separately written simulation for longer and at another setpoint.
  With the default options, none was unstable on its model.
- Nudges to an output limit, processes with two lags, ramps, tests stopped early, coarse sensors,
  rounded times, quotes and line ends, a link, a pipe, a full disk, and a delay of 30,000 samples.

The inputs use `rec` from above. What a setting does outside its trial is from that other simulation.

### Bugs
**1. A temperature that's still climbing steadily gets settings, with no long quiet stretch.**

```sh
rec -50 600 't < 0 ? 40 : 50' 't < 20 ? 0 : 40 - 10 * exp((20 - t) / 60) - 30 * exp((20 - t) / 1000)' | ./looptune -
rec -50 600 't < 0 ? 40 : 50' 't < 20 ? 0 : 10 - 10 * exp((20 - t) / 60) + (t - 20) / 40' | ./looptune -
```

- Input: in the first, an oven's air warms with a lag of 60 s and its walls with one of 1000 s, after
  a delay of 20 s. The recording stops with 58% of the rise done, still climbing a degree a minute.
  The second climbs 1.5 degrees a minute for ever.
- Right: exit 1, "hadn't leveled off" (SPEC.md, rule 3, and 85% in NOTES.md). README.md only warns of
  this with a long quiet stretch, as in bug 1 above. These have just 50 quiet samples of 650.
- Got: exit 0 with no warning. The first has a gain of 2.344 in place of 4, and a delay of 3 s in place
  of 20. Fast shows an overshoot of 4.6% and a wear of 53.4%/h at worst. On the real process it
  overshoots by 56% and never settles: it swings over 29 degrees, with a wear of 8,600%/h.

**2. After a nudge to an output limit, a small `--margin` gets settings that are unstable on the
fitted model.**

```sh
rec -50 300 't < 0 ? 20 : 0' 't < 60 ? 0 : 20 * exp((60 - t) / 30) - 20' | ./looptune --margin 5 -
./looptune --margin 0 --max-output 45 examples/oven.csv
```

- Input: in the first, the nudge shuts the valve. In the second, it opens it as far as is allowed. So
  the default setpoint is just what the valve gives at its limit.
- Right: settings that can hold a temperature on the model, or else a refusal or a warning. No rule in
  NOTES.md is broken, as each is about the trial. But in this trial the valve goes to its limit and
  stays there, so it says nothing about the loop, and no owner would want an unstable one recommended.
- Got: exit 0 with no warning, and every setting shows 0.0% overshoot on the model and 0.0%/h of wear.
  In the first, with half that setpoint change on the same model, gentle overshoots by 48%. Fast
  overshoots by 85%, and then swings over 17 degrees for ever. The oven's fast setting swings for ever
  too, 9 degrees above or below its start. I didn't see this with a margin of 10 or 20.

**3. Four samples a second, timed in tenths, are refused at one length in four.**

```sh
rec -50 552 't < 0 ? 40 : 50' 't < 10 ? 0 : 15 - 15 * exp((10 - t) / 80)' |
  awk -F, -v OFS=, 'NR > 1 { $1 = sprintf("%.1f", (NR - 2) / 4) } 1' | ./looptune -
```

- Input: the times are 0.0, 0.2, 0.5, 0.8, 1.0 and so on, and no sample is missing.
- Right: settings, as with 551, 553 or 554 in place of 552. NOTES.md allows a gap within half of the
  median gap. The median is 0.2, and every gap is 0.2 or 0.3.
- Got: exit 2, "line 516: the samples aren't evenly spaced in time". That line's gap, from 128.2 to
  128.5, is the same as some 250 before it that were accepted.

### For the owner to decide
README.md says that a real loop may not fit the model, and runs for longer. These show what that costs.
- **A slow second lag hides the delay,** even in a full recording. With half of the rise at a lag of
  60 s, half at 600 s and a plain delay of 20 s, the report says "delay 0 s". The variants then add
  just one sample. Fast shows 2.7% at worst, and overshoots the real process by 27%. Should a fit that
  misses the start of the response get a warning?
- **The overshoot can rest on the valve reaching its limit,** with the default options. After a nudge
  from 80% to 95% (gain 0.5, lag 400 s), fast shows 7.5% at worst. On the same model, it overshoots a
  change of 3 degrees up by 32%, and down by 53%. Of the 3,543, 40 broke the limit for a move of 5% in
  mid-range. Should a small change be tried too, or the report say that the valve reached a limit?
- **A short trial misses wear.** Run 50 times as long in fresh noise, 57 of the 3,543 broke the wear
  limit of 100%/h on the model, at up to 200%/h. The worst were quick processes at ten samples a
  second, where wear is measured over some 10 s, and one slip is already 180%/h.
- **A sensor's steps are tried as Gaussian noise.** With steps of 0.5 degrees (gain 1.5, lag 300 s,
  delay 5 s), fast shows a wear of 70.5%/h at worst, and has 580%/h with that sensor on the real process.
- **A slow nudge can't tell the lag from the delay.** With the valve ramped over some 200 samples and
  noise of 8% of the response, a lag of 1.5 and a delay of 14 were fitted as 22.75 and 0, and accepted.
  Others, with less noise, were refused as "jumps in one sample", which they didn't.
