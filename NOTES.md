# Notes

## Rules that must always hold
1. A recommended setting never overshoots or wears the valve by more than my limits, on the fitted
   model or on any slower or stronger variant that was tested.
2. The overshoot, settling time, travel and wear that I'm shown are those of a plain simulation with
   exactly the filter time that I'm shown. The settling time is right to the sample.
3. If my recording has no clear response, or the fitted temperature jumps in one sample, I'm told so,
   and get no settings, however long the logger ran at rest.
4. The settings and the setpoint change that I'm shown are exactly the ones that were tried, and not
   roundings of them.
5. The simulated valve never goes past my output limits.
6. At its worst, gentle never works the valve harder than balanced does, nor balanced than fast.
7. I never get a setting for a trial in which one slip of the valve could break my overshoot limit.
8. I never get settings for a setpoint that needs more than nine tenths of the valve's room, on the
   fitted model.
9. With `--decimals`, my controller takes every number in the table of settings: each has exactly the
   decimals that I asked for, and no gain or integral time is 0.

## Other rules
The recording
- Samples are 0.000001 to 1000000 seconds apart. Each gap has to be within half of the median gap,
  and each time within half an interval of its place, so a missing sample is refused. Temperatures
  are within a million degrees of zero.
- The valve's start is the median of its first five readings, and the process is at rest there. The
  fit takes a flicker as a move. One of half the nudge or more is refused, as too early a move.
- Each distinct reading of the valve is its own position. If two tie for the nudge, it's the one that
  was reached first.
- A clear response needs a nudge of at least 0.01%, with 5 samples before it and 10 after the delay.
  The nudge's own response has to be over 5 times the fit's RMS error, at least 5 of the sensor's
  steps, at least 20 times the drift that the fit leaves, and at least 85% complete.
- The nudge's own response is the fitted one, up to where the valve is last within half a nudge of the
  nudge's position. A move beyond the nudge before that only counts as far as the nudge.
- The fit's errors are also judged over their worst stretch. That's 7 lags, plus 7 times the delay up
  to 7 lags more, and at least 20 samples, but no more than were recorded after the delay. Beyond the
  noise, their RMS there has to be under a fifth of the response, and at most a twentieth once they're
  averaged in 20 blocks. What's allowed for noise is twice the sensor's, going by how the errors
  change from one sample to the next.
- After a move of 1.5 nudges or more, the fit's errors are judged against the largest fitted response
  and not the nudge's own, for the delay and one stretch.
- It's refused if the temperature is still climbing. Of the time that the nudge is held, the last
  quarter is compared with the third, and the readings' mean may rise by at most a fiftieth of the
  response more than the fitted curve's. For a temperature that falls, it's the same the other way up.
- The nudge is held for the valve's longest stay within half a nudge of its position, or the first of
  those that tie. A move away for up to a tenth of the lag doesn't end a stay.
- The samples before the nudge and after the delay are counted from the first reading that's at
  least half as far from the start as the nudge, either way.
- It's refused if the temperature was already moving when the valve did: clearly more than the noise,
  and fast enough to cover a fifth of the response in one lag, or in 10 samples if that's more.
- It's refused if a noisy sensor gives one reading for a tenth of the response, and 10 samples or
  more. Noisy means that before the nudge it often went up and down by 3 of its steps.
- The temperature jumps if the fitted lag is under half of the time between samples.
- A climb is given before any other reason to refuse the fit, if the readings' standard deviation
  before the nudge is within a twentieth of the response. A jump is given after every reason but the
  worst stretch, which is measured in lags. The output limits are only checked after all of those.
- The delay is fitted in whole samples. A variant's longer delay is rounded up, by at least a sample.

The trial
- The controller runs once per sample of the recording. Its reading starts at the resting
  temperature, and at each sample first moves toward the sensor's by interval / (filter time +
  interval) of the gap. With a filter time of 0, it's exactly the sensor's.
- The whole controller uses that reading. Its derivative acts on it through another filter, of a
  tenth of the derivative time. Its integral holds still while the output is limited.
- The valve sticks until the output is more than the stiction away, and then jumps to the output.
- The default setpoint change goes the nudge's way, and is rounded to three digits. If it's cut, it
  becomes the largest of three digits that has room. Any change whose band the valve can't reach is
  refused as outside the output limits, before any cut, and so is one that would be cut to 0.
- The valve's room is compared to a billionth of a percent, so that exactly nine tenths is allowed.
  The largest `--step` that an error names has up to 12 digits. One slip is judged after any cut.
- One slip is the stiction times the strongest variant's gain, as a share of the setpoint change.
  It's compared with the band and the limit before it's rounded for the report.
- Every setting and variant meets the same Gaussian noise, so the same input gets the same advice.
- The settling time is the first sample from which the temperature stays in the band, counting the
  setpoint change as sample 0.
- A setting has to settle within 6 lags plus 12 times (the delay and one sample) of the slowest
  variant, or 100 samples if that's more. The trial runs for twice that.
- Wear counts a move at the deadline's own sample. It's compared with the limit before it's rounded.

The advice
- The filter times that are tried are 0, 0.1, 0.25 and 0.5 times (the delay and one sample), rounded
  to three digits. One that's given is tried exactly, unless `--decimals` rounds it.
- With `--decimals`, each number is rounded as it's written without the option, to the nearest, and a
  half goes up, so 1.005 becomes 1.01. A gain or an integral time that would be 0 becomes the smallest
  number above 0, but a derivative time or a filter time may be 0.
- Zeros are added to those same digits, with no comma or exponent, however large the number is. Only
  the table of settings takes the decimals.
- Settings that round to the same numbers are tried and counted once.
- Each style is the setting with the least travel, of those that pass and settle in its time. Both
  are taken at their worst over the variants. Two styles can be the same setting, and the report then
  says so.
- A tie in travel goes to the setting that settles first, and then to the shorter filter.
- Fast has 1.1 times as long as the quickest setting that passed. Gentle has 2.5 times as long, or
  1.5 times what the model takes with no controller if that's more. Balanced has their geometric mean.
- Overshoot and wear are shown to the nearest 0.1, or as the limit itself if rounding would take them
  over.
- If no setting passes, the model and the trial are still printed. If some only fail on wear, I'm
  told the least of their worst wear, rounded up to 0.1. Any other refusal is given first.
