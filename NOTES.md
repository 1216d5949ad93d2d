# Notes

## Open questions
SPEC.md is a short brief. These are the choices that the owner is likeliest to want changed.
- **Does a setting have to hold after the trial ends?** Today it doesn't. A sticky valve can sit
  still to the end while the integral creeps, and slip afterward. In runs of 64 deadlines with no
  noise, 16 of 39 recommendations for a 3% nudge went over the limit, to about twice it. Those
  reports have a warning. For a 10% nudge, 26 of 201 left the band again, with no warning. The
  alternatives are to warn whenever one slip is wider than the band, or to give no settings when
  it's over the limit, which by default rules out nudges under 6%.
- **Which move is the nudge, if there are several?** The furthest, even if it wasn't held. So going
  briefly to 20% and settling on 10%, or shutting the valve just before the end, is refused. The
  alternative is to judge by the move that was held longest.
- **Where does the valve start, if its reading flickers?** At the first sample. If that's out by a
  tenth of the nudge, so is the gain, roughly. The alternative is the mean before the nudge.
- **What is the overshoot limit?** 10% of the setpoint change, unless the user gives another.
- **What is a slower or stronger variant?** The fitted model with its gain, lag or delay 20% larger,
  in all seven combinations. Weaker processes and shorter lags aren't tested.
- **How sticky is the valve?** One step test can't show that, so it's an option. The default is 0.5%.
- **Should valve travel have a limit?** It has none. With a noisy sensor, the fast setting can move
  the valve at nearly every sample, and the report only shows that as a large travel.

## Rules that must always hold
1. A recommended setting never overshoots by more than my limit, on the fitted model or on any
   slower or stronger variant that was tested.
2. The settling time that I'm shown is the one that a plain simulation gives, to the sample.
3. If my recording has no clear response, I'm told so, and get no settings.
4. The settings that I'm shown are exactly the ones that were tested, and not roundings of them.
5. The simulated valve never goes past my output limits.
6. At its worst, gentle never works the valve harder than balanced does, nor balanced than fast.
7. If the fitted temperature jumps in one sample, I'm told so, and get no settings.

## Other rules
The recording
- Column names may be in any order and case, and other columns are ignored.
- Samples are 0.000001 to 1000000 seconds apart. Each gap has to be within half of the median gap,
  and each time within half an interval of its place, so a missing sample is refused. Temperatures
  are within a million degrees of zero.
- The process is taken to be at rest at the start. The valve may move more than once.
- A clear response needs a nudge of at least 0.01%, with 5 samples before it and 10 after the delay.
  It has to be over 5 times the fit's RMS error, at least 5 of the sensor's steps, at least 20 times
  the drift that the fit leaves, and at least 85% complete.
- It's refused if the temperature was already moving when the valve did: clearly more than the noise,
  and fast enough to cover a fifth of the response in one lag, or in 10 samples if that's more.
- It's refused if a noisy sensor gives one reading for a tenth of the response, and 10 samples or
  more. Noisy means that before the nudge it often went up and down by 3 of its steps.
- The temperature jumps if the fitted lag is under half of the time between samples. Any other
  reason to refuse the recording is given first. The output limits are only checked after that.
- The delay is fitted in whole samples. A variant's longer delay is rounded up, by at least a sample.

The trial
- The controller runs once per sample of the recording. Its derivative acts on the reading, through
  a filter of a tenth of the derivative time. Its integral holds still while the output is limited.
- The valve sticks until the output is more than the stiction away, and then jumps to the output.
- The setpoint changes by as much as the recorded nudge moves the temperature, unless `--step` is
  given. A setpoint whose band the valve can't reach within its limits is refused.
- Every setting and variant meets the same Gaussian noise, so the same input gets the same advice.
- The settling time is the first sample from which the temperature stays in the band, counting the
  setpoint change as sample 0.
- A setting has to settle within 6 lags plus 12 times (the delay and one sample) of the slowest
  variant, or 100 samples if that's more. The trial runs for twice that. If one slip of the valve
  could break the overshoot limit, it runs for 16 times that, and the report has a warning.

The advice
- Each style is the setting with the least travel, of those that settle in its time. Both are taken
  at their worst over the variants. Two styles can be the same setting, and the report then says so.
- Fast has 1.1 times as long as the quickest setting that passed. Gentle has 2.5 times as long, or
  1.5 times what the model takes with no controller if that's more. Balanced has their geometric mean.
- Overshoot is shown to the nearest 0.1%, or as the limit itself if rounding would take it over.
- If no setting passes, the model and the trial are still printed.
