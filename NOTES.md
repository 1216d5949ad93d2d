# Notes

## Open questions
SPEC.md is a short brief. These are the choices that the owner is likeliest to want changed.
- **What is the overshoot limit?** 10% of the setpoint change, unless the user gives another.
- **What is a slower or stronger variant?** The fitted model with its gain, lag or delay 20% larger,
  in all seven combinations. Weaker processes and shorter lags aren't tested.
- **How sticky is the valve?** One step test can't show that, so it's an option. The default is 0.5%.

## Rules that must always hold
1. A recommended setting never overshoots by more than my limit, on the fitted model or on any
   slower or stronger variant that was tested.
2. The settling time that I'm shown is the one that a plain simulation gives, to the sample.
3. If my recording has no clear response, I'm told so, and get no settings.
4. The settings that I'm shown are exactly the ones that were tested, and not roundings of them.
5. The simulated valve never goes past my output limits.
6. Gentle never works the valve harder than balanced does, nor balanced than fast.
