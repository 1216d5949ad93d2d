#!/bin/sh
# Runs the built program, $PROGRAM, on a trial in which many runs end early. The expected report came
# from a version that ran every setting to the end.
set -eu

awk 'BEGIN {
  print "time,valve,temperature"
  for (k = 0; k < 6000; k++) {
    rise = k > 560 ? 5 * (1 - exp(-(k - 560) / 1000)) : 0
    printf "%d,%d,%.6f\n", k, (k < 500 ? 40 : 45), 60 + rise
  }
}' > recording.csv

"$PROGRAM" --noise 0.05 recording.csv > report
diff - report << 'END'
Model     gain 1 degrees/%, lag 1000 s, delay 60 s (60 samples)
Variants  7, up to gain 1.2 degrees/%, lag 1200 s, delay 72 s (72 samples)
Trial     a setpoint change of 5 degrees, for 129216 samples of 1 s
Sensor    noise of 0.05 degrees
Valve     starts at 40%, limits 0% to 100%, stiction 0.5%
To pass   overshoot by at most 10%, and stay within 5% from sample 8076
Warning   One slip of the valve can move the temperature by 12.0% of the change, which is
          over the limit. A setting may pass only by keeping the valve moving, so check its travel.

1,387 of 9,216 settings passed. These are in the ISA standard form.
Use reverse action: the valve opens when the temperature is too low.

          gain (%/degree)  integral time (s)  derivative time (s)
gentle              0.856                943                    0
balanced             2.11                943                    0
fast                 8.21                943                 18.3

                        overshoot           settling time  valve travel
gentle    on the model       4.2%  2724 s (2,724 samples)         44.3%
          at worst           4.6%  2945 s (2,945 samples)         52.5%
balanced  on the model       1.5%  1202 s (1,202 samples)        443.9%
          at worst           2.6%  1202 s (1,202 samples)        527.6%
fast      on the model       2.0%     261 s (261 samples)     519591.3%
          at worst           7.8%     311 s (311 samples)     520123.2%
END
