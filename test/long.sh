#!/bin/sh
# Runs the built program, $PROGRAM, on long and noisy trials of two slow processes, and checks each
# whole report. There's no filter and no wear limit within reach, so the fast settings shake the
# valve all through the trial, and a small slip in the arithmetic would change their figures.
set -eu

awk 'BEGIN {
  print "time,valve,temperature"
  for (k = 0; k < 6000; k++) {
    rise = k > 560 ? 5 * (1 - exp(-(k - 560) / 1000)) : 0
    printf "%d,%d,%.6f\n", k, (k < 500 ? 40 : 45), 60 + rise
  }
}' > recording.csv

"$PROGRAM" --filter 0 --max-wear 1e9 --noise 0.05 recording.csv > report
diff - report << 'END'
Model     gain 1 degrees/%, lag 1000 s, delay 60 s (60 samples)
Variants  7, up to gain 1.2 degrees/%, lag 1200 s, delay 72 s (72 samples)
Trial     a setpoint change of 12.5 degrees, for 16152 samples of 1 s
Sensor    noise of 0.05 degrees
Valve     starts at 40%, limits 0% to 100%, stiction 0.5%
To pass   overshoot by at most 10%, and stay within 5% from sample 8076
Wear      at most 1000000000%/h of valve travel, from sample 8076

2,207 of 9,216 settings passed. These are in the ISA standard form.
Use reverse action: the valve opens when the temperature is too low.

          gain (%/degree)  integral time (s)  derivative time (s)  filter time (s)
gentle              0.388                628                    0                0
balanced             2.11                943                    0                0
fast                 9.19                342                 9.15                0

                        overshoot           settling time  valve travel  valve wear
gentle    on the model       3.0%  4090 s (4,090 samples)         13.5%      0.0%/h
          at worst           4.7%  4090 s (4,090 samples)         13.6%      0.2%/h
balanced  on the model       0.6%  1194 s (1,194 samples)        111.0%     18.7%/h
          at worst           2.6%  1202 s (1,202 samples)        111.0%     19.1%/h
fast      on the model       1.4%     313 s (313 samples)      60249.0%  13600.8%/h
          at worst           6.6%     375 s (375 samples)      60348.1%  13630.1%/h
END

# A cooler with narrow output limits, and a delay and derivative times of hundreds of samples.
awk 'BEGIN {
  print "time,valve,temperature"
  for (k = 0; k < 16000; k++) {
    fall = k > 1300 ? 8 * (1 - exp(-(k - 1300) / 3000)) : 0
    printf "%d,%d,%.6f\n", k, (k < 500 ? 72 : 76), 60 - fall
  }
}' > cooler.csv

"$PROGRAM" --filter 0 --max-wear 1e9 --noise 0.08 --overshoot 16 --min-output 70 --max-output 82 cooler.csv > report
diff - report << 'END'
Model     gain -2 degrees/%, lag 3000 s, delay 800 s (800 samples)
Variants  7, up to gain -2.4 degrees/%, lag 3600 s, delay 960 s (960 samples)
Trial     a setpoint change of -8 degrees, for 66264 samples of 1 s
Sensor    noise of 0.08 degrees
Valve     starts at 72%, limits 70% to 82%, stiction 0.5%
To pass   overshoot by at most 16%, and stay within 5% from sample 33132
Wear      at most 1000000000%/h of valve travel, from sample 33132
Warning   One slip of the valve can move the temperature by 15.0% of the change, which is
          wider than the band. The temperature may leave the band again after the trial.

1,889 of 9,216 settings passed. These are in the ISA standard form.
Use direct action: the valve opens when the temperature is too high.

          gain (%/degree)  integral time (s)  derivative time (s)  filter time (s)
gentle              0.668               3450                    0                0
balanced             0.79               2940                    0                0
fast                  1.2               2940                  240                0

                        overshoot             settling time  valve travel  valve wear
gentle    on the model       3.9%  10122 s (10,122 samples)         17.9%      0.6%/h
          at worst           4.9%  10122 s (10,122 samples)         18.4%      0.6%/h
balanced  on the model       2.9%    3282 s (3,282 samples)         23.1%      0.6%/h
          at worst          14.6%    7207 s (7,207 samples)         23.9%      0.6%/h
fast      on the model       0.2%    3377 s (3,377 samples)      72732.3%   3980.1%/h
          at worst           5.8%    3533 s (3,533 samples)      72735.7%   3980.6%/h
END
