#!/bin/sh
# Runs the built program, $PROGRAM, on trials in which many runs end early. The expected reports came
# from a version that ran every setting to the end.
set -eu

awk 'BEGIN {
  print "time,valve,temperature"
  for (k = 0; k < 6000; k++) {
    rise = k > 560 ? 5 * (1 - exp(-(k - 560) / 1000)) : 0
    printf "%d,%d,%.6f\n", k, (k < 500 ? 40 : 45), 60 + rise
  }
}' > recording.csv

"$PROGRAM" --noise 0.05 recording.csv > report
diff - report << 'END'
Model     gain 1 degrees/%, lag 1000 s, delay 60 s (60 samples)
Variants  7, up to gain 1.2 degrees/%, lag 1200 s, delay 72 s (72 samples)
Trial     a setpoint change of 5 degrees, for 129216 samples of 1 s
Sensor    noise of 0.05 degrees
Valve     starts at 40%, limits 0% to 100%, stiction 0.5%
To pass   overshoot by at most 10%, and stay within 5% from sample 8076
Warning   One slip of the valve can move the temperature by 12.0% of the change, which is
          over the limit. A setting may pass only by keeping the valve moving, so check its travel.

1,387 of 9,216 settings passed. These are in the ISA standard form.
Use reverse action: the valve opens when the temperature is too low.

          gain (%/degree)  integral time (s)  derivative time (s)
gentle              0.856                943                    0
balanced             2.11                943                    0
fast                 8.21                943                 18.3

                        overshoot           settling time  valve travel
gentle    on the model       4.2%  2724 s (2,724 samples)         44.3%
          at worst           4.6%  2945 s (2,945 samples)         52.5%
balanced  on the model       1.5%  1202 s (1,202 samples)        443.9%
          at worst           2.6%  1202 s (1,202 samples)        527.6%
fast      on the model       2.0%     261 s (261 samples)     519591.3%
          at worst           7.8%     311 s (311 samples)     520123.2%
END

# A cooler with narrow output limits, and a delay and derivative times of hundreds of samples.
awk 'BEGIN {
  print "time,valve,temperature"
  for (k = 0; k < 16000; k++) {
    fall = k > 1300 ? 8 * (1 - exp(-(k - 1300) / 3000)) : 0
    printf "%d,%d,%.6f\n", k, (k < 500 ? 72 : 76), 60 - fall
  }
}' > cooler.csv

"$PROGRAM" --noise 0.08 --min-output 70 --max-output 82 cooler.csv > report
diff - report << 'END'
Model     gain -2 degrees/%, lag 3000 s, delay 800 s (800 samples)
Variants  7, up to gain -2.4 degrees/%, lag 3600 s, delay 960 s (960 samples)
Trial     a setpoint change of -8 degrees, for 530112 samples of 1 s
Sensor    noise of 0.08 degrees
Valve     starts at 72%, limits 70% to 82%, stiction 0.5%
To pass   overshoot by at most 10%, and stay within 5% from sample 33132
Warning   One slip of the valve can move the temperature by 15.0% of the change, which is
          over the limit. A setting may pass only by keeping the valve moving, so check its travel.

1,396 of 9,216 settings passed. These are in the ISA standard form.
Use direct action: the valve opens when the temperature is too high.

          gain (%/degree)  integral time (s)  derivative time (s)
gentle              0.727               4730                    0
balanced            0.478               2940                 40.1
fast                  1.2               2940                  240

                        overshoot             settling time  valve travel
gentle    on the model       3.5%  14253 s (14,253 samples)         98.7%
          at worst           4.9%  14454 s (14,454 samples)         98.7%
balanced  on the model       0.3%    7194 s (7,194 samples)     144192.5%
          at worst           3.9%    7194 s (7,194 samples)     144231.1%
fast      on the model       0.2%    3377 s (3,377 samples)     584320.1%
          at worst           5.8%    3533 s (3,533 samples)     584356.3%
END
