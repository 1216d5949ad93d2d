// What the command is expected to print. Every figure is written out here, and none comes from the
// program's code.

// The lines that open a report. The defaults are for `plain_nudge`, with a noise of 0.02 degrees.
pub data Summary {
  model: Text = "gain 1.6 degrees/%, lag 40 s, delay 12 s (6 samples)",
  variants: Text = "7, up to gain 1.92 degrees/%, lag 48 s, delay 16 s (8 samples)",
  change: Text = "24",
  run: Text = "504 samples of 2 s",
  deadline: Text = "252",
  noise: Text = "0.02",
  start: Text = "40",
  stiction: Text = "0.5",
  wear_limit: Text = "100",
  slip: Text? = none,  // the percent that a warning names
}

pub fn Summary.text(self) -> Text {
  lines = """
    Model     {@model}
    Variants  {@variants}
    Trial     a setpoint change of {@change} degrees, for {@run}
    Sensor    noise of {@noise} degrees
    Valve     starts at {@start}%, limits 0% to 100%, stiction {@stiction}%
    To pass   overshoot by at most 10%, and stay within 5% from sample {@deadline}
    Wear      at most {@wear_limit}%/h of valve travel, from sample {@deadline}

    """
  slip = @slip else return lines
  lines + """
    Warning   One slip of the valve can move the temperature by {slip}% of the change, which is
              wider than the band. The temperature may leave the band again after the trial.

    """
}

const reverse_action = "Use reverse action: the valve opens when the temperature is too low."
const direct_action = "Use direct action: the valve opens when the temperature is too high."

pub data Report {
  summary: Summary,
  passed: Text,
  action: Text = reverse_action,
  settings: Text,
  outcomes: Text,  // with any notes below them
}

pub fn Report.text(self) -> Text {
  """
    {@summary.text()}
    {@passed} settings passed. These are in the ISA standard form.
    {@action}

    {@settings}

    {@outcomes}

    """
}

const no_margin = Summary { variants: "none", run: "408 samples of 2 s", deadline: "204" }

// Recordings that are accepted, or that no setting suits.

pub const plain_report = Report {
  summary: Summary {},
  passed: "6,298 of 36,864",
  settings: """
              gain (%/degree)  integral time (s)  derivative time (s)  filter time (s)
    gentle              0.326                 38                  5.6                0
    balanced            0.522               44.1                  1.4              3.5
    fast                0.906               51.2                  5.6              1.4
    """,
  outcomes: """
                            overshoot       settling time  valve travel  valve wear
    gentle    on the model       0.1%  180 s (90 samples)         15.0%      0.0%/h
              at worst           4.5%  180 s (90 samples)         16.4%     11.6%/h
    balanced  on the model       2.2%  114 s (57 samples)         20.2%     10.8%/h
              at worst           4.6%  114 s (57 samples)         23.8%     10.9%/h
    fast      on the model       1.5%   74 s (37 samples)         46.9%     26.1%/h
              at worst           4.6%   74 s (37 samples)         55.6%     30.2%/h
    """,
}

pub const two_lags_report = Report {
  summary: Summary {
    model: "gain 1.515 degrees/%, lag 119.6 s, delay 37 s (37 samples)",
    variants: "7, up to gain 1.818 degrees/%, lag 143.52 s, delay 45 s (45 samples)",
    change: "18.9",
    run: "2828 samples of 1 s",
    deadline: "1414",
    noise: "0.051",
  },
  passed: "5,481 of 36,864",
  settings: """
              gain (%/degree)  integral time (s)  derivative time (s)  filter time (s)
    gentle              0.357                126                    0               19
    balanced            0.534                126                  7.6              9.5
    fast                  1.1                171                   19              9.5
    """,
  outcomes: """
                            overshoot        settling time  valve travel  valve wear
    gentle    on the model       0.0%  574 s (574 samples)         12.5%      0.0%/h
              at worst           4.3%  574 s (574 samples)         12.5%      2.6%/h
    balanced  on the model       2.4%  328 s (328 samples)         16.9%      3.9%/h
              at worst           4.9%  328 s (328 samples)         18.5%      5.2%/h
    fast      on the model       1.0%  202 s (202 samples)         45.4%     10.5%/h
              at worst           6.4%  202 s (202 samples)         52.0%     10.5%/h
    """,
}

pub const barely_level_report = Report {
  summary: Summary {
    model: "gain 1.499 degrees/%, lag 99.65 s, delay 10 s (10 samples)",
    variants: "7, up to gain 1.7988 degrees/%, lag 119.58 s, delay 12 s (12 samples)",
    change: "18.7",
    run: "1748 samples of 1 s",
    deadline: "874",
    noise: "0.052",
  },
  passed: "4,855 of 36,864",
  settings: """
              gain (%/degree)  integral time (s)  derivative time (s)  filter time (s)
    gentle              0.335               85.3                  1.1             2.75
    balanced            0.831               85.3                 0.55              1.1
    fast                 2.52                125                    0              1.1
    """,
  outcomes: """
                            overshoot        settling time  valve travel  valve wear
    gentle    on the model       0.5%  446 s (446 samples)         12.5%      0.0%/h
              at worst           3.2%  446 s (446 samples)         12.6%      4.2%/h
    balanced  on the model       1.0%  167 s (167 samples)         25.3%      8.7%/h
              at worst           4.5%  167 s (167 samples)         28.3%     10.6%/h
    fast      on the model       0.7%    51 s (51 samples)         99.3%      4.3%/h
              at worst           9.4%    64 s (64 samples)        110.1%     31.3%/h
    """,
}

pub const drowned_summary = Summary { noise: "1000" }

// The setpoint change, the valve's room and its slips.

pub const small_nudge_report = Report {
  summary: Summary { change: "20" },
  passed: "6,199 of 36,864",
  settings: """
              gain (%/degree)  integral time (s)  derivative time (s)  filter time (s)
    gentle              0.353               44.1                  4.2                7
    balanced            0.522               44.1                  1.4              3.5
    fast                0.906               51.2                  5.6              1.4
    """,
  outcomes: """
                            overshoot       settling time  valve travel  valve wear
    gentle    on the model       0.0%  190 s (95 samples)         12.5%      0.0%/h
              at worst           4.7%  190 s (95 samples)         13.7%      7.3%/h
    balanced  on the model       1.5%  110 s (55 samples)         18.4%     11.1%/h
              at worst           5.0%  116 s (58 samples)         22.2%     14.4%/h
    fast      on the model       2.0%   74 s (37 samples)         39.1%     22.7%/h
              at worst           4.9%   74 s (37 samples)         42.7%     29.7%/h
    """,
}

pub const small_cooler_report = Report {
  ..small_nudge_report,
  summary: Summary {
    ..small_nudge_report.summary,
    model: "gain -1.6 degrees/%, lag 40 s, delay 12 s (6 samples)",
    variants: "7, up to gain -1.92 degrees/%, lag 48 s, delay 16 s (8 samples)",
    start: "60",
  },
  action: direct_action,
}

pub const nearly_open_report = Report {
  summary: Summary { change: "12.8", start: "90", slip: "7.5" },
  passed: "6,200 of 36,864",
  settings: """
              gain (%/degree)  integral time (s)  derivative time (s)  filter time (s)
    gentle              0.238               32.8                    0              1.4
    balanced            0.446               44.1                  2.1              3.5
    fast                0.611                 38                  0.7              1.4
    """,
  outcomes: """
                            overshoot        settling time  valve travel  valve wear
    gentle    on the model       0.3%  208 s (104 samples)          8.0%      0.0%/h
              at worst           5.0%  208 s (104 samples)          9.0%     10.8%/h
    balanced  on the model       0.4%   140 s (70 samples)          8.0%      0.0%/h
              at worst           4.4%   140 s (70 samples)         12.6%     14.5%/h
    fast      on the model       3.4%    86 s (43 samples)         15.5%     14.7%/h
              at worst           4.9%    92 s (46 samples)         15.7%     14.7%/h
    """,
}

pub const small_step_summary = Summary { change: "4.8", noise: "0", slip: "20.0" }

pub const shut_valve_report = Report {
  summary: Summary {
    model: "gain 1.6 degrees/%, lag 40 s, delay 60 s (30 samples)",
    variants: "none",
    change: "-31.6",
    run: "984 samples of 2 s",
    deadline: "492",
    start: "22",
  },
  passed: "19,894 of 36,864",
  settings: """
              gain (%/degree)  integral time (s)  derivative time (s)  filter time (s)
    gentle              0.282               74.4                  3.1               31
    balanced            0.315               66.5                 18.6             15.5
    fast                 0.44               59.5                 18.6             15.5
    """,
  outcomes: """
                            overshoot        settling time  valve travel  valve wear
    gentle    on the model       0.0%  230 s (115 samples)         19.7%      0.0%/h
    balanced  on the model       0.0%  206 s (103 samples)         19.7%      0.0%/h
    fast      on the model       0.6%   148 s (74 samples)         23.9%      0.0%/h
    """,
}

pub const full_room_report = Report {
  summary: Summary {
    model: "gain 1.6 degrees/%, lag 40 s, delay 60 s (30 samples)",
    variants: "none",
    change: "-31.68",
    run: "984 samples of 2 s",
    deadline: "492",
    start: "22",
  },
  passed: "20,460 of 36,864",
  settings: """
              gain (%/degree)  integral time (s)  derivative time (s)  filter time (s)
    gentle              0.282               74.4                  3.1               31
    balanced            0.298               66.5                 12.4             15.5
    fast                0.465               53.2                 18.6             15.5
    """,
  outcomes: """
                            overshoot        settling time  valve travel  valve wear
    gentle    on the model       0.0%  230 s (115 samples)         19.7%      0.0%/h
    balanced  on the model       0.0%  214 s (107 samples)         19.8%      0.0%/h
    fast      on the model       2.3%   148 s (74 samples)         24.1%      0.0%/h
    """,
}

pub const cut_move_report = Report {
  summary: Summary {
    ..no_margin,
    model: "gain 2 degrees/%, lag 40 s, delay 12 s (6 samples)",
    change: "34.2",
    start: "81",
    stiction: "0.8",
  },
  passed: "20,606 of 36,864",
  settings: """
              gain (%/degree)  integral time (s)  derivative time (s)  filter time (s)
    gentle              0.282               44.1                  0.7                7
    balanced             0.33                 38                  0.7                0
    fast                0.452                 38                    7                7
    """,
  outcomes: """
                            overshoot       settling time  valve travel  valve wear
    gentle    on the model       0.0%  192 s (96 samples)         17.0%      0.0%/h
    balanced  on the model       0.0%  142 s (71 samples)         17.1%      0.0%/h
    fast      on the model       3.1%   94 s (47 samples)         20.3%      0.0%/h
    """,
}

// The filter and the wear limit.

pub const filtered_report = Report {
  summary: Summary { noise: "0.3" },
  passed: "4,547 of 36,864",
  settings: """
              gain (%/degree)  integral time (s)  derivative time (s)  filter time (s)
    gentle              0.203               32.8                  1.4                7
    balanced            0.413               44.1                  4.2                7
    fast                0.611               51.2                  5.6                7
    """,
  outcomes: """
                            overshoot        settling time  valve travel  valve wear
    gentle    on the model       0.3%  242 s (121 samples)         15.0%      0.0%/h
              at worst           4.9%  242 s (121 samples)         16.0%      7.3%/h
    balanced  on the model       0.8%   142 s (71 samples)         17.2%      7.6%/h
              at worst           4.6%   142 s (71 samples)         19.0%     15.3%/h
    fast      on the model       1.7%   102 s (51 samples)         31.3%     45.3%/h
              at worst           4.9%   102 s (51 samples)         34.3%     45.3%/h
    """,
}

pub const unfiltered_report = Report {
  summary: Summary { noise: "0.3" },
  passed: "738 of 9,216",
  settings: """
              gain (%/degree)  integral time (s)  derivative time (s)  filter time (s)
    gentle              0.188               32.8                  0.7                0
    balanced            0.257               32.8                    0                0
    fast                0.446                 38                    0                0
    """,
  outcomes: """
                            overshoot        settling time  valve travel  valve wear
    gentle    on the model       2.4%  288 s (144 samples)         15.9%      7.4%/h
              at worst           2.7%  288 s (144 samples)         16.0%     15.2%/h
    balanced  on the model       2.4%   192 s (96 samples)         17.0%     11.3%/h
              at worst           3.5%   192 s (96 samples)         18.1%     16.7%/h
    fast      on the model       1.9%   120 s (60 samples)         23.8%     55.7%/h
              at worst           4.1%   120 s (60 samples)         29.8%     55.7%/h
    """,
}

pub const unlimited_report = Report {
  summary: Summary { noise: "0.3", wear_limit: "1000000" },
  passed: "1,792 of 9,216",
  settings: """
              gain (%/degree)  integral time (s)  derivative time (s)  filter time (s)
    gentle              0.257               32.8                    0                0
    balanced            0.611               44.1                    0                0
    fast                 1.06               51.2                  5.6                0
    """,
  outcomes: """
                            overshoot       settling time  valve travel  valve wear
    gentle    on the model       2.4%  192 s (96 samples)         17.0%     11.3%/h
              at worst           3.5%  192 s (96 samples)         18.1%     16.7%/h
    balanced  on the model       1.2%  106 s (53 samples)         48.2%    102.6%/h
              at worst           3.7%  106 s (53 samples)         54.0%    123.0%/h
    fast      on the model       1.7%   64 s (32 samples)        740.7%   2531.3%/h
              at worst           8.4%   66 s (33 samples)        767.4%   2655.4%/h
    """,
}

pub const fixed_filter_report = Report {
  summary: Summary {
    ..no_margin,
    model: "gain -1.6 degrees/%, lag 40 s, delay 12 s (6 samples)",
    change: "20",
    noise: "0.2",
    start: "60",
    wear_limit: "20",
  },
  passed: "1,628 of 9,216",
  action: direct_action,
  settings: """
              gain (%/degree)  integral time (s)  derivative time (s)  filter time (s)
    gentle              0.413               44.1                  4.2            7.125
    balanced            0.446                 38                  1.4            7.125
    fast                 0.98               59.5                  4.2            7.125
    """,
  outcomes: """
                            overshoot       settling time  valve travel  valve wear
    gentle    on the model       0.0%  144 s (72 samples)         12.5%      0.0%/h
    balanced  on the model       2.0%   94 s (47 samples)         15.8%      0.0%/h
    fast      on the model       1.9%   46 s (23 samples)         40.5%      9.5%/h
    """,
}

pub const still_valve_report = Report {
  summary: Summary { ..no_margin, noise: "0.1", wear_limit: "0" },
  passed: "1,686 of 36,864",
  settings: """
              gain (%/degree)  integral time (s)  derivative time (s)  filter time (s)
    gentle              0.381               44.1                    0                7
    balanced            0.483                 38                  2.8                7
    fast                 1.06               51.2                    7                7
    """,
  outcomes: """
                            overshoot       settling time  valve travel  valve wear
    gentle    on the model       0.0%  182 s (91 samples)         15.0%      0.0%/h
    balanced  on the model       3.1%   88 s (44 samples)         19.2%      0.0%/h
    fast      on the model       4.4%   42 s (21 samples)         51.2%      0.0%/h
    """,
}

pub const at_the_limit_report = Report {
  summary: Summary { noise: "0.1", wear_limit: "3.59" },
  passed: "6 of 36,864",
  settings: """
              gain (%/degree)  integral time (s)  derivative time (s)  filter time (s)
    gentle              0.161                 38                  1.4                7
    balanced            0.161                 38                  1.4                7
    fast                0.161                 38                  1.4                7
    """,
  outcomes: """
                            overshoot        settling time  valve travel  valve wear
    gentle    on the model       0.0%  386 s (193 samples)         15.0%      0.0%/h
              at worst           3.0%  386 s (193 samples)         15.1%     3.59%/h
    balanced  on the model       0.0%  386 s (193 samples)         15.0%      0.0%/h
              at worst           3.0%  386 s (193 samples)         15.1%     3.59%/h
    fast      on the model       0.0%  386 s (193 samples)         15.0%      0.0%/h
              at worst           3.0%  386 s (193 samples)         15.1%     3.59%/h

    The gentle and balanced settings are the same: going slower saves no travel.
    The balanced and fast settings are the same: going slower saves no travel.
    """,
}

pub const worn_summary = Summary { noise: "0.3", stiction: "0", wear_limit: "1" }

// Decimals.

pub const no_decimals_report = Report {
  summary: Summary {
    model: "gain 0.001 degrees/%, lag 1200 s, delay 360 s (6 samples)",
    variants: "7, up to gain 0.0012 degrees/%, lag 1440 s, delay 480 s (8 samples)",
    change: "0.015",
    run: "504 samples of 60 s",
    noise: "0.0001",
  },
  passed: "6,357 of 36,864",
  settings: """
              gain (%/degree)  integral time (s)  derivative time (s)  filter time (s)
    gentle                482               1140                    0              105
    balanced              836               1320                  168              105
    fast                 1570               1540                  126                0
    """,
  outcomes: """
                            overshoot        settling time  valve travel  valve wear
    gentle    on the model       2.5%  5760 s (96 samples)         16.4%      0.2%/h
              at worst           3.4%  5760 s (96 samples)         16.7%      0.4%/h
    balanced  on the model       0.5%  3300 s (55 samples)         19.4%      0.2%/h
              at worst           5.0%  3300 s (55 samples)         26.1%      1.0%/h
    fast      on the model       0.7%  2160 s (36 samples)        284.5%     29.0%/h
              at worst           7.5%  2160 s (36 samples)        298.5%     30.7%/h
    """,
}

pub const one_decimal_report = Report {
  summary: Summary {
    model: "gain 0.01 degrees/%, lag 200 s, delay 60 s (6 samples)",
    variants: "7, up to gain 0.012 degrees/%, lag 240 s, delay 80 s (8 samples)",
    change: "0.15",
    run: "504 samples of 10 s",
    noise: "0.001",
  },
  passed: "1,550 of 9,216",
  settings: """
              gain (%/degree)  integral time (s)  derivative time (s)  filter time (s)
    gentle               48.2              190.0                  0.0              0.0
    balanced             66.0              190.0                  3.5              0.0
    fast                145.0              256.0                 10.5              0.0
    """,
  outcomes: """
                            overshoot         settling time  valve travel  valve wear
    gentle    on the model       1.4%  1010 s (101 samples)         17.3%      2.2%/h
              at worst           3.2%  1010 s (101 samples)         17.3%      2.3%/h
    balanced  on the model       1.2%    680 s (68 samples)         20.0%      3.9%/h
              at worst           4.0%    680 s (68 samples)         21.8%      5.3%/h
    fast      on the model       0.8%    430 s (43 samples)        152.7%     80.4%/h
              at worst           8.6%    430 s (43 samples)        162.3%     85.7%/h
    """,
}

pub const merged_grid_report = Report {
  summary: Summary { noise: "0.1" },
  passed: "1,590 of 16,128",
  settings: """
              gain (%/degree)  integral time (s)  derivative time (s)  filter time (s)
    gentle                0.3               38.0                  7.0              3.5
    balanced              0.5               44.1                  7.0              3.5
    fast                  0.9               51.2                  4.2              1.4
    """,
  outcomes: """
                            overshoot       settling time  valve travel  valve wear
    gentle    on the model       0.0%  184 s (92 samples)         15.0%      0.0%/h
              at worst           5.0%  184 s (92 samples)         16.5%     15.3%/h
    balanced  on the model       1.9%  118 s (59 samples)         20.7%     23.0%/h
              at worst           4.7%  118 s (59 samples)         24.0%     23.0%/h
    fast      on the model       1.2%   74 s (37 samples)         50.4%     24.6%/h
              at worst           7.5%   80 s (40 samples)         62.3%     89.1%/h
    """,
}

pub const two_decimals_report = Report {
  summary: Summary {
    model: "gain -0.08 degrees/%, lag 400 s, delay 120 s (6 samples)",
    variants: "7, up to gain -0.096 degrees/%, lag 480 s, delay 160 s (8 samples)",
    change: "-1.2",
    run: "504 samples of 20 s",
    noise: "0.01",
  },
  passed: "6,225 of 36,864",
  action: direct_action,
  settings: """
              gain (%/degree)  integral time (s)  derivative time (s)  filter time (s)
    gentle               6.02             380.00                 7.00            35.00
    balanced            10.40             441.00                 7.00            35.00
    fast                18.10             512.00                56.00            14.00
    """,
  outcomes: """
                            overshoot        settling time  valve travel  valve wear
    gentle    on the model       0.4%  1920 s (96 samples)         15.5%      0.4%/h
              at worst           3.6%  1920 s (96 samples)         16.9%      1.1%/h
    balanced  on the model       1.7%  1220 s (61 samples)         22.8%      1.5%/h
              at worst           4.0%  1220 s (61 samples)         26.2%      1.5%/h
    fast      on the model       1.2%   760 s (38 samples)        159.8%     48.2%/h
              at worst           4.7%   760 s (38 samples)        170.3%     48.2%/h
    """,
}

pub const four_decimals_report = Report {
  ..filtered_report,
  settings: """
              gain (%/degree)  integral time (s)  derivative time (s)  filter time (s)
    gentle             0.2030            32.8000               1.4000           7.0000
    balanced           0.4130            44.1000               4.2000           7.0000
    fast               0.6110            51.2000               5.6000           7.0000
    """,
}

pub const six_decimals_report = Report {
  summary: Summary { ..no_margin, noise: "0.2" },
  passed: "1,871 of 9,216",
  settings: """
              gain (%/degree)  integral time (s)  derivative time (s)  filter time (s)
    gentle           0.446000          51.200000             2.100000         7.125000
    balanced         0.483000          38.000000             5.600000         7.125000
    fast             0.980000          51.200000             5.600000         7.125000
    """,
  outcomes: """
                            overshoot       settling time  valve travel  valve wear
    gentle    on the model       0.0%  190 s (95 samples)         15.0%      0.0%/h
    balanced  on the model       3.4%   90 s (45 samples)         20.2%      9.7%/h
    fast      on the model       4.5%   44 s (22 samples)         54.3%     43.1%/h
    """,
}
