import random
import ./draws { any_loop, uniform }

fn recommending(setting: Setting, outcomes: [Outcome]) -> Recommendation {
  Recommendation { style: :fast, setting, outcomes }
}

test "any setting reads back from the table as just what was tested" (
  a: F64,
  b: F64,
  c: F64,
  d: F64,
) {
  setting = Setting { gain: a, integral_time: b, derivative_time: c, filter_time: d }
  table = settings_table([recommending(setting, [])])
  shown = table.lines()[1].words().list()[1..].map(word => word.to_float())
  expect shown == [a, b, c, d].map(x => if x.is_finite() { some(x) } else { none })
}

test "a measure that's within its limit never reads as over it" (seed: Int) {
  var rng = random.new(seed)

  // Two ways of rounding could only differ next to a tie.
  tie = (F64(rng.below(1000)) + 0.5) / 10.0
  for overshoot in [tie.nextafter(0.0), tie, tie.nextafter(200.0), uniform(edit rng, 0.0, 100.0)] {
    for limit in [overshoot, overshoot + uniform(edit rng, 0.0, 0.1), overshoot.ceil()] {
      shown = limited_cell(overshoot, limit, "").to_float() else panic("no number")
      expect shown <= limit and shown.is_near(overshoot, 0.050001)
    }
  }
}

test "each measure is at its worst on a process of its own, which may be the model" {
  first = each(0..3)
  outcomes = [
    Outcome { overshoot: 9.0, settling: 10, travel: 1.0, wear: 3.0 },
    Outcome { overshoot: 1.0, settling: 1234, travel: 2.0, wear: 19.96 },
    Outcome { overshoot: 2.0, settling: 20, travel: 30.0, wear: 0.0 },
  ]

  setting = Setting { gain: 1.0, integral_time: 1.0, derivative_time: 0.0, filter_time: 0.0 }
  var rng = random.new(1)
  trial = Trial { ..any_loop(edit rng).1, overshoot_limit: 10.0, wear_limit: 19.98 }
  rows = outcome_rows(recommending(setting, outcomes[first..] + outcomes[..first]), 0.1, trial)
  expect rows[1] == ["", "at worst", "9.0%", "123.4 s (1,234 samples)", "30.0%", "19.98%/h"]
}
