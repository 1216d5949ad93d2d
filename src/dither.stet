// Bounds what a sticky valve can do while the sensor's noise keeps shaking it.
//
// A controller's output is a kick, which comes from the noise and is known in advance, plus a part
// that changes slowly. However the slow part goes, large kicks make the valve slip, and a slip puts
// it in a known place. So its offset from the slow part stays in a range that's often a single
// point.
//
// None of this depends on the integral time or the process, so many runs share one answer.
import ./rows { Row, lanes, larger, smaller }

// The noise through a filter that starts at 0, and covers a share of the way to each sample.
pub data Filtered {
  highest: F64,       // its largest size
  widest_rise: F64,   // the furthest that a sample is from it
  levels: List<F64>,  // where it is at the start of each period
}

pub fn filter(noise: [F64], smoothing: F64, period: Size) -> Filtered {
  require period > 0

  var level = 0.0, highest = 0.0, widest_rise = 0.0, levels = List<F64>()
  for samples in noise.chunks(period) {
    levels.push(level)
    for error in samples {
      widest_rise = larger((error - level).abs(), widest_rise)
      level = (1.0 - smoothing) * level + smoothing * error
      highest = larger(level.abs(), highest)
    }
  }

  Filtered { highest, widest_rise, levels }
}

// The first three are those of `control.Terms`. `drift` is the most that the slow part of the
// output changes in a sample, in percent.
pub data Dither { proportional: F64, derivative: F64, smoothing: F64, drift: F64 }

// Returns the bias of each: the largest that a running average of the valve's offset can get, in
// percent. The average may begin from 0 at the start of any period, with the valve anywhere.
pub simd fn biases(
  dithers: [Dither],
  noise: [F64],
  stiction: F64,
  averaging: F64,
  period: Size,
) -> List<F64> {
  require dithers.size <= lanes, period > 0

  var proportional = [0.0; lanes], derivative = [0.0; lanes]
  var smoothing = [0.0; lanes], drift = [0.0; lanes]
  for k, dither in dithers {
    (proportional[k], derivative[k]) = (dither.proportional, dither.derivative)
    (smoothing[k], drift[k]) = (dither.smoothing, dither.drift)
  }

  // These are the running averages of the range's two ends, divided by `averaging`.
  var low_sum = [0.0; lanes], high_sum = [0.0; lanes]
  var filtered = [0.0; lanes], largest = [0.0; lanes]
  kept = 1.0 - averaging
  for samples in noise.chunks(period) {
    var low = [-F64.infinity(); lanes], high = [F64.infinity(); lanes]
    for k in 0..lanes {
      low_sum[k] = smaller(low_sum[k], 0.0)
      high_sum[k] = larger(high_sum[k], 0.0)
    }

    for error in samples {
      var kick: Row = [0.0; lanes]
      for k in 0..lanes {
        rise = error - filtered[k]
        filtered[k] = smoothing[k].mul_add(rise, filtered[k])
        kick[k] = (-derivative[k]).mul_add(rise, -proportional[k] * error)
      }

      for k in 0..lanes {
        (low[k], high[k]) = offsets_after(kick[k], low[k] - drift[k], high[k] + drift[k], stiction)
        low_sum[k] = kept.mul_add(low_sum[k], low[k])
        high_sum[k] = kept.mul_add(high_sum[k], high[k])
        largest[k] = larger(larger(high_sum[k], -low_sum[k]), largest[k])
      }
    }
  }

  List.filled_by(dithers.size, k => averaging * largest[k])
}

// A valve that's within its stiction of the kick stays where it is, and any other slips to the
// kick.
inline fn offsets_after(kick: F64, low: F64, high: F64, stiction: F64) -> (F64, F64) {
  (bottom, top) = (kick - stiction, kick + stiction)
  (low_stuck, high_stuck) = (larger(low, bottom), smaller(high, top))
  new_low = if high > top { smaller(low_stuck, kick) } else { low_stuck }
  new_high = if low < bottom { larger(high_stuck, kick) } else { high_stuck }
  (if high < bottom { kick } else { new_low }, if low > top { kick } else { new_high })
}
