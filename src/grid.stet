// The settings that are tried.
import ./control { Setting }
import ./decimals { Decimals, rounded, rounded_above_zero }
import ./numbers { geometric, significant }
import ./process { Process }

const gain_count = 48
const integral_count = 24
const derivative_shares = [0.0, 0.05, 0.1, 0.15, 0.2, 0.3, 0.4, 0.5]  // of the delay
const filter_shares = [0.0, 0.1, 0.25, 0.5]                           // of the delay

// Returns the settings to try, already rounded to the digits that the report shows. They reach from
// far below the usual tuning rules to about where the loop becomes unstable. A given filter
// time is the only one that's tried, and is only rounded if `decimals` is given.
pub fn settings_for(
  fitted: Process,
  filter: F64? = none,
  decimals: Decimals? = none,
) -> List<Setting> {
  claim if filter is some(given) {
    every setting in result {
      identical(setting.filter_time, if decimals is some(n) { rounded(given, n) } else { given })
    }
  }

  claim if decimals is not none {
    every setting in result { setting.gain > 0.0 and setting.integral_time > 0.0 }
  }

  delay = F64(fitted.delay + 1) * fitted.interval  // Sampling is a delay too.
  lag = fitted.lag
  var gains = geometric(0.1, 0.6 + 1.2 * lag / delay, gain_count)
    .map(loop_gain => significant(loop_gain / fitted.gain.abs(), 3))
  var integral_times = geometric(max(delay / 4.0, lag / 50.0), 2.0 * (lag + delay), integral_count)
    .map(time => significant(time, 3))
  var derivative_times = derivative_shares.map(share => significant(share * delay, 3))
  var filter_times: List<F64> = match filter {
    some(given) => [given]
    none => filter_shares.map(share => significant(share * delay, 3))
  }

  if decimals is some(n) {
    gains = distinct(gains.map(gain => rounded_above_zero(gain, n)))
    integral_times = distinct(integral_times.map(time => rounded_above_zero(time, n)))
    derivative_times = distinct(derivative_times.map(time => rounded(time, n)))
    filter_times = distinct(filter_times.map(time => rounded(time, n)))
  }

  every_mix(gains, integral_times, derivative_times, filter_times)
}

// Neighbors tend to fail together, which lets a whole block of lanes stop early.
fn every_mix(
  gains: [F64],
  integral_times: [F64],
  derivative_times: [F64],
  filter_times: [F64],
) -> List<Setting> {
  claim every setting in result {
    is_in(setting.gain, gains)
      and is_in(setting.integral_time, integral_times)
      and is_in(setting.filter_time, filter_times)
  }

  var settings = List<Setting>()
  settings.reserve(gains.size * integral_times.size * derivative_times.size * filter_times.size)
  for gain in gains {
    for integral_time in integral_times {
      for derivative_time in derivative_times {
        for filter_time in filter_times {
          settings.push(Setting { gain, integral_time, derivative_time, filter_time })
        }
      }
    }
  }

  settings
}

spec fn is_in(x: F64, xs: [F64]) -> Bool {
  any other in xs { identical(other, x) }
}

// Rounding can make neighbors the same, and there's no use in trying or counting a setting twice.
fn distinct(take ascending: List<F64>) -> List<F64> {
  claim every x in result { is_in(x, old ascending) }

  ascending.dedup()
  ascending
}
