import random
import ./draws { any_scale, any_sign }
import ./samples { oven }

// Each value once, in the order that they first come.
fn values<T>(items: [T], value: fn(T) -> F64) -> List<F64> {
  var found = List<F64>()
  for item in items { _ = found.push_unique(value(item)) }
  found
}

test "the grid has thousands of settings, of three digits, on both sides of the SIMC rule's" {
  settings = settings_for(oven)
  expect settings.size == 36864
  for setting in settings {
    for number in [
      setting.gain,
      setting.integral_time,
      setting.derivative_time,
      setting.filter_time,
    ] {
      expect "{number}".replace(".", "").trim_chars("0").size <= 3
    }
  }

  expect settings.any(setting => setting.gain < 0.3 and setting.integral_time > 200.0)
  expect settings.any(setting => setting.gain > 2.5 and setting.integral_time < 20.0)
}

test "each setting is tried with four filter times, or just the one that's given" {
  // The delay and one sample are 25.32 s.
  process = Process { ..oven, interval: 2.11 }
  settings = settings_for(process)
  for time in [0.0, 2.53, 6.33, 12.7] {
    expect settings.filter(setting => setting.filter_time == time) == settings_for(process, time)
  }

  expect settings_for(process, 1.23456)
    == settings_for(process, 0.0).map(setting => Setting { ..setting, filter_time: 1.23456 })
  expect settings_for(process, 0.0).size == 9216
}

test "with decimals, the grid is the usual one rounded, with no setting twice" (
  seed: Int,
  decimals: Decimals,
) {
  var rng = random.new(seed)
  interval = any_scale(edit rng, 1e-6, 1e6)
  process = Process {
    gain: any_sign(edit rng) * any_scale(edit rng, 1e-6, 1e8),
    lag: interval * any_scale(edit rng, 0.5, 1e5),
    delay: rng.below(100),
    interval,
  }

  (plain, settings) = (settings_for(process), settings_for(process, decimals: decimals))
  gains = values(plain, one => one.gain).map(x => rounded_above_zero(x, decimals))
  integral_times = values(plain, one => one.integral_time).map(x => rounded_above_zero(x, decimals))
  derivative_times = values(plain, one => one.derivative_time).map(x => rounded(x, decimals))
  filter_times = values(plain, one => one.filter_time).map(x => rounded(x, decimals))
  expected = [gains, integral_times, derivative_times, filter_times].map(xs => values(xs, x => x))
  expect values(settings, one => one.gain) == expected[0]
  expect values(settings, one => one.integral_time) == expected[1]
  expect values(settings, one => one.derivative_time) == expected[2]
  expect values(settings, one => one.filter_time) == expected[3]
  expect settings.size == expected[0].size * expected[1].size * expected[2].size * expected[3].size
}

test "with 0 decimals, a strong and quick process has one setting left" {
  quick = Process { gain: 100.0, lag: 0.1, delay: 1, interval: 0.01 }
  expect settings_for(quick, decimals: 0)
    == [Setting { gain: 1.0, integral_time: 1.0, derivative_time: 0.0, filter_time: 0.0 }]
}

test "a given filter time is rounded to the decimals too" {
  expect values(settings_for(oven, 7.125, 2), one => one.filter_time) == [7.13]
  expect values(settings_for(oven, 0.4, 0), one => one.filter_time) == [0.0]
}
