import random
import ./samples { uniform }

test "a filter's extremes and levels" {
  expect filter([4.0, -6.0, 2.0], 0.5, 2)
    == Filtered { highest: 2.0, widest_rise: 8.0, levels: [0.0, -2.0] }
}

test "the range after a kick is just where a valve in the range before it can be" {
  low = each(-4..=4)
  high = each(low..=4)
  places = List.filled_by(high - low + 1, i => if (low + i).abs() > 2 { 0.0 } else { F64(low + i) })
  expect offsets_after(0.0, F64(low), F64(high), 2.0)
    == (places.min() else 9.0, places.max() else 9.0)
}

// The slow part either wanders, or pulls away from the valve as fast as it may to build up a bias.
test "no valve's running average gets past the bias" (seed: Int, is_hostile: Bool) {
  var rng = random.new(seed)
  noise = List.filled_by(600, _ => rng.normal())
  dither = Dither {
    proportional: uniform(edit rng, 0.0, 0.3),
    derivative: uniform(edit rng, 0.0, 1.0),
    smoothing: uniform(edit rng, 0.05, 1.0),
    drift: uniform(edit rng, 0.0, 0.2).powi(2),
  }

  bias = biases([dither], noise, 0.5, 0.02, 100)[0]
  first = 100 * rng.below(6)
  pull = if rng.chance(0.5) { 1.0 } else { -1.0 }
  var position = uniform(edit rng, -2.0, 2.0), slow = 0.0, filtered = 0.0, average = 0.0
  for sample, error in noise {
    output = slow - dither.proportional * error - dither.derivative * (error - filtered)
    filtered += dither.smoothing * (error - filtered)
    if sample < first { continue }
    if (output - position).abs() > 0.5 { position = output }
    average += 0.02 * (position - slow - average)
    expect average.abs() <= bias + 1e-12
    slow += dither.drift * if is_hostile { pull } else { uniform(edit rng, -1.0, 1.0) }
  }
}

test "hard shaking leaves little bias, and none leaves all of the stiction" {
  var rng = random.new(1)
  noise = List.filled_by(5000, _ => rng.normal())
  shaken = Dither { proportional: 0.05, derivative: 0.5, smoothing: 0.1, drift: 0.01 }
  still = Dither { ..shaken, proportional: 0.0, derivative: 0.0 }
  [little, most] = biases([shaken, still], noise, 0.5, 0.005, 1000) else panic("there are two")
  expect little < 0.1 and most.is_near(0.5, 1e-6)
}
