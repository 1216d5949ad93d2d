import random
import ./process { Process, approach_rate }
import ./samples { uniform }
import ./textbook

// Adds up the response to a single push, for long enough that nothing is left of a stable one.
fn plain_measure(plant: Plant, terms: Terms, samples: Size) -> Sensitivity {
  var history = List.filled(plant.delay + 1, 0.0), integral = 0.0, filtered = 0.0, stepped = 0.0
  var sums = Sensitivity { area: 0.0, progress: 0.0, valve: 0.0 }
  for k in 0..samples {
    seen = history[k]
    integral -= terms.integral * seen
    push = if k == 0 { 1.0 } else { 0.0 }
    valve = push + integral - terms.proportional * seen - terms.derivative * (seen - filtered)
    filtered += terms.smoothing * (seen - filtered)
    last = history[k + plant.delay]
    next = (1.0 - plant.rate) * last + plant.rate * valve
    history.push(next)
    stepped += next
    sums.area += stepped.abs()
    sums.progress += (last + (next - last) / plant.averaging).abs()
    sums.valve += valve.abs()
  }

  sums
}

test "the bounds hold however soon the response is cut off" (seed: Int) {
  var rng = random.new(seed)
  (any_process, _) = textbook.any_loop(edit rng)
  process = Process { ..any_process, gain: 1.0 }
  rate = approach_rate(process.lag_in_samples())
  plant = Plant {
    rate,
    delay: process.delay,
    averaging: min(rate * uniform(edit rng, 1.0, 9.0), 1.0),
  }

  loops = List.filled_by(3, _ => textbook.any_setting(edit rng, process, 4.0).terms(process, 1.0))
  for k, found in measure(plant, loops, rng.below(150)) {
    bound = found else continue
    sums = plain_measure(plant, loops[k], 2000)
    expect sums.area <= bound.area and sums.progress <= bound.progress and sums.valve <= bound.valve
  }
}

test "they hold with a delay and a derivative time of hundreds of samples" (seed: Int) {
  var rng = random.new(seed)
  lag = textbook.any_scale(edit rng, 100.0, 1500.0)
  process = Process { gain: 1.0, lag, delay: 20 + rng.below(600), interval: 1.0 }
  rate = approach_rate(lag)
  plant = Plant { rate, delay: process.delay, averaging: rate * uniform(edit rng, 8.0, 16.0) }
  terms = textbook.any_plant_setting(edit rng, process).terms(process, 1.0)
  samples = 6 * lag.to_int_clamped(0, 1500) + 12 * process.delay
  bound = measure(plant, [terms], rng.below(samples))[0] else return
  sums = plain_measure(plant, terms, 4 * samples)
  expect sums.area <= bound.area and sums.progress <= bound.progress and sums.valve <= bound.valve
}

const oven = Plant { rate: 0.02, delay: 5, averaging: 0.1 }
const steady = Terms { proportional: 3.0, integral: 0.06, derivative: 4.0, smoothing: 0.8 }

test "once the response has died away, the bounds are close" {
  bound = measure(oven, [steady], 600)[0] else panic("it's stable")
  sums = plain_measure(oven, steady, 2000)
  expect bound.area.is_near(sums.area, 0.01)
  expect bound.progress.is_near(sums.progress, 0.001) and bound.valve.is_near(sums.valve, 0.001)
}

test "a loop that's unstable, or acts the wrong way, has no bounds" {
  terms = each(Terms { ..steady, proportional: 30.0 }, Terms { ..steady, integral: -1e-9 })
  expect measure(oven, [terms], each(0, 10, 600, 20000)) == [none]
}
