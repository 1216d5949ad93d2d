import random
import ./draws { uniform }
import ./samples { StepTest }

test "a clean recording gives back its process" (seed: Int) {
  var rng = random.new(seed)
  gain = uniform(edit rng, 0.1, 9.0).round_to(2) * (if rng.chance(0.5) { 1.0 } else { -1.0 })
  lag = uniform(edit rng, 1.0, 40.0).round_to(1)
  delay = rng.below(50)
  found = fit(StepTest { gain, lag, delay: F64(delay), interval: 2.0 }.record(), 100)
  expect found.process == Process { gain, lag: 2.0 * lag, delay, interval: 2.0 }
  expect found.baseline.is_near(60.0, 1e-9)
}

test "every move of the valve counts" {
  moves: List<(Int, F64)> = [(10, 5.0), (60, -10.0), (90, 5.0)]
  expect fit(StepTest { moves }.record(), 100).process
    == Process { gain: 1.5, lag: 20.0, delay: 5, interval: 1.0 }
}

test "a long delay is found to the sample" {
  found = fit(StepTest { lag: 30.0, delay: 777.0, size: 1000 }.record(), 970)
  expect found.process.delay == 777
}

test "a delay between samples goes to the nearest" {
  expect fit(StepTest { delay: 5.3 }.record(), 100).process.delay == 5
  expect fit(StepTest { delay: 5.7 }.record(), 100).process.delay == 6
}

fn squared_error(recording: Recording, model: StepTest) -> F64 {
  predicted = model.record().temperature
  List.filled_by(predicted.size, k => (recording.temperature[k] - predicted[k]).powi(2)).sum()
}

test "a noisy recording is fitted as well as the true process fits it" (seed: Int) {
  recording = StepTest { noise: 0.5, seed }.record()
  found = fit(recording, 100)
  shifted = Recording {
    ..recording,
    temperature: recording.temperature.map(degrees => degrees - found.baseline + 60.0),
  }

  Process { gain, lag, delay, .. } = found.process
  expect squared_error(shifted, StepTest { gain, lag, delay: F64(delay) })
    <= squared_error(recording, StepTest {})
}

// The search with nothing skipped or remembered.
fn plain_search(valve: [F64], start: F64, centered: [F64], max_delay: Size) -> Candidate {
  var delays = first_delays(max_delay)
  loop {
    candidates = delays.map(delay => search_lags(valve, start, centered, 0, delay))
    at = position_of_best(candidates)
    (low, high) = (delays[max(at - 1, 0)], delays[min(at + 1, delays.size - 1)])
    if delays[at] - low <= 1 and high - delays[at] <= 1 { return candidates[at] }

    delays = List.filled_by(delays_per_round + 1, i => low + (high - low) * i / delays_per_round)
    delays.dedup()
  }
}

test "the search finds just what the plain one does" (seed: Int) {
  var rng = random.new(seed)
  moves = List.filled_by(rng.below(3), _ => (rng.below(150), uniform(edit rng, -10.0, 10.0)))
  recording = StepTest { delay: uniform(edit rng, 0.0, 90.0), noise: 0.5, moves, seed }.record()
  centered = recording.temperature.map(degrees => degrees - 60.0)
  expect search_delays(recording.valve, recording.start(), centered, first_delays(140))
    == plain_search(recording.valve, recording.start(), centered, 140)
}

// The valve goes 5% above and below where it began, and stays at each for `hold` samples.
fn to_and_fro(first: Int, hold: Int, count: Size) -> List<(Int, F64)> {
  List.filled_by(count, i => {
    (first + i * hold, if i == 0 { 5.0 } else if i % 2 == 0 { 10.0 } else { -10.0 })
  })
}

test "the delay is found when the valve goes to and fro in less time than that" {
  moves = to_and_fro(36, 69, 80)
  recording = StepTest { lag: 15.7, delay: 176.0, size: 5556, moves }.record()
  expect fit(recording, 5500).process == Process { gain: 1.5, lag: 15.7, delay: 176, interval: 1.0 }
}

test "however the valve moves, a clean recording gives back its process" (
  seed: Int,
  is_regular: Bool,
) {
  var rng = random.new(seed)
  (lag, delay) = (uniform(edit rng, 0.5, 10.0).round_to(1), rng.below(200))
  (hold, count) = (3 + rng.below(30), 1 + rng.below(20))
  moves = if is_regular {
    to_and_fro(10, hold, count)
  } else {
    List.filled_by(count, _ => (10 + rng.below(hold * count), uniform(edit rng, -2.0, 2.0)))
  }

  size = 10 + hold * count + delay + 30
  found = fit(StepTest { lag, delay: F64(delay), size, moves }.record(), size - 12)
  expect found.process == Process { gain: 1.5, lag, delay, interval: 1.0 }
}

test "a process is at rest at the valve's start, even if the first readings are elsewhere" (
  seed: Int,
) {
  var rng = random.new(seed)
  (lag, delay) = (uniform(edit rng, 0.5, 30.0).round_to(1), rng.below(50))
  change = uniform(edit rng, -4.0, 4.0)
  moves: List<(Int, F64)> = [(0, change), (1 + rng.below(2), -change), (20, 10.0)]
  found = fit(StepTest { lag, delay: F64(delay), moves }.record(), 100)
  expect found.process == Process { gain: 1.5, lag, delay, interval: 1.0 }
  expect found.baseline.is_near(60.0, 1e-9)
}
