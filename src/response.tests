import math { pi }
import random
import ./draws { any_scale, any_sign, any_step_test, uniform, whole, with_brief_move }
import ./samples { StepTest, logged, one_lag, to_places, to_steps, two_lags }

// A usual step of the valve, with any temperature at all.
fn with_temperature(size: Size, degrees: fn(Int) -> F64) -> Recording {
  Recording { ..StepTest { size }.record(), temperature: List.filled_by(size, degrees) }
}

// From just enough samples before the nudge to well over an hour of them.
fn any_rest(edit rng: random.Rng) -> Size { whole(any_scale(edit rng, 5.0, 5000.0)) }

// Clear responses.

test "a clear response is accepted, and its noise is measured" (seed: Int, cools: Bool) {
  gain = if cools { -1.5 } else { 1.5 }
  found = identify(StepTest { gain, noise: 0.3, size: 300, seed }.record())
  expect found.nudge.start == 40.0 and found.nudge.move == 10.0
  expect found.process.gain.is_near(gain, 0.06)
  expect found.noise.is_near(0.3, 0.1)
}

test "two lags in series are close enough to one" {
  found = identify(with_temperature(200, k => {
    t = F64(max(k - 20, 0)) / 15.0
    60.0 + 10.0 * (1.0 - (1.0 + t) * (-t).exp())
  }))

  expect found.process.gain.is_near(1.0, 0.03)
}

// The other side of every refusal: real sensors are filtered and round, and real processes have a
// second lag.
test "a clear response is accepted from an imperfect sensor" (seed: Int) {
  var rng = random.new(seed)
  drawn = any_step_test(edit rng)
  clean = drawn.record()
  noise = any_scale(edit rng, 0.001, 0.1)
  resolution = any_scale(edit rng, 0.001, 0.5)
  memory = (-1.0 / any_scale(edit rng, 0.1, 30.0)).exp()
  follows = 1.0 - (-1.0 / (drawn.lag * uniform(edit rng, 0.01, 0.5))).exp()
  var sensed = 60.0, error = noise * rng.normal()
  temperature = clean.temperature.map(degrees => {
    sensed += follows * (degrees - sensed)
    error = memory * error + noise * (1.0 - memory * memory).sqrt() * rng.normal()
    sensed + error
  })

  found = identify(to_steps(Recording { ..clean, temperature }, resolution))
  expect (found.process.gain / drawn.gain).is_near(1.0, 0.1)
}

// Enough samples, before the nudge and after the delay.

test "the valve has to move, with samples on both sides" {
  expect identify(StepTest { moves: [] }.record()) fails :valve_still
  expect identify(StepTest { moves: [(4, 10.0)] }.record()) fails :no_baseline
  expect identify(StepTest { moves: [(5, 10.0)] }.record()) succeeds
  expect identify(StepTest { lag: 2.0, delay: 0.0, size: 30 }.record()) fails :ends_too_soon
  expect identify(StepTest { lag: 2.0, delay: 0.0, size: 31 }.record()) succeeds
}

test "a response that only begins in the last 10 samples is refused" {
  expect identify(StepTest { lag: 0.5, delay: 120.0 }.record()) fails :ends_too_soon
  expect identify(StepTest { lag: 0.5, delay: 119.0 }.record()) succeeds
}

test "wherever a clean recording is cut off, it's refused or gives the true process" (seed: Int) {
  var rng = random.new(seed)
  (lag, delay) = (any_scale(edit rng, 0.3, 10.0), rng.below(60))
  for answering in 0..14 {
    cut_off = StepTest { lag, delay: F64(delay), size: 21 + delay + answering }
    found = identify(cut_off.record()) catch _ { continue }
    expect answering >= 10 and found.process.delay == delay
    expect found.process.lag.is_near(lag, 0.01) and found.process.gain == cut_off.gain
  }
}

// Standing out from the noise and the sensor's steps.

test "noise alone is refused" (seed: Int) {
  expect identify(StepTest { gain: 0.0, noise: 0.3, seed }.record()) fails :lost_in_noise
}

test "a flat line is refused" {
  level = each(0.0, 20.1, -1e6, 1e-300)
  expect identify(with_temperature(100, _ => level)) fails Unclear
}

test "a glitch is refused, wherever it falls" {
  at = each(0, 21, 1500, 2995, 2999)
  expect identify(with_temperature(3000, k => if k == at { 900.0 } else { 20.0 })) fails Unclear
}

// A random walk now and then draws a true step response, which no test could tell from one.
test "of 100 random walks, at most two pass" {
  var passed = 0
  for seed in 0..100 {
    var rng = random.new(seed), degrees = 20.0
    walk = with_temperature(150, _ => {
      degrees += rng.normal()
      degrees
    })

    _ = identify(walk) catch _ { continue }
    passed += 1
  }

  expect passed <= 2
}

test "a sensor that ticks over by one step is refused" {
  expect identify(with_temperature(100, k => if k < 50 { 20.0 } else { 20.1 })) fails :too_coarse
}

test "a response too small for any sensor is refused" {
  tiny = StepTest {}.record().temperature.map(degrees => degrees * 1e-100)
  expect identify(with_temperature(150, k => tiny[k])) fails :too_coarse
}

// A temperature that was already moving.

test "a temperature that moves before the valve does is refused" {
  early = StepTest { moves: [(0, 10.0)], delay: 0.0, lag: 8.0 }.record().temperature
  expect identify(with_temperature(150, k => early[k])) fails Unclear
}

test "an oven that's still warming up or cooling down isn't answering the valve" {
  (change, moved_at) = (each(30.0, -30.0), each(50, 200))
  dead = StepTest { gain: 0.0, noise: 0.05, size: 3000, moves: [(moved_at, 10.0)] }.record()
  temperature =
    List.filled_by(3000, k => dead.temperature[k] + change * (1.0 - (-F64(k) / 500.0).exp()))
  expect identify(Recording { ..dead, temperature }) fails Unclear
}

test "whatever sets the temperature moving before the valve does, it's refused" (seed: Int) {
  var rng = random.new(seed)
  drawn = StepTest { ..any_step_test(edit rng), noise: uniform(edit rng, 0.0, 0.01) }
  lead = max(uniform(edit rng, 0.1, 1.0) * drawn.lag, 4.0)
  expect identify(StepTest { ..drawn, delay: -lead }.record()) fails Unclear
}

// Leveling off.

test "a steady drift, or a recording that was stopped early, is refused" {
  expect identify(with_temperature(150, k => 20.0 + 0.1 * F64(k))) fails :not_level
  expect identify(StepTest { lag: 100.0 }.record()) fails :not_level
}

test "a quick rise with a slow one behind it hasn't leveled off, whatever the valve does last" (
  seed: Int,
  is_endless: Bool,
  is_shut: Bool,
) {
  var rng = random.new(seed)
  hold = any_scale(edit rng, 200.0, 2000.0)
  (lag, delay) = (hold * any_scale(edit rng, 0.01, 0.1), hold * uniform(edit rng, 0.0, 0.1))
  quick = any_sign(edit rng) * uniform(edit rng, 10.0, 30.0)
  slow = quick * uniform(edit rng, 0.3, 2.0)  // as far as it gets in the recording
  slow_lag = hold * uniform(edit rng, 1.5, 5.0)
  var recording = logged(-any_rest(edit rng), whole(delay + hold), time => {
    t = max(time - delay, 0.0)
    share = if is_endless { t / hold } else { one_lag(t, slow_lag) / one_lag(hold, slow_lag) }
    quick * one_lag(t, lag) + slow * share
  })

  // The recording ends before this reaches the temperature.
  if is_shut {
    recording.valve[recording.valve.size - 1 - whole(delay / 2.0)..].fill(0.0)
  }

  expect identify(recording) fails :not_level
}

test "one lag that's 85% complete is level enough, with any rest before it" (seed: Int) {
  var rng = random.new(seed)
  (lag, delay) = (any_scale(edit rng, 20.0, 500.0), F64(rng.below(50)))
  rise = any_sign(edit rng) * uniform(edit rng, 10.0, 30.0)
  end = whole(delay + lag * any_scale(edit rng, 2.0, 20.0)) + 2
  expect identify(logged(-any_rest(edit rng), end, t => rise * one_lag(t - delay, lag))) succeeds
}

test "two lags in series that leveled off are accepted, however often the valve goes back" (
  seed: Int,
) {
  var rng = random.new(seed)
  lag = any_scale(edit rng, 10.0, 100.0)
  (second, delay) = (lag * uniform(edit rng, 0.05, 0.99), lag * uniform(edit rng, 0.0, 1.0))
  hold = whole(delay + (lag + second) * any_scale(edit rng, 3.0, 12.0))
  (rest, moves) = (any_rest(edit rng), 1 + rng.below(4))
  back = rng.choice([40.0, 30.0]) else panic("it isn't empty")
  positions = List.filled_by(moves, i => if i % 2 == 0 { 50.0 } else { back })
  var recording = logged(-rest, moves * hold, t => {
    List
      .filled_by(moves, i => {
        change = positions[i] - (positions.get(i - 1) else 40.0)
        1.5 * change * two_lags(t - F64(i * hold) - delay, lag, second)
      })
      .sum()
  })

  for i, position in positions { recording.valve[rest + i * hold..].fill(position) }
  expect identify(recording) succeeds
}

test "a climb isn't blamed on noise, when the fit misses the few samples before the nudge" {
  expect identify(
    logged(-5, 600, t => 10.0 * one_lag(t, 6.0) + max(t, 0.0) / 60.0)
  ) fails :not_level
}

test "noise isn't taken for a climb" {
  expect identify(StepTest { gain: 0.0, noise: 0.3, seed: 983190 }.record()) fails :lost_in_noise
}

test "a move at the very end doesn't pass for the nudge leveling off" {
  kicked = StepTest { lag: 40.0, delay: 0.0, size: 60, moves: [(20, 10.0), (56, 50.0)] }
  expect identify(kicked.record()) fails :not_level
}

test "no brief move makes up for a recording that was stopped early" (seed: Int) {
  var rng = random.new(seed)
  early = StepTest { lag: uniform(edit rng, 30.0, 100.0), delay: 0.0, size: 60 }
  expect identify(with_brief_move(edit rng, early).record()) fails Unclear
}

test "no brief move hides a temperature that's still climbing" {
  var oven =
    logged(-50, 600, t => 10.0 * one_lag(t - 20.0, 60.0) + 30.0 * one_lag(t - 20.0, 1000.0))
  oven.valve[each(50, 200, 350, 500, 647)..][..3].fill(each(40.0, 70.0))
  expect identify(oven) fails :not_level
}

test "the recovery from a longer move isn't taken for a climb" {
  var recording = logged(-50, 200, t => {
    rise = [(0.0, 15.0), (100.0, -75.0), (116.0, 75.0)]
    rise.sum(((at, change)) => change * two_lags(t - at - 4.0, 13.0, 8.0))
  })

  recording.valve[150..166].fill(0.0)
  expect identify(recording) succeeds
}

// Wandering, with any time at rest.

type Misfit = overshoots | falls_back | swings | shakes | disturbed

// A response of about 1 that the valve doesn't explain, and that's at rest by 10 lags.
fn Misfit.at(self, lags: F64, strength: F64) -> F64 {
  rise = one_lag(lags, 1.0)
  match self {
    :overshoots => 1.0 - (-lags / (1.0 + strength)).exp() * (2.0 * lags).cos()
    :falls_back =>
      1.5 * one_lag(lags, 0.5) - (0.5 + 0.3 * strength) * two_lags(lags - 2.0, 1.0, 0.9)
    :swings => rise + if lags < 8.0 { (0.2 + strength) * (lags * pi / 2.0).sin() } else { 0.0 }
    :shakes => rise + if lags < 8.0 { (0.7 + strength) * (lags * pi * 8.0).sin() } else { 0.0 }
    :disturbed => rise - if 4.0 < lags < 6.0 { 0.3 + 0.4 * strength } else { 0.0 }
  }
}

test "a response under a slow swing is refused" {
  clean = StepTest {}.record().temperature
  expect identify(with_temperature(150, k => clean[k] + 2.0 * (F64(k) / 7.0).sin())) fails :wanders
}

test "what's refused with little time at rest is refused with any more, before or after" (
  seed: Int,
  misfit: Misfit,
) {
  var rng = random.new(seed)
  (lag, delay) = (any_scale(edit rng, 15.0, 80.0), F64(rng.below(100)))
  (rise, strength) = (any_sign(edit rng) * uniform(edit rng, 10.0, 30.0), rng.float())
  end = whole(delay + 10.0 * lag)
  for (before, after) in [(5, 0), (any_rest(edit rng), any_rest(edit rng)), (5000, 0), (5, 5000)] {
    recording = logged(-before, end + after, time => {
      rise * misfit.at(max(time - delay, 0.0) / lag, strength)
    })

    expect identify(recording) fails Unclear
  }
}

test "a clear response stays clear with any time at rest, even from a poor sensor" (seed: Int) {
  var rng = random.new(seed)
  (lag, delay) = (any_scale(edit rng, 3.0, 80.0), uniform(edit rng, 0.0, 30.0))
  second = lag * uniform(edit rng, 0.05, 0.99)
  (noise, resolution) = (any_scale(edit rng, 0.01, 1.0), any_scale(edit rng, 0.01, 1.5))
  end = whole(delay + 10.0 * lag) + 100 + any_rest(edit rng)
  var recording =
    logged(-30 - any_rest(edit rng), end, t => 15.0 * two_lags(t - delay, lag, second))
  for edit degrees in recording.temperature { degrees += noise * rng.normal() }

  expect identify(to_steps(recording, resolution)) succeeds
}

// A larger move beside the nudge.

type Flaw = noisy | coarse | drifting | unfinished

test "a larger move afterward never makes up for a nudge that isn't clear" (seed: Int, flaw: Flaw) {
  var rng = random.new(seed)
  (lag, trim) =
    (any_scale(edit rng, 20.0, 60.0), any_sign(edit rng) * any_scale(edit rng, 0.1, 1.0))
  hold = whole(lag * if flaw is :unfinished { uniform(edit rng, 1.5, 1.8) } else { 40.0 })
  times = if flaw is :unfinished {
    uniform(edit rng, 2.0, 3.0)
  } else {
    uniform(edit rng, 10.0, 30.0)
  }

  brief = whole(0.9 * F64(hold) / times)  // Any longer, and this move would be the nudge.
  var recording = StepTest {
    lag,
    delay: 0.0,
    noise: trim.abs() * if flaw is :noisy { uniform(edit rng, 0.4, 1.0) } else { 0.001 },
    size: 100 + hold + brief,
    moves: [(100, trim), (100 + hold, (times - 1.0) * trim)],
    seed,
  }.record()

  (own, period) = (1.5 * trim.abs(), lag * uniform(edit rng, 5.0, 10.0))
  if flaw is :coarse { recording = to_steps(recording, own / 3.0) }
  for k, edit degrees in recording.temperature {
    if flaw is :drifting { degrees += 0.15 * own * (2.0 * pi * F64(k) / period).sin() }
  }

  alone = Recording {
    ..recording,
    valve: recording.valve[..100 + hold],
    temperature: recording.temperature[..100 + hold],
  }

  expect identify(alone) fails Unclear
  expect identify(recording) fails Unclear
}

test "a larger move that comes first doesn't make up for a nudge that isn't clear" {
  moves: List<(Int, F64)> = [(100, 10.0), (125, -9.9)]
  expect identify(StepTest { noise: 0.05, size: 3600, moves }.record()) fails :lost_in_noise
  expect identify(StepTest { noise: 0.005, size: 3600, moves }.record()) succeeds
}

test "a small nudge that's clear stays so, whatever the fit misses of a larger move" (seed: Int) {
  var rng = random.new(seed)
  (trim, lag) = (uniform(edit rng, 1.0, 2.0), any_scale(edit rng, 20.0, 60.0))
  var recording = logged(-3600, 1 + rng.below(300), t => {
    1.5 * (trim * two_lags(t + 3500.0, lag, 10.0) + (10.0 - trim) * two_lags(t, lag, 10.0))
  })

  recording.valve[100..3600].fill(40.0 + trim)
  expect identify(recording).nudge.move.is_near(trim, 1e-9)
}

// A sensor that fails, and a temperature that jumps.

type Failure = sticks | drops_out | tops_out

test "a sensor that fails isn't answering the valve" {
  var broken = StepTest { noise: 0.05 }.record()
  broken.temperature[120..].fill(-200.0)
  expect identify(broken) fails Unclear

  var stuck = StepTest { noise: 0.05 }.record()
  stuck.temperature[40..].fill(stuck.temperature[39])
  expect identify(stuck) fails Unclear
}

test "a noisy sensor that stops changing is refused, however it fails" (
  seed: Int,
  failure: Failure,
) {
  var rng = random.new(seed)
  drawn = StepTest { ..any_step_test(edit rng), noise: uniform(edit rng, 0.05, 0.2) }
  var recording = to_places(drawn.record(), 2)
  moved_at = drawn.moves[0].0
  fails_at = moved_at + whole(drawn.delay + drawn.lag * uniform(edit rng, 0.2, 2.0))
  (last, wild) = (recording.temperature[fails_at], uniform(edit rng, -1000.0, 2000.0))
  for edit degrees in recording.temperature[fails_at..] {
    degrees = match failure {
      :sticks => last
      :drops_out => wild
      :tops_out => if drawn.gain > 0.0 { min(degrees, last) } else { max(degrees, last) }
    }
  }

  expect identify(recording) fails Unclear
}

test "a sensor that drops out is refused, however quiet or coarse it was" (seed: Int) {
  var rng = random.new(seed)
  drawn = StepTest { ..any_step_test(edit rng), noise: any_scale(edit rng, 1e-4, 0.1) }
  var recording = to_places(drawn.record(), rng.below(4))
  wild = any_sign(edit rng) * any_scale(edit rng, 200.0, 1e5)
  recording.temperature[rng.below(drawn.size)..].fill(wild)
  expect identify(recording) fails Unclear
}

test "a lag is too short just when it's under half of the time between samples" (seed: Int) {
  var rng = random.new(seed)

  // With no noise at all, a jump would be one step of the sensor, and refused for that.
  drawn = StepTest { interval: significant(any_scale(edit rng, 0.01, 100.0), 2), noise: 1e-5 }
  for lag in [uniform(edit rng, 0.01, 0.499), 0.499] {
    expect identify(StepTest { ..drawn, lag }.record()) fails :jumps
  }

  for lag in [0.5, uniform(edit rng, 0.5, 2.0)] {
    expect identify(StepTest { ..drawn, lag }.record()) succeeds
  }
}

test "any other reason to refuse comes before a jump" {
  var broken = StepTest { noise: 0.05 }.record()
  broken.temperature[120..].fill(-200.0)
  expect identify(broken) fails :sensor_stuck
  expect identify(StepTest { lag: 0.01 }.record()) fails :too_coarse
  expect identify(StepTest { lag: 0.1, delay: 120.0 }.record()) fails :ends_too_soon
}
