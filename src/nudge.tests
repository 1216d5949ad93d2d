// These go through `identify`, since the nudge matters for what's then fitted or refused.
import random
import ./draws { any_step_test, uniform, with_brief_move }
import ./process { Process }
import ./recording { Percent }
import ./response { identify }
import ./samples { StepTest }

// The valve's start.

test "a flicker in two of the first five readings keeps the start, and barely bends the fit" (
  seed: Int,
) {
  var rng = random.new(seed)
  drawn = StepTest { ..any_step_test(edit rng), start: uniform(edit rng, 1.0, 89.0) }
  var recording = drawn.record()
  steady = identify(recording)
  for _ in 0..2 {
    recording.valve[rng.below(5)] = drawn.start + uniform(edit rng, -1.0, 1.0)
  }

  found = identify(recording)
  expect found.nudge.start == drawn.start and found.nudge.move == steady.nudge.move
  if found.process.delay == steady.process.delay {
    expect (found.process.gain / steady.process.gain).is_near(1.0, 0.005)
  } else {
    // A delay that's midway between two samples may be fitted as either, each with its own gain.
    expect [found, steady].all(one => (F64(one.process.delay) - drawn.delay).abs() < 0.7)
    expect (found.process.gain / drawn.gain).is_near(1.0, 0.01)
  }
}

test "a move among the first five samples is refused, whichever side the median takes" {
  expect identify(StepTest { moves: [(each(1..5), each(10.0, -10.0))] }.record()) fails :no_baseline
}

test "a recording of fewer than five samples is refused" {
  size = each(2..5)
  expect identify(StepTest { size, moves: [(1, 10.0)] }.record()) fails :no_baseline
  expect identify(StepTest { size, moves: [] }.record()) fails :valve_still
}

// Which move is the nudge.

test "the least nudge is enough, wherever the valve starts" {
  start = each(0..100)
  written = "time,valve,temperature\n"
    + List
      .filled_by(40, k => "{k},{start}.0{Int(k >= 10)},{20.0 - F64(0.5).powi(max(k - 10, 0))}\n")
      .join("")
  expect identify(recording.parse(written)) succeeds
  expect identify(recording.parse(written.replace(".01,", ".00999,"))) fails :valve_still
}

// The rule is worked out in whole tenths of a percent, where ties are exact and common.
test "the nudge is the first position with the most distance times samples" (seed: Int) {
  var rng = random.new(seed)
  start = 100 + rng.below(800)
  var tenths = List.filled(10, start)
  for _ in 0..1 + rng.below(6) {
    offset = rng.choice([-62, -31, 31, 62, 93]) else panic("it isn't empty")
    tenths.grow_by(20 * (1 + rng.below(3)), start + offset)
  }

  weights =
    tenths.map(position => (position - start).abs() * tenths.count(other => other == position))
  first = weights.find_where(weight => weight == weights.max()) else panic("one is the most")
  valve = tenths.map(position => Percent(F64(position) / 10.0))
  changes = Process { gain: 1.5, lag: 2.0, delay: 1, interval: 1.0 }.respond(valve, valve[0])
  temperature = changes.map(change => change + 0.001 * rng.normal())
  found = identify(Recording { interval: 1.0, valve, temperature })
  expect found.nudge.move == valve[first] - valve[0]
}

test "a brief move, however large, changes neither the nudge nor the model" (seed: Int) {
  var rng = random.new(seed)
  drawn = any_step_test(edit rng)
  plain = StepTest {
    ..drawn,
    gain: drawn.gain.round_to(2),
    lag: drawn.lag.round(),
    delay: drawn.delay.round(),
  }

  found = identify(with_brief_move(edit rng, plain).record())
  expect found.nudge.move == 10.0 and found.process == identify(plain.record()).process
}
