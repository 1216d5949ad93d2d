import random
import ./samples { uniform }
import ./textbook

// The lanes' proofs take this as a condition.
test "the fused error is exact for a reading from a half to two" (seed: Int, any_gain: F64) {
  var rng = random.new(seed)
  edges = [
    0.5,
    F64(0.5).nextafter(1.0),
    F64(1).nextafter(0.0),
    1.0,
    F64(1).nextafter(2.0),
    F64(2).nextafter(1.0),
    2.0,
  ]
  for reading in List.filled_by(200, _ => uniform(edit rng, 0.5, 2.0)) + edges {
    for gain in [
      any_gain,
      textbook.any_sign(edit rng) * textbook.any_scale(edit rng, 1e-320, 1e30),
    ] {
      if gain.is_finite() { expect times_error(gain, reading) == gain * (1.0 - reading) }
    }
  }
}

test "a snapshot is of where the plain loop is" (seed: Int) {
  var rng = random.new(seed)
  (process, drawn) = textbook.any_plant_loop(edit rng, uniform(edit rng, 300.0, 900.0), 1)
  trial = Trial { ..drawn, overshoot_limit: 1e9 }
  settings = List.filled_by(lanes, _ => textbook.any_plant_setting(edit rng, process))
  (lane, samples) = (rng.below(lanes), stretch * (1 + rng.below(6)))
  course = Course(process, trial)
  var block = Block(course, settings)
  block.run(course, samples)

  valve = trial.valve
  var controller = Controller.at_rest(valve), progress = List.filled(process.delay + 1, 0.0)
  for sample, noise in trial.noise[..samples] {
    controller = controller.after(course.terms(settings[lane]), valve, progress[sample] + noise)
    heading = progress[progress.size - 1]
    progress.push(approach(heading, controller.position, valve.start, course.rate, course.reach))
  }

  in_transit = progress[samples..]
  moves = List.filled_by(process.delay, i => (in_transit[i + 1] - in_transit[i]).abs())
  expect block.snapshots(course)[lane] == Snapshot {
    now: in_transit[0] - 1.0,
    heading: in_transit[process.delay] - 1.0,
    furthest: in_transit.map(x => (x - 1.0).abs()).max() else 0.0,
    steepest: moves.max() else 0.0,
    filtered: controller.filtered - 1.0,
    integral: course.reach * (controller.integral - valve.start) - 1.0,
  }
}
