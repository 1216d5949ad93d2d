// The loop as a textbook writes it, in degrees and seconds, with the whole history kept. It calls
// none of the program's code, and its arithmetic is arranged differently.
import ./control { Outcome, Setting, Trial }
import ./process { Process }

pub fn simulate(process: Process, trial: Trial, setting: Setting) -> Outcome {
  dt = process.interval
  valve = trial.valve
  gain = if process.gain > 0.0 { setting.gain } else { -setting.gain }
  decay = (-dt / process.lag).exp()
  filter = setting.derivative_time / 10.0

  var temperatures: List<F64> = [0.0], positions = List.filled(process.delay + 1, valve.start)
  var error_sum = 0.0, slope = 0.0, last_reading = 0.0
  for k, noise in trial.noise {
    sensor = temperatures[k] + noise * trial.step
    reading = (setting.filter_time * last_reading + dt * sensor) / (setting.filter_time + dt)
    error = trial.step - reading
    slope = (filter * slope + reading - last_reading) / (filter + dt)
    last_reading = reading
    reset = (error_sum + error * dt) / setting.integral_time
    wanted = valve.start + gain * (error + reset - setting.derivative_time * slope)
    if valve.low <= wanted <= valve.high { error_sum += error * dt }

    output = wanted.clamp(valve.low, valve.high)
    before = positions[positions.size - 1]
    positions.push(if (output - before).abs() > valve.stiction { output } else { before })
    heading = process.gain * (positions[k + 1] - valve.start)
    temperatures.push(decay * temperatures[k] + (1.0 - decay) * heading)
  }

  misses = temperatures[..trial.noise.size].map(degrees => 100.0 * (degrees / trial.step - 1.0))
  moves = List.filled_by(positions.size - 1, k => (positions[k + 1] - positions[k]).abs())
  late = moves.last_items(trial.noise.size - trial.deadline)
  Outcome {
    overshoot: max(misses.max() else 0.0, 0.0),
    settling: (misses.find_last_where(miss => miss.abs() > trial.band) else -1) + 1,
    travel: moves.sum(),
    wear: 3600.0 / dt * late.sum() / F64(late.size),
  }
}
