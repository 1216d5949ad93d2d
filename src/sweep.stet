// The fast simulation: one controller in each SIMD lane, and blocks of lanes on every core.
//
// Each lane does the arithmetic of `control.simulate` in the same order, so the two agree to the
// bit.
import ./control { Outcome, Setting, Trial, overshoot_at }
import ./process { Process, approach_rate }

const lanes = 16
const samples_between_checks = 64

// Returns each setting's outcome, or none if the trial doesn't accept it.
pub fn screen(process: Process, trial: Trial, settings: [Setting]) -> List<Outcome?> {
  noise = trial.noise.map(degrees => degrees / trial.step)
  var outcomes: List<Outcome?> = List.filled(settings.size, none)
  outcomes.parallel_chunks(lanes, (first, edit block) => {
    run_block(process, trial, noise, settings[first..first + block.size], edit block)
  })

  outcomes
}

// `noise` is the trial's, as a share of the step.
simd fn run_block(
  process: Process,
  trial: Trial,
  noise: [F64],
  settings: [Setting],
  edit outcomes: [Outcome?],
) {
  require 1 <= settings.size <= lanes, outcomes.size == settings.size

  var proportional = [0.0; lanes], integral_rate = [0.0; lanes]
  var derivative = [0.0; lanes], smoothing = [0.0; lanes]
  for k in 0..lanes {
    // Spare lanes repeat the last setting, so they never keep a block running.
    terms = settings[min(k, settings.size - 1)].terms(process, trial.step)
    proportional[k] = terms.proportional
    integral_rate[k] = terms.integral
    derivative[k] = terms.derivative
    smoothing[k] = terms.smoothing
  }

  control.Valve { start, low, high, stiction } = trial.valve
  rate = approach_rate(process.lag_in_samples())
  reach = process.gain / trial.step
  band = trial.band / 100.0
  deadline = F64(trial.deadline)

  var progress = [0.0; lanes], filtered = [0.0; lanes]
  var integral = [start; lanes], position = [start; lanes]

  // Counting samples in floats keeps every row the same width. It's exact up to 2^53.
  var peak = [1.0; lanes], settling = [0.0; lanes], travel = [0.0; lanes], elapsed = 0.0

  // A ring of the positions that are still on their way to the process.
  var in_transit = List.filled(process.delay + 1, [start; lanes]), slot: Size = 0

  for first in 0..noise.size by samples_between_checks {
    for sensor_error in noise[first..min(first + samples_between_checks, noise.size)] {
      elapsed += 1.0
      for k in 0..lanes {
        peak[k] = if progress[k] > peak[k] { progress[k] } else { peak[k] }
        settling[k] = if (1.0 - progress[k]).abs() > band { elapsed } else { settling[k] }

        reading = progress[k] + sensor_error
        error = 1.0 - reading
        rise = reading - filtered[k]
        filtered[k] += smoothing[k] * rise
        integrated = integral[k] + integral_rate[k] * error
        wanted = integrated + (proportional[k] * error - derivative[k] * rise)
        raised = if wanted > low { wanted } else { low }
        output = if raised < high { raised } else { high }
        integral[k] = if output == wanted { integrated } else { integral[k] }

        push = (output - position[k]).abs()
        position[k] = if push > stiction { output } else { position[k] }
        travel[k] = if push > stiction { travel[k] + push } else { travel[k] }
      }

      in_transit[slot] = position
      slot = if slot + 1 == in_transit.size { 0 } else { slot + 1 }
      arriving = in_transit[slot]
      for k in 0..lanes {
        progress[k] += rate * (reach * (arriving[k] - start) - progress[k])
      }
    }

    // Overshoot and settling only grow, so a lane that has failed stays failed.
    var passing = 0
    for k in 0..lanes {
      passing += Int((overshoot_at(peak[k]) <= trial.overshoot_limit) & (settling[k] <= deadline))
    }

    if passing == 0 { break }
  }

  for k, edit result in outcomes {
    outcome = Outcome {
      overshoot: overshoot_at(peak[k]),
      settling: settling[k].to_int(0, noise.size) else panic("it's a count of samples"),
      travel: travel[k],
    }

    result = if trial.accepts(outcome) { outcome } else { none }
  }
}
