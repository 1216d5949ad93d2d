// The plain simulation: one controller answers one change of setpoint, a sample at a time.
//
// The temperature is kept as progress, which is 0 at the start and 1 at the new setpoint, so that
// heating, cooling and steps down are all the same.
import ./process { Process, approach_rate }

// The derivative is filtered with a lag of this share of its own time.
const derivative_filter = 0.1

// A PID controller in the ISA standard form.
pub data Setting {
  gain: F64,             // percent for each degree, and always positive
  integral_time: F64,    // seconds
  derivative_time: F64,  // seconds
}

// The valve. All are in percent.
pub data Valve { start: F64, low: F64, high: F64, stiction: F64 } where low <= start <= high

// The test that every setting is put through.
pub data Trial {
  valve: Valve,
  step: F64,             // the change of setpoint, in degrees
  noise: List<F64>,      // the sensor's error at each sample of the run, as a share of the step
  noise_level: F64,      // its RMS, in degrees
  band: F64,             // how close counts as settled, in percent of the step
  deadline: Size,        // the sample by which the loop has to have settled
  overshoot_limit: F64,  // in percent of the step
}

pub data Outcome {
  overshoot: F64,  // of the true temperature, in percent of the step
  settling: Size,  // the first sample from which the temperature stays in the band
  travel: F64,     // all of the valve's movement, in percent
}

pub fn Trial.accepts(self, outcome: Outcome) -> Bool {
  outcome.overshoot <= @overshoot_limit and outcome.settling <= @deadline
}

// A setting as the multipliers for one sample, from progress to percent of valve.
pub data Terms { proportional: F64, integral: F64, derivative: F64, smoothing: F64 }

pub fn Setting.terms(self, process: Process, step: F64) -> Terms {
  proportional = @gain * step * process.gain.sign()
  filter_time = derivative_filter * @derivative_time + process.interval
  Terms {
    proportional,
    integral: proportional * process.interval / @integral_time,
    derivative: proportional * @derivative_time / filter_time,
    smoothing: process.interval / filter_time,
  }
}

pub fn overshoot_at(peak: F64) -> F64 { (peak - 1.0) * 100.0 }

// Limits the controller's output to the valve's range.
fn Valve.limit(self, wanted: F64) -> F64 {
  claim @low <= result <= @high
  claim if @low <= wanted <= @high { result == wanted }

  raised = if wanted > @low { wanted } else { @low }
  if raised < @high { raised } else { @high }
}

// src/stepping.stet does the same arithmetic in the same order, and has to change with this.
pub fn simulate(process: Process, trial: Trial, setting: Setting) -> Outcome {
  valve = trial.valve
  terms = setting.terms(process, trial.step)
  rate = approach_rate(process.lag_in_samples())
  reach = process.gain / trial.step

  var progress = 0.0, filtered = 0.0, integral = valve.start, position = valve.start
  var peak = 1.0, settling: Size = 0, travel = 0.0

  // A ring of the positions that are still on their way to the process.
  var in_transit = List.filled(process.delay + 1, valve.start), slot: Size = 0
  for sample, noise in trial.noise {
    // This is the rule that the valve never leaves the output limits. No other proof needs it.
    invariant valve.low <= position <= valve.high

    if progress > peak { peak = progress }
    if (1.0 - progress).abs() > trial.band / 100.0 { settling = sample + 1 }

    // The derivative acts on the reading and not the error, so a new setpoint doesn't kick it.
    reading = progress + noise
    error = 1.0 - reading
    rise = reading - filtered
    filtered += terms.smoothing * rise
    integrated = integral + terms.integral * error
    wanted = integrated + (terms.proportional * error - terms.derivative * rise)
    output = valve.limit(wanted)
    if output == wanted { integral = integrated }  // The integral doesn't wind up at a limit.

    // The valve sticks until it's pushed by more than its stiction, and then jumps to the output.
    push = (output - position).abs()
    if push > valve.stiction {
      position = output
      travel += push
    }

    in_transit[slot] = position
    slot = if slot + 1 == in_transit.size { 0 } else { slot + 1 }
    progress += rate * (reach * (in_transit[slot] - valve.start) - progress)
  }

  Outcome { overshoot: overshoot_at(peak), settling, travel }
}
