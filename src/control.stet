// The plain simulation: one controller answers one change of setpoint, a sample at a time.
//
// The temperature is kept as progress, which is 0 at the start and 1 at the new setpoint, so that
// heating, cooling and steps down are all the same.
import ./history
import ./process { Process, approach_rate }

// The derivative is filtered with a lag of this share of its own time.
const derivative_filter = 0.1

const seconds_in_hour = 3600.0

// A PID controller in the ISA standard form.
pub data Setting {
  gain: F64,             // percent for each degree, and always positive
  integral_time: F64,    // seconds
  derivative_time: F64,  // seconds
  filter_time: F64,      // seconds, of the filter on the reading
}

// The valve. All are in percent.
pub data Valve { start: F64, low: F64, high: F64, stiction: F64 } where low <= start <= high

// The test that every setting is put through.
pub data Trial {
  valve: Valve,
  step: F64,             // the change of setpoint, in degrees
  noise: List<F64>,      // the sensor's error at each sample of the run, as a share of the step
  noise_level: F64,      // its RMS, in degrees
  band: F64,             // how close counts as settled, in percent of the step
  deadline: Size,        // the sample by which the loop has to have settled
  overshoot_limit: F64,  // in percent of the step
  wear_limit: F64,       // in percent of valve travel an hour
} where deadline < noise.size

pub data Outcome {
  overshoot: F64,  // of the true temperature, in percent of the step
  settling: Size,  // the first sample from which the temperature stays in the band
  travel: F64,     // all of the valve's movement, in percent
  wear: F64,       // its movement from the deadline's sample on, in percent an hour
}

// The wear of a valve that traveled this far in all, and `early_travel` of it before the deadline.
pub fn Trial.wear(self, travel: F64, early_travel: F64, interval: F64) -> F64 {
  hours = F64(@noise.size - @deadline) * interval / seconds_in_hour
  (travel - early_travel) / hours
}

// This is everything but wear, which is judged apart so that a refusal can say how much is needed.
pub fn Trial.accepts(self, outcome: Outcome) -> Bool {
  outcome.overshoot <= @overshoot_limit and outcome.settling <= @deadline
}

pub fn Trial.allows_wear(self, wear: F64) -> Bool { wear <= @wear_limit }

// No outcome is worse by any measure, and each measure is that of one of the outcomes.
pub spec fn is_worst(found: Outcome, outcomes: [Outcome]) -> Bool {
  (any outcome in outcomes { identical(outcome.overshoot, found.overshoot) })
    and (any outcome in outcomes { outcome.settling == found.settling })
    and (any outcome in outcomes { identical(outcome.travel, found.travel) })
    and (any outcome in outcomes { identical(outcome.wear, found.wear) })
    and every outcome in outcomes {
      (outcome.overshoot <= found.overshoot or found.overshoot.is_nan())
        and outcome.settling <= found.settling
        and (outcome.travel <= found.travel or found.travel.is_nan())
        and (outcome.wear <= found.wear or found.wear.is_nan())
    }
}

// The worst of each measure, which may come from different variants.
pub fn worst(outcomes: [Outcome]) -> Outcome {
  require outcomes.size > 0
  claim is_worst(result, outcomes)

  Outcome {
    overshoot: outcomes.map(outcome => outcome.overshoot).max() else panic("there is one"),
    settling: outcomes.map(outcome => outcome.settling).max() else panic("there is one"),
    travel: outcomes.map(outcome => outcome.travel).max() else panic("there is one"),
    wear: outcomes.map(outcome => outcome.wear).max() else panic("there is one"),
  }
}

// A setting as the multipliers for one sample, from progress to percent of valve.
pub data Terms {
  proportional: F64,
  integral: F64,
  derivative: F64,
  derivative_uptake: F64,  // the share of its gap that the derivative's filter covers
  reading_uptake: F64,     // the same for the filter on the reading
}

pub fn Setting.terms(self, process: Process, step: F64) -> Terms {
  proportional = @gain * step * process.gain.sign()
  derivative_lag = derivative_filter * @derivative_time + process.interval
  Terms {
    proportional,
    integral: proportional * process.interval / @integral_time,
    derivative: proportional * @derivative_time / derivative_lag,
    derivative_uptake: process.interval / derivative_lag,
    reading_uptake: process.interval / (@filter_time + process.interval),
  }
}

pub fn overshoot_at(peak: F64) -> F64 { (peak - 1.0) * 100.0 }

// Limits the controller's output to the valve's range.
pub fn Valve.limit(self, wanted: F64) -> F64 {
  claim @low <= result <= @high
  claim if @low <= wanted <= @high { result == wanted }

  raised = if wanted > @low { wanted } else { @low }
  if raised < @high { raised } else { @high }
}

// The valve sticks until it's pushed by more than its stiction, and then jumps to the output.
// Returns its position and its travel.
pub inline fn Valve.follow(self, output: F64, position: F64, travel: F64) -> (F64, F64) {
  push = (output - position).abs()
  if push > @stiction { (output, travel + push) } else { (position, travel) }
}

// The reading a sample later. With no filter it's just what was measured, which the sum could miss
// by a rounding.
pub inline fn filter(reading: F64, measured: F64, reading_uptake: F64) -> F64 {
  moved = reading + reading_uptake * (measured - reading)
  if reading_uptake == 1.0 { measured } else { moved }
}

// The controller and its valve, between two samples. `reading` has been through the setting's
// filter. `derivative_base` trails it through the derivative's own filter, and the derivative acts
// on the gap between the two.
pub data Controller {
  reading: F64,
  derivative_base: F64,
  integral: F64,
  position: F64,
  travel: F64,
}

pub fn Controller.at_rest(valve: Valve) -> Controller {
  Controller {
    reading: 0.0,
    derivative_base: 0.0,
    integral: valve.start,
    position: valve.start,
    travel: 0.0,
  }
}

pub inline fn Controller.integrated(self, terms: Terms, reading: F64) -> F64 {
  @integral + terms.integral * (1.0 - reading)
}

// The derivative acts on the reading and not the error, so a new setpoint doesn't kick it.
pub inline fn Controller.wanted(self, terms: Terms, reading: F64) -> F64 {
  @integrated(terms, reading)
    + (terms.proportional * (1.0 - reading) - terms.derivative * (reading - @derivative_base))
}

// Answers what the sensor measured at one sample.
pub inline fn Controller.after(self, terms: Terms, valve: Valve, measured: F64) -> Controller {
  claim if valve.low <= @position <= valve.high { valve.low <= result.position <= valve.high }

  reading = filter(@reading, measured, terms.reading_uptake)
  wanted = @wanted(terms, reading)
  output = valve.limit(wanted)
  (position, travel) = valve.follow(output, @position, @travel)
  Controller {
    reading,
    derivative_base: @derivative_base + terms.derivative_uptake * (reading - @derivative_base),
    // The integral doesn't wind up at a limit.
    integral: if output == wanted { @integrated(terms, reading) } else { @integral },
    position,
    travel,
  }
}

// The progress a sample later, while the process feels the valve at this position.
pub inline fn approach(progress: F64, position: F64, start: F64, rate: F64, reach: F64) -> F64 {
  progress + rate * (reach * (position - start) - progress)
}

// src/stepping.stet does the same arithmetic in the same order, and has to change with this.
pub fn simulate(process: Process, trial: Trial, setting: Setting) -> Outcome {
  // At every sample, the valve that the process feels is within the output limits.
  claim before approach(_, position, _, _, _) { trial.valve.low <= position <= trial.valve.high }
  claim approach.calls.size == trial.noise.size

  spec run = history.run_of(process, trial, setting)
  claim if run.is_finite() { run.ends_in(result) }

  valve = trial.valve
  terms = setting.terms(process, trial.step)
  rate = approach_rate(process.lag_in_samples())
  reach = process.gain / trial.step

  var controller = Controller.at_rest(valve), progress = 0.0, peak = 1.0, settling: Size = 0
  var early_travel = 0.0

  // A ring of the positions that are still on their way to the process.
  var in_transit = List.filled(process.delay + 1, valve.start), slot: Size = 0
  for sample, noise in trial.noise {
    invariant every position in in_transit { valve.low <= position <= valve.high }
    invariant if run.is_finite() {
      identical(controller, run.at(sample).controller)
        and identical(progress, run.progress(sample))
        and identical(peak, run.peak(sample))
        and settling == run.settling(sample)
        and identical(early_travel, run.at(min(sample, trial.deadline)).controller.travel)
    }

    invariant if run.is_finite() {
      every i, position in in_transit {
        age = if i < slot { slot - 1 - i } else { slot + process.delay - i }
        identical(position, run.at(sample - age).controller.position)
      }
    }

    if progress > peak { peak = progress }
    if (1.0 - progress).abs() > trial.band / 100.0 { settling = sample + 1 }

    controller = controller.after(terms, valve, progress + noise)
    if sample < trial.deadline { early_travel = controller.travel }
    in_transit[slot] = controller.position
    slot = if slot + 1 == in_transit.size { 0 } else { slot + 1 }
    progress = approach(progress, in_transit[slot], valve.start, rate, reach)
    proof history.delay_commutes(run, sample)
  }

  travel = controller.travel
  wear = trial.wear(travel, early_travel, process.interval)
  Outcome { overshoot: overshoot_at(peak), settling, travel, wear }
}
