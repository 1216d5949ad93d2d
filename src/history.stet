// The plain simulation at each of its samples, for proofs. `control.simulate` and the SIMD lanes
// are both proved to follow it, and so to agree.
import ./control { Controller, Outcome, Setting, Terms, Trial, approach, filter, overshoot_at }
import ./process { Process, approach_rate }

pub spec data Run { trial: Trial, terms: Terms, delay: Size, rate: F64, reach: F64, interval: F64 }

pub spec fn run_of(process: Process, trial: Trial, setting: Setting) -> Run {
  Run {
    trial,
    terms: setting.terms(process, trial.step),
    delay: process.delay,
    rate: approach_rate(process.lag_in_samples()),
    reach: process.gain / trial.step,
    interval: process.interval,
  }
}

// `heading` is the progress that will be seen once the delay is over.
pub data Point { controller: Controller, heading: F64 }

// Where the loop is after this many samples.
pub spec fn Run.at(self, samples: Int) -> Point {
  decreases max(samples, 0)
  claim result.controller.travel >= 0.0
  claim @trial.valve.low <= result.controller.position <= @trial.valve.high

  valve = @trial.valve
  if samples <= 0 {
    return Point { controller: Controller.at_rest(valve), heading: 0.0 }
  }

  before = @at(samples - 1)
  measured = @at(samples - 1 - @delay).heading + @noise(samples - 1)
  controller = before.controller.after(@terms, valve, measured)
  Point {
    controller,
    heading: approach(before.heading, controller.position, valve.start, @rate, @reach),
  }
}

pub spec fn Run.noise(self, sample: Int) -> F64 { @trial.noise.get(sample) else 0.0 }
pub spec fn Run.progress(self, sample: Int) -> F64 { @at(sample - @delay).heading }
pub spec fn Run.measured(self, sample: Int) -> F64 { @progress(sample) + @noise(sample) }

pub spec fn Run.reading(self, sample: Int) -> F64 {
  filter(@at(sample).controller.reading, @measured(sample), @terms.reading_uptake)
}

pub spec fn Run.output(self, sample: Int) -> F64 {
  @trial.valve.limit(@at(sample).controller.wanted(@terms, @reading(sample)))
}

pub spec fn Run.peak(self, samples: Int) -> F64 {
  claim result >= 1.0

  if samples <= 0 { return 1.0 }
  if @progress(samples - 1) > @peak(samples - 1) {
    @progress(samples - 1)
  } else {
    @peak(samples - 1)
  }
}

pub spec fn Run.settling(self, samples: Int) -> Int {
  claim 0 <= result <= max(samples, 0)

  if samples <= 0 { return 0 }
  if (1.0 - @progress(samples - 1)).abs() > @trial.band / 100.0 {
    samples
  } else {
    @settling(samples - 1)
  }
}

pub spec fn Run.wear(self) -> F64 {
  (end, deadline) = (@at(@trial.noise.size), @at(@trial.deadline))
  @trial.wear(end.controller.travel, deadline.controller.travel, @interval)
}

// The trial accepts what has happened in this many samples.
pub spec fn Run.passes(self, samples: Int) -> Bool {
  overshoot_at(@peak(samples)) <= @trial.overshoot_limit and @settling(samples) <= @trial.deadline
}

pub spec fn Run.is_finite(self) -> Bool {
  @rate.is_finite() and @reach.is_finite() and @trial.valve.start.is_finite()
}

pub spec fn Run.ends_in(self, outcome: Outcome) -> Bool {
  samples = @trial.noise.size
  identical(outcome.overshoot, overshoot_at(@peak(samples)))
    and outcome.settling == @settling(samples)
    and identical(outcome.travel, @at(samples).controller.travel)
    and identical(outcome.wear, @wear())
}

// It makes no difference whether the delay comes before the lag or after it.
pub proof fn delay_commutes(run: Run, sample: Int) {
  spec felt = run.at(sample + 1 - run.delay).controller.position
  claim if run.is_finite() {
    identical(
      run.progress(sample + 1),
      approach(run.progress(sample), felt, run.trial.valve.start, run.rate, run.reach),
    )
  }
}
