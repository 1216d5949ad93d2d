// Why a stretch that's found to be clear of the output limits goes the same without them.
part of block

// The prover can't show that a subtraction is exact, so the lanes' claims take this as a condition.
// It's Sterbenz's lemma, and src/block.tests tries it.
pub spec fn is_fused_error_exact() -> Bool {
  opaque

  every gain: F64 {
    every reading: F64 {
      if gain.abs() <= 1e30 and 0.5 <= reading <= 2.0 {
        times_error(gain, reading) == gain * (1.0 - reading)
      }
    }
  }
}

// The test that `is_clear_of_limits` makes of a lane, whose readings are in this range.
spec fn has_room(run: Run, first: Int, lowest: F64, highest: F64) -> Bool {
  (before, terms, valve) = (run.at(first).controller, run.terms, run.trial.valve)
  error = larger((1.0 - lowest).abs(), (1.0 - highest).abs())
  rise = larger(highest, before.derivative_base) - smaller(lowest, before.derivative_base) + 1e-9
  swing = swing_of(terms, error, rise)
  lowest >= 0.5
    and highest <= 2.0
    and before.integral - swing > valve.low
    and before.integral + swing < valve.high
}

spec fn swing_of(terms: Terms, error: F64, rise: F64) -> F64 {
  gain = F64(stretch) * terms.integral.abs() + terms.proportional.abs()
  gain * error + terms.derivative.abs() * rise + 1e-6
}

spec fn reads_in(run: Run, from: Int, to: Int, lowest: F64, highest: F64) -> Bool {
  every sample in from..to { lowest <= run.reading(sample) <= highest }
}

spec fn measures_in(run: Run, from: Int, to: Int, low: F64, high: F64) -> Bool {
  every sample in from..to { low <= run.measured(sample) <= high }
}

// The reading stays between where it was and what's been measured since.
proof fn reading_stays(run: Run, from: Int, sample: Int, low: F64, high: F64) {
  require 0.0 <= run.terms.reading_uptake <= 1.0,
    0 <= from <= sample,
    -11000.0 <= low,
    high <= 11000.0
  require low <= run.at(from).controller.reading <= high,
    measures_in(run, from, sample + 1, low, high)
  decreases sample - from
  claim low - 1e-11 <= run.reading(sample) <= high + 1e-11

  spec was = run.at(sample).controller.reading
  if sample > from {
    reading_stays(run, from, sample - 1, low, high)
    prove identical(was, run.reading(sample - 1))
  }

  stays_between(was, run.measured(sample), run.terms.reading_uptake, low, high)
}

proof fn reading_is_moderate(run: Run, sample: Int) {
  require is_moderate(run), sample >= 0
  claim -10900.0 <= run.reading(sample) <= 10900.0

  prove every earlier in 0..sample + 1 { -10800.0 <= run.measured(earlier) <= 10800.0 } by {
    heading_is_in_reach(run, earlier - run.delay)
    prove run.noise(earlier).abs() <= 100.0
  }

  reading_stays(run, 0, sample, -10800.0, 10800.0)
}

proof fn derivative_base_stays(run: Run, from: Int, to: Int, low: F64, high: F64) {
  require 0.0 <= run.terms.derivative_uptake <= 1.0,
    0 <= from <= to,
    -11000.0 <= low,
    high <= 11000.0
  require low <= run.at(from).controller.derivative_base <= high, reads_in(run, from, to, low, high)
  decreases to - from
  claim low - 1e-11 <= run.at(to).controller.derivative_base <= high + 1e-11

  if to > from {
    spec was = run.at(to - 1).controller.derivative_base
    spec reading = run.reading(to - 1)
    derivative_base_stays(run, from, to - 1, low, high)
    prove identical(
      run.at(to).controller.derivative_base,
      was + run.terms.derivative_uptake * (reading - was),
    )
    stays_between(was, reading, run.terms.derivative_uptake, low, high)
  }
}

proof fn derivative_base_is_moderate(run: Run, sample: Int) {
  require is_moderate(run), sample >= 0
  claim run.at(sample).controller.derivative_base.abs() <= 11000.0

  prove every earlier in 0..sample { -10900.0 <= run.reading(earlier) <= 10900.0 } by {
    reading_is_moderate(run, earlier)
  }

  derivative_base_stays(run, 0, sample, -10900.0, 10900.0)
}

proof fn product_is_within(gain: F64, x: F64, most: F64) {
  require gain.abs() <= 1e30, x.abs() <= most <= 1e5, gain.abs() * most <= 200.0
  claim (gain * x).abs() <= gain.abs() * most + 1e-10
}

// Each sample adds at most `step` to the integral.
proof fn integral_creeps(run: Run, first: Int, samples: Int, step: F64) {
  require first >= 0, 0 <= samples <= stretch, 0.0 <= step <= 1.0
  require run.at(first).controller.integral.abs() <= 101.0
  require every sample in first..first + samples {
    (run.terms.integral * (1.0 - run.reading(sample))).abs() <= step
  }

  decreases samples
  claim has_crept(
    run.at(first).controller.integral,
    run.at(first + samples).controller.integral,
    samples,
    step,
  )

  if samples > 0 {
    spec last = first + samples - 1
    spec was = run.at(last).controller.integral
    spec added = run.terms.integral * (1.0 - run.reading(last))
    spec now = run.at(last + 1).controller.integral
    integral_creeps(run, first, samples - 1, step)
    prove identical(now, was + added) or identical(now, was)
    creeps_once(run.at(first).controller.integral, was, added, samples - 1, step)
  }
}

spec fn has_crept(from: F64, to: F64, samples: Int, step: F64) -> Bool {
  to.abs() <= 300.0 and (to - from).abs() <= F64(samples) * (step + 1e-10)
}

proof fn creeps_once(from: F64, to: F64, added: F64, samples: Int, step: F64) {
  require from.abs() <= 101.0, 0 <= samples < stretch, added.abs() <= step <= 1.0
  require has_crept(from, to, samples, step)
  claim has_crept(from, to + added, samples + 1, step) and has_crept(from, to, samples + 1, step)

  prove F64(samples) * (step + 1e-10) + (step + 5e-11) <= F64(samples + 1) * (step + 1e-10) <= 130.0
}

proof fn swing_has_parts(terms: Terms, error: F64, rise: F64) {
  require terms.integral.abs() <= 1e30,
    terms.proportional.abs() <= 1e30,
    terms.derivative.abs() <= 1e30
  require 0.0 <= error <= 1.0, 0.0 <= rise <= 1e5

  spec step = terms.integral.abs() * error
  spec push = terms.proportional.abs() * error
  spec brake = terms.derivative.abs() * rise
  claim 0.0 <= swing_of(terms, error, rise) <= 1e40
  claim if swing_of(terms, error, rise) <= 101.0 {
    0.0 <= step <= 0.9
      and push <= 200.0
      and brake <= 200.0
      and F64(stretch) * (step + 1e-10) + (push + 1e-10) + (brake + 1e-10) + 5e-7
        <= swing_of(terms, error, rise)
  }
}

proof fn room_is_small(integral: F64, swing: F64, low: F64, high: F64) {
  require 0.0 <= low, high <= 100.0, 0.0 <= swing <= 1e40
  require integral - swing > low, integral + swing < high
  claim 0.0 <= integral <= 100.0 and swing <= 101.0
}

proof fn output_is_inside(
  valve: Valve,
  from: F64,
  swing: F64,
  integrated: F64,
  samples: Int,
  step: F64,
  push: F64,
  most_push: F64,
  brake: F64,
  most_brake: F64,
) {
  require 0.0 <= valve.low, valve.high <= 100.0, 0.0 <= from <= 100.0, 0.0 <= swing <= 101.0
  require from - swing > valve.low, from + swing < valve.high
  require 0 <= samples <= stretch, 0.0 <= step <= 1.0, has_crept(from, integrated, samples, step)
  require push.abs() <= most_push <= 1e40, brake.abs() <= most_brake <= 1e40
  require F64(stretch) * step + most_push + most_brake + 5e-7 <= swing
  claim integrated > 0.0 and valve.low < integrated + (push - brake) < valve.high

  prove most_push <= 102.0 and most_brake <= 102.0
  prove F64(samples) * (step + 1e-10) <= F64(stretch) * step + 1e-7
}

// A zero's sign is all that the fused error can change, and that's lost in a sum that isn't zero.
proof fn sums_are_same(x: F64, a: F64, b: F64, y: F64) {
  require a == b
  claim if x + b > 0.0 { x + a == x + b and identical(x + a, x + b) }
  claim if x + (b - y) > 0.0 {
    x + (a - y) == x + (b - y) and identical(x + (a - y), x + (b - y))
  }
}

proof fn inside_is_free(run: Run, sample: Int) {
  spec before = run.at(sample).controller
  spec reading = run.reading(sample)

  require is_fused_error_exact(), is_moderate(run), sample >= 0, 0.5 <= reading <= 2.0
  require before.integrated(run.terms, reading) > 0.0
  require run.trial.valve.low < before.wanted(run.terms, reading) < run.trial.valve.high

  claim is_free(run, sample)

  spec free = free_step(run.terms, before.derivative_base, before.integral, reading)
  sums_are_same(
    before.integral,
    times_error(run.terms.integral, reading),
    run.terms.integral * (1.0 - reading),
    0.0,
  )
  sums_are_same(
    free.0,
    times_error(run.terms.proportional, reading),
    run.terms.proportional * (1.0 - reading),
    run.terms.derivative * (reading - before.derivative_base),
  )
}

proof fn error_is_within(reading: F64, lowest: F64, highest: F64) {
  require 0.5 <= lowest <= reading <= highest <= 2.0
  claim (1.0 - reading).abs() <= larger((1.0 - lowest).abs(), (1.0 - highest).abs()) <= 1.0

  prove 1.0 - highest <= 1.0 - reading <= 1.0 - lowest
}

proof fn rise_is_within(run: Run, first: Int, sample: Int, lowest: F64, highest: F64) {
  require is_moderate(run), 0 <= first <= sample, lowest >= 0.5, highest <= 2.0
  require reads_in(run, first, sample + 1, lowest, highest)

  spec derivative_base = run.at(first).controller.derivative_base
  spec rise = larger(highest, derivative_base) - smaller(lowest, derivative_base) + 1e-9
  claim (run.reading(sample) - run.at(sample).controller.derivative_base).abs() <= rise <= 1e5

  derivative_base_is_moderate(run, first)
  derivative_base_stays(
    run,
    first,
    sample,
    smaller(lowest, derivative_base),
    larger(highest, derivative_base),
  )
  spec low = smaller(lowest, derivative_base)
  spec high = larger(highest, derivative_base)
  gap_is_within(run.reading(sample), run.at(sample).controller.derivative_base, low, high)
}

proof fn gap_is_within(a: F64, b: F64, low: F64, high: F64) {
  require -11000.0 <= low <= a <= high <= 11000.0, low - 1e-11 <= b <= high + 1e-11
  claim (a - b).abs() <= high - low + 1e-9 <= 1e5
}

proof fn room_is_enough(run: Run, first: Int, samples: Int, lowest: F64, highest: F64) {
  require is_fused_error_exact(), is_moderate(run), first >= 0, 0 <= samples < stretch
  require has_room(run, first, lowest, highest),
    reads_in(run, first, first + samples + 1, lowest, highest)
  claim is_free(run, first + samples)

  spec terms = run.terms
  spec valve = run.trial.valve
  spec before = run.at(first).controller
  spec now = run.at(first + samples).controller
  spec reading = run.reading(first + samples)
  spec error = larger((1.0 - lowest).abs(), (1.0 - highest).abs())
  spec rise =
    larger(highest, before.derivative_base) - smaller(lowest, before.derivative_base) + 1e-9
  spec step = terms.integral.abs() * error + 1e-10
  spec swing = swing_of(terms, error, rise)
  error_is_within(reading, lowest, highest)
  rise_is_within(run, first, first + samples, lowest, highest)
  swing_has_parts(terms, error, rise)
  room_is_small(before.integral, swing, valve.low, valve.high)

  // Each of the three terms is within its part of the swing.
  prove every sample in first..first + samples + 1 {
    (terms.integral * (1.0 - run.reading(sample))).abs() <= step
  } by {
    error_is_within(run.reading(sample), lowest, highest)
    product_is_within(terms.integral, 1.0 - run.reading(sample), error)
  }

  product_is_within(terms.proportional, 1.0 - reading, error)
  product_is_within(terms.derivative, reading - now.derivative_base, rise)
  prove 0.0 <= step <= 1.0
  integral_creeps(run, first, samples, step)
  creeps_once(before.integral, now.integral, terms.integral * (1.0 - reading), samples, step)
  output_is_inside(
    valve,
    before.integral,
    swing,
    now.integrated(terms, reading),
    samples + 1,
    step,
    terms.proportional * (1.0 - reading),
    terms.proportional.abs() * error + 1e-10,
    terms.derivative * (reading - now.derivative_base),
    terms.derivative.abs() * rise + 1e-10,
  )
  inside_is_free(run, first + samples)
}

// The first sample that isn't free would have been reached rightly, and so be within the range.
proof fn none_is_limited(run: Run, first: Int, low: F64, high: F64, loudest: F64) {
  spec free = free_for(run, first, stretch)
  spec was = run.at(first).controller.reading
  spec ends = reading_range(was, low, high, loudest)

  require is_fused_error_exact(),
    is_moderate(run),
    first >= 0,
    is_no_louder(run.trial.noise, loudest)
  require has_room(run, first, ends.0, ends.1)
  require stays_in(run, first, min(free + 1, stretch), low, high)

  claim free == stretch

  if free < stretch {
    readings_are_in_range(run, first, free + 1, low, high, loudest)
    room_is_enough(run, first, free, ends.0, ends.1)
  }
}

proof fn readings_are_in_range(
  run: Run,
  first: Int,
  samples: Int,
  low: F64,
  high: F64,
  loudest: F64,
) {
  spec was = run.at(first).controller.reading
  spec ends = reading_range(was, low, high, loudest)

  require is_moderate(run), first >= 0, is_no_louder(run.trial.noise, loudest)
  require ends.0 >= 0.5, ends.1 <= 2.0, stays_in(run, first, samples, low, high)

  claim reads_in(run, first, first + samples, ends.0, ends.1)

  if first > 0 {
    reading_is_moderate(run, first - 1)
    prove identical(was, run.reading(first - 1))
  }

  spec lowest = smaller(was, low - loudest)
  spec highest = larger(was, high + loudest)
  prove 0.5 <= lowest <= was <= highest <= 2.0
  prove lowest <= low - loudest and high + loudest <= highest
  prove ends.0 <= lowest - 1e-11 and highest + 1e-11 <= ends.1
  prove every sample in first..first + samples { lowest <= run.measured(sample) <= highest } by {
    sum_is_within(run.progress(sample), run.noise(sample), low, high, loudest)
  }

  prove every sample in first..first + samples { ends.0 <= run.reading(sample) <= ends.1 } by {
    reading_stays(run, first, sample, lowest, highest)
  }
}

proof fn sum_is_within(progress: F64, noise: F64, low: F64, high: F64, loudest: F64) {
  require low <= progress <= high,
    noise.abs() <= loudest,
    low - loudest >= 0.5,
    high + loudest <= 2.0
  claim low - loudest <= progress + noise <= high + loudest

  prove low - loudest == low + -loudest
}

// The lanes' claims are about the runs that meet this.
spec fn Block.is_covered(self, course: Course, k: Lane16) -> Bool {
  is_fused_error_exact()
    and is_moderate(course.run(@gains, k))
    and is_no_louder(course.trial.noise, course.loudest)
}

// A passing lane began its stretch rightly, and the range holds it up to its first limited sample.
spec fn Block.is_in_range(self, course: Course, k: Lane16, before: State, range: Span) -> Bool {
  run = course.run(@gains, k)
  samples = min(free_for(run, @elapsed, stretch) + 1, stretch)
  @is_passing(k)
    and @is_covered(course, k)
    and identical(before.lane(k), run.at(@elapsed))
    and stays_in(run, @elapsed, samples, range.low[k], range.high[k])
}

spec fn Block.is_passing(self, k: Lane16) -> Bool { (@passing >> k) & 1 == 1 }
