// Shows that a loop that has settled can't fail in the rest of its run, which then needn't be run.
//
// While the output stays within its limits, the loop is linear apart from the valve's offset from
// the slow part of the output. src/dither.stet bounds that offset, provided that the slow part
// really is slow, and src/sensitivity.stet bounds what it does to the progress. If that keeps the
// progress within the tolerance, then the slow part is still slow and within the limits at the next
// sample, and so on to the end. Every step is a worst case, so a loop that isn't shown to be safe
// is simply run.
//
// The valve is measured here by the progress that it leads to, and both from the setpoint.
import parallel
import ./block { Course, Snapshot, stretch }
import ./control { Setting, Terms }
import ./dither { Dither, Filtered }
import ./rows { lanes }
import ./sensitivity { Plant, Sensitivity }

// These only affect how many runs end early, and how soon.
const looks_per_deadline = 4
const averages_per_lag = 8.0
const least_lag = 1000.0  // in samples

// The bias is taken to be at most this many stictions, until it's been measured.
const most_bias = 1.25

// What the noise does to a trial's settings, on any of its processes.
pub type Outlook {
  pub readonly period: Size,  // A run can end at any multiple of this.
  tolerance: F64,             // how far the progress may be from the setpoint
  averaging: F64,
  average_noise: F64,           // the largest that its running average gets, from any start
  filters: Map<u64, Filtered>,  // by the bits of the smoothing
  shakings: Map<Kick, Shaking> = Map(),
}

// The bits of the terms that a `Dither` has.
type Kick = (u64, u64, u64)
type Shaking { drift: F64, bias: F64 }

fn kick_of(terms: Terms) -> Kick {
  (terms.proportional.bits(), terms.derivative.bits(), terms.smoothing.bits())
}

// A quicker process drifts too much between kicks for the bounds to repay their cost.
pub fn is_promising(course: Course) -> Bool { course.process.lag_in_samples() >= least_lag }

// The courses are those of one trial.
pub fn Outlook.new(courses: [Course], settings: [Setting]) -> Outlook {
  require courses.size > 0

  trial = courses[0].trial
  period = (trial.deadline / looks_per_deadline + 1).round_up(stretch)
  fastest = courses.map(course => course.rate).max() else panic("there is a course")
  averaging = min(averages_per_lag * fastest, 1.0)

  var smoothings = Set.of([averaging.bits()])
  for setting in settings { smoothings.add(courses[0].terms(setting).smoothing.bits()) }
  filters = Map.of_pairs(parallel.map(smoothings.keys(), bits => {
    (bits, dither.filter(trial.noise, F64.from_bits(bits), period))
  }))

  average = filters.get(averaging.bits()) else panic("it was just added")
  var outlook = Outlook {
    period,
    tolerance: 0.999999 * min(trial.band, trial.overshoot_limit) / 100.0,
    averaging,
    average_noise: 2.0 * average.highest,
    filters,
  }

  outlook.shakings = outlook.measure_shaking(courses, settings)
  outlook
}

// Settings with the same kick share one measurement, at the largest of their drifts.
fn Outlook.measure_shaking(self, courses: [Course], settings: [Setting]) -> Map<Kick, Shaking> {
  var dithers = Map<Kick, Dither>()
  for course in courses {
    for setting in settings {
      terms = course.terms(setting)
      motion = @motion(course, terms) else continue
      Terms { proportional, derivative, smoothing, .. } = terms
      edit shared = dithers.get_or_insert(kick_of(terms), Dither {
        proportional,
        derivative,
        smoothing,
        drift: 0.0,
      })

      shared.drift = max(shared.drift, motion.drift / course.reach.abs())
    }
  }

  trial = courses[0].trial
  distinct = dithers.values()
  biases = parallel
    .map(distinct.chunks(lanes).list(), some_of => {
      dither.biases(some_of, trial.noise, trial.valve.stiction, @averaging, @period)
    })
    .flatten()

  var shakings = Map<Kick, Shaking>()
  for i, kick in dithers.keys() {
    shakings[kick] = Shaking { drift: distinct[i].drift, bias: biases[i] }
  }

  shakings
}

// Bounds that hold for as long as the progress is within the tolerance.
type Motion {
  drift: F64,     // the slow part's change in a sample
  pace: F64,      // the progress's change in a sample
  rounding: F64,  // more than rounding can add to the valve's offset, the noise or the drift
}

// Returns none if the output could reach a limit.
fn Outlook.motion(self, course: Course, terms: Terms) -> Motion? {
  scaled = in_progress(course, terms)
  Terms { proportional, integral, derivative, smoothing } = scaled
  filter = try @filters.get(smoothing.bits())
  lead = lead_of(course.rate, scaled)
  if not (sensitivity.is_ordinary(scaled) and lead < 0.9 and course.loudest <= 1.0) { return none }

  valve = course.trial.valve
  reach = course.reach.abs()
  rounding = 1e-12 * (
    1.0 / course.rate + (1.0 + reach) * (1.0 + 1.0 / integral) + proportional
      + derivative / smoothing
  )
  stiction = reach * valve.stiction
  kick = proportional * course.loudest + derivative * filter.widest_rise
  integral_step = integral * (@tolerance + course.loudest)
  integral_gap = @integral_gap(course.rate, scaled, stiction, rounding)

  // The way that the process has to go is from the heading to the valve. The derivative's part of
  // it is at most `lead` times the whole.
  way = (
    stiction + kick + integral_gap + integral_step + proportional * @tolerance + 2.0 * rounding
  ) / (1.0 - lead)
  settled = valve.start + 1.0 / course.reach
  room = reach * min(settled - valve.low, valve.high - settled)
  if not (way + @tolerance < room) { return none }

  pace = course.rate * way
  Motion {
    drift: integral_step + (proportional + 2.0 * derivative) * pace + rounding,
    pace,
    rounding,
  }
}

// The derivative's answer to the process's way.
fn lead_of(rate: F64, terms: Terms) -> F64 { rate * terms.derivative / terms.smoothing }

// The integral less the heading is a running average, at the process's own rate, of the valve's
// offset, the controller's other terms, and the integral's steps over the rate.
fn Outlook.integral_gap(self, rate: F64, terms: Terms, stiction: F64, rounding: F64) -> F64 {
  most_bias * stiction
    + (terms.proportional + 2.0 * lead_of(rate, terms)) * @tolerance
    + terms.integral / rate * (@tolerance + @average_noise + rounding)
}

fn in_progress(course: Course, terms: Terms) -> Terms {
  Terms {
    proportional: course.reach * terms.proportional,
    integral: course.reach * terms.integral,
    derivative: course.reach * terms.derivative,
    smoothing: terms.smoothing,
  }
}

// A loop that's safe once what's left of its start fits in `spare`.
pub type Prospect { terms: Terms, pace: F64, sensitivity: Sensitivity, pub readonly spare: F64 }

type Candidate { index: Size, terms: Terms, motion: Motion, bias: F64 }

// Returns none for each setting that will have to be run to the end.
pub fn Outlook.prospects(self, course: Course, settings: [Setting]) -> List<Prospect?> {
  var candidates = List<Candidate>()
  for index, setting in settings {
    if @candidate(course, index, course.terms(setting)) is some(found) { candidates.push(found) }
  }

  var prospects: List<Prospect?> = List.filled(settings.size, none)
  if candidates.is_empty() { return prospects }

  plant = Plant { rate: course.rate, delay: course.process.delay, averaging: @averaging }
  measured = parallel
    .map(candidates.chunks(lanes).list(), some_of => {
      sensitivity.measure(plant, some_of.map(candidate => candidate.terms), course.trial.deadline)
    })
    .flatten()

  for i, candidate in candidates {
    found = measured[i] else continue
    terms = candidate.terms

    // The noise's way through the integral is the one that isn't part of the kick.
    to_noise = terms.integral * (found.area + found.progress / @averaging)
    steady =
      found.progress * candidate.bias + to_noise * (@average_noise + candidate.motion.rounding)
    spare = @tolerance - steady
    if spare > 0.0 {
      prospects[candidate.index] = Prospect {
        terms,
        pace: candidate.motion.pace,
        sensitivity: found,
        spare,
      }
    }
  }

  prospects
}

fn Outlook.candidate(self, course: Course, index: Size, terms: Terms) -> Candidate? {
  shaking = try @shakings.get(kick_of(terms))
  motion = try @motion(course, terms)
  reach = course.reach.abs()
  if not (motion.drift / reach <= shaking.drift) { return none }
  if not (shaking.bias <= most_bias * course.trial.valve.stiction) { return none }

  // Few loops are less sensitive than this, so there would be nothing to spare.
  scaled = in_progress(course, terms)
  bias = reach * shaking.bias + motion.rounding
  if bias * 1.7 / (1.0 + scaled.proportional) > @tolerance { return none }
  Candidate { index, terms: scaled, motion, bias }
}

// Whether a loop stays within the tolerance for good, given where it is after this many periods.
pub fn Outlook.is_safe(
  self,
  course: Course,
  prospect: Prospect,
  periods: Size,
  at: Snapshot,
) -> Bool {
  Terms { proportional, derivative, smoothing, .. } = prospect.terms
  filter = @filters.get(smoothing.bits()) else panic("a prospect has a filter")
  filtered = at.filtered - filter.levels[periods]  // without the noise
  starts_slow = at.steepest <= prospect.pace
    and smoothing * (at.now - filtered).abs() <= prospect.pace
    and filtered.abs() <= @tolerance
    and (at.integral - at.heading).abs() <= proportional * @tolerance

  // The progress in transit, the integral and the filter each disturb the loop once.
  Sensitivity { progress, valve, .. } = prospect.sensitivity
  unrest = valve * at.furthest
    + progress / 2.0 * at.integral.abs()
    + valve * course.rate * derivative / smoothing * filtered.abs()
  starts_slow and unrest <= prospect.spare
}
