// A block of controllers, one in each SIMD lane, that go through a trial side by side.
//
// This file judges the lanes, a stretch of samples at a time, and src/stepping.stet moves them.
// The small factors and terms in its bounds allow for rounding. src/proofs/ shows that they're
// enough, and `stet doc src/block.stet --code` prints this file without its proofs.
part stepping, proofs/limits, proofs/pace, proofs/steps, proofs/verdicts

import masks { Lane16 }
import ./control { Controller, Setting, Terms, Trial, Valve, approach, filter, overshoot_at }
import ./history { Point, Run }
import ./process { Process, approach_rate }
import ./rows { Gains, Row, is_no_louder, lanes, larger, largest_size, smaller }

const stretch = 128
const glance = 8  // A rough range looks at one sample in this many.

// What's needed to choose among the settings that pass. It's exactly the plain simulation's.
pub data Score { settling: Size, travel: F64, wear: F64 }

pub fn Score.or_worse(self, other: Score) -> Score {
  Score {
    settling: max(@settling, other.settling),
    travel: max(@travel, other.travel),
    wear: max(@wear, other.wear),
  }
}

// What all lanes share.
pub type Course {
  pub readonly process: Process,
  pub readonly trial: read Trial,
  pub readonly loudest: F64,  // the furthest that any of the noise is from 0
  pub readonly rate: F64,
  pub readonly reach: F64,
}
  claim is_no_louder(@trial.noise, @loudest)
  claim identical(@rate, approach_rate(@process.lag_in_samples()))
  claim identical(@reach, @process.gain / @trial.step)

pub fn Course.new(process: Process, trial: Trial) -> Course {
  Course {
    process,
    trial,
    loudest: largest_size(trial.noise),
    rate: approach_rate(process.lag_in_samples()),
    reach: process.gain / trial.step,
  }
}

fn Course.terms(self, setting: Setting) -> Terms { setting.terms(@process, @trial.step) }

// The runs that the lanes are proved for. Any others are only tested.
pub spec fn is_in_scope(run: Run) -> Bool { is_fused_error_exact() and is_moderate(run) }

// A setting has a score just if it passes the plain run, and the score is that run's.
pub spec fn Course.is_true_score(self, setting: Setting, found: Score?) -> Bool {
  opaque

  run = history.run_of(@process, @trial, setting)
  end = @trial.noise.size
  if not is_in_scope(run) { return true }

  score = found else return not run.passes(end)
  run.passes(end)
    and score.settling == run.settling(end)
    and score.travel == travel_at(run, end)
    and identical(score.wear, run.wear())
}

// The same, in terms of what `simulate` returns.
pub proof fn true_score_is_plain(course: Course, setting: Setting, found: Score?) {
  require is_in_scope(history.run_of(course.process, course.trial, setting))
  require course.is_true_score(setting, found)
  claim {
    plain = control.simulate(course.process, course.trial, setting)
    match found {
      none => not course.trial.accepts(plain)
      some(score) => course.trial.accepts(plain)
        and score.settling == plain.settling
        and score.travel == plain.travel
        and identical(score.wear, plain.wear)
    }
  }
}

// The delay comes after the lag here, and before it in the plain simulation, which makes no
// difference. So `heading` is the progress that will be seen once the delay is over. The other
// rows are those of a `Controller`.
type State {
  reading: Row,
  derivative_base: Row,
  integral: Row,
  position: Row,
  travel: Row,
  heading: Row,
}

type Span { low: Row, high: Row }

pub type Block {
  gains: Gains,
  state: State,
  elapsed: Size = 0,

  // A ring of the progress at each sample, with sample `elapsed` at `slot`. It has room for a
  // stretch as well as the delay, so a stretch never overwrites what it started from, and can be
  // run again.
  progress: List<Row>,
  slot: Size = 0,

  // The most that `heading` has moved in a sample, in this lap of the ring and in the one before.
  pace: Row = [0.0; lanes],
  pace_before: Row = [0.0; lanes],

  early_travel: Row = [0.0; lanes],  // The travel before the deadline, once that has come.

  settling: Row = [0.0; lanes],  // Floats keep every row the same width, and are exact up to 2^53.
  passing: u16,                  // A bit for each lane that the trial accepts so far.
  needs_limits: Bool = true,     // Whether the last stretch may have reached an output limit.
}

// This lane has the setting, and has done with it just what the plain simulation does.
pub spec fn Block.is_running(self, course: Course, lane: Int, setting: Setting) -> Bool {
  opaque

  run = history.run_of(course.process, course.trial, setting)
  0 <= lane < lanes
    and if is_in_scope(run) {
      identical(course.run(@gains, lane), run) and @follows(course, lane)
    }
}

pub spec fn Block.carries_on(self, before: Block, course: Course) -> Bool {
  every lane in 0..lanes {
    every setting: Setting {
      if before.is_running(course, lane, setting) { @is_running(course, lane, setting) }
    }
  }
}

pub fn Block.new(course: Course, settings: [Setting]) -> Block {
  require 1 <= settings.size <= lanes
  claim every lane, setting in settings { result.is_running(course, lane, setting) }

  zeros = [0.0; lanes]
  start = [course.trial.valve.start; lanes]
  Block {
    gains: Gains.of(settings.map(setting => course.terms(setting))),
    state: State {
      reading: zeros,
      derivative_base: zeros,
      integral: start,
      position: start,
      travel: zeros,
      heading: zeros,
    },
    progress: List.filled((course.process.delay + 1).round_up(stretch) + stretch, zeros),
    passing: masks.bitmask_x16(k => k < settings.size),
  }
}

// Overshoot and settling only grow, so a lane that has failed stays failed.
pub spec fn Block.is_finished(self, course: Course) -> Bool {
  @elapsed >= course.trial.noise.size or @passing == 0
}

// Returns none if the trial doesn't accept the lane.
pub fn Block.score(self, course: Course, lane: Size) -> Score? {
  require lane < lanes
  proved require @is_finished(course)
  claim every setting: Setting {
    if @is_running(course, lane, setting) { course.is_true_score(setting, result) }
  } by {
    spec run = course.run(@gains, lane)
    if @follows(course, lane) { failure_lasts(run, @elapsed, course.trial.noise.size) }
  }

  if (@passing >> lane) & 1 == 0 { return none }
  Score {
    settling: @settling[lane].to_int(0, @elapsed) else panic("it's a count of samples"),
    travel: @state.travel[lane],
    wear: course.trial.wear(@state.travel[lane], @early_travel[lane], course.process.interval),
  }
}

// Runs until the noise ends or every lane has failed.
pub simd fn Block.run(edit self, course: Course) {
  claim @carries_on(old self, course)
  claim @is_finished(course)

  while @elapsed < course.trial.noise.size and @passing != 0 {
    invariant every k in 0..lanes {
      if (old self).follows(course, k) { @follows(course, k) }
    }

    @run_stretch(course)
  }
}

inline fn Block.run_stretch(edit self, course: Course) {
  require @elapsed < course.trial.noise.size
  claim every k in 0..lanes {
    if (old self).follows(course, k) { @follows(course, k) }
  } by {
    failure_lasts(course.run(@gains, k), old @elapsed, @elapsed)
  }

  noise = course.trial.noise[@elapsed..min(@elapsed + stretch, course.trial.noise.size)]
  prove every k in 0..lanes {
    if (old self).is_live(course, k) { @can_advance(course, k, noise) }
  }

  to_deadline = course.trial.deadline - @elapsed
  if 0 < to_deadline <= noise.size { @note_early_travel(course, noise[..to_deadline]) }

  range = @advance(course, noise)

  @judge(course, range, noise.size)
  prove every k in 0..lanes {
    if (old self).is_live(course, k) { @can_move_on(course, k, noise.size) }
  }

  @move_on(proof_only(course), noise.size)
}

// The deadline can be anywhere in a stretch. So this runs as far as that, and then goes back.
inline fn Block.note_early_travel(edit self, course: Course, noise: [F64]) {
  claim every k in 0..lanes {
    if (old self).is_ready(course, k, noise) {
      @is_plain(course, k, 0)
        and identical(@early_travel[k], travel_at(course.run(@gains, k), @elapsed + noise.size))
    }
  }

  before = @state
  @step_within_limits(course, noise)
  @early_travel = @state.travel
  @state = copy before
}

inline fn Block.move_on(edit self, course: ProofOnly<Course>, samples: Size) {
  claim @elapsed == old @elapsed + samples
  claim every k in 0..lanes {
    if (old self).can_move_on(course, k, samples) { @follows(course, k) }
  } by {
    if samples == stretch {
      ring_moves_on(@progress, old @slot, @slot, k, course.run(@gains, k), old @elapsed)
    }
  }

  @elapsed += samples
  @slot += stretch
  if @slot == @progress.size { (@slot, @pace_before, @pace) = (0, @pace, [0.0; lanes]) }
}

// Runs a stretch, and returns a range of each lane's progress in it that's close enough to judge
// by.
//
// Most stretches stay well clear of the output limits. So this tries one without them, and runs it
// again if they could have mattered.
inline fn Block.advance(edit self, course: Course, noise: [F64]) -> Span {
  claim every k in 0..lanes {
    if (old self).can_advance(course, k, noise) { @has_advanced(course, k, noise.size, result) }
  }

  before = @state
  if not @needs_limits and noise.size == stretch and course.process.delay > 0 {
    @step_freely(course, noise)
    prove every k in 0..lanes {
      if (old self).can_advance(course, k, noise) {
        @can_note_pace(course, before, k, @free_pass(course, k).sure)
      }
    }

    @note_pace(course, before)
    prove every k in 0..lanes {
      if (old self).can_advance(course, k, noise) {
        @is_sure_for(course, k, @free_pass(course, k).sure) and @is_plain_while_free(course, k)
      }
    }

    // With a shorter delay, an output beyond a limit could spoil the very sample that's looked at.
    if course.process.delay >= glance / 2 {
      rough = @rough_range(proof_only(course))

      if @is_decisive(course.trial, rough) and @is_clear_of_limits(course, before, rough) {
        return rough
      }
    }

    exact = @exact_range(proof_only(course), stretch)

    if @is_clear_of_limits(course, before, exact) { return exact }
    @state = copy before
  }

  prove every k in 0..lanes {
    if (old self).can_advance(course, k, noise) { @can_advance(course, k, noise) }
  }

  @step_within_limits(course, noise)
  prove every k in 0..lanes {
    if (old self).can_advance(course, k, noise) { @can_note_pace(course, before, k, noise.size) }
  }

  @note_pace(course, before)
  prove every k in 0..lanes {
    if (old self).can_advance(course, k, noise) {
      @is_sure_for(course, k, noise.size) and @is_plain(course, k, noise.size)
    }
  }

  var range = @rough_range(proof_only(course))
  if noise.size < stretch or not @is_decisive(course.trial, range) {
    range = @exact_range(proof_only(course), noise.size)
  }

  @needs_limits = not @is_clear_of_limits(course, before, range)
  range
}

// The progress at each sample of the stretch that starts at `elapsed`.
inline fn Block.latest(self, samples: Size) -> [Row] { @progress[@slot..@slot + samples] }

inline fn Block.holds_where_passing(self, holds: fn(Lane16) -> Bool) -> Bool {
  @passing & ~masks.bitmask_x16(holds) == 0
}

// A lane that went past a limit may hold NaNs from there on. They're skipped.
inline fn range_of(samples: [Row], spacing: Size) -> Span {
  claim every k in 0..lanes { spans(result, samples, spacing, k) }
  claim every k in 0..lanes { is_high_seen(result, samples, k) }

  var low = [F64.infinity(); lanes], high = [-F64.infinity(); lanes]
  for i in 0..samples.size by spacing {
    invariant every k in 0..lanes { not low[k].is_nan() and not high[k].is_nan() }
    invariant every k in 0..lanes {
      spans(Span { low, high }, samples.first_items(i), spacing, k)
    }

    invariant spacing != glance or i % glance == 0

    for k in 0..lanes {
      low[k] = smaller(samples[i][k], low[k])
      high[k] = larger(samples[i][k], high[k])
    }
  }

  Span { low, high }
}

inline fn Block.exact_range(self, course: ProofOnly<Course>, samples: Size) -> Span {
  claim every k in 0..lanes {
    every sure in 0..=samples {
      if 1 <= samples <= stretch and @is_sure_for(course, k, sure) {
        stays_in(
          course.run(@gains, k),
          @elapsed,
          min(sure + 1, samples),
          result.low[k],
          result.high[k],
        ) and (sure < samples or reaches(course.run(@gains, k), @elapsed, samples, result.high[k]))
      }
    }
  } by {
    every_sample_is_seen(self, course, k, sure, samples, result)
  }

  range_of(@latest(samples), 1)
}

// In a sample, the process covers a share of the way to where the valve is taking it. That way
// can't grow by more than the valve's travel, nor be longer than the valve's whole range.
inline fn Block.note_pace(edit self, course: Course, before: State) {
  claim every k in 0..lanes {
    every sure in 0..=stretch {
      if (old self).can_note_pace(course, before, k, sure) { @knows_pace(course, k, sure) }
    }
  }

  Valve { start, low, high, .. } = course.trial.valve
  reach = course.reach.abs()
  for k in 0..lanes {
    way = (course.reach * (before.position[k] - start) - before.heading[k]).abs()
    moved = 1.000000001 * @state.travel[k] - before.travel[k] + 1e-9
    @pace[k] = larger(@pace[k], course.rate * smaller(way + reach * moved, reach * (high - low)))
  }

  prove every k in 0..lanes {
    every sure in 0..=stretch {
      if (old self).can_note_pace(course, before, k, sure) { @knows_pace(course, k, sure) }
    }
  } by {
    spec run = course.run(@gains, k)
    spec pace = pace_after(run, @elapsed, @state.travel[k])
    prove identical(@pace[k], larger((old @pace)[k], pace))
    pace_is_enough(run, @elapsed, sure, @state.travel[k])
    paces_join(run, @elapsed - @slot, @elapsed, @elapsed + sure, (old @pace)[k], pace)
  }
}

// Looks at a few samples of a stretch, and allows for how far the others can be from those.
inline fn Block.rough_range(self, course: ProofOnly<Course>) -> Span {
  claim every k in 0..lanes {
    every sure in 0..=stretch {
      if @is_sure_for(course, k, sure) and (sure == stretch or course.process.delay >= glance / 2) {
        stays_in(
          course.run(@gains, k),
          @elapsed,
          min(sure + 1, stretch),
          result.low[k],
          result.high[k],
        )
      }
    }
  }

  var range = range_of(@latest(stretch)[glance / 2..], glance)
  spec seen = range
  for k in 0..lanes {
    doubt = 1.000001 * F64(glance / 2) * larger(@pace[k], @pace_before[k]) + 1e-9
    range.low[k] -= doubt
    range.high[k] += doubt
  }

  prove every k in 0..lanes {
    every sure in 0..=stretch {
      if @is_sure_for(course, k, sure) and (sure == stretch or course.process.delay >= glance / 2) {
        stays_in(
          course.run(@gains, k),
          @elapsed,
          min(sure + 1, stretch),
          range.low[k],
          range.high[k],
        )
      }
    }
  } by {
    glances_are_enough(self, course, k, sure, seen)
  }

  range
}

// Whether a stretch is sure to go the same with the limits or without, in each lane that passes.
inline fn Block.is_clear_of_limits(self, course: Course, before: State, range: Span) -> Bool {
  claim every k in 0..lanes {
    if result and @is_in_range(course, k, before, range) { @free_pass(course, k).sure == stretch }
  } by {
    spec run = course.run(@gains, k)
    spec ends = reading_range(before.reading[k], range.low[k], range.high[k], course.loudest)
    prove has_room(run, @elapsed, ends.0, ends.1)
    none_is_limited(run, @elapsed, range.low[k], range.high[k], course.loudest)
  }

  Valve { low, high, .. } = course.trial.valve
  @holds_where_passing(k => {
    (lowest, highest) =
      reading_range(before.reading[k], range.low[k], range.high[k], course.loudest)
    error = larger((1.0 - lowest).abs(), (1.0 - highest).abs())
    rise =
      larger(highest, before.derivative_base[k]) - smaller(lowest, before.derivative_base[k]) + 1e-9
    gain = F64(stretch) * @gains.integral[k].abs() + @gains.proportional[k].abs()
    swing = gain * error + @gains.derivative[k].abs() * rise + 1e-6
    is_error_exact = (lowest >= 0.5) & (highest <= 2.0)
    is_error_exact & (before.integral[k] - swing > low) & (before.integral[k] + swing < high)
  })
}

// The reading stays between where it was and what's measured, while the progress is in this range.
inline fn reading_range(was: F64, low: F64, high: F64, loudest: F64) -> (F64, F64) {
  (smaller(was, low - loudest) - 1e-9, larger(was, high + loudest) + 1e-9)
}

// Whether there's nothing to gain by knowing a stretch's range more closely.
inline fn Block.is_decisive(self, trial: Trial, range: Span) -> Bool {
  claim every k in 0..lanes {
    if result and @is_passing(k) { is_within_limit(trial, range.high[k]) }
  }

  last = @latest(stretch)[stretch - 1]
  @holds_where_passing(k => {
    is_within_limit(trial, range.high[k]) & (not may_have_come_in(trial, range, last, k))
  })
}

// Brings the settling times, and the lanes that pass, up to the end of the latest stretch.
inline fn Block.judge(edit self, course: Course, range: Span, samples: Size) {
  claim every k in 0..lanes { (old self).is_passing(k) or not @is_passing(k) }
  claim every k in 0..lanes {
    if (old self).can_judge(course, k, samples, range) { @is_judged(course, k, samples) }
  } by {
    counts_are_exact(course.run(@gains, k).settling(@elapsed + samples), course.trial.deadline)
    range_decides_overshoot(course.run(@gains, k), @elapsed, samples, range.low[k], range.high[k])
  }

  settling = @settling_after(course, range, samples)
  @settling = settling
  deadline = F64(course.trial.deadline)
  @passing &= masks.bitmask_x16(
    k => is_within_limit(course.trial, range.high[k]) & (settling[k] <= deadline)
  )
}

inline fn Block.settling_after(self, course: Course, range: Span, samples: Size) -> Row {
  claim @has_settling(course, samples, range, samples, result)

  trial = course.trial
  last = copy @latest(samples)[samples - 1]
  var settling = copy @settling, count = F64(@elapsed)
  if @holds_where_passing(k => not may_have_come_in(trial, range, last, k)) {
    count += F64(samples)
    for k in 0..lanes {
      settling[k] = if is_outside(trial, last[k]) { count } else { settling[k] }
    }

    prove every k in 0..lanes {
      if @can_judge(course, k, samples, range) {
        settling[k] == F64(course.run(@gains, k).settling(@elapsed + samples))
      }
    } by {
      ring_gives(self, course, k, samples, samples - 1)
      prove count == F64(@elapsed + samples)
      prove not may_have_come_in(trial, range, last, k)
      if not is_outside(trial, last[k]) {
        stays_settled(course.run(@gains, k), @elapsed, samples, range.low[k], range.high[k])
      }
    }
  } else {
    for i, row in @latest(samples) {
      invariant @elapsed + samples > 1 << 48 or count == F64(@elapsed + i)
      invariant @has_settling(course, samples, range, i, settling)

      prove every k in 0..lanes {
        if @can_judge(course, k, samples, range) {
          identical(row[k], course.run(@gains, k).progress(@elapsed + i))
        }
      } by {
        ring_gives(self, course, k, samples, i)
      }

      proof counts_are_exact(@elapsed + i, 0)
      count += 1.0
      for k in 0..lanes {
        settling[k] = if is_outside(trial, row[k]) { count } else { settling[k] }
      }
    }
  }

  settling
}

// Whether a lane ends a stretch inside the band, but may not have been there throughout.
inline fn may_have_come_in(trial: Trial, range: Span, last: Row, k: Lane16) -> Bool {
  may_have_been_out = is_outside(trial, range.low[k]) | is_outside(trial, range.high[k])
  may_have_been_out & (not is_outside(trial, last[k]))
}

inline fn is_outside(trial: Trial, progress: F64) -> Bool {
  (1.0 - progress).abs() > trial.band / 100.0
}

inline fn is_within_limit(trial: Trial, progress: F64) -> Bool {
  overshoot_at(larger(progress, 1.0)) <= trial.overshoot_limit
}
