// What a block knows of each lane between stretches, and why its verdicts are the plain ones.
part of block

// A lane that passes is just where the plain run is, and any other has failed in the plain run too.
spec fn Block.follows(self, course: Course, k: Lane16) -> Bool {
  run = course.run(@gains, k)
  if not (@is_covered(course, k) and @elapsed <= course.trial.noise.size) { return false }
  if not @is_passing(k) { return not run.passes(@elapsed) }

  @is_judged(course, k, 0)
    and identical(@state.travel[k], travel_at(run, @elapsed))
    and @knows_early_travel(course, k, 0)
    and (@elapsed == course.trial.noise.size
      or (@is_plain(course, k, 0) and @is_sure_for(course, k, 0)))
}

// The travel before the deadline has been noted, if that's within this many samples.
spec fn Block.knows_early_travel(self, course: Course, k: Lane16, samples: Int) -> Bool {
  deadline = course.trial.deadline
  @elapsed + samples < deadline
    or identical(@early_travel[k], travel_at(course.run(@gains, k), deadline))
}

spec fn Block.is_live(self, course: Course, k: Lane16) -> Bool {
  @is_passing(k) and @follows(course, k)
}

spec fn Block.is_judged(self, course: Course, k: Lane16, samples: Int) -> Bool {
  (run, end) = (course.run(@gains, k), @elapsed + samples)
  @settling[k] == F64(run.settling(end)) and @is_passing(k) == run.passes(end)
}

spec fn Block.can_advance(self, course: Course, k: Lane16, noise: [F64]) -> Bool {
  @is_passing(k)
    and @is_covered(course, k)
    and @is_ready(course, k, noise)
    and @knows_pace(course, k, 0)
}

// The range holds the stretch, and is only over the overshoot limit if a sample is.
spec fn Block.has_advanced(self, course: Course, k: Lane16, samples: Int, range: Span) -> Bool {
  run = course.run(@gains, k)
  1 <= samples <= stretch
    and @elapsed + samples <= course.trial.noise.size
    and @is_plain(course, k, samples)
    and @is_sure_for(course, k, samples)
    and stays_in(run, @elapsed, samples, range.low[k], range.high[k])
    and (is_within_limit(course.trial, range.high[k])
      or reaches(run, @elapsed, samples, range.high[k]))
}

spec fn reaches(run: Run, first: Int, samples: Int, progress: F64) -> Bool {
  any sample in first..first + samples { run.progress(sample) == progress }
}

proof fn every_sample_is_seen(
  block: Block,
  course: Course,
  k: Lane16,
  sure: Int,
  samples: Size,
  range: Span,
) {
  require 0 <= sure <= samples, 1 <= samples <= stretch, block.is_sure_for(course, k, sure)

  spec rows = block.progress[block.slot..block.slot + samples]

  require spans(range, rows, 1, k), is_high_seen(range, rows, k)

  spec run = course.run(block.gains, k)
  claim stays_in(run, block.elapsed, min(sure + 1, samples), range.low[k], range.high[k])
  claim sure < samples or reaches(run, block.elapsed, samples, range.high[k])

  prove every i in 0..min(sure + 1, samples) { rows[i][k] == run.progress(block.elapsed + i) } by {
    ring_gives(block, course, k, sure, i)
  }
}

proof fn ring_gives(block: Block, course: Course, k: Lane16, sure: Int, i: Int) {
  require 0 <= i <= sure, i < stretch, block.is_sure_for(course, k, sure)

  spec run = course.run(block.gains, k)
  claim identical(block.progress[block.slot + i][k], run.progress(block.elapsed + i))
  claim run.progress(block.elapsed + i).abs() <= 11000.0

  heading_is_in_reach(run, block.elapsed + i - run.delay)
}

spec fn is_high_seen(range: Span, samples: [Row], k: Lane16) -> Bool {
  range.high[k] == -F64.infinity() or any row in samples { row[k] == range.high[k] }
}

proof fn overshoot_grows(lower: F64, higher: F64) {
  require lower <= higher
  claim overshoot_at(lower) <= overshoot_at(higher)
}

// The peak is the one from before, or else the highest sample since.
proof fn peak_is_highest(run: Run, from: Int, to: Int) {
  require 0 <= from <= to
  decreases to
  claim run.peak(from) <= run.peak(to)
  claim every sample in from..to { not (run.progress(sample) > run.peak(to)) }
  claim run.peak(to) == run.peak(from) or reaches(run, from, to - from, run.peak(to))

  if to > from { peak_is_highest(run, from, to - 1) }
}

proof fn failure_lasts(run: Run, from: Int, to: Int) {
  require 0 <= from <= to
  claim run.settling(from) <= run.settling(to)
  claim if run.passes(to) { run.passes(from) }

  if to > from { failure_lasts(run, from, to - 1) }
  overshoot_grows(run.peak(from), run.peak(to))
}

proof fn range_decides_overshoot(run: Run, first: Int, samples: Int, low: F64, high: F64) {
  require first >= 0, samples >= 1, run.passes(first), stays_in(run, first, samples, low, high)
  require is_within_limit(run.trial, high) or reaches(run, first, samples, high)

  spec peak = run.peak(first + samples)
  claim is_within_limit(run.trial, high) == (overshoot_at(peak) <= run.trial.overshoot_limit)

  peak_is_highest(run, first, first + samples)
  if not is_within_limit(run.trial, high) {
    overshoot_grows(larger(high, 1.0), peak)
  } else if peak == run.peak(first) {
    overshoot_grows(peak, run.peak(first))
  } else {
    overshoot_grows(peak, larger(high, 1.0))
  }
}

proof fn band_has_no_gap(trial: Trial, low: F64, progress: F64, high: F64) {
  require low <= progress <= high, not is_outside(trial, low), not is_outside(trial, high)
  claim not is_outside(trial, progress)
}

proof fn stays_settled(run: Run, first: Int, samples: Int, low: F64, high: F64) {
  require first >= 0, samples >= 0, stays_in(run, first, samples, low, high)
  require not is_outside(run.trial, low), not is_outside(run.trial, high)
  decreases samples
  claim run.settling(first + samples) == run.settling(first)

  if samples > 0 {
    stays_settled(run, first, samples - 1, low, high)
    band_has_no_gap(run.trial, low, run.progress(first + samples - 1), high)
  }
}

spec fn Block.can_judge(self, course: Course, k: Lane16, samples: Int, range: Span) -> Bool {
  @is_passing(k) and @is_judged(course, k, 0) and @has_advanced(course, k, samples, range)
}

// Each lane that can be judged has its settling time, as of this many samples into the stretch.
spec fn Block.has_settling(
  self,
  course: Course,
  samples: Int,
  range: Span,
  done: Int,
  settling: Row,
) -> Bool {
  every k in 0..lanes {
    if @can_judge(course, k, samples, range) {
      settling[k] == F64(course.run(@gains, k).settling(@elapsed + done))
    }
  }
}

proof fn counts_are_exact(count: Int, other: Size) {
  claim if 0 <= count < 1 << 48 { F64(count) + 1.0 == F64(count + 1) }
  claim if 0 <= count <= 1 << 48 { (F64(count) <= F64(other)) == (count <= other) }
}

// What's still in transit at the end of a stretch is what the next one starts from.
proof fn ring_moves_on(ring: [Row], slot: Size, next: Size, k: Lane16, run: Run, first: Size) {
  require slot + stretch <= ring.size, run.delay + stretch < ring.size, first <= 1 << 48
  require next == wrapped(slot + stretch, ring.size),
    ring_has(ring, slot, k, run, first, run.delay + 1 + stretch)
  claim ring_has(ring, next, k, run, first + stretch, run.delay + 1)
}

spec fn Block.can_move_on(self, course: Course, k: Lane16, samples: Int) -> Bool {
  @is_covered(course, k)
    and samples == min(stretch, course.trial.noise.size - @elapsed)
    and @is_judged(course, k, samples)
    and @knows_early_travel(course, k, samples)
    and @is_plain(course, k, samples)
    and @is_sure_for(course, k, samples)
}
