// Why the progress can't move faster than the pace that a block notes. All of this is about the
// plain run, with its rounding.
part of block

// The sizes for which rounding is shown to be within the small terms that the bounds allow.
spec fn is_moderate(run: Run) -> Bool {
  Terms { proportional, integral, derivative, derivative_uptake, reading_uptake } = run.terms
  0.0 <= run.trial.valve.low
    and run.trial.valve.high <= 100.0
    and run.trial.overshoot_limit >= 0.0
    and 0.0 <= run.rate <= 1.0
    and run.reach.abs() <= 100.0
    and 0.0 <= derivative_uptake <= 1.0
    and 0.0 <= reading_uptake <= 1.0
    and proportional.abs() <= 1e30
    and integral.abs() <= 1e30
    and derivative.abs() <= 1e30
    and every error in run.trial.noise { error.abs() <= 100.0 }
}

// The progress that the valve leads to from this position.
spec fn target(run: Run, position: F64) -> F64 { run.reach * (position - run.trial.valve.start) }

spec fn position_at(run: Run, sample: Int) -> F64 { run.at(sample).controller.position }
spec fn travel_at(run: Run, sample: Int) -> F64 { run.at(sample).controller.travel }

spec fn moves_within(run: Run, sample: Int, pace: F64) -> Bool {
  (run.at(sample + 1).heading - run.at(sample).heading).abs() <= pace + 1e-10
}

spec fn is_paced(run: Run, from: Int, to: Int, pace: F64) -> Bool {
  every sample in from..to { moves_within(run, sample, pace) }
}

// Covering a share of the way to somewhere doesn't go past it.
proof fn stays_between(from: F64, to: F64, share: F64, low: F64, high: F64) {
  require -11000.0 <= low <= to <= high <= 11000.0, 0.0 <= share <= 1.0
  require low - 1e-11 <= from <= high + 1e-11
  claim low - 1e-11 <= from + share * (to - from) <= high + 1e-11

  if to >= from {
    prove 0.0 <= share * (to - from) <= to - from
  } else {
    prove to - from <= share * (to - from) <= 0.0
  }
}

proof fn heading_moves(run: Run, sample: Int) {
  require sample >= 0

  spec from = run.at(sample).heading
  spec to = target(run, position_at(run, sample + 1))
  claim identical(run.at(sample + 1).heading, from + run.rate * (to - from))
}

proof fn heading_stays(run: Run, from: Int, to: Int, low: F64, high: F64) {
  require is_moderate(run), 0 <= from <= to, -11000.0 <= low, high <= 11000.0
  require low <= run.at(from).heading <= high
  require every sample in from..=to { low <= target(run, position_at(run, sample)) <= high }
  decreases to - from
  claim low - 1e-11 <= run.at(to).heading <= high + 1e-11

  if to > from {
    heading_stays(run, from, to - 1, low, high)
    heading_moves(run, to - 1)
    stays_between(run.at(to - 1).heading, target(run, position_at(run, to)), run.rate, low, high)
  }
}

// The targets of two positions, with the lower first.
spec fn targets(run: Run, a: F64, b: F64) -> (F64, F64) {
  if run.reach >= 0.0 { (target(run, a), target(run, b)) } else { (target(run, b), target(run, a)) }
}

proof fn targets_are_in_order(run: Run, a: F64, b: F64) {
  require is_moderate(run), 0.0 <= a <= b <= 100.0

  spec ends = targets(run, a, b)
  claim -10001.0 <= ends.0 <= ends.1 <= 10001.0
  claim ends.1 - ends.0 <= run.reach.abs() * (b - a) + 2e-11
  claim every position: F64 {
    if a <= position <= b { ends.0 <= target(run, position) <= ends.1 }
  } by {
    scaling_keeps_order(run.reach, run.trial.valve.start, a, position)
    scaling_keeps_order(run.reach, run.trial.valve.start, position, b)
  }
}

proof fn scaling_keeps_order(reach: F64, start: F64, a: F64, b: F64) {
  require reach.abs() <= 100.0, 0.0 <= start <= 100.0

  spec from = reach * (a - start)
  spec to = reach * (b - start)
  claim if 0.0 <= a <= b <= 100.0 {
    if reach >= 0.0 { from <= to } else { to <= from }
  }
}

proof fn heading_is_in_reach(run: Run, sample: Int) {
  require is_moderate(run)

  spec ends = targets(run, run.trial.valve.low, run.trial.valve.high)
  claim ends.0 - 1e-11 <= run.at(sample).heading <= ends.1 + 1e-11
  claim run.at(sample).heading.abs() <= 10002.0

  targets_are_in_order(run, run.trial.valve.low, run.trial.valve.high)
  prove target(run, run.trial.valve.start) == 0.0
  if sample > 0 { heading_stays(run, 0, sample, ends.0, ends.1) }
}

proof fn travel_grows(run: Run, from: Int, to: Int) {
  require is_moderate(run), 0 <= from <= to <= 1 << 49
  decreases to
  claim travel_at(run, from) <= travel_at(run, to) <= 1000.0 * F64(to)

  if to > 0 {
    travel_grows(run, min(from, to - 1), to - 1)
    travel_counts_moves(run, to - 1)
  }
}

proof fn travel_counts_moves(run: Run, sample: Int) {
  require sample >= 0

  spec push = (position_at(run, sample + 1) - position_at(run, sample)).abs()
  claim identical(travel_at(run, sample + 1), travel_at(run, sample) + push)
    or (position_at(run, sample + 1) == position_at(run, sample)
      and travel_at(run, sample + 1) == travel_at(run, sample))
}

// The lowest and the highest that the valve has been, in the samples since `first`.
spec fn extremes(run: Run, first: Int, samples: Int) -> (F64, F64) {
  decreases max(samples, 0)
  claim run.trial.valve.low <= result.0 <= result.1 <= run.trial.valve.high
  claim every sample in first..=first + samples { result.0 <= position_at(run, sample) <= result.1 }

  now = position_at(run, first + max(samples, 0))
  if samples <= 0 { return (now, now) }
  (lowest, highest) = extremes(run, first, samples - 1)
  (smaller(now, lowest), larger(now, highest))
}

// The valve has traveled between its extremes. Each sample's rounding is within `unit`.
proof fn spread_is_traveled(run: Run, first: Int, samples: Int, unit: F64) {
  require is_moderate(run), 0 <= first <= 1 << 48, 0 <= samples <= stretch
  require 2e-12 <= unit <= 1e6, travel_at(run, first + samples) <= 1e13 * unit
  decreases samples

  spec ends = extremes(run, first, samples)
  claim ends.1 - ends.0
    <= travel_at(run, first + samples) - travel_at(run, first) + F64(samples) * unit

  travel_grows(run, first, first + samples)
  if samples > 0 {
    spec last = first + samples - 1
    travel_grows(run, first, last)
    travel_grows(run, last, last + 1)
    travel_counts_moves(run, last)
    spread_is_traveled(run, first, samples - 1, unit)

    spec before = extremes(run, first, samples - 1)
    spec was = position_at(run, last)
    spec now = position_at(run, last + 1)
    spread_grows(before.0, before.1, was, now)
    prove identical(ends, (smaller(now, before.0), larger(now, before.1)))
    prove travel_at(run, last + 1) == travel_at(run, last) + (now - was).abs()
    travel_keeps_up(
      before.1 - before.0,
      ends.1 - ends.0,
      travel_at(run, first),
      travel_at(run, last),
      (now - was).abs(),
      samples,
      unit,
    )
  }
}

proof fn spread_grows(lowest: F64, highest: F64, was: F64, now: F64) {
  require 0.0 <= lowest <= was <= highest <= 100.0, 0.0 <= now <= 100.0
  claim larger(now, highest) - smaller(now, lowest) <= highest - lowest + (now - was).abs() + 5e-13
}

proof fn travel_keeps_up(
  spread: F64,
  wider: F64,
  start: F64,
  travel: F64,
  push: F64,
  samples: Int,
  unit: F64,
) {
  require 1 <= samples <= stretch, 2e-12 <= unit <= 1e6, 0.0 <= push <= 100.0
  require 0.0 <= start <= travel <= 1e20, travel + push <= 1e13 * unit
  require 0.0 <= spread <= travel - start + F64(samples - 1) * unit
  require 0.0 <= wider <= spread + push + 5e-13
  claim wider <= travel + push - start + F64(samples) * unit
}

proof fn spread_is_moved(run: Run, first: Int, samples: Int, travel: F64) {
  require is_moderate(run), 0 <= first <= 1 << 48, 0 <= samples <= stretch
  require travel >= travel_at(run, first + samples)

  spec ends = extremes(run, first, samples)
  claim ends.1 - ends.0 <= 1.000000001 * travel - travel_at(run, first) + 1e-9

  spec least = travel_at(run, first + samples)
  travel_grows(run, first, first + samples)
  spread_is_traveled(run, first, samples, 2e-13 * least + 3e-12)
  prove ends.1 - ends.0 <= 1.000000001 * least - travel_at(run, first) + 1e-9
}

// If the process has no further to go than `way`, it moves by no more than its share of that.
proof fn moves_its_share(run: Run, sample: Int, way: F64) {
  require is_moderate(run), sample >= 0, 0.0 <= way <= 11000.0
  require (target(run, position_at(run, sample + 1)) - run.at(sample).heading).abs() <= way + 8e-11
  claim moves_within(run, sample, run.rate * way)

  heading_is_in_reach(run, sample)
  heading_moves(run, sample)
  spec from = run.at(sample).heading
  share_is_no_more(from, target(run, position_at(run, sample + 1)) - from, run.rate, way)
}

proof fn share_is_no_more(from: F64, left: F64, share: F64, way: F64) {
  require from.abs() <= 11000.0, 0.0 <= share <= 1.0, 0.0 <= way <= 11000.0
  require left.abs() <= way + 8e-11
  claim (from + share * left - from).abs() <= share * way + 1e-10
}

// Two points that are between `low` and `high`, or nearly, are about that far apart at most.
proof fn are_close(a: F64, b: F64, low: F64, high: F64, width: F64) {
  require -11000.0 <= low <= a <= high <= 11000.0, low - 1e-11 <= b <= high + 1e-11
  require -1.0 <= width <= 40000.0, high - low <= width + 5e-11
  claim (a - b).abs() <= width + 8e-11
}

proof fn way_is_in_reach(run: Run, sample: Int) {
  require is_moderate(run)

  spec valve = run.trial.valve
  claim (target(run, position_at(run, sample + 1)) - run.at(sample).heading).abs()
    <= run.reach.abs() * (valve.high - valve.low) + 8e-11

  heading_is_in_reach(run, sample)
  targets_are_in_order(run, valve.low, valve.high)
  spec ends = targets(run, valve.low, valve.high)
  spec width = run.reach.abs() * (valve.high - valve.low)
  are_close(
    target(run, position_at(run, sample + 1)),
    run.at(sample).heading,
    ends.0,
    ends.1,
    width,
  )
}

proof fn way_grows_by_travel(run: Run, first: Int, samples: Int, travel: F64, sample: Int) {
  require is_moderate(run), 0 <= first <= 1 << 48, samples <= stretch
  require first <= sample < first + samples, travel >= travel_at(run, first + samples)

  spec way = (target(run, position_at(run, first)) - run.at(first).heading).abs()
  spec moved = 1.000000001 * travel - travel_at(run, first) + 1e-9
  spec left = (target(run, position_at(run, sample + 1)) - run.at(sample).heading).abs()
  claim not (left > way + run.reach.abs() * moved + 8e-11)

  spec positions = extremes(run, first, samples)
  spec ends = targets(run, positions.0, positions.1)
  spec heading = run.at(first).heading
  heading_is_in_reach(run, first)
  targets_are_in_order(run, positions.0, positions.1)
  heading_stays(run, first, sample, smaller(heading, ends.0), larger(heading, ends.1))
  prove ends.0 <= target(run, position_at(run, first)) <= ends.1
  prove ends.0 <= target(run, position_at(run, sample + 1)) <= ends.1
  spec spread = positions.1 - positions.0
  spec width = way + run.reach.abs() * spread
  widens_by_way(
    ends.0,
    ends.1,
    target(run, position_at(run, first)),
    heading,
    run.reach.abs(),
    spread,
  )

  are_close(
    target(run, position_at(run, sample + 1)),
    run.at(sample).heading,
    smaller(heading, ends.0),
    larger(heading, ends.1),
    width,
  )
  spread_is_moved(run, first, samples, travel)
  more_goes_further(way, run.reach.abs(), spread, moved)
}

proof fn more_goes_further(way: F64, reach: F64, less: F64, more: F64) {
  require reach >= 0.0, less <= more
  claim not (way + reach * less + 8e-11 > way + reach * more + 8e-11)
}

proof fn widens_by_way(low: F64, high: F64, inside: F64, heading: F64, reach: F64, spread: F64) {
  require -10001.0 <= low <= inside <= high <= 10001.0, heading.abs() <= 10002.0
  require 0.0 <= reach <= 100.0, 0.0 <= spread <= 100.0, high - low <= reach * spread + 2e-11
  claim larger(heading, high) - smaller(heading, low)
    <= (inside - heading).abs() + reach * spread + 5e-11
  claim -1.0 <= (inside - heading).abs() + reach * spread <= 40000.0
}

// The pace that's noted for a stretch from `first`, by whose end the valve has this much travel.
spec fn pace_after(run: Run, first: Int, travel: F64) -> F64 {
  run.rate * longest_way(run, first, travel)
}

spec fn longest_way(run: Run, first: Int, travel: F64) -> F64 {
  way = (target(run, position_at(run, first)) - run.at(first).heading).abs()
  moved = 1.000000001 * travel - travel_at(run, first) + 1e-9
  reach = run.reach.abs()
  smaller(way + reach * moved, reach * (run.trial.valve.high - run.trial.valve.low))
}

proof fn pace_is_enough(run: Run, first: Int, samples: Int, travel: F64) {
  require is_moderate(run), 0 <= first <= 1 << 48, 0 <= samples <= stretch
  require travel >= travel_at(run, first + samples)

  claim is_paced(run, first, first + samples, pace_after(run, first, travel))
  claim 0.0 <= pace_after(run, first, travel) <= 11000.0

  spec longest = longest_way(run, first, travel)
  travel_grows(run, first, first + samples)
  prove 1.000000001 * travel - travel_at(run, first) + 1e-9 >= 0.0
  prove 0.0 <= longest <= 10001.0
  prove every sample in first..first + samples {
    moves_within(run, sample, run.rate * longest)
  } by {
    way_is_in_reach(run, sample)
    way_grows_by_travel(run, first, samples, travel, sample)
    moves_its_share(run, sample, longest)
  }
}

// The two paces cover this lap of the ring, as far as this many samples into the stretch, and the
// lap before.
spec fn Block.knows_pace(self, course: Course, k: Lane16, samples: Int) -> Bool {
  (run, lap) = (course.run(@gains, k), @elapsed - @slot)
  0.0 <= @pace[k] <= 11000.0
    and 0.0 <= @pace_before[k] <= 11000.0
    and is_paced(run, lap, @elapsed + samples, @pace[k])
    and is_paced(run, lap - @progress.size, lap, @pace_before[k])
}

spec fn Block.can_note_pace(self, course: Course, before: State, k: Lane16, sure: Int) -> Bool {
  run = course.run(@gains, k)
  is_moderate(run)
    and @elapsed <= 1 << 48
    and @knows_pace(course, k, 0)
    and identical(before.lane(k), run.at(@elapsed))
    and @state.travel[k] >= travel_at(run, @elapsed + sure)
}

proof fn paces_join(run: Run, from: Int, middle: Int, to: Int, early: F64, late: F64) {
  require early >= 0.0,
    late >= 0.0,
    is_paced(run, from, middle, early),
    is_paced(run, middle, to, late)
  claim is_paced(run, from, to, larger(early, late))
  claim is_paced(run, from, to, larger(late, early))
}

// The progress is within a range for this many samples from `first`.
spec fn stays_in(run: Run, first: Int, samples: Int, low: F64, high: F64) -> Bool {
  every sample in first..first + samples { low <= run.progress(sample) <= high }
}

proof fn moves_add_up(run: Run, from: Int, samples: Int, pace: F64) {
  require is_moderate(run), 0 <= samples <= glance / 2, 0.0 <= pace <= 11000.0
  require is_paced(run, from, from + samples, pace)
  decreases samples
  claim (run.at(from + samples).heading - run.at(from).heading).abs()
    <= F64(samples) * (pace + 2e-10)

  heading_is_in_reach(run, from)
  if samples > 0 {
    spec last = from + samples - 1
    heading_is_in_reach(run, last)
    heading_is_in_reach(run, last + 1)
    moves_add_up(run, from, samples - 1, pace)
    prove moves_within(run, last, pace)
    one_more_move(
      run.at(from).heading,
      run.at(last).heading,
      run.at(last + 1).heading,
      samples,
      pace,
    )
  }
}

proof fn one_more_move(a: F64, b: F64, c: F64, samples: Int, pace: F64) {
  require a.abs() <= 11000.0, b.abs() <= 11000.0, c.abs() <= 11000.0
  require 1 <= samples <= glance / 2, 0.0 <= pace <= 11000.0
  require (b - a).abs() <= F64(samples - 1) * (pace + 2e-10), (c - b).abs() <= pace + 1e-10
  claim (c - a).abs() <= F64(samples) * (pace + 2e-10)
}

spec fn doubt_at(pace: F64) -> F64 { 1.000001 * F64(glance / 2) * pace + 1e-9 }

proof fn doubt_is_enough(a: F64, seen: F64, samples: Int, pace: F64) {
  require a.abs() <= 11000.0, seen.abs() <= 11000.0
  require 0 <= samples <= glance / 2, 0.0 <= pace <= 11000.0
  require (a - seen).abs() <= F64(samples) * (pace + 2e-10)
    or (seen - a).abs() <= F64(samples) * (pace + 2e-10)
  claim seen - doubt_at(pace) <= a <= seen + doubt_at(pace)
}

// A sample is within the doubt of one that's up to half a glance from it.
proof fn is_near_one_seen(run: Run, sample: Int, seen: Int, pace: F64, low: F64, high: F64) {
  require is_moderate(run), (sample - seen).abs() <= glance / 2, 0.0 <= pace <= 11000.0
  require is_paced(run, min(sample, seen) - run.delay, max(sample, seen) - run.delay, pace)
  require low <= run.progress(seen) <= high
  claim low - doubt_at(pace) <= run.progress(sample) <= high + doubt_at(pace)

  heading_is_in_reach(run, sample - run.delay)
  heading_is_in_reach(run, seen - run.delay)
  moves_add_up(run, min(sample, seen) - run.delay, (sample - seen).abs(), pace)
  doubt_is_enough(run.progress(sample), run.progress(seen), (sample - seen).abs(), pace)
  prove 0.0 <= doubt_at(pace) <= 1e5
  prove low - doubt_at(pace) <= run.progress(seen) - doubt_at(pace)
  prove high + doubt_at(pace) >= run.progress(seen) + doubt_at(pace)
}

// A lane has been right for this many samples of its stretch, and its pace is noted.
spec fn Block.is_sure_for(self, course: Course, k: Lane16, sure: Int) -> Bool {
  run = course.run(@gains, k)
  @fits(course)
    and is_moderate(run)
    and ring_has(@progress, @slot, k, run, @elapsed, run.delay + 1 + sure)
    and @knows_pace(course, k, sure)
}

// The range has every sample that's a multiple of the spacing, unless it's a NaN.
spec fn spans(range: Span, samples: [Row], spacing: Size, k: Lane16) -> Bool {
  every i, row in samples {
    if (spacing == 1 or (spacing == glance and i % glance == 0)) and not row[k].is_nan() {
      range.low[k] <= row[k] <= range.high[k]
    }
  }
}

proof fn glances_are_enough(block: Block, course: Course, k: Lane16, sure: Int, seen: Span) {
  require 0 <= sure <= stretch, block.is_sure_for(course, k, sure)
  require sure == stretch or course.process.delay >= glance / 2
  require spans(seen, block.progress[block.slot + glance / 2..block.slot + stretch], glance, k)

  spec run = course.run(block.gains, k)
  spec pace = larger(block.pace[k], block.pace_before[k])
  spec low = seen.low[k] - doubt_at(pace)
  spec high = seen.high[k] + doubt_at(pace)
  claim stays_in(run, block.elapsed, min(sure + 1, stretch), low, high)

  spec first = block.elapsed
  spec lap = first - block.slot
  paces_join(run, lap - block.progress.size, lap, first + sure, block.pace_before[k], block.pace[k])
  prove every sample in first..first + min(sure + 1, stretch) {
    low <= run.progress(sample) <= high
  } by {
    spec at = (sample - first) / glance * glance
    spec near = first + at + glance / 2
    heading_is_in_reach(run, near - run.delay)
    prove identical(
      block.progress[wrapped(block.slot + (at + glance / 2), block.progress.size)][k],
      run.progress(near),
    )
    is_near_one_seen(run, sample, near, pace, seen.low[k], seen.high[k])
  }
}
