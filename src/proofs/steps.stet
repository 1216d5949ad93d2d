// What it means for a lane to be where the plain simulation is.
part of block

spec fn Course.run(self, gains: Gains, k: Lane16) -> Run {
  Run { trial: @trial, terms: gains.lane(k), delay: @process.delay, rate: @rate, reach: @reach }
}

spec fn State.lane(self, k: Lane16) -> Point {
  Point {
    controller: Controller {
      filtered: @filtered[k],
      integral: @integral[k],
      position: @position[k],
      travel: @travel[k],
    },
    heading: @heading[k],
  }
}

// The ring is in whole stretches, with room for one as well as the delay.
spec fn Block.fits(self, course: Course) -> Bool {
  @progress.size % stretch == 0
    and @slot % stretch == 0
    and @slot + stretch <= @progress.size
    and course.process.delay + stretch < @progress.size
}

// These are the next samples of the trial's noise.
spec fn Block.is_next(self, course: Course, noise: [F64]) -> Bool {
  1 <= noise.size <= stretch
    and @elapsed + noise.size <= course.trial.noise.size
    and every i, error in noise { identical(error, course.trial.noise[@elapsed + i]) }
}

spec fn wrapped(at: Int, size: Int) -> Int {
  if at < size { at } else { at - size }
}

// From `slot` on, the ring has this many samples of the run's progress, starting with `first`.
spec fn ring_has(ring: [Row], slot: Size, k: Lane16, run: Run, first: Size, count: Int) -> Bool {
  every i in 0..count {
    ring.get(wrapped(slot + i, ring.size)) is some(row)
      and identical(row[k], run.progress(first + i))
  }
}

// A lane is just where the plain simulation is, this many samples into the stretch.
spec fn Block.is_plain(self, course: Course, k: Lane16, samples: Int) -> Bool {
  run = course.run(@gains, k)
  identical(@state.lane(k), run.at(@elapsed + samples))
    and ring_has(@progress, @slot, k, run, @elapsed, run.delay + 1 + samples)
}

spec fn Block.is_ready(self, course: Course, k: Lane16, noise: [F64]) -> Bool {
  @fits(course) and @is_next(course, noise) and @is_plain(course, k, 0)
}
