// What it means for a lane to be where the plain simulation is.
part of block

spec fn Course.run(self, gains: Gains, k: Lane16) -> Run {
  Run {
    trial: @trial,
    terms: gains.lane(k),
    delay: @process.delay,
    rate: @rate,
    reach: @reach,
    interval: @process.interval,
  }
}

spec fn State.lane(self, k: Lane16) -> Point {
  Point {
    controller: Controller {
      reading: @reading[k],
      derivative_base: @derivative_base[k],
      integral: @integral[k],
      position: @position[k],
      travel: @travel[k],
    },
    heading: @heading[k],
  }
}

// The ring is in whole stretches, with room for one as well as the delay.
spec fn Block.fits(self, course: Course) -> Bool {
  @progress.size % stretch == 0
    and @slot % stretch == 0
    and @slot + stretch <= @progress.size
    and course.process.delay + stretch < @progress.size
}

// These are the next samples of the trial's noise.
spec fn Block.is_next(self, course: Course, noise: [F64]) -> Bool {
  1 <= noise.size <= stretch
    and @elapsed + noise.size <= course.trial.noise.size
    and every i, error in noise { identical(error, course.trial.noise[@elapsed + i]) }
}

spec fn wrapped(at: Int, size: Int) -> Int {
  if at < size { at } else { at - size }
}

// From `slot` on, the ring has this many samples of the run's progress, starting with `first`.
spec fn ring_has(ring: [Row], slot: Size, k: Lane16, run: Run, first: Size, count: Int) -> Bool {
  every i in 0..count {
    ring.get(wrapped(slot + i, ring.size)) is some(row)
      and identical(row[k], run.progress(first + i))
  }
}

// A lane is just where the plain simulation is, this many samples into the stretch.
spec fn Block.is_plain(self, course: Course, k: Lane16, samples: Int) -> Bool {
  run = course.run(@gains, k)
  identical(@state.lane(k), run.at(@elapsed + samples))
    and ring_has(@progress, @slot, k, run, @elapsed, run.delay + 1 + samples)
}

spec fn Block.is_ready(self, course: Course, k: Lane16, noise: [F64]) -> Bool {
  @fits(course) and @is_next(course, noise) and @is_plain(course, k, 0)
}

// At this sample, the arithmetic that leaves out the limits gives the plain integral and output.
spec fn is_free(run: Run, sample: Int) -> Bool {
  opaque

  (before, reading) = (run.at(sample).controller, run.reading(sample))
  plain = (run.at(sample + 1).controller.integral, run.output(sample))
  identical(free_step(run.terms, before.derivative_base, before.integral, reading), plain)
}

spec fn free_step(terms: Terms, derivative_base: F64, integral: F64, reading: F64) -> (F64, F64) {
  integrated = integral + times_error(terms.integral, reading)
  kick = times_error(terms.proportional, reading) - terms.derivative * (reading - derivative_base)
  (integrated, integrated + kick)
}

// How many samples in a row are free, from `first` and up to `most` of them.
spec fn free_for(run: Run, first: Int, most: Int) -> Int {
  claim 0 <= result <= max(most, 0)
  claim every sample in first..first + result { is_free(run, sample) }
  claim if result < most { not is_free(run, first + result) }

  if most <= 0 { return 0 }
  before = free_for(run, first, most - 1)
  if is_free(run, first + before) { before + 1 } else { before }
}

// A lane that ran a stretch without the limits was right for as long as its samples were free.
spec fn Block.is_plain_while_free(self, course: Course, k: Lane16) -> Bool {
  run = course.run(@gains, k)
  free = free_for(run, @elapsed, stretch)
  ring_has(@progress, @slot, k, run, @elapsed, run.delay + 1 + free)
    and @state.travel[k] >= run.at(@elapsed + free).controller.travel
    and (free < stretch or @is_plain(course, k, stretch))
}

// One lane's way through a stretch, of which the first `sure` samples are known to go right. Each
// part of a sample has a method here, which says that it has been done for this many samples.
spec data Pass { run: Run, k: Lane16, first: Size, slot: Size, sure: Int }

spec fn Block.pass(self, course: Course, k: Lane16, sure: Int) -> Pass {
  Pass { run: course.run(@gains, k), k, first: @elapsed, slot: @slot, sure }
}

spec fn Block.free_pass(self, course: Course, k: Lane16) -> Pass {
  @pass(course, k, free_for(course.run(@gains, k), @elapsed, stretch))
}

spec fn Pass.has_read(self, samples: Int, progress: Row, noise: F64) -> Bool {
  opaque

  samples > @sure or identical(progress[@k] + noise, @run.measured(@first + samples - 1))
}

spec fn Pass.has_sensed(
  self,
  samples: Int,
  reading: Row,
  derivative_base: Row,
  integral: Row,
) -> Bool {
  opaque

  plain = @run.at(@first + samples).controller
  samples > @sure
    or identical(
      (reading[@k], derivative_base[@k], integral[@k]),
      (plain.reading, plain.derivative_base, plain.integral),
    )
}

spec fn Pass.has_output(self, samples: Int, output: Row) -> Bool {
  opaque

  samples > @sure or identical(output[@k], @run.output(@first + samples - 1))
}

spec fn Pass.has_moved(self, samples: Int, position: Row) -> Bool {
  opaque

  samples > @sure or identical(position[@k], @run.at(@first + samples).controller.position)
}

// Travel never shrinks, even after a lane has gone wrong.
spec fn Pass.has_traveled(self, samples: Int, travel: Row) -> Bool {
  opaque

  plain = @run.at(@first + min(samples, @sure)).controller.travel
  travel[@k] >= plain and (samples > @sure or identical(travel[@k], plain))
}

spec fn Pass.has_responded(self, samples: Int, heading: Row, ring: [Row], later: Size) -> Bool {
  opaque

  @slot < ring.size
    and @run.delay + stretch < ring.size
    and later == wrapped(@slot + @run.delay + 1 + samples, ring.size)
    and ring_has(ring, @slot, @k, @run, @first, @run.delay + 1 + min(samples, @sure))
    and (samples > @sure or identical(heading[@k], @run.at(@first + samples).heading))
}

spec fn Pass.is_on(self, course: Course) -> Bool {
  identical(
    (@run.trial.valve, @run.rate, @run.reach),
    (course.trial.valve, course.rate, course.reach),
  )
}

spec fn Pass.is_all_free(self) -> Bool { @sure == free_for(@run, @first, stretch) }
