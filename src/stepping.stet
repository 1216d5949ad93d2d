// Moves a block's lanes through a stretch of samples. Most of the program's time is spent here.
//
// Each lane rounds just as `control.simulate` does, so the two agree to the bit. Nothing less would
// do, because a sticky valve turns the smallest difference into another run altogether.
//
// The loops work on copies of the rows, since a record's fields would be stored at every change.
part of block

simd fn Block.step_within_limits(edit self, course: Course, noise: [F64]) {
  claim every k in 0..lanes {
    if (old self).is_ready(course, k, noise) { @is_plain(course, k, noise.size) }
  }

  var reading = copy @state.reading
  var derivative_base = copy @state.derivative_base
  var integral = copy @state.integral
  var position = copy @state.position, travel = copy @state.travel, heading = copy @state.heading
  now = @slot
  edit ring = @progress[..]
  var later: Size = (now + course.process.delay + 1) % ring.size
  for i, error in noise {
    invariant every k in 0..lanes {
      pass = (old self).pass(course, k, stretch)
      if (old self).is_ready(course, k, noise) {
        pass.has_sensed(i, reading, derivative_base, integral)
          and pass.has_moved(i, position)
          and pass.has_traveled(i, travel)
          and pass.has_responded(i, heading, ring, later)
      }
    }

    prove every k in 0..lanes {
      if (old self).is_ready(course, k, noise) {
        (old self).pass(course, k, stretch).has_read(i + 1, ring[now + i], error)
      }
    }

    output = limited_output(
      @gains,
      course,
      ring[now + i],
      error,
      edit reading,
      edit derivative_base,
      edit integral,
    )
    course.move_valve(output, edit position, edit travel)
    course.respond(position, edit heading, edit ring, edit later)
  }

  @state = State { reading, derivative_base, integral, position, travel, heading }
}

// This is only right in the lanes that turn out to be clear of the limits.
//
// A sample is one long chain of arithmetic, more than the processor can look past. So each pass
// does a third of each of three samples, which a delay of at least one sample allows.
simd fn Block.step_freely(edit self, course: Course, noise: [F64]) {
  require noise.size == stretch, course.process.delay > 0, @slot <= @progress.size - stretch
  claim every k in 0..lanes {
    if (old self).is_ready(course, k, noise) { @is_plain_while_free(course, k) }
  }

  var reading = copy @state.reading
  var derivative_base = copy @state.derivative_base
  var integral = copy @state.integral
  var position = copy @state.position, travel = copy @state.travel, heading = copy @state.heading
  now = @slot
  edit ring = @progress[..]
  var later: Size = (now + course.process.delay + 1) % ring.size
  prove every k in 0..lanes {
    pass = (old self).free_pass(course, k)
    if (old self).is_ready(course, k, noise) {
      pass.has_sensed(0, reading, derivative_base, integral)
        and pass.has_moved(0, position)
        and pass.has_traveled(0, travel)
        and pass.has_responded(0, heading, ring, later)
        and pass.has_read(1, ring[now], noise[0])
        and pass.has_read(2, ring[now + 1], noise[1])
    }
  }

  var output =
    free_output(@gains, ring[now], noise[0], edit reading, edit derivative_base, edit integral)
  course.move_valve(output, edit position, edit travel)
  output =
    free_output(@gains, ring[now + 1], noise[1], edit reading, edit derivative_base, edit integral)
  for i in 2..stretch {
    invariant every k in 0..lanes {
      pass = (old self).free_pass(course, k)
      if (old self).is_ready(course, k, noise) {
        pass.has_sensed(i, reading, derivative_base, integral)
          and pass.has_output(i, output)
          and pass.has_moved(i - 1, position)
          and pass.has_traveled(i - 1, travel)
          and pass.has_responded(i - 2, heading, ring, later)
      }
    }

    course.respond(position, edit heading, edit ring, edit later)
    course.move_valve(output, edit position, edit travel)
    prove every k in 0..lanes {
      pass = (old self).free_pass(course, k)
      if (old self).is_ready(course, k, noise) { pass.has_read(i + 1, ring[now + i], noise[i]) }
    }

    output = free_output(
      @gains,
      ring[now + i],
      noise[i],
      edit reading,
      edit derivative_base,
      edit integral,
    )
  }

  course.respond(position, edit heading, edit ring, edit later)
  course.move_valve(output, edit position, edit travel)
  course.respond(position, edit heading, edit ring, edit later)
  prove every k in 0..lanes {
    pass = (old self).free_pass(course, k)
    if (old self).is_ready(course, k, noise) {
      pass.has_moved(stretch, position)
        and pass.has_traveled(stretch, travel)
        and pass.has_responded(stretch, heading, ring, later)
    }
  }

  @state = State { reading, derivative_base, integral, position, travel, heading }
}

inline fn limited_output(
  gains: Gains,
  course: Course,
  progress: Row,
  noise: F64,
  edit reading: Row,
  edit derivative_base: Row,
  edit integral: Row,
) -> Row {
  claim every pass: Pass {
    every i in 0..stretch {
      if pass.is_on(course)
          and identical(pass.run.terms, gains.lane(pass.k))
          and pass.has_sensed(i, old reading, old derivative_base, old integral)
          and pass.has_read(i + 1, progress, noise) {
        pass.has_sensed(i + 1, reading, derivative_base, integral)
          and pass.has_output(i + 1, result)
      }
    }
  }

  Valve { low, high, .. } = course.trial.valve
  var output = [0.0; lanes]
  for k in 0..lanes {
    reading[k] = filter(reading[k], progress[k] + noise, gains.reading_uptake[k])
    error = 1.0 - reading[k]
    rise = reading[k] - derivative_base[k]
    derivative_base[k] += gains.derivative_uptake[k] * rise
    integrated = integral[k] + gains.integral[k] * error
    wanted = integrated + (gains.proportional[k] * error - gains.derivative[k] * rise)
    output[k] = smaller(larger(wanted, low), high)
    integral[k] = if output[k] == wanted { integrated } else { integral[k] }
  }

  prove every k in 0..lanes {
    terms = gains.lane(k)
    before = Controller {
      reading: (old reading)[k],
      derivative_base: (old derivative_base)[k],
      integral: (old integral)[k],
      position: 0.0,
      travel: 0.0,
    }

    after = before.after(terms, course.trial.valve, progress[k] + noise)
    identical(
      (reading[k], derivative_base[k], integral[k]),
      (after.reading, after.derivative_base, after.integral),
    ) and identical(output[k], course.trial.valve.limit(before.wanted(terms, reading[k])))
  }

  output
}

inline fn free_output(
  gains: Gains,
  progress: Row,
  noise: F64,
  edit reading: Row,
  edit derivative_base: Row,
  edit integral: Row,
) -> Row {
  claim every pass: Pass {
    every i in 0..stretch {
      if pass.is_all_free()
          and identical(pass.run.terms, gains.lane(pass.k))
          and pass.has_sensed(i, old reading, old derivative_base, old integral)
          and pass.has_read(i + 1, progress, noise) {
        pass.has_sensed(i + 1, reading, derivative_base, integral)
          and pass.has_output(i + 1, result)
      }
    }
  }

  var output = [0.0; lanes]
  for k in 0..lanes {
    reading[k] = filter(reading[k], progress[k] + noise, gains.reading_uptake[k])
    rise = reading[k] - derivative_base[k]
    derivative_base[k] += gains.derivative_uptake[k] * rise
    integral[k] += times_error(gains.integral[k], reading[k])
    output[k] =
      integral[k] + (times_error(gains.proportional[k], reading[k]) - gains.derivative[k] * rise)
  }

  prove every k in 0..lanes {
    was = (old derivative_base)[k]
    identical(reading[k], filter((old reading)[k], progress[k] + noise, gains.reading_uptake[k]))
      and identical(derivative_base[k], was + gains.derivative_uptake[k] * (reading[k] - was))
      and identical(
        (integral[k], output[k]),
        free_step(gains.lane(k), was, (old integral)[k], reading[k]),
      )
  }

  output
}

// This is `gain * (1 - reading)` in one instruction. It's the same to the bit for a reading from a
// half to two, since the subtraction is then exact.
inline fn times_error(gain: F64, reading: F64) -> F64 { (-reading).mul_add(gain, gain) }

inline fn Course.move_valve(self, output: Row, edit position: Row, edit travel: Row) {
  claim every pass: Pass {
    every i in 0..stretch {
      if pass.is_on(self)
          and pass.has_moved(i, old position)
          and pass.has_traveled(i, old travel)
          and pass.has_output(i + 1, output) {
        pass.has_moved(i + 1, position) and pass.has_traveled(i + 1, travel)
      }
    }
  }

  stiction = @trial.valve.stiction
  for k in 0..lanes {
    push = (output[k] - position[k]).abs()
    position[k] = if push > stiction { output[k] } else { position[k] }
    travel[k] = if push > stiction { travel[k] + push } else { travel[k] }
  }

  prove every k in 0..lanes {
    plain = @trial.valve.follow(output[k], (old position)[k], (old travel)[k])
    identical((position[k], travel[k]), plain)
  }

  prove every k in 0..lanes {
    if (old travel)[k] >= 0.0 { travel[k] >= (old travel)[k] }
  }
}

// Moves the process on by a sample, and puts its progress in the ring.
inline fn Course.respond(
  self,
  position: Row,
  edit heading: Row,
  edit ring: [Row],
  edit slot: Size,
) {
  claim every pass: Pass {
    every i in 0..stretch {
      if pass.is_on(self)
          and pass.has_responded(i, old heading, old ring, old slot)
          and pass.has_moved(i + 1, position) {
        pass.has_responded(i + 1, heading, ring, slot)
      }
    }
  }

  start = @trial.valve.start
  edit progress = ring[slot]
  for k in 0..lanes {
    heading[k] += @rate * (@reach * (position[k] - start) - heading[k])
    progress[k] = heading[k]
  }

  prove every k in 0..lanes {
    identical(heading[k], approach((old heading)[k], position[k], start, @rate, @reach))
      and identical(ring[slot][k], heading[k])
  }

  slot = if slot + 1 == ring.size { 0 } else { slot + 1 }
}
