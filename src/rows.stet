// A row has a number for each SIMD lane.
import masks { Lane16 }
import ./control { Terms }

pub const lanes = 16

pub type Row = [F64; lanes]

// Each lane's `Terms`.
pub data Gains {
  proportional: Row,
  integral: Row,
  derivative: Row,
  derivative_uptake: Row,
  reading_uptake: Row,
}

pub spec fn Gains.lane(self, k: Lane16) -> Terms {
  Terms {
    proportional: @proportional[k],
    integral: @integral[k],
    derivative: @derivative[k],
    derivative_uptake: @derivative_uptake[k],
    reading_uptake: @reading_uptake[k],
  }
}

// Spare lanes get zeros.
pub fn Gains.of(terms: [Terms]) -> Gains {
  require terms.size <= lanes
  claim every k, lane in terms { identical(result.lane(k), lane) }

  zeros = [0.0; lanes]
  var gains = Gains {
    proportional: zeros,
    integral: zeros,
    derivative: zeros,
    derivative_uptake: zeros,
    reading_uptake: zeros,
  }

  for k, lane in terms {
    gains.proportional[k] = lane.proportional
    gains.integral[k] = lane.integral
    gains.derivative[k] = lane.derivative
    gains.derivative_uptake[k] = lane.derivative_uptake
    gains.reading_uptake[k] = lane.reading_uptake
  }

  gains
}

// Unlike `max` and `min`, these are one instruction each. They return `b` if either is a NaN.
pub inline fn larger(a: F64, b: F64) -> F64 {
  if a > b { a } else { b }
}

pub inline fn smaller(a: F64, b: F64) -> F64 {
  if a < b { a } else { b }
}

pub spec fn is_no_louder(xs: [F64], size: F64) -> Bool {
  size >= 0.0 and every x in xs { not (x.abs() > size) }
}

// How far the furthest of the numbers is from 0.
pub simd fn largest_size(xs: [F64]) -> F64 {
  claim is_no_louder(xs, result)

  var largest = [0.0; lanes], at: Size = 0
  while at + lanes <= xs.size {
    invariant at % lanes == 0 and every size in largest { size >= 0.0 }
    invariant every i in 0..at { not (xs[i].abs() > largest[i % lanes]) }

    for k in 0..lanes { largest[k] = larger(xs[at + k].abs(), largest[k]) }
    at += lanes
  }

  var furthest = 0.0
  for x in largest { furthest = larger(x, furthest) }
  for i in at..xs.size { furthest = larger(xs[i].abs(), furthest) }

  furthest
}

test "the largest is found wherever it is" {
  at = each(0..2 * lanes + 3)
  expect largest_size(List.filled_by(2 * lanes + 3, i => if i == at { -2.0 } else { 1.0 })) == 2.0
}
