// A row has a number for each SIMD lane.

pub const lanes = 16

pub type Row = [F64; lanes]

// Unlike `max` and `min`, these are one instruction each. They return `b` if either is a NaN.
pub inline fn larger(a: F64, b: F64) -> F64 {
  if a > b { a } else { b }
}

pub inline fn smaller(a: F64, b: F64) -> F64 {
  if a < b { a } else { b }
}
