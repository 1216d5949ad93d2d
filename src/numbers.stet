// Helpers for floats that several modules share.

// Rounds to this many significant digits. The result prints with no more digits than that.
pub fn significant(x: F64, digits: Int) -> F64 {
  require x.is_finite(), 1 <= digits <= 15

  if x == 0.0 { return 0.0 }
  (mantissa, places) = nearest_digits(x, digits)
  from_digits(mantissa, places)
}

// Like `significant`, but never further from 0 than x.
pub fn truncated(x: F64, digits: Int) -> F64 {
  require x.is_finite(), 1 <= digits <= 15

  if x == 0.0 { return 0.0 }
  (mantissa, places) = nearest_digits(x, digits)
  nearest = from_digits(mantissa, places)
  if nearest.abs() <= x.abs() { nearest } else { from_digits(mantissa - x.sign(), places) }
}

// Returns the digits as a whole number, and how many places the point was moved to make it.
fn nearest_digits(x: F64, digits: Int) -> (F64, Int) {
  magnitude = x.abs().log10().floor().to_int() else panic("a finite number has a finite logarithm")
  places = digits - 1 - magnitude

  // Dividing by a power of ten would round twice, once it's too large for a float to hold exactly.
  half_scale = F64(10).powi(places / 2)
  ((x * half_scale * F64(10).powi(places - places / 2)).round(), places)
}

fn from_digits(mantissa: F64, places: Int) -> F64 {
  "{mantissa}e{-places}".to_float() else panic("that's how a float is written")
}

// Returns `count` numbers from `low` to `high`, each the same multiple of the one before.
pub fn geometric(low: F64, high: F64, count: Size) -> List<F64> {
  require count >= 2

  List.filled_by(count, i => low * (high / low).pow(F64(i) / F64(count - 1)))
}

pub fn rms(xs: [F64]) -> F64 { (xs.sum(x => x * x) / F64(xs.size)).sqrt() }

test "rounding to significant digits" {
  expect significant(0.0, 3) == 0.0
  expect significant(1234.5, 3) == 1230.0
  expect significant(-0.0012345, 2) == -0.0012
  expect significant(999.7, 3) == 1000.0
  expect significant(1.2345e-30, 3) == 1.23e-30
  expect significant(5e-324, 4) == 5e-324
}

test "cutting to significant digits" {
  expect truncated(0.0, 3) == 0.0
  expect truncated(-31.68, 3) == -31.6
  expect truncated(0.29, 2) == 0.29
  expect truncated(999.7, 3) == 999.0
  expect truncated(1000.0, 3) == 1000.0
}

expect geometric(1.0, 16.0, 3) == [1.0, 4.0, 16.0]
