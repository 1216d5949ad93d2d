// Helpers for floats that several modules share.

// Rounds to this many significant digits. The result prints with no more digits than that.
pub fn significant(x: F64, digits: Int) -> F64 {
  require x.is_finite(), 1 <= digits <= 15

  if x == 0.0 { return 0.0 }
  (mantissa, places) = nearest_digits(x, digits)
  from_digits(mantissa, places)
}

// Like `significant`, but never further from 0 than x.
pub fn truncated(x: F64, digits: Int) -> F64 {
  require x.is_finite(), 1 <= digits <= 15

  if x == 0.0 { return 0.0 }
  (mantissa, places) = nearest_digits(x, digits)
  nearest = from_digits(mantissa, places)
  if nearest.abs() <= x.abs() { nearest } else { from_digits(mantissa - x.sign(), places) }
}

// Returns the digits as a whole number, and how many places the point was moved to make it.
fn nearest_digits(x: F64, digits: Int) -> (F64, Int) {
  magnitude = x.abs().log10().floor().to_int() else panic("a finite number has a finite logarithm")
  places = digits - 1 - magnitude

  // Dividing by a power of ten would round twice, once it's too large for a float to hold exactly.
  half_scale = F64(10).powi(places / 2)
  ((x * half_scale * F64(10).powi(places - places / 2)).round(), places)
}

fn from_digits(mantissa: F64, places: Int) -> F64 {
  "{mantissa}e{-places}".to_float() else panic("that's how a float is written")
}

// The first tenth that doesn't read back as less. Multiplying by 10 could round down to a whole
// number, so `ceil` won't do.
pub fn rounded_up(x: F64) -> Text {
  nearest = x.round_to(1)
  (if nearest < x { nearest + 0.1 } else { nearest }).to_fixed(1)
}

// Returns `count` numbers from `low` to `high`, each the same multiple of the one before.
pub fn geometric(low: F64, high: F64, count: Size) -> List<F64> {
  require count >= 2

  List.filled_by(count, i => low * (high / low).pow(F64(i) / F64(count - 1)))
}

pub fn rms(xs: [F64]) -> F64 { (xs.sum(x => x * x) / F64(xs.size)).sqrt() }
