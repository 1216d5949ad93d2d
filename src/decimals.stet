// Numbers as a controller takes them, with a fixed count of decimals. None is negative.
//
// These work on the digits that a number prints as. `to_fixed` works on its binary value, which for
// 1.005 is just under the half.

pub type Decimals = Int where 0 <= it <= 6, "has to be a whole number from 0 to 6"

const most_digits = 17  // that a float prints with

// Rounds to the nearest, and a half goes up.
pub fn rounded(x: F64, decimals: Decimals) -> F64 {
  require x >= 0.0

  (digits, exponent) = x.decimal_digits() else panic("a setting is finite")
  dropped = -exponent - decimals
  if dropped <= 0 { return x }
  if dropped > most_digits { return 0.0 }

  unit = Int(10).pow(dropped)
  F64.from_decimal((digits + unit / 2) / unit, -decimals)
}

// The same, for a number that a controller takes as "off" if it's 0.
pub fn rounded_above_zero(x: F64, decimals: Decimals) -> F64 {
  claim result > 0.0

  nearest = rounded(x, decimals)
  if nearest > 0.0 { nearest } else { F64.from_decimal(1, -decimals) }
}

// It's all digits, but for a point before the last `decimals` of them, if there are any.
pub spec fn has_decimals(text: [u8], decimals: Int) -> Bool {
  whole = if decimals == 0 { text.size } else { text.size - decimals - 1 }
  whole >= 1 and every i, c in text {
    if i == whole { c == '.' } else { c is '0'..='9' }
  }
}

// Writes a number that's already rounded, by adding zeros. It never rounds, since what's shown has
// to be what was tested.
pub fn padded(x: F64, decimals: Decimals) -> Text {
  claim has_decimals(result, decimals)
  claim result.to_float() == x

  (digits, exponent) = x.decimal_digits() else panic("a setting is finite")
  if digits < 0 or exponent < -decimals { panic("a setting is rounded before it's tried") }

  all = ("{digits}" + "0".repeat(exponent + decimals)).pad_start(decimals + 1, '0')
  point = all.size - decimals
  text = if decimals == 0 { all } else { "{all[..point]}.{all[point..]}" }
  if text.to_float() != x { panic("a setting reads back as what was tested") }
  text
}
