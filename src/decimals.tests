import random

fn shown(x: F64, decimals: Decimals) -> Text { padded(rounded(x, decimals), decimals) }

test "a number with fewer decimals gets zeros, and never a comma or an exponent" {
  expect shown(138.0, 2) == "138.00"
  expect shown(1140.0, 0) == "1140"
  expect shown(0.05, 6) == "0.050000"
  expect shown(0.000001, 6) == "0.000001"
  expect shown(1.23e25, 1) == "12300000000000000000000000.0"
  expect shown(0.0, 0) == "0" and shown(-0.0, 2) == "0.00"
}

test "a number with more is rounded to the nearest, and a half as it's written goes up" {
  expect shown(0.386, 2) == "0.39" and shown(0.413, 2) == "0.41"
  expect shown(8.75, 1) == "8.8" and shown(10.5, 0) == "11" and shown(99.95, 1) == "100.0"
  expect shown(0.35, 1) == "0.4" and shown(1.005, 2) == "1.01" and shown(5e-7, 6) == "0.000001"
  expect shown(0.49999999999999994, 0) == "0"
  expect shown(each(4.99e-7, 1.2345678901234567e-8, 5e-324), 6) == "0.000000"
}

test "what would round to 0 can be the smallest number above it instead" {
  smallest = ["1", "0.1", "0.01", "0.001", "0.0001", "0.00001", "0.000001"]
  decimals = each(0..=6)
  expect padded(rounded_above_zero(each(0.0, 4.9e-7), decimals), decimals) == smallest[decimals]
  expect rounded_above_zero(1.5, decimals) == rounded(1.5, decimals)
}

test "halves go up at every size, and the float just below one goes down" (
  seed: Int,
  decimals: Decimals,
) {
  var rng = random.new(seed)
  for units in List.filled_by(40, bits => rng.below(1 << bits)) {
    [down, half, up] = ["{units}", "{units}.5", "{units + 1}"].map(
      text => "{text}e-{decimals}".to_float() else panic("that's a float")
    ) else panic("there are three")
    expect rounded(half, decimals) == up and rounded(half.nextafter(0.0), decimals) == down
    expect rounded(down, decimals) == down
  }
}

test "any rounded number is written with just its decimals, and reads back the same" (
  x: F64,
  decimals: Decimals,
) {
  if not x.is_finite() { return }  // No setting is.
  text = shown(x.abs(), decimals)
  (whole, fraction) = text.cut('.')
  expect text.to_float() == rounded(x.abs(), decimals)
  expect whole == "0" or whole[0] is '1'..='9'
  expect fraction.map(digits => Int(digits.size))
    == if decimals > 0 { some(decimals) } else { none }
  expect text.bytes.all(c => c.is_digit() or c == '.')
}
