import random

test "rounding to significant digits" {
  expect significant(0.0, 3) == 0.0
  expect significant(1234.5, 3) == 1230.0
  expect significant(-0.0012345, 2) == -0.0012
  expect significant(999.7, 3) == 1000.0
  expect significant(1.2345e-30, 3) == 1.23e-30
  expect significant(5e-324, 4) == 5e-324
}

test "cutting to significant digits" {
  expect truncated(0.0, 3) == 0.0
  expect truncated(-31.68, 3) == -31.6
  expect truncated(0.29, 2) == 0.29
  expect truncated(999.7, 3) == 999.0
  expect truncated(1000.0, 3) == 1000.0
}

expect geometric(1.0, 16.0, 3) == [1.0, 4.0, 16.0]

test "rounding up gives the first tenth that doesn't read back as less" (seed: Int) {
  var rng = random.new(seed)
  for tenths in List.filled_by(40, bits => rng.below(1 << bits)) {
    (tenth, next) = (F64(tenths) / 10.0, F64(tenths + 1) / 10.0)
    expect rounded_up(tenth).to_float() == tenth
    for x in [tenth.nextafter(next), tenth + 0.05, next.nextafter(tenth)] {
      expect rounded_up(x).to_float() == next
    }
  }
}
