import random
import ./draws { any_scale, any_sign, uniform }

// The lanes' proofs take this as a condition.
test "the fused error is exact for a reading from a half to two" (seed: Int, any_gain: F64) {
  var rng = random.new(seed)
  edges = [
    0.5,
    F64(0.5).nextafter(1.0),
    F64(1).nextafter(0.0),
    1.0,
    F64(1).nextafter(2.0),
    F64(2).nextafter(1.0),
    2.0,
  ]
  for reading in List.filled_by(200, _ => uniform(edit rng, 0.5, 2.0)) + edges {
    for gain in [any_gain, any_sign(edit rng) * any_scale(edit rng, 1e-320, 1e30)] {
      if gain.is_finite() { expect times_error(gain, reading) == gain * (1.0 - reading) }
    }
  }
}
