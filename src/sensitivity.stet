// Bounds how far a disturbance at the valve can move a loop that has no limits and no stiction.
//
// Such a loop is linear, so its response to any disturbance is a sum of shifted copies of its
// response to a step. Adding up the size of that one response therefore bounds all of them,
// forever.
//
// The valve is measured here by the progress that it leads to, so the process has a gain of 1.
import ./control { Terms }
import ./rows { Gains, Row, lanes }

// The loop is steered to this and not to 0, since subnormal numbers are many times slower.
const nearly_zero = 1e-30

// `rate` is the process's approach rate. `averaging` is that of a running average of the
// disturbance.
pub data Plant { rate: F64, delay: Size, averaging: F64 } where 0.0 < rate <= averaging <= 1.0

pub data Sensitivity {
  area: F64,      // the sum of the progress's size at every sample, after a step of 1
  progress: F64,  // how far the progress can move, if the running average stays within 1
  valve: F64,     // how far the valve can move, if the disturbance itself stays within 1
}

// Returns none for a loop that isn't shown to be stable.
//
// The step response is followed for a number of samples, and then the valve is cut off, which
// leaves a plain decay. That's exactly the response to the step plus a second disturbance, the one
// that cancels the controller's output. If that one's moves add up to a share e of the step, each
// sum for the true response is at most 1 / (1 - e) times this one's.
pub simd fn measure(plant: Plant, loops: [Terms], samples: Size) -> List<Sensitivity?> {
  require loops.size <= lanes

  gains = Gains.of(loops)
  Plant { rate, delay, averaging } = plant
  weight = rate / averaging
  var in_transit = List.filled(delay + 1, [0.0; lanes]), slot: Size = 0
  var integral = [1.0; lanes], filtered = [0.0; lanes], rise = [0.0; lanes]
  var heading = [0.0; lanes], valve = [0.0; lanes], led = [0.0; lanes]
  var area = [0.0; lanes], progress_moves = [0.0; lanes], valve_moves = [0.0; lanes]
  for _ in 0..samples {
    edit progress = in_transit[slot]
    output = control(gains, progress, edit integral, edit filtered, edit rise)
    for k in 0..lanes {
      way = output[k] - heading[k]
      lead = weight.mul_add(way, heading[k])  // This undoes the running average.
      area[k] += heading[k].abs()
      progress_moves[k] += (lead - led[k]).abs()
      valve_moves[k] += (output[k] - valve[k]).abs()
      (led[k], valve[k]) = (lead, output[k])
      heading[k] = rate.mul_add(way, heading[k])
      progress[k] = heading[k]
    }

    slot = if slot == delay { 0 } else { slot + 1 }
  }

  var canceled = [0.0; lanes], canceled_moves = [0.0; lanes]
  for i in 0..=delay {
    progress = in_transit[(slot + i) % in_transit.size]
    output = control(gains, progress, edit integral, edit filtered, edit rise)
    for k in 0..lanes { canceled_moves[k] += (output[k] - canceled[k]).abs() }
    canceled = output
  }

  var found = List<Sensitivity?>()
  for k, terms in loops {
    left = heading[k].abs()
    whole_area = area[k] + left / rate

    // What the controller would still do during the decay, and more than rounding could add.
    gain =
      terms.integral / rate + terms.proportional + 2.0 * rate * terms.derivative / terms.smoothing
    rounding = 1e-6 + 1e-14 * whole_area * (1.0 / rate + gain + terms.derivative / terms.smoothing)
    share = canceled_moves[k] + gain * left + terms.derivative * rise[k].abs() + rounding
    bound = Sensitivity {
      area: whole_area / (1.0 - share),
      progress: (progress_moves[k] + led[k].abs() + 2.0 * left) / (1.0 - share),
      valve: (valve_moves[k] + valve[k].abs()) / (1.0 - share),
    }

    found.push(if is_ordinary(terms) and share < 1.0 { bound } else { none })
  }

  found
}

// The bounds take these signs for granted.
pub fn is_ordinary(terms: Terms) -> Bool {
  terms.proportional > 0.0
    and terms.integral > 0.0
    and terms.derivative >= 0.0
    and 0.0 < terms.smoothing <= 1.0
}

inline fn control(
  gains: Gains,
  progress: Row,
  edit integral: Row,
  edit filtered: Row,
  edit rise: Row,
) -> Row {
  var output = [0.0; lanes]
  for k in 0..lanes {
    error = nearly_zero - progress[k]
    rise[k] = progress[k] - filtered[k]
    filtered[k] = gains.smoothing[k].mul_add(rise[k], filtered[k])
    integral[k] = gains.integral[k].mul_add(error, integral[k])
    output[k] =
      (-gains.derivative[k]).mul_add(rise[k], gains.proportional[k].mul_add(error, integral[k]))
  }

  output
}
