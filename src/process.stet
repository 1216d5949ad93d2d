// The model of the process: first order, plus dead time.

pub data Process {
  gain: F64,      // degrees for each percent of valve, negative if opening the valve cools
  lag: F64,       // seconds
  delay: Size,    // whole samples
  interval: F64,  // seconds between samples
}

// The share of its remaining distance that the temperature covers in one sample. This is exact for
// a valve that holds still between samples.
pub fn approach_rate(lag_in_samples: F64) -> F64 { -(-1.0 / lag_in_samples).expm1() }

pub fn Process.lag_in_samples(self) -> F64 { @lag / @interval }

// Returns the change in temperature at each sample, for a process that's at rest at `start`.
pub fn Process.respond(self, valve: [F64], start: F64) -> List<F64> {
  rate = approach_rate(@lag_in_samples())
  var changes = List.filled(valve.size, 0.0)
  for k in @delay + 1..valve.size {
    target = @gain * (valve[k - 1 - @delay] - start)
    changes[k] = changes[k - 1] + rate * (target - changes[k - 1])
  }

  changes
}

test "a step is answered after the delay, and is 63% done one lag later" {
  process = Process { gain: 2.0, lag: 10.0, delay: 3, interval: 2.0 }
  changes = process.respond(List.filled_by(20, k => if k < 4 { 40.0 } else { 45.0 }), 40.0)
  expect changes[7] == 0.0 and changes[8] > 0.0
  expect changes[12].is_near(6.3212, 1e-4)
}
