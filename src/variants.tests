import ./samples { oven }

test "the variants are every mix of stronger, slower and later, after the fitted model" {
  expect of(oven, 20.0).map(process => (process.gain, process.lag, process.delay)) == [
    (2.0, 100.0, 11),
    (2.0, 100.0, 14),
    (2.0, 120.0, 11),
    (2.0, 120.0, 14),
    (2.4, 100.0, 11),
    (2.4, 100.0, 14),
    (2.4, 120.0, 11),
    (2.4, 120.0, 14),
  ]
  expect of(oven, 0.0) == [oven]
}

test "a stronger cooler cools more, and no delay becomes one sample" {
  expect of(Process { ..oven, gain: -2.0, delay: 0 }, 50.0).last()
    == Process { gain: -3.0, lag: 150.0, delay: 1, interval: 2.0 }
}
