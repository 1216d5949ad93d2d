// Made-up step tests, worked out from the textbook's formula and not by the program's own model.
import random
import ./recording { Percent, Recording }

// Times are in samples. Each move is a sample and the valve's change there.
pub data StepTest {
  gain: F64 = 1.5,
  lag: F64 = 20.0,
  delay: F64 = 5.0,
  noise: F64 = 0.0,
  size: Size = 150,
  interval: F64 = 1.0,
  start: F64 = 40.0,
  moves: List<(Int, F64)> = [(20, 10.0)],
  seed: Int = 1,
}

pub fn StepTest.record(self) -> Recording {
  var rng = random.new(@seed), valve = List<Percent>(), temperature = List<F64>()
  for k in 0..@size {
    var position = @start, degrees = 60.0 + @noise * rng.normal()
    for (at, change) in @moves {
      if k >= at { position += change }
      elapsed = F64(k - at) - @delay
      if elapsed > 0.0 { degrees += @gain * change * (1.0 - (-elapsed / @lag).exp()) }
    }

    valve.push(position)
    temperature.push(degrees)
  }

  Recording { interval: @interval, valve, temperature }
}

pub fn to_csv(recording: Recording) -> Text {
  var text = "time,valve,temperature\n"
  for k, degrees in recording.temperature {
    text.add("{F64(k) * recording.interval},{recording.valve[k]},{degrees}\n")
  }

  text
}

pub fn uniform(edit rng: random.Rng, low: F64, high: F64) -> F64 {
  low + (high - low) * rng.float()
}
