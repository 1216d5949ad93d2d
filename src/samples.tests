// Made-up step tests, worked out from the textbook's formula and not by the program's own model,
// and the usual conditions to try them in.
import random
import ./control { Trial, Valve }
import ./plan { Conditions }
import ./process { Process }
import ./recording { Percent, Recording }

// A model to plan for, where no recording is needed.
pub const oven = Process { gain: 2.0, lag: 100.0, delay: 11, interval: 2.0 }

// The command's defaults.
pub const usual = Conditions {
  overshoot_limit: 10.0,
  wear_limit: 100.0,
  band: 5.0,
  low: 0.0,
  high: 100.0,
  stiction: 0.5,
  step: none,
  noise: none,
}

pub const usual_valve = Valve { start: 40.0, low: 0.0, high: 100.0, stiction: 0.5 }

// A trial with those defaults and no noise, which runs for as long again after its deadline.
pub fn quiet_trial(step: F64, deadline: Size, valve: Valve = usual_valve) -> Trial {
  Trial {
    valve,
    step,
    noise: List.filled(2 * deadline, 0.0),
    noise_level: 0.0,
    band: 5.0,
    deadline,
    overshoot_limit: 10.0,
    wear_limit: 100.0,
  }
}

// Times are in samples. Each move is a sample and the valve's change there.
pub data StepTest {
  gain: F64 = 1.5,
  lag: F64 = 20.0,
  delay: F64 = 5.0,
  noise: F64 = 0.0,
  size: Size = 150,
  interval: F64 = 1.0,
  start: F64 = 40.0,
  moves: List<(Int, F64)> = [(20, 10.0)],
  seed: Int = 1,
}

pub fn StepTest.record(self) -> Recording {
  var rng = random.new(@seed), valve = List<Percent>(), temperature = List<F64>()
  for k in 0..@size {
    var position = @start, degrees = 60.0 + @noise * rng.normal()
    for (at, change) in @moves {
      if k >= at { position += change }
      elapsed = F64(k - at) - @delay
      if elapsed > 0.0 { degrees += @gain * change * (1.0 - (-elapsed / @lag).exp()) }
    }

    valve.push(position)
    temperature.push(degrees)
  }

  Recording { interval: @interval, valve, temperature }
}

// The share of its rise that one lag has made, this long after it began.
pub fn one_lag(time: F64, lag: F64) -> F64 { 1.0 - (-max(time, 0.0) / lag).exp() }

// The same for two different lags in series.
pub fn two_lags(time: F64, first: F64, second: F64) -> F64 {
  (first * one_lag(time, first) - second * one_lag(time, second)) / (first - second)
}

// A response of any shape, as a logger with a little noise and two decimals writes it once a
// second. The valve goes from 40% to 50% at a time of 0.
pub fn logged(from: Int, to: Int, rise: fn(F64) -> F64) -> Recording {
  times = List.filled_by(to - from, k => F64(from + k))
  Recording {
    interval: 1.0,
    valve: times.map(time => Percent(if time < 0.0 { 40.0 } else { 50.0 })),
    temperature: times.map(time => (80.0 + rise(time) + 0.07 * (time * time).sin()).round_to(2)),
  }
}

// The recording as a logger with this many decimal places would write it.
pub fn to_places(take recording: Recording, places: Int) -> Recording {
  for edit degrees in recording.temperature { degrees = degrees.round_to(places) }
  recording
}

// The recording as a sensor with steps of this size would read it.
pub fn to_steps(take recording: Recording, step: F64) -> Recording {
  for edit degrees in recording.temperature { degrees = (degrees / step).round() * step }
  recording
}

pub fn to_csv(recording: Recording) -> Text {
  var text = "time,valve,temperature\n"
  for k, degrees in recording.temperature {
    text.add("{F64(k) * recording.interval},{recording.valve[k]},{degrees}\n")
  }

  text
}
