import random
import ./block { Block }
import ./control { Controller, Trial, Valve, approach }
import ./process { Process }
import ./rows { largest_size }
import ./samples { uniform }
import ./textbook { any_scale }

// Returns the first sample at which the setting is said to be safe.
fn safe_from(process: Process, trial: Trial, setting: Setting) -> Size? {
  course = Course(process, trial)
  outlook = Outlook([course], [setting])
  prospect = try outlook.prospects(course, [setting])[0]
  var block = Block(course, [setting])
  for periods in 1..trial.noise.size.ceil_div(outlook.period) {
    block.run(course, periods * outlook.period)
    if block.score(course, 0) is none { break }
    if outlook.is_safe(course, prospect, periods, block.snapshots(course)[0]) {
      return periods * outlook.period
    }
  }

  none
}

test "a loop that's said to be safe never leaves the tolerance again" (seed: Int) {
  var rng = random.new(seed)
  (process, trial) = textbook.any_shaken_loop(edit rng, uniform(edit rng, 100.0, 300.0))
  setting = textbook.any_shaken_setting(edit rng, process)

  // A slip in the bounds would show at the narrowest tolerance that they accept.
  var narrowed = Trial { ..trial, band: 30.0, overshoot_limit: 30.0 }
  while safe_from(process, narrowed, setting) is some(sample) {
    expect control.simulate(process, narrowed, setting).settling <= sample
    narrowed.band *= 0.75
  }
}

// Follows the plain loop, and tries each link in the argument at every sample from `first` on.
fn expect_bounds_hold(process: Process, trial: Trial, setting: Setting, first: Size) {
  course = Course(process, trial)
  outlook = Outlook([course], [setting])
  (terms, valve) = (course.terms(setting), trial.valve)
  bounds = outlook.candidate(course, 0, terms) else panic("it was said to be safe")

  var controller = Controller.at_rest(valve), progress = List.filled(process.delay + 1, 0.0)
  var filtered = 0.0, slow = 0.0, offset = 0.0
  var miss = 0.0, pace = 0.0, drift = 0.0, bias = 0.0, room = 100.0
  for sample, noise in trial.noise {
    (now, heading, slow_before) = (progress[sample], progress[progress.size - 1], slow)
    wanted = controller.wanted(terms, now + noise)
    controller = controller.after(terms, valve, now + noise)
    next = approach(heading, controller.position, valve.start, course.rate, course.reach)
    progress.push(next)
    slow =
      controller.integral + terms.proportional * (1.0 - now) - terms.derivative * (now - filtered)
    filtered += terms.smoothing * (now - filtered)
    if sample < first { continue }

    offset += outlook.averaging * (controller.position - slow - offset)
    miss = max(miss, (1.0 - now).abs())
    pace = max(pace, (next - heading).abs())
    bias = max(bias, (course.reach * offset).abs())
    room = min(room, min(wanted - valve.low, valve.high - wanted))
    if sample > first {
      drift = max(drift, (course.reach * (slow - slow_before)).abs())
    }
  }

  expect 100.0 * miss <= min(trial.band, trial.overshoot_limit)
  expect pace <= bounds.motion.pace
  expect drift <= bounds.motion.drift
  expect bias <= bounds.bias
  expect room > 0.0
}

type Narrowing = band | overshoot | limits

// Narrows the band, the overshoot limit or the output limits for as long as the loop is said to be
// safe, and tries the bounds there. Returns whether it ever was.
fn expect_safe_at_the_edge(
  process: Process,
  drawn: Trial,
  setting: Setting,
  narrowing: Narrowing,
) -> Bool {
  settled = drawn.valve.start + drawn.step / process.gain
  var trial = Trial { ..drawn, band: 15.0, overshoot_limit: 15.0 }, edge: (Trial, Size)? = none
  for _ in 0..20 {
    first = safe_from(process, trial, setting) else break
    edge = (trial, first)
    Valve { start, low, high, .. } = trial.valve
    match narrowing {
      :band => trial.band *= 0.7
      :overshoot => trial.overshoot_limit *= 0.7
      :limits => trial.valve = Valve {
        ..trial.valve,
        low: min(start, (low + settled) / 2.0),
        high: max(start, (high + settled) / 2.0),
      }
    }
  }

  (narrowest, sample) = edge else return false
  expect_bounds_hold(process, narrowest, setting, sample)
  true
}

test "every bound holds in a safe loop, whatever its delay, valve and limits" (
  seed: Int,
  narrowing: Narrowing,
) {
  set_time_limit(120s)
  var rng = random.new(seed)
  lag = any_scale(edit rng, 200.0, 3000.0)
  (process, trial) = textbook.any_plant_loop(edit rng, lag, 3)
  _ = expect_safe_at_the_edge(
    process,
    trial,
    textbook.any_plant_setting(edit rng, process),
    narrowing,
  )
}

test "some of those have narrow limits, and a derivative time of hundreds of samples" {
  set_time_limit(120s)
  narrowing = each(Narrowing.all)
  var rng = random.new(1), safe = 0
  for _ in 0..1000 {
    (process, trial) = textbook.any_plant_loop(edit rng, 3000.0, 3)
    setting = textbook.any_plant_setting(edit rng, process)
    if setting.derivative_time < 200.0 * process.interval { continue }
    if trial.valve.high - trial.valve.low > 20.0 { continue }
    if expect_safe_at_the_edge(process, trial, setting, narrowing) { safe += 1 }
    if safe == 3 { break }
  }

  expect safe == 3
}

const oven = Process { gain: 1.0, lag: 1200.0, delay: 10, interval: 1.0 }
const steady = Setting { gain: 2.0, integral_time: 1200.0, derivative_time: 3.0 }

// One slip of the valve is twice the tolerance, so only the shaking keeps the loop within it.
fn oven_trial() -> Trial {
  var rng = random.new(1)
  Trial {
    valve: Valve { start: 40.0, low: 0.0, high: 100.0, stiction: 0.5 },
    step: 5.0,
    noise: List.filled_by(24000, _ => 0.02 * rng.normal()),
    noise_level: 0.1,
    band: 5.0,
    deadline: 6000,
    overshoot_limit: 10.0,
  }
}

test "a well shaken loop is safe by its deadline" {
  expect safe_from(oven, oven_trial(), steady) is some(sample) and sample <= 6144
}

test "a loop isn't safe if the sensor is going to read wrong" {
  var trial = oven_trial()
  fault = each(-0.07, 0.07)
  for edit error in trial.noise[18000..] { error += fault }
  expect not trial.accepts(control.simulate(oven, trial, steady))
  expect safe_from(oven, trial, steady) is none
}

test "nor if the shaking is going to stop" {
  var trial = oven_trial()
  trial.valve.stiction = 1.0
  trial.noise[12000..].fill(0.0)
  expect not trial.accepts(control.simulate(oven, trial, steady))
  expect safe_from(oven, trial, steady) is none
}

test "nor if the shaking could take the output to a limit" {
  var trial = oven_trial()
  trial.valve.high = 47.0
  expect safe_from(oven, trial, steady) is none
}

// A real loop comes nowhere near its worst case, so it wouldn't show that a bound had lost a term.
// The tests from here on each give one bound the worst that its premises allow.

const long_quiet = 4000

// The progress leads to itself. The noise is silent until its last sample.
fn bare_trial(stiction: F64, last_noise: F64, band: F64, room: F64) -> Trial {
  Trial {
    valve: Valve { start: 0.0, low: -1e6, high: 1.0 + room, stiction },
    step: 1.0,
    noise: List.filled(long_quiet, 0.0) + [last_noise],
    noise_level: 0.0,
    band,
    deadline: long_quiet,
    overshoot_limit: band,
  }
}

// The progress waits at the top of the tolerance with the valve stuck low. Then it falls as fast as
// it may, and at the bottom the valve sticks high and the noise kicks it higher.
test "the pace, the drift and the room hold for a hostile progress and valve" (seed: Int) {
  var rng = random.new(seed)
  process = Process { gain: 1.0, lag: 600.0, delay: 0, interval: 1.0 }
  gain = any_scale(edit rng, 0.05, 10.0)
  setting = Setting {
    gain,
    integral_time: any_scale(edit rng, 20.0, 6000.0),
    derivative_time: any_scale(edit rng, 1.0, 400.0) / gain,
  }

  stiction = any_scale(edit rng, 0.001, 0.5)
  trial =
    bare_trial(stiction, -any_scale(edit rng, 0.0001, 0.3), any_scale(edit rng, 0.1, 20.0), 1e6)
  course = Course(process, trial)
  outlook = Outlook([course], [setting])
  (terms, tolerance) = (course.terms(setting), outlook.tolerance)
  motion = outlook.motion(course, terms) else panic("the limits are far away")

  top = min(tolerance, F64(long_quiet) * motion.pace - tolerance)
  var heading = 0.0, integral = 0.0, filtered = top, slow = -terms.proportional * top
  var pace = 0.0, drift = 0.0, reach = 0.0
  for sample, noise in trial.noise {
    now = min(tolerance, F64(long_quiet - sample) * motion.pace - tolerance)
    integral -= terms.integral * (now + noise)
    slow_before = slow
    slow = integral - terms.proportional * now - terms.derivative * (now - filtered)
    filtered += terms.smoothing * (now - filtered)
    output = slow - (terms.proportional + terms.derivative) * noise
    position = output + if sample == long_quiet { stiction } else { -stiction }
    drift = max(drift, (slow - slow_before).abs())
    reach = max(reach, (output - heading).abs() + tolerance)
    pace = max(pace, course.rate * (position - heading).abs())
    heading += course.rate * (position - heading)
  }

  // Last, it turns straight back, which moves the derivative most.
  back = motion.pace - tolerance
  turned = integral - terms.proportional * back - terms.derivative * (back - filtered)
  expect pace <= motion.pace
  expect max(drift, (turned - slow).abs()) <= motion.drift

  // A limit that this output would have reached is noticed, above the setpoint or below it.
  above = Trial { ..trial, valve: Valve { ..trial.valve, high: 1.0 + reach } }
  below = Trial { ..trial, step: -1.0, valve: Valve { ..trial.valve, low: -1.0 - reach } }
  for narrow in [above, below] {
    limited = Course(process, narrow)
    expect outlook.motion(limited, limited.terms(setting)) is none
  }
}

// The progress waits at the bottom of the tolerance, and then goes to the top. The derivative only
// outweighs the proportional term if its time is longer than the lag, as it is after a long delay.
test "the integral's gap holds for a hostile progress, whatever the derivative time" (seed: Int) {
  var rng = random.new(seed)
  process = Process { gain: 1.0, lag: 200.0, delay: 0, interval: 1.0 }
  setting = Setting {
    gain: any_scale(edit rng, 0.01, 0.1),
    integral_time: any_scale(edit rng, 200.0, 20000.0),
    derivative_time: uniform(edit rng, 0.0, 8.0) * process.lag,
  }

  course = Course(process, bare_trial(0.0, 0.0, 5.0, 1e6))
  outlook = Outlook([course], [setting])
  (terms, tolerance) = (course.terms(setting), outlook.tolerance)
  var heading = 0.0, integral = 0.0, filtered = -tolerance, gap = 0.0
  for sample in 0..long_quiet {
    now = if sample < long_quiet / 2 { -tolerance } else { tolerance }
    integral -= terms.integral * now
    output = integral - terms.proportional * now - terms.derivative * (now - filtered)
    filtered += terms.smoothing * (now - filtered)
    heading += course.rate * (output - heading)
    gap = max(gap, (integral - heading).abs())
  }

  expect gap <= outlook.integral_gap(course.rate, terms, 0.0, 0.0)
}

test "the bounds are the same for a valve that moves less, if the process is that much stronger" {
  scale = each(8.0, 64.0)
  (trial, strong) = (oven_trial(), Process { ..oven, gain: scale })
  small = Trial {
    ..trial,
    valve: Valve { start: 40.0 / scale, low: 0.0, high: 100.0 / scale, stiction: 0.5 / scale },
  }

  spare = spare_of(oven, trial, steady)
  expect spare_of(strong, small, Setting { ..steady, gain: steady.gain / scale })
    .is_near(spare, 1e-6)
}

fn spare_of(process: Process, trial: Trial, setting: Setting) -> F64 {
  course = Course(process, trial)
  Outlook([course], [setting]).prospects(course, [setting])[0]?.spare else panic("it's well shaken")
}

test "a bias isn't used if it was measured for less drift, or is more than the motion took it for" {
  trial = Trial { ..oven_trial(), band: 30.0, overshoot_limit: 30.0 }
  course = Course(oven, trial)
  terms = course.terms(steady)
  var outlook = Outlook([course], [steady])
  measured = copy outlook.shakings.get(kick_of(terms)) else panic("it's well shaken")
  most = most_bias * trial.valve.stiction
  for (shaking, is_used) in [
    (Shaking { ..measured, bias: most }, true),
    (Shaking { ..measured, bias: 1.01 * most }, false),
    (Shaking { ..measured, drift: 0.99 * measured.drift }, false),
  ] {
    outlook.shakings[kick_of(terms)] = shaking
    expect (outlook.candidate(course, 0, terms) is not none) == is_used
  }
}

// The progress at each sample of a loop with no limits or stiction, from `in_transit` on. The
// pushes are added to its first few outputs.
fn linear_run(
  course: Course,
  terms: Terms,
  in_transit: [F64],
  start: (F64, F64),
  pushes: [F64],
) -> List<F64> {
  var progress = copy in_transit, (integral, filtered) = start
  for k in 0..long_quiet {
    (now, heading) = (progress[k], progress[progress.size - 1])
    integral -= terms.integral * now
    output = integral - terms.proportional * now - terms.derivative * (now - filtered)
    filtered += terms.smoothing * (now - filtered)
    progress.push(heading + course.rate * (output + (pushes.get(k) else 0.0) - heading))
  }

  progress
}

test "what's left to spare allows for the worst offset and the worst noise" (seed: Int) {
  var rng = random.new(seed)
  (process, drawn) = textbook.any_plant_loop(edit rng, 300.0, 2)
  valve = Valve { ..drawn.valve, low: -1e6, high: 1e6 }
  trial = Trial { ..drawn, valve, band: 60.0, overshoot_limit: 60.0 }
  setting = textbook.any_plant_setting(edit rng, process)
  course = Course(process, trial)
  outlook = Outlook([course], [setting])
  prospect = outlook.prospects(course, [setting])[0] else return
  candidate = outlook.candidate(course, 0, course.terms(setting)) else panic("it has a prospect")

  // Each of these moves a running average by 1, for one sample. The noise acts through the
  // integral.
  at_rest = List.filled(process.delay + 1, 0.0)
  (terms, blip) = (prospect.terms, 1.0 / outlook.averaging)
  to_offset = linear_run(course, terms, at_rest, (0.0, 0.0), [blip, 1.0 - blip])
  to_noise =
    linear_run(course, terms, at_rest, (terms.integral, 0.0), [terms.integral * (blip - 1.0)])

  var average_noise = 0.0
  for first in 0..trial.noise.size by outlook.period {
    var average = 0.0
    for noise in trial.noise[first..] {
      average += outlook.averaging * (noise - average)
      average_noise = max(average_noise, average.abs())
    }
  }

  expect average_noise <= outlook.average_noise
  worst = candidate.bias * to_offset.sum(x => x.abs())
    + outlook.average_noise * to_noise.sum(x => x.abs())
  expect worst + prospect.spare <= outlook.tolerance
}

test "the noise's average is bounded from a start that it comes to on the wrong side" {
  var trial = bare_trial(0.1, 0.0, 5.0, 1e6)
  period = Outlook([Course(oven, trial)], []).period
  trial.noise[..period].fill(-0.01)
  trial.noise[period] = 3.0
  outlook = Outlook([Course(oven, trial)], [])
  expect outlook.averaging * 3.0 <= outlook.average_noise
}

type Leftover = in_transit | integral | filter | all

test "what's left of a safe loop's start never takes it past what it has to spare" (
  seed: Int,
  leftover: Leftover,
) {
  var rng = random.new(seed)
  process = Process { gain: 1.0, lag: 300.0, delay: rng.below(100), interval: 1.0 }
  trial = bare_trial(0.001, 0.0, 50.0, 1e6)
  setting = textbook.any_plant_setting(edit rng, process)
  course = Course(process, trial)
  outlook = Outlook([course], [setting])
  found = outlook.prospects(course, [setting])[0] else return
  prospect = Prospect { ..found, spare: 1e-4 }

  var sizes = [Leftover.in_transit, :in_transit, :integral, :filter].map(part => {
    if leftover == part or leftover == :all { uniform(edit rng, -1.0, 1.0) } else { 0.0 }
  })

  // This finds about the largest start of that shape that's said to be safe.
  loop {
    [now, heading, integral, filtered] = sizes else panic("there are four")
    slope = (heading - now) / F64(max(process.delay, 1))
    in_transit = List.filled_by(process.delay + 1, i => now + slope * F64(i))
    at = Snapshot {
      now,
      heading: in_transit[process.delay],
      furthest: largest_size(in_transit),
      steepest: slope.abs(),
      filtered,
      integral,
    }

    if outlook.is_safe(course, prospect, 0, at) {
      progress = linear_run(course, prospect.terms, in_transit, (integral, filtered), [])
      expect largest_size(progress) <= prospect.spare
      return
    }

    for edit size in sizes { size *= 0.95 }
  }
}

test "a loop isn't safe if it starts faster than the bounds allow, however much it has to spare" {
  trial = oven_trial()
  course = Course(oven, trial)
  outlook = Outlook([course], [steady])
  found = outlook.prospects(course, [steady])[0] else panic("it's well shaken")
  prospect = Prospect { ..found, spare: 1e9 }

  // The filter has only the noise in it.
  var level = 0.0
  for noise in trial.noise[..2 * outlook.period] {
    level += found.terms.smoothing * (noise - level)
  }

  still = Snapshot {
    now: 0.0,
    heading: 0.0,
    furthest: 0.0,
    steepest: 0.0,
    filtered: level,
    integral: 0.0,
  }

  for (share, is_safe) in [(0.99, true), (1.01, false)] {
    (pace, far) = (share * found.pace, share * outlook.tolerance)
    starts = [
      Snapshot { ..still, steepest: pace },
      Snapshot { ..still, now: -pace / found.terms.smoothing },
      Snapshot { ..still, now: -far, filtered: level - far },
      Snapshot { ..still, heading: found.terms.proportional * far },
    ]

    for at in starts { expect outlook.is_safe(course, prospect, 2, at) == is_safe }
  }
}
