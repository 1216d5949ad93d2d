// Measures how well a fit explains its recording. src/response.stet judges the results.
import ./fit { Fit }
import ./nudge { Nudge }
import ./numbers { rms }
import ./process { Process }
import ./recording { Recording }
import ./rows { largest_size }

const drift_blocks = 20  // that a span's errors are averaged in
const lags_in_stretch = 7.0
const shortest_stretch = 20     // samples
const shortest_horizon = 10.0   // samples that a trend is followed for
const shortest_stuck_run = 10   // samples
const finest_resolution = 1e-6  // degrees

// Two measures of how far the readings are from the fit, over one span of samples.
pub data FitError {
  rms: F64,    // of the errors themselves
  drift: F64,  // the RMS of their means in blocks, which averages out the noise
}

// What the recording says for and against its fit. Temperatures are in degrees.
pub data Evidence {
  size: F64,                // the nudge's own fitted response, at its largest
  completion: F64,          // that as a share of where the nudge was taking it
  lag: F64,                 // the fitted lag, in samples
  samples: Size,            // how many were recorded after the delay
  overall: FitError,        // over the whole recording
  worst_stretch: FitError,  // beyond the noise, in the worst stretch that's as long as the response
  climb: F64,               // how far the readings were pulling ahead of the fit, late in the nudge
  unrest: F64,              // the readings' standard deviation before the valve moved
  head_start: F64,          // where the trend from before the valve moved leads
  noise: F64,               // the standard deviation of the sensor's noise
  resolution: F64,          // the smallest change between two readings
  is_stuck: Bool,           // whether a noisy sensor went quiet for much of the response
}

pub fn gather_evidence(recording: Recording, nudge: Nudge, found: Fit) -> Evidence {
  claim identical(result.lag, found.process.lag_in_samples())

  process = found.process
  onset = nudge.moved_at + process.delay + 1
  (at_rest, responding) = (recording.temperature[..nudge.moved_at], recording.temperature[onset..])
  size = own_size(process, recording.valve, nudge)
  full_size = process.gain * nudge.move
  stretch = stretch_size(process, responding.size)
  errors = fit_errors(recording, nudge, found, size, stretch)
  noise = sensor_noise(errors.raw)
  sensor_step = resolution(recording.temperature)
  held = longest_stay(errors.discounted, process, recording.valve, nudge)
  Evidence {
    size,
    completion: size / full_size.abs(),
    lag: process.lag_in_samples(),
    samples: responding.size,
    overall: overall_error(errors.discounted, onset),
    worst_stretch: worst_stretch_error(errors.discounted, stretch, noise),
    climb: last_climb(held, full_size.sign(), sensor_step),
    unrest: deviation(at_rest),
    head_start: head_start(errors.raw, process, nudge, onset, sensor_step),
    noise,
    resolution: sensor_step,
    is_stuck: is_noisy(at_rest, sensor_step) and is_frozen(responding),
  }
}

// The fitted response at its largest, up to where the valve last leaves the nudge. A larger move
// before that only counts as far as the nudge, or its heat could pass for the nudge's.
fn own_size(process: Process, valve: [F64], nudge: Nudge) -> F64 {
  last = valve.find_last_where(position => nudge.is_held_at(position))
    else panic("the nudge's position is one of them")
  answered = valve.first_items(last + process.delay + 2)
  capped = answered.map(position => nudge.cap(position))
  largest_size(process.respond(capped, nudge.start))
}

// How many samples the response takes, of those that were recorded after the delay. A gradual start
// is fitted as a delay, so up to one lag of that counts too.
fn stretch_size(process: Process, samples: Size) -> Size {
  lag = process.lag_in_samples()
  size = (lags_in_stretch * (lag + min(F64(process.delay), lag))).to_int(0, 1 << 48)
    else panic("a fitted lag is at most ten recordings long")
  min(max(size, shortest_stretch), samples)
}

// Each reading less the fitted curve, in degrees.
type Errors {
  // The sensor's noise is measured from these, both for the trial and to tell a trend from noise.
  // It's as loud after a larger move as anywhere, so a discount would make it seem quieter.
  raw: List<F64>,

  // The fit is judged by these. It misses more of a larger move, which says nothing against the
  // nudge. So after one, the errors only count by the nudge's share of the largest response.
  discounted: List<F64>,
}

// `size` is the nudge's own response. A discount lasts for the delay and one stretch.
fn fit_errors(recording: Recording, nudge: Nudge, found: Fit, size: F64, stretch: Size) -> Errors {
  changes = found.process.respond(recording.valve, nudge.start)
  share = size / max(size, largest_size(changes))
  var raw = take changes
  for k, edit error in raw { error = recording.temperature[k] - found.baseline - error }

  var discounted = copy raw, until = 0
  for k, edit error in discounted {
    if k < until { error *= share }
    if nudge.is_exceeded_at(recording.valve[k]) { until = k + 1 + found.process.delay + stretch }
  }

  Errors { raw, discounted }
}

// The RMS is that of the samples before the response's onset or of the rest, whichever is larger.
fn overall_error(errors: [F64], onset: Size) -> FitError {
  blocks = min(drift_blocks, errors.size)
  means = List.filled_by(blocks, i => {
    block = errors[errors.size * i / blocks..errors.size * (i + 1) / blocks]
    block.sum() / F64(block.size)
  })

  FitError { rms: max(rms(errors[..onset]), rms(errors[onset..])), drift: rms(means) }
}

fn worst_stretch_error(errors: [F64], stretch: Size, noise: F64) -> FitError {
  FitError {
    rms: largest_rms(errors, stretch, 1, noise),
    drift: largest_rms(errors, stretch, max(stretch / drift_blocks, 1), noise),
  }
}

// The RMS of the errors' means over blocks of `width`, in the stretch of samples where it's
// largest. Unlike an average over the whole recording, no time at rest can thin that out. Noise has
// a worst stretch too, at up to about twice its usual level, so that much is taken out.
fn largest_rms(errors: [F64], stretch: Size, width: Size, noise: F64) -> F64 {
  means = block_means(errors[errors.size % width..], width)
  blocks = stretch / width
  var squares = 0.0, most = 0.0
  for i, mean in means {
    squares += mean * mean
    if i >= blocks { squares -= means[i - blocks] * means[i - blocks] }
    most = max(most, squares)
  }

  max(most / F64(blocks) - (2.0 * noise).powi(2) / F64(width), 0.0).sqrt()
}

// The errors that answer the valve's longest stay at the nudge. A move away for up to a tenth of
// the lag is too brief to end a stay.
fn longest_stay(errors: [F64], process: Process, valve: [F64], nudge: Nudge) -> [F64] {
  answers = errors[process.delay + 1..]
  brief = process.lag_in_samples() / 10.0
  var from = 0, to = 0, longest = (0, 0)
  for k in 0..answers.size {
    if not nudge.is_held_at(valve[k]) { continue }
    if to == 0 or F64(k - to) > brief { from = k }
    to = k + 1
    if to - from > longest.1 - longest.0 { longest = (from, to) }
  }

  answers[longest.0..longest.1]
}

// How much further the errors are in this direction in their last quarter than in their third, or 0
// if the sensor's noise or one of its steps could do that. A curve that's fitted to a quick rise
// and a slow one levels off while the readings go on.
fn last_climb(errors: [F64], direction: F64, resolution: F64) -> F64 {
  quarter = errors.size / 4
  if quarter == 0 { return 0.0 }

  late = errors.last_items(2 * quarter)
  [change] = differences(block_means(late, quarter)) else panic("there are two quarters")
  doubt = max(2.0 * rms(differences(block_means(late, max(quarter / 8, 1)))), resolution)
  if direction * change <= doubt { 0.0 } else { direction * change }
}

// How far the trend from before the valve moved would take the temperature in one lag, or in
// the shortest horizon if that's longer.
fn head_start(errors: [F64], process: Process, nudge: Nudge, onset: Size, resolution: F64) -> F64 {
  settled = errors[(onset + errors.size) / 2..]  // The model's own error is mostly over by then.
  horizon = max(process.lag_in_samples(), shortest_horizon)
  horizon * last_trend(errors[..nudge.moved_at], settled, resolution)
}

// How fast the errors were surely moving at the end of `before`, in degrees a sample.
//
// This looks at the means of the last three blocks, for blocks of every size. A sensor's noise may
// be slow, so it's measured by how such means change in `settled`.
fn last_trend(before: [F64], settled: [F64], resolution: F64) -> F64 {
  var fastest = 0.0, width = 1
  while 3 * width <= before.size and 8 * width <= settled.size {
    [first, second] =
      differences(block_means(before.last_items(3 * width), width)) else panic("there are three")
    doubt = 4.0 * rms(differences(block_means(settled, width))) + resolution
    steady = max(min(first, second), min(-first, -second))
    fastest = max(fastest, (steady - doubt) / F64(width))
    width *= 2
  }

  fastest
}

// Differences leave out the slow part of the error, which is the model's and not the sensor's.
fn sensor_noise(errors: [F64]) -> F64 { rms(differences(errors)) / F64(2).sqrt() }

fn resolution(readings: [F64]) -> F64 {
  var smallest: F64? = none
  for k in 1..readings.size {
    change = (readings[k] - readings[k - 1]).abs()
    if change >= finest_resolution { smallest = min(change, smallest else change) }
  }

  smallest else finest_resolution
}

// Whether the readings often go up and down by 3 steps or more. Such a sensor rarely repeats
// itself, whereas a quiet or coarse one may give the same reading for hours.
fn is_noisy(readings: [F64], resolution: F64) -> Bool {
  changes = differences(readings)
  rises = changes.count(change => change > 2.5 * resolution)
  falls = changes.count(change => change < -2.5 * resolution)
  min(rises, falls) >= max(changes.size / 5, 2)
}

// Whether one reading repeats for a tenth of them, which is more than a logger's hiccup.
fn is_frozen(readings: [F64]) -> Bool {
  least = max(readings.size / 10, shortest_stuck_run)
  readings.chunks_by(degrees => degrees).any(run => run.size >= least)
}

fn differences(xs: [F64]) -> List<F64> { List.filled_by(xs.size - 1, k => xs[k + 1] - xs[k]) }

fn deviation(xs: [F64]) -> F64 {
  mean = xs.sum() / F64(xs.size)
  (xs.sum(x => (x - mean) * (x - mean)) / F64(xs.size)).sqrt()
}

fn block_means(xs: [F64], width: Size) -> List<F64> {
  List.filled_by(xs.size / width, i => xs[i * width..][..width].sum() / F64(width))
}
