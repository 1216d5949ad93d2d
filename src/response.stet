// Decides whether a recording shows a clear response. A fit always returns something, even for
// noise.
import ./fit
import ./nudge { Nudge, find_nudge }
import ./numbers { rms, significant }
import ./process { Process }
import ./recording { Recording }
import ./rows { largest_size }

const least_nudge = 0.01        // percent
const samples_before = 5        // before the valve moves
const samples_after = 10        // after the temperature starts to respond
const finest_resolution = 1e-6  // degrees
const wander_blocks = 20
const lags_in_stretch = 7.0

pub table Unclear | message: Str {
  valve_still     | "the valve never moves"
  no_baseline     | "record at least 5 samples before moving the valve"
  ends_too_soon   | "record at least 10 samples after the temperature starts to respond"
  lost_in_noise   | "the temperature doesn't follow the valve by enough to stand out from the noise"
  too_coarse      | "the temperature changes by fewer than 5 of the sensor's steps"
  wanders         | "the temperature wanders in a way that the valve doesn't explain"
  not_level       | "the temperature hadn't leveled off, so hold the valve and record for longer"
  already_moving  | "the temperature was already moving, so let it settle before moving the valve"
  sensor_stuck    | "the readings stop changing, so the sensor may be stuck or out of its range"
  jumps           | "the temperature jumps in one sample, so check the sensor or record faster"
}

// What the recording says for and against its fit. Temperatures are in degrees.
pub data Evidence {
  size: F64,        // the nudge's own fitted response, at its largest
  samples: Size,    // how many were recorded after the delay
  scatter: F64,     // the RMS error before the response or during it, whichever is larger
  resolution: F64,  // the smallest change between two readings
  wander: F64,      // the RMS error that's left after averaging out the noise
  burst: F64,       // the RMS error in the worst stretch, beyond the sensor's noise
  swing: F64,       // the same, after averaging out the noise
  completion: F64,  // how far the response got, as a share of where the nudge was taking it
  climb: F64,       // how far the readings were still pulling ahead of the fit, late in the nudge
  unrest: F64,      // the readings' standard deviation before the valve moved
  head_start: F64,  // where the trend from before the valve moved leads, in a lag or 10 samples
  is_stuck: Bool,   // whether a noisy sensor went quiet for much of the response
  lag: F64,         // the fitted lag, in samples
}

pub data Response {
  process: Process,
  nudge: Nudge,
  noise: F64,  // the standard deviation of the sensor's noise
  evidence: Evidence,
}

pub fn identify(recording: Recording) -> Response {
  claim if succeeds { is_clear(result.evidence) }

  // A temperature that jumps in one sample is never taken for a process.
  claim if succeeds { result.process.lag / result.process.interval >= 0.5 }

  nudge = find_nudge(recording)

  // As floats, 40.01 less 40 is under 0.01.
  if nudge.move.abs().round_to(9) < least_nudge { fail Unclear.valve_still }
  moved_at = nudge.moved_at
  if moved_at < samples_before { fail Unclear.no_baseline }
  samples_left = recording.valve.size - 1 - moved_at
  if samples_left < samples_after { fail Unclear.ends_too_soon }

  // Every delay is tried, so that one that's too long is refused, and not fitted as a shorter one.
  found = fit.fit(recording, samples_left - 1)
  size = own_size(found.process, recording.valve, nudge)
  changes = found.process.respond(recording.valve, nudge.start)
  share = size / max(size, largest_size(changes))
  var errors = take changes
  for k, edit error in errors { error = recording.temperature[k] - found.baseline - error }
  onset = moved_at + found.process.delay + 1
  sensor_step = resolution(recording.temperature)
  settled = errors[(onset + errors.size) / 2..]  // The model's own error is mostly over by then.
  horizon = max(found.process.lag_in_samples(), F64(samples_after))
  head_start = horizon * last_trend(errors[..moved_at], settled, sensor_step)

  // Differences leave out the slow part of the error, which is the model's and not the sensor's.
  noise = rms(differences(errors)) / F64(2).sqrt()
  stretch = stretch_size(found.process, errors.size - onset)
  scale_larger_moves(edit errors, recording.valve, nudge, found.process.delay + stretch, share)
  held = longest_stay(errors, found.process, recording.valve, nudge)
  evidence = Evidence {
    size,
    samples: errors.size - onset,
    scatter: max(rms(errors[..onset]), rms(errors[onset..])),
    resolution: sensor_step,
    wander: wander(errors),
    burst: worst_stretch(errors, stretch, 1, noise),
    swing: worst_stretch(errors, stretch, max(stretch / wander_blocks, 1), noise),
    completion: size / (found.process.gain * nudge.move).abs(),
    climb: last_climb(held, (found.process.gain * nudge.move).sign(), sensor_step),
    unrest: deviation(recording.temperature[..moved_at]),
    head_start,
    is_stuck: is_noisy(recording.temperature[..moved_at], sensor_step)
      and is_held(recording.temperature[onset..]),
    lag: found.process.lag_in_samples(),
  }

  if objection(evidence) is some(reason) { fail reason }
  Response { process: found.process, nudge, noise: significant(noise, 2), evidence }
}

// The fitted response at its largest, up to where the valve last leaves the nudge. A larger move
// before that only counts as far as the nudge, or its heat could pass for the nudge's.
fn own_size(process: Process, valve: [F64], nudge: Nudge) -> F64 {
  last = valve.find_last_where(position => nudge.is_held_at(position))
    else panic("the nudge's position is one of them")
  answered = valve.first_items(last + process.delay + 2)
  capped = answered.map(position => nudge.cap(position))
  largest_size(process.respond(capped, nudge.start))
}

// The fit misses more of a larger move, which says nothing against the nudge. So for `duration`
// samples after one, the errors only count by `share`, the nudge's share of the largest response.
fn scale_larger_moves(edit errors: [F64], valve: [F64], nudge: Nudge, duration: Size, share: F64) {
  var until = 0
  for k, edit error in errors {
    if k < until { error *= share }
    if nudge.is_exceeded_at(valve[k]) { until = k + 1 + duration }
  }
}

// The errors that answer the valve's longest stay at the nudge. A move away for up to a tenth of
// the lag is too brief to end a stay.
fn longest_stay(errors: [F64], process: Process, valve: [F64], nudge: Nudge) -> [F64] {
  answers = errors[process.delay + 1..]
  brief = process.lag_in_samples() / 10.0
  var from = 0, to = 0, longest = (0, 0)
  for k in 0..answers.size {
    if not nudge.is_held_at(valve[k]) { continue }
    if to == 0 or F64(k - to) > brief { from = k }
    to = k + 1
    if to - from > longest.1 - longest.0 { longest = (from, to) }
  }

  answers[longest.0..longest.1]
}

// How much further the errors are in this direction in their last quarter than in their third, or 0
// if the sensor's noise or one of its steps could do that. A curve that's fitted to a quick rise
// and a slow one levels off while the readings go on.
fn last_climb(errors: [F64], direction: F64, resolution: F64) -> F64 {
  quarter = errors.size / 4
  if quarter == 0 { return 0.0 }

  late = errors.last_items(2 * quarter)
  [change] = differences(block_means(late, quarter)) else panic("there are two quarters")
  doubt = max(2.0 * rms(differences(block_means(late, max(quarter / 8, 1)))), resolution)
  if direction * change <= doubt { 0.0 } else { direction * change }
}

pub spec fn is_clear(evidence: Evidence) -> Bool {
  evidence.size > 5.0 * evidence.scatter
    and evidence.size >= 5.0 * evidence.resolution
    and evidence.size >= 50.0 * evidence.climb
    and evidence.size >= 20.0 * evidence.wander
    and evidence.samples >= 10
    and evidence.completion >= 0.85
    and evidence.size >= 5.0 * evidence.head_start
    and not evidence.is_stuck
    and evidence.lag >= 0.5
    and evidence.size > 5.0 * evidence.burst
    and evidence.size >= 20.0 * evidence.swing
}

// Each test is written so that a NaN fails it.
fn objection(evidence: Evidence) -> Unclear? {
  claim (result is none) == is_clear(evidence)

  is_level = evidence.size >= 50.0 * evidence.climb

  // A climb spoils the whole fit, so it's named first if the temperature was steady to begin with.
  if not is_level and evidence.size >= 20.0 * evidence.unrest { return :not_level }
  if not (evidence.size > 5.0 * evidence.scatter) { return :lost_in_noise }
  if not (evidence.size >= 5.0 * evidence.resolution) { return :too_coarse }
  if not (evidence.size >= 20.0 * evidence.wander) { return :wanders }
  if evidence.samples < samples_after { return :ends_too_soon }
  if not (evidence.completion >= 0.85) { return :not_level }  // about two lags
  if not (evidence.size >= 5.0 * evidence.head_start) { return :already_moving }
  if not is_level { return :not_level }
  if evidence.is_stuck { return :sensor_stuck }
  if not (evidence.lag >= 0.5) { return :jumps }

  // A stretch is measured in lags, so these mean nothing for a jump.
  if not (evidence.size > 5.0 * evidence.burst) { return :wanders }
  if not (evidence.size >= 20.0 * evidence.swing) { return :wanders }
  none
}

fn differences(xs: [F64]) -> List<F64> { List.filled_by(xs.size - 1, k => xs[k + 1] - xs[k]) }

fn deviation(xs: [F64]) -> F64 {
  mean = xs.sum() / F64(xs.size)
  (xs.sum(x => (x - mean) * (x - mean)) / F64(xs.size)).sqrt()
}

fn resolution(readings: [F64]) -> F64 {
  var smallest: F64? = none
  for k in 1..readings.size {
    change = (readings[k] - readings[k - 1]).abs()
    if change >= finest_resolution { smallest = min(change, smallest else change) }
  }

  smallest else finest_resolution
}

fn wander(errors: [F64]) -> F64 {
  blocks = min(wander_blocks, errors.size)
  rms(List.filled_by(blocks, i => {
    block = errors[errors.size * i / blocks..errors.size * (i + 1) / blocks]
    block.sum() / F64(block.size)
  }))
}

// How many samples the response takes, of those that were recorded after the delay. A gradual start
// is fitted as a delay, so up to one lag of that counts too.
fn stretch_size(process: Process, samples: Size) -> Size {
  lag = process.lag_in_samples()
  size = (lags_in_stretch * (lag + min(F64(process.delay), lag))).to_int(0, 1 << 48)
    else panic("a fitted lag is at most ten recordings long")
  min(max(size, wander_blocks), samples)
}

// The RMS of the errors' means over blocks of `width`, in the stretch of samples where it's
// largest. Unlike an average over the whole recording, no time at rest can thin that out. Noise has
// a worst stretch too, at up to about twice its usual level, so that much is taken out.
fn worst_stretch(errors: [F64], stretch: Size, width: Size, noise: F64) -> F64 {
  means = block_means(errors[errors.size % width..], width)
  blocks = stretch / width
  var squares = 0.0, most = 0.0
  for i, mean in means {
    squares += mean * mean
    if i >= blocks { squares -= means[i - blocks] * means[i - blocks] }
    most = max(most, squares)
  }

  max(most / F64(blocks) - (2.0 * noise).powi(2) / F64(width), 0.0).sqrt()
}

// How fast the errors were surely moving at the end of `before`, in degrees a sample.
//
// This looks at the means of the last three blocks, for blocks of every size. A sensor's noise may
// be slow, so it's measured by how such means change in `settled`.
fn last_trend(before: [F64], settled: [F64], resolution: F64) -> F64 {
  var fastest = 0.0, width = 1
  while 3 * width <= before.size and 8 * width <= settled.size {
    [first, second] =
      differences(block_means(before.last_items(3 * width), width)) else panic("there are three")
    doubt = 4.0 * rms(differences(block_means(settled, width))) + resolution
    steady = max(min(first, second), min(-first, -second))
    fastest = max(fastest, (steady - doubt) / F64(width))
    width *= 2
  }

  fastest
}

fn block_means(xs: [F64], width: Size) -> List<F64> {
  List.filled_by(xs.size / width, i => xs[i * width..][..width].sum() / F64(width))
}

// Whether the readings often go up and down by 3 steps or more. Such a sensor rarely repeats
// itself, whereas a quiet or coarse one may give the same reading for hours.
fn is_noisy(readings: [F64], resolution: F64) -> Bool {
  changes = differences(readings)
  rises = changes.count(change => change > 2.5 * resolution)
  falls = changes.count(change => change < -2.5 * resolution)
  min(rises, falls) >= max(changes.size / 5, 2)
}

// Whether one reading repeats for a tenth of them, which is more than a logger's hiccup.
fn is_held(readings: [F64]) -> Bool {
  least = max(readings.size / 10, samples_after)
  readings.chunks_by(degrees => degrees).any(run => run.size >= least)
}
