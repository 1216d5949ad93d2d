// Decides whether a recording shows a clear response. A fit always returns something, even for
// noise.
import ./evidence { Evidence, gather_evidence }
import ./fit
import ./nudge { Nudge, find_nudge }
import ./numbers { significant }
import ./process { Process }
import ./recording { Recording }

const least_nudge = 0.01  // percent
const samples_before = 5  // before the valve moves
const samples_after = 10  // after the temperature starts to respond

const least_completion = 0.85  // about two lags
const shortest_lag = 0.5       // samples

// The response has to be this many times as large as each of these.
const times_error = 5.0
const times_drift = 20.0
const times_resolution = 5.0
const times_head_start = 5.0
const times_climb = 50.0
const times_unrest = 20.0  // for the start to count as steady

pub table Unclear | message: Str {
  valve_still     | "the valve never moves"
  no_baseline     | "record at least 5 samples before moving the valve"
  ends_too_soon   | "record at least 10 samples after the temperature starts to respond"
  lost_in_noise   | "the temperature doesn't follow the valve by enough to stand out from the noise"
  too_coarse      | "the temperature changes by fewer than 5 of the sensor's steps"
  wanders         | "the temperature wanders in a way that the valve doesn't explain"
  not_level       | "the temperature hadn't leveled off, so hold the valve and record for longer"
  already_moving  | "the temperature was already moving, so let it settle before moving the valve"
  sensor_stuck    | "the readings stop changing, so the sensor may be stuck or out of its range"
  jumps           | "the temperature jumps in one sample, so check the sensor or record faster"
}

pub data Response {
  process: Process,
  nudge: Nudge,
  noise: F64,  // the standard deviation of the sensor's noise
  evidence: Evidence,
}

pub fn identify(recording: Recording) -> Response {
  claim if succeeds { is_clear(result.evidence) }

  // A temperature that jumps in one sample is never taken for a process.
  claim if succeeds { result.process.lag / result.process.interval >= 0.5 }

  nudge = find_nudge(recording)

  // As floats, 40.01 less 40 is under 0.01.
  if nudge.move.abs().round_to(9) < least_nudge { fail Unclear.valve_still }
  if nudge.moved_at < samples_before { fail Unclear.no_baseline }
  samples_left = recording.valve.size - 1 - nudge.moved_at
  if samples_left < samples_after { fail Unclear.ends_too_soon }

  // Every delay is tried, so that one that's too long is refused, and not fitted as a shorter one.
  found = fit.fit(recording, samples_left - 1)
  evidence = gather_evidence(recording, nudge, found)
  if objection(evidence) is some(reason) { fail reason }
  Response { process: found.process, nudge, noise: significant(evidence.noise, 2), evidence }
}

// This repeats the limits as plain numbers, so that a slip in one of the constants fails the proof.
pub spec fn is_clear(evidence: Evidence) -> Bool {
  evidence.size > 5.0 * evidence.overall.rms
    and evidence.size >= 5.0 * evidence.resolution
    and evidence.size >= 50.0 * evidence.climb
    and evidence.size >= 20.0 * evidence.overall.drift
    and evidence.samples >= 10
    and evidence.completion >= 0.85
    and evidence.size >= 5.0 * evidence.head_start
    and not evidence.is_stuck
    and evidence.lag >= 0.5
    and evidence.size > 5.0 * evidence.worst_stretch.rms
    and evidence.size >= 20.0 * evidence.worst_stretch.drift
}

// What a fit has to pass, in order. The first check that it fails gives the reason to refuse it.
table Check       | reason: Unclear {
  // A climb spoils the whole fit, so it comes first if the temperature was steady to begin with.
  climb_if_steady | :not_level
  overall_error   | :lost_in_noise
  resolution      | :too_coarse
  overall_drift   | :wanders
  samples         | :ends_too_soon
  completion      | :not_level
  head_start      | :already_moving
  climb           | :not_level
  sensor          | :sensor_stuck
  lag             | :jumps
  // A stretch is measured in lags, so this means nothing for a jump.
  worst_stretch   | :wanders
}

fn objection(evidence: Evidence) -> Unclear? {
  claim (result is none) == is_clear(evidence)

  failed = try Check.all.first_where(check => not passes(evidence, check))
  failed.reason
}

// Each comparison is written so that a NaN fails it.
fn passes(evidence: Evidence, check: Check) -> Bool {
  Evidence { size, overall, worst_stretch, .. } = evidence
  is_level = size >= times_climb * evidence.climb
  is_steady = size >= times_unrest * evidence.unrest
  match check {
    :climb_if_steady => is_level or not is_steady
    :overall_error => size > times_error * overall.rms
    :resolution => size >= times_resolution * evidence.resolution
    :overall_drift => size >= times_drift * overall.drift
    :samples => evidence.samples >= samples_after
    :completion => evidence.completion >= least_completion
    :head_start => size >= times_head_start * evidence.head_start
    :climb => is_level
    :sensor => not evidence.is_stuck
    :lag => evidence.lag >= shortest_lag
    :worst_stretch =>
      size > times_error * worst_stretch.rms and size >= times_drift * worst_stretch.drift
  }
}
