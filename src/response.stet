// Decides whether a recording shows a clear response. A fit always returns something, even for
// noise.
import ./evidence { Evidence, gather_evidence }
import ./fit
import ./nudge { Nudge, find_nudge }
import ./numbers { significant }
import ./process { Process }
import ./recording { Recording }

const least_nudge = 0.01  // percent
const samples_before = 5  // before the valve moves
const samples_after = 10  // after the temperature starts to respond

pub table Unclear | message: Str {
  valve_still     | "the valve never moves"
  no_baseline     | "record at least 5 samples before moving the valve"
  ends_too_soon   | "record at least 10 samples after the temperature starts to respond"
  lost_in_noise   | "the temperature doesn't follow the valve by enough to stand out from the noise"
  too_coarse      | "the temperature changes by fewer than 5 of the sensor's steps"
  wanders         | "the temperature wanders in a way that the valve doesn't explain"
  not_level       | "the temperature hadn't leveled off, so hold the valve and record for longer"
  already_moving  | "the temperature was already moving, so let it settle before moving the valve"
  sensor_stuck    | "the readings stop changing, so the sensor may be stuck or out of its range"
  jumps           | "the temperature jumps in one sample, so check the sensor or record faster"
}

pub data Response {
  process: Process,
  nudge: Nudge,
  noise: F64,  // the standard deviation of the sensor's noise
  evidence: Evidence,
}

pub fn identify(recording: Recording) -> Response {
  claim if succeeds { is_clear(result.evidence) }

  // A temperature that jumps in one sample is never taken for a process.
  claim if succeeds { result.process.lag / result.process.interval >= 0.5 }

  nudge = find_nudge(recording)

  // As floats, 40.01 less 40 is under 0.01.
  if nudge.move.abs().round_to(9) < least_nudge { fail Unclear.valve_still }
  if nudge.moved_at < samples_before { fail Unclear.no_baseline }
  samples_left = recording.valve.size - 1 - nudge.moved_at
  if samples_left < samples_after { fail Unclear.ends_too_soon }

  // Every delay is tried, so that one that's too long is refused, and not fitted as a shorter one.
  found = fit.fit(recording, samples_left - 1)
  evidence = gather_evidence(recording, nudge, found)
  if objection(evidence) is some(reason) { fail reason }
  Response { process: found.process, nudge, noise: significant(evidence.noise, 2), evidence }
}

pub spec fn is_clear(evidence: Evidence) -> Bool {
  evidence.size > 5.0 * evidence.overall.rms
    and evidence.size >= 5.0 * evidence.resolution
    and evidence.size >= 50.0 * evidence.climb
    and evidence.size >= 20.0 * evidence.overall.drift
    and evidence.samples >= 10
    and evidence.completion >= 0.85
    and evidence.size >= 5.0 * evidence.head_start
    and not evidence.is_stuck
    and evidence.lag >= 0.5
    and evidence.size > 5.0 * evidence.worst_stretch.rms
    and evidence.size >= 20.0 * evidence.worst_stretch.drift
}

// Each test is written so that a NaN fails it.
fn objection(evidence: Evidence) -> Unclear? {
  claim (result is none) == is_clear(evidence)

  is_level = evidence.size >= 50.0 * evidence.climb

  // A climb spoils the whole fit, so it's named first if the temperature was steady to begin with.
  if not is_level and evidence.size >= 20.0 * evidence.unrest { return :not_level }
  if not (evidence.size > 5.0 * evidence.overall.rms) { return :lost_in_noise }
  if not (evidence.size >= 5.0 * evidence.resolution) { return :too_coarse }
  if not (evidence.size >= 20.0 * evidence.overall.drift) { return :wanders }
  if evidence.samples < samples_after { return :ends_too_soon }
  if not (evidence.completion >= 0.85) { return :not_level }  // about two lags
  if not (evidence.size >= 5.0 * evidence.head_start) { return :already_moving }
  if not is_level { return :not_level }
  if evidence.is_stuck { return :sensor_stuck }
  if not (evidence.lag >= 0.5) { return :jumps }

  // A stretch is measured in lags, so these mean nothing for a jump.
  if not (evidence.size > 5.0 * evidence.worst_stretch.rms) { return :wanders }
  if not (evidence.size >= 20.0 * evidence.worst_stretch.drift) { return :wanders }
  none
}
