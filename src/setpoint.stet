// Chooses the trial's change of setpoint, or step, which has to suit the output limits.
import ./control { Valve }
import ./numbers { significant, truncated }

const least_move = 25.0  // in stictions, so that one slip is a small share of the setpoint change
const usable_room = 0.9  // A valve that rests at a limit would hide an unstable setting.

// What decides how far the setpoint can go: the valve, the fitted gain, and the band in percent.
pub data Leeway { valve: Valve, gain: F64, band: F64 }

pub type Conflict =
  | start_outside_limits(F64)
  | out_of_reach(needed: F64)
  | step_too_large(largest: F64)

pub fn Conflict.message(self) -> Text {
  match self {
    :start_outside_limits(start) => "the valve starts at {start}%, outside the output limits"
    :out_of_reach(needed) =>
      "the setpoint needs the valve at {needed.to_fixed(1)}%, outside the output limits"
    :step_too_large(largest) => "--step needs over nine tenths of the valve's room. "
      + "The largest change allowed is {largest} degrees"
  }
}

// A step that's given is tried as it is, or refused. Only the default one is cut to fit.
pub fn choose_step(leeway: Leeway, given: F64?, nudge_move: F64) -> F64 {
  require given != 0.0
  claim if succeeds {
    identical(result, given else result) and leeway.has_room(result)
  }

  step = given else leeway.cut_to_room(leeway.preferred_step(nudge_move))
  if not leeway.is_in_reach(step) { fail leeway.out_of_reach(step) }
  if not leeway.has_room(step) { fail Conflict.step_too_large(leeway.largest_step(step)) }
  step
}

// What the nudge gives, or what the least move gives if that's larger and in reach.
fn Leeway.preferred_step(self, nudge_move: F64) -> F64 {
  move = max(nudge_move.abs(), least_move * @valve.stiction).copysign(nudge_move)
  step = significant(@gain * move, 3)
  if @is_in_reach(step) { step } else { significant(@gain * nudge_move, 3) }
}

// A step that's out of reach is refused as that, and not cut.
fn Leeway.cut_to_room(self, step: F64) -> F64 {
  if @has_room(step) { return step }

  // A valve that starts at its limit leaves no step to cut to. Yet a band of almost 100% takes in
  // the starting temperature, to the floats' rounding, so the step can seem to be in reach.
  largest = @largest_step(step)
  if largest == 0.0 or not @is_in_reach(step) { fail @out_of_reach(step) }
  truncated(largest, 3)
}

// Whether the temperature can get into the band around the setpoint, with the valve at a limit.
fn Leeway.is_in_reach(self, step: F64) -> Bool {
  move = step / @gain
  @valve.low <= @valve.start + move * (1.0 - @band / 100.0) <= @valve.high
}

fn Leeway.out_of_reach(self, step: F64) -> Conflict { :out_of_reach(@valve.start + step / @gain) }

// As floats, exactly nine tenths may come to a little more.
pub fn Leeway.has_room(self, step: F64) -> Bool {
  move = step / @gain
  move >= usable_room * (@valve.low - @valve.start) - 1e-9
    and move <= usable_room * (@valve.high - @valve.start) + 1e-9
}

// The largest change that has room, the same way as `step`, and without the floats' stray digits.
fn Leeway.largest_step(self, step: F64) -> F64 {
  limit = if step / @gain > 0.0 { @valve.high } else { @valve.low }
  significant(usable_room * (limit - @valve.start).round_to(12) * @gain, 12)
}
