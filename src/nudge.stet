// Finds the valve's main move in a recording, which may have others beside it.
import ./recording { Recording }

pub data Nudge {
  start: F64,      // where the valve began, in percent
  move: F64,       // how far it went from there, up or down
  moved_at: Size,  // the first sample that's half as far from the start, either way
}

// The nudge goes to the position with the largest distance from the start times the samples spent
// at it, or to the first of those that tie. Its move is 0 if the valve never moves.
pub fn find_nudge(recording: Recording) -> Nudge {
  start = recording.start()
  move = main_position(recording.valve, start) - start

  // Half of the nudge, so that a flickering position reading doesn't count as the move.
  moved_at = recording.valve.find_where(position => (position - start).abs() >= move.abs() / 2.0)
    else panic("the nudge's position is one of them")
  Nudge { start, move, moved_at }
}

fn main_position(valve: [F64], start: F64) -> F64 {
  var samples_at = Map<Int, Int>()
  for position in valve { samples_at.increment(billionths(position - start)) }

  valve.max_by(position => {
    move = billionths(position - start)
    i128(move.abs()) * (samples_at.get(move) else panic("each was counted"))
  }) else panic("a recording has samples")
}

// As floats, two moves that tie on paper may not.
fn billionths(percent: F64) -> Int {
  (percent * 1e9).round().to_int() else panic("the valve is from 0% to 100%")
}

// Whether this position is within half a nudge of the nudge's own.
pub fn Nudge.is_held_at(self, position: F64) -> Bool {
  (position - @start - @move).abs() < @move.abs() / 2.0
}

// Whether this position is a larger move, of a nudge and a half or more, either way.
pub fn Nudge.is_exceeded_at(self, position: F64) -> Bool {
  (position - @start).abs() >= 1.5 * @move.abs()
}

// The position, but no further from the start than the nudge is.
pub fn Nudge.cap(self, position: F64) -> F64 {
  position.clamp(@start - @move.abs(), @start + @move.abs())
}
