// Fits a gain, a lag and a delay to a recording, by least squares.
//
// Once a lag and a delay are chosen, the best gain and baseline have a closed form. So this
// searches only those two, each on a grid that closes in on its best point, with one lag in each
// SIMD lane. If the valve moves more than once, a rough scan of every delay gives a second start.
import parallel
import ./correlation { correlate }
import ./numbers { geometric, significant }
import ./process { Process, approach_rate }
import ./recording { Recording }
import ./rows { lanes }

const shortest_lag = 0.05  // In samples. Any shorter lag gives the same readings.
const lag_rounds = 7       // Each narrows the range 7.5 times, which leaves six digits or so.
const delays_per_round = 8
const scanned_lags = 32

pub data Fit { process: Process, baseline: F64 }

// `explained` is how much of the temperature's sum of squares the candidate accounts for.
type Candidate { lag: F64, delay: Size, gain: F64, explained: F64 }

// The process is rounded as the report shows it, so that a reader can repeat the simulations.
pub fn fit(recording: Recording, max_delay: Size) -> Fit {
  require max_delay < recording.valve.size

  mean = average(recording.temperature)
  centered = recording.temperature.map(degrees => degrees - mean)
  start = recording.start()
  best = search(recording.valve, start, centered, max_delay)
  process = Process {
    gain: significant(best.gain, 4),
    lag: significant(best.lag * recording.interval, 4),
    delay: best.delay,
    interval: significant(recording.interval, 6),
  }

  Fit { process, baseline: mean - average(process.respond(recording.valve, start)) }
}

fn average(xs: [F64]) -> F64 { xs.sum() / F64(xs.size) }

fn search(valve: [F64], start: F64, centered: [F64], max_delay: Size) -> Candidate {
  found = search_delays(valve, start, centered, first_delays(max_delay))
  moves = valve.chunks_by(position => position).size - 1
  if moves <= 1 { return found }

  // A delay that pairs the temperature with the wrong move fits better than its neighbors do, so
  // the grid may have closed in on that.
  rough = scan(valve, start, centered, max_delay)
  other = search_delays(valve, start, centered, delays_around(rough, max_delay))
  if other.explained > found.explained { other } else { found }
}

fn search_delays(
  valve: [F64],
  start: F64,
  centered: [F64],
  take first_round: List<Size>,
) -> Candidate {
  // Until the valve first moves, every sum in `try_lags` stays at exactly 0.
  still = valve.find_where(position => position != start) else valve.size
  var delays = first_round, candidates = List<Candidate>()
  loop {
    // A round has some of the same delays as the one before it.
    candidates = parallel.map(delays, delay => {
      candidates.first_where(known => known.delay == delay)
        else search_lags(valve, start, centered, still, delay)
    })

    at = position_of_best(candidates)
    low = delays[max(at - 1, 0)]
    high = delays[min(at + 1, delays.size - 1)]
    best = delays[at]
    if best - low <= 1 and high - best <= 1 { return candidates[at] }

    delays = List.filled_by(delays_per_round + 1, i => low + (high - low) * i / delays_per_round)
    delays.dedup()
  }
}

// Every short delay, and then longer ones that are a quarter apart.
fn first_delays(max_delay: Size) -> List<Size> {
  var delays = List<Size>(), delay = 0
  while delay < max_delay {
    delays.push(delay)
    delay += max(delay / 4, 1)
  }

  delays + [max_delay]
}

// A rough lag can put the delay out by a share of that lag.
fn delays_around(rough: Candidate, max_delay: Size) -> List<Size> {
  offsets = first_delays(2 + (rough.lag / 2.0).to_int_clamped(0, max_delay))
  shorter = offsets[1..].reversed().filter_map(offset => Size.of(rough.delay - offset))
  longer = offsets.filter_map(offset => Size.of(rough.delay + offset))
  shorter + longer.filter(delay => delay <= max_delay)
}

// Tries every delay, with a coarse grid of lags.
fn scan(valve: [F64], start: F64, centered: [F64], max_delay: Size) -> Candidate {
  overlaps = correlate(valve.map(position => position - start), centered[1..])
  candidates = parallel.map(geometric(shortest_lag, F64(valve.size), scanned_lags), lag => {
    scan_delays(valve, start, overlaps, max_delay, lag)
  })

  candidates[position_of_best(candidates)]
}

// This has the same sums as `try_lags`. A delay that's a sample shorter leaves room for one more
// sample of the response, so each sum follows from the last.
fn scan_delays(valve: [F64], start: F64, overlaps: [F64], max_delay: Size, lag: F64) -> Candidate {
  (rate, rest) = (approach_rate(lag), start + 1.0)
  var level = rest, sum = 0.0, squares = 0.0, products = 0.0
  var best = Candidate { lag, delay: 0, gain: 0.0, explained: 0.0 }
  for delay in reverse 0..overlaps.size {
    level += rate * (valve[overlaps.size - 1 - delay] + 1.0 - level)
    change = level - rest
    sum += change
    squares += change * change
    products += rate * (overlaps[delay] - products)
    candidate = regress(lag, delay, valve.size, sum, squares, products)
    if delay <= max_delay and candidate.explained > best.explained { best = candidate }
  }

  best
}

fn search_lags(valve: [F64], start: F64, centered: [F64], still: Size, delay: Size) -> Candidate {
  // A lag far longer than the recording looks like a ramp, whatever its length.
  var lags = geometric(shortest_lag, 10.0 * F64(valve.size), lanes)
  for _ in 1..lag_rounds {
    at = position_of_best(try_lags(valve, start, centered, still, delay, lags))
    lags = geometric(lags[max(at - 1, 0)], lags[min(at + 1, lanes - 1)], lanes)
  }

  candidates = try_lags(valve, start, centered, still, delay, lags)
  candidates[position_of_best(candidates)]
}

fn position_of_best(candidates: [Candidate]) -> Size {
  candidates.find_max_by(candidate => candidate.explained) else panic("a grid is never empty")
}

// Regresses the temperature on the response of a process with a gain of 1, for each lag.
simd fn try_lags(
  valve: [F64],
  start: F64,
  centered: [F64],
  still: Size,
  delay: Size,
  lags: [F64],
) -> List<Candidate> {
  require valve.size == centered.size, delay < valve.size, lags.size == lanes

  var rate = [0.0; lanes]
  for k in 0..lanes { rate[k] = approach_rate(lags[k]) }

  // The filter runs above zero. One that decayed to zero would reach subnormal numbers, which are
  // many times slower.
  rest = start + 1.0
  var level = [rest; lanes], sum = [0.0; lanes], squares = [0.0; lanes], products = [0.0; lanes]
  answers = centered[delay + 1..]
  for i in still..answers.size {
    degrees = answers[i]
    target = valve[i] + 1.0
    for k in 0..lanes {
      level[k] += rate[k] * (target - level[k])
      change = level[k] - rest
      sum[k] += change
      squares[k] += change * change
      products[k] += change * degrees
    }
  }

  List.filled_by(lanes, k => regress(lags[k], delay, valve.size, sum[k], squares[k], products[k]))
}

// The sums are of the response, its squares, and its products with the centered temperature.
fn regress(
  lag: F64,
  delay: Size,
  samples: Size,
  sum: F64,
  squares: F64,
  products: F64,
) -> Candidate {
  spread = squares - sum * sum / F64(samples)
  gain = if spread > 0.0 { products / spread } else { 0.0 }  // The move may not have arrived.
  Candidate { lag, delay, gain, explained: gain * products }
}
