// Reads a step test from CSV. Every number's range is checked here, as it comes in.
import csv

// Far beyond any sensor, and small enough that sums of squares stay finite.
pub const max_degrees = 1e6

pub type Percent = F64 where 0.0 <= it <= 100.0, "has to be from 0 to 100"
pub type Interval = F64 where 1e-6 <= it <= 1e6

// Evenly spaced samples of the valve's position and the temperature.
pub data Recording {
  interval: Interval,  // seconds
  valve: List<Percent>,
  temperature: List<F64>,
} where valve.size == temperature.size, valve.size >= 2

// Where the valve began, with the process at rest. A median, because a reading may flicker.
pub fn Recording.start(self) -> Percent {
  first = @valve.first_items(5).sorted_by(position => position)
  first[first.size / 2]
}

pub table Column | expected: Str {
  time           | "a number of seconds"
  valve          | "a percentage from 0 to 100"
  temperature    | "a number from -1000000 to 1000000"
}

pub type FormatError =
  | missing_column(Column)
  | repeated_column(Column)
  | bad_cell(line: Int, Column)
  | too_few_samples
  | time_goes_back(line: Int)
  | uneven_time(line: Int)
  | interval_out_of_range

pub fn FormatError.message(self) -> Text {
  match self {
    :missing_column(column) => "the first line has no column named {column.name}"
    :repeated_column(column) => "the first line has two columns named {column.name}"
    :bad_cell(line, column) => "line {line}: the {column.name} has to be {column.expected}"
    :too_few_samples => "there are fewer than two samples"
    :time_goes_back(line) => "line {line}: the time isn't after the one before it"
    :uneven_time(line) => "line {line}: the samples aren't evenly spaced in time"
    :interval_out_of_range => "samples have to be from 0.000001 to 1000000 seconds apart"
  }
}

type Stamp { seconds: F64, line: Int }

pub fn parse(text: Str) -> Recording {
  // `csv.named_reader` would refuse two ignored columns with one name.
  var reader = csv.reader(text, ',')
  names = if reader.next() { copy reader.row } else { List<Text>() }
  time_at = find_column(names, :time)
  valve_at = find_column(names, :valve)
  temperature_at = find_column(names, :temperature)

  var stamps = List<Stamp>(), valve = List<Percent>(), temperature = List<F64>()

  // Lists that grew would leave their old copies behind. The shortest row is "0,0,0" and a newline.
  rows = min(text.count("\n"), text.size / 6)
  stamps.reserve(rows)
  valve.reserve(rows)
  temperature.reserve(rows)
  while reader.next() {
    line = reader.line
    if reader.row.size != names.size { fail csv.ParseError { line, kind: :wrong_cell_count } }
    seconds = number_in(reader.row[time_at], F64.min_value(), F64.max_value())
      else fail FormatError.bad_cell(line, :time)
    position =
      number_in(reader.row[valve_at], 0.0, 100.0) else fail FormatError.bad_cell(line, :valve)
    degrees = number_in(reader.row[temperature_at], -max_degrees, max_degrees)
      else fail FormatError.bad_cell(line, :temperature)
    if stamps.last() is some(last) and seconds <= last.seconds {
      fail FormatError.time_goes_back(line)
    }

    stamps.push(Stamp { seconds, line })
    valve.push(position)
    temperature.push(degrees)
  }

  if stamps.size < 2 { fail FormatError.too_few_samples }
  Recording { interval: even_interval(stamps), valve, temperature }
}

fn find_column(names: [Text], column: Column) -> Int {
  spellings = names.map(name => name.trim().lower_ascii())
  if spellings.count(name => name == column.name) > 1 { fail FormatError.repeated_column(column) }
  spellings.find_where(name => name == column.name) else fail FormatError.missing_column(column)
}

fn number_in(cell: Str, low: F64, high: F64) -> F64? {
  number = try cell.trim().to_float()
  if low <= number <= high { number } else { none }
}

// Returns the mean time between samples. A logger's jitter is accepted, but a missing sample or a
// change of rate would distort the lag and the delay.
fn even_interval(stamps: [Stamp]) -> Interval {
  require stamps.size >= 2

  start = stamps[0].seconds
  last = stamps.size - 1
  interval = Interval.of((stamps[last].seconds - start) / F64(last))
    else fail FormatError.interval_out_of_range
  if uneven_line(stamps) is some(line) { fail FormatError.uneven_time(line) }

  for i, stamp in stamps {
    drift = stamp.seconds - start - F64(i) * interval
    if drift.abs() > interval / 2.0 { fail FormatError.uneven_time(stamp.line) }
  }

  interval
}

// Nearly always, the gaps are so alike that none can be far from the median, wherever that is.
fn uneven_line(stamps: [Stamp]) -> Int? {
  require stamps.size >= 2

  var shortest = F64.infinity(), longest = 0.0
  for i in 1..stamps.size {
    gap = stamps[i].seconds - stamps[i - 1].seconds
    (shortest, longest) = (min(shortest, gap), max(longest, gap))
  }

  if longest - shortest <= shortest / 2.0 { none } else { first_far_from_median(stamps) }
}

// One long gap moves the mean but not the median, so this names the line that's at fault.
fn first_far_from_median(stamps: [Stamp]) -> Int? {
  require stamps.size >= 2

  gaps = List.filled_by(stamps.size - 1, i => stamps[i + 1].seconds - stamps[i].seconds)
  median = gaps.sorted_by(gap => gap)[gaps.size / 2]
  at = try gaps.find_where(gap => (gap - median).abs() > median / 2.0)
  stamps[at + 1].line
}
