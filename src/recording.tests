import random

const header = "time,valve,temperature\n"

fn at_times(times: [F64]) -> Text { header + times.map(time => "{time},40,20\n").join("") }

test "columns are found by name, and others are ignored" {
  text = "\u{feff}Temperature, note, Valve, TIME\r\n20.5,\"a, b\", 40, 10\r\n-21,,50,12\r\n"
  expect parse(text) == Recording { interval: 2.0, valve: [40.0, 50.0], temperature: [20.5, -21.0] }
}

test "a missing or repeated column is named" {
  expect parse("time,temperature\n") fails FormatError.missing_column(:valve)
  expect parse("time,valve,Valve,temperature\n") fails FormatError.repeated_column(:valve)
}

test "a cell that isn't a finite number is refused, with its line" {
  cell = each("", "warm", "NaN", "inf", "1e999")
  expect parse("{header}0,40,20\n{cell},40,20\n") fails FormatError.bad_cell(3, :time)
  expect parse("{header}0,40,20\n1,{cell},20\n") fails FormatError.bad_cell(3, :valve)
  expect parse("{header}0,40,20\n1,40,{cell}\n") fails FormatError.bad_cell(3, :temperature)
}

test "numbers have to be in range" {
  expect parse("{header}0,0,-1e6\n1,100,1e6\n") succeeds
  expect parse("{header}0,{each("-0.1", "100.1")},20\n") fails FormatError.bad_cell(2, :valve)
  expect parse("{header}0,40,1000001\n") fails FormatError.bad_cell(2, :temperature)
  expect parse(at_times([-1e308, 1e308])) fails FormatError.interval_out_of_range
  expect parse(at_times([0.0, 1e-9])) fails FormatError.interval_out_of_range
}

test "one sample has no interval" {
  expect parse(header) fails FormatError.too_few_samples
  expect parse(at_times([0.0])) fails FormatError.too_few_samples
}

test "jitter is accepted" {
  expect parse(at_times([0.0, 1.1, 1.9, 3.05, 4.0])).interval == 1.0
}

test "repeated, missing and drifting times are refused" {
  expect parse(at_times([0.0, 1.0, 1.0])) fails FormatError.time_goes_back(4)
  expect parse(at_times([0.0, 1.0, 2.0, 3.0, 60.0, 61.0])) fails FormatError.uneven_time(6)
  expect parse(at_times([0.0, 0.8, 1.6, 2.4, 3.6, 4.8, 6.0])) fails FormatError.uneven_time(5)
}

test "skipping the median never hides an uneven gap" {
  var stamps: List<Stamp> = [Stamp { seconds: 0.0, line: 2 }]
  for i in 0..4 {
    stamps.push(Stamp { seconds: stamps[i].seconds + each(1.0, 1.5, 1.51, 2.1), line: i + 3 })
  }

  expect uneven_line(stamps) == first_far_from_median(stamps)
}

test "ignored columns change nothing, whatever their names and places" (seed: Int) {
  var rng = random.new(seed)
  var rows: List<List<Text>> = [
    ["time", "valve", "temperature"],
    ["0", "40", "20"],
    ["1", "50", "21"],
  ]
  plain = parse(rows.map(row => row.join(",")).join("\n"))
  for _ in 0..rng.below(8) {
    name = rng.choice(["unit", "Unit", "", " ", "\u{fffd}", "\"a,b\""]) else panic("it isn't empty")
    at = rng.below(rows[0].size + 1)
    for i, edit row in rows {
      row.insert(at, if i == 0 { name } else { "7" })
    }
  }

  expect parse(rows.map(row => row.join(",")).join("\n")) == plain
}

test "a column that's used may not come twice, even if it's spelled the same" {
  name = each(Column.all).name
  expect parse("time,valve,temperature,{name}\n") fails FormatError.repeated_column(_)
}

test "a row needs a cell for each name" {
  row = each("1,40", "1,40,20,", "1,40,20,5")
  expect parse("{header}0,40,20\n{row}\n") fails csv.ParseError { line: 3, kind: :wrong_cell_count }
}
