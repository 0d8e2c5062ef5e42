import ./basin
import ./samples

test "each mooring is shown with its own peak, and only those over their limits are named" {
  found = samples.varied_study()
  outcome = Outcome { ..found.baseline, peaks: [0.3, 0.0030001] }
  expect found.exceeded_moorings(outcome) == ["Skiff"]
  expect mooring_table(found, outcome).lines() == [
    "Mooring  Peak m/s  Limit",
    "Barge       0.300    0.3",
    "Skiff       0.004  0.003  too fast",
  ]

  expect found.exceeded_moorings(Outcome { ..outcome, peaks: [F64.nan(), 1.0] })
    == ["Barge", "Skiff"]
}

test "still water shows no current at a berth that could dry, unless that's over its limit" {
  dock = Plan {
    cell_size: 10.0,
    basin: basin.parse(["0.9 1.1"]),
    tide: tide.Tide { constituents: [tide.Constituent { amplitude_m: 1.0, period_h: 12.0 }] },
  }

  slip = Mooring { name: "Slip", cell: 0, limit: 0.5 }
  expect peak_at(dock, slip, 1e-16) == "0.000" and peak_at(dock, slip, 1e-6) == "0.001"
  expect peak_at(dock, Mooring { ..slip, limit: 0.0 }, 1e-16) == "0.001"
  expect peak_at(dock, Mooring { ..slip, cell: 1 }, 1e-16) == "0.001"
}

// Reads "row 2, column 3" or "row 2, columns 3 to 5" as cells of a grid with four columns.
fn cells_named(line: Str) -> List<Size> {
  numbers = line.replace(",", "").words().filter_map(word => word.to_int())
  (row, first, last) = (numbers[0], numbers[1], numbers[numbers.size - 1])
  expect 1 <= first <= last <= 4
  List.filled_by(last - first + 1, i => Size((row - 1) * 4 + first - 1 + i))
}

test "the printed list names exactly the cells that are cut off" (is_cut_off: [Bool; 12]) {
  dock = Plan {
    cell_size: 10.0,
    basin: basin.parse(List.filled(3, "1 1 1 1")),
    tide: tide.Tide { constituents: [] },
  }

  var cells = List<Size>()
  for cell, is_listed in is_cut_off {
    if is_listed { cells.push(cell) }
  }

  printed = cut_off_list(dock, cells)
  lines = printed.lines()
  expect lines[0].contains(if cells.is_empty() { ": none" } else { ": {cells.size} cell" })
  expect lines[1..].flat_map(line => cells_named(line)) == cells
}

expect [0, 1, 360, 361, 36_000].map(seconds => hours_over(seconds))
  == ["0.0 h", "0.1 h", "0.1 h", "0.2 h", "10.0 h"]

test "a time shows a sign just when it rounds to less than zero" (tenths_of_seconds: i16) {
  seconds = F64(tenths_of_seconds) / 10.0
  size = hours(seconds.abs())
  expect hours(seconds) == if seconds < 0.0 and size != "0.0 h" { "-{size}" } else { size }
}
