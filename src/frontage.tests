import ./basin { Place }

// A study of two days, in a dock with the sea at cell 0 and a wall at cell 4.
fn dock(frontages: [Frontage] = []) -> Plan {
  Plan {
    cell_size: 10.0,
    basin: basin.parse(["~ 1 1", "1 # 1"]),
    tide: tide.Tide { constituents: [] },
    frontages,
    model: plan.Model { days: 2 },
  }
}

// It runs from this column to the right edge.
fn flats(column: Int, target_h: plan.Hours) -> Frontage {
  from = Place { row: 2, column: 3 }
  Frontage { name: "Flats", from, to: Place { row: 1, column }, target_h }
}

// Judges a target of one hour in cells 1, 2 and 5. Cell 3 is cut off, but is outside the frontage.
fn finding(a: Clearing, b: Clearing, c: Clearing) -> Finding {
  judge(dock(), flats(2, 1), [:dry, a, b, :cut_off, :dry, c])
}

test "cut off is slowest, then not clear, then the latest to clear" {
  expect finding(:cleared(9), :stale, :cut_off).slowest == 5
  expect finding(:cleared(48 * 3600 - 1), :stale, :dry).slowest == 2
  expect finding(:cleared(8), :cleared(9), :cleared(7)).slowest == 2
  expect finding(:dry, :dry, :cleared(0)).slowest == 5
}

test "a tie goes to the top row, and then to the left" {
  tied = each(Clearing.cut_off, Clearing.stale, Clearing.cleared(9))
  expect finding(tied, tied, tied).slowest == 1
  expect finding(:cleared(8), tied, tied).slowest == 2
}

test "a target is met up to its last second" {
  expect finding(:cleared(3600), :dry, :dry).is_met()
  expect finding(:cleared(3601), :dry, :dry)
    == Finding { slowest: 1, clearing: :cleared(3601), overrun: 1 }
}

test "water that never clears counts as the whole study" {
  expect finding(:cleared(9), each(Clearing.stale, Clearing.cut_off), :dry).overrun == 47 * 3600
}

test "a frontage that's all dry meets its target" {
  expect finding(:dry, :dry, :dry) == Finding { slowest: none, clearing: :dry, overrun: 0 }
}

test "each frontage that misses adds its own time, even where they overlap" {
  overlapping = dock([flats(1, 1), flats(2, 3), flats(3, 1)])
  clearings: List<Clearing> = [:dry, :cleared(10), :cleared(3700), :cleared(3605), :dry, :dry]
  expect total_overrun(overlapping, clearings) == 200
  expect total_overrun(dock(), clearings) == 0
}
