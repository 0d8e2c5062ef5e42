import ./basin
import ./tide

// The berth is in cell 1.
fn berths_in(row: Text, cell_size: plan.Metres) -> Berths {
  dock = Plan {
    cell_size,
    basin: basin.parse([row]),
    tide: tide.Tide { constituents: [] },
    moorings: [plan.Mooring { name: "Berth", cell: 1, limit: 1.0 }],
  }

  Berths(dock, network.links(dock.basin, cell_size, [], 1.0))
}

test "the step is short from when a berth first has under 10 cm, and shorter in small cells" {
  (cell_size, step) = each((100.0, 5.0), (25.0, 5.0), (10.0, 2.0))
  var berths = berths_in("~ 0 0", plan.Metres(cell_size))
  berths.observe([0.0, 0.1, 0.0])
  expect berths.longest_step() == F64.infinity()
  for depth in [0.099, 2.0] {
    berths.observe([0.0, depth, 2.0])
    expect berths.longest_step() == step
  }
}

test "a dry berth that the sea can't reach shortens no step" {
  var berths = berths_in("# 0 # ~", 20.0)
  berths.observe([0.0, 0.0, 0.0, 0.0])
  expect berths.longest_step() == F64.infinity()
}
