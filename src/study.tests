import ./basin
import ./network
import ./tide

expect choices([1, 2, 3], 2) == [[], [1], [2], [1, 2], [3], [1, 3], [2, 3]]
expect choices([1, 2, 3], 9).size == 8

fn opening(name: plan.Name, cost: plan.Cost, from: Size, to: Size, width: F64) -> Opening {
  culvert = network.Culvert { from, to, width, height: 1.0, length: none, floor_depth: none }
  Opening { name, cost, culvert }
}

// Two ponds, with a boat in the nearer one.
fn ponds(openings: [Opening], limit: plan.Speed) -> Plan {
  Plan {
    cell_size: 20.0,
    basin: basin.parse(["~ # 3 # 3"]),
    tide: tide.Tide { constituents: [tide.Constituent { amplitude_m: 1.0, period_h: 12.0 }] },
    openings,
    moorings: [plan.Mooring { name: "Berth", cell: 2, limit }],
    model: plan.Model { days: 2, step_s: 300 },
  }
}

test "the best value is passed over if it's too fast for a mooring" {
  openings = [opening("Wide", 200, 0, 2, 2.0), opening("Narrow", 100, 0, 2, 0.2)]
  (limit, recommended) = each((0.5, some(0)), (0.1, some(1)), (0.01, none))
  found = Study(ponds(openings, limit), 1)
  expect found.ranked.map(trial => trial.name()) == ["Narrow", "Wide"]
  expect found.recommended == recommended
}

test "a culvert between two ponds earns nothing until one of them is opened" {
  found = Study(ponds([opening("Inner", 1, 2, 4, 1.0), opening("Outer", 100, 0, 2, 1.0)], 1.0), 2)
  expect found.ranked.map(trial => trial.name()) == ["Inner + Outer", "Outer", "Inner"]
  expect found.ranked.map(trial => trial.outcome.cut_off) == [[], [4], [2, 4]]
  expect found.ranked[0].score.cost == 101 and found.ranked[2].score.saving == 0
  expect found.recommended == 0
}

test "a pipe that only lowers a stale pond earns nothing for the margin that it leaves dry" {
  var pond = ponds([opening("Straw", 1, 0, 2, 0.01), opening("Wide", 1000, 0, 2, 2.0)], 9.0)
  pond.basin = basin.parse(["~ # 3 3 -0.85 -0.85"])
  pond.cell_size = 40.0
  found = Study(pond, 1)
  expect found.ranked.map(trial => trial.name()) == ["Wide", "Straw"]
  expect found.ranked[1].score.saving == 0
}
