import ./basin
import ./network
import ./tide

expect choices([1, 2, 3], 2) == [[], [1], [2], [1, 2], [3], [1, 3], [2, 3]]
expect choices([1, 2, 3], 9).size == 8

fn opening(name: plan.Name, cost: plan.Cost, from: Size, to: Size, width: F64) -> Opening {
  culvert = network.Culvert { from, to, width, height: 1.0, length: none, floor_depth: none }
  Opening { name, cost, culvert }
}

// Two ponds, with a boat in the nearer one.
fn ponds(openings: [Opening], limit: plan.Speed) -> Plan {
  Plan {
    cell_size: 20.0,
    basin: basin.parse(["~ # 3 # 3"]),
    tide: tide.Tide { constituents: [tide.Constituent { amplitude_m: 1.0, period_h: 12.0 }] },
    openings,
    moorings: [plan.Mooring { name: "Berth", cell: 2, limit }],
    model: plan.Model { days: 2, step_s: 300 },
  }
}

test "the best value is passed over if it's too fast for a mooring" {
  openings = [opening("Wide", 200, 0, 2, 2.0), opening("Narrow", 100, 0, 2, 0.2)]
  (limit, recommended) = each((0.5, some(0)), (0.1, some(1)), (0.01, none))
  found = Study(ponds(openings, limit), 1)
  expect found.ranked.map(trial => trial.name()) == ["Narrow", "Wide"]
  expect found.recommended == recommended
}

test "a culvert between two ponds earns nothing until one of them is opened" {
  found = Study(ponds([opening("Inner", 1, 2, 4, 1.0), opening("Outer", 100, 0, 2, 1.0)], 1.0), 2)
  expect found.ranked.map(trial => trial.name()) == ["Inner + Outer", "Outer", "Inner"]
  expect found.ranked.map(trial => trial.outcome.cut_off) == [[], [4], [2, 4]]
  expect found.ranked[0].score.cost == 101 and found.ranked[2].score.saving == 0
  expect found.recommended == 0
}

test "a pipe that only lowers a stale pond earns nothing for the margin that it leaves dry" {
  var pond = ponds([opening("Straw", 1, 0, 2, 0.01), opening("Wide", 1000, 0, 2, 2.0)], 9.0)
  pond.basin = basin.parse(["~ # 3 3 -0.85 -0.85"])
  pond.cell_size = 40.0
  found = Study(pond, 1)
  expect found.ranked.map(trial => trial.name()) == ["Wide", "Straw"]
  expect found.ranked[1].score.saving == 0
}

// A lopsided tide. A high culvert's worst is seldom the year's fastest, highest or lowest.
fn mixed_tide(phase_deg: tide.Phase) -> tide.Tide {
  tide.Tide {
    constituents: [
      tide.Constituent { amplitude_m: 1.5, period_h: 12.42 },
      tide.Constituent { amplitude_m: 0.5, period_h: 12.0, phase_deg },
      tide.Constituent { amplitude_m: 0.3, period_h: 6.21, phase_deg: 90.0 },
      tide.Constituent { amplitude_m: 0.4, period_h: 25.82 },
    ],
  }
}

// Its floor is this many tenths of a metre above the datum.
type Height = Int where 0 <= it <= 10
type FewDays = Int where 1 <= it <= 20

fn high_opening(name: plan.Name, cost: plan.Cost, floor: Height) -> Opening {
  var high = opening(name, cost, 0, 2, 2.0)
  high.culvert.floor_depth = basin.Depth(F64(-floor) / 10.0)
  high
}

fn lasting(dock: Plan, days: plan.Days) -> Plan {
  Plan { ..dock, model: plan.Model { ..dock.model, days } }
}

test "going down the ranking, layouts get a long study's peaks until one of them passes" (
  floors: [Height; 2],
  phase_deg: u8,
  mooring_days: FewDays,
  limit_choice: u8,
) {
  set_time_limit(120s)
  var dock = ponds([high_opening("Cheap", 1, floors[0]), high_opening("Dear", 9, floors[1])], 0.0)
  dock.tide = mixed_tide(tide.Phase(F64(phase_deg)))
  dock.cell_size = 50.0
  dock.model.clear_below = 0.9  // So that even a high culvert improves the dock in two days.
  dock.model.mooring_days = mooring_days
  long_days = max(dock.model.days, mooring_days)
  short = dock.openings.map(each => simulation.outcome(dock, [each]))
  long = dock.openings.map(each => simulation.outcome(lasting(dock, long_days), [each]))

  // The limit is one of the four peaks, so that it's always a close call.
  limit = (short + long)[Int(limit_choice) % 4].peaks[0]
  dock.moorings[0].limit = plan.Speed(limit)

  found = Study(dock, 1)
  var recommended: Size? = none
  for rank, trial in found.ranked {
    index = if trial.name() == "Cheap" { 0 } else { 1 }
    var expected = copy short[index]
    if recommended is none and found.is_improved_by(trial) and expected.peaks[0] <= limit {
      expected.peaks = long[index].peaks
      expected.mooring_days = long_days
      if expected.peaks[0] <= limit { recommended = rank }
    }

    expect trial.outcome == expected
  }

  expect found.recommended == recommended
  expect found.baseline == simulation.outcome(dock, [])
}

test "up to a year, mooring_days changes no rank, saving, clearing time or account" {
  // Only the tides around the middle of the year reach High.
  var dock = ponds([high_opening("High", 1, 10), high_opening("Low", 9, 0)], 9.0)
  dock.tide.constituents.push(tide.Constituent {
    amplitude_m: 0.2,
    period_h: 8766.0,
    phase_deg: 180.0,
  })

  usual = Study(dock, 1)
  dock.model.mooring_days = each(1, 30)
  found = Study(dock, 1)

  expect found.baseline == usual.baseline
  for rank, trial in found.ranked {
    same = usual.ranked[rank]
    expect trial.name() == same.name() and trial.score.saving == same.score.saving
    expect Outcome {
      ..trial.outcome,
      peaks: same.outcome.peaks,
      mooring_days: same.outcome.mooring_days,
    } == same.outcome
  }
}
