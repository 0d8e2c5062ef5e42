import ./basin
import ./builders { candidate, culvert }
import ./tide

// Two ponds, with a boat in the nearer one.
fn ponds(candidates: [Candidate], limit: plan.Speed) -> Plan {
  Plan {
    cell_size: 20.0,
    basin: basin.parse(["~ # 3 # 3"]),
    tide: tide.Tide { constituents: [tide.Constituent { amplitude_m: 1.0, period_h: 12.0 }] },
    candidates,
    moorings: [plan.Mooring { name: "Berth", cell: 2, limit }],
    model: plan.Model { days: 2, step_s: 300 },
  }
}

test "the best value is passed over if it's too fast for a mooring" {
  candidates = [
    candidate(culvert(0, 2, width: 2.0), "Wide", 200),
    candidate(culvert(0, 2, width: 0.2), "Narrow", 100),
  ]
  (limit, recommended) = each((0.5, some(0)), (0.1, some(1)), (0.01, none))
  found = Study(ponds(candidates, limit), 1)
  expect found.ranked.map(trial => trial.name()) == ["Narrow", "Wide"]
  expect found.recommended == recommended
}

test "a culvert between two ponds earns nothing until one of them is opened" {
  found = Study(
    ponds([candidate(culvert(2, 4), "Inner", 1), candidate(culvert(0, 2), "Outer", 100)], 1.0),
    2,
  )
  expect found.ranked.map(trial => trial.name()) == ["Inner + Outer", "Outer", "Inner"]
  expect found.ranked.map(trial => trial.outcome.cut_off) == [[], [4], [2, 4]]
  expect found.ranked[0].score.cost == 101 and found.ranked[2].score.saving == 0
  expect found.recommended == 0
}

test "a pipe that only lowers a stale pond earns nothing for the margin that it leaves dry" {
  var pond = ponds(
    [
      candidate(culvert(0, 2, width: 0.01), "Straw", 1),
      candidate(culvert(0, 2, width: 2.0), "Wide", 1000),
    ],
    9.0,
  )
  pond.basin = basin.parse(["~ # 3 3 -0.85 -0.85"])
  pond.cell_size = 40.0
  found = Study(pond, 1)
  expect found.ranked.map(trial => trial.name()) == ["Wide", "Straw"]
  expect found.ranked[1].score.saving == 0
}

// A lopsided tide. A high culvert's worst is seldom the year's fastest, highest or lowest.
fn mixed_tide(phase_deg: tide.Phase) -> tide.Tide {
  tide.Tide {
    constituents: [
      tide.Constituent { amplitude_m: 1.5, period_h: 12.42 },
      tide.Constituent { amplitude_m: 0.5, period_h: 12.0, phase_deg },
      tide.Constituent { amplitude_m: 0.3, period_h: 6.21, phase_deg: 90.0 },
      tide.Constituent { amplitude_m: 0.4, period_h: 25.82 },
    ],
  }
}

// Its floor is this many tenths of a metre above the datum.
type Height = Int where 0 <= it <= 10
type FewDays = Int where 1 <= it <= 20

fn high_candidate(name: plan.Name, cost: plan.Cost, floor: Height) -> Candidate {
  // It's long, since at critical flow its worst would just be the highest tide.
  floor_depth = basin.Depth(F64(-floor) / 10.0)
  candidate(culvert(0, 2, width: 2.0, length: 600.0, floor_depth: floor_depth), name, cost)
}

fn lasting(dock: Plan, days: plan.Days) -> Plan {
  Plan { ..dock, model: plan.Model { ..dock.model, days } }
}

test "going down the ranking, layouts get a long study's peaks until one of them passes" (
  floors: [Height; 2],
  phase_deg: u8,
  mooring_days: FewDays,
  limit_choice: u8,
) {
  set_time_limit(120s)
  var dock =
    ponds([high_candidate("Cheap", 1, floors[0]), high_candidate("Dear", 9, floors[1])], 0.0)
  dock.tide = mixed_tide(tide.Phase(F64(phase_deg)))
  dock.cell_size = 50.0
  dock.model.clear_below = 0.9  // So that even a high culvert improves the dock in two days.
  dock.model.mooring_days = mooring_days
  long_days = max(dock.model.days, mooring_days)
  short = dock.candidates.map(each => Outcome(dock, [each]))
  long = dock.candidates.map(each => Outcome(lasting(dock, long_days), [each]))

  // The limit is one of the four peaks, so that it's always a close call.
  limit = (short + long)[Int(limit_choice) % 4].peaks[0]
  dock.moorings[0].limit = plan.Speed(limit)

  found = Study(dock, 1)
  var recommended: Size? = none
  for rank, trial in found.ranked {
    index = if trial.name() == "Cheap" { 0 } else { 1 }
    var expected = copy short[index]
    if recommended is none and found.is_improved_by(trial) and expected.peaks[0] <= limit {
      expected.peaks = long[index].peaks
      expected.mooring_days = long_days
      if expected.peaks[0] <= limit { recommended = rank }
    }

    expect trial.outcome == expected
  }

  expect found.recommended == recommended
  expect found.baseline == Outcome(dock, [])
}

// All of an outcome that a long check leaves alone.
fn without_peaks(outcome: Outcome) -> Outcome { Outcome { ..outcome, peaks: [], mooring_days: 1 } }

test "up to a year, mooring_days changes no rank, saving, clearing time or account" {
  // Only the tides around the middle of the year reach High.
  var dock = ponds([high_candidate("High", 1, 10), high_candidate("Low", 9, 0)], 9.0)
  dock.tide.constituents.push(tide.Constituent {
    amplitude_m: 0.2,
    period_h: 8766.0,
    phase_deg: 180.0,
  })

  usual = Study(dock, 1)
  dock.model.mooring_days = each(1, 30)
  found = Study(dock, 1)

  expect found.baseline == usual.baseline
  for rank, trial in found.ranked {
    same = usual.ranked[rank]
    expect trial.name() == same.name() and trial.score.saving == same.score.saving
    expect without_peaks(trial.outcome) == without_peaks(same.outcome)
  }
}

fn frontage_at(name: plan.Name, column: Int, target_h: plan.Hours) -> plan.Frontage {
  place = basin.Place { row: 1, column }
  plan.Frontage { name, from: place, to: place, target_h }
}

// Either of two high culverts opens the near pond, and a third culvert joins it to the far one.
fn high_ponds(floors: [Height; 2], costs: [Price; 3]) -> Plan {
  candidates = [
    high_candidate("First", costs[0], floors[0]),
    high_candidate("Second", costs[1], floors[1]),
    candidate(culvert(2, 4), "Inner", costs[2]),
  ]

  var dock = ponds(candidates, 9.0)
  dock.tide = mixed_tide(180.0)
  dock.cell_size = 50.0
  dock.model.clear_below = 0.9
  dock.model.mooring_days = 9
  dock
}

type Price = Int where 1 <= it <= 3
type TargetHours = Int where 1 <= it <= 47

test "with frontages, the long check goes only to layouts that meet every target, cheapest first" (
  floors: [Height; 2],
  costs: [Price; 3],
  targets: [TargetHours; 2],
  has_far_frontage: Bool,
  limit_choice: u8,
) {
  set_time_limit(120s)
  var dock = high_ponds(floors, costs)
  dock.frontages = [frontage_at("Near", 3, targets[0])]
  if has_far_frontage { dock.frontages.push(frontage_at("Far", 5, targets[1])) }

  // The limit is a peak of a layout that opens the frontages, so that it's often a close call.
  var built: List<Candidate> = [dock.candidates[Int(limit_choice) % 2]]
  if has_far_frontage { built.push(dock.candidates[2]) }
  limit = Outcome(lasting(dock, if limit_choice % 4 < 2 { 2 } else { 9 }), built).peaks[0]
  dock.moorings[0].limit = plan.Speed(limit)

  found = Study(dock, 2)
  var recommended: Size? = none, order = List<(Int, Int, Int)>()
  for rank, trial in found.ranked {
    var expected = Outcome(dock, trial.built)
    overrun = dock.frontages.sum(each => {
      time = if expected.clearings[each.from.column - 1] is :cleared(at) { at } else { 48 * 3600 }
      max(time - each.target_h * 3600, 0)
    })

    if recommended is none and overrun == 0 and expected.peaks[0] <= limit {
      expected.peaks = Outcome(lasting(dock, 9), trial.built).peaks
      expected.mooring_days = 9
      if expected.peaks[0] <= limit { recommended = rank }
    }

    expect trial.outcome == expected
    order.push((overrun, trial.score.cost, -trial.score.saving))
  }

  expect order.is_sorted() and found.recommended == recommended
}

test "a layout that misses a target gets no long check, even if nothing else is recommended" {
  (target, days_tried, recommended) = each((47, [9, 2, 2], some(0)), (1, [2, 2, 2], none))
  var dock = high_ponds([0, 0], [3, 2, 1])
  dock.frontages = [frontage_at("Near", 3, plan.Hours(target))]
  found = Study(dock, 1)
  expect found.ranked.map(trial => trial.name()) == ["Second", "First", "Inner"]
  expect found.ranked.map(trial => Int(trial.outcome.mooring_days)) == days_tried
  expect found.recommended == recommended
}

test "if the dock already meets every target, no layout gets the long check" {
  var dock = ponds([candidate(culvert(2, 4), "Inner", 1)], each(0.0, 9.0))
  dock.basin = basin.parse(["~ 1 1 # 1"])
  dock.frontages = [frontage_at("Near", 3, 47)]
  found = Study(dock, 1)
  expect found.ranked[0].score.overrun == 0 and found.is_improved_by(found.ranked[0])
  expect found.recommended is none and found.ranked[0].outcome.mooring_days == 2
}

test "frontages change no clearing time, saving, cut-off list or account" (
  floors: [Height; 2],
  is_near: Bool,
  target: TargetHours,
) {
  set_time_limit(120s)
  var dock = high_ponds(floors, [1, 2, 3])
  without = Study(dock, 2)
  dock.frontages = [frontage_at("Flats", if is_near { 3 } else { 5 }, target)]
  found = Study(dock, 2)

  expect found.baseline == without.baseline and found.ranked.size == without.ranked.size
  for trial in found.ranked {
    same = without.ranked.first_where(other => other.name() == trial.name())
      else panic("both studies have the same layouts")

    expect trial.score.saving == same.score.saving
    expect without_peaks(trial.outcome) == without_peaks(same.outcome)
  }
}

type CandidateIndex = Int where 0 <= it <= 2  // One of the three in `high_ponds`.
type Together = Int where 1 <= it <= 4

test "a promise drops the layouts without it, and changes no other's order or results" (
  floors: [Height; 2],
  costs: [Price; 3],
  promised: CandidateIndex,
  together: Together,
  target: TargetHours?,
) {
  set_time_limit(120s)
  var dock = high_ponds(floors, costs)
  if target is some(hours) { dock.frontages = [frontage_at("Near", 3, hours)] }
  name = dock.candidates[promised].name
  without = Study(dock, together)
  found = Study(dock, together, name)

  kept = without.ranked.filter(trial => trial.name().contains(name))
  expect found.baseline == without.baseline
  expect found.ranked.map(trial => trial.name()) == kept.map(trial => trial.name())
  for rank, trial in found.ranked {
    same = kept[rank]
    expect Score { ..trial.score, peaks: same.score.peaks } == same.score
    expect without_peaks(trial.outcome) == without_peaks(same.outcome)
  }
}

test "a promised culvert gets the long check, even if the dock already meets every target" {
  (limit, recommended, days_tried) = each((9.0, some(0), 9), (0.0, none, 2))
  var dock = ponds([candidate(culvert(2, 4), "Inner", 1)], limit)
  dock.basin = basin.parse(["~ 1 1 # 1"])
  dock.frontages = [frontage_at("Near", 3, 47)]
  dock.model.mooring_days = 9
  found = Study(dock, 1, "Inner")
  expect found.recommended == recommended and found.ranked[0].outcome.mooring_days == days_tried
}

test "a promised culvert that's no improvement still has to pass the long check" {
  var dock = high_ponds([10, 10], [1, 1, 1])
  dock.model.clear_below = 0.01
  built = [dock.candidates[0]]
  short = Outcome(dock, built).peaks[0]
  long = Outcome(lasting(dock, 9), built).peaks[0]
  expect 0.0 < short < long

  (limit, recommended, days_tried) =
    each<(F64, Size?, Int)>((long, some(0), 9), (short, none, 9), (0.0, none, 2))
  dock.moorings[0].limit = plan.Speed(limit)
  found = Study(dock, 1, "First")
  expect not found.is_improved_by(found.ranked[0])
  expect found.recommended == recommended and found.ranked[0].outcome.mooring_days == days_tried
}

test "layouts that improve the dock get the long check first, and then the promised culvert alone" (
  floors: [Height; 2],
  costs: [Price; 3],
  promised: CandidateIndex,
  is_hard_to_clear: Bool,
  limit_choice: u8,
) {
  set_time_limit(120s)
  var dock = high_ponds(floors, costs)
  if is_hard_to_clear { dock.model.clear_below = 0.3 }
  name = dock.candidates[promised].name

  // The limit is a peak of one of the layouts, so that it's always a close call.
  layouts =
    layouts_to_try(dock.candidates, 2, none).filter(built => built.any(each => each.name == name))
  days: plan.Days = if limit_choice % 2 == 0 { 2 } else { 9 }
  limit = Outcome(lasting(dock, days), layouts[Int(limit_choice) % 3]).peaks[0]
  dock.moorings[0].limit = plan.Speed(limit)

  found = Study(dock, 2, name)
  var expected = found.ranked.map(trial => Outcome(dock, trial.built))
  var recommended: Size? = none
  for is_last_resort in [false, true] {
    for rank, trial in found.ranked {
      is_due = if is_last_resort { trial.name() == name } else { found.is_improved_by(trial) }
      if recommended is none and is_due and expected[rank].peaks[0] <= limit {
        expected[rank].peaks = Outcome(lasting(dock, 9), trial.built).peaks
        expected[rank].mooring_days = 9
        if expected[rank].peaks[0] <= limit { recommended = rank }
      }
    }
  }

  expect found.ranked.map(trial => trial.outcome) == expected
  expect found.recommended == recommended
}
