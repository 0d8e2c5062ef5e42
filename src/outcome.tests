import math
import ./basin
import ./builders { Height, berth, candidate, culvert, from_small_tides, plan_of, row_of, wave }

test "one cell clears when the tidal prism says that it should" {
  // Each tide leaves 3/5 of the dye. The second flood dilutes 0.6 in 3 m to 0.37 at a depth of
  // 4.865 m, which it reaches an hour before high water.
  :cleared(time) = Outcome(plan_of(["~ 4"]), []).clearings[1] else panic("it clears")
  expect (time - 23 * tide.hour).abs() <= 300
}

test "the plan's threshold decides when a cell is clear, and it has to be within the plan's days" {
  // The dye falls to 0.6, 0.36 and 0.216 in the floods that end at 12, 24 and 36 hours.
  var dock = plan_of(["~ 4"])
  dock.model.clear_below = 0.27
  :cleared(time) = Outcome(dock, []).clearings[1] else panic("it clears")

  // The third flood dilutes 0.36 in 3 m to 0.27 at a depth of 4 m, which is half tide.
  expect (time - 33 * tide.hour).abs() <= 300

  dock.model.days = 1
  expect Outcome(dock, []).clearings[1] == :stale
}

test "a rougher bed lets less of the tide up a long, shallow channel" {
  var creek = Plan { ..plan_of(["~ 1.5 1.5 1.5"]), cell_size: 2000.0 }
  smooth = Outcome(creek, []).water.passages[0].inward
  creek.model.roughness = 0.2
  expect Outcome(creek, []).water.passages[0].inward < smooth / 2
}

test "a pond keeps its dye until a culvert joins it to the sea" {
  pond = plan_of(["~ 3 # 3"])
  walled = Outcome(pond, [])
  expect walled.cut_off == [3] and walled.clearings[3] == :cut_off
  expect walled.dye.end >= 4_000_000_000

  opened = Outcome(pond, [candidate(culvert(0, 3))])
  expect opened.cut_off.is_empty() and opened.clearings[3] is :cleared(_)
}

test "with no tide and no mixing, nothing moves" {
  still = Outcome(Plan { ..plan_of(["~ 3 5"]), tide: tide.Tide { constituents: [] } }, [])
  expect still.clearings == [:dry, :stale, :stale]
  expect still.water.passages == [accounts.Passage {}] and still.dye.end == 8_000_000_000
}

test "mixing alone clears a cell at the rate that dispersion gives" {
  var still = Plan { ..plan_of(["~ 3"]), tide: tide.Tide { constituents: [] } }
  still.model.dispersion_m2_s = 0.01
  :cleared(time) = Outcome(still, []).clearings[1] else panic("it clears")
  expect F64(time).is_near((1.0 / 0.37).ln() * 20.0 * 20.0 / 0.01, 450.0)
}

test "dye that's released at low water finds a dock still full behind its sill" {
  low = Plan { ..plan_of(["~ 0 4"]), tide: tide.Tide { constituents: [wave(1.0, 12.0, 180.0)] } }
  expect 4_000_000_000 <= Outcome(low, []).dye.start <= 4_040_000_000
}

test "a pond that only the highest tides top up isn't flushed by them" {
  expect Outcome(from_small_tides(["~ -1.9 -1"]), []).clearings[2] == :stale

  high = candidate(culvert(0, 2, floor_depth: -1.9))
  expect Outcome(from_small_tides(["~ # -0.55"]), [high]).clearings[2] == :stale
}

test "a study of neaps still finds a mooring's current at springs" {
  neaps = Plan {
    ..plan_of(["~ # 6"]),
    tide: tide.Tide { constituents: [wave(1.0, 12.42), wave(0.9, 12.0, 180.0)] },
    moorings: [berth(2)],
  }

  // The culvert's 1 m² has to fill 400 m² at the fastest rise of both constituents together.
  fastest_rise = math.tau / 3600.0 * (1.0 / 12.42 + 0.9 / 12.0)
  expect Outcome(neaps, [candidate(culvert(0, 2))]).peaks[0].is_near(400.0 * fastest_rise, 1e-3)
}

// The sea's level also swings over 20 days, and the fastest tides come when it's near its middle.
fn with_seasons(rows: [Text], mooring: Size) -> Plan {
  waves = [wave(1.0, 12.0), wave(0.5, 480.0, 90.0)]
  Plan { ..plan_of(rows), tide: tide.Tide { constituents: waves }, moorings: [berth(mooring)] }
}

// The peak that a study of one day finds, and the one in a run through the whole cycle. That starts
// at the highest tide, or a pond would begin lower than it can ever drain.
fn short_and_full_peaks(take dock: Plan, built: [Candidate]) -> (F64, F64) {
  dock.model.days = 1
  links = links_of(dock, built)
  var full = Run.warmed_up(dock, links, 5 * tide.day)
  full.run_until(26 * tide.day)
  (Outcome(dock, built).peaks[0], full.peaks[0])
}

test "a culvert that only the highest tides reach is tried on them" {
  high = candidate(culvert(0, 2, floor_depth: -1.3))
  (short, full) = short_and_full_peaks(with_seasons(["~ # 5"], 2), [high])
  expect full > 0.05 and short.is_near(full, 0.02 * full)
}

test "a culvert that the study's tides only just miss is tried on the year's highest" {
  high = candidate(culvert(0, 2, floor_depth: -0.99))
  dock = Plan {
    ..plan_of(["~ # 5"]),
    cell_size: 100.0,
    tide: tide.Tide { constituents: [wave(1.0, 12.0), wave(0.019, 8760.0, 90.0)] },
    moorings: [berth(2)],
  }

  expect Outcome(dock, [high]).peaks[0] > 0.05
}

test "an entrance that only the lowest tides make shallow is tried on them" {
  (short, full) = short_and_full_peaks(with_seasons(["~ 1.6 1.6 5 5 5"], 1), [])
  expect full > 0.02 and short.is_near(full, 0.02 * full)
}

test "a mirrored or transposed dock clears in the same times" {
  times = Outcome(plan_of(["~ 2 1.5", "# 3 2"]), []).clearings
  mirrored = Outcome(plan_of(["2 3 #", "1.5 2 ~"]), []).clearings
  transposed = Outcome(plan_of(["~ #", "2 3", "1.5 2"]), []).clearings
  expect times[5] is :cleared(_)
  expect mirrored.reversed() == times
  expect [0, 2, 4, 1, 3, 5].map(cell => transposed[cell]) == times
}

table Tile | word: Str {
  deep     | "9"
  shoal    | "1.1"
  ledge    | "0.3"
  mud      | "-0.6"
  bank     | "-2"
  wall     | "#"
  sea      | "~"
}

test "any dock's books balance, and its currents stay sane" (tiles: [Tile; 9], has_culvert: Bool) {
  set_time_limit(120s)
  rows = List.filled_by(3, row => {
    (if row == 0 { "~ " } else { "# " })
      + tiles[row * 3..row * 3 + 3].map(tile => tile.word).join(" ")
  })

  var dock = plan_of(rows)
  dock.model = plan.Model { days: 1, step_s: 300 }
  for index, cell in dock.basin.cells {
    if cell is :dock(_) { dock.moorings.push(berth(index)) }
  }

  built: List<Candidate> = if has_culvert { [candidate(culvert(0, 11))] } else { [] }
  found = Outcome(dock, built)

  expect found.water.unaccounted == 0 and found.dye.unaccounted == 0
  expect found.dye.passages.all(passage => passage.inward == 0)

  // No water moves faster than a fall of the tide's whole range would make it.
  expect found.peaks.all(peak => peak < (2.0 * 9.81 * 2.0).sqrt())
}

test "no ground clears if only stale water ever covers it" (beds: [Height; 4], is_falling: Bool) {
  set_time_limit(120s)

  // All the water comes by way of a pit that's too deep for the tide to renew.
  var dock = from_small_tides(["~ 900 {row_of(beds[..2])}", "# # {row_of(beds[2..])}"])
  if is_falling {
    dock.tide.constituents[1].phase_deg = 0.0
    dock.model.days = 2
  }

  expect Outcome(dock, []).clearings.all(each => each is :dry | :stale)
}

type Degrees = Int where 0 <= it <= 359
type Years = Int where 1 <= it <= 8
type MooringDays = Int where 1 <= it <= 800

// Looks at every five minutes, which for the tides below is right to two millimetres.
fn highest_seen(sea: tide.Tide, days: Int) -> F64 {
  var highest = -F64.infinity()
  for time in -25 * 3600..=days * 86_400 + 25 * 3600 by 300 {
    highest = max(highest, sea.level(F64(time)))
  }

  highest
}

test "a pond is cut off just when the sea never tops its bank, or its culvert's floor" (
  phases: [Degrees; 3],
  years: Years,
  mooring_days: MooringDays,
) {
  set_time_limit(120s)
  sea = tide.Tide {
    constituents: [
      wave(1.5, 12.42, tide.Phase(F64(phases[0]))),
      wave(0.3, 6.21, tide.Phase(F64(phases[1]))),
      wave(0.4, tide.Period(F64(years) * 8766.0), tide.Phase(F64(phases[2]))),
    ],
  }

  highest = highest_seen(sea, max(365, mooring_days))
  (is_topped, sill) = each((true, highest - 0.01), (false, highest + 0.012))
  var dock = Plan { ..plan_of(["3 {-sill} ~ # 3"]), tide: sea }
  dock.model.days = 1
  dock.model.mooring_days = mooring_days
  pipe = candidate(culvert(2, 4, floor_depth: basin.Depth(-sill)))

  expected: List<Size> = if is_topped { [] } else { [0, 1, 4] }
  expect Outcome(dock, [pipe]).cut_off == expected
}

test "a study of over a year counts its own later tides in what's cut off" {
  // The sea first tops the bank after about 425 days.
  sea = tide.Tide { constituents: [wave(1.0, 40_800.0, 180.0)] }
  var dock = Plan { ..plan_of(["~ 0 3"]), tide: sea }
  (days, is_joined) = each((365, false), (450, true))
  dock.model.days = days
  expect links_of(dock, []).is_empty() != is_joined
}

test "a pond behind a high culvert clears when a separate model of critical flow says" {
  var pond = Plan { ..plan_of(["~ # 3"]), cell_size: 200.0, model: plan.Model { days: 9 } }
  pond.tide = tide.Tide { constituents: [wave(1.3, 12.42)] }
  high = candidate(culvert(0, 2, length: 10.0, floor_depth: -0.5))
  :cleared(time) = Outcome(pond, [high]).clearings[2] else panic("it clears")
  expect (time - 186 * tide.hour).abs() <= tide.hour
}
