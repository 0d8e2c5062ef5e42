import ./builders { Height, berth, candidate, culvert, depth_of, plan_of, wave }
import ./outcome { Outcome }
import ./simulation { Run }
import ./tide

// The berth is in cell 1.
fn berths_in(row: Text, cell_size: plan.Metres) -> Berths {
  dock = Plan { ..plan_of([row]), cell_size, moorings: [berth(1)] }
  Berths(dock, network.links(dock.basin, cell_size, [], 1.0))
}

test "the step is short from when a berth first has under 10 cm, and shorter in small cells" {
  (cell_size, step) = each((100.0, 5.0), (25.0, 5.0), (10.0, 2.0))
  var berths = berths_in("~ 0 0", plan.Metres(cell_size))
  berths.observe([0.0, 0.1, 0.0])
  expect berths.longest_step() == F64.infinity()
  for depth in [0.099, 2.0] {
    berths.observe([0.0, depth, 2.0])
    expect berths.longest_step() == step
  }
}

test "a dry berth that the sea can't reach shortens no step" {
  var berths = berths_in("# 0 # ~", 20.0)
  berths.observe([0.0, 0.0, 0.0, 0.0])
  expect berths.longest_step() == F64.infinity()
}

// A pond lags behind the tide through a small pipe, until the sea tops the berth beside it.
test "the tide's rush over a dry berth is as fast as a step of one second finds" {
  var dock = Plan { ..plan_of(["~ # 3 -1 ~"]), cell_size: 30.0, moorings: [berth(3)] }
  dock.tide = tide.Tide { constituents: [wave(2.0, 12.42)] }
  dock.model = plan.Model { days: 1 }
  pipe = candidate(culvert(0, 2, width: 0.3, height: 0.3))
  expect Outcome(dock, [pipe]).peaks[0].is_near(0.8, 0.08)
}

// The peak at the first mooring, from a high water until after the next.
fn peak_of_one_tide(take dock: Plan, pipe: network.Culvert, step_s: plan.Step) -> F64 {
  dock.model.step_s = step_s
  var run = Run.warmed_up(dock, network.links(dock.basin, dock.cell_size, [pipe], 9.0), 0)
  run.run_until(13 * tide.hour)
  run.peaks[0]
}

type CellSize = Int where 5 <= it <= 100
type Few = Int where 1 <= it <= 3

test "wherever the tide rushes over a dry berth, the default step finds its peak within 10%" (
  cell_size: CellSize,
  bed: Height,
  pond_cells: Few,
  flat_cells: Few,
  pipe_size: Few,
  berth_choice: u8,
) {
  set_time_limit(120s)
  row = "~ #" + " 3".repeat(pond_cells) + " {depth_of(bed)}".repeat(flat_cells) + " ~"
  var dock = Plan { ..plan_of([row]), cell_size: plan.Metres(F64(cell_size)) }
  dock.tide = tide.Tide { constituents: [wave(2.0, 12.42)] }
  dock.moorings = [berth(2 + pond_cells + Int(berth_choice) % flat_cells)]
  bore = F64(pipe_size * cell_size) / 300.0
  pipe = culvert(0, 2, width: bore, height: bore)

  fine = peak_of_one_tide(dock, pipe, 1)
  expect peak_of_one_tide(dock, pipe, plan.Model {}.step_s).is_near(fine, 0.1 * fine)
}

test "a berth that stays wet, or that no tide reaches, changes no step" {
  // The first is held wet by a sill, the second is too high, and the third is walled in.
  dock = plan_of(["~ 0 0.2 -1.1 # -0.95"])
  moored = Plan { ..dock, moorings: [berth(each(2, 3, 5))] }
  expect Outcome { ..Outcome(moored, []), peaks: [] } == Outcome(dock, [])
}
