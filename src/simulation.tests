import ./builders { Height, berth, culvert, depth_of, from_small_tides, plan_of, row_of, wave }

test "a long step doesn't hide the jet from a sill at a distant mooring" {
  var dock = plan_of(List.filled_by(7, row => {
    (if row == 3 { "~ 6 0.5 6" } else { "~ # # #" }) + " 7".repeat(12)
  }))

  dock.tide = tide.Tide { constituents: [wave(4.0, 6.0)] }
  dock.moorings = [berth(3 * 16 + 12)]
  links = network.links(dock.basin, dock.cell_size, [], 4.0)
  var peaks = List<F64>()
  for step in [300, 8] {
    dock.model.step_s = step
    var run = Run.warmed_up(dock, links, 0)
    run.run_until(6 * tide.hour)
    peaks.push(run.peaks[0])
  }

  expect peaks[1] > 0.2 and peaks[0].is_near(peaks[1], 0.05 * peaks[1])
}

test "the dye is released into the water that earlier, higher tides would have left" (
  beds: [Height; 4],
  floor: Height?,
) {
  set_time_limit(120s)
  dock = from_small_tides(["{row_of(beds[..2])} ~", "{row_of(beds[2..])} #"])
  floor_depth = floor.map(height => basin.Depth(depth_of(height)))
  pipe = culvert(2, 3, width: 10.0, height: 5.0, floor_depth: floor_depth)
  built: List<network.Culvert> = if floor is none { [] } else { [pipe] }
  links = network.links(dock.basin, dock.cell_size, built, dock.tide.highest(365))

  var lived = Run.warmed_up(dock, links, -60 * tide.hour)
  lived.run_until(0)
  expected = lived.contents.depths()

  // Each of the sills on the way to the sea holds back a film of its own.
  for cell, depth in Run.warmed_up(dock, links, 0).contents.depths() {
    expect depth.is_near(expected[cell], 2.0 * flow.wet_depth)
  }
}
