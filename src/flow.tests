// These compare the solver with answers from textbook hydraulics.
import math { tau }
import ./builders { culvert }

type Rig { flow: Flow, depths: List<F64>, time: F64 = 0.0 }

// Starts at rest, with the water at level 0.
fn Rig.new(row: Str, cell_size: F64, roughness: F64, culverts: [network.Culvert] = []) -> Rig {
  drawn = basin.parse(["{row}"])
  links = network.links(drawn, cell_size, culverts, 5.0)
  Rig {
    flow: Flow(drawn.cells, links, cell_size, roughness),
    depths: drawn.cells.map(cell => if cell is :dock(depth) { max(depth, 0.0) } else { 0.0 }),
  }
}

// Returns what each link carried, in m³/s.
fn Rig.step(edit self, seconds: F64, sea: Sea) -> List<F64> {
  transfers = @flow.step(@depths, sea, seconds)
  for index, link in @flow.links {
    if @flow.cells[link.from] is not :sea { @depths[link.from] -= transfers[index] }
    if @flow.cells[link.to] is not :sea { @depths[link.to] += transfers[index] }
  }

  @time += seconds
  transfers.map(transfer => transfer * @flow.cell_area / seconds)
}

fn Rig.run(edit self, steps: Int, seconds: F64, sea_at: fn(F64) -> F64) {
  for _ in 0..steps {
    _ = @step(seconds, Sea { before: sea_at(@time), after: sea_at(@time + seconds) })
  }
}

test "still water stays still, over any bed" {
  var rig = Rig("~ 8 0.5 3 -1 6", 10.0, 0.025)
  rig.run(50, 60.0, _ => 0.0)
  expect rig.depths == [0.0, 8.0, 0.5, 3.0, 0.0, 6.0]
}

test "the current at the mouth is what it takes to fill the dock" {
  var rig = Rig("~ 4 4 4 4 4", 20.0, 0.025)
  rig.run(100, 100.0, time => time * 1e-4)

  // A dock 100 m long rises by 0.1 mm/s, through a mouth that's now 5 m deep.
  expect rig.depths[5].is_near(5.0, 1e-4)
  expect rig.flow.current(1, rig.depths[1]).is_near(100.0 * 1e-4 / 5.0, 1e-5)
}

test "a closed basin sloshes with Merian's period" {
  var rig = Rig("10 ".repeat(20), 50.0, 0.0)
  for cell in 0..20 {
    rig.depths[cell] += 0.01 * (tau * (F64(cell) + 0.5) / 40.0).cos()
  }

  period = 2.0 * 1000.0 / (9.81 * 10.0).sqrt()

  rig.run(100, period / 400.0, _ => 0.0)
  expect rig.depths[0].is_near(10.0, 1e-4)
  rig.run(100, period / 400.0, _ => 0.0)
  expect rig.depths[0].is_near(9.99, 4e-4)
}

test "a long channel amplifies the tide as a standing wave does" {
  var rig = Rig("~" + " 10".repeat(20), 2500.0, 0.0)
  frequency = tau / 44712.0
  wave_number = frequency / (9.81 * 10.0).sqrt()
  heights = List.filled_by(21, cell => {
    0.01 * (wave_number * (20.5 - F64(cell)) * 2500.0).cos() / (wave_number * 51_250.0).cos()
  })

  for cell in 1..=20 { rig.depths[cell] += heights[cell] }
  rig.run(400, 44712.0 / 800.0, time => 0.01 * (frequency * time).cos())
  expect heights[20] > 0.013
  for cell in 1..=20 { expect rig.depths[cell].is_near(10.0 - heights[cell], 1e-4) }
}

test "flow down a slope settles at Manning's speed" {
  // The channel is so long that its middle doesn't feel the ends in this time.
  var rig = Rig(List.filled_by(40, cell => "{F64(cell) * 0.5}").join(" "), 5000.0, 0.03)
  rig.depths = List.filled(40, 2.0)
  rig.run(60, 60.0, _ => 0.0)
  expect rig.flow.current(20, 2.0).is_near((2.0).pow(2.0 / 3.0) * (1e-4).sqrt() / 0.03, 1e-3)
}

// The speed at which this head drives water through a full culvert that's 2 m square.
fn drowned_speed(head: F64, length: F64) -> F64 {
  wall_loss = 2.0 * 9.81 * 0.015 * 0.015 * length / (0.5).pow(4.0 / 3.0)
  (2.0 * 9.81 * head / (1.5 + wall_loss)).sqrt()
}

test "a drowned culvert loses its head to its entry, its exit and its walls" {
  pipe = culvert(0, 2, width: 2.0, height: 2.0, length: 30.0)
  var rig = Rig("~ # 6", 100_000.0, 0.025, [pipe])
  rig.run(20, each(10.0, 300.0), _ => 0.2)
  expect rig.flow.current(2, 6.0).is_near(drowned_speed(0.2, 30.0), 1e-3)
}

test "a sill holds the dock's water in as the sea drops, and no depth goes below zero" {
  var rig = Rig("~ 3 0.5 4 4 0.2", 10.0, 0.025)
  for _ in 0..300 {
    rig.run(1, 60.0, time => -time * 2e-4)
    expect rig.depths.all(depth => depth > -1e-8)
  }

  expect 3.5 <= rig.depths[3] <= 3.52
  expect rig.depths[1] <= 0.02 and rig.depths[5] <= 0.02
}

test "a cell's current comes from its own four sides, whatever flows elsewhere" (
  speeds: [i8; 12],
  is_deeper: Bool,
) {
  drawn = basin.parse(["2 2 2", "2 2 2", "2 2 2"])
  links = network.links(drawn, 10.0, [], 1.0)
  streams = speeds[..].map(speed => Stream { speed: F64(speed), depth: 2.0 })
  for cell in 0..9 {
    var along_row = 0.0, along_column = 0.0
    for i, link in links {
      if link.from != cell and link.to != cell { continue }
      speed = F64(speeds[i]).abs()
      if link.to == link.from + 1 {
        along_row = max(along_row, speed)
      } else {
        along_column = max(along_column, speed)
      }
    }

    // A stream halves its speed in a cell that's twice as deep, and keeps it in a shallower one.
    (depth, share) = if is_deeper { (4.0, 0.5) } else { (1.0, 1.0) }
    expected = share * (along_row * along_row + along_column * along_column).sqrt()
    expect current(links, streams, cell, depth).is_near(expected, 1e-9)
  }
}

type Tenths = Int where 1 <= it <= 30
type CellSize = Int where 5 <= it <= 300

// Its sizes are in tenths of a metre, but for its length, which is in metres.
data Barrel { width: Tenths, height: Tenths, length: Tenths, floor: Tenths, is_reversed: Bool }

fn Barrel.floor_level(self) -> F64 { F64(@floor - 20) / 10.0 }

fn Barrel.between(self, a: Size, b: Size) -> network.Culvert {
  network.Culvert {
    from: if @is_reversed { b } else { a },
    to: if @is_reversed { a } else { b },
    width: F64(@width) / 10.0,
    height: F64(@height) / 10.0,
    length: F64(@length),
    floor_depth: basin.Depth(-@floor_level()),
  }
}

test "no culvert passes more than critical flow, and one that's held to it has its full jet" (
  barrels: [Barrel; 3],
  cell_size: CellSize,
) {
  set_time_limit(120s)

  // Two culverts lead from the sea through one pond to another, and a third goes straight there.
  culverts = [barrels[0].between(0, 2), barrels[1].between(2, 5), barrels[2].between(0, 5)]
  var rig = Rig("~ # 3 3 # 3", F64(cell_size), 0.025, culverts)
  for _ in 0..750 {
    sea = Sea {
      before: 2.0 * (tau * rig.time / 45_000.0).sin(),
      after: 2.0 * (tau * (rig.time + 60.0) / 45_000.0).sin(),
    }

    levels = [sea.before] + rig.depths[1..].map(depth => depth - 3.0)
    flows = rig.step(60.0, sea)
    for index, link in rig.flow.links {
      :culvert(which) = link.kind else continue
      head = max(max(levels[link.from], levels[link.to]) - barrels[which].floor_level(), 0.0)
      limit = 1.705 * culverts[which].width * head.pow(1.5)
      expect flows[index].abs() <= limit + 1e-9
      if flows[index].abs() < limit * (1.0 - 1e-9) { continue }
      for mouth in [link.from, link.to] {
        expect rig.flow.current(mouth, 3.0) >= 2.557 * head.sqrt() - 1e-9
      }
    }
  }
}

// Its floor is at level 0, which the dock's water starts at.
const spout = Barrel { width: 10, height: 20, length: 5, floor: 20, is_reversed: false }

test "a dock shares out only the water that a held culvert lets in" {
  var rig = Rig("~ # 3 3", 30.0, 0.025, [spout.between(0, 2)])
  _ = rig.step(60.0, Sea { before: 1.0, after: 1.0 })
  for depth in rig.depths[2..] { expect depth.is_near(3.0 + 1.705 * 60.0 / 1800.0, 1e-3) }
}

test "a culvert behind a held one isn't made to carry its own limit" {
  inner = Barrel { ..spout, width: 20, floor: 15 }
  var rig = Rig("~ # 3 # 3", 30.0, 0.025, [spout.between(0, 2), inner.between(2, 4)])
  flows = rig.step(60.0, Sea { before: 1.0, after: 1.0 })
  expect flows[0].is_near(1.705, 1e-9) and 0.0 < flows[1] < flows[0] / 2.0
}

type Centimetres = Int where 1 <= it <= 1000
type Seconds = Int where 10 <= it <= 60

test "however short a culvert is, its peak is what the tide's greatest head can drive" (
  length: Centimetres,
  amplitude: Tenths,
  seconds: Seconds,
  lead: Seconds?,
) {
  set_time_limit(120s)
  (metres, head, step) = (F64(length) / 100.0, F64(amplitude) / 10.0, F64(seconds))
  sluice = culvert(0, 2, width: 2.0, height: 2.0, length: metres)

  // The pond is too large to move, and the sea passes its level at the start or soon after.
  var rig = Rig("~ # 9", 100_000.0, 0.025, [sluice]), peak = 0.0
  while rig.time < 25_000.0 {
    rig.run(1, step, time => head * (tau * (time - F64(lead else 0)) / 45_000.0).sin())
    peak = max(peak, rig.flow.current(2, 9.0))
  }

  driven = drowned_speed(head, metres)
  expect peak.is_near(driven, 0.02 * driven)
}
