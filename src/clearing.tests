import ./basin

// Each sample is a depth, and whether the water is dyed. They're a second apart.
fn verdict_of(samples: [(F64, Bool)], is_reached: Bool = true) -> Clearing {
  var watch = Watch {}
  for time, (depth, is_dyed) in samples { watch.observe(time, depth, is_dyed) }
  watch.verdict(is_reached, 3)
}

test "a cell isn't clear while the dye still comes back" {
  expect verdict_of([(2.0, true), (2.0, false), (2.0, true), (2.0, false)]) == :cleared(2)
  expect verdict_of([(2.0, true), (2.0, false), (2.0, false), (2.0, true)]) == :stale
}

test "dye in a film on the mud doesn't count" {
  expect verdict_of([(0.01, true)]) == :dry
  expect verdict_of([(1.0, true), (1.0, true), (0.01, true), (0.01, true)]) == :cleared(1)
}

expect verdict_of([(2.0, true), (2.0, false)], is_reached: false) == :cut_off

test "a cell that gets worse counts against a layout" {
  before: List<Clearing> = [:cleared(50), :cleared(10), :cut_off, :cut_off, :stale]
  after: List<Clearing> = [:cleared(20), :stale, :cleared(99), :stale, :dry]
  expect total_saving(before, after, 100) == 30 - 90 + 1
}

test "a pool of 10 cm can be stale" {
  expect verdict_of([(0.099, true)]) == :dry
  expect verdict_of([(1.0, true), (0.1, true), (0.099, true)]) == :cleared(1)
}

test "ground that dried out stale clears with the water beside it, but not through a wall" {
  links = network.links(basin.parse(["0 0 5 0 0 # 0"]), 10.0, [], 1.0)
  dried = Watch { was_wet: true, last_stale: 2 }
  pool = Watch { was_wet: true, is_rinsed: true, last_stale: 9 }
  rinsed = Watch { ..pool, last_stale: 1 }
  var watches: List<Watch> = [dried, dried, pool, rinsed, dried, Watch {}, dried]
  extend_to_dry_ground(edit watches, links)
  expect watches.map(watch => watch.last_stale) == [9, 9, 9, 1, 2, 0, 2]
}
