// Starts with each dock cell as deep as it's drawn.
fn filled(rows: [Text]) -> (List<Link>, Contents) {
  drawn = basin.parse(rows)
  links = network.links(drawn, 10.0, [], 1.0)
  depths = drawn.cells.map(cell => if cell is :dock(depth) { F64(depth) } else { 0.0 })
  (links, Contents.dyed(drawn.cells, links, depths))
}

fn flowing(water: F64) -> Transfer { Transfer { water, mixed: 0.0 } }

test "each tide dilutes one cell by its low-water volume over its high-water volume" {
  var (links, contents) = filled(["~ 4"])
  for _ in 0..3 {
    contents.carry(links, [flowing(-1.0)])
    contents.carry(links, [flowing(1.0)])
  }

  expect contents.depths() == [0.0, 4.0]
  expect contents.concentration(1) == 0.75 * 0.75 * 0.75
}

test "a flow of several cells in one step carries the front that far" {
  var (links, contents) = filled(["~ 1 1 1 1 1 ~"])
  contents.carry(links, links.map(_ => flowing(3.0)))
  expect List.filled_by(5, i => contents.concentration(i + 1)) == [0.0, 0.0, 0.0, 1.0, 1.0]
  expect contents.dye.tallies[5].forward == 3_000_000_000
}

test "mixing moves dye but no water" {
  var (links, contents) = filled(["~ 4"])
  contents.carry(links, [Transfer { water: 0.0, mixed: 1.0 }])
  expect contents.concentration(1) == 0.75
  expect contents.water.tallies[0] == ledger.Tally { from: 0, to: 1 }
}

test "a flow that isn't a number is refused" {
  var (links, contents) = filled(["~ 4"])
  expect contents.carry(links, [flowing(each(F64.nan(), F64.infinity(), 1e300))]) fails Diverged {}
}

test "whatever the flows, dye isn't concentrated, and a pond is left alone" (
  steps: List<[(i8, u8); 5]>,
) {
  var (links, contents) = filled(["~ 2 0.1 # 3", "# 0 1 # #"])
  for step in steps {
    contents.carry(links, step.map(((water, mixed)) => Transfer {
      water: F64(water) / 100.0,
      mixed: F64(mixed) / 900.0,
    }))

    for cell in [1, 2, 6, 7] { expect contents.dye.held[cell] <= contents.water.held[cell] }

    expect contents.dye.tallies[0].forward == 0
    expect (contents.depths()[4], contents.concentration(4)) == (3.0, 1.0)
  }
}

test "rounding doesn't leave dye behind in a cell that drains" {
  var (_, contents) = filled(["~ 1 1"])
  contents.pass(1, each(1_000_000_000, -1_000_000_000), 0)
  expect contents.dye.held == contents.water.held
}

// The water and dye in a cell, in metres of depth. The sea has no dye, and never runs out.
data Pool { water: F64, dye: F64 }

// One part of a step. Each cell sends out a sample of what it held, and all that it sends is cut
// back alike if it would run dry.
fn plain_carry(pools: [Pool?], links: [Link], transfers: [Transfer]) -> List<Pool?> {
  var wanted = List.filled(pools.size, 0.0)
  for i, link in links {
    wanted[link.from] += max(transfers[i].water, 0.0) + transfers[i].mixed
    wanted[link.to] += max(-transfers[i].water, 0.0) + transfers[i].mixed
  }

  shares = List.filled_by(pools.size, cell => {
    if pools[cell] is some(pool) and pool.water < wanted[cell] {
      pool.water / wanted[cell]
    } else {
      1.0
    }
  })

  var next = copy pools
  for i, link in links {
    swapped = transfers[i].mixed * min(shares[link.from], shares[link.to])
    for (from, to, flow) in [
      (link.from, link.to, transfers[i].water),
      (link.to, link.from, -transfers[i].water),
    ] {
      water = max(flow, 0.0) * shares[from] + swapped
      dye = if pools[from] is some(pool) and pool.water > 0.0 {
        water * pool.dye / pool.water
      } else {
        0.0
      }

      next[from] = next[from].map(pool => Pool { water: pool.water - water, dye: pool.dye - dye })
      next[to] = next[to].map(pool => Pool { water: pool.water + water, dye: pool.dye + dye })
    }
  }

  next
}

fn pools_of(contents: Contents) -> List<Pool?> {
  List.filled_by(contents.water.held.size, cell => {
    if contents.water.is_sea[cell] { return none }
    Pool { water: F64(contents.water.held[cell]) / 1e9, dye: F64(contents.dye.held[cell]) / 1e9 }
  })
}

// The limits in `pass` and in the ledgers would hide a flow that's plainly wrong, so this checks
// that they only ever take up rounding.
test "each step matches plain upwind transport, to within a micrometre" (
  steps: List<[(i8, u8); 6]>,
) {
  var (links, contents) = filled(["~ 2 0.1 #", "# 0 1 ~"])
  for step in steps {
    transfers = step.map(((water, mixed)) => Transfer {
      water: F64(water) / 100.0,
      mixed: F64(mixed) / 900.0,
    })

    (given, received) = turnover(8, links, transfers)
    parts = contents.parts_needed(given, received)
    part = transfers.map(all => Transfer {
      water: all.water / F64(parts),
      mixed: all.mixed / F64(parts),
    })

    var expected = pools_of(contents)
    for _ in 0..parts { expected = plain_carry(expected, links, part) }

    contents.carry(links, transfers)
    for cell, found in pools_of(contents) {
      if found is some(pool) and expected[cell] is some(plain) {
        expect pool.water.is_near(plain.water, 1e-6) and pool.dye.is_near(plain.dye, 1e-6)
      }
    }
  }
}
