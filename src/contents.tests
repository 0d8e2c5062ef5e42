// Starts with each dock cell as deep as it's drawn.
fn filled(rows: [Text]) -> (List<Link>, Contents) {
  drawn = basin.parse(rows)
  links = network.links(drawn, 10.0, [], 1.0)
  depths = drawn.cells.map(cell => if cell is :dock(depth) { F64(depth) } else { 0.0 })
  (links, Contents.dyed(drawn.cells, links, depths))
}

fn flowing(water: F64) -> Transfer { Transfer { water, mixed: 0.0 } }

test "each tide dilutes one cell by its low-water volume over its high-water volume" {
  var (links, contents) = filled(["~ 4"])
  for _ in 0..3 {
    contents.carry(links, [flowing(-1.0)])
    contents.carry(links, [flowing(1.0)])
  }

  expect contents.depths() == [0.0, 4.0]
  expect contents.concentration(1) == 0.75 * 0.75 * 0.75
}

test "a flow of several cells in one step carries the front that far" {
  var (links, contents) = filled(["~ 1 1 1 1 1 ~"])
  contents.carry(links, links.map(_ => flowing(3.0)))
  expect List.filled_by(5, i => contents.concentration(i + 1)) == [0.0, 0.0, 0.0, 1.0, 1.0]
  expect contents.dye.tallies[5].forward == 3_000_000_000
}

test "mixing moves dye but no water" {
  var (links, contents) = filled(["~ 4"])
  contents.carry(links, [Transfer { water: 0.0, mixed: 1.0 }])
  expect contents.concentration(1) == 0.75
  expect contents.water.tallies[0] == ledger.Tally { from: 0, to: 1 }
}

test "a flow that isn't a number is refused" {
  var (links, contents) = filled(["~ 4"])
  expect contents.carry(links, [flowing(each(F64.nan(), F64.infinity(), 1e300))]) fails Diverged {}
}

test "whatever the flows, dye isn't concentrated, and a pond is left alone" (
  steps: List<[(i8, u8); 5]>,
) {
  var (links, contents) = filled(["~ 2 0.1 # 3", "# 0 1 # #"])
  for step in steps {
    contents.carry(links, step.map(((water, mixed)) => Transfer {
      water: F64(water) / 100.0,
      mixed: F64(mixed) / 900.0,
    }))

    for cell in [1, 2, 6, 7] {
      expect contents.dye.held[cell] <= contents.water.held[cell] + 10
    }

    expect contents.dye.tallies[0].forward == 0
    expect (contents.depths()[4], contents.concentration(4)) == (3.0, 1.0)
  }
}
