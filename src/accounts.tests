import ./builders { candidate, culvert }

// Each dock cell starts with 100 units.
fn sample() -> (List<Opening>, Ledger) {
  drawn = basin.parse(["~ 2 2 2 ~", "~ 2 # 2 #"])
  candidates = [
    candidate(culvert(0, 8, floor_depth: -5.0), "High"),
    candidate(culvert(8, 4), "Outer"),
    candidate(culvert(6, 8), "Inner"),
  ]
  links = network.links(drawn, 10.0, candidates.map(each => each.culvert), 1.0)
  start = drawn.cells.map(cell => if cell is :dock(_) { 100 } else { 0 })
  (openings(drawn, links, candidates), Ledger(drawn.cells, links, start))
}

test "each entrance and each culvert has an opening" {
  (found, _) = sample()
  expect found.map(opening => (opening.label, opening.is_to_sea, Int(opening.links.size))) == [
    (:entrance(Place { row: 1, column: 2 }), true, 2),
    (:entrance(Place { row: 1, column: 4 }), true, 1),
    (:culvert("High"), true, 0),
    (:culvert("Outer"), true, 1),
    (:culvert("Inner"), false, 1),
  ]
}

fn entrances_in(rows: [Text]) -> List<Label> {
  drawn = basin.parse(rows)
  openings(drawn, network.links(drawn, 10.0, [], 1.0), []).map(opening => opening.label)
}

test "entrances that face each other across a narrow dock are kept apart" {
  expect entrances_in(["~ 3 3 ~"])
    == [:entrance(Place { row: 1, column: 2 }), :entrance(Place { row: 1, column: 3 })]
}

test "a slanting shore is one entrance" {
  expect entrances_in(["~ 3 3 3", "~ ~ 3 3", "~ ~ ~ 3"]).size == 1
}

test "each unbroken gap in a quay is one entrance" (west: [Bool; 4], east: [Bool; 4]) {
  width = each(2, 3)
  rows = List.filled_by(4, row => {
    (if west[row] { "~" } else { "#" }) + " 3".repeat(width) + (if east[row] { " ~" } else { " #" })
  })

  var expected = List<Label>()
  for row in 0..4 {
    for (is_gap, column) in [(west, 2), (east, width + 1)] {
      if is_gap[row] and (row == 0 or not is_gap[row - 1]) {
        expected.push(:entrance(Place { row: row + 1, column }))
      }
    }
  }

  expect entrances_in(rows) == expected
}

test "inward is away from the sea, whichever way a culvert was drawn" {
  var (found, books) = sample()
  books.move(found[3].links[0], 30)
  books.move(found[3].links[0], -5)
  account = Account(found, books)
  expect account.passages[3] == Passage { inward: 5, outward: 30 }
  expect (account.start, account.end) == (500, 475)
}

test "the openings account for all that the dock gains or loses" (moves: List<(u8, i8)>) {
  var (found, books) = sample()
  for (link, amount) in moves { books.move(Int(link) % books.tallies.size, amount) }
  expect Account(found, books).unaccounted == 0
}
