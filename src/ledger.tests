// The sea, two cells that it reaches by links 0 and 1, a wall and a pond.
fn sample() -> Ledger {
  drawn = basin.parse(["~ 2 2 # 2"])
  Ledger(drawn.cells, network.links(drawn, 10.0, [], 1.0), [0, 10, 20, 0, 30])
}

test "each direction of a link is tallied" {
  var books = sample()
  books.move(1, 4)
  books.move(1, -7)
  expect books.held == [0, 13, 17, 0, 30]
  expect books.tallies[1] == Tally { from: 1, to: 2, forward: 4, backward: 7 }
}

test "a dock cell gives only what it has, and the sea gives any amount" {
  var books = sample()
  books.move(0, -99)
  expect books.held == [10, 0, 20, 0, 30]
  books.move(0, 99)
  expect books.held == [-89, 99, 20, 0, 30]
  expect books.tallies[0] == Tally { from: 0, to: 1, forward: 99, backward: 10 }
}
