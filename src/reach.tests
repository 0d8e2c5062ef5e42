import ./builders { culvert }

fn cut_off_in(rows: [Text], culverts: [network.Culvert] = []) -> List<Size> {
  drawn = basin.parse(rows)
  from_sea(drawn.cells, network.links(drawn, 10.0, culverts, 1.0)).cut_off(drawn.cells)
}

expect cut_off_in(["~ 2 #", "# # 2"]) == [5]
expect cut_off_in(["2 2 2", "2 # #", "2 2 ~"]) == []

test "a chain of culverts reaches a pond only if it starts at the sea" {
  rows: List<Text> = ["~ # 2 # 2"]
  expect cut_off_in(rows, [culvert(2, 4)]) == [2, 4]
  expect cut_off_in(rows, [culvert(0, 2)]) == [4]
  expect cut_off_in(rows, [culvert(4, 2), culvert(0, 2)]) == []
}

test "a pond spills over the highest sill on its lowest way to the sea" {
  drawn = basin.parse(["5 -0.9 ~ # 3", "5 -0.4 2 # #"])
  levels = spill_levels(drawn.cells, network.links(drawn, 10.0, [], 1.0))
  expect [0, 1, 4, 7].map(cell => levels[cell]) == [0.4, 0.9, none, -2.0]
}

table Tile | word: Str {
  deep     | "3"
  mud      | "-0.5"
  bank     | "-1"
  wall     | "#"
  sea      | "~"
}

type Spot = Int where 0 <= it < 20

// Walks out from one cell of a grid of 4 rows by 5 columns, looking for the sea.
fn finds_sea(tiles: [Tile], pipes: [(Spot, Spot)], at: Int, edit seen: Set<Int>) -> Bool {
  if seen.has(at) or tiles[at] is :wall | :bank { return false }
  if tiles[at] is :sea { return true }
  seen.add(at)
  for next in 0..20 {
    is_beside = (next / 5 - at / 5).abs() + (next % 5 - at % 5).abs() == 1
    is_piped = pipes.any(((a, b)) => (a == at and b == next) or (a == next and b == at))
    if (is_beside or is_piped) and finds_sea(tiles, pipes, next, edit seen) { return true }
  }

  false
}

test "the cut-off cells are those from which a walk finds no sea" (
  tiles: [Tile; 20],
  pipes: List<(Spot, Spot)>,
) {
  rows = List.filled_by(4, row => tiles[row * 5..row * 5 + 5].map(tile => tile.word).join(" "))
  var expected = List<Size>()
  for at, tile in tiles {
    var seen = Set<Int>()
    if tile is not :wall and not finds_sea(tiles, pipes, at, edit seen) { expected.push(at) }
  }

  expect cut_off_in(rows, pipes.map(((a, b)) => culvert(a, b))) == expected
}
