test "a drawing is read row by row" {
  basin = parse(["~  4.5 #", " # -1  6 "])
  expect (basin.rows(), basin.columns) == (2, 3)
  expect basin.cells == [:sea, :dock(4.5), :wall, :wall, :dock(-1.0), :dock(6.0)]
}

test "a bad drawing is refused, with the place of the mistake" {
  expect parse([]) fails DrawingError.empty
  expect parse([" "]) fails DrawingError.empty
  expect parse(["~ 1", "1"]) fails DrawingError.uneven(2, 1, 2)

  word = each("x", "NaN", "inf", "1001", "##")
  expect parse(["~ 1", "{word} 1"]) fails DrawingError.bad_cell(Place { row: 2, column: 1 })
}

test "a place is found only if it's on the grid" (place: Place) {
  basin = parse(["~ 1 2", "# 3 4"])
  is_on_grid = 1 <= place.row <= 2 and 1 <= place.column <= 3
  expect basin.find(place).map(cell => basin.place(cell)) == if is_on_grid { place } else { none }
}

test "an island covers the dock and the sea but no wall, whichever corners name it" {
  var basin = parse(["~ 1 2", "# 3 4"])
  (corner, opposite) = each((0, 4), (4, 0), (1, 3))
  basin.add_island(corner, opposite)
  expect basin.cells == [:island, :island, :dock(2.0), :wall, :island, :dock(4.0)]
}

test "a rectangle's dock cells come row by row, whichever corners name it" {
  drawn = parse(["1 1 1 1", "1 ~ 1 1", "1 1 # 1", "1 1 1 1"])
  (top, bottom) = each((1, 3), (3, 1))
  (left, right) = each((2, 3), (3, 2))
  expect drawn.dock_cells_in(Place { row: top, column: left }, Place { row: bottom, column: right })
    == [1, 2, 6, 9]
}
