// The dock as the planner draws it: a grid of square cells.
import json { Json }

// Metres below the plan's datum. The range keeps a cell's water within an Int of nanometres.
pub type Depth = F64 where -1000.0 <= it <= 1000.0, "must be -1000 to 1000"

pub type Cell = wall | island | sea | dock(Depth)

pub fn Cell.is_water(self) -> Bool { self is :sea | :dock(_) }

// A cell as the planner names it, counting from 1 at the top left.
pub data Place { row: Int, column: Int }

pub Place is Json

pub Place is Shown {
  fn text(self) -> Text { "row {@row}, column {@column}" }
}

// How many moves a chess king would need.
pub fn Place.steps_to(self, other: Place) -> Int {
  max((@row - other.row).abs(), (@column - other.column).abs())
}

// Inside the program, a cell is named by its index in `cells`, which runs row by row.
pub type Basin { pub readonly columns: Size, pub readonly cells: List<Cell> } where columns > 0

pub type DrawingError = empty | uneven(row: Int, size: Int, expected: Int) | bad_cell(Place)

pub DrawingError is Shown {
  fn text(self) -> Text {
    match self {
      :empty => "the first row has no cells"
      :uneven(row, size, expected) =>
        "row {row} has {size.with_noun("cell", "cells")}, but row 1 has {expected}"
      :bad_cell(place) => "{place} must be #, ~ or a depth from -1000 to 1000"
    }
  }
}

fn parse_cell(word: Str) -> Cell? {
  match word {
    "#" => :wall
    "~" => :sea
    else => :dock(try Depth.of(try word.to_float()))
  }
}

// Reads rows such as "~ 4.5 6 #", which is the sea, two depths and a wall.
pub fn parse(rows: [Text]) -> Basin {
  columns = (rows.first() else fail DrawingError.empty).words().count()
  if columns == 0 { fail DrawingError.empty }

  var cells = List<Cell>()
  for row, line in rows {
    words = line.words().list()
    if words.size != columns { fail DrawingError.uneven(row + 1, words.size, columns) }
    for column, word in words {
      place = Place { row: row + 1, column: column + 1 }
      cells.push(parse_cell(word) else fail DrawingError.bad_cell(place))
    }
  }

  Basin { columns, cells }
}

pub fn Basin.rows(self) -> Size { @cells.size / @columns }

pub fn Basin.place(self, cell: Size) -> Place {
  Place { row: cell / @columns + 1, column: cell % @columns + 1 }
}

// Returns none if the place is off the grid.
pub fn Basin.find(self, place: Place) -> Size? {
  claim (result is not none) == (1 <= place.row <= @rows() and 1 <= place.column <= @columns)
  claim if result is some(cell) { cell < @cells.size and @place(cell) == place }

  if not (1 <= place.row <= @rows() and 1 <= place.column <= @columns) { return none }
  (place.row - 1) * @columns + place.column - 1
}

spec fn is_between(n: Int, a: Int, b: Int) -> Bool { a <= n <= b or b <= n <= a }

pub spec fn is_in_rectangle(place: Place, corner: Place, opposite: Place) -> Bool {
  is_between(place.row, corner.row, opposite.row)
    and is_between(place.column, corner.column, opposite.column)
}

pub spec fn Basin.is_dock_in(self, cell: Size, corner: Place, opposite: Place) -> Bool {
  @cells.get(cell) is some(:dock(_)) and is_in_rectangle(@place(cell), corner, opposite)
}

// The dock cells in the rectangle that has these opposite corners, row by row.
pub fn Basin.dock_cells_in(self, corner: Place, opposite: Place) -> List<Size> {
  claim every cell: Size { result.has(cell) == @is_dock_in(cell, corner, opposite) }
  claim result.is_sorted()

  var found = List<Size>()
  for cell, each in @cells {
    Place { row, column } = @place(cell)
    is_inside = min(corner.row, opposite.row) <= row <= max(corner.row, opposite.row)
      and min(corner.column, opposite.column) <= column <= max(corner.column, opposite.column)
    if is_inside and each is :dock(_) { found.push(cell) }
  }

  found
}

// Fills in the water in the rectangle that has these two cells at opposite corners.
pub fn Basin.add_island(edit self, corner: Size, opposite: Size) {
  claim @columns == old @columns and @cells.size == old @cells.size
  claim every cell, was in old @cells {
    is_covered =
      was is :sea | :dock(_) and is_in_rectangle(@place(cell), @place(corner), @place(opposite))
    identical(@cells[cell], if is_covered { Cell.island } else { was })
  }

  (a, b) = (@place(corner), @place(opposite))
  for row in min(a.row, b.row)..=max(a.row, b.row) {
    for column in min(a.column, b.column)..=max(a.column, b.column) {
      invariant every cell, was in old @cells {
        at = @place(cell)
        is_done = at.row < row or (at.row == row and at.column < column)
        identical(
          @cells[cell],
          if was.is_water() and is_in_rectangle(at, a, b) and is_done { Cell.island } else { was },
        )
      }

      cell = @find(Place { row, column }) else panic("both corners are on the grid")
      if @cells[cell].is_water() { @cells[cell] = :island }
    }
  }
}
